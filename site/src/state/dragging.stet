// Turns the browser's own selection into a passage, for marking more or less than a sentence.
import browser
import ../rules/highlights { words_touched }
import ../rules/passage { Passage, Spot }
import ./attention
import ./desk

var is_pointer_down = false

// Nothing is offered until the pointer lifts, or the box would get in the way of the drag. A finger
// moves the selection's handles with no pointer events at all, so changes are heard as well.
pub fn follow_selection(area: HTMLElement) {
  area.on_pointerdown(_ => @is_pointer_down = true)
  document.on_pointerup(_ => release())
  document.on_pointercancel(_ => release())
  document.on_selectionchange(_ => if not @is_pointer_down { adopt_selection() })
}

fn release() {
  if @is_pointer_down { adopt_selection() }
  @is_pointer_down = false
}

fn adopt_selection() {
  if dragged() is some(passage) { attention.select(passage) }
}

// A drag that stays within one piece ends with a click on it.
pub fn click(piece: Passage) { attention.select(dragged() else piece) }

// A selection that runs on into another message stops at the end of the first.
fn dragged() -> Passage? {
  selection = try document.get_selection()
  if selection.is_collapsed { return none }

  range = selection.get_range_at(0)
  var parts = List<Passage>()
  for element in document.query_selector_all(".piece") {
    if range.intersects_node(element) { parts.push(part_in(element, range) else continue) }
  }

  first = try parts.first()
  Passage { ..first, end: (try parts.last_where(part => part.message == first.message)).end }
}

fn part_in(piece: Element, range: Range) -> Passage? {
  first = Spot {
    message: try piece.get_attribute("data-message")?.to_int(),
    word: try piece.get_attribute("data-word")?.to_int(),
  }

  from = bytes_before(piece, range.start_container, range.start_offset) else 0
  to = bytes_before(piece, range.end_container, range.end_offset) else piece.text_content.size
  words_touched(desk.thread, first, from, to)
}

// How much of the piece's text comes before a point, or none if the point is outside it.
fn bytes_before(piece: Element, node: Node, offset: Int) -> Int? {
  if not piece.contains(node) { return none }

  before = Range()
  before.set_start(piece, 0)
  before.set_end(node, offset)
  before.to_string().size
}
