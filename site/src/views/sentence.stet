// A sentence of a message, with its highlights. Each piece of it can be pressed, to mark it.
import ../rules/highlights { Highlight, Piece }
import ../rules/passage { Passage }
import ../state/attention
import ../state/desk
import ../state/dragging

pub view SentenceText(sentence: Passage) {
  live pieces = highlights.pieces(desk.thread, desk.highlighted, sentence)

  for i, piece in @pieces key piece.passage.start {
    if i > 0 and desk.thread.words(piece.passage)[0].follows_space { " " }
    <PieceText piece={piece}/>
    for j, highlight in piece.ending key j { <HighlightTag highlight={highlight}/> }
  }
}

view PieceText(piece: Piece) {
  live selected = if attention.selected?.overlaps(piece.passage) == true {
    attention.selected
  } else {
    none
  }

  <span
    id={attention.piece_id(piece.passage)}
    data-message={piece.passage.message}
    data-word={piece.passage.start}
    role="button"
    tabindex="0"
    class="piece"
    class.question={piece.kind() == :question}
    class.promise={piece.kind() == :promise}
    class.answer={piece.kind() is none and piece.is_answer()}
    class.reminder={piece.kind() is none and not piece.is_answer() and piece.is_reminder()}
    class.copy={piece.is_copy}
    class.cue={desk.cue_at(piece.passage) is not none}
    class.selected={@selected is some(it) and it.covers(piece.passage)}
    class.selection-end={@selected is some(it) and it.end <= piece.passage.end}
    class.spotlight={attention.spotlight?.overlaps(piece.passage) == true}
    on.click={dragging.click(piece.passage)}
    on.keydown.enter.prevent={attention.select(piece.passage)}
    on.keydown.space.prevent={attention.select(piece.passage)}
  >
    {desk.thread.text(piece.passage)}
  </span>
}

view HighlightTag(highlight: Highlight) {
  verb = if highlight.kind == :question { "answers" } else { "keeps" }

  match highlight.role {
    :itself => <span class="tag {highlight.kind.name}">{highlight.tag}</span>
    :answer(:fully) => <span class="tag answer">"{verb} {highlight.tag}"</span>
    :answer(:partly) => <span class="tag answer partial">"partly {verb} {highlight.tag}"</span>
    :reminder => <span class="tag reminder">"chases {highlight.tag}"</span>
  }
}
