// The box beside the selected words, which offers all that they could be marked as.
import widgets/floating
import ../rules/item { Extent, Item, Kind }
import ../rules/marking
import ../rules/passage { Passage }
import ../rules/wording
import ../state/attention
import ../state/desk

pub view Picker(selected: Passage) {
  live original = desk.thread.original_of(selected)

  task close_at_press_outside {
    await Window.wait_for_press_outside("#picker")
    attention.deselect()
  }

  <floating.Panel id="picker" anchor={:element(".selection-end")}>
    <div class="picker" role="group" aria-label="Mark these words" tabindex="-1" autofocus>
      <blockquote>{desk.thread.text(@original)}</blockquote>
      if @original.message != selected.message {
        sender = desk.thread.messages[@original.message].sender
        <p class="origin">
          "Quoted from {sender} ({wording.citation(desk.thread, @original)}). "
          <button class="link" on.click={attention.go_to(@original)}>"Go to the original"</button>
        </p>
      }
      <Kinds original={@original}/>
      <Links original={@original}/>
    </div>
  </floating.Panel>
}

view Kinds(original: Passage) {
  if desk.marks.item_at(original) is some(item) {
    <div class="row">
      <span class="marked">
        "Marked as " <span class="tag {item.kind.name}">{item.tag()}</span>
      </span>
      <button
        class="small ghost end"
        on.click={
          desk.unmark(item.id)
          attention.finish()
        }
      >
        "Unmark"
      </button>
    </div>
  } else {
    <div class="kinds">
      for kind in Kind.all {
        <button class={kind.name} on.click={attention.mark_selection(kind)}>{kind.label}</button>
      }
      if desk.cue_at(original) is some(cue) {
        <button
          on.click={
            desk.dismiss(cue)
            attention.finish()
          }
        >
          "Neither"
        </button>
      }
    </div>
    if marking.same_wording(desk.marks, desk.thread, original) is some(twin) {
      <p class="repeat">
        "{twin.tag()} has these same words. Mark them again only if they're owed separately."
      </p>
    }
  }
}

view Links(original: Passage) {
  var shows_settled = false
  live sender = desk.thread.messages[original.message].sender
  live later_count = desk.items.count(item => item.is_open() and item.passage.follows(original))

  // What this writer owes comes first, and then the most recent.
  live earlier = desk.items
    .filter(item => original.follows(item.passage))
    .reversed()
    .sorted_by(item => item.terms.owed_by != @sender)
  live offered = @earlier.filter(item => is_offered(item, original))
  live settled = @earlier.filter(item => not is_offered(item, original))

  if not @offered.is_empty() {
    <h3>"Does it answer or chase one of these?"</h3>
    <Offers items={@offered} original={original}/>
  }

  // A reminder may be noticed only after the answer has been linked.
  if not @settled.is_empty() {
    <button
      class="link show-settled"
      aria-expanded={@shows_settled}
      on.click={@shows_settled = not @shows_settled}
    >
      if @shows_settled { "Hide settled" } else { "Show settled" }
    </button>
    if @shows_settled { <Offers items={@settled} original={original}/> }
  }
  if @later_count > 0 {
    <p class="too-early">
      "It can't answer the {@later_count.with_noun("open item", "open items")} written after it."
    </p>
  }
}

fn is_offered(item: Item, original: Passage) -> Bool {
  item.is_open() or item.answer_at(original) is not none or item.reminder_at(original) is not none
}

view Offers(items: [Item], original: Passage) {
  <ul>
    for item in items { <Offer item={item} original={original}/> }
  </ul>
}

view Offer(item: Item, original: Passage) {
  live linked = item.answer_at(original)
  live reminder = item.reminder_at(original)

  // A link that's changed keeps all its words, though only some of them are selected.
  live words = if (@linked?.passage else @reminder) is some(whole) and whole.covers(original) {
    whole
  } else {
    original
  }

  // Pressing the button that's already chosen takes the link away.
  fn toggle(extent: Extent) {
    match copy @linked {
      some(answer) if answer.extent == extent => desk.unlink(item.id, answer.passage)
      else => desk.link(item.id, @words, extent)
    }

    attention.finish()
  }

  fn toggle_reminder() {
    match copy @reminder {
      some(passage) => desk.unlink(item.id, passage)
      none => desk.chase(item.id, @words)
    }

    attention.finish()
  }

  <li>
    <span class="tag {item.kind.name}">{item.tag()}</span>
    <span class="words">{desk.thread.text(item.passage)}</span>
    for extent in Extent.all {
      <button
        class="small answer"
        aria-label="{extent.label} answers {item.tag()}"
        aria-pressed={@linked?.extent == extent}
        on.click={toggle(extent)}
      >
        {extent.label}
      </button>
    }
    <button
      class="small reminder"
      aria-label="Chases {item.tag()}"
      aria-pressed={@reminder is not none}
      on.click={toggle_reminder()}
    >
      "Chases"
    </button>
  </li>
}
