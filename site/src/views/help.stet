import widgets/dialog
import widgets/shortcuts
import ../state/commands

pub view Help(on.close) {
  <dialog.Dialog aria-label="How it works" on.close={on.close()}>
    <div class="stack">
      <h2>"How it works"</h2>
      <p>
        "Click a sentence, or drag over any words, to mark it as a question or a promise. Then click whatever answered it, and say whether that was fully or partly. Only a full answer settles it."
      </p>
      <p>
        "If the words only ask for news of an earlier item, choose “Chases”. A reminder is no new debt, and the note says how often each item was chased."
      </p>
      <p>
        "An item's pencil lets you say which others it's waiting on. Once those are all settled, it's shown as ready to follow up."
      </p>
      <p>
        "If an item was settled by phone or in person, give the day in its pencil, under “Settled outside the thread on”, and say how in the remark. That counts as a full answer on that day, which can't be before the item or after today. Clear the date to take it away."
      </p>
      <p>
        "Gray text is a quoted copy. Marking a copy marks its original, so a question counts once, and its wait runs from when it was first asked."
      </p>
      <shortcuts.Sheet commands={commands.all}/>
      <button on.click={on.close()}>"Close"</button>
    </div>
  </dialog.Dialog>
}
