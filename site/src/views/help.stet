import widgets/dialog
import widgets/shortcuts
import ../state/commands

pub view Help(on.close) {
  <dialog.Dialog aria-label="How it works" on.close={on.close()}>
    <div class="stack">
      <h2>"How it works"</h2>
      <p>
        "Click a sentence, or drag over any words, to mark it as a question or a promise. Then click whatever answered it, and say whether that was fully or partly. Only a full answer settles it."
      </p>
      <p>
        "Gray text is a quoted copy. Marking a copy marks its original, so a question counts once, and its wait runs from when it was first asked."
      </p>
      <shortcuts.Sheet commands={commands.all}/>
      <button on.click={on.close()}>"Close"</button>
    </div>
  </dialog.Dialog>
}
