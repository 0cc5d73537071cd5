// The dialogs for adding mail to the open thread, and for correcting what was pasted.
import widgets/dialog
import widgets/toasts
import ../mail/letters { with_added }
import ../rules/correction { Correction }
import ../rules/wording
import ../state/attention
import ../state/desk
import ../state/library
import ./paste_form { PasteForm }

action replace_paste(paste: Text) {
  skip if running

  correction = Correction(desk.thread, desk.paste, paste)
  lost = correction.count_lost(library.open?.items else [])
  if lost > 0 and not await confirm_loss(lost) { return }

  added = correction.after.messages.size - desk.thread.messages.size
  library.change(it => {
    it.paste = paste
    it.title = wording.title(correction.after)
    it.items = correction.carry(it.items)
    it.dismissed = correction.carry_dismissed(it.dismissed)
  })

  attention.close_dialog()
  toasts.show(
    if added > 0 { "{added.with_noun("new message", "new messages")}." } else { "No new messages." }
  )
}

fn confirm_loss(count: Int) -> Bool {
  await dialog.confirm(
    "Lose {count.with_noun("mark or link", "marks or links")}?",
    detail: "In the changed thread, the marked words are missing or can't be told from others like them, an answer or a reminder no longer fits its item, an item would be settled outside the thread before it was written, or an item would wait on itself.",
    accept: "Go ahead",
    decline: "Keep editing",
    is_destructive: true,
  )
}

pub view AddMail() {
  <dialog.AlertDialog
    class="mail"
    aria-label="Add to the thread"
    on.close={attention.close_dialog()}
  >
    <h2>"Add to the thread"</h2>
    <p class="muted">
      "Your marks are kept, and messages that are already here aren't added twice."
    </p>
    <PasteForm
      label="More mail"
      submit_label="Add"
      on.done={replace_paste(with_added(desk.paste, value))}
    >
      <button type="button" on.click={attention.close_dialog()}>"Cancel"</button>
    </PasteForm>
  </dialog.AlertDialog>
}

pub view EditMail() {
  <dialog.AlertDialog
    class="mail"
    aria-label="Correct the thread"
    on.close={attention.close_dialog()}
  >
    <h2>"Correct the thread"</h2>
    <p class="muted">
      "If two messages ran together, put From, Date and Subject lines between them."
    </p>
    <PasteForm
      key={desk.paste}
      label="Pasted text"
      submit_label="Save"
      initial={desk.paste}
      on.done={replace_paste(value)}
    >
      <button type="button" on.click={attention.close_dialog()}>"Cancel"</button>
    </PasteForm>
  </dialog.AlertDialog>
}
