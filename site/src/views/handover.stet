// The handover note, ready to copy into a ticket.
import browser
import icons { Icon }
import widgets/toasts
import ../rules/note { write_note }
import ../state/calendar
import ../state/desk

var lists_settled = true

pub view Handover() {
  live written = write_note(desk.thread, desk.marks, calendar.today, @lists_settled)
    .with_unreviewed(desk.unreviewed.size)

  action copy_note() {
    skip if running

    if await Clipboard.write(@written.as_text()) {
      toasts.show("The note is on your clipboard.", kind: :success)
    } else {
      toasts.show("This browser wouldn't copy the note. Download it instead.", kind: :error)
    }
  }

  <div class="stack">
    <div class="row">
      <button class="primary" on.click={copy_note()}><Icon name={icons.clipboard}/>"Copy"</button>
      <button
        on.click={Files.download(File([@written.as_text()], "handover-{calendar.today}.txt"))}
      >
        <Icon name={icons.download}/>"Download"
      </button>
      <label class="end">
        <input type="checkbox" checked={edit @lists_settled}/>"List what's settled"
      </label>
    </div>
    <div class="note">
      <h2>{@written.title}</h2>
      <p class="summary">{@written.summary}</p>
      for i, part in @written.parts key i {
        <h3>{part.heading}</h3>
        <ul>
          for entry in part.entries {
            <li>
              <p><b>{entry.tag}</b> " {entry.quotation}"</p>
              for j, detail in entry.details key j { <p class="detail">{detail}</p> }
            </li>
          }
        </ul>
      }
    </div>
  </div>
}
