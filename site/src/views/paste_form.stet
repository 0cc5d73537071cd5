// The form that mail is pasted into.
import time { Date }
import ../mail/appearances { is_headless }
import ../rules/wording { long_date }

const sample = """
  From: Tom Becker <tom@hostwell.example>
  Date: 5 Jan 2027 11:40

  On 4 Jan 2027 09:12, Maya Okafor wrote:
  > Is the domain still locked?
  No, it was unlocked yesterday.
  > Will our email keep working?
  """

// `children` are more buttons for its footer.
pub view PasteForm(
  label: Str,
  submit_label: Str,
  initial: Str = "",
  on.done: Text,
  children: view(),
) {
  var paste: Text = initial
  var sender = ""
  var sent: Date? = none
  live needs_heading = is_headless(@paste)

  // Even a blank heading keeps this message from running on into an earlier paste.
  fn finished() -> Text {
    if not @needs_heading { return @paste }
    "From: {@sender}\nDate: {@sent.map(long_date) else ""}\nSubject:\n\n{@paste}"
  }

  <form on.submit={on.done(finished())}>
    <label>
      {label}
      <textarea
        aria-label={label}
        spellcheck="false"
        placeholder={sample}
        value={edit @paste}
      ></textarea>
      <small>
        "Paste the emails with their From and Date lines, in any order, or just the latest with all that it quotes."
      </small>
    </label>
    if @needs_heading {
      <div class="missing">
        <p>"The first message has no From line. Fill in what you know."</p>
        <label>"Who wrote it?" <input value={edit @sender}/></label>
        <label>"On what day?" <input type="date" value={edit @sent}/></label>
      </div>
    }
    <footer>
      children()
      <button class="primary" disabled={@paste.is_blank()}>{submit_label}</button>
    </footer>
  </form>
}
