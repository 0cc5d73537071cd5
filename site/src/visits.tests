// Helpers for page tests. The page's clock starts on 1 March 2027.
import json
import test_tabs { BrowserTab, css, open_tab, wait }
import time
import ./mail/words { keys }
import ./rules/anchor { Anchor }
import ./rules/item { Kind }
import ./rules/saved { SavedItem, SavedThread }
import ./testing/email_builders { apple_wrote, zoned_email }

const asked = "Hi Tom,\n\nIs the domain still locked?\n\nWas the fee ever paid?"

const answered = """
  I will call the registrar.

  {apple_wrote("Maya", 1)}
  > Hi Tom,
  >
  > Is the domain
  > still locked?
  No, it isn't.
  >
  > Was the fee
  > ever paid?
  """

const chased = """
  Half was paid in January. Who has the rest?

  {apple_wrote("Tom", 3)}
  > > Was the
  > > fee ever paid?
  """

pub const short_thread = zoned_email("Maya", "Tom", 1, asked)
  + zoned_email("Tom", "Maya", 3, answered)
  + zoned_email("Maya", "Tom", 22, chased)

pub fn open_start() -> BrowserTab {
  tab = open_tab("/")
  wait(100ms)
  tab
}

pub fn open_example() -> BrowserTab {
  tab = open_start()
  tab.click("Try it on an example")
  tab
}

pub fn open_thread(paste: Str) -> BrowserTab {
  tab = open_start()
  tab.paste("Email thread", paste)
  tab.click("Untangle it")
  tab
}

pub fn open_saved(paste: Text, items: List<SavedItem>) -> BrowserTab {
  thread = SavedThread { title: "Transfer", paste, created: Moment.epoch(), items }
  tab = open_start()
  tab.store_file("threads/old", json.encode(thread).bytes)
  tab.visit("/?thread=old")
  wait(100ms)
  tab
}

// A mark as an older version saved it. `sent` is a day in February and a time, as in "01T09:00".
pub fn saved_mark(
  id: Int,
  kind: Kind,
  text: Str,
  sender: Str,
  sent: Str,
  place: (Size, Size),
) -> SavedItem {
  (message, start) = place
  anchor = Anchor {
    keys: keys(text),
    sender,
    sent: time.parse("2027-02-{sent}:00Z"),
    message,
    start,
  }

  SavedItem { id, kind, anchor, owed_by: none, owed_to: none, due: none, remark: "", answers: [] }
}

pub fn piece(message: Int, text: Str) -> Text { css("#message-{message} .piece", text: text) }

// Selects a sentence, and presses one of the buttons that are offered for it.
pub fn mark(tab: BrowserTab, message: Int, text: Str, button: Str) {
  tab.click(piece(message, text))
  tab.click(button)
}

// The handover note, below its title.
pub fn note_lines(tab: BrowserTab) -> List<Text> {
  tab.click("Handover")
  tab.texts(css(".note h3, .note p"))
}

// Marks the sentences that are offered, in order. Each of `kinds` is "q" or "p".
pub fn mark_offered(tab: BrowserTab, kinds: [Str]) {
  for key in kinds {
    tab.press("n")
    tab.press(key)
  }
}
