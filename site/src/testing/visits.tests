// Steps and readings for page tests. The page's clock starts on 1 March 2027.
import json
import test_tabs { BrowserTab, css, open_tab, wait }
import ../rules/saved { SavedItem, SavedThread }
import ./email_builders { apple_wrote, zoned_email }

const asked = "Hi Tom,\n\nIs the domain still locked?\n\nWas the fee ever paid?"

const answered = """
  I will call the registrar.

  {apple_wrote("Maya", 1)}
  > Hi Tom,
  >
  > Is the domain
  > still locked?
  No, it isn't.
  >
  > Was the fee
  > ever paid?
  """

const chased = """
  Half was paid in January. Who has the rest?

  {apple_wrote("Tom", 3)}
  > > Was the
  > > fee ever paid?
  """

pub const short_thread = zoned_email("Maya", "Tom", 1, asked)
  + zoned_email("Tom", "Maya", 3, answered)
  + zoned_email("Maya", "Tom", 22, chased)

pub fn open_start() -> BrowserTab {
  tab = open_tab("/")
  wait(100ms)
  tab
}

pub fn open_example() -> BrowserTab {
  tab = open_start()
  tab.click("Try it on an example")
  tab
}

pub fn open_thread(paste: Str) -> BrowserTab {
  tab = open_start()
  tab.paste("Email thread", paste)
  tab.click("Untangle it")
  tab
}

pub fn open_saved(paste: Text, items: List<SavedItem>) -> BrowserTab {
  thread = SavedThread { title: "Transfer", paste, created: Moment.epoch(), items }
  tab = open_start()
  tab.store_file("threads/old", json.encode(thread).bytes)
  tab.visit("/?thread=old")
  wait(100ms)
  tab
}

pub fn piece(message: Int, text: Str) -> Text { css("#message-{message} .piece", text: text) }

// Selects a sentence, and presses one of the buttons that are offered for it.
pub fn mark(tab: BrowserTab, message: Int, text: Str, button: Str) {
  tab.click(piece(message, text))
  tab.click(button)
}

// Marks the sentences that are offered, in order. Each of `kinds` is "q" or "p".
pub fn mark_offered(tab: BrowserTab, kinds: [Str]) {
  for key in kinds {
    tab.press("n")
    tab.press(key)
  }
}

// In an open pencil, by the keyboard.
pub fn choose_awaited(tab: BrowserTab, other: Str) {
  tab.type("Waiting on", other)
  tab.press("enter")
}

pub fn let_wait(tab: BrowserTab, tag: Str, other: Str) {
  tab.click("Edit {tag}")
  choose_awaited(tab, other)
  tab.click("Save")
}

pub const settled_field = "Settled outside the thread on"

pub fn settle(tab: BrowserTab, tag: Str, day: Str) {
  tab.click("Edit {tag}")
  tab.type(settled_field, day)
  tab.click("Save")
}

pub fn add_mail(tab: BrowserTab, paste: Str) {
  tab.click("Add mail")
  tab.paste("More mail", paste)
  tab.click("Add")
}

pub fn correct(tab: BrowserTab, paste: Str) {
  tab.click("Edit the pasted text")
  tab.type("Pasted text", paste)
  tab.click("Save")
}

pub fn reload(tab: BrowserTab) {
  wait(1s)
  tab.reload()
  wait(100ms)
}

// The handover note, below its title.
pub fn note_lines(tab: BrowserTab) -> List<Text> {
  tab.click("Handover")
  tab.texts(css(".note h3, .note p"))
}

pub fn copied_note(tab: BrowserTab) -> Text {
  tab.click("Handover")
  tab.click("Copy")
  tab.click("Owed")
  tab.copied() else panic("the note wasn't copied")
}

// The lines of an item's entry in the note, below its words.
pub fn details(tab: BrowserTab, tag: Str) -> List<Text> {
  rest = copied_note(tab).cut_text("\n- {tag} ").1 else panic("{tag} isn't in the note")
  lines = rest.lines()[1..]
  end = lines.find_where(line => not line.starts_with("  ")) else lines.size
  lines[..end].map(line => Text(line.trim()))
}
