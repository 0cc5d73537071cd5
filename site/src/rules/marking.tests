// Makes up a thread whose emails repeat a few words, and changes its marks as the page does: each
// change is saved, and what's shown is read back from that.
import json
import ../mail/tracing { read_thread }
import ../testing/email_builders { february }
import ../testing/saved_marks { are_in_own_emails }
import ./correction { Correction }
import ./losses { count_left_out }
import ./placing { restore }
import ./saved { SavedItem, SavedThread }
import ./saving { save_items }
import ./waiting { Wait }

// Some have an empty key, or make up the same text as two others, or have a link.
const scraps: [Str] = [
  "Yes.", "Any news?", "*", "re-", "re-lock", "here<https://a.example/7>", "\n",
]

type Scrap = Int where 0 <= it < 7
type Writer = maya | tom
type Dating = timed | day_only | undated

data Email { writer: Writer, said: List<Scrap>, quotes_last: Bool } where said.size <= 4

type Word = Int where 0 <= it <= 8

// In February. The emails are of the 3rd, if they have a date, and today is the 5th.
type NearDay = Int where 2 <= it <= 6

data Selection { message: u8, start: Word, size: Word }

type Step =
  | marks(Kind, Selection)
  | links(u8, Selection, Extent)
  | chases(u8, Selection)
  | unlinks(u8, Selection)
  | waits(u8, u8)
  | unmarks(u8)
  | edits(u8, Terms)
  | settles(u8, NearDay?)

data Session { dating: Dating, emails: [Email; 4], steps: List<Step> }

fn Session.paste(self) -> Text {
  var paste = "", last = ""
  for at, email in @emails {
    date: Text = match @dating {
      :timed => "3 Feb 2027 1{at}:00"
      :day_only => "3 Feb 2027"
      :undated => ""
    }

    said = "{email.said.map(scrap => scraps[scrap]).join(" ")} Ref {at}."
    body = if email.quotes_last { "{said}\n> {last.replace("\n", "\n> ")}" } else { said }
    paste.add("From: {email.writer.name}\nDate: {date}\nSubject: Help\n\n{body}\n\n")
    last = body
  }

  paste
}

fn Selection.within(self, thread: Thread) -> Passage {
  message = Int(@message) % thread.messages.size
  size = thread.messages[message].words.size
  start = @start % size
  Passage { message, start, end: min(start + 1 + @size % 3, size) }
}

fn take_step(edit ledger: Ledger, thread: Thread, step: Step) {
  ids = ledger.items.keys().sorted() + [0]
  match step {
    :marks(kind, words) => _ = mark(edit ledger, thread, kind, words.within(thread))
    :links(item, words, extent) =>
      link(edit ledger, thread, ids[Int(item) % ids.size], words.within(thread), extent)
    :chases(item, words) =>
      chase(edit ledger, thread, ids[Int(item) % ids.size], words.within(thread))
    :unlinks(item, words) => ledger.unlink(ids[Int(item) % ids.size], words.within(thread))
    :waits(item, other) =>
      ledger.add_wait(Wait { id: ids[Int(item) % ids.size], other: ids[Int(other) % ids.size] })
    :unmarks(item) => ledger.unmark(ids[Int(item) % ids.size])
    :edits(item, terms) => ledger.set_terms(ids[Int(item) % ids.size], terms)
    :settles(item, day) =>
      settle_outside(edit ledger, thread, ids[Int(item) % ids.size], day.map(february), february(5))
  }
}

fn Session.marks(self, thread: Thread) -> Ledger {
  var ledger = Ledger()
  for step in @steps {
    take_step(edit ledger, thread, step) catch _ { continue }
  }

  ledger
}

test "the marks come back from the browser's storage as they were made" (session: Session) {
  paste = session.paste()
  thread = read_thread(paste)
  ledger = session.marks(thread)
  stored = SavedThread {
    title: "Help",
    paste,
    created: Moment.epoch(),
    items: save_items(thread, ledger),
  }

  loaded = json.decode<SavedThread>(json.encode(stored))
  expect restore(read_thread(loaded.paste), loaded.items) == ledger
  expect count_left_out(thread, loaded.items, ledger) == 0
  expect loaded.count_open() == ledger.count_open()
}

fn without_checksums(take item: SavedItem) -> SavedItem {
  item.anchor.checksum = none
  for edit answer in item.answers { answer.anchor.checksum = none }
  for edit anchor in item.reminders { anchor.checksum = none }
  item
}

test "marks that an older version saved come back too" (session: Session) {
  thread = read_thread(session.paste())
  ledger = session.marks(thread)
  items = save_items(thread, ledger).map(item => without_checksums(item))
  expect restore(thread, items) == ledger
}

fn moved(passage: Passage, count: Size) -> Passage {
  Passage { ..passage, message: passage.message + count }
}

test "every mark and link stays on its own words when older mail is put in" (session: Session) {
  before = read_thread(session.paste())
  ledger = session.marks(before)
  items = save_items(before, ledger)

  count = each(1, 2)
  older = List.filled_by(count, i => "From: Jo\nDate: {i + 1} Jan 2027 09:00\n\nYes. Hello.\n\n")
  after = read_thread(older.join("") + session.paste())

  expected = ledger.in_order().map(item => {
    answers = item.answers.map(it => Answer { ..it, passage: moved(it.passage, count) })
    (item.tag(), moved(item.passage, count), answers, item.reminders.map(it => moved(it, count)))
  })

  expect are_in_own_emails(items, after)
  found = restore(after, items).in_order()
  expect found.map(item => (item.tag(), item.passage, item.answers, item.reminders)) == expected
  expect found.map(it => it.settled_outside) == ledger.in_order().map(it => it.settled_outside)
  expect restore(after, items).waits == ledger.waits
  expect count_left_out(after, items, restore(after, items)) == 0
}

type EmailNumber = Int where 0 <= it < 4

// The marks once `paste` has taken the place of the session's, and how many were said to be lost.
fn Session.corrected(self, paste: Str) -> (Ledger, Int) {
  before = read_thread(@paste())
  items = save_items(before, @marks(before))
  change = Correction(before, @paste(), paste)
  (restore(change.after, change.carry(items)), change.count_lost(items))
}

test "correcting dates moves no mark, and loses only a day that's now too early" (
  session: Session,
  from: EmailNumber,
) {
  emails = session.paste().split_text("From: ")[1..].map(email => "From: {email}")
  day = each("4 Feb", "2 Mar")
  later = emails[from..].map(email => email.replace("3 Feb", day))
  paste = (emails[..from] + later).join("")
  before = read_thread(session.paste())

  // Emails that have only a day are put in order by what they quote, so a new day may change that.
  is_reordered =
    read_thread(paste).messages.map(it => it.words) != before.messages.map(it => it.words)
  if session.dating == :day_only and is_reordered { return }

  var expected = session.marks(before), lost = 0
  after = read_thread(paste)
  for item in expected.in_order() {
    written = after.messages[item.passage.message].date() else continue
    if item.settled_outside is some(settled) and settled < written {
      expected.set_settled_outside(item.id, none)
      lost += 1
    }
  }

  expect session.corrected(paste) == (expected, lost)
}

test "taking out an email loses just its marks, and says so" (drawn: Session, gone: EmailNumber) {
  var session = drawn
  for edit email in session.emails { email.quotes_last = false }
  var emails = session.paste().split_text("From: ")[1..].map(email => "From: {email}")
  _ = emails.remove(gone)

  marks = session.marks(read_thread(session.paste()))
  all = marks.in_order()
  expected = all.filter(item => item.passage.message != gone).map(item => {
    answers = item.answers.filter(it => it.passage.message != gone)
    reminders = item.reminders.filter(it => it.message != gone)
    (
      item.tag(),
      closed_up(item.passage, gone),
      answers.map(it => closed_up(it.passage, gone)),
      reminders.map(it => closed_up(it, gone)),
    )
  })

  (kept, lost) = session.corrected(emails.join(""))
  expect kept.in_order()
      .map(it => (it.tag(), it.passage, it.answers.map(one => one.passage), it.reminders))
    == expected
  waits = marks.waits.all.filter(it => kept.items.has(it.id) and kept.items.has(it.other))
  expect kept.waits.all == waits
  expect kept.in_order().all(it => it.settled_outside == marks.items[it.id].settled_outside)
  lost_days = all.count(item => item.passage.message == gone and item.settled_outside is not none)
  expect lost - (marks.waits.all.size - waits.size) - lost_days
    == all.sum(item => 1 + item.answers.size + item.reminders.size)
      - expected.sum(it => 1 + it.2.size + it.3.size)
}

fn closed_up(passage: Passage, gone: Size) -> Passage {
  Passage { ..passage, message: passage.message - Int(passage.message > gone) }
}
