// The phrases that the page and the handover note share.
import time { Date }
import ./item { Answer, Item }
import ./passage { Passage }
import ./standing {
  date_of, days_overdue, days_waited, last_reminder, precedes, settlement, times_chased,
}
import ./thread { Thread }

pub fn short_date(date: Date) -> Text { "{date.day} {time.month_names[date.month - 1][..3]}" }

pub fn long_date(date: Date) -> Text { "{short_date(date)} {date.year}" }

// Such as "4 Feb, message 3".
pub fn citation(thread: Thread, passage: Passage) -> Text {
  "{date_of(thread, passage).map(short_date) else "on an unknown date"}, message {passage.message + 1}"
}

// Such as "open 9 days" or "answered the same day".
pub fn wait(thread: Thread, item: Item, today: Date) -> Text {
  claim result.starts_with("open") == item.is_open()
  claim if days_waited(thread, item, today) is some(days) and days > 0 {
    result.ends_with(" {days.with_noun("day", "days")}")
  }

  settled = item.kind.settled.lower_ascii()
  match (item.is_open(), days_waited(thread, item, today)) {
    (true, none) => "open"
    (true, some(0)) => "open less than a day"
    (true, some(days)) => "open {days.with_noun("day", "days")}"
    (false, none) => settled
    (false, some(0)) => "{settled} the same day"
    (false, some(days)) => "{settled} after {days.with_noun("day", "days")}"
  }
}

pub fn deadline(item: Item, today: Date) -> Text? {
  due = short_date(try item.terms.due)
  late = days_overdue(item, today) else return "Due {due}"
  "Due {due}, {late.with_noun("day", "days")} overdue"
}

// Such as "Partly kept by Tom (4 Feb, message 3)".
pub fn credit(thread: Thread, item: Item, answer: Answer) -> Text {
  claim result.starts_with("Partly") == (answer.extent == :partly)

  verb: Text = match answer.extent {
    :fully => item.kind.settled
    :partly => "Partly {item.kind.settled.lower_ascii()}"
  }

  "{verb} {byline(thread, answer.passage)}"
}

// Such as "Kept outside the thread (12 Feb)."
pub fn outside_credit(item: Item) -> Text? {
  claim (result is none) == (item.settled_outside is none)

  "{item.kind.settled} outside the thread ({short_date(try item.settled_outside)})."
}

// Why the item can't have been settled outside the thread on this day.
pub fn objection(thread: Thread, item: Item, day: Date, today: Date) -> Text? {
  claim (result is none) == (day <= today and not precedes(day, thread, item.passage))

  if day > today {
    return "{item.tag()} can't be settled after today, {long_date(today)}."
  }

  written = try date_of(thread, item.passage)
  if day >= written { return none }
  "{item.tag()} can't be settled before it was {item.kind.made.lower_ascii()}, on {long_date(written)}."
}

// Such as "by Tom (4 Feb, message 3)".
pub fn byline(thread: Thread, passage: Passage) -> Text {
  "by {thread.messages[passage.message].sender} ({citation(thread, passage)})"
}

// Such as "Chased twice, last by Maya (4 Feb, message 3)."
pub fn chasing(thread: Thread, item: Item) -> Text? {
  claim (result is none) == item.reminders.is_empty()

  last = byline(thread, try last_reminder(item))
  match times_chased(item) {
    1 => "Chased once, {last}."
    2 => "Chased twice, last {last}."
    times => "Chased {times} times, last {last}."
  }
}

// The line that an open item has for `other`, which it's waiting on.
pub fn waiting_on(thread: Thread, other: Item) -> Text {
  claim if other.is_open() {
    result == "Waiting on {other.tag()}, which {other.terms.owed_by} owes."
  }

  claim if not other.is_open() { result.starts_with("No longer waiting on ") }

  source = match settlement(thread, other) {
    some(:in_thread(answer)) => citation(thread, answer.passage)
    some(:outside(day)) => "{short_date(day)}, outside the thread"
    none => return "Waiting on {other.tag()}, which {other.terms.owed_by} owes."
  }

  "No longer waiting on {other.tag()}, {other.kind.settled.lower_ascii()} {source}."
}

// The thread's subject, without its "Re:" and "Fwd:".
pub fn title(thread: Thread) -> Text {
  subjects = thread.messages.map(message => bare_subject(message.subject))
  subjects.first_where(subject => not subject.is_empty()) else "Untitled thread"
}

pub fn bare_subject(subject: Str) -> Text {
  var rest = subject
  while rest.cut(':') is (prefix, some(after)) and prefix.lower_ascii() is "re" | "fw" | "fwd" {
    rest = after.trim()
  }

  rest
}
