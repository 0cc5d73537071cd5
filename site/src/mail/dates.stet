// When a message was sent, in the many ways that mail programs write it.
import time { Date }
import unicode
import zone

// `clock` is the time as it was written, read as if it were UTC. Quoted headers seldom give a zone.
pub data Stamp { clock: Moment, offset: Duration? = none }

pub fn Stamp.date(self) -> Date { time.date(@clock) }

// A date that came with no time is read as midnight.
pub fn Stamp.has_time(self) -> Bool { @clock != @date().start_of_day() or @offset is not none }

pub fn Stamp.moment(self, usual_offset: Duration) -> Moment { @clock - (@offset else usual_offset) }

// No two clocks in the world are further apart than this.
pub const widest_zone_gap = 26h

// How far out a clock may be.
pub const few_minutes = 10m

// Whether the two could be one instant, as seen from two zones. A minute may be lost in delivery.
pub fn Stamp.could_be(self, other: Stamp) -> Bool {
  if not @has_time() or not other.has_time() { return @date() == other.date() }
  if @offset is not none and other.offset is not none { return @is_same(other) }

  gap = (@clock - other.clock).abs()
  gap <= widest_zone_gap and (gap + 2m).seconds() % (15 * 60) <= 4 * 60
}

pub fn Stamp.is_near(self, other: Stamp) -> Bool { @since(other).abs() <= widest_zone_gap }

pub fn Stamp.is_far_after(self, other: Stamp) -> Bool { @since(other) > widest_zone_gap }

pub fn Stamp.is_same(self, other: Stamp) -> Bool { @since(other).abs() < 1m }

pub fn Stamp.is_close(self, other: Stamp) -> Bool { @since(other).abs() <= few_minutes }

// Whether the two would be close, if one's zone were some hours out.
pub fn Stamp.is_hours_from(self, other: Stamp) -> Bool {
  off_multiple(@since(other).abs(), 1h) <= few_minutes
}

// How far out a clock would have to be for two times to be one instant, and then how far apart they
// look.
pub data Misfit { clock_error: Duration, gap: Duration }

Misfit is Ordered

// An unknown zone can account for any number of half hours.
pub fn Stamp.misfit(self, other: Stamp) -> Misfit {
  gap = @since(other).abs()
  lacks_zone = @offset is none or other.offset is none
  Misfit { clock_error: if lacks_zone { off_multiple(gap, 30m) } else { gap }, gap }
}

fn off_multiple(gap: Duration, step: Duration) -> Duration {
  over = Duration.from_seconds(gap.seconds() % step.seconds())
  min(over, step - over)
}

// Whether this is later, whatever zones the two were written in.
pub fn Stamp.is_surely_after(self, other: Stamp) -> Bool {
  @since(other) > if @offset is none or other.offset is none { widest_zone_gap } else { 0s }
}

// A stamp with no zone is taken to be in the other's.
fn Stamp.since(self, other: Stamp) -> Duration {
  @moment(other.offset else 0s) - other.moment(@offset else 0s)
}

pub fn read_stamp(text: Str) -> Stamp? { split_stamp(text).map(((stamp, _)) => stamp) }

const weekdays: [Str] = [
  "monday", "tuesday", "wednesday", "thursday", "friday", "saturday", "sunday",
]

// Whether it has the weekday in full, "at" before the time, and no zone.
pub fn is_as_mac_outlook_quotes(date: Str) -> Bool {
  words = unicode.words(date).map(word => word.trim_suffix(",").lower_ascii())
  at = words.find("at") else return false
  clock = words[at + 1..].join("")
  words[..at].any(word => weekdays.has(word))
    and clock.get(0)?.is_digit() == true
    and (is_half_of_day(clock) or clock.trim_chars(ascii_set("0123456789:.")).is_empty())
}

// No date takes more words than this.
const longest_date = 10

// Reads the date that `text` begins with, and returns it with the rest.
pub fn split_stamp(text: Str) -> (Stamp, Text)? {
  words = unicode.words(text)
  head = words[..min(words.size, longest_date)]
  clock = head.find_where(word => word[0].is_digit() and word.has(':'))
  end = clock.map(at => end_of_time(head, at)) else head.size
  for count in reverse 1..=end {
    stamp = parse(words[..count]) else continue

    // A zone that isn't known, such as "IST,", is still no part of the name.
    skips_zone = clock is some(at) and at < count and words[end - 1].ends_with(",")
    return (stamp, words[if skips_zone { end } else { count }..].join(" "))
  }

  none
}

// The parser takes any words after a zone for its name, so it's given only those that may belong to
// the time that begins at `clock`.
fn end_of_time(words: [Str], clock: Size) -> Size {
  var end = clock + 1
  while not words[end - 1].ends_with(",")
      and words.get(end) is some(word)
      and may_follow_time(word) {
    end += 1
  }

  end
}

// An AM or a PM, a zone, a remark such as "(CET)", or a year.
fn may_follow_time(word: Str) -> Bool {
  bare = word.trim_suffix(",")
  is_half_of_day(bare)
    or (bare.size >= 3 and not bare.chars.any(c => c is 'a'..='z' | '@'))
    or (bare.starts_with("(") and bare.ends_with(")"))
}

// "PM" or "p.m.", by itself or on the end of a time.
fn is_half_of_day(word: Str) -> Bool {
  word.trim_chars(ascii_set("0123456789:,")).replace(".", "").upper_ascii() is "AM" | "PM"
}

fn parse(words: [Str]) -> Stamp? {
  is_american = words.any(word => is_half_of_day(word))
  spelled = words
    .map(word => word.trim_suffix(","))
    .map(word => spell_out(word, is_american) else as_offset(word) else word)
    .join(" ")
  parsed = try zone.parse_email_date(spelled)

  // Otherwise the first name of whoever wrote it would be taken for a zone.
  if parsed.has_unknown_zone { return none }

  local = parsed.local_time()
  Stamp { clock: local.date.at(local.time), offset: parsed.offset.map(Duration.from_seconds) }
}

// Rewrites a date in digits with the month's name. 3/4/2027 could be either of two days, so it's
// read month first only beside an AM or a PM.
fn spell_out(word: Str, is_american: Bool) -> Text? {
  parts = word.split_in(ascii_set("/.-"))
  [a, b, c] = parts.filter_map(part => part.to_int()) else return none

  (day, month, year) = if parts[0].size == 4 {
    (c, b, a)
  } else if b > 12 or (is_american and a <= 12) {
    (b, a, c)
  } else {
    (a, b, c)
  }

  "{day} {try time.month_names.get(month - 1)} {year.zero_pad(2)}"
}

// Rewrites "GMT+5:30" as "+0530".
fn as_offset(word: Str) -> Text? {
  offset = try (word.strip_prefix("GMT") else word.strip_prefix("UTC"))
  if offset.get(0) is not some('+' | '-') { return none }

  (hours, minutes) = offset[1..].cut(':')
  if hours.size > 2 {
    none
  } else {
    "{offset[..1]}{hours.pad_start(2, fill: '0')}{minutes else "00"}"
  }
}
