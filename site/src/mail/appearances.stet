// One message may appear many times in a paste: by itself, and inside each reply that quotes it.
// This finds every appearance, and tells whether two are of the same message.
import ./copies
import ./dates { Misfit, Stamp, few_minutes }
import ./headings { Envelope, Heading }
import ./lines { Line, read_lines }
import ./prose { Prose, read_prose }
import ./restoring
import ./words

// Its own lines are those at `depth`, from the end of its heading up to `end`. `texts` has them,
// `keys` has their words, and `prose` has those that tell a copy from another email.
pub data Appearance {
  heading: Heading,
  depth: Size,
  end: Size,
  texts: Frozen<List<Text>>,
  keys: List<Text>,
  prose: Frozen<Prose>,
  // The most ">" marks that its quoter's lines can have.
  quoter_depth: Size,
  // Whether it's the first in what was pasted at one time. Then nothing above can be quoting it.
  opens_paste: Bool = false,
  // The position of the appearance that quotes it, or none if it was pasted in its own right.
  quoter: Size? = none,
  // Whether it quotes any other.
  has_trail: Bool = false,
  // The zone of whoever wrote its heading, if the paste gives that.
  zone: Duration? = none,
  // Whether it's one of Outlook's printouts, or is below one and headed in the same way.
  may_be_printout: Bool = false,
  // Whether it's right below another person's email that has a Date line, and may be quoting it.
  is_below_reply: Bool = false,
}

// Its time, with the zone filled in.
pub fn Appearance.sent(self) -> Stamp? {
  written = try @heading.envelope.sent
  if written.has_time() { Stamp { ..written, offset: written.offset else @zone } } else { written }
}

pub fn find_appearances(lines: [Line]) -> List<Appearance> {
  var all = headings.find_headings(lines)

  // A message that was copied out of a mail window has no heading of its own.
  first_start = all.first()?.start else lines.size
  if lines[..first_start].any(line => not line.is_blank()) or opens_with_quotation(lines, all) {
    all.insert(0, Heading { start: 0, end: 0, depth: 0, style: :plain, envelope: Envelope {} })
  }

  prose = without_headings(lines, all)
  var depths = List<Size>()
  for i in 0..all.size { depths.push(body_depth(lines, all, i, depths.last() else 0)) }

  List.filled_by(all.size, i => {
    nested_count = depths[i + 1..].find_where(depth => depth <= depths[i])
    end = nested_count.map(count => all[i + 1 + count].start) else lines.size
    Appearance { ..appearance(prose, all[i], depths[i], end), opens_paste: i == 0 }
  })
}

// As it stands when there are so many more lines above it.
pub fn Appearance.moved_down(self, count: Size) -> Appearance {
  heading = Heading {
    ..@heading,
    start: @heading.start + count,
    end: @heading.end + count,
    extras: @heading.extras.map(at => at + count),
  }

  Appearance { ..self, heading, end: @end + count }
}

// The lines that are neither blank nor part of a heading.
pub fn text_lines(lines: [Line]) -> List<Text> {
  without_headings(lines, headings.find_headings(lines))
    .filter(line => not line.is_blank())
    .map(line => line.text)
}

fn without_headings(lines: [Line], all: [Heading]) -> List<Line> {
  var prose: List<Line> = lines
  for heading in all {
    for at in heading.start..heading.end {
      if heading.has(at) { prose[at].text = "" }
    }
  }

  prose
}

fn opens_with_quotation(lines: [Line], all: [Heading]) -> Bool {
  not all.is_empty() and body_depth(lines, all, 0, 0) > 0
}

fn appearance(lines: [Line], heading: Heading, depth: Size, end: Size) -> Appearance {
  var texts = List<Text>()
  for at in heading.end..end {
    if lines[at].depth == depth or is_overflow(lines, at, depth) { texts.push(lines[at].text) }
  }

  rows = texts.map(text => words.keys(text))
  Appearance {
    heading,
    depth,
    end,
    texts: Frozen.of(texts),
    keys: rows.flat_map(row => row),
    prose: Frozen.of(read_prose(rows, heading.envelope.sender.name)),
    quoter_depth: quoter_depth(lines, heading, depth),
  }
}

// Apple Mail puts "Maya wrote:" inside the quotation that it opens.
fn quoter_depth(lines: [Line], heading: Heading, depth: Size) -> Size {
  above = lines[..heading.start].last_where(line => not line.is_blank())?.depth else 0
  is_inside = heading.style == :attribution and heading.depth == depth and above < depth
  if is_inside { depth - 1 } else { heading.depth }
}

// The text under "Maya wrote:" has one more ">", unless it was copied from formatted mail.
// `last_depth` is that of the text under the heading before.
fn body_depth(lines: [Line], all: [Heading], at: Size, last_depth: Size) -> Size {
  heading = all[at]
  if heading.style != :attribution { return heading.depth }

  // A reply may be typed above that text. But Apple Mail's heading is the first line at its depth.
  above = lines[all.get(at - 1)?.end else 0..heading.start]
  body = lines[heading.end..all.get(at + 1)?.start else lines.size]
  is_among_its_own = above.any(line => line.depth == heading.depth and not line.is_blank())
  depth_above = above.last_where(line => not line.is_blank())?.depth else last_depth
  if not is_among_its_own
      and depth_above < heading.depth
      and has_text_at_its_depth(lines, all, at) {
    return heading.depth
  }

  is_marked = if heading.depth == 0 or is_among_its_own {
    body.any(line => line.depth > heading.depth)
  } else {
    body.first_where(line => not line.is_blank()) is some(line) and line.depth > heading.depth
  }

  if is_marked or body.all(line => line.is_blank()) { heading.depth + 1 } else { heading.depth }
}

// For a "wrote:" line that opens a quotation. The email that it names may begin by quoting another,
// with a heading or without. The latter looks just like an email that's itself quoted with no
// heading and begins with this line, so there it has to be in Apple Mail's wording, above a blank
// line.
fn has_text_at_its_depth(lines: [Line], all: [Heading], at: Size) -> Bool {
  heading = all[at]
  end = all[at + 1..].first_where(it => it.depth < heading.depth)?.start else lines.size
  below = lines[heading.end..end]
  first = below.find_where(line => not line.is_blank()) else return false
  if below[first].depth == heading.depth { return true }

  is_apples = first > 0 and lines[heading.start].text.contains(", at ")
  is_apples and below.any(line => line.depth == heading.depth and not line.is_blank())
}

const shortest_full_line = 55

// Whether this is the tail of a long quoted line, which lost its ">" when the line was wrapped.
fn is_overflow(lines: [Line], at: Size, depth: Size) -> Bool {
  line = lines[at]
  if line.depth >= depth or at == 0 or lines.get(at + 1)?.depth != depth { return false }

  above = lines[at - 1]
  is_cut_short = above.text.size >= shortest_full_line and not words.ends_sentence(above.text)
  is_tail = line.text.get(0) is some('a'..='z') and line.text.count(" ") < 3
  above.depth == depth and is_cut_short and is_tail
}

// Its text as its writer sent it, without the quoting and the replies that others have added.
pub fn Appearance.body(self, lines: [Line]) -> List<Line> {
  var body = List<Line>()
  for at in (@heading.extras.first() else @heading.end)..@end {
    line = lines[at]
    is_part = not @heading.has(at) and (line.depth >= @depth or is_overflow(lines, at, @depth))
    body.push(Line {
      ..line,
      depth: max(0, line.depth - @depth),
      text: if is_part { line.text } else { "" },
    })
  }

  body
}

pub fn Appearance.is_quotation(self) -> Bool {
  @depth > 0 or @heading.style is :forwarded | :attribution
}

// Whether it seems to be one, even if it's headed as a printout would be.
pub fn Appearance.is_copy(self) -> Bool { @is_quotation() or @quoter is not none }

// Whether it has one more ">" than the email that quotes it.
pub fn Appearance.has_marks(self, all: [Appearance]) -> Bool {
  @quoter is some(quoter) and @depth > all[quoter].depth
}

fn Appearance.may_be_quotation(self) -> Bool { @is_quotation() or @heading.style == :outlook }

pub type Likeness = different | possible | likely | certain

// Two people may both write "Thanks", but not this many words alike.
const distinctive_size = 8

// This goes by their words as they stand. `is_reformatting_of` may find a likeness that it doesn't.
pub fn likeness(a: Appearance, b: Appearance) -> Likeness {
  is_distinctive = min(a.keys.size, b.keys.size) >= distinctive_size
  if lack_a_sender(a, b) {
    return if is_distinctive and a.keys == b.keys { :likely } else { :different }
  }

  if not could_be_near(a, b) { return :different }

  (first, second) = (a.heading.envelope, b.heading.envelope)
  is_copy = a.may_be_quotation() or b.may_be_quotation()
  is_one_sender = first.sender.could_be(second.sender)
  if is_one_sender and a.has_time_of(b) and are_alike(a, b, is_copy) { return :certain }

  do_headings_agree = is_one_sender and times_agree(a, b)
  lacks_time = first.sent?.has_time() != true or second.sent?.has_time() != true
  if do_headings_agree and lacks_time and is_distinctive and a.keys == b.keys { return :likely }

  if not may_be_copies(a, b) or not has_wording_of(a, b) { return :different }
  if do_headings_agree { :likely } else { :possible }
}

// Whether one may be a quotation of the other, if their words fit. A quotation has its quoter's
// idea of the name and the time, so the words have to settle it.
pub fn may_be_copies(a: Appearance, b: Appearance) -> Bool {
  is_copy = a.may_be_quotation() or b.may_be_quotation()
  if not is_copy or not could_be_near(a, b) or are_two_printouts(a, b) { return false }

  is_distinctive = min(a.keys.size, b.keys.size) >= distinctive_size
  if lack_a_sender(a, b) { return is_distinctive }
  if a.heading.envelope.sender.could_be(b.heading.envelope.sender) {
    times_agree(a, b) or clocks_explain(a, b)
  } else {
    times_agree(a, b) and is_distinctive and max(a.depth, b.depth) > 0
  }
}

fn lack_a_sender(a: Appearance, b: Appearance) -> Bool {
  not a.heading.envelope.sender.is_known() or not b.heading.envelope.sender.is_known()
}

fn could_be_near(a: Appearance, b: Appearance) -> Bool {
  (some(one), some(other)) = (a.heading.envelope.sent, b.heading.envelope.sent) else return true
  one.is_near(other)
}

fn times_agree(a: Appearance, b: Appearance) -> Bool {
  (some(one), some(other)) = (a.heading.envelope.sent, b.heading.envelope.sent) else return true
  one.could_be(other)
}

// A copy whose clock is a little fast may pass for a printout, so those have to be further apart.
fn are_two_printouts(a: Appearance, b: Appearance) -> Bool {
  a.may_be_printout
    and b.may_be_printout
    and a.quoter is none
    and b.quoter is none
    and not are_close(a, b)
}

fn are_close(a: Appearance, b: Appearance) -> Bool {
  a.sent() is some(one) and b.sent() is some(other) and one.is_close(other)
}

pub fn Appearance.has_time_of(self, other: Appearance) -> Bool {
  @sent() is some(one) and other.sent() is some(another) and one.is_same(another)
}

// Whether zones and a clock that's a little out could account for the two times. Even a known zone
// may be hours out, since many servers give every Date in UTC.
fn clocks_explain(a: Appearance, b: Appearance) -> Bool {
  (some(one), some(other)) = (a.sent(), b.sent()) else return true
  if not one.has_time() or not other.has_time() { return true }

  // Few zones are on the half hour, so those get less leeway.
  one.is_hours_from(other) or one.misfit(other).clock_error < few_minutes / 2
}

// Whether the sender, the minute, the subject and the words all agree.
pub fn Appearance.is_repeat_of(self, other: Appearance) -> Bool {
  if not @has_time_of(other) { return false }

  (ours, theirs) = (@heading.envelope.subject[..], other.heading.envelope.subject[..])
  if ours != theirs and not ours.is_empty() and not theirs.is_empty() { return false }
  likeness(self, other) == :certain and has_wording_of(self, other)
}

// What speaks against two appearances being one message, the weightiest first. Of several pairs,
// the likeliest has the lowest.
pub data Doubt {
  has_other_wording: Bool,
  has_other_sender: Bool,
  is_unlike_copy: Bool,
  misfit: Misfit,
}

Doubt is Ordered

// `a` is the more faithful, and a copy seldom quotes more than its original does.
pub fn doubt(a: Appearance, b: Appearance) -> Doubt {
  Doubt {
    has_other_wording: not has_wording_of(a, b),
    has_other_sender: not a.heading.envelope.sender.could_be(b.heading.envelope.sender),
    is_unlike_copy: b.quoter is none or (b.has_trail and not a.has_trail),
    misfit: if a.sent() is some(one) and b.sent() is some(other) {
      one.misfit(other)
    } else {
      Misfit { clock_error: 0s, gap: 0s }
    },
  }
}

// How many of its words the other lacks.
pub fn Appearance.count_added_to(self, other: Appearance) -> Int {
  if @keys == other.keys { 0 } else { copies.count_added(other.prose, @prose) }
}

// Two quotations of different parts of a lost message are each recovered, so they need more in
// common than a quotation does with its original.
fn are_alike(a: Appearance, b: Appearance, is_copy: Bool) -> Bool {
  if not is_copy { return a.keys == b.keys }
  percent_shared(a.keys, b.keys) >= if min(a.depth, b.depth) > 0 { 70 } else { 30 }
}

// Whether it has the other's words, but for any that were cut or added. Any number of emails may
// have none of their own, so then the times have to be close. Only a quotation gets reformatted, so
// a printout that has another link is another email.
pub fn Appearance.echoes(self, other: Appearance) -> Bool {
  if @keys.is_empty() or other.keys.is_empty() {
    return @keys == other.keys and are_close(self, other)
  }

  has_wording_of(other, self) or (@is_below_reply and @is_reformatting_of(other))
}

fn has_wording_of(a: Appearance, b: Appearance) -> Bool {
  if a.keys == b.keys { return true }
  if a.keys.is_empty() or b.keys.is_empty() {
    (some(one), some(other)) = (a.sent(), b.sent()) else return true
    return one.could_be(other) or one.is_close(other)
  }

  if b.may_be_quotation() {
    return copies.is_copy(a.prose, b.prose, a.may_be_quotation())
  }

  a.may_be_quotation() and copies.is_copy(b.prose, a.prose, false)
}

// Whether it has the other's wording once what was reformatted is put back. With no sender to go
// by, nothing may be cut or added. This takes many times as long as `likeness`.
pub fn Appearance.is_reformatting_of(self, other: Appearance) -> Bool {
  if @keys.is_empty() or other.keys.is_empty() { return false }
  if not @may_be_quotation() {
    return other.may_be_quotation() and other.is_reformatting_of(self)
  }

  rows = restoring.restore(other.texts, @texts, other.may_be_quotation())
  if lack_a_sender(self, other) { return rows.flat_map(row => row) == other.keys }

  restored = read_prose(rows, @heading.envelope.sender.name)
  copies.is_copy(other.prose, restored, other.may_be_quotation())
}

// How much of the shorter text is made of the longer one's words.
fn percent_shared(a: [Text], b: [Text]) -> Int {
  if a.size > b.size { return percent_shared(b, a) }
  if a.is_empty() { return 100 }

  known = Set.of(b)
  100 * a.count(key => known.has(key)) / a.size
}

// Whether the first message lacks a heading. Only the top of the paste can matter.
pub fn is_headless(paste: Str) -> Bool {
  find_appearances(read_lines(paste.trim_start().first_bytes(4000))).first()?.heading.end == 0
}
