// Finds the lines that introduce a message: a block of headers, or "On Monday, Maya wrote:".
// Headings get folded away, so each test here is strict enough to leave ordinary sentences alone.
import ../rules/wording { bare_subject }
import ./dates { Stamp }
import ./lines { Line }
import ./people { Mailbox }
import ./words { ends_sentence }

pub type Style =
  | plain        // From, Date and so on, as on a message that stands by itself.
  | outlook      // From and Sent, which Outlook puts on quotations and on printouts alike.
  | forwarded    // Headers under a line such as "Original Message".
  | attribution  // "On Monday, Maya wrote:"

pub data Envelope {
  sender: Mailbox = Mailbox {},
  to: List<Mailbox> = [],
  sent: Stamp? = none,
  subject: Text = "",
}

// "Transfer", if the subject is "RE: Transfer".
pub fn Envelope.subject_replied_to(self) -> Text? {
  bare = bare_subject(@subject)
  if bare.is_empty() or bare == @subject { none } else { bare }
}

// It takes up the lines from `start` up to, but not including, `end`. `extras` are those among them
// that aren't known headers. Any of them may be a reply, so they're kept as text.
pub data Heading {
  start: Size,
  end: Size,
  depth: Size,
  style: Style,
  envelope: Envelope,
  extras: List<Size> = [],
}

// Whether this line is part of the heading, and so isn't text.
pub fn Heading.has(self, at: Size) -> Bool { @start <= at < @end and not @extras.has(at) }

// Whether the heading is a few lines from "On" to "wrote:", or one that ends so, or else has
// nothing but headers below any rule. So it doesn't run on into the text beside it.
pub spec fn Heading.has_form(self, lines: [Line]) -> Bool {
  if not (@start < @end <= lines.size) { return false }

  if @style != :attribution {
    return every at in @start..@end {
      if @has(at) { is_header_line(lines[at].text) }
    }
  }

  own = lines[@start..@end]
  own[own.size - 1].text.ends_with("wrote:")
    and (own.size == 1 or (own.size <= 3 and own[0].text.starts_with("On ")))
}

spec fn is_header_line(text: Text) -> Bool {
  title = text.trim_chars(rule_marks).lower_ascii()
  field(text) is not none
    or not byline_fields(text).is_empty()
    or ends_with_address(text)
    or title == ""
    or forward_titles.has(title)
    or text == outlook_rule
}

pub fn find_headings(paste: [Line]) -> List<Heading> {
  claim every heading in result { heading.has_form(paste) }

  // If the paste opens with bare headers, as one that was typed up by hand may, so can the rest.
  top = paste.find_where(line => not line.is_blank()) else return []
  scan(paste, headers(paste, top, true) is not none and headers(paste, top, false) is none)
}

// A letter's opening lines are its writer's own, so bare headers count only where the paste had
// them.
pub fn find_in_letter(lines: [Line]) -> List<Heading> {
  claim every heading in result { heading.has_form(lines) }

  scan(lines, false)
}

fn scan(lines: [Line], allows_bare: Bool) -> List<Heading> {
  var found = List<Heading>(), at = 0
  while at < lines.size {
    if heading_at(lines, at, allows_bare or lines[at].letter is not none) is some(heading) {
      at = heading.end
      found.push(heading)
    } else {
      at += 1
    }
  }

  found
}

fn heading_at(lines: [Line], start: Size, allows_bare: Bool) -> Heading? {
  claim if result is some(heading) { heading.has_form(lines) }

  divided_headers(lines, start, allows_bare)
    else headers(lines, start, allows_bare)
    else attribution(lines, start)
    else short_attribution(lines, start)
}

const rule_marks = ascii_set("-_=* ")
const forward_titles: [Str] = ["original message", "forwarded message", "begin forwarded message:"]
const outlook_rule = "________________________________"

fn divided_headers(lines: [Line], start: Size, allows_bare: Bool) -> Heading? {
  text = lines[start].text
  title = text.trim_chars(rule_marks).lower_ascii()
  is_forward = forward_titles.has(title) or text == outlook_rule
  is_rule = title.is_empty() and text.size >= 3
  if not is_forward and not is_rule { return none }

  blanks = try lines[start + 1..].find_where(line => not line.is_blank())
  heading = try headers(lines, start + 1 + blanks, allows_bare)
  Heading { ..heading, start, style: if is_forward { :forwarded } else { heading.style } }
}

const field_names: [Str] = [
  "from", "to", "cc", "bcc", "date", "sent", "subject", "reply-to", "importance",
  "message-id", "in-reply-to", "references", "mime-version", "content-type",
]

// Gmail quotes Outlook's bold "From:" as "*From:*". Outlook for Mac's Date line is a Sent line in
// all but name.
fn field(text: Str) -> (Text, Str)? {
  (label, some(value)) = text.cut(':') else return none
  name = label.trim_prefix("*").lower_ascii()
  if not field_names.has(name) { return none }

  said = value.trim_prefix("*").trim()
  (if name == "date" and dates.is_as_mac_outlook_quotes(said) { "sent" } else { name }, said)
}

// Gmail's printout begins each message with its sender and date on one line.
fn byline_fields(text: Str) -> Map<Text, Text> {
  var fields = Map<Text, Text>()
  (sender, some(date)) = text.cut('>') else return fields
  if sender.has('@') and date.has(':') and dates.split_stamp(date) is some((_, "")) {
    fields["from"] = sender
    fields["date"] = date
  }

  fields
}

// A heading's fields by name, with its `end` and its `extras`.
data Block { fields: Map<Text, Text>, end: Size, extras: List<Size> = [] }

spec fn Block.has_form(self, lines: [Line], start: Size) -> Bool {
  start <= @end <= lines.size
    and (@fields.is_empty() or start < @end)
    and every at in start..@end { @extras.has(at) or is_header_line(lines[at].text) }
}

fn is_same_field(one: Str, other: Str) -> Bool {
  one == other or (one is "date" | "sent" and other is "date" | "sent")
}

fn is_repeated(name: Str, fields: Map<Text, Text>) -> Bool {
  fields.any((other, _) => is_same_field(name, other))
}

fn date_in(fields: Map<Text, Text>) -> Str { fields.get("date") else fields.get("sent") else "" }

// Reads the known headers that begin at `start`, each right below the last.
fn read_block(lines: [Line], start: Size) -> Block {
  claim result.has_form(lines, start) and result.extras.is_empty()

  var fields = byline_fields(lines[start].text), latest = ""
  var end = if fields.is_empty() { start } else { start + 1 }
  while lines.get(end) is some(line) and line.depth == lines[start].depth {
    if field(line.text) is some((name, value)) {
      if is_repeated(name, fields) { break }
      fields[name] = value
      latest = name
    } else if latest is "to" | "cc" and ends_with_address(line.text) {
      fields.get_or_insert(latest, "").add(" {line.text}")
    } else {
      break
    }

    end += 1
  }

  Block { fields, end }
}

const longest_subject_tail = 2

// Reads headers that may have other "Name: value" lines or the rest of the Subject among them, or a
// blank line between each two. Text could pass for that, so it needs an address and a date.
fn read_loose_block(lines: [Line], start: Size) -> Block? {
  claim if result is some(block) { block.has_form(lines, start) }

  (first, _) = try sure_field(lines[start].text)
  var fields = Map<Text, Text>(), known_lines = List<Size>(), end = start, at = start

  // What follows the Subject is part of it only if a known header comes next.
  var tail = "", is_spaced: Bool? = none, has_lost_spacing = false
  while lines.get(at) is some(line) and line.depth == lines[start].depth {
    invariant start <= end <= at <= lines.size and (fields.is_empty() or start < end)
    invariant every it in known_lines { it < lines.size and is_header_line(lines[it].text) }

    known = sure_field(line.text)
    if known is some((name, value)) and not is_repeated(name, fields) {
      if has_lost_spacing { return none }
      if tail != "" {
        fields.get_or_insert("subject", "").add(replace(edit tail, ""))
      }

      fields[name] = value
      known_lines.push(at)
      at += 1
      while name is "to" | "cc" and run_on(lines, at) is some(more) and is_more_recipients(more) {
        fields.get_or_insert(name, "").add(" {more}")
        known_lines.push(at)
        at += 1
      }

      end = at
      while name == "subject"
          and at < end + longest_subject_tail
          and run_on(lines, at) is some(more) {
        if not has_label(more) { tail.add(" {more}") }
        at += 1
      }
    } else if known?.0 == "from" or not has_label(line.text) {
      break
    } else if known is some((name, _)) and is_same_field(name, first) {
      // What seemed to open it was the last line of the text above.
      return none
    } else {
      at += 1
    }

    has_gap = lines.get(at)?.is_blank() == true
    if is_spaced is none { is_spaced = has_gap }
    if has_gap and (is_spaced == false or has_lost_spacing) { break }
    if has_gap { at += 1 } else if is_spaced == true { has_lost_spacing = true }
  }

  has_address = not people.read_mailbox(try fields.get("from")).address.is_empty()
  if not has_address or dates.read_stamp(date_in(fields)) is none { return none }
  Block { fields, end, extras: text_among(lines, start, end, known_lines) }
}

fn text_among(lines: [Line], start: Size, end: Size, known_lines: [Size]) -> List<Size> {
  proved require end <= lines.size
  proved require every it in known_lines { it < lines.size and is_header_line(lines[it].text) }
  claim every at in start..end { result.has(at) or is_header_line(lines[at].text) }

  var found = List<Size>()
  for at in start..end {
    if not known_lines.has(at) and not lines[at].is_blank() { found.push(at) }
  }

  found
}

// The line, if it could be more of the header above it.
fn run_on(lines: [Line], at: Size) -> Str? {
  line = try lines.get(at)
  is_part = line.depth == lines[at - 1].depth and not line.is_blank()
  if is_part and sure_field(line.text) is none { line.text } else { none }
}

fn is_more_recipients(text: Str) -> Bool { ends_with_address(text) and not has_label(text) }

// Whether it has the form "Name: value", and doesn't just have a time or an address in it.
fn has_label(text: Str) -> Bool {
  (name, some(value)) = text.trim_prefix("*").cut(':') else return false
  name.get(0) is some('a'..='z' | 'A'..='Z')
    and name.chars.all(c => c is 'a'..='z' | 'A'..='Z' | '0'..='9' | '-' | '_' | ' ')
    and not value.starts_with("//")
    and (not name.has(' ') or value.trim_prefix("*").starts_with(" "))
}

const typed_words: [Str] = ["I", "I'll", "me", "we", "we'll", "you", "is", "will", "please"]

// As `field`, unless it's a sentence such as "Cc: me on it". A Subject may be one.
fn sure_field(text: Str) -> (Text, Str)? {
  (name, value) = try field(text)
  all = value.words().list()
  if name == "subject" or all.size < 3 or ends_with_address(value) { return (name, value) }

  is_finished = ends_sentence(value)
    and name is not "date" | "sent"
    and all.any(word => word.bytes.all(it => it is 'a'..='z'))
  if is_finished or all[..all.size - 1].any(word => typed_words.has(word)) {
    none
  } else {
    (name, value)
  }
}

fn ends_with_address(text: Str) -> Bool {
  text.has('@') and text.trim_end_chars(ascii_set(",;")).ends_with(">")
}

fn headers(lines: [Line], start: Size, allows_bare: Bool) -> Heading? {
  block = read_loose_block(lines, start) else read_block(lines, start)
  Block { fields, end, extras } = block
  date = date_in(fields)
  envelope = Envelope {
    sender: people.read_mailbox(try fields.get("from")),
    to: people.read_mailboxes(fields.get("to") else ""),
    sent: dates.read_stamp(date),
    subject: fields.get("subject") else "",
  }

  // A message about a transfer may well say "From: one registrar" and "To: another".
  has_address = not envelope.sender.address.is_empty()
  is_bare = not (has_address or date.has(':') or fields.has("subject"))
  if fields.size < 2 or (is_bare and not allows_bare) { return none }

  // So may a reply between quoted lines, with addresses, or it may give one person and a time.
  is_slight = end == start + 1 or not ["date", "sent", "subject"].any(name => fields.has(name))
  if is_slight and not allows_bare and is_inside_quotation(lines, start, end) { return none }

  style = if fields.has("sent") { Style.outlook } else { :plain }
  Heading { start, end, depth: lines[start].depth, style, envelope, extras }
}

fn is_inside_quotation(lines: [Line], start: Size, end: Size) -> Bool {
  above = lines[..start].last_where(line => not line.is_blank()) else return false
  below = lines[end..].first_where(line => not line.is_blank()) else return false
  min(above.depth, below.depth) > lines[start].depth
}

const most_attribution_lines = 3

fn attribution(lines: [Line], start: Size) -> Heading? {
  var text: Text = try lines[start].text.strip_prefix("On ")
  var end = start + 1
  while not lines[end - 1].text.ends_with("wrote:") {
    line = try lines.get(end)
    if end - start == most_attribution_lines or line.is_blank() or line.text.starts_with("On ") {
      return none
    }

    text.add(" {line.text}")
    end += 1
  }

  envelope = try attributed(text.trim_suffix("wrote:"))
  Heading { start, end, depth: lines[start].depth, style: :attribution, envelope }
}

// A mail program always gives a time or an address, which "On 4 May 2027 ICANN wrote:" lacks.
fn attributed(text: Str) -> Envelope? {
  (sent, who) = try dates.split_stamp(text)
  if not text.has(':') and not text.has('@') { return none }

  sender = people.read_mailbox(who)
  if reads_as_prose(sender) { none } else { Envelope { sender, sent } }
}

const sentence_openers: [Str] = ["the", "our", "your", "their", "my", "we", "they", "it"]
const sentence_words: [Str] = ["we", "they", "it", "is", "was", "were", "has", "have"]

// Someone may type a sentence that begins with a date too. Then what follows the date is no name.
fn reads_as_prose(sender: Mailbox) -> Bool {
  all = sender.name.words().list()
  if all.size < 2 { return false }
  if sender.address.is_empty() and sentence_openers.has(all[0]) { return true }
  if all[1..].any(word => sentence_words.has(word)) { return true }

  // A name may have a full stop, as in "M. Okafor" or "Hostwell Inc. Support".
  stop = all[..all.size - 1].find_last_where(word => word.size > 2 and ends_sentence(word)) else 0
  all[..stop].any(word => word[0] is 'a'..='z')
}

// "Maya wrote:" and "On Monday, Maya wrote:" count only with a proper name, right above a
// quotation.
fn short_attribution(lines: [Line], start: Size) -> Heading? {
  line = lines[start]
  text = try line.text.strip_suffix(" wrote:")
  below = try lines[start + 1..].first_where(other => not other.is_blank())
  if below.depth <= line.depth { return none }

  (when, after) = text.trim_suffix(",").cut_last(',')
  if after is not none and not when.starts_with("On ") { return none }

  sender = people.read_mailbox(after else when)
  is_name = sender.name.words().all(word => word[0] is not 'a'..='z' and not not_names.has(word))
  if not is_name or sender.name.contains(". ") or not sender.is_known() { return none }

  envelope = Envelope { sender, sent: dates.read_stamp(when.trim_prefix("On ")) }
  Heading { start, end: start + 1, depth: line.depth, style: :attribution, envelope }
}

const not_names: [Str] = ["I", "You", "He", "She", "We", "They", "As", "On"]
