// Finds the lines that introduce a message: a block of headers, or "On Monday, Maya wrote:".
// Headings get folded away, so each test here is strict enough to leave ordinary sentences alone.
import ../rules/wording { bare_subject }
import ./dates { Stamp }
import ./lines { Line }
import ./people { Mailbox }
import ./words { ends_sentence }

pub type Style =
  | plain        // From, Date and so on, as on a message that stands by itself.
  | outlook      // From and Sent, which Outlook puts on quotations and on printouts alike.
  | forwarded    // Headers under a line such as "Original Message".
  | attribution  // "On Monday, Maya wrote:"

pub data Envelope {
  sender: Mailbox = Mailbox {},
  to: List<Mailbox> = [],
  sent: Stamp? = none,
  subject: Text = "",
}

// "Transfer", if the subject is "RE: Transfer".
pub fn Envelope.subject_replied_to(self) -> Text? {
  bare = bare_subject(@subject)
  if bare.is_empty() or bare == @subject { none } else { bare }
}

// It takes up the lines from `start` up to, but not including, `end`.
pub data Heading { start: Size, end: Size, depth: Size, style: Style, envelope: Envelope }

// Whether the heading is a few lines from "On" to "wrote:", or one that ends so, or else has
// nothing but headers below any rule. So it doesn't run on into the text beside it.
pub spec fn Heading.has_form(self, lines: [Line]) -> Bool {
  if not (@start < @end <= lines.size) { return false }

  own = lines[@start..@end]
  if @style != :attribution {
    return every line in own { is_header_line(line.text) }
  }

  own[own.size - 1].text.ends_with("wrote:")
    and (own.size == 1 or (own.size <= 3 and own[0].text.starts_with("On ")))
}

spec fn is_header_line(text: Text) -> Bool {
  title = text.trim_chars(rule_marks).lower_ascii()
  field(text) is not none
    or not byline_fields(text).is_empty()
    or ends_with_address(text)
    or title == ""
    or forward_titles.has(title)
    or text == outlook_rule
}

pub fn find_headings(paste: [Line]) -> List<Heading> {
  claim every heading in result { heading.has_form(paste) }

  // If the paste opens with bare headers, as one that was typed up by hand may, so can the rest.
  top = paste.find_where(line => not line.is_blank()) else return []
  scan(paste, headers(paste, top, true) is not none and headers(paste, top, false) is none)
}

// A letter's opening lines are its writer's own, so bare headers count only where the paste had
// them.
pub fn find_in_letter(lines: [Line]) -> List<Heading> {
  claim every heading in result { heading.has_form(lines) }

  scan(lines, false)
}

fn scan(lines: [Line], allows_bare: Bool) -> List<Heading> {
  var found = List<Heading>(), at = 0
  while at < lines.size {
    if heading_at(lines, at, allows_bare or lines[at].letter is not none) is some(heading) {
      at = heading.end
      found.push(heading)
    } else {
      at += 1
    }
  }

  found
}

fn heading_at(lines: [Line], start: Size, allows_bare: Bool) -> Heading? {
  claim if result is some(heading) { heading.has_form(lines) }

  divided_headers(lines, start, allows_bare)
    else headers(lines, start, allows_bare)
    else attribution(lines, start)
    else short_attribution(lines, start)
}

const rule_marks = ascii_set("-_=* ")
const forward_titles: [Str] = ["original message", "forwarded message", "begin forwarded message:"]
const outlook_rule = "________________________________"

fn divided_headers(lines: [Line], start: Size, allows_bare: Bool) -> Heading? {
  text = lines[start].text
  title = text.trim_chars(rule_marks).lower_ascii()
  is_forward = forward_titles.has(title) or text == outlook_rule
  is_rule = title.is_empty() and text.size >= 3
  if not is_forward and not is_rule { return none }

  blanks = try lines[start + 1..].find_where(line => not line.is_blank())
  heading = try headers(lines, start + 1 + blanks, allows_bare)
  Heading { ..heading, start, style: if is_forward { :forwarded } else { heading.style } }
}

const field_names: [Str] = [
  "from", "to", "cc", "bcc", "date", "sent", "subject", "reply-to", "importance",
  "message-id", "in-reply-to", "references", "mime-version", "content-type",
]

// Gmail quotes Outlook's bold "From:" as "*From:*". Outlook for Mac's Date line is a Sent line in
// all but name.
fn field(text: Str) -> (Text, Str)? {
  (label, value) = text.cut(':')
  name = label.trim_prefix("*").lower_ascii()
  if not field_names.has(name) { return none }

  said = (try value).trim_prefix("*").trim()
  (if name == "date" and dates.is_as_mac_outlook_quotes(said) { "sent" } else { name }, said)
}

// Gmail's printout begins each message with its sender and date on one line.
fn byline_fields(text: Str) -> Map<Text, Text> {
  var fields = Map<Text, Text>()
  (sender, some(date)) = text.cut('>') else return fields
  if sender.has('@') and date.has(':') and dates.split_stamp(date) is some((_, "")) {
    fields["from"] = sender
    fields["date"] = date
  }

  fields
}

// Returns the fields that begin at `start`, and where they end.
fn read_fields(lines: [Line], start: Size) -> (Map<Text, Text>, Size) {
  claim start <= result.1 <= lines.size and (result.0.is_empty() or start < result.1)
  claim every at in start..result.1 { is_header_line(lines[at].text) }

  var fields = byline_fields(lines[start].text), latest = ""
  var end = if fields.is_empty() { start } else { start + 1 }
  while lines.get(end) is some(line) and line.depth == lines[start].depth {
    if field(line.text) is some((name, value)) {
      is_second_date = name is "date" | "sent" and (fields.has("date") or fields.has("sent"))
      if fields.has(name) or is_second_date { break }
      fields[name] = value
      latest = name
    } else if latest is "to" | "cc" and ends_with_address(line.text) {
      fields.get_or_insert(latest, "").add(" {line.text}")
    } else {
      break
    }

    end += 1
  }

  (fields, end)
}

fn ends_with_address(text: Str) -> Bool {
  text.has('@') and text.trim_end_chars(ascii_set(",;")).ends_with(">")
}

fn headers(lines: [Line], start: Size, allows_bare: Bool) -> Heading? {
  (fields, end) = read_fields(lines, start)
  date = fields.get("date") else fields.get("sent") else ""
  envelope = Envelope {
    sender: people.read_mailbox(try fields.get("from")),
    to: people.read_mailboxes(fields.get("to") else ""),
    sent: dates.read_stamp(date),
    subject: fields.get("subject") else "",
  }

  // A message about a transfer may well say "From: one registrar" and "To: another".
  has_address = not envelope.sender.address.is_empty()
  is_bare = not (has_address or date.has(':') or fields.has("subject"))
  if fields.size < 2 or (is_bare and not allows_bare) { return none }

  // So may a reply between quoted lines, with addresses, or it may give one person and a time.
  is_slight = end == start + 1 or not ["date", "sent", "subject"].any(name => fields.has(name))
  if is_slight and not allows_bare and is_inside_quotation(lines, start, end) { return none }

  style = if fields.has("sent") { Style.outlook } else { :plain }
  Heading { start, end, depth: lines[start].depth, style, envelope }
}

fn is_inside_quotation(lines: [Line], start: Size, end: Size) -> Bool {
  above = lines[..start].last_where(line => not line.is_blank()) else return false
  below = lines[end..].first_where(line => not line.is_blank()) else return false
  min(above.depth, below.depth) > lines[start].depth
}

const most_attribution_lines = 3

fn attribution(lines: [Line], start: Size) -> Heading? {
  var text: Text = try lines[start].text.strip_prefix("On ")
  var end = start + 1
  while not lines[end - 1].text.ends_with("wrote:") {
    line = try lines.get(end)
    if end - start == most_attribution_lines or line.is_blank() or line.text.starts_with("On ") {
      return none
    }

    text.add(" {line.text}")
    end += 1
  }

  envelope = try attributed(text.trim_suffix("wrote:"))
  Heading { start, end, depth: lines[start].depth, style: :attribution, envelope }
}

// A mail program always gives a time or an address, which "On 4 May 2027 ICANN wrote:" lacks.
fn attributed(text: Str) -> Envelope? {
  (sent, who) = try dates.split_stamp(text)
  if not text.has(':') and not text.has('@') { return none }

  sender = people.read_mailbox(who)
  if reads_as_prose(sender) { none } else { Envelope { sender, sent } }
}

const sentence_openers: [Str] = ["the", "our", "your", "their", "my", "we", "they", "it"]
const sentence_words: [Str] = ["we", "they", "it", "is", "was", "were", "has", "have"]

// Someone may type a sentence that begins with a date too. Then what follows the date is no name.
fn reads_as_prose(sender: Mailbox) -> Bool {
  all = sender.name.words().list()
  if all.size < 2 { return false }
  if sender.address.is_empty() and sentence_openers.has(all[0]) { return true }
  if all[1..].any(word => sentence_words.has(word)) { return true }

  // A name may have a full stop, as in "M. Okafor" or "Hostwell Inc. Support".
  stop = all[..all.size - 1].find_last_where(word => word.size > 2 and ends_sentence(word)) else 0
  all[..stop].any(word => word[0] is 'a'..='z')
}

// "Maya wrote:" and "On Monday, Maya wrote:" count only with a proper name, right above a
// quotation.
fn short_attribution(lines: [Line], start: Size) -> Heading? {
  line = lines[start]
  text = try line.text.strip_suffix(" wrote:")
  below = try lines[start + 1..].first_where(other => not other.is_blank())
  if below.depth <= line.depth { return none }

  (when, after) = text.trim_suffix(",").cut_last(',')
  if after is not none and not when.starts_with("On ") { return none }

  sender = people.read_mailbox(after else when)
  is_name = sender.name.words().all(word => word[0] is not 'a'..='z' and not not_names.has(word))
  if not is_name or sender.name.contains(". ") or not sender.is_known() { return none }

  envelope = Envelope { sender, sent: dates.read_stamp(when.trim_prefix("On ")) }
  Heading { start, end: start + 1, depth: line.depth, style: :attribution, envelope }
}

const not_names: [Str] = ["I", "You", "He", "She", "We", "They", "As", "On"]
