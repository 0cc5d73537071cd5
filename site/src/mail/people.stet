// Who wrote a message and who got it. One person goes by several spellings in a long thread.
import unicode

// Either part may be empty.
pub data Mailbox { name: Text = "", address: Text = "" }

pub const unknown_sender = "Unknown sender"

const wrapping = ascii_set(" ,\"'*")

// Reads "Maya Okafor <maya@a.example>", or either part alone, or Outlook's "Maya [mailto:…]".
pub fn read_mailbox(text: Str) -> Mailbox {
  plain = text.replace("[mailto:", "<")
  (before, rest) = plain.cut('<')
  name = before.trim_chars(wrapping)
  if name.has('@') and not name.has(' ') { return Mailbox { address: name.lower_ascii() } }

  address = (rest else "").cut_in(ascii_set("<>]")).0
  Mailbox { name: given_name_first(name), address: address.trim().lower_ascii() }
}

fn given_name_first(name: Str) -> Text {
  (family, some(given)) = name.cut_text(", ") else return name
  if family.has(' ') or given is "Inc." | "Ltd" | "LLC" { name } else { "{given} {family}" }
}

// Reads a To line. Outlook leaves the comma of "Okafor, Maya" unquoted, so a comma after a lone
// name doesn't end a mailbox.
pub fn read_mailboxes(text: Str) -> List<Mailbox> {
  var parts = List<Text>(), part = "", is_quoted = false
  for c in text.chars {
    if c == '"' { is_quoted = not is_quoted }
    if not is_quoted and (c == ';' or (c == ',' and (part.has('@') or part.trim().has(' ')))) {
      parts.push(replace(edit part, ""))
    } else {
      part.push_char(c)
    }
  }

  parts.push(part)
  parts.map(one => read_mailbox(one)).filter(mailbox => mailbox.is_known())
}

pub fn Mailbox.is_known(self) -> Bool { not @name.is_empty() or not @address.is_empty() }

fn Mailbox.shares_address(self, other: Mailbox) -> Bool {
  not @address.is_empty() and @address == other.address
}

fn Mailbox.shares_name(self, other: Mailbox) -> Bool {
  not @name.is_empty() and unicode.equals_no_case(@name, other.name)
}

fn Mailbox.is_short_for(self, other: Mailbox) -> Bool {
  @address.is_empty() and other.name.starts_with("{@name} ")
}

pub fn Mailbox.could_be(self, other: Mailbox) -> Bool {
  @shares_address(other) or @shares_name(other) or @is_short_for(other) or other.is_short_for(self)
}

// The one name that this person is given everywhere: the fullest that `everyone` has for them.
// A name or an address that fits several people, such as a desk's agents, stays as it's written.
pub fn Mailbox.usual_name(self, everyone: [Mailbox]) -> Text {
  spellings = everyone.filter(other => {
    @shares_name(other)
      or @is_short_for(other)
      or (@shares_address(other) and other.has_words_of(self))
  })

  fullest = spellings.max_by(other => other.name.size) else self
  name = if spellings.all(other => fullest.has_words_of(other)) { fullest.name } else { @name }
  if name.is_empty() {
    return if @address.is_empty() { unknown_sender } else { @address }
  }

  named = Mailbox { ..self, name }
  if everyone.any(other => named.is_namesake_of(other)) { "{name} at {@domain()}" } else { name }
}

fn Mailbox.name_words(self) -> List<Text> {
  unicode.words(@name).map(word => unicode.lower(word.trim_chars(ascii_set(",.()"))))
}

fn Mailbox.has_words_of(self, other: Mailbox) -> Bool {
  ours = @name_words()
  other.name_words().all(word => ours.has(word))
}

fn Mailbox.domain(self) -> Str { @address.cut('@').1 else "" }

const desk_words: [Str] = [
  "support", "help", "helpdesk", "desk", "team", "service", "services", "care", "billing",
  "accounts", "sales", "domains", "transfers", "department",
]

// Someone may write from two firms' addresses under their full name. But any firm may have a "Tom"
// or a "Customer Support".
fn Mailbox.is_namesake_of(self, other: Mailbox) -> Bool {
  if not @shares_name(other) or @domain() == other.domain() { return false }
  if @domain().is_empty() or other.domain().is_empty() { return false }

  words = @name_words()
  words.size == 1 or words.any(word => desk_words.has(word))
}
