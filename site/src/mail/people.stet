// Who wrote a message and who got it. One person goes by several spellings in a long thread.
import unicode

// Either part may be empty.
pub data Mailbox { name: Text = "", address: Text = "" }

pub const unknown_sender = "Unknown sender"

const wrapping = ascii_set(" ,\"'*")

// Reads "Maya Okafor <maya@a.example>", or either part alone, or Outlook's "Maya [mailto:…]".
pub fn read_mailbox(text: Str) -> Mailbox {
  plain = text.replace("[mailto:", "<")
  (before, rest) = plain.cut('<')
  name = before.trim_chars(wrapping)
  if name.has('@') and not name.has(' ') { return Mailbox { address: name.lower_ascii() } }

  address = (rest else "").cut_in(ascii_set("<>]")).0
  Mailbox { name: given_name_first(name), address: address.trim().lower_ascii() }
}

fn given_name_first(name: Str) -> Text {
  (family, some(given)) = name.cut_text(", ") else return name
  if family.has(' ') or given is "Inc." | "Ltd" | "LLC" { name } else { "{given} {family}" }
}

// Reads a To line. Outlook leaves the comma of "Okafor, Maya" unquoted, so a comma after a lone
// name doesn't end a mailbox.
pub fn read_mailboxes(text: Str) -> List<Mailbox> {
  var parts = List<Text>(), part = "", is_quoted = false
  for c in text.chars {
    if c == '"' { is_quoted = not is_quoted }
    if not is_quoted and (c == ';' or (c == ',' and (part.has('@') or part.trim().has(' ')))) {
      parts.push(replace(edit part, ""))
    } else {
      part.push_char(c)
    }
  }

  parts.push(part)
  parts.map(one => read_mailbox(one)).filter(mailbox => mailbox.is_known())
}

pub fn Mailbox.is_known(self) -> Bool { not @name.is_empty() or not @address.is_empty() }

fn Mailbox.shares_address(self, other: Mailbox) -> Bool {
  not @address.is_empty() and @address == other.address
}

fn Mailbox.shares_name(self, other: Mailbox) -> Bool {
  not @name.is_empty() and unicode.equals_no_case(@name, other.name)
}

fn Mailbox.is_short_for(self, other: Mailbox) -> Bool {
  @address.is_empty() and other.name.starts_with("{@name} ")
}

pub fn Mailbox.could_be(self, other: Mailbox) -> Bool {
  @shares_address(other) or @shares_name(other) or @is_short_for(other) or other.is_short_for(self)
}

// The one name that this person is given everywhere: the fullest that `everyone` has for them.
// Two agents who write from one desk's address stay two people.
pub fn Mailbox.usual_name(self, everyone: [Mailbox]) -> Text {
  short = unicode.lower(@name)
  spellings = everyone.filter(other => {
    @shares_name(other)
      or @is_short_for(other)
      or (@shares_address(other) and unicode.lower(other.name).contains(short))
  })

  fullest = spellings.max_by(other => other.name.size)?.name else @name
  if not fullest.is_empty() { return fullest }
  if @address.is_empty() { unknown_sender } else { @address }
}
