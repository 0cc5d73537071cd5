const maya = Mailbox { name: "Maya Okafor", address: "maya@a.example" }

test "reads each way of writing a mailbox" {
  text = each(
    "Maya Okafor <Maya@a.example>",
    `"Okafor, Maya" < maya@a.example>`,
    "Maya Okafor [mailto:maya@a.example]",
    "Maya Okafor <maya@a.example<mailto:maya@a.example>>",
  )

  expect read_mailbox(text) == maya
}

test "a comma in a name doesn't make two people" {
  text = each(
    `"Okafor, Maya" <maya@a.example>, tom@b.example`,
    "Okafor, Maya <maya@a.example>; tom@b.example;",
  )

  expect read_mailboxes(text) == [maya, Mailbox { address: "tom@b.example" }]
}

test "a person has one name, and a desk's agents keep their own" {
  everyone = read_mailboxes(
    "maya@a.example; Maya <maya@a.example>; Maya Okafor <maya@a.example>; Jo <d@c>; Priya <d@c>"
  )

  names = everyone.map(mailbox => mailbox.usual_name(everyone))
  expect names == ["Maya Okafor", "Maya Okafor", "Maya Okafor", "Jo", "Priya"]
}

// Some share a desk's address, a first name, a part of one, or all of a desk's name.
table Person | called: Str        | short: Str         | address: Str {
  maya       | "Maya Okafor"      | "Maya"             | "maya@tern.example"
  tom_becker | "Tom Becker"       | "Tom"              | "tom@hostwell.example"
  tom_long   | "Tom Richardson"   | "Tom"              | "help@northgate.example"
  dan        | "Dan"              | "Dan"              | "help@northgate.example"
  jordan     | "Jordan Lee"       | "Jordan"           | "help@northgate.example"
  other_dan  | "Dan"              | "Dan"              | "dan@tern.example"
  reseller   | "Customer Support" | "Customer Support" | "help@hostwell.example"
  registrar  | "Customer Support" | "Customer Support" | "help@northgate.example"
}

type Form = whole | short_with_address | name_only | short_name_only | address_only

table Person.written(self, form: Form) -> Mailbox {
  _ | :whole              => Mailbox { name: @called, address: @address }
  _ | :short_with_address => Mailbox { name: @short, address: @address }
  _ | :name_only          => Mailbox { name: @called }
  _ | :short_name_only    => Mailbox { name: @short }
  _ | :address_only       => Mailbox { address: @address }
}

type Mentions = List<(Person, Form)> where it.size <= 8

test "nobody is given the name of another who writes in the thread" (seen: Mentions) {
  writers = seen.map(it => it.0)
  everyone =
    seen.map(((person, form)) => person.written(form)) + writers.map(it => it.written(:whole))
  for (person, form) in seen {
    name = person.written(form).usual_name(everyone)
    named = writers.filter(it => it.written(:whole).usual_name(everyone) == name)
    expect named.all(it => it == person)
    expect person.written(:whole).usual_name(everyone).starts_with(person.called)
  }
}
