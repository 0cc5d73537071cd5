const maya = Mailbox { name: "Maya Okafor", address: "maya@a.example" }

test "reads each way of writing a mailbox" {
  text = each(
    "Maya Okafor <Maya@a.example>",
    `"Okafor, Maya" < maya@a.example>`,
    "Maya Okafor [mailto:maya@a.example]",
    "Maya Okafor <maya@a.example<mailto:maya@a.example>>",
  )

  expect read_mailbox(text) == maya
}

test "a comma in a name doesn't make two people" {
  text = each(
    `"Okafor, Maya" <maya@a.example>, tom@b.example`,
    "Okafor, Maya <maya@a.example>; tom@b.example;",
  )

  expect read_mailboxes(text) == [maya, Mailbox { address: "tom@b.example" }]
}

test "a person has one name, and a desk's agents keep their own" {
  everyone = read_mailboxes(
    "maya@a.example; Maya <maya@a.example>; Maya Okafor <maya@a.example>; Jo <d@c>; Priya <d@c>"
  )

  names = everyone.map(mailbox => mailbox.usual_name(everyone))
  expect names == ["Maya Okafor", "Maya Okafor", "Maya Okafor", "Jo", "Priya"]
}
