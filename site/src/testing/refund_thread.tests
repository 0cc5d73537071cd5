// Ready-made emails in which Maya asks for a refund, and Tom promises to ask billing.

// The first of three emails about a refund.
pub const mayas_question = """
  From: Maya Okafor <maya@tern.example>
  Date: Mon, 1 Feb 2027 09:12:00 +0000
  To: Tom Becker <tom@hostwell.example>
  Subject: Transfer

  Can you refund the second charge?


  """

// Tom is an hour ahead, and types his promise into Outlook's copy of Maya's email.
pub const toms_promise = """
  From: Tom Becker <tom@hostwell.example>
  Date: Wed, 3 Feb 2027 11:40:00 +0100
  To: Maya Okafor <maya@tern.example>
  Subject: RE: Transfer

  My answer is below.

  From: Maya Okafor <maya@tern.example>
  Sent: Monday, February 1, 2027 10:12 AM
  To: Tom Becker <tom@hostwell.example>
  Subject: Transfer

  Can you refund the second charge?
  I will ask billing today.


  """

// Maya's reply quotes all of Tom's.
pub const mayas_chaser = """
  From: Maya Okafor <maya@tern.example>
  Date: Fri, 5 Feb 2027 08:30:00 +0000
  To: Tom Becker <tom@hostwell.example>
  Subject: RE: Transfer

  What did billing say?

  From: Tom Becker <tom@hostwell.example>
  Sent: Wednesday, February 3, 2027 10:40 AM
  To: Maya Okafor <maya@tern.example>
  Subject: RE: Transfer

  My answer is below.

  From: Maya Okafor <maya@tern.example>
  Sent: Monday, February 1, 2027 10:12 AM
  To: Tom Becker <tom@hostwell.example>
  Subject: Transfer

  Can you refund the second charge?
  I will ask billing today.


  """

pub const mayas_signature = "Maya Okafor\nTern Outdoor Ltd, 4 Quay Street, Whitby\nwww.tern.example"

// As Outlook quotes it.
pub const linked_signature = "{mayas_signature}<http://www.tern.example/>"

pub const billed_twice =
  "Hi Tom,\n\nWe were billed twice for the transfer.\nCan you refund the second charge?"

// This and Tom's reply have no zones, as in a mail window.
pub fn mayas_opener(body: Str) -> Text {
  """
    From: Maya Okafor <maya@tern.example>
    Date: Mon, Feb 1, 2027 at 9:12 AM
    To: Tom Becker <tom@hostwell.example>
    Subject: Transfer

    {body}


    """
}

pub const signed_question = mayas_opener("{billed_twice}\n\n{mayas_signature}")

pub fn toms_reply(body: Str) -> Text {
  """
    From: Tom Becker <tom@hostwell.example>
    Date: Wed, Feb 3, 2027 at 10:40 AM
    To: Maya Okafor <maya@tern.example>
    Subject: RE: Transfer

    {body}


    """
}

// Tom's words, above Outlook's copy of an email that Maya sent at `clock` by his time.
pub fn toms_reply_above_copy(own: Str, clock: Str, copied: Str) -> Text {
  toms_reply("""
    {own}

    From: Maya Okafor <maya@tern.example>
    Sent: Monday, February 1, 2027 {clock} AM
    To: Tom Becker <tom@hostwell.example>
    Subject: Transfer

    {copied}
    """)
}

pub fn typed_promise(clock: Str, signature: Str) -> Text {
  copied = "{billed_twice}\nI will ask billing today.\n\n{signature}"
  toms_reply_above_copy("My answer is below.", clock, copied)
}

// What the note says once her question and his promise are marked.
pub const refund_note: List<Text> = [
  "As of 1 Mar 2027, after 2 messages: 2 still owed, 0 settled.",
  "Tom Becker owes Maya Okafor",
  "Q1 “Can you refund the second charge?”",
  "Asked 1 Feb, message 1; open 28 days.",
  "P2 “I will ask billing today.”",
  "Promised 3 Feb, message 2; open 26 days.",
]

// Tom takes it up with Priya. They're in two zones, so the clocks go back and forth.
pub const two_zones = """
  From: Tom Becker <tom@hostwell.example>
  Date: Tue, 2 Feb 2027 15:30:00 +0100
  To: Priya Nair <support@northgate.example>
  Subject: Transfer

  Why is the transfer being held?

  From: Priya Nair <support@northgate.example>
  Date: Tue, 2 Feb 2027 11:24:00 -0500
  To: Tom Becker <tom@hostwell.example>
  Subject: RE: Transfer

  See my answer below.

  From: Tom Becker <tom@hostwell.example>
  Sent: Tuesday, February 2, 2027 9:30 AM
  To: Priya Nair <support@northgate.example>
  Subject: Transfer

  Why is the transfer being held?
  The code had expired.

  From: Priya Nair <support@northgate.example>
  Date: Wed, 3 Feb 2027 10:05:00 -0500
  To: Tom Becker <tom@hostwell.example>
  Subject: RE: Transfer

  Do you have the new code yet?

  From: Tom Becker <tom@hostwell.example>
  Sent: Tuesday, February 2, 2027 12:10 PM
  To: Priya Nair <support@northgate.example>
  Subject: RE: Transfer

  I will get a new code.

  From: Priya Nair <support@northgate.example>
  Sent: Tuesday, February 2, 2027 5:24 PM
  To: Tom Becker <tom@hostwell.example>
  Subject: RE: Transfer

  See my answer below.

  From: Tom Becker <tom@hostwell.example>
  Sent: Tuesday, February 2, 2027 9:30 AM
  To: Priya Nair <support@northgate.example>
  Subject: Transfer

  Why is the transfer being held?
  The code had expired.


  """
