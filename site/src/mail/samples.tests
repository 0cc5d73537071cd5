// Whole emails that several tests share.

// The first of three emails about a refund.
pub const mayas_question = """
  From: Maya Okafor <maya@tern.example>
  Date: Mon, 1 Feb 2027 09:12:00 +0000
  To: Tom Becker <tom@hostwell.example>
  Subject: Transfer

  Can you refund the second charge?


  """

// Tom is an hour ahead, and types his promise into Outlook's copy of Maya's email.
pub const toms_promise = """
  From: Tom Becker <tom@hostwell.example>
  Date: Wed, 3 Feb 2027 11:40:00 +0100
  To: Maya Okafor <maya@tern.example>
  Subject: RE: Transfer

  My answer is below.

  From: Maya Okafor <maya@tern.example>
  Sent: Monday, February 1, 2027 10:12 AM
  To: Tom Becker <tom@hostwell.example>
  Subject: Transfer

  Can you refund the second charge?
  I will ask billing today.


  """

// Maya's reply quotes all of Tom's.
pub const mayas_chaser = """
  From: Maya Okafor <maya@tern.example>
  Date: Fri, 5 Feb 2027 08:30:00 +0000
  To: Tom Becker <tom@hostwell.example>
  Subject: RE: Transfer

  What did billing say?

  From: Tom Becker <tom@hostwell.example>
  Sent: Wednesday, February 3, 2027 10:40 AM
  To: Maya Okafor <maya@tern.example>
  Subject: RE: Transfer

  My answer is below.

  From: Maya Okafor <maya@tern.example>
  Sent: Monday, February 1, 2027 10:12 AM
  To: Tom Becker <tom@hostwell.example>
  Subject: Transfer

  Can you refund the second charge?
  I will ask billing today.


  """

// Oldest first, from two zones, so that the clocks go back and forth.
pub const two_zones = """
  From: Tom Becker <tom@hostwell.example>
  Date: Tue, 2 Feb 2027 15:30:00 +0100
  To: Priya Nair <support@northgate.example>
  Subject: Transfer

  Why is the transfer being held?

  From: Priya Nair <support@northgate.example>
  Date: Tue, 2 Feb 2027 11:24:00 -0500
  To: Tom Becker <tom@hostwell.example>
  Subject: RE: Transfer

  See my answer below.

  From: Tom Becker <tom@hostwell.example>
  Sent: Tuesday, February 2, 2027 9:30 AM
  To: Priya Nair <support@northgate.example>
  Subject: Transfer

  Why is the transfer being held?
  The code had expired.

  From: Priya Nair <support@northgate.example>
  Date: Wed, 3 Feb 2027 10:05:00 -0500
  To: Tom Becker <tom@hostwell.example>
  Subject: RE: Transfer

  Do you have the new code yet?

  From: Tom Becker <tom@hostwell.example>
  Sent: Tuesday, February 2, 2027 12:10 PM
  To: Priya Nair <support@northgate.example>
  Subject: RE: Transfer

  I will get a new code.

  From: Priya Nair <support@northgate.example>
  Sent: Tuesday, February 2, 2027 5:24 PM
  To: Tom Becker <tom@hostwell.example>
  Subject: RE: Transfer

  See my answer below.

  From: Tom Becker <tom@hostwell.example>
  Sent: Tuesday, February 2, 2027 9:30 AM
  To: Priya Nair <support@northgate.example>
  Subject: Transfer

  Why is the transfer being held?
  The code had expired.


  """

pub const footer = "Priya Nair, Northgate Registrar Support. "
  + "This message is confidential and is meant only for the person to whom it is addressed. "
  + "If you have received it in error, please tell the sender and delete it."

// Tom's latest email, which quotes two that Priya wrote that day, and his answer to the first.
pub fn twice_in_a_day(first: Str, answer: Str, second: Str) -> Text {
  """
    From: Tom Becker <tom@hostwell.example>
    Date: Wed, 3 Feb 2027 16:00:00 +0000
    To: Priya Nair <support@northgate.example>
    Subject: Re: Transfer

    I will send it tomorrow.

    On Wed, 3 Feb 2027 at 14:37, Priya Nair <support@northgate.example> wrote:
    > {second.replace("\n", "\n> ")}
    >
    > On Wed, 3 Feb 2027 at 11:20, Tom Becker <tom@hostwell.example> wrote:
    >> {answer}
    >>
    >> On Wed, 3 Feb 2027 at 09:12, Priya Nair <support@northgate.example> wrote:
    >>> {first.replace("\n", "\n>>> ")}

    """
}

pub const two_footers = twice_in_a_day(
  "What is the code?\n{footer}\nRef 1234",
  "It is X7-44.",
  "Can you send the owner's ID?\n{footer}\nRef 1299",
)

pub const two_chasers = twice_in_a_day("Any news?", "Not yet.", "Any news?")

pub const mayas_signature = "Maya Okafor\nTern Outdoor Ltd, 4 Quay Street, Whitby\nwww.tern.example"

// As Outlook quotes it.
pub const linked_signature = "{mayas_signature}<http://www.tern.example/>"

pub const billed_twice =
  "Hi Tom,\n\nWe were billed twice for the transfer.\nCan you refund the second charge?"

// This and Tom's reply have no zones, as in a mail window.
pub fn from_maya(body: Str) -> Text {
  """
    From: Maya Okafor <maya@tern.example>
    Date: Mon, Feb 1, 2027 at 9:12 AM
    To: Tom Becker <tom@hostwell.example>
    Subject: Transfer

    {body}


    """
}

pub const signed_question = from_maya("{billed_twice}\n\n{mayas_signature}")

pub fn from_tom(body: Str) -> Text {
  """
    From: Tom Becker <tom@hostwell.example>
    Date: Wed, Feb 3, 2027 at 10:40 AM
    To: Maya Okafor <maya@tern.example>
    Subject: RE: Transfer

    {body}


    """
}

// Tom's words, above Outlook's copy of an email that Maya sent at `clock` by his time.
pub fn above_copy(own: Str, clock: Str, copied: Str) -> Text {
  from_tom("""
    {own}

    From: Maya Okafor <maya@tern.example>
    Sent: Monday, February 1, 2027 {clock} AM
    To: Tom Becker <tom@hostwell.example>
    Subject: Transfer

    {copied}
    """)
}

pub fn typed_promise(clock: Str, signature: Str) -> Text {
  copied = "{billed_twice}\nI will ask billing today.\n\n{signature}"
  above_copy("My answer is below.", clock, copied)
}

pub const warning = "CAUTION: This email came from outside Hostwell."

pub type Form = gmail | outlook

// Tom's email, and Maya's reply, whose quotation has `copied` where he wrote `original`.
pub fn toms_list(
  original: Str,
  copied: Str,
  form: Form = :gmail,
  own: Str = "Thanks Tom.",
) -> Text {
  body = "Hi Maya,\n\n{copied}\n\nRegards,\nTom"
  quotation = match form {
    :gmail => """
      On Mon, 1 Feb 2027 at 09:00, Tom Becker <tom@hostwell.example> wrote:
      > {body.replace("\n", "\n> ")}
      """
    :outlook => """
      From: Tom Becker <tom@hostwell.example>
      Sent: Monday, February 1, 2027 9:00 AM
      To: Maya Okafor <maya@tern.example>
      Subject: Transfer

      {body}
      """
  }

  """
    From: Tom Becker <tom@hostwell.example>
    Date: Mon, 1 Feb 2027 09:00
    To: Maya Okafor <maya@tern.example>
    Subject: Transfer

    Hi Maya,

    {original}

    Regards,
    Tom

    From: Maya Okafor <maya@tern.example>
    Date: Wed, 3 Feb 2027 11:00
    To: Tom Becker <tom@hostwell.example>
    Subject: RE: Transfer

    {own}

    {quotation}


    """
}
