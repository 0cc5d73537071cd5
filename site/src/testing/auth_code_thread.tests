// Ready-made emails in which Tom asks Maya for an auth code, and the note that should come of them
// however they're written.
import test_tabs { BrowserTab, css }
import ./visits { mark, note_lines }

pub const toms_link = "https://portal.example/forms"
pub const safe_link = "https://safe.tern.example/?u=9d41"

pub const toms_request = """
  From: Tom Becker <tom@hostwell.example>
  Date: Mon, 1 Feb 2027 09:00
  To: Maya Okafor <maya@tern.example>
  Subject: Transfer

  Hi Maya,

  Can you send the auth code?
  I will upload the form to {toms_link} by Friday.

  Regards,
  Tom


  """

pub const sent_line = "Sent: Monday, February 1, 2027 4:00 AM"

// Maya's clock is five hours behind Tom's. She types her promise into her copy, which has `link`.
pub fn mayas_reply(link: Str) -> Text {
  """
    From: Maya Okafor <maya@tern.example>
    Date: Wed, 3 Feb 2027 11:00
    To: Tom Becker <tom@hostwell.example>
    Subject: RE: Transfer

    My answer is below.

    From: Tom Becker <tom@hostwell.example>
    {sent_line}
    To: Maya Okafor <maya@tern.example>
    Subject: Transfer

    Hi Maya,

    Can you send the auth code?
    I will send it tonight.
    I will upload the form to {link} by Friday.

    Regards,
    Tom


    """
}

pub fn three_debts(link: Str = toms_link) -> List<Text> {
  [
    "As of 1 Mar 2027, after 2 messages: 3 still owed, 0 settled.",
    "Maya Okafor owes Tom Becker",
    "Q1 “Can you send the auth code?”",
    "Asked 1 Feb, message 1; open 28 days.",
    "P3 “I will send it tonight.”",
    "Promised 3 Feb, message 2; open 26 days.",
    "Tom Becker owes Maya Okafor",
    "P2 “I will upload the form to {link} by Friday.”",
    "Promised 1 Feb, message 1; open 28 days.",
  ]
}

pub type Form = gmail | outlook

// Tom's email, and Maya's reply, whose quotation has `copied` where he wrote `original`.
pub fn toms_list(
  original: Str,
  copied: Str,
  form: Form = :gmail,
  own: Str = "Thanks Tom.",
) -> Text {
  body = "Hi Maya,\n\n{copied}\n\nRegards,\nTom"
  quotation = match form {
    :gmail => """
      On Mon, 1 Feb 2027 at 09:00, Tom Becker <tom@hostwell.example> wrote:
      > {body.replace("\n", "\n> ")}
      """
    :outlook => """
      From: Tom Becker <tom@hostwell.example>
      Sent: Monday, February 1, 2027 9:00 AM
      To: Maya Okafor <maya@tern.example>
      Subject: Transfer

      {body}
      """
  }

  """
    From: Tom Becker <tom@hostwell.example>
    Date: Mon, 1 Feb 2027 09:00
    To: Maya Okafor <maya@tern.example>
    Subject: Transfer

    Hi Maya,

    {original}

    Regards,
    Tom

    From: Maya Okafor <maya@tern.example>
    Date: Wed, 3 Feb 2027 11:00
    To: Tom Becker <tom@hostwell.example>
    Subject: RE: Transfer

    {own}

    {quotation}


    """
}

pub const code_question = "Can you send the auth code?"
pub const upload_promise = "I will upload the form to {toms_link} by Friday."
pub const code_promise = "I will send it tonight."

pub fn expect_three_debts(tab: BrowserTab) {
  expect tab.texts(css("article small")) == ["1 Feb 2027, 09:00 · #1", "3 Feb 2027, 11:00 · #2"]
  expect tab.texts(css(".cues b")) == ["3 sentences"]
  mark(tab, 0, code_question, "Question")
  mark(tab, 0, upload_promise, "Promise")
  mark(tab, 1, code_promise, "Promise")
  expect note_lines(tab) == three_debts()
}
