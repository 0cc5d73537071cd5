// A thread that drags: Maya keeps asking Tom for news, and Tom has passed her question on to Priya.
import test_tabs { BrowserTab }
import ./visits { mark_offered, open_thread }

const dragging_thread = """
  From: Maya Okafor <maya@tern.example>
  Date: Mon, 1 Feb 2027 09:00
  To: Tom Becker <tom@hostwell.example>
  Subject: Transfer

  Will our email keep working? Can you refund the second charge?

  From: Tom Becker <tom@hostwell.example>
  Date: Wed, 3 Feb 2027 10:00
  To: Priya Nair <priya@northgate.example>
  Subject: Transfer

  Are the MX records copied over?

  From: Priya Nair <priya@northgate.example>
  Date: Fri, 5 Feb 2027 11:00
  To: Tom Becker <tom@hostwell.example>
  Subject: Re: Transfer

  I will ask our DNS team.

  From: Maya Okafor <maya@tern.example>
  Date: Wed, 10 Feb 2027 09:00
  To: Tom Becker <tom@hostwell.example>
  Subject: Re: Transfer

  Any news on our email? We really need to know.

  From: Priya Nair <priya@northgate.example>
  Date: Mon, 15 Feb 2027 11:00
  To: Tom Becker <tom@hostwell.example>
  Subject: Re: Transfer

  The MX records are copied over.

  From: Maya Okafor <maya@tern.example>
  Date: Mon, 22 Feb 2027 09:00
  To: Tom Becker <tom@hostwell.example>
  Subject: Re: Transfer

  Where are we with both of these?

  On Wed, 10 Feb 2027 at 09:00, Maya Okafor <maya@tern.example> wrote:
  > Any news on our email? We really need to know.

  """

pub const older_mail = """
  From: Maya Okafor <maya@tern.example>
  Date: Thu, 28 Jan 2027 09:00
  To: Tom Becker <tom@hostwell.example>
  Subject: Transfer

  We have chosen Hostwell.

  """

pub const any_news = "Any news on our email?"
pub const copied_over = "The MX records are copied over."

// The first four sentences that are offered become Q1, Q2, Q3 and P4.
pub fn open_marked() -> BrowserTab {
  tab = open_thread(dragging_thread)
  mark_offered(tab, ["q", "q", "q", "p"])
  tab
}
