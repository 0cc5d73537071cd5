// Helpers for writing small threads in tests. Every date is in February 2027.

pub fn mail(sender: Str, to: Str, day: Int, body: Str) -> Text {
  """
    From: {sender} <{sender}@a.example>
    To: {to} <{to}@a.example>
    Date: {day} Feb 2027 09:00 +0000
    Subject: Re: Transfer

    {body}


    """
}

// The way that Outlook quotes a message, with no ">" marks.
pub fn original_message(sender: Str, day: Int, body: Str) -> Text {
  "-----Original Message-----\nFrom: {sender}\nSent: February {day}, 2027 9:00 AM\n\n{body}\n\n"
}

pub fn wrote(sender: Str, day: Int) -> Text { "On {day} Feb 2027, at 09:00, {sender} wrote:" }
