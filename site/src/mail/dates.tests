fn stamp(text: Str) -> Stamp { read_stamp(text) else panic("not a date: {text}") }

test "reads each mail program's dates" {
  text = each(
    "Thu, 4 Feb 2027 15:12:00 +0100",
    "Thursday, February 4, 2027 3:12 PM",
    "Thu, Feb 4, 2027 at 3:12\u{202f}PM",
    "4 Feb 2027, at 15:12",
    "04 February 2027 15:12",
    "4 Feb 2027 15:12 IST",
    "2027-02-04 15:12",
    "2/4/27 3:12 PM",
    "04/02/2027 15:12",
  )

  expect time.format(stamp(text).clock).starts_with("2027-02-04T15:12:00")
}

expect read_stamp("Monday") is none and read_stamp("31/02/2027") is none and read_stamp("") is none
expect split_stamp("Feb 4, 2027 at 3:12 PM Maya Okafor")?.1 == "Maya Okafor"

test "a time with no zone may be another zone's view of the same instant" {
  sent = stamp("4 Feb 2027 15:12:40 +0100")
  expect sent.could_be(stamp("4 Feb 2027 06:13")) and not sent.is_same(stamp("4 Feb 2027 06:13"))
  expect sent.is_same(stamp("4 Feb 2027 14:12 +0000")) and sent.is_same(stamp("4 Feb 2027 15:12"))
  expect not sent.could_be(stamp("4 Feb 2027 15:12 +0000"))
  expect not sent.could_be(stamp("4 Feb 2027 06:20"))
  expect not sent.could_be(stamp("6 Feb 2027 15:12"))
}

test "a date in digits has its month first beside an AM or a PM, however that's written" {
  text = each("2/4/2027 3:12PM", "2/4/2027 3:12 p.m.")
  expect time.format(stamp(text).clock).starts_with("2027-02-04T15:12:00")
}

test "a date ends where its writer's name begins, whatever its parts" {
  (day, clock) = each(
    ("Thu, 4 Feb 2027", "15:12"),
    ("Thu, 2027-02-04 at", "15:12:00"),
    ("February 4, 2027,", "3:12 PM"),
    ("2/4/2027", "3:12pm"),
    ("2/4/27", "03:12:00 P.M."),
  )

  (zone, minutes): (Str, Int?) = each(
    ("", none),
    (" +0100", 60),
    (" -0500 (EST)", -300),
    (" CET", 60),
    (" GMT+1", 60),
    (" GMT+5:30", 330),
    (" UTC-08:00", -480),
    (" IST", none),
  )

  // Gmail gives no zone, and puts no comma before the name.
  comma = if zone == "" { each("", ",") } else { "," }
  name = each("Maya Okafor <m@a>", "West Host", "Z Khan", "IT Support", "Okafor, Maya", "123 Reg")
  sent = Stamp { ..stamp("4 Feb 2027 15:12"), offset: minutes.map(it => 1m * it) }
  expect split_stamp("{day} {clock}{zone}{comma} {name}") == (sent, name)
}
