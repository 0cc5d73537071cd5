// A sentence that a quotation has only reformatted stays its writer's. reformatted_lists.tests
// makes up more such quotations.
import test_tabs { BrowserTab, css }
import ../rules/layout { sections }
import ../rules/message { spell }
import ../rules/passage { Passage }
import ../rules/saved { SavedItem }
import ../testing/auth_code_thread { toms_list }
import ../testing/email_builders { apple_wrote, original_message, zoned_email }
import ../testing/readings { offered }
import ../testing/saved_marks { saved_mark }
import ../testing/visits { mark, note_lines, open_saved, open_thread, piece }
import ./tracing { read_thread }

// What the newest message says in its own right.
fn said(paste: Str) -> Text {
  messages = read_thread(paste).messages
  spell(messages[messages.size - 1].words.filter(word => word.is_own()))
}

fn typed_into(original: Str, copied: Str) -> Text {
  said(toms_list(original, copied, form: each(:gmail, :outlook), own: ""))
}

test "a list with no full stops is traced, whether it's trimmed, run together or answered" {
  list = "Next steps:\n• I will unlock the domain\n• Please send the code\n• Call José"
  (copied, typed) = each(
    ("Next steps:\n- I will unlock the domain\n- Please send the code\n- Call Jos?", ""),
    ("Next steps: - I will unlock the\ndomain - Please send the code - Call José", ""),
    ("- Please send the code", ""),
    ("- I will unlock the domain\ngood\n- Please send the code Sent.", "good Sent."),
    ("- I will unlock the domain 👍\n- Please send the code\n- Call JosÃ©", "👍"),
  )

  expect typed_into(list, copied) == typed
}

test "a sign or an address that's typed beside a reformatted sentence is the quoter's" {
  list = "• Did you ask José?\n• Where is https://a.example/form?\n• I will pay."
  typed = each("👍", "?", "https://b.example/form", "Yes.")
  copied =
    "- Did you ask JosÃ©?\n{typed}\n- Where is https://c.example/7?\n{typed}\n- I will pay. {typed}"
  expect typed_into(list, copied) == "{typed} {typed} {typed}"
}

test "a sentence is traced though a blank or a sign hides where it stops" {
  (original, copied) = each(
    ("I will write to J. Smith today.", "I will write to [redacted] today."),
    (
      "I will reset the code XK29.\nPlease send it.",
      "I will reset the code [removed]\nPlease send it.",
    ),
    ("• I will pay today.\n• Please send it.", "I will pay today\nPlease send it!"),
    ("Please send jo@a.example the form.", "Please send\n[removed]@a.example the form."),
    ("Password: hunter2\nI will reset it.", "Password: *******\nI will reset it."),
    ("Did you ask Иван Петров?", "Did you ask ???? ???????"),
    ("I will chase them 🙂.", "I will chase them\n:-D."),
    ("I will chase them. 🙂", "I will chase them. ??"),
    ("• I will unlock the domain today.", "- I will unlock the\n\ndomain today."),
  )

  expect typed_into(original, copied) == ""
}

test "a reformatted sentence is traced with no heading, or a tail that has lost its mark" {
  toms =
    "Hi Maya,\n\n• Please confirm it at https://a.example/approve/8f3a by Friday.\n• Is it paid?"
  quoted = each(
    "> - Please confirm it at https://b.example/a/b/c/d/e/f/g/h/i/j/k by Friday.",
    "> • Please confirm it at https://a.example/appr\nove/8f3a by Friday.\n> • Is it paid?",
    "> - Please confirm it\nat\n> https://b.example/7 by\nFriday.\n> - Is it paid?",
  )

  heading = each("", apple_wrote("Tom", 1))
  expect said(
    zoned_email("Tom", "Maya", 1, toms) + zoned_email("Maya", "Tom", 3, "{heading}\n{quoted}\nYes.")
  ) == "Yes."
}

test "of sentences that differ only in their links, each copy leads to its own" {
  (first, second) =
    ("• Please approve http://a.example/7.", "• Please approve https://a.example/8.")
  (copied, originals) = each(
    ("- Please approve https://a.example/8.", "{second}"),
    (
      "- Please approve https://b.example/x.\n- Please approve https://b.example/y.",
      "{first} {second}",
    ),
  )

  thread = read_thread(toms_list("{first}\n{second}", copied))
  sentences =
    sections(thread, 1).flat_map(it => it.sentences()).map(it => thread.original_of(it.passage))
  expect sentences.map(it => thread.text(it)).filter(it => it.starts_with("•")).join(" ")
    == originals
}

test "a reply that's like a cut sentence keeps its words, whatever else is reformatted in it" {
  toms = "Is it paid?\n• I will send José form 7 by Friday.\nDid you send José form 9 by Friday?"
  typed = each(
    "- I will send José form 8 by Friday.",
    "- I will send José by Friday.",
    "Maybe I will send José form 7 by Friday.",
    "- I will send José form 7 by Friday evening.",
    "I will post Jos? form 7 by Friday.",
    "I will send [removed] form 8 by Friday.",
    "I will post\n**** by Friday.",
    "I will send ***\n**** form 8 by Friday.",
    "• I will send José form 8 by Friday.\n• I will post José form 7 by Friday.",
  )

  expect typed_into(toms, "Is it paid?\n{typed}\nDid you send José form 9 by Friday?")
    == typed.replace("\n", " ")
}

test "a lost email's promise counts once, whichever of its quotations was reformatted" {
  promise = "• I will send José the code XK29 at https://a.example/7 today."
  changed = each(
    promise.replace("•", "-"),
    promise.replace("José", each("Jose", "Jos?")),
    promise.replace("XK29", "[redacted]"),
    promise.replace("a.example/7", "b.example/a/b/c"),
  )

  (first, second) = each((promise[..], changed[..]), (changed[..], promise[..]))
  paste = zoned_email("Maya", "Tom", 3, "Good.\n{apple_wrote("Tom", 1)}\n> Hi Maya,\n> {first}")
    + zoned_email("Jo", "Tom", 5, "Fine.\n{apple_wrote("Tom", 1)}\n> Hi Maya,\n> {second}")
  expect offered(paste).map(it => it.cut(':').0) == ["1 Tom"]
}

test "a typed promise counts once when it's reformatted and passed on without its email" {
  copied = "Is it paid?\n• I will ask José today.\nIs it locked?"
  paste = zoned_email("Maya", "Tom", 1, "Is it paid?\nIs it locked?")
    + zoned_email("Tom", "Maya", 3, original_message("Maya", 1, copied))
    + zoned_email("Jo", "Tom", 5, original_message("Maya", 1, copied.replace(each("•", "é"), "?")))
  expect offered(paste)
    == ["1 Maya: Is it paid?", "1 Maya: Is it locked?", "2 Tom: • I will ask José today."]
}

test "reformatted questions that are gathered from two messages each count once" {
  paste = zoned_email("Maya", "Tom", 1, "• Has José paid the fee?")
    + zoned_email("Maya", "Tom", 3, "• When will it be done?")
    + zoned_email("Jo", "Tom", 5, "> - When will it be done?\n> - Has JosÃ© paid the fee?")
  expect offered(paste) == ["1 Maya: • Has José paid the fee?", "2 Maya: • When will it be done?"]
}

test "two people who answer in the same place with different links each keep their own" {
  (asked, link) = ("Where is your form?", "https://a.example/shared/forms/signed/2027/feb/7")
  paste = zoned_email("Maya", "Tom", 1, asked)
    + zoned_email("Tom", "Maya", 3, original_message("Maya", 1, "{asked}\n{link}"))
    + zoned_email(
      "Jo",
      "Maya",
      5,
      original_message("Maya", 1, "{asked}\n{link.replace("/7", "/8")}"),
    )
  expect said(paste) == link.replace("/7", "/8")
}

test "a table is traced though its rules were redrawn" {
  table_of = "• Fees\n{"─".repeat(70)}\n│ Transfer │ £12 │\n{"─".repeat(70)}"
  expect typed_into(table_of, table_of.replace("─", "=").replace("│", "|").replace("£", "GBP "))
    == ""
}

test "a reformatted copy is traced when it's quoted again, with an address on a line of its own" {
  sentence = "Please send https://a.example/8f3a with order 1 to the form by Friday."
  reply = sentence.replace("order 1", "order 11")
  copied =
    "?? {sentence}\n\n{each("", "?? {reply}")}".replace("https", "<https").replace("3a", "3a>")
  again = copied.replace(" <", "\n<").replace("> ", ">\n").replace("\n", "\n>> ")
  paste = zoned_email("Tom", "Maya", 1, "✅ {sentence}")
    + zoned_email(
      "Maya",
      "Tom",
      3,
      "Good.\n{apple_wrote("Tom", 1)}\n> {copied.replace("\n", "\n> ")}",
    )
    + zoned_email(
      "Jo",
      "Tom",
      5,
      "{apple_wrote("Maya", 3)}\n> Good.\n> {apple_wrote("Tom", 1)}\n>> {again}",
    )
  expect said(paste) == ""
}

test "a copy with no heading goes with the email that has its link" {
  promise = "• I will upload it to https://a.example/forms/7 today."
  paste = zoned_email("Tom", "Jo", 1, promise)
    + zoned_email("Maya", "Jo", 3, promise.replace("7", "8"))
    + zoned_email("Jo", "Tom", 5, "> {promise.replace("•", "-")}")
  thread = read_thread(paste)
  whole = Passage { message: 2, start: 0, end: thread.messages[2].words.size }
  expect thread.text(thread.original_of(whole)) == promise
}

// What the page shows when Maya's mail program has reformatted what she quotes of Tom's email.
const unlock = "I will unlock the domain today."
const request = "Please send the auth code."
const bulleted = "• {unlock}\n• {request}"
const with_dashes = toms_list(bulleted, bulleted.replace("• ", "   - "))

const two_debts: List<Text> = [
  "As of 1 Mar 2027, after 2 messages: 2 still owed, 0 settled.",
  "Tom Becker owes Maya Okafor",
  "P1 “• {unlock}”",
  "Promised 1 Feb, message 1; open 28 days.",
  "Maya Okafor owes Tom Becker",
  "Q2 “• {request}”",
  "Asked 1 Feb, message 1; open 28 days.",
]

// The sentences that are offered for review in each of the two messages.
fn cues_shown(tab: BrowserTab) -> List<List<Text>> {
  [0, 1].map(message => tab.texts(css("#message-{message} .cue")))
}

test "a list whose bullets were changed is owed once, whichever copy is marked" with test_tabs {
  set_time_limit(2m)
  tab = open_thread(with_dashes)
  expect cues_shown(tab) == [["• {unlock}", "• {request}"], []]

  (message, bullet) = each((0, "•"), (1, "-"))
  mark(tab, message, "{bullet} {unlock}", "Promise")
  mark(tab, message, "{bullet} {request}", "Question")
  expect tab.count(css(".cues b")) == 0
  expect note_lines(tab) == two_debts
}

test "a promise whose link was rewritten is still its writer's" with test_tabs {
  set_time_limit(2m)
  original = "I will upload the form to https://portal.example/forms by Friday."
  copied = "I will upload the form to\nhttps://safe.tern.example/?u=9d41 by Friday."
  tab = open_thread(toms_list(original, copied))
  expect cues_shown(tab) == [[original], []]

  mark(tab, 1, copied.replace("\n", " "), "Promise")
  expect note_lines(tab)[1..] == [
    "Tom Becker owes Maya Okafor",
    "P1 “{original}”",
    "Promised 1 Feb, message 1; open 28 days.",
  ]
}

test "a request whose link was broken across lines can't be marked twice" with test_tabs {
  set_time_limit(2m)
  original = "Please confirm the transfer at https://portal.example/approve/8f3a9c2e by Friday."
  tab = open_thread(toms_list(original, original.replace("approve", "appr\nove")))
  expect cues_shown(tab) == [[original], []]

  mark(tab, 0, original, "Question")
  tab.click(piece(1, original.replace("approve", "appr ove")))
  expect tab.texts(css(".marked")) == ["Marked as Q1"] and not tab.is_visible("Question")
}

test "promises that were garbled or blanked are offered once" with test_tabs {
  set_time_limit(2m)
  promises: List<Text> = [
    "I will ask José to call you.",
    "I will refund the £12 fee.",
    "I will chase them 🙂 tomorrow.",
    "I will reset the code XK29-77 today.",
  ]

  original = promises.join(" ")
  copied = original
    .replace("José", "JosÃ©")
    .replace("£12", "?12")
    .replace("🙂", ":)")
    .replace("XK29-77", "[redacted]")
  expect cues_shown(open_thread(toms_list(original, copied))) == [promises, []]
}

test "a promise that's typed below a reformatted list is the quoter's" with test_tabs {
  set_time_limit(2m)
  typed = "I will send it tonight."
  tab = open_thread(
    toms_list(bulleted, "{bulleted.replace("• ", "  *   ")}\n{typed}", form: :outlook)
  )
  expect cues_shown(tab) == [["• {unlock}", "• {request}"], [typed]]

  mark(tab, 1, typed, "Promise")
  expect note_lines(tab)[1..]
    == ["Maya Okafor owes Tom Becker", "P1 “{typed}”", "Promised 3 Feb, message 2; open 26 days."]
}

test "a reformatted copy can't answer a later question" with test_tabs {
  set_time_limit(2m)
  (said, asked) = ("The domain is unlocked now.", "Is the domain locked again?")
  tab = open_thread(toms_list("• {said}", "   - {said}", own: asked))
  mark(tab, 1, asked, "Question")
  tab.click(each(piece(0, "• {said}"), piece(1, "- {said}")))
  expect tab.texts(css(".too-early")) == ["It can't answer the 1 open item written after it."]
  expect not tab.is_visible("Fully answers Q1")
}

test "a statement with another number in it is all the quoter's" with test_tabs {
  set_time_limit(2m)
  (asked, promised) = ("Was the fee paid?", "I will send form 7 to the registry today.")
  typed = promised.replace("7", "8")
  tab = open_thread(toms_list("{asked}\n{promised}", "{asked}\n{typed}", form: :outlook))
  expect cues_shown(tab) == [[asked, promised], [typed]]
}

test "marks that were saved on a reformatted copy follow their words, and two become one"
    with test_tabs {
  set_time_limit(2m)
  on_original: List<SavedItem> = [
    saved_mark(1, :promise, "• {unlock}", "Tom Becker", "01T09:00", (0, 2)),
    saved_mark(2, :question, "• {request}", "Tom Becker", "01T09:00", (0, 9)),
  ]
  items = each(on_original, [])
  on_copy: List<SavedItem> = [
    saved_mark(items.size + 1, :promise, "- {unlock}", "Maya Okafor", "03T11:00", (1, 4)),
    saved_mark(items.size + 2, :question, "- {request}", "Maya Okafor", "03T11:00", (1, 11)),
  ]

  tab = open_saved(with_dashes, items + on_copy)
  expect tab.count(css(".owed .warning")) == 0
  expect note_lines(tab) == two_debts
}
