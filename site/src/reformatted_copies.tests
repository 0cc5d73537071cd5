// What the page shows when Maya's mail program has reformatted what she quotes of Tom's email.
import test_tabs { BrowserTab, css }
import ./rules/saved { SavedItem }
import ./testing/auth_code_thread { toms_list }
import ./testing/saved_marks { saved_mark }
import ./testing/visits { mark, note_lines, open_saved, open_thread, piece }

with test_tabs

const promise = "I will unlock the domain today."
const request = "Please send the auth code."
const list = "• {promise}\n• {request}"
const with_dashes = toms_list(list, list.replace("• ", "   - "))

const two_debts: List<Text> = [
  "As of 1 Mar 2027, after 2 messages: 2 still owed, 0 settled.",
  "Tom Becker owes Maya Okafor",
  "P1 “• {promise}”",
  "Promised 1 Feb, message 1; open 28 days.",
  "Maya Okafor owes Tom Becker",
  "Q2 “• {request}”",
  "Asked 1 Feb, message 1; open 28 days.",
]

// The sentences that are offered for review in each of the two messages.
fn cues_shown(tab: BrowserTab) -> List<List<Text>> {
  [0, 1].map(message => tab.texts(css("#message-{message} .cue")))
}

test "a list whose bullets were changed is owed once, whichever copy is marked" {
  set_time_limit(2m)
  tab = open_thread(with_dashes)
  expect cues_shown(tab) == [["• {promise}", "• {request}"], []]

  (message, bullet) = each((0, "•"), (1, "-"))
  mark(tab, message, "{bullet} {promise}", "Promise")
  mark(tab, message, "{bullet} {request}", "Question")
  expect tab.count(css(".cues b")) == 0
  expect note_lines(tab) == two_debts
}

test "a promise whose link was rewritten is still its writer's" {
  set_time_limit(2m)
  original = "I will upload the form to https://portal.example/forms by Friday."
  copied = "I will upload the form to\nhttps://safe.tern.example/?u=9d41 by Friday."
  tab = open_thread(toms_list(original, copied))
  expect cues_shown(tab) == [[original], []]

  mark(tab, 1, copied.replace("\n", " "), "Promise")
  expect note_lines(tab)[1..] == [
    "Tom Becker owes Maya Okafor",
    "P1 “{original}”",
    "Promised 1 Feb, message 1; open 28 days.",
  ]
}

test "a request whose link was broken across lines can't be marked twice" {
  set_time_limit(2m)
  original = "Please confirm the transfer at https://portal.example/approve/8f3a9c2e by Friday."
  tab = open_thread(toms_list(original, original.replace("approve", "appr\nove")))
  expect cues_shown(tab) == [[original], []]

  mark(tab, 0, original, "Question")
  tab.click(piece(1, original.replace("approve", "appr ove")))
  expect tab.texts(css(".marked")) == ["Marked as Q1"] and not tab.is_visible("Question")
}

test "promises that were garbled or blanked are offered once" {
  set_time_limit(2m)
  promises: List<Text> = [
    "I will ask José to call you.",
    "I will refund the £12 fee.",
    "I will chase them 🙂 tomorrow.",
    "I will reset the code XK29-77 today.",
  ]

  original = promises.join(" ")
  copied = original
    .replace("José", "JosÃ©")
    .replace("£12", "?12")
    .replace("🙂", ":)")
    .replace("XK29-77", "[redacted]")
  expect cues_shown(open_thread(toms_list(original, copied))) == [promises, []]
}

test "a promise that's typed below a reformatted list is the quoter's" {
  set_time_limit(2m)
  typed = "I will send it tonight."
  tab = open_thread(toms_list(list, "{list.replace("• ", "  *   ")}\n{typed}", form: :outlook))
  expect cues_shown(tab) == [["• {promise}", "• {request}"], [typed]]

  mark(tab, 1, typed, "Promise")
  expect note_lines(tab)[1..]
    == ["Maya Okafor owes Tom Becker", "P1 “{typed}”", "Promised 3 Feb, message 2; open 26 days."]
}

test "a reformatted copy can't answer a later question" {
  set_time_limit(2m)
  (said, asked) = ("The domain is unlocked now.", "Is the domain locked again?")
  tab = open_thread(toms_list("• {said}", "   - {said}", own: asked))
  mark(tab, 1, asked, "Question")
  tab.click(each(piece(0, "• {said}"), piece(1, "- {said}")))
  expect tab.texts(css(".too-early")) == ["It can't answer the 1 open item written after it."]
  expect not tab.is_visible("Fully answers Q1")
}

test "a statement with another number in it is all the quoter's" {
  set_time_limit(2m)
  (asked, promised) = ("Was the fee paid?", "I will send form 7 to the registry today.")
  typed = promised.replace("7", "8")
  tab = open_thread(toms_list("{asked}\n{promised}", "{asked}\n{typed}", form: :outlook))
  expect cues_shown(tab) == [[asked, promised], [typed]]
}

test "marks that were saved on a reformatted copy follow their words, and two become one" {
  set_time_limit(2m)
  on_original: List<SavedItem> = [
    saved_mark(1, :promise, "• {promise}", "Tom Becker", "01T09:00", (0, 2)),
    saved_mark(2, :question, "• {request}", "Tom Becker", "01T09:00", (0, 9)),
  ]
  items = each(on_original, [])
  on_copy: List<SavedItem> = [
    saved_mark(items.size + 1, :promise, "- {promise}", "Maya Okafor", "03T11:00", (1, 4)),
    saved_mark(items.size + 2, :question, "- {request}", "Maya Okafor", "03T11:00", (1, 11)),
  ]

  tab = open_saved(with_dashes, items + on_copy)
  expect tab.count(css(".owed .warning")) == 0
  expect note_lines(tab) == two_debts
}
