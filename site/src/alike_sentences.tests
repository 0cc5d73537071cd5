// Maya asks "Is it unlocked?" about two domains.
import test_tabs { BrowserTab, css }
import ./testing/email_builders { email, maya, tom }
import ./testing/visits {
  add_mail, correct, details, mark, mark_offered, note_lines, open_thread, settle,
}

with test_tabs

const opening = "Hi Tom,\n\nThanks for your call this morning.\n\n"
const about_example = "We are moving tern.example. Is it unlocked?\n"
const about_shop = "We are also moving tern.shop. Is it unlocked?\n"
const mayas = email(maya, tom, 1, "{opening}{about_example}{about_shop}")

const toms = email(
  tom,
  maya,
  3,
  "On 1 Feb 2027 09:00, Maya Okafor wrote:\n> {about_example}Yes, since Monday.\n> {about_shop}",
  clock: "10:00",
)

// The lines of Maya's message that have the question, each with any tags.
fn tagged(tab: BrowserTab) -> List<Text> {
  tab.texts(css("#message-0 :is(.piece, .tag)")).filter(it => it.contains("tern.") or it[0] == 'Q')
}

const example = "We are moving tern.example."
const shop = "We are also moving tern.shop."

test "two questions that are worded alike keep their own marks when their email is added" {
  set_time_limit(2m)
  tab = open_thread(toms)
  mark_offered(tab, ["q", "q"])
  mark(tab, 1, "Yes, since Monday.", "Fully answers Q1")
  add_mail(tab, mayas)
  expect tab.count(css("dialog")) == 0 and tagged(tab) == [example, "Q1", shop, "Q2"]
  expect note_lines(tab)[..4] == [
    "As of 1 Mar 2027, after 2 messages: 1 still owed, 1 settled.",
    "Tom Becker owes Maya Okafor",
    "Q2 “Is it unlocked?”",
    "Asked 1 Feb, message 1; open 28 days.",
  ]
}

test "a mark on just the second of them stays there" {
  set_time_limit(2m)
  tab = open_thread(toms)
  for key in ["n", "n", "q"] { tab.press(key) }
  expect tagged(tab) == [example, shop, "Q1"]
  add_mail(tab, mayas)
  expect tab.count(css("dialog")) == 0 and tagged(tab) == [example, shop, "Q1"]
}

test "they keep their marks through an edit, which asks before it takes one of them out" {
  set_time_limit(2m)
  tab = open_thread(mayas)
  mark_offered(tab, ["q", "q"])
  settle(tab, "Q1", "2027-02-12")
  correct(tab, mayas.replace(opening, ""))
  expect tab.count(css("dialog")) == 0 and tagged(tab) == [example, "Q1", shop, "Q2"]
  expect details(tab, "Q1")[1] == "Answered outside the thread (12 Feb)."
  expect details(tab, "Q2") == ["Asked 1 Feb, message 1; open 28 days."]

  tab.click("Undo")
  correct(tab, mayas.replace(about_example, ""))
  expect tab.is_visible("Lose 2 marks or links?")
  expect tab.has_text(css("body"), "missing or can't be told from others like them")
  tab.click("Go ahead")
  expect tagged(tab) == [shop, "Q2"]
  expect note_lines(tab)[0] == "As of 1 Mar 2027, after 1 message: 1 still owed, 0 settled."
}
