import test_tabs { css, wait }
import ../testing/chased_thread { january_email, open_with_three_marks }
import ../testing/visits { add_mail, note_lines, open_example }

with test_tabs

test "an item can be given to someone else, with a due date and a remark" {
  set_time_limit(2m)
  tab = open_example()
  tab.click("Edit Q6")
  tab.type("Due date", "2027-02-26")
  tab.paste("Remark for the note", "Billing has it")
  tab.type("Owed by", " priya nair")
  tab.press("enter")
  wait(1s)
  tab.reload()
  wait(1s)

  expect tab.texts(css(".debt:has(#item-6) .parties")) == ["Priya Nair owes Maya Okafor"]
  expect tab.texts(css("#item-6 .badge")) == ["Due 26 Feb, 3 days overdue"]
  expect tab.texts(css("#item-6 .remark")) == ["Billing has it"]
}

test "details that are left half filled aren't saved, and don't come back" {
  set_time_limit(2m)
  tab = open_example()
  tab.click("Edit Q6")
  tab.type("Owed by", "")
  expect tab.is_disabled("Save")
  tab.click("Cancel")
  expect tab.is_disabled("Undo")
  tab.click("Edit Q4")
  expect tab.value("Owed by") == "Priya Nair"
}

test "a name that was chosen by hand outlasts older mail" {
  set_time_limit(2m)
  tab = open_with_three_marks()
  tab.click("Edit P2")
  tab.type("Owed by", "Billing desk")
  tab.click("Save")
  add_mail(tab, january_email)
  expect note_lines(tab)[1..] == [
    "Tom Becker owes Maya Okafor",
    "Q1 “Can you refund the second charge?”",
    "Asked 1 Feb, message 2; open 28 days.",
    "P3 “I will send the auth code tomorrow.”",
    "Promised 5 Feb, message 4; open 24 days.",
    "Billing desk owes Maya Okafor",
    "P2 “I will ask billing today.”",
    "Promised 3 Feb, message 3; open 26 days.",
  ]
}
