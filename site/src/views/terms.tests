import test_tabs { css, wait }
import ../testing/visits { open_example }

with test_tabs

test "an item can be given to someone else, with a due date and a remark" {
  set_time_limit(2m)
  tab = open_example()
  tab.click("Edit Q6")
  tab.type("Due date", "2027-02-26")
  tab.paste("Remark for the note", "Billing has it")
  tab.type("Owed by", " priya nair")
  tab.press("enter")
  wait(1s)
  tab.reload()
  wait(1s)

  expect tab.texts(css(".debt:has(#item-6) .parties")) == ["Priya Nair owes Maya Okafor"]
  expect tab.texts(css("#item-6 .badge")) == ["Due 26 Feb, 3 days overdue"]
  expect tab.texts(css("#item-6 .remark")) == ["Billing has it"]
}

test "details that are left half filled aren't saved, and don't come back" {
  set_time_limit(2m)
  tab = open_example()
  tab.click("Edit Q6")
  tab.type("Owed by", "")
  expect tab.is_disabled("Save")
  tab.click("Cancel")
  expect tab.is_disabled("Undo")
  tab.click("Edit Q4")
  expect tab.value("Owed by") == "Priya Nair"
}
