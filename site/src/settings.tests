// What Tables, Match minutes and Give or take accept. lengths.tests and resting.tests have the
// other numbers.
import test_tabs { open_tab }
import ./app
import ./pages { complaints, enter, expect_refusal, saved_journal }

with test_tabs

test "a setting takes its highest number, but not one more" {
  (field, highest) = each(("Tables", 32), ("Match minutes", 600), ("Give or take", 600))
  tab = open_tab("/")
  enter(tab, field, "{highest}")
  tab.reload()
  expect tab.value(field) == "{highest}"
  reason = "{field}: Value must be less than or equal to {highest}."
  expect_refusal(tab, field, "{highest + 1}", reason)
}

test "Match minutes and Give or take say that 600 is their limit, and their arrows stop there" {
  (tab, field) = (open_tab("/"), each("Match minutes", "Give or take"))
  enter(tab, field, "601")
  expect tab.is_visible("{field}: Value must be less than or equal to 600.")
  expect tab.stored(:local, "night") is none
  enter(tab, field, "600")
  tab.press("up")
  expect tab.value(field) == "600" and complaints(tab) == ""
  expect saved_journal(tab).changes.size == 1
  tab.press("down")
  expect tab.value(field) == "599"
  tab.press("up")
  expect tab.value(field) == "600"
}

test "a setting that's left blank saves nothing, and has its number back" {
  (tab, field) = (open_tab("/"), each("Tables", "Match minutes", "Give or take"))
  enter(tab, field, "7")
  before = saved_journal(tab)
  enter(tab, field, "")
  expect tab.value(field) == ""
  tab.press("tab")
  expect tab.value(field) == "7" and saved_journal(tab) == before
}
