// What Tables, Match minutes and Give or take accept. lengths.tests and resting.tests have the
// other numbers.
import test_tabs { open_tab }
import ./app
import ./pages { enter, expect_refusal, saved_journal }

with test_tabs

test "a setting takes its highest number, but not one more" {
  (field, highest, reason) = each(
    ("Tables", 32, "Value must be less than or equal to 32."),
    ("Match minutes", 600, "This isn't valid."),
    ("Give or take", 600, "This isn't valid."),
  )
  tab = open_tab("/")
  enter(tab, field, "{highest}")
  tab.reload()
  expect tab.value(field) == "{highest}"
  expect_refusal(tab, field, "{highest + 1}", "{field}: {reason}")
}

test "a setting that's left blank saves nothing, and has its number back" {
  (tab, field) = (open_tab("/"), each("Tables", "Match minutes", "Give or take"))
  enter(tab, field, "7")
  before = saved_journal(tab)
  enter(tab, field, "")
  expect tab.value(field) == ""
  tab.press("tab")
  expect tab.value(field) == "7" and saved_journal(tab) == before
}
