// How a time is typed in.
import test_tabs { open_tab }
import ./app
import ./pages { key_in, shown }

with test_tabs

test "Undo takes back the whole of a closing time" {
  tab = open_tab("/")
  key_in(tab, "Shop closes", "9 3 5 enter")
  expect tab.value("Shop closes") == "21:35"
  tab.click("Undo")
  expect tab.value("Shop closes") == "22:00" and tab.is_disabled("Undo")
}

test "Escape drops a closing time" {
  tab = open_tab("/")
  key_in(tab, "Shop closes", "9 3 5 escape")
  expect tab.value("Shop closes") == "22:00"
  tab.click("Select Jun")
  expect tab.value("Shop closes") == "22:00" and tab.is_disabled("Undo")
}

test "one click on Rehearse takes a planned start that's still in its field" {
  tab = open_tab("/")
  key_in(tab, "Planned start", "7 1 5")
  tab.click("Rehearse")
  expect shown(tab, "#now") == "7:15 PM"
}
