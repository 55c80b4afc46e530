// Ctrl+Z and Ctrl+Shift+Z, from wherever the focus is.
import test_tabs { open_tab }
import ./app
import ./pages { enter, key_in, shown }

with test_tabs

test "Ctrl+Z in Started at takes back the correction, and leaves the tables" {
  tab = open_tab("/")
  enter(tab, "Tables", "2")
  for step in ["Rehearse", "+10 min", "Start 2 matches", "Select Match 1"] { tab.click(step) }

  key_in(tab, "Started at", "6 3 5 enter")
  expect shown(tab, "#finish") == "11:10 PM"
  tab.press("ctrl+z")
  expect tab.value("Started at") == "18:40"
  tab.click("Select Match 2")
  expect tab.value("Tables") == "2" and shown(tab, "#finish") == "11:13 PM"
  tab.press("ctrl+shift+z")
  for _ in 0..2 {
    tab.click("Select Match 1")
    expect tab.value("Started at") == "18:35"
    expect tab.value("Tables") == "2" and shown(tab, "#finish") == "11:10 PM"
    tab.reload()
  }
}

test "Ctrl+Z in a setting takes back one change, or else only what hasn't counted" {
  tab = open_tab("/")
  fields = ["Tables", "Shop closes", "Match minutes"]
  enter(tab, "Match minutes", "50")
  key_in(tab, "Shop closes", "1 1 0 0 enter ctrl+z")
  expect fields.map(field => tab.value(field)) == ["4", "22:00", "50"]
  tab.type("Tables", "7")
  tab.press("ctrl+z")
  tab.click("Select Jun")
  expect fields.map(field => tab.value(field)) == ["4", "22:00", "50"]
  tab.press("ctrl+z")
  expect fields.map(field => tab.value(field)) == ["4", "22:00", "40"] and tab.is_disabled("Undo")
}
