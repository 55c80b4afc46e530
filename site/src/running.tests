import test_tabs { css, open_tab, wait }
import ./pages { enter, open_five, shown, sides, title_chances }
import ./rules/forecast { Pace }

with test_tabs

test "winners advance, and the forecast follows, until there's a champion" {
  tab = open_five(changes: [:set_pace(Pace { spread: 0 })])
  tab.click("Rehearse")
  tab.click("Start 2 matches")
  tab.click("+10 min")
  tab.click("Ed wins match 1")
  expect sides(tab, 2) == "Ana v Ed" and title_chances(tab) == "25% out 25% 25% 25%"
  expect shown(tab, "#finish") == "8:00 PM"
  tab.click("Start match 2")
  tab.click("+10 min")
  for step in [
    "Ed wins match 2", "Cy wins match 3", "Start match 4", "+10 min", "Cy wins match 4",
  ] {
    tab.click(step)
  }

  expect shown(tab, ".champion") == "Cy wins the night"
  expect shown(tab, "#finish, #margin") == "7:00 PM | 3 h to spare"
}

test "a match can't start without a table, or lose the one that it has" {
  tab = open_five(changes: [:set_tables(1), :rehearse])
  tab.click("Start match 3")
  expect not tab.is_visible("Start match 1")
  enter(tab, "Tables", "2")
  tab.click("Start match 1")
  enter(tab, "Tables", "1")
  expect tab.is_visible("A match is being played on a table that would go.")
  expect tab.value("Tables") == "2"
}

test "a wrong result can be corrected or taken back, until the next match starts" {
  tab = open_five(changes: [:rehearse])
  tab.click("Di wins match 1")
  tab.click("Ed wins match 1")
  expect sides(tab, 2) == "Ana v Ed"
  tab.click("Start match 2")
  expect not tab.is_visible("Di wins match 1")
  tab.click("Select Ana")
  expect shown(tab, ".say") == "Ana stays put, since play there has begun."
  for step in ["Select Match 2", "Reset match", "Select Match 1", "Reset match"] { tab.click(step) }

  expect sides(tab, 2) == "Ana v Winner of 1"
}

test "a real night keeps the device's time, through a reload" {
  tab = open_five(changes: [:set_pace(Pace { spread: 0 })])
  tokyo = (Clock.now().ms() / 60_000 + 9 * 60) % (24 * 60)
  wait(1m * (19 * 60 - tokyo).floor_mod(24 * 60))
  tab.click("Start the night")
  expect shown(tab, "#now, #finish") == "7:00 PM | 9:00 PM"
  tab.reload()
  wait(5m)
  expect shown(tab, "#now, #finish") == "7:05 PM | 9:05 PM"
  tab.click("Ed wins match 1")
  tab.click("Back to planning")
  tab.click("Cancel")
  expect sides(tab, 2) == "Ana v Ed"
  tab.click("Back to planning")
  tab.click("Clear results")
  expect sides(tab, 2) == "Ana v Winner of 1" and shown(tab, "#finish") == "8:30 PM"
}

test "a rehearsal of the sample ends when its plan said" {
  tab = open_tab("/")
  tab.click("Rehearse")
  for _ in 0..10 { tab.click("Play on") }

  expect shown(tab, "#finish") == "9:50 PM" and tab.is_disabled("Play on")
  tab.click("End rehearsal")
  expect sides(tab, 12) == "Winner of 10 v Winner of 11"
}
