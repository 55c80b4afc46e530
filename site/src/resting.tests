// Winners' breaks, and all that the page predicts from them.
import test_tabs { css, open_tab, wait }
import ./app
import ./pages {
  begin_now, click_all, enter, expect_refusal, go_on, open_five, set_exactly, shown, status, times,
}
import ./rules/pacing { Pace }
import ./rules/samples { pm }

with test_tabs

test "the sample's plan follows the break and the lengths, and a rehearsal follows the plan" {
  set_time_limit(120s)
  tab = open_tab("/")
  fields = ["Break minutes", "Semifinal minutes", "Final minutes"]
  set_exactly(tab, [])
  expect fields.map(it => tab.value(it)) == ["0", "", ""] and shown(tab, "#finish") == "9:50 PM"
  enter(tab, "Break minutes", "10")
  expect times(tab, [5, 6, 7, 8]) == "7:10–7:50 7:20–8:00 7:20–8:00 7:20–8:00"
  expect times(tab, [9, 10, 11, 12]) == "8:00–8:40 8:10–8:50 8:50–9:30 9:40–10:20"
  expect shown(tab, "#caption").contains("exactly 40 min, with breaks of 10 min. The likely")
  enter(tab, "Semifinal minutes", "50")
  enter(tab, "Final minutes", "60")
  expect times(tab, [10, 11, 12]) == "8:10–9:00 8:50–9:40 9:50–10:50"

  every_match = List.filled_by(12, index => index + 1)
  planned = times(tab, every_match)
  tab.reload()
  expect times(tab, every_match) == planned and shown(tab, "#finish") == "10:50 PM"
  tab.click("Rehearse")
  for _ in 0..24 {
    if not tab.is_disabled("Play on") { tab.click("Play on") }
  }

  expect tab.is_visible("Every match is decided.") and times(tab, every_match) == planned
  click_all(tab, ["New night", "Use the sample"])
  expect fields.map(it => tab.value(it)) == ["10", "50", "60"]
}

test "a break that isn't a whole number from 0 to 30 is refused, with a reason" {
  (tab, field) = (open_five(), "Break minutes")
  enter(tab, field, "30")
  expect tab.value(field) == "30"
  expect_refusal(tab, field, "31", "{field}: Value must be less than or equal to 30.")
  expect_refusal(tab, field, "-1", "{field}: Value must be greater than or equal to 0.")
  expect_refusal(
    tab,
    field,
    "7.5",
    "{field}: Please enter a valid value. The two nearest valid values are 7 and 8.",
  )
  expect_refusal(tab, field, "", "Break minutes can't be blank. Enter 0 for no break.")
}

test "a table isn't held for a winner who's resting" {
  tab = open_five()
  set_exactly(tab, [("Tables", "1"), ("Break minutes", "10")])
  expect times(tab, [1, 3, 2, 4]) == "6:30–7:10 7:10–7:50 7:50–8:30 8:40–9:20"
}

test "a break under way follows the setting, and its players may go early" {
  tab = open_five()
  set_exactly(tab, [("Break minutes", "10")])
  click_all(tab, ["Rehearse", "Start 2 matches"])
  go_on(tab, 30)
  tab.click("Ed wins match 1")
  expect status(tab, 2) == "Break until 7:10 PM" and shown(tab, "#finish") == "8:40 PM"
  expect not tab.is_visible("Start 1 match")
  enter(tab, "Break minutes", "20")
  expect status(tab, 2) == "Break until 7:20 PM" and shown(tab, "#finish") == "9:00 PM"
  tab.click("Start match 2")
  expect times(tab, [2, 4]) == "7:00–7:40 8:00–8:40" and status(tab, 2) == "Table 1 · 0 min in"
}

test "a walkover earns no break, and doesn't end one" {
  tab = open_five()
  set_exactly(tab, [("Break minutes", "20")])
  click_all(tab, ["Rehearse", "Start match 1"])
  go_on(tab, 30)
  click_all(tab, ["Ed wins match 1", "+10 min", "Bo wins match 3", "Ed wins match 2"])
  expect status(tab, 4) == "Break until 7:20 PM" and times(tab, [4]) == "7:20–8:00"
  tab.click("Ana wins match 2")
  expect status(tab, 4) == "Ready" and times(tab, [4]) == "7:10–7:50"
}

test "a card gives the later break once both players are known, until the clock reaches it" {
  tab = open_five(changes: [:set_pace(Pace { rest: 10 }), begin_now()])
  click_all(tab, ["Di wins match 1", "Start 2 matches", "Di wins match 2"])
  expect status(tab, 4) == "7:20 PM · table 1"
  wait(3m)
  tab.click("Bo wins match 3")
  wait(9m)
  expect status(tab, 4) == "Break until 6:43 PM" and not tab.is_visible("Start 1 match")
  wait(1m)
  expect status(tab, 4) == "Ready" and tab.is_visible("Start 1 match")
}

test "a break shows when no table is free, but has no Start button" {
  tab = open_five(changes: [:set_tables(1), :set_pace(Pace { rest: 10 }), :rehearse])
  click_all(tab, ["Start match 1", "Ed wins match 1", "Start 1 match"])
  expect status(tab, 2) == "Break until 6:40 PM" and not tab.is_visible("Start match 2")
}

test "the meeting panel and a move's note follow the break and the lengths" {
  tab = open_five(changes: [:set_pace(Pace { spread: 0, semifinal: 50, final: 60, rest: 5 })])
  click_all(tab, ["Select Ana", "Select Bo"])
  expect shown(tab, "#meeting").starts_with("Final, Match 4, at about 8:10 PM.")
  tab.click("Move")
  tab.focus("Play Ed")
  expect shown(tab, ".preview li").ends_with("Finish 9:10 PM → 9:55 PM")
}

test "a break's time isn't cut off by the Start button, even on a phone" {
  tab = open_five(changes: [:set_pace(Pace { rest: 10 }), :rehearse, :skip_to(pm(10, 30))])
  click_all(tab, ["Start match 1", "Ed wins match 1"])
  tab.resize(390, 800)
  expect status(tab, 2) == "Break until 10:40 PM"
  expect not tab.overflows_horizontally(css(".resting"))
  expect tab.bounding_box(css(".resting")).height <= tab.bounding_box("Start match 2").height
}
