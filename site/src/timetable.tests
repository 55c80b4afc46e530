// The plan of which match is on which table, and when.
import test_tabs { css }
import ./app
import ./pages { decide_all, enter, open_five, shown }
import ./rules/pacing { Pace }
import ./rules/samples { pm }

with test_tabs

test "the timetable puts each match on a table, after its feeders" {
  tab = open_five(changes: [:set_tables(2), :set_pace(Pace { usual: 60 })])
  expect shown(tab, "[data-table='1'] .slot b") == "1 | 2 | 4"
  expect shown(tab, "[data-table='2'] .slot span") == "Bo v Cy"
  expect shown(tab, ".when")
    == "6:30 PM · table 1 | 7:30 PM · table 1 | 6:30 PM · table 2 | 8:30 PM · table 1"
  expect shown(tab, ".slot.late b") == ""

  // On one table, the final runs from 9:30 to 10:30, so closing time cuts it in half.
  enter(tab, "Tables", "1")
  expect shown(tab, ".slot.late b") == "4"
  (final, closing) = (tab.bounding_box(css(".slot.late")), tab.bounding_box(css(".marker.closes")))
  expect closing.x.is_near(final.x + final.width / 2.0, 2.0)
}

test "the timetable fits its matches when closing is over an hour after them" {
  tab = open_five()
  enter(tab, "Shop closes", "21:30")
  expect shown(tab, ".marker.closes, #far-closing") == "Closing"
  enter(tab, "Shop closes", "21:31")
  expect shown(tab, ".marker.closes, #far-closing")
    == "The shop closes at 9:31 PM, 1 h 1 min after the plan ends."

  // Three rounds of five minutes, and a minute's margin.
  enter(tab, "Match minutes", "5")
  expect shown(tab, ".tick") == "6:30 PM | 6:35 PM | 6:40 PM | 6:45 PM"
  (plan, slot) = (tab.bounding_box(css(".plan")), tab.bounding_box(css("[data-table='2'] .slot")))
  expect slot.width.is_near(plan.width * 5.0 / 16.0, 2.0)
}

test "the timetable is drawn for a night that took no time" {
  tab = open_five(changes: [:rehearse])
  has_table = each(true, false)
  if has_table { tab.click("Start match 1") }
  decide_all(tab, 4)
  expect shown(tab, ".slot b") == if has_table { "1" } else { "" }
  expect shown(tab, "#far-closing")
    == "The shop closes at 10:00 PM, 3 h 30 min after the plan ends."
}

test "the timetable's caption gives the lengths that the plan uses" {
  tab = open_five(changes: [:rehearse, :start([:bottom], pm(6, 30))])
  ending = "The likely finish lets their lengths vary, so it can differ."
  kept = "A match that's being played keeps the length that it started with."
  expect shown(tab, "#caption") == "The plan if each match takes exactly 40 min. {ending}"
  enter(tab, "Final minutes", "60")
  expect shown(tab, "#caption")
    == "The plan if the final takes exactly 1 h and any other match 40 min. {ending}"
  enter(tab, "Semifinal minutes", "50")
  opening = "The plan if a semifinal takes exactly 50 min"
  expect shown(tab, "#caption")
    == "{opening}, the final 1 h and any other match 40 min. {kept} {ending}"
  enter(tab, "Final minutes", "")
  expect shown(tab, "#caption") == "{opening} and any other match 40 min. {kept} {ending}"
}
