// Correcting a time that was clicked late. time_fields.tests has how one is typed.
import test_tabs { BrowserTab, css, open_tab, wait }
import ./app
import ./pages {
  click_all, enter, expect_refusal, go_on, open_five, open_midway, set_exactly, shown, sides,
  status, times,
}
import ./rules/pacing { Pace }
import ./rules/samples { pm }

with test_tabs

const outside_night = "A time can be no later than now, and at most an hour before the night began."

fn open_exact() -> BrowserTab { open_five(changes: [:set_pace(Pace { spread: 0 })]) }

fn fields(tab: BrowserTab) -> Text { shown(tab, ".toolbar label") }

test "an earlier start moves the card, the plan and the finish, and is undone in one step" {
  tab = open_exact()
  tab.click("Rehearse")
  go_on(tab, 20)
  click_all(tab, ["Start 2 matches", "Select Match 1"])
  expect shown(tab, "#finish") == "8:50 PM" and tab.value("Started at") == "18:50"
  enter(tab, "Started at", "18:35")
  expect status(tab, 1) == "Table 1 · 15 min in" and shown(tab, "#finish") == "8:35 PM"
  expect times(tab, [1, 3, 2]) == "6:35–7:15 6:50–7:30 7:15–7:55"
  tab.click("Undo")
  expect shown(tab, "#finish") == "8:50 PM" and tab.value("Started at") == "18:50"
  tab.click("Redo")
  expect shown(tab, "#finish") == "8:35 PM" and tab.value("Started at") == "18:35"
  tab.reload()
  expect shown(tab, "#now, #finish") == "6:50 PM | 8:35 PM"
  expect times(tab, [1, 3, 2]) == "6:35–7:15 6:50–7:30 7:15–7:55"
}

test "an earlier end brings the winner's break forward, and leaves the clock" {
  tab = open_five()
  set_exactly(tab, [("Break minutes", "10")])
  click_all(tab, ["Rehearse", "Start 2 matches"])
  go_on(tab, 40)
  click_all(tab, ["Ed wins match 1", "Select Match 1"])
  expect status(tab, 2) == "Break until 7:20 PM"
  enter(tab, "Ended at", "19:05")
  expect status(tab, 1) == "Ended 7:05 PM" and status(tab, 2) == "Break until 7:15 PM"
  expect shown(tab, "#finish") == "8:45 PM"
  enter(tab, "Ended at", "18:55")
  expect times(tab, [2]) == "7:10–7:50" and shown(tab, "#now, #finish") == "7:10 PM | 8:40 PM"
  expect tab.is_visible("Start 1 match")
}

test "a corrected match keeps the length that it started with, and can overrun it" {
  tab = open_exact()
  tab.click("Rehearse")
  go_on(tab, 50)
  tab.click("Start match 1")
  enter(tab, "Match minutes", "30")
  tab.click("Select Match 1")
  enter(tab, "Started at", "19:00")
  expect times(tab, [1]) == "7:00–7:40"
  enter(tab, "Started at", "18:30")
  expect times(tab, [1]) == "6:30–7:25"
}

test "a time that's blank, out of the night or back to front is refused, up to the very minute" {
  tab = open_exact()
  click_all(tab, ["Rehearse", "+10 min", "Start match 1", "+10 min", "+10 min"])
  click_all(tab, ["Ed wins match 1", "Select Match 1"])
  expect_refusal(tab, "Ended at", "19:01", outside_night)
  expect_refusal(tab, "Ended at", "18:39", "A match can't end before it starts.")
  expect_refusal(tab, "Started at", "17:29", outside_night)
  expect_refusal(tab, "Started at", "", "Started at can't be blank.")
  expect (tab.value("Started at"), tab.value("Ended at")) == ("18:40", "19:00")
  enter(tab, "Ended at", "18:40")
  enter(tab, "Started at", "17:30")
  expect times(tab, [1]) == "5:30–6:40"

  // The plan runs from 5:30 to 8:20, with nine minutes' margin.
  (plan, slot) = (tab.bounding_box(css(".plan")), tab.bounding_box(css(".slot.played")))
  expect slot.x.is_near(plan.x, 1.0) and slot.width.is_near(plan.width * 70.0 / 179.0, 2.0)
}

test "times can be corrected after the winner's next match has started" {
  tab = open_exact()
  click_all(tab, ["Rehearse", "Start 2 matches"])
  go_on(tab, 40)
  click_all(tab, ["Ed wins match 1", "Bo wins match 3", "Start match 2", "Select Match 1"])
  enter(tab, "Ended at", "19:00")
  tab.click("Select Match 2")
  enter(tab, "Started at", "19:05")
  expect sides(tab, 2) == "Ana v Ed" and shown(tab, ".beaten") == "Di | Cy"
  expect times(tab, [1, 2, 4]) == "6:30–7:00 7:05–7:45 7:45–8:25"
}

test "just after midnight, 11:55 PM is a few minutes ago" {
  tab = open_five()
  set_exactly(tab, [("Planned start", "23:30"), ("Shop closes", "02:00")])
  tab.click("Rehearse")
  go_on(tab, 40)
  click_all(tab, ["Start match 1", "Select Match 1"])
  enter(tab, "Started at", "23:55")
  expect status(tab, 1) == "Table 1 · 15 min in" and times(tab, [1]) == "11:55–12:35AM"
  expect_refusal(tab, "Started at", "00:15", outside_night)
}

test "on a real night, a start can be put before the night began" {
  tab = open_exact()

  // That's 6:40 PM in Tokyo.
  wait(Moment.from_seconds(1_803_894_000) - Clock.now())
  click_all(tab, ["Start the night", "Start match 1", "Bo wins match 3"])
  for (number, labels) in [(2, ""), (3, ""), (1, "Started at")] {
    tab.click("Select Match {number}")
    expect fields(tab) == labels
  }

  wait(5m + 1s)
  enter(tab, "Started at", "18:30")
  for _ in 0..2 {
    expect status(tab, 1) == "Table 1 · 15 min in"
    expect shown(tab, "#now, #finish") == "6:45 PM | 8:30 PM"
    tab.reload()
  }
}

test "the final's end can be corrected once there's a champion" {
  tab = open_exact()
  tab.click("Rehearse")
  for _ in 0..6 { tab.click("Play on") }

  champion = shown(tab, ".champion")
  expect champion.ends_with("wins the night") and shown(tab, "#finish") == "8:30 PM"
  tab.click("Select Match 4")
  expect fields(tab) == "Started at | Ended at"
  enter(tab, "Ended at", "20:20")
  expect tab.is_visible("The final ended at") and shown(tab, ".champion") == champion
  expect shown(tab, "#now, #finish, #margin") == "8:30 PM | 8:20 PM | 1 h 40 min to spare"
}

test "a time is refused if it crosses the next match or a feeder, or its table was taken" {
  tab = open_midway()
  expect_refusal(tab, "Ended at", "19:11", "A match can't end after its winner's next match began.")
  tab.click("Select Match 2")
  too_soon = "A match can't start before both of the matches that feed it have ended."
  expect_refusal(tab, "Started at", "18:59", too_soon)
  click_all(tab, ["Ana wins match 2", "Start match 3", "Select Match 3"])
  taken = "Another match had that table then, so correct its time first."
  expect_refusal(tab, "Started at", "19:15", taken)
  tab.click("Select Match 2")
  enter(tab, "Ended at", "19:15")
  tab.click("Select Match 3")
  enter(tab, "Started at", "19:15")
  expect times(tab, [1, 2, 3]) == "6:40–7:00 7:10–7:15 7:15–7:55"
}

test "Find time follows a corrected time" {
  tab = open_midway()
  enter(tab, "Shop closes", "20:30")
  click_all(tab, ["Start match 3", "Find time", "Select Match 3"])
  expect shown(tab, ".offer button") == "Take 10 min off each match"
  enter(tab, "Started at", "19:15")
  expect shown(tab, ".offer button") == "Take 5 min off each match"
  enter(tab, "Started at", "19:10")
  expect shown(tab, "#finish, .offer, #find-time") == "8:30 PM"
}

test "two tabs can each correct a time, and neither's field puts back an old one" {
  (tab, other) = (open_midway(), open_tab("/"))
  tab.focus("Started at")
  other.click("Select Match 1")
  enter(other, "Started at", "18:35")
  expect tab.value("Started at") == "18:35"
  enter(tab, "Ended at", "18:55")
  expect times(tab, [1]) == "6:35–6:55" and other.value("Ended at") == "18:55"
}

test "the fields fit a phone, and don't push the board down" {
  tab = open_five(changes: [
    :rehearse,
    :start([:bottom], pm(10, 0)),
    :decide([:bottom], :top, pm(10, 40)),
  ])
  tab.resize(each(360, 390), 800)
  strip = tab.bounding_box(css(".toolbar"))
  tab.click("Select Match 3")
  expect tab.is_visible("Reset match") and tab.is_visible("Start 1 match")
  expect tab.bounding_box(css(".toolbar")).height == strip.height
  expect not tab.overflows_horizontally(css("html"))
  for field in ["Started at", "Ended at"] {
    box = tab.bounding_box(field)
    expect strip.x <= box.x and box.x + box.width <= strip.x + strip.width
    expect not tab.overflows_horizontally(field)
  }
}
