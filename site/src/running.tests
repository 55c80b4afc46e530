// Starting matches and recording their results, on a real night or in a rehearsal.
import test_tabs { css, open_tab, wait }
import ./pages { click_all, enter, open_five, shown, sides, status, title_chances }
import ./rules/pacing { Pace }
import ./rules/players { Player }
import ./rules/samples { pm }

with test_tabs

test "winners advance, and the forecast follows, until there's a champion" {
  tab = open_five(changes: [:set_pace(Pace { spread: 0 })])
  tab.click("Rehearse")
  tab.click("Start 2 matches")
  tab.click("+10 min")
  tab.click("Ed wins match 1")
  expect sides(tab, 2) == "Ana v Ed" and title_chances(tab) == "25% out 25% 25% 25%"
  expect shown(tab, "#finish") == "8:00 PM"
  tab.click("Start match 2")
  tab.click("+10 min")
  click_all(tab, [
    "Ed wins match 2", "Cy wins match 3", "Start match 4", "+10 min", "Cy wins match 4",
  ])
  expect shown(tab, ".champion") == "Cy wins the night"
  expect shown(tab, "#finish, #margin") == "7:00 PM | 3 h to spare"
}

test "a match can't start without a table, or lose the one that it has" {
  tab = open_five(changes: [:set_tables(1), :rehearse])
  tab.click("Start match 3")
  expect not tab.is_visible("Start match 1")
  enter(tab, "Tables", "2")
  tab.click("Start match 1")
  enter(tab, "Tables", "1")
  expect tab.is_visible("A match is being played on a table that would go.")
  expect tab.value("Tables") == "2"
}

test "a wrong result can be corrected or taken back, until the next match starts" {
  tab = open_five(changes: [:rehearse])
  tab.click("Di wins match 1")
  tab.click("Ed wins match 1")
  expect sides(tab, 2) == "Ana v Ed"
  tab.click("Start match 2")
  expect not tab.is_visible("Di wins match 1")
  tab.click("Select Ana")
  expect shown(tab, ".say") == "Ana stays put, since play there has begun."
  click_all(tab, ["Select Match 2", "Reset match", "Select Match 1", "Reset match"])
  expect sides(tab, 2) == "Ana v Winner of 1"
}

// By the clocks of Tokyo, where `open_five` puts the device.
fn wait_for_hour(hour: Int) {
  tokyo = (Clock.now().ms() / 60_000 + 9 * 60) % (24 * 60)
  wait(1m * (hour * 60 - tokyo).floor_mod(24 * 60))
}

test "a real night keeps the device's time, through a reload" {
  tab = open_five(changes: [:set_pace(Pace { spread: 0 })])
  wait_for_hour(19)
  tab.click("Start the night")
  expect shown(tab, "#now, #finish") == "7:00 PM | 9:00 PM"
  tab.reload()
  wait(5m)
  expect shown(tab, "#now, #finish") == "7:05 PM | 9:05 PM"
  tab.click("Ed wins match 1")
  tab.click("Back to planning")
  tab.click("Cancel")
  expect sides(tab, 2) == "Ana v Ed"
  tab.click("Back to planning")
  tab.click("Clear results")
  expect sides(tab, 2) == "Ana v Winner of 1" and shown(tab, "#finish") == "8:30 PM"
}

test "a closing time that's set during an afternoon's play is that afternoon's" {
  tab = open_five(changes: [:set_pace(Pace { spread: 0 })])
  wait_for_hour(13)
  tab.click("Start the night")
  enter(tab, "Shop closes", "14:00")
  expect shown(tab, "#finish, #margin, #in-time") == "3:00 PM | 1 h past closing | 0% in time"
  expect shown(tab, ".slot.late b") == "2 | 4"
  expect not tab.is_visible("That closing time is on the next day.")
  enter(tab, "Shop closes", "01:00")
  expect shown(tab, "#margin") == "10 h to spare"
  expect tab.is_visible("That closing time is on the next day.")
}

test "a rehearsal of the sample ends when its plan said" {
  tab = open_tab("/")
  tab.click("Rehearse")
  for _ in 0..10 { tab.click("Play on") }

  expect shown(tab, "#finish") == "9:50 PM" and tab.is_disabled("Play on")
  tab.click("End rehearsal")
  expect sides(tab, 12) == "Winner of 10 v Winner of 11"
}

test "the cards and the plan say how far each match has got" {
  tab = open_five(changes: [
    :rehearse,
    :start([:top, :bottom], pm(6, 30)),
    :start([:bottom], pm(6, 35)),
    :decide([:top, :bottom], :top, pm(6, 55)),
  ])
  expect shown(tab, ".when") == "Ended 6:55 PM | Ready | Table 2 · 20 min in | 7:35 PM · table 1"
  (playing, now) =
    (tab.bounding_box(css(".slot.playing")), tab.bounding_box(css(".marker:not(.closes)")))
  expect now.x.is_near(playing.x + playing.width / 2.0, 2.0)
}

test "with only the final left, the forecast is that match's own range" {
  tab = open_five(changes: [:set_pace(Pace { spread: 1 }), :rehearse])
  click_all(tab, ["Di wins match 1", "Di wins match 2", "Bo wins match 3"])

  // It takes 39, 40 or 41 minutes, each a third of the time.
  expect shown(tab, "#finish") == "7:10 PM"
  expect shown(tab, "#range") == "Of 200 simulated nights, 9 in 10 are over by 7:11 PM."
}

test "a rehearsal's winners follow the ratings" {
  tab = open_five(changes: [
    :revise(4, Player { name: "Ed", rating: 4000 }),
    :revise(1, Player { name: "Bo", rating: 4000 }),
    :rehearse,
  ])
  tab.click("Play on")
  tab.click("Play on")
  expect shown(tab, ".beaten") == "Di | Cy"
}

test "a night of walkovers uses no table, and ends as it begins" {
  tab = open_five()
  tab.click("Rehearse")
  click_all(tab, ["Di wins match 1", "Ana wins match 2", "Bo wins match 3", "Ana wins match 4"])
  for number in 1..=4 { expect status(tab, number) == "No table used" }

  expect tab.is_visible("Every match was decided without a table.")
  expect tab.is_visible("The final ended at") and shown(tab, "#finish") == "6:30 PM"
}
