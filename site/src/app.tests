import test_tabs { css, open_tab }
import ./pages { decide_all, enter, open_five, seated, shown, sides, title_chances }
import ./rules/pacing { Pace }
import ./rules/samples { pm }

with test_tabs

test "the page opens on thirteen players, of whom the top three have byes" {
  tab = open_tab("/")
  expect tab.is_visible("13 players · 4 tables · 4 rounds")
  expect tab.texts(css(".bye")) == ["Bye for Mina", "Bye for Dmitri", "Bye for Ada"]
  expect tab.texts(css(".round")) == ["Round 1", "Quarterfinal", "Semifinal", "Final"]

  // Theo leads by 380 points, which is odds of 8.9 to 1.
  expect sides(tab, 2) == "Theo v Chidi"
  expect tab.texts(css("[data-match='2'] .odds")) == ["90%", "10%"]
}

test "each player's card has their chance of winning the night" {
  tab = open_five()
  expect seated(tab) == "Ana Di Ed Bo Cy" and title_chances(tab) == "25% 13% 13% 25% 25%"
  expect sides(tab, 2) == "Ana v Winner of 1"
}

test "the finish follows the tables, the pace and the hours" {
  tab = open_five()
  enter(tab, "Give or take", "0")
  expect shown(tab, "#finish, #margin, #in-time") == "8:30 PM | 1 h 30 min to spare | 100% in time"
  enter(tab, "Tables", "1")
  enter(tab, "Match minutes", "60")
  expect shown(tab, "#finish, #margin, #in-time") == "10:30 PM | 30 min past closing | 0% in time"
  enter(tab, "Shop closes", "00:15")
  enter(tab, "Planned start", "20:15")
  expect shown(tab, "#finish, #margin") == "12:15 AM | Right at closing"
  expect tab.is_visible("That closing time is on the next day.")
}

test "a change can be undone, redone and reloaded, and a bad one isn't made" {
  tab = open_five()
  enter(tab, "Tables", "0")
  expect tab.is_disabled("Undo")
  enter(tab, "Tables", "2")
  tab.click("Undo")
  expect tab.value("Tables") == "4"
  tab.press("ctrl+shift+z")
  tab.reload()
  expect tab.value("Tables") == "2"
}

test "Undo doesn't erase another tab's work" {
  (tab, other) = (open_five(), open_tab("/"))
  enter(tab, "Tables", "2")
  enter(other, "Match minutes", "25")
  expect tab.value("Match minutes") == "25" and other.value("Tables") == "2"
  expect tab.is_disabled("Undo")
}

test "a move is previewed, and then does what the preview said" {
  tab = open_five(changes: [:set_pace(Pace { spread: 0 })])
  tab.click("Select Bo")
  tab.click("Move")
  tab.focus("Play Ed")
  expect shown(tab, ".preview li")
    == "Cy 25% → 50% | Bo 25% → 6% | Ed 13% → 6% | Finish 8:30 PM → 9:10 PM"
  tab.press("enter")
  expect seated(tab) == "Ana Di Ed Bo Cy" and title_chances(tab) == "25% 13% 6% 6% 50%"
  expect sides(tab, 1) == "Ed v Bo" and shown(tab, "#finish") == "9:10 PM"
}

test "each bye takes one win off a player's road, until only the final is left" {
  tab = open_five()
  for wins in ["3 wins", "2 wins"] {
    tab.click("Select Ed")
    expect shown(tab, ".say") == "Ed needs {wins} to take the night."
    tab.click("Give a bye")
  }

  tab.click("Select Ed")
  expect sides(tab, 4) == "Winner of 3 v Ed" and not tab.is_visible("Give a bye")
}

test "a move that's interrupted is dropped" {
  tab = open_five()
  tab.click("Select Ed")
  tab.click("Give a bye")
  tab.click("Select Di")
  tab.click("Move")
  expect tab.is_visible("Swap with Bo")
  tab.press(each("escape", "ctrl+z"))
  expect not tab.is_visible("Swap with Bo")
  tab.press("ctrl+shift+z")
  expect not tab.is_visible("Swap with Bo")
}

test "the timetable puts each match on a table, after its feeders" {
  tab = open_five(changes: [:set_tables(2), :set_pace(Pace { usual: 60 })])
  expect shown(tab, "[data-table='1'] .slot b") == "1 | 2 | 4"
  expect shown(tab, "[data-table='2'] .slot span") == "Bo v Cy"
  expect shown(tab, ".when")
    == "6:30 PM · table 1 | 7:30 PM · table 1 | 6:30 PM · table 2 | 8:30 PM · table 1"
  expect shown(tab, ".slot.late b") == ""

  // On one table, the final runs from 9:30 to 10:30, so closing time cuts it in half.
  enter(tab, "Tables", "1")
  expect shown(tab, ".slot.late b") == "4"
  (final, closing) = (tab.bounding_box(css(".slot.late")), tab.bounding_box(css(".marker.closes")))
  expect closing.x.is_near(final.x + final.width / 2.0, 2.0)
}

test "the timetable fits its matches when closing is over an hour after them" {
  tab = open_five()
  enter(tab, "Shop closes", "21:30")
  expect shown(tab, ".marker.closes, #far-closing") == "Closing"
  enter(tab, "Shop closes", "21:31")
  expect shown(tab, ".marker.closes, #far-closing")
    == "The shop closes at 9:31 PM, 1 h 1 min after the plan ends."

  // Three rounds of five minutes, and a minute's margin.
  enter(tab, "Match minutes", "5")
  expect shown(tab, ".tick") == "6:30 PM | 6:35 PM | 6:40 PM | 6:45 PM"
  (plan, slot) = (tab.bounding_box(css(".plan")), tab.bounding_box(css("[data-table='2'] .slot")))
  expect slot.width.is_near(plan.width * 5.0 / 16.0, 2.0)
}

test "the timetable is drawn for a night that took no time" {
  tab = open_five(changes: [:rehearse])
  has_table = each(true, false)
  if has_table { tab.click("Start match 1") }
  decide_all(tab, 4)
  expect shown(tab, ".slot b") == if has_table { "1" } else { "" }
  expect shown(tab, "#far-closing")
    == "The shop closes at 10:00 PM, 3 h 30 min after the plan ends."
}

test "the table of chances says what each bye is worth" {
  tab = open_five()
  expect shown(tab, "#who-gains").starts_with("Ana gains most from byes, with +12.5 points")
  expect shown(tab, "#chances tbody :is(td, th)")
    .replace(" | ", " ")
    .contains(
      "Ana 1500 1 +12.5 points 25% Bo 1500 1 +12.5 points 25% Cy 1500 1 +12.5 points 25% Di 1500 0 – 13% Ed 1500 0 – 13%"
    )
}

test "the page fits a phone, and a Start button fits its card" {
  tab = open_five(changes: [:rehearse])
  tab.resize(390, 800)
  expect not tab.overflows_horizontally(css("html"))
  expect not tab.overflows_horizontally(css("[data-match='1'] header"))
}

test "a saved night that breaks a rule isn't loaded" {
  tab = open_five(changes: [:rehearse, :start([], pm(6, 30))])
  expect tab.is_visible("The saved night couldn't be read, so this is the sample.")
  expect tab.count(css(".seat")) == 13
}

test "random clicks never break the page" {
  set_time_limit(120s)
  tab = open_five()
  if each(false, true) { tab.click("Rehearse") }
  tab.run_random_steps(80)
}

test "the bars are drawn to the figures beside them" {
  tab = open_five(changes: [:set_tables(1), :set_pace(Pace { usual: 60, spread: 0 })])
  row = "#chances tr:has(.chance-bar)"
  first = "{row}:not(tr:has(.chance-bar) ~ tr)"
  (track, gold) = (tab.bounding_box(css("{first} .track")), tab.bounding_box(css("{first} .owed")))
  expect (gold.x - track.x).is_near(track.width / 8.0, 1.0)
    and gold.width.is_near(track.width / 8.0, 1.0)

  // Every night ends half an hour late, so there's one full bar, beyond the closing line.
  full = tab.bounding_box(css(".bars i.late[style*='100%']"))
  expect full.x > tab.bounding_box(css(".bars .closing")).x
}

test "the sample's strongest player gains most from a bye, and heads the table" {
  tab = open_tab("/")
  expect shown(tab, "#who-gains").starts_with("Mina gains most")
  expect shown(tab, "#chances tbody").starts_with("Mina")
}

test "a player's line runs from their card to their own side of their first match" {
  tab = open_five()
  (card, line) =
    (tab.bounding_box("Select Ana"), tab.bounding_box(css(".board > svg > path:first-child")))
  side = tab.bounding_box(css("[data-match='2'] header + .entrant"))
  expect line.x.is_near(card.x + card.width, 4.0)
    and line.y.is_near(card.y + card.height / 2.0, 4.0)
  expect (line.x + line.width).is_near(side.x, 4.0)
  expect (line.y + line.height).is_near(side.y + side.height / 2.0, 4.0)
}
