// The page as a whole: its cards, its chances and its finish.
import test_tabs { css, open_tab }
import ./pages {
  click_all, draw_list, enter, go_on, open_five, seated, shown, sides, title_chances,
}
import ./rules/pacing { Pace }

with test_tabs

test "the page opens on thirteen players, of whom the top three have byes" {
  tab = open_tab("/")
  expect tab.is_visible("13 players · 4 tables · 4 rounds")
  expect tab.texts(css(".bye")) == ["Bye for Mina", "Bye for Dmitri", "Bye for Ada"]
  expect tab.texts(css(".round")) == ["Round 1", "Quarterfinal", "Semifinal", "Final"]

  // Theo leads by 380 points, which is odds of 8.9 to 1.
  expect sides(tab, 2) == "Theo v Chidi"
  expect tab.texts(css("[data-match='2'] .odds")) == ["90%", "10%"]
}

test "the example in README.md runs as it's shown" {
  tab = open_tab("/")
  settings = ["Tables", "Planned start", "Shop closes", "Match minutes", "Give or take"]
  expect settings.map(field => tab.value(field)) == ["4", "18:30", "22:00", "40", "10"]
  draw_list(tab, ["Ana, 1700, Lee", "Bo, 1600", "Cy, 1500", "Di, 1400, Lee", "Ed, 1300"])
  expect shown(tab, ".bye, #finish") == "Bye for Ana | Bye for Bo | Bye for Cy | 8:30 PM"
  expect seated(tab) == "Ana Di Ed Bo Cy" and title_chances(tab) == "59% 3% 1% 27% 11%"
  expect shown(tab, ".housemates :is(.link, .badge)") == "Ana & Di | Semifinal"

  tab.click("Swap Ana and Bo")
  expect shown(tab, ".housemates .badge") == "Not until the final"
  expect seated(tab) == "Bo Di Ed Ana Cy" and title_chances(tab) == "34% 3% 1% 52% 10%"

  click_all(tab, ["Rehearse", "Start 2 matches"])
  expect shown(tab, "#now") == "6:30 PM"
  go_on(tab, 30)
  click_all(tab, ["Di wins match 1", "Ana wins match 3"])
  expect title_chances(tab) == "27% 4% out 69% out"

  for (number, winner) in [(2, "Bo"), (4, "Ana")] {
    tab.click("Start match {number}")
    go_on(tab, 30)
    tab.click("{winner} wins match {number}")
  }

  expect tab.is_visible("The final ended at")
  expect shown(tab, ".champion, #finish, #margin") == "Ana wins the night | 8:00 PM | 2 h to spare"
}

test "each player's card has their chance of winning the night" {
  tab = open_five()
  expect seated(tab) == "Ana Di Ed Bo Cy" and title_chances(tab) == "25% 13% 13% 25% 25%"
  expect sides(tab, 2) == "Ana v Winner of 1"
}

test "the finish follows the tables, the pace and the hours" {
  tab = open_five()
  enter(tab, "Give or take", "0")
  expect shown(tab, "#finish, #margin, #in-time") == "8:30 PM | 1 h 30 min to spare | 100% in time"
  enter(tab, "Tables", "1")
  enter(tab, "Match minutes", "60")
  expect shown(tab, "#finish, #margin, #in-time") == "10:30 PM | 30 min past closing | 0% in time"
  enter(tab, "Shop closes", "00:15")
  enter(tab, "Planned start", "20:15")
  expect shown(tab, "#finish, #margin") == "12:15 AM | Right at closing"
  expect tab.is_visible("That closing time is on the next day.")
}

test "a change can be undone, redone and reloaded, and a bad one isn't made" {
  tab = open_five()
  enter(tab, "Tables", "0")
  expect tab.is_disabled("Undo")
  enter(tab, "Tables", "2")
  tab.click("Undo")
  expect tab.value("Tables") == "4"
  tab.press("ctrl+shift+z")
  tab.reload()
  expect tab.value("Tables") == "2"
}

test "the table of chances says what each bye is worth" {
  tab = open_five()
  expect shown(tab, "#who-gains").starts_with("Ana gains most from byes, with +12.5 points")
  expect shown(tab, "#chances tbody :is(td, th)")
    .replace(" | ", " ")
    .contains(
      "Ana 1500 1 +12.5 points 25% Bo 1500 1 +12.5 points 25% Cy 1500 1 +12.5 points 25% Di 1500 0 – 13% Ed 1500 0 – 13%"
    )
}

test "on a ladder, a gain from byes can be large, too small to write, or nothing" {
  tab = open_tab("/")
  click_all(tab, ["Redraw", "As a ladder, with the strongest on top"])
  rows = shown(tab, "#chances tbody :is(td, th)").replace(" | ", " ")
  for row in [
    "Mina 1840 11 +56.1 points",
    "Priya 1610 5 +0.1 points",
    "Jun 1575 4 <0.1 points",
    "Mateo 1410 0 –",
  ] {
    expect rows.contains(row)
  }
}

test "the page fits a phone, and a Start button fits its card" {
  tab = open_five(changes: [:rehearse])
  tab.resize(390, 800)
  expect not tab.overflows_horizontally(css("html"))
  expect not tab.overflows_horizontally(css("[data-match='1'] header"))
}

test "random clicks never break the page" {
  set_time_limit(120s)
  tab = open_five()
  if each(false, true) { tab.click("Rehearse") }
  tab.run_random_steps(80)
}

test "the bars are drawn to the figures beside them" {
  tab = open_five(changes: [:set_tables(1), :set_pace(Pace { usual: 60, spread: 0 })])
  row = "#chances tr:has(.chance-bar)"
  first = "{row}:not(tr:has(.chance-bar) ~ tr)"
  (track, gold) = (tab.bounding_box(css("{first} .track")), tab.bounding_box(css("{first} .owed")))
  expect (gold.x - track.x).is_near(track.width / 8.0, 1.0)
    and gold.width.is_near(track.width / 8.0, 1.0)

  // Every night ends half an hour late, so there's one full bar, beyond the closing line.
  full = tab.bounding_box(css(".bars i.late[style*='100%']"))
  expect full.x > tab.bounding_box(css(".bars .closing")).x
}

test "the sample's strongest player gains most from a bye, and heads the table" {
  tab = open_tab("/")
  expect shown(tab, "#who-gains").starts_with("Mina gains most")
  expect shown(tab, "#chances tbody").starts_with("Mina")
}

test "a player's line runs from their card to their own side of their first match" {
  tab = open_five()
  (card, line) =
    (tab.bounding_box("Select Ana"), tab.bounding_box(css(".board > svg > path:first-child")))
  side = tab.bounding_box(css("[data-match='2'] header + .entrant"))
  expect line.x.is_near(card.x + card.width, 4.0)
    and line.y.is_near(card.y + card.height / 2.0, 4.0)
  expect (line.x + line.width).is_near(side.x, 4.0)
  expect (line.y + line.height).is_near(side.y + side.height / 2.0, 4.0)
}
