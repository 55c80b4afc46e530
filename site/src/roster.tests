import test_tabs
import ./pages { open_five, seated, shown, sides, title_chances }

with test_tabs

test "a latecomer fills a bye, and leaves a started match alone" {
  tab = open_five(changes: [:rehearse, :start([:bottom], 1110)])
  tab.click("Add player")
  tab.type("Name", " bo ")
  expect tab.is_visible("Someone already has that name.") and tab.is_disabled("Save")
  tab.type("Name", "Flo")
  tab.type("Rating", "lots")
  expect tab.is_disabled("Save")
  tab.type("Rating", "1500")
  tab.click("Save")
  expect sides(tab, 1) == "Ana v Flo" and shown(tab, ".match.playing .name") == "Bo | Cy"
}

test "a new rating changes the chances, and an abandoned form changes nothing" {
  tab = open_five()
  tab.click("Select Ana")
  tab.click("Edit")
  tab.type("Name", "Oops")
  tab.click("Cancel")
  tab.click("Edit")
  expect tab.value("Name") == "Ana"
  tab.type("Rating", "1900")
  tab.click("Save")

  // Ana has to win twice at ten to one, which is 100 in 121.
  expect title_chances(tab) == "83% 2% 2% 6% 6%"
}

test "a player who withdraws leaves the bracket and the comparison" {
  tab = open_five()
  for step in ["Select Ana", "Select Di", "Withdraw"] { tab.click(step) }

  expect seated(tab) == "Ana Ed Bo Cy" and shown(tab, ".bye") == ""
  expect shown(tab, "#meeting").starts_with("Choose two")
}

test "a new night keeps the shop's tables, and can be redrawn and undone" {
  tab = open_five(changes: [:set_tables(2)])
  tab.click("New night")
  tab.type("Players", "Jo, 1400\nKit, strong")
  tab.click("Draw the bracket")
  expect tab.is_visible("Line 2 has “strong” for a rating, which must be from 0 to 4000.")
  tab.type("Players", "Jo, 1400\nKit, 1700\nLu\nMo, 1600")
  tab.click("Draw the bracket")
  expect seated(tab) == "Kit Jo Mo Lu" and tab.is_visible("4 players · 2 tables · 2 rounds")
  tab.click("Redraw")
  tab.click("As a ladder, with the strongest on top")
  expect seated(tab) == "Kit Mo Lu Jo" and tab.is_visible("4 players · 2 tables · 3 rounds")
  tab.click("Undo")
  tab.click("Undo")
  expect seated(tab) == "Ana Di Ed Bo Cy"
}
