// Adding, editing and withdrawing players, and redrawing them.
import test_tabs { open_tab }
import ./pages { click_all, draw_list, open_five, seated, shown, sides, title_chances }
import ./rules/players { Player }
import ./rules/samples { pm }

with test_tabs

test "a latecomer fills a bye, and leaves a started match alone" {
  tab = open_five(changes: [:rehearse, :start([:bottom], pm(6, 30))])
  tab.click("Add player")
  tab.type("Name", " bo ")
  expect tab.is_visible("Someone already has that name.") and tab.is_disabled("Save")
  tab.type("Name", "Flo")
  tab.type("Rating", "lots")
  expect tab.is_disabled("Save")
  tab.type("Rating", "1500")
  tab.click("Save")
  expect sides(tab, 5) == "Ana v Flo" and shown(tab, ".match.playing .name") == "Bo | Cy"
}

test "an extra space doesn't let a name in twice, by a list, Add player or Edit" {
  tab = open_tab("/")
  draw_list(tab, ["Ana Lee", "Ana  Lee", "Bo"])
  expect tab.is_visible("Line 2 repeats the name Ana Lee.")
  tab.click("Cancel")
  draw_list(tab, ["Ana Lee", "AnaLee", "Bo"])
  for steps in [["Add player"].list(), ["Select Bo", "Edit"].list()] {
    click_all(tab, steps)
    tab.type("Name", "Ana  Lee")
    expect tab.is_visible("Someone already has that name.") and tab.is_disabled("Save")
    tab.click("Cancel")
  }

  expect seated(tab) == "Ana Lee AnaLee Bo"
}

test "nobody joins once the final has started, even from a form that was already open" {
  tab = open_five(changes: [
    :rehearse,
    :decide([:top, :bottom], :top, pm(6, 30)),
    :decide([:top], :top, pm(6, 30)),
    :decide([:bottom], :top, pm(6, 30)),
  ])
  other = open_tab("/")
  tab.click("Add player")
  tab.type("Name", "Flo")
  other.click("Start match 4")
  expect other.is_disabled("Add player")
  tab.click("Save")
  expect seated(other) == "Ana Di Ed Bo Cy"
  expect tab.is_visible("Nobody can join once the final has started.")
}

test "a new rating changes the chances, and an abandoned form changes nothing" {
  tab = open_five()
  tab.click("Select Ana")
  tab.click("Edit")
  tab.type("Name", "Oops")
  tab.click("Cancel")
  tab.click("Edit")
  expect tab.value("Name") == "Ana"
  tab.type("Rating", "1900")
  tab.click("Save")

  // Ana has to win twice at ten to one, which is 100 in 121.
  expect title_chances(tab) == "83% 2% 2% 6% 6%"
}

test "a player who withdraws leaves the bracket and the comparison" {
  tab = open_five()
  click_all(tab, ["Select Ana", "Select Di", "Withdraw"])
  expect seated(tab) == "Ana Ed Bo Cy" and shown(tab, ".bye") == ""
  expect shown(tab, "#meeting").starts_with("Choose two")
}

test "neither of the last two players can withdraw" {
  tab = open_tab("/")
  draw_list(tab, ["Ana", "Bo"])
  click_all(tab, ["Select Ana", "Withdraw"])
  expect tab.is_visible("A night needs at least two players.") and seated(tab) == "Ana Bo"
}

test "the largest night can be drawn from a hat, and takes nobody else" {
  set_time_limit(120s)
  tab = open_five(
    changes: List.filled_by(59, n => :add(Player { name: "P{n}", household: "H{n % 2}" }, []))
  )
  tab.click("Redraw")
  tab.click("Out of a hat")
  expect tab.is_visible("64 players · 4 tables · 6 rounds") and tab.is_visible("Nobody has a bye.")

  // Households of 30 and 29 have 435 and 406 pairs, of which five are listed.
  expect tab.is_visible("And 836 more, who can't meet any sooner than the first five.")
  tab.click("Add player")
  tab.type("Name", "One too many")
  tab.click("Save")
  expect tab.is_visible("A night has room for 64 players.")
}

test "the byes can go to the underdogs" {
  tab = open_tab("/")
  tab.click("Redraw")
  tab.click("By rating, with byes for the underdogs")
  expect shown(tab, ".bye") == "Bye for Chidi | Bye for Mateo | Bye for Bea"
}
