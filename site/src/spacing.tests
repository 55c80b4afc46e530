// Names and households that differ only in their spaces.
import test_tabs { css, open_tab }
import ./app
import ./pages { click_all, draw_list, seated, shown }

with test_tabs

test "an extra space doesn't let a name in twice, by a list, Add player or Edit" {
  tab = open_tab("/")
  draw_list(tab, ["Ana Lee", "Ana  Lee", "Bo"])
  expect tab.is_visible("Line 2 repeats the name Ana Lee.")
  tab.click("Cancel")
  draw_list(tab, ["Ana Lee", "AnaLee", "Bo"])
  for steps in [["Add player"].list(), ["Select Bo", "Edit"].list()] {
    click_all(tab, steps)
    tab.type("Name", "Ana  Lee")
    expect tab.is_visible("Someone already has that name.") and tab.is_disabled("Save")
    tab.click("Cancel")
  }

  expect seated(tab) == "Ana Lee AnaLee Bo"
}

test "an extra space, or a no-break one, doesn't hide housemates" {
  tab = open_tab("/")
  draw_list(tab, ["Ana, 1500, Van Dyke", "Di, 1500, Van{each("  ", "\u{a0}")}Dyke", "Bo", "Cy"])
  expect shown(tab, ".housemates :is(.link, .badge)") == "Ana & Di | Not until the final"
}

// The page once saved this, so leave the text alone. 1110 is 6:30 PM.
const both_anas = `
  {"roster":[
    {"name":"Ana Lee","rating":1500,"household":""},
    {"name":"Ana  Lee","rating":1500,"household":""},
    {"name":"Bo","rating":1500,"household":""}
  ],"changes":["rehearse",{"decide":[["bottom"],"top",1110]}]}
  `

test "a night that was saved with both Anas loads, and can be played to its end" {
  tab = open_tab("/")
  tab.store(:local, "night", both_anas)
  tab.reload()
  expect tab.count(css(".alert")) == 0
  expect seated(tab) == "Ana Lee Ana Lee Bo" and shown(tab, ".beaten") == "Bo"
  for _ in 0..2 { tab.click("Play on") }

  expect shown(tab, ".champion") == "Ana Lee wins the night"
}

test "either of those Anas can be given a new rating" {
  tab = open_tab("/")
  tab.store(:local, "night", both_anas)
  tab.click(css(".seat.movable .grip"))
  tab.click("Edit")
  tab.type("Rating", "1900")
  tab.click("Save")
  expect shown(tab, ".seat small") == "1900 | 1500 | 1500"
}
