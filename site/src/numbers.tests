// Players are called by a match's number, and report by it.
import test_tabs { BrowserTab, css, open_tab }
import ./app
import ./pages { click_all, shown, sides }

with test_tabs

fn add_player(tab: BrowserTab, name: Str) {
  tab.click("Add player")
  tab.type("Name", name)
  tab.click("Save")
}

fn numbers(tab: BrowserTab) -> Text { tab.texts(css(".match-number")).join(" ") }

// The sample's night, which Zed joins while match 5 is being played.
fn open_with_latecomer() -> BrowserTab {
  tab = open_tab("/")
  click_all(tab, ["Start the night", "Start match 5"])
  add_player(tab, "Zed")
  tab
}

test "a latecomer's match takes a new number, and the others keep theirs" {
  tab = open_with_latecomer()
  expect sides(tab, 5) == "Sam v Bea" and shown(tab, ".match.playing .match-number") == "5"
  expect shown(tab, ".slot.playing :is(b, span)") == "5 | Sam v Bea"
  expect sides(tab, 13) == "Ada v Zed" and sides(tab, 9) == "Winner of 13 v Winner of 5"
  expect sides(tab, 12) == "Winner of 10 v Winner of 11"
}

test "a withdrawal's number isn't used again, until the night goes back to planning" {
  tab = open_with_latecomer()
  click_all(tab, ["Select Walt", "Withdraw", "Select Zed", "Withdraw"])
  expect numbers(tab) == "2 3 4 5 6 7 8 9 10 11 12"
  expect sides(tab, 6) == "Mina v Jun" and sides(tab, 9) == "Ada v Winner of 5"
  add_player(tab, "Yan")
  for _ in 0..2 {
    expect numbers(tab) == "14 2 3 4 5 6 7 8 9 10 11 12"
    expect sides(tab, 14) == "Jun v Yan" and sides(tab, 6) == "Mina v Winner of 14"
    expect sides(tab, 9) == "Ada v Winner of 5"
    tab.reload()
  }

  click_all(tab, ["Back to planning", "Clear results"])
  expect numbers(tab) == "1 2 3 4 5 6 7 8 9 10 11 12" and sides(tab, 1) == "Jun v Yan"
}

test "a swap takes its numbers along, a bye makes a new one, and Undo puts them back" {
  tab = open_tab("/")
  click_all(tab, ["Rehearse", "Select Match 1", "Move", "Swap with Match 5"])
  expect sides(tab, 1) == "Jun v Walt" and sides(tab, 5) == "Sam v Bea"
  expect sides(tab, 6) == "Mina v Winner of 5" and sides(tab, 9) == "Ada v Winner of 1"
  click_all(tab, ["Select Chidi", "Give a bye"])
  expect sides(tab, 2) == "" and sides(tab, 7) == "Theo v Winner of 3"
  expect sides(tab, 13) == "Winner of 7 v Chidi" and sides(tab, 10) == "Winner of 6 v Winner of 13"
  tab.click("Undo")
  expect sides(tab, 2) == "Theo v Chidi" and numbers(tab) == "5 2 3 4 1 6 7 8 9 10 11 12"
}

test "a redraw during the night numbers everything afresh" {
  tab = open_tab("/")
  click_all(tab, ["Start the night", "Select Chidi", "Give a bye", "Redraw", "Out of a hat"])
  expect numbers(tab) == "1 2 3 4 5 6 7 8 9 10 11 12"
  add_player(tab, "Zed")
  expect sides(tab, 13).ends_with(" v Zed")
}
