// Players are called by a match's number, and report by it.
import test_tabs { BrowserTab, open_tab }
import ./app
import ./pages { shown, sides }

with test_tabs

fn add_player(tab: BrowserTab, name: Str) {
  tab.click("Add player")
  tab.type("Name", name)
  tab.click("Save")
}

// The sample's night, which Zed joins while match 5 is being played.
fn open_with_latecomer() -> BrowserTab {
  tab = open_tab("/")
  for step in ["Start the night", "Start match 5"] { tab.click(step) }

  add_player(tab, "Zed")
  tab
}

test "a latecomer's match takes a new number, and the others keep theirs" {
  tab = open_with_latecomer()
  expect sides(tab, 5) == "Sam v Bea" and shown(tab, ".match.playing .match-number") == "5"
  expect shown(tab, ".slot.playing :is(b, span)") == "5 | Sam v Bea"
  expect sides(tab, 13) == "Ada v Zed" and sides(tab, 9) == "Winner of 13 v Winner of 5"
  expect sides(tab, 12) == "Winner of 10 v Winner of 11"
}
