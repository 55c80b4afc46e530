// One night that's open in several tabs.
import test_tabs { BrowserTab, open_tab }
import ./app
import ./pages { click_all, enter, open_five, save_of_five, saved_night, seated, shown, sides }
import ./rules/journal { Change }
import ./rules/players { Player }
import ./rules/samples { pm }

with test_tabs

// A tab that the browser has frozen doesn't hear what's saved meanwhile.
fn miss_a_save(tab: BrowserTab, changes: List<Change>) {
  tab.hide()
  tab.store(:local, "night", save_of_five(changes), is_heard: false)
  tab.show()
}

test "Undo in a tab that was frozen doesn't erase the results since" {
  tab = open_five(changes: [:rehearse])
  tab.click("Di wins match 1")
  miss_a_save(tab, [
    :rehearse,
    :decide([:top, :bottom], :top, pm(6, 30)),
    :decide([:bottom], :top, pm(6, 30)),
  ])
  tab.click("Undo")
  expect shown(tab, ".beaten") == "Ed | Cy"
}

test "a click in a tab that was frozen doesn't give the win to someone else" {
  tab = open_five(changes: [:rehearse])
  miss_a_save(tab, [:rehearse, :swap([:top, :top], [:top, :bottom, :top])])
  tab.click("Di wins match 1")
  expect sides(tab, 1) == "Ana v Ed" and sides(tab, 2) == "Di v Winner of 1"
}

// Every way of saving: a change, a change from a form, Undo, Redo and a new night.
const ways_to_save: List<List<Text>> = [
  ["Start match 3"],
  ["Bo wins match 3"],
  ["Play on"],
  ["End rehearsal"],
  ["Select Bo", "Withdraw"],
  ["Select Bo", "Give a bye"],
  ["Select Bo", "Edit", "Save"],
  ["Undo"],
  ["Redo"],
  ["New night", "Use the sample"],
]

test "a tab saves only over the night that it shows, and otherwise catches up and says so" {
  set_time_limit(120s)
  (steps, is_behind) = (ways_to_save[each(0..ways_to_save.size)], each(false, true))
  tab = open_five()
  click_all(tab, ["Rehearse", "+10 min", "Undo"])
  if is_behind {
    miss_a_save(tab, [:rehearse, :decide([:top, :bottom], :top, pm(6, 30))])
  }

  before = tab.stored(:local, "night")
  click_all(tab, steps)
  expect (tab.stored(:local, "night") == before) == is_behind
  expect tab.is_visible("Another tab has changed the night, so check it and try again.")
    == is_behind
  if is_behind {
    expect shown(tab, ".beaten") == "Ed" and tab.is_disabled("Undo") and tab.is_disabled("Redo")
  }
}

test "changes that couldn't be saved aren't taken for another tab's" {
  tab = open_five(changes: [:rehearse])
  tab.set_storage_full(true)
  click_all(tab, ["Di wins match 1", "Cy wins match 3", "Undo", "Bo wins match 3"])
  tab.set_storage_full(false)
  tab.click("Di wins match 2")
  tab.reload()
  expect shown(tab, ".beaten") == "Ed | Ana | Cy"
}

test "a save that can't be read isn't taken for another tab's, and is set aside" {
  tab = open_five()
  tab.store(:local, "night", "damaged")
  tab.click("Rehearse")
  tab.reload()
  expect tab.is_visible("End rehearsal") and tab.stored(:local, "night.unread") == "damaged"
}

test "a form that's open on one player doesn't overwrite another" {
  (tab, other) = (open_five(), open_tab("/"))
  tab.click("Select Ana")
  tab.click("Edit")
  other.click("New night")
  other.type("Players", "Jo\nKit\nLu")
  other.click("Draw the bracket")
  tab.press_in("Name", "enter")
  expect seated(other) == "Jo Kit Lu"
}

test "a form changes only what was typed in it, whatever another tab does meanwhile" {
  ana = Player { name: "Ana" }
  meanwhile: Change = each(
    :revise(0, Player { ..ana, name: "Jo" }),
    :revise(0, Player { ..ana, rating: 1900 }),
    :revise(0, Player { ..ana, household: "Roy" }),
    :withdraw([:top, :top]),
    :revise(1, Player { name: "Jo" }),
    :swap([:top, :top], [:bottom, :top]),
    :rehearse,
  )
  tab = open_five()
  click_all(tab, ["Select Ana", "Edit"])
  tab.type("Household", "Lee")
  tab.store(:local, "night", save_of_five([meanwhile]))
  var expected = copy saved_night(tab).players
  is_as_opened = expected.get(0) == ana
  if is_as_opened { expected[0] = Player { ..ana, household: "Lee" } }
  tab.press_in("Household", "enter")
  expect saved_night(tab).players == expected
  expect tab.is_visible("Another tab has changed this player, so cancel and look again.")
    != is_as_opened
}

test "Undo doesn't erase another tab's work" {
  (tab, other) = (open_five(), open_tab("/"))
  enter(tab, "Tables", "2")
  enter(other, "Match minutes", "25")
  expect tab.value("Match minutes") == "25" and other.value("Tables") == "2"
  expect tab.is_disabled("Undo")
}
