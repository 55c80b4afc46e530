// One night that's open in several tabs.
import test_tabs { BrowserTab }
import ./app
import ./pages { open_five, save_of_five, shown, sides }
import ./rules/journal { Change }

with test_tabs

// A tab that the browser has frozen doesn't hear what's saved meanwhile.
fn miss_a_save(tab: BrowserTab, changes: List<Change>) {
  tab.hide()
  tab.store(:local, "night", save_of_five(changes), is_heard: false)
  tab.show()
}

test "Undo in a tab that was frozen doesn't erase the results since" {
  tab = open_five(changes: [:rehearse])
  tab.click("Di wins match 1")
  miss_a_save(tab, [
    :rehearse,
    :decide([:top, :bottom], :top, 1110),
    :decide([:bottom], :top, 1110),
  ])
  tab.click("Undo")
  expect shown(tab, ".beaten") == "Ed | Cy"
}

test "a click in a tab that was frozen doesn't give the win to someone else" {
  tab = open_five(changes: [:rehearse])
  miss_a_save(tab, [:rehearse, :swap([:top, :top], [:top, :bottom, :top])])
  tab.click("Di wins match 1")
  expect sides(tab, 1) == "Ana v Ed" and sides(tab, 2) == "Di v Winner of 1"
}
