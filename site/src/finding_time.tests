// The offers for a night that's likely to run late.
import test_tabs { BrowserTab, css, open_tab, wait }
import ./app
import ./pages { begin_now, click_all, decide_all, enter, open_five, set_exactly, shown, times }

with test_tabs

fn offered(tab: BrowserTab) -> Text { shown(tab, ".offer > *") }

fn certain(offer: Str, finish: Str) -> Text { "{offer} | Likely finish {finish} PM · 100% in time" }

fn lengths(tab: BrowserTab) -> List<Text> {
  ["Match minutes", "Semifinal minutes", "Final minutes"].map(field => tab.value(field))
}

test "one click takes an offer, and one Undo takes it back" {
  tab = open_tab("/")
  set_exactly(tab, [])
  expect not tab.is_visible("Find time")
  set_exactly(tab, [("Break minutes", "10"), ("Final minutes", "45"), ("Shop closes", "22:20")])
  expect shown(tab, "#finish") == "10:25 PM" and offered(tab) == ""
  tab.click("Find time")
  expect offered(tab)
    == [
      certain("Add 1 table", "9:45"),
      certain("Cut breaks to 5 min", "10:10"),
      certain("Take 5 min off each match", "10:00"),
    ].join(" | ")

  tab.click("Take 5 min off each match")
  expect lengths(tab) == ["35", "", "40"] and offered(tab) == "" and not tab.is_visible("Find time")
  tab.click("Undo")
  expect lengths(tab) == ["40", "", "45"] and offered(tab) == "" and tab.is_visible("Find time")
}

test "the offers follow the settings, until no single change is enough" {
  tab = open_tab("/")
  set_exactly(tab, [("Break minutes", "10"), ("Semifinal minutes", "50"), ("Final minutes", "60")])
  enter(tab, "Shop closes", "20:20")
  tab.click("Find time")
  expect offered(tab) == certain("Take 30 min off each match", "8:20")
  enter(tab, "Shop closes", "20:15")
  expect offered(tab) == "" and tab.is_visible("No single change is enough.")
  tab.click("Hide offers")
  expect not tab.is_visible("No single change is enough.") and tab.is_focused("Find time")
}

test "an offer counts on no time from a match that has started, and takes none" {
  tab = open_five()
  set_exactly(tab, [("Shop closes", "20:15")])
  tab.click("Find time")
  expect shown(tab, "#finish") == "8:30 PM"
  expect offered(tab) == certain("Take 5 min off each match", "8:15")
  click_all(tab, ["Rehearse", "Start 2 matches", "+10 min"])
  expect offered(tab) == certain("Take 10 min off each match", "8:10")
  tab.click("Take 10 min off each match")
  expect times(tab, [1, 3, 2, 4]) == "6:30–7:10 6:30–7:10 7:10–7:40 7:40–8:10"
}

test "the offers follow a real night's clock, and go once there's a champion" {
  tab = open_five(changes: [begin_now()])
  set_exactly(tab, [("Shop closes", "20:15")])
  tab.click("Find time")
  expect offered(tab) == certain("Take 5 min off each match", "8:15")
  wait(1m)
  expect offered(tab) == certain("Take 10 min off each match", "8:01")

  enter(tab, "Shop closes", "18:30")
  decide_all(tab, 4)
  expect shown(tab, "#margin") == "1 min past closing" and not tab.is_visible("Find time")
}

test "when lengths vary, taking any offer gives just the figures that it showed" {
  tab = open_tab("/")
  expect shown(tab, "#in-time") == "92% in time" and not tab.is_visible("Find time")
  enter(tab, "Break minutes", "8")
  for row in 1..=3 {
    tab.click("Find time")
    promised = shown(tab, ".offer:nth-child({row}) .note")
    tab.click(css(".offer:nth-child({row}) button"))
    expect promised == "Likely finish {shown(tab, "#finish")} · {shown(tab, "#in-time")}"
    expect not tab.is_visible("Find time")
    tab.click("Undo")
  }
}
