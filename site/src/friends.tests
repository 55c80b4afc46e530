import json
import test_tabs { BrowserTab, css, open_tab }
import ./pages { click_all, draw_list, open_five, shown, sides }
import ./rules/journal { Change, Journal }
import ./rules/players { Player }
import ./rules/samples { pm }

with test_tabs

test "two players' meeting is described, and traced on the bracket" {
  tab = open_five()
  tab.click("Select Ana")
  tab.click("Select Ed")
  expect shown(tab, "#meeting")
    == "Semifinal, Match 2, at about 7:10 PM. The chance that both get there is 50%."
  expect tab.count(css("path.traced")) == 3 and shown(tab, ".junction .match-number") == "2"
  tab.type("First player", "Bo")
  expect shown(tab, "#meeting")
    == "Final, Match 4, at about 7:50 PM. The chance that both get there is 13%."
  tab.type("Second player", "Bo")
  expect tab.has_text(css("#meeting"), "two different") and tab.count(css("path.traced")) == 0
}

test "the suggested swaps leave every household in opposite halves" {
  tab = open_tab("/")
  expect shown(tab, ".housemates .link") == "Lucía & Mateo | Mina & Jun | Chidi & Ada"
  expect shown(tab, ".housemates .badge") == "Round 1 | Quarterfinal | Not until the final"
  expect shown(tab, ".remedy .note") == "→ Final | → Final"
  expect shown(tab, ".price") == ""
  tab.click("Swap Lucía and Sam")
  tab.click("Swap Jun and Priya")
  expect sides(tab, 1) == "Priya v Walt" and sides(tab, 3) == "Sam v Mateo"
  expect tab.count(css(".housemates .success")) == 3 and tab.count(css(".remedy")) == 0
}

test "no swap is offered into or out of a match that has started" {
  tab = open_five(changes: [
    :revise(0, Player { name: "Ana", household: "Lee" }),
    :revise(3, Player { name: "Di", household: "Lee" }),
    :rehearse,
    :start([:bottom], pm(6, 30)),
  ])
  expect shown(tab, ".remedy") == "No swap of players who haven't started would help."
}

test "housemates in the middle of their match are said to be playing, even in the final" {
  tab = open_five(
    changes: [(1, "Bo"), (3, "Di"), (4, "Ed")].map(((id, name)) => Change.revise(id, Player {
      name,
      household: "Lee",
    }))
  )
  click_all(tab, ["Rehearse", "Start 2 matches"])
  expect shown(tab, ".housemates:has(.remedy) > *")
    == "Di & Ed | Quarterfinal | Playing each other now."
  click_all(tab, ["Di wins match 1", "Di wins match 2", "Bo wins match 3"])
  expect shown(tab, ".remedy") == ""
  tab.click("Start match 4")
  expect shown(tab, ".remedy") == "Playing each other now."
}

test "a family that's already playing doesn't hide the swap for another" {
  // The Lees fill the top quarter, which makes six pairs. The Roys could meet in a semifinal.
  roster = List.filled_by(16, seed => Player {
    name: "P{seed}",
    household: match seed {
      0 | 15 | 7 | 8 => "Lee"
      1 | 2 => "Roy"
      else => ""
    },
  })

  playing = Journal {
    roster,
    changes: [
      :rehearse,
      :start([:top, :top, :top], pm(6, 30)),
      :start([:top, :top, :bottom], pm(6, 30)),
    ],
  }

  tab = open_tab("/")
  tab.store(:local, "night", json.encode(playing))
  expect shown(tab, ".remedy button") == "Swap P1 and P3"
  expect tab.count(css(".housemates")) == 6 and tab.is_visible(css(".note", showing: "And 1 more"))
  tab.click("Swap P1 and P3")
  expect tab.count(css(".housemates")) == 5 and shown(tab, ".remedy button") == ""
}

// All that's said of the swap that a pair is offered.
fn offer(tab: BrowserTab, pair: Str) -> Text {
  row = tab.texts(css(".housemates .link")).find(pair) else panic("the pair is listed")
  shown(tab, ".housemates:nth-child({row + 1}) .remedy > *")
}

test "a swap that brings other housemates closer says so" {
  tab = open_tab("/")
  draw_list(tab, ["Ana, 2000", "Bo, 1900", "Cy, 1800, Lee", "Di, 1700, Lee", "Ed, 1600, Lee"])
  expect offer(tab, "Di & Ed")
    == "Swap Di and Bo | → Final | Brings Di & Cy closer: Final → Semifinal"
}

test "a warning names the three pairs who could then meet soonest, and counts the rest" {
  tab = open_tab("/")
  draw_list(tab, [
    "Ana, 2000, Roy", "Bo, 1900, Roy", "Cy, 1800", "Di, 1700, Lee", "Ed, 1600, Lee", "Flo, 1500",
    "Gus, 1400, Lee", "Hal, 1300, Lee", "Ivy, 1200, Lee", "Jo, 1100, Lee",
  ])
  expect offer(tab, "Gus & Jo").split_text(" | ").list() == [
    "Swap Gus and Ana",
    "→ Final",
    "Brings Ana & Bo closer: Final → Quarterfinal",
    "Brings Gus & Hal closer: Final → Quarterfinal",
    "Brings Gus & Ivy closer: Final → Quarterfinal",
    "and 2 more",
  ]
}

test "thirty-letter names stay inside the households panel" {
  names = ["A", "B", "C", "D", "E"].map(initial => initial + "W".repeat(29))
  tab = open_tab("/")
  draw_list(tab, names.map(name => "{name}, 1500, {if name < "C" { "" } else { "Lee" }}"))
  expect tab.count(css(".remedy button")) == 1 and tab.count(css(".price")) == 1
  for width in [1440, 700, 360] {
    tab.resize(width, 900)
    expect not tab.overflows_horizontally(css(".panel:has(.housemates) ul"))
    expect not tab.overflows_horizontally(css("html"))
  }
}
