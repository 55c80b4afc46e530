// Keep households apart: who's listed, the swaps on offer, and what each says that it will cost.
import json
import random
import test_tabs { BrowserTab, css, open_tab }
import ./app
import ./pages { click_all, draw_list, open_five, saved_night, shown, sides }
import ./rules/journal { Change, Journal }
import ./rules/night { Night }
import ./rules/odds
import ./rules/players { Player }
import ./rules/running
import ./rules/samples { pm, survivors }
import ./words

with test_tabs

test "the suggested swaps leave every household in opposite halves" {
  tab = open_tab("/")
  expect shown(tab, ".housemates .link") == "Lucía & Mateo | Mina & Jun | Chidi & Ada"
  expect shown(tab, ".housemates .badge") == "Round 1 | Quarterfinal | Not until the final"
  expect shown(tab, ".remedy .note") == "→ Final | → Final"
  expect shown(tab, ".price") == ""
  tab.click("Swap Lucía and Sam")
  tab.click("Swap Jun and Priya")
  expect sides(tab, 1) == "Priya v Walt" and sides(tab, 3) == "Sam v Mateo"
  expect tab.count(css(".housemates .success")) == 3 and tab.count(css(".remedy")) == 0
}

test "no swap is offered into or out of a match that has started" {
  tab = open_five(changes: [
    :revise(0, Player { name: "Ana", household: "Lee" }),
    :revise(3, Player { name: "Di", household: "Lee" }),
    :rehearse,
    :start([:bottom], pm(6, 30)),
  ])
  expect shown(tab, ".remedy") == "No swap of players who haven't started would help."
}

test "housemates in the middle of their match are said to be playing, even in the final" {
  tab = open_five(
    changes: [(1, "Bo"), (3, "Di"), (4, "Ed")].map(((id, name)) => Change.revise(id, Player {
      name,
      household: "Lee",
    }))
  )
  click_all(tab, ["Rehearse", "Start 2 matches"])
  expect shown(tab, ".housemates:has(.remedy) > *")
    == "Di & Ed | Quarterfinal | Playing each other now."
  click_all(tab, ["Di wins match 1", "Di wins match 2", "Bo wins match 3"])
  expect shown(tab, ".remedy") == ""
  tab.click("Start match 4")
  expect shown(tab, ".remedy") == "Playing each other now."
}

test "a family that's already playing doesn't hide the swap for another" {
  // The Lees fill the top quarter, which makes six pairs. The Roys could meet in a semifinal.
  roster = List.filled_by(16, seed => Player {
    name: "P{seed}",
    household: match seed {
      0 | 15 | 7 | 8 => "Lee"
      1 | 2 => "Roy"
      else => ""
    },
  })

  playing = Journal {
    roster,
    changes: [
      :rehearse,
      :start([:top, :top, :top], pm(6, 30)),
      :start([:top, :top, :bottom], pm(6, 30)),
    ],
  }

  tab = open_tab("/")
  tab.store(:local, "night", json.encode(playing))
  expect shown(tab, ".remedy button") == "Swap P1 and P3"
  expect tab.count(css(".housemates")) == 6 and tab.is_visible(css(".note", showing: "And 1 more"))
  tab.click("Swap P1 and P3")
  expect tab.count(css(".housemates")) == 5 and shown(tab, ".remedy button") == ""
}

test "an extra space, or a no-break one, doesn't hide housemates" {
  tab = open_tab("/")
  draw_list(tab, ["Ana, 1500, Van Dyke", "Di, 1500, Van{each("  ", "\u{a0}")}Dyke", "Bo", "Cy"])
  expect shown(tab, ".housemates :is(.link, .badge)") == "Ana & Di | Not until the final"
}

test "a dash is a household, and a curly apostrophe makes a different one" {
  tab = open_tab("/")
  draw_list(tab, ["Ana, 1500, -", "Bo, 1500, -", "Cy, 1500, O'Neil", "Di, 1500, O’Neil"])
  expect shown(tab, ".housemates .link") == "Ana & Bo"
}

// All that's said of the swap that a pair is offered.
fn offer(tab: BrowserTab, pair: Str) -> Text {
  row = tab.texts(css(".housemates .link")).find(pair) else panic("the pair is listed")
  shown(tab, ".housemates:nth-child({row + 1}) .remedy > *")
}

test "a swap that brings other housemates closer says so" {
  tab = open_tab("/")
  draw_list(tab, ["Ana, 2000", "Bo, 1900", "Cy, 1800, Lee", "Di, 1700, Lee", "Ed, 1600, Lee"])
  expect offer(tab, "Di & Ed")
    == "Swap Di and Bo | → Final | Brings Di & Cy closer: Final → Semifinal"
}

test "a warning names the three pairs who could then meet soonest, and counts the rest" {
  tab = open_tab("/")
  draw_list(tab, [
    "Ana, 2000, Roy", "Bo, 1900, Roy", "Cy, 1800", "Di, 1700, Lee", "Ed, 1600, Lee", "Flo, 1500",
    "Gus, 1400, Lee", "Hal, 1300, Lee", "Ivy, 1200, Lee", "Jo, 1100, Lee",
  ])
  expect offer(tab, "Gus & Jo").split_text(" | ").list() == [
    "Swap Gus and Ana",
    "→ Final",
    "Brings Ana & Bo closer: Final → Quarterfinal",
    "Brings Gus & Hal closer: Final → Quarterfinal",
    "Brings Gus & Ivy closer: Final → Quarterfinal",
    "and 2 more",
  ]
}

test "thirty-letter names stay inside the households panel" {
  names = ["A", "B", "C", "D", "E"].map(initial => initial + "W".repeat(29))
  tab = open_tab("/")
  draw_list(tab, names.map(name => "{name}, 1500, {if name < "C" { "" } else { "Lee" }}"))
  expect tab.count(css(".remedy button")) == 1 and tab.count(css(".price")) == 1
  for width in [1440, 700, 360] {
    tab.resize(width, 900)
    expect not tab.overflows_horizontally(css(".panel:has(.housemates) ul"))
    expect not tab.overflows_horizontally(css("html"))
  }
}

// Most players are in one of two households, and some nights are partly played.
fn crowded_night(seed: Int) -> Journal {
  var rng = random.new(seed)
  roster = List.filled_by(7 + rng.below(10), id => Player {
    name: "P{id}",
    household: ["Lee", "Lee", "Roy", ""][rng.below(4)],
  })

  var journal = Journal { roster, changes: [:set_tables(1), :rehearse] }
  for step in 0..rng.below(5) { journal.record(running.play_on(journal.replay(), step)) }
  journal
}

// The round where a pair could now meet, and the two ways to say that it's sooner than it was.
data Harm { round: Int, wordings: List<Text> }

fn harms(before: Night, after: Night) -> List<Harm> {
  (still_in, rounds) = (survivors(before.tree), before.tree.rounds())
  var found = List<Harm>()
  for index, one in still_in {
    for other in still_in[..index] {
      (first, second) = (before.player(one), before.player(other))
      if first.household == "" or first.household != second.household { continue }
      [was, round] = [copy before, copy after].filter_map(night => {
        odds.meeting(night, one, other).map(it => rounds - it.place.size)
      }) else panic("any two players have a match where they could meet")

      if round >= was { continue }
      change = "{words.round_name(was, rounds)} → {words.round_name(round, rounds)}"
      names = ["{first.name} & {second.name}", "{second.name} & {first.name}"]
      found.push(Harm { round, wordings: names.map(it => "Brings {it} closer: {change}") })
    }
  }

  found
}

// Takes each swap that's on offer, and returns how many pairs it brought closer.
fn check_offers(tab: BrowserTab) -> List<Int> {
  before = saved_night(tab)
  var counts = List<Int>()
  for row in 1..=tab.count(css(".housemates")) {
    remedy = ".housemates:nth-child({row}) .remedy"
    if tab.count(css("{remedy} button")) == 0 { continue }
    said = tab.texts(css("{remedy} .price"))
    tab.click(css("{remedy} button"))
    var left = harms(before, saved_night(tab))
    counts.push(left.size)
    tab.click("Undo")

    expect said.size == min(left.size, 4)
    for line in said[..min(said.size, 3)] {
      index = left.find_where(it => it.wordings.has(line)) else panic("untrue: {line}")
      named = left.remove(index)
      expect left.all(it => it.round >= named.round)
    }

    if not left.is_empty() { expect said[3] == "and {left.size} more" }
  }

  counts
}

test "a swap's warning names those whom it brings closest, and counts the rest" {
  set_time_limit(120s)
  tab = open_tab("/")
  var counts = Set<Int>()
  for seed in 0..20 {
    tab.store(:local, "night", json.encode(crowded_night(seed)))
    for count in check_offers(tab) { counts.add(count) }
  }

  // The nights have harmless swaps, and some on each side of the limit of three names.
  expect [0, 1, 2, 3, 4].all(count => counts.has(count))
}
