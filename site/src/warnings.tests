// What a suggested swap says that it will cost, beside what taking it does.
import json
import random
import test_tabs { BrowserTab, css, open_tab }
import ./app
import ./pages { saved_night }
import ./rules/journal { Journal }
import ./rules/night { Night }
import ./rules/odds
import ./rules/players { Player }
import ./rules/running
import ./rules/samples { survivors }
import ./words

with test_tabs

// Most players are in one of two households, and some nights are partly played.
fn crowded_night(seed: Int) -> Journal {
  var rng = random.new(seed)
  roster = List.filled_by(7 + rng.below(10), id => Player {
    name: "P{id}",
    household: ["Lee", "Lee", "Roy", ""][rng.below(4)],
  })

  var journal = Journal { roster, changes: [:set_tables(1), :rehearse] }
  for step in 0..rng.below(5) { journal.record(running.play_on(journal.replay(), step)) }
  journal
}

// The round where a pair could now meet, and the two ways to say that it's sooner than it was.
data Harm { round: Int, wordings: List<Text> }

fn harms(before: Night, after: Night) -> List<Harm> {
  (still_in, rounds) = (survivors(before.tree), before.tree.rounds())
  var found = List<Harm>()
  for index, one in still_in {
    for other in still_in[..index] {
      (first, second) = (before.player(one), before.player(other))
      if first.household == "" or first.household != second.household { continue }
      [was, round] = [copy before, copy after].filter_map(night => {
        odds.meeting(night, one, other).map(it => rounds - it.place.size)
      }) else panic("any two players have a match where they could meet")

      if round >= was { continue }
      change = "{words.round_name(was, rounds)} → {words.round_name(round, rounds)}"
      names = ["{first.name} & {second.name}", "{second.name} & {first.name}"]
      found.push(Harm { round, wordings: names.map(it => "Brings {it} closer: {change}") })
    }
  }

  found
}

// Takes each swap that's on offer, and returns how many pairs it brought closer.
fn check_offers(tab: BrowserTab) -> List<Int> {
  before = saved_night(tab)
  var counts = List<Int>()
  for row in 1..=tab.count(css(".housemates")) {
    remedy = ".housemates:nth-child({row}) .remedy"
    if tab.count(css("{remedy} button")) == 0 { continue }
    said = tab.texts(css("{remedy} .price"))
    tab.click(css("{remedy} button"))
    var left = harms(before, saved_night(tab))
    counts.push(left.size)
    tab.click("Undo")

    expect said.size == min(left.size, 4)
    for line in said[..min(said.size, 3)] {
      index = left.find_where(it => it.wordings.has(line)) else panic("untrue: {line}")
      named = left.remove(index)
      expect left.all(it => it.round >= named.round)
    }

    if not left.is_empty() { expect said[3] == "and {left.size} more" }
  }

  counts
}

test "a swap's warning names those whom it brings closest, and counts the rest" {
  set_time_limit(120s)
  tab = open_tab("/")
  var counts = Set<Int>()
  for seed in 0..20 {
    tab.store(:local, "night", json.encode(crowded_night(seed)))
    for count in check_offers(tab) { counts.add(count) }
  }

  // The nights have harmless swaps, and some on each side of the limit of three names.
  expect [0, 1, 2, 3, 4].all(count => counts.has(count))
}
