import ./bracket { Bracket }
import ./players { Player }
import ./samples { grown_night, half_played_night, night_of, survivors }

// The shape is (((0 7) (3 4)) ((1 6) (2 5))).
fn eight_with(homes: [(PlayerId, Str)]) -> Night {
  var night = night_of(8)
  for (id, household) in homes { night.revise(id, Player { ..night.player(id), household }) }
  night
}

fn first_advice(night: Night) -> (PlayerId, PlayerId)? {
  swap = try suggest(night, pairs(night)[0])
  (try (try night.tree.at(swap.one)).winner(), try (try night.tree.at(swap.other)).winner())
}

test "households match whatever their case, and blank ones never do" {
  night = eight_with([(0, "Lee"), (1, "LEE"), (3, "Roy"), (4, "roy"), (5, " "), (6, " ")])
  expect pairs(night).map(it => (it.one, it.other, it.place.size)) == [(3, 4, 2), (0, 1, 0)]
}

test "housemates are sent to opposite halves, by the swap of nearest ratings" {
  expect first_advice(eight_with([(0, "Lee"), (7, "Lee")])) == (0, 1)
  expect first_advice(eight_with([(0, "Lee"), (1, "Lee")])) is none
}

test "a swap that would bring another household together is passed over" {
  expect first_advice(eight_with([(0, "Lee"), (7, "Lee"), (1, "Roy"), (3, "Roy")])) == (7, 6)
}

test "advice goes round the matches that have started" {
  var night = eight_with([(0, "Lee"), (7, "Lee")])
  night.start([:bottom, :top], 0, 40)
  expect first_advice(night) == (0, 2)
  night.start([:top, :top], 0, 40)
  expect first_advice(night) is none
  night.decide([:top, :top], :top, 30)
  expect pairs(night).is_empty()
}

fn take_all_advice(edit night: Night) {
  for _ in 0..100 {
    pair = pairs(night).first_where(it => suggest(night, it) is not none) else return
    swap = suggest(night, pair) else panic("it was just found")
    night.swap(swap.one, swap.other)
    expect odds.meeting(night, pair.one, pair.other) is some(later)
      and later.place.size < pair.place.size
  }

  panic("the advice never ran out")
}

test "each swap puts its pair's meeting off, and taking them all comes to an end" (
  picks: [u8; 8],
  seed: u16,
) {
  var fresh = grown_night(picks), half_played = half_played_night(picks, seed).0
  take_all_advice(edit fresh)
  take_all_advice(edit half_played)
}

// Each pair of housemates who are still in, and how many rounds before the final they could meet.
fn clashes(night: Night, section: Bracket, depth: Int) -> List<(PlayerId, PlayerId, Int)> {
  :match(top, bottom, ..) = section else return []
  still_in = survivors(night.tree)
  var found = clashes(night, top, depth + 1) + clashes(night, bottom, depth + 1)
  for one in top.players().filter(id => still_in.has(id)) {
    for other in bottom.players().filter(id => still_in.has(id)) {
      home = night.player(one).household
      if home != "" and home == night.player(other).household { found.push((one, other, depth)) }
    }
  }

  found
}

// How soon the pair could meet, and then how many pairs could in each round. Less is better.
fn score(night: Night, pair: Housemates) -> (Int, List<Int>) {
  (found, rounds) = (clashes(night, night.tree, 0), night.tree.rounds())
  own = found.first_where(it => [it.0, it.1].sorted() == [pair.one, pair.other].sorted())
  (
    own?.2 else panic("they're housemates"),
    List.filled_by(rounds, round => found.count(it => it.2 == rounds - 1 - round)),
  )
}

fn score_after(take night: Night, pair: Housemates, swap: Swap) -> (Int, List<Int>)? {
  night.swap(swap.one, swap.other) catch _ { return none }
  score(night, pair)
}

test "a swap's setbacks are the pairs who could meet earlier once it's made" (
  picks: [u8; 7],
  seed: u16,
) {
  night = half_played_night(picks, seed).0
  seats = night.tree.seats().values()
  before = Map.of(clashes(night, night.tree, 0), it => ([it.0, it.1].sorted(), it.2))
  for index, one in seats {
    for other in seats[..index] {
      var swapped = copy night
      swapped.swap(one, other) catch _ { continue }
      expected = clashes(swapped, swapped.tree, 0).filter_map(((first, second, depth)) => {
        pair = [first, second].sorted()
        was = before.get(pair) else panic("a swap changes no household")
        if depth > was { (pair, was, depth) } else { none }
      })

      found = setbacks(night, Swap { one, other })
        .map(it => ([it.mover, it.housemate].sorted(), it.now.size, it.after.size))
      expect found.sorted() == expected.sorted()
    }
  }
}

test "the advice is the best that's found by trying every swap" (picks: [u8; 7], seed: u16) {
  for night in [grown_night(picks), half_played_night(picks, seed).0] {
    (listed, seats) = (pairs(night), night.tree.seats())
    expect listed.map(it => (it.one, it.other, it.place.size)).sorted()
      == clashes(night, night.tree, 0).sorted()
    expect listed.map(it => -it.place.size).is_sorted()
    for pair in listed[..min(listed.size, 5)] {
      before = score(night, pair)
      tried = [pair.one, pair.other].filter_map(id => seats.get(id)).flat_map(one => {
        seats.values().filter_map(other => score_after(copy night, pair, Swap { one, other }))
      })

      best = tried.filter(after => after.0 < before.0 and after.1 < before.1).min()
      match suggest(night, pair) {
        some(swap) => expect best is not none and score_after(copy night, pair, swap) == best
        none => expect best is none
      }
    }
  }
}
