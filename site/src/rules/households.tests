import ./players { Player }
import ./samples { grown_night, night_of }

// The shape is (((0 7) (3 4)) ((1 6) (2 5))).
fn eight_with(homes: [(PlayerId, Str)]) -> Night {
  var night = night_of(8)
  for (id, household) in homes { night.revise(id, Player { ..night.player(id), household }) }
  night
}

fn first_advice(night: Night) -> (PlayerId, PlayerId)? {
  swap = try suggest(night, pairs(night)[0])
  (try (try night.tree.at(swap.one)).winner(), try (try night.tree.at(swap.other)).winner())
}

test "households match whatever their case, and blank ones never do" {
  night = eight_with([(0, "Lee"), (1, "LEE"), (3, "Roy"), (4, "roy"), (5, " "), (6, " ")])
  expect pairs(night).map(it => (it.one, it.other, it.place.size)) == [(3, 4, 2), (0, 1, 0)]
}

test "housemates are sent to opposite halves, by the swap of nearest ratings" {
  expect first_advice(eight_with([(0, "Lee"), (7, "Lee")])) == (0, 1)
  expect first_advice(eight_with([(0, "Lee"), (1, "Lee")])) is none
}

test "a swap that would bring another household together is passed over" {
  expect first_advice(eight_with([(0, "Lee"), (7, "Lee"), (1, "Roy"), (3, "Roy")])) == (7, 6)
}

test "advice goes round the matches that have started" {
  var night = eight_with([(0, "Lee"), (7, "Lee")])
  night.start([:bottom, :top], 0)
  expect first_advice(night) == (0, 2)
  night.start([:top, :top], 0)
  expect first_advice(night) is none
  night.decide([:top, :top], :top, 30)
  expect pairs(night).is_empty()
}

test "each swap puts its pair's meeting off, and taking them all comes to an end" (picks: [u8; 8]) {
  var night = grown_night(picks)
  for _ in 0..100 {
    pair = pairs(night).first_where(it => suggest(night, it) is not none) else return
    swap = suggest(night, pair) else panic("it was just found")
    night.swap(swap.one, swap.other)
    expect odds.meeting(night, pair.one, pair.other) is some(later)
      and later.place.size < pair.place.size
  }

  panic("the advice never ran out")
}
