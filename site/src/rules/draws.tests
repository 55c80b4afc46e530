import ./samples { half_played_night, night_of, shape }

test "the top seeds get the byes, and are kept apart" {
  expect shape(night_of(2).tree) == "(0 1)"
  expect shape(night_of(5).tree) == "((0 (3 4)) (1 2))"
  expect shape(night_of(13).tree) == "(((0 (7 8)) ((3 12) (4 11))) ((1 (6 9)) (2 (5 10))))"
}

test "a ladder has one match in each round" {
  expect shape(draw(:ladder, [3, 2, 1, 0])) == "(3 (2 (1 0)))"
}

test "a night has from 2 to 64 players" {
  count = each(2..=64)
  expect night_of(count).players.size == count
  expect night_of(1) fails Refusal.too_few
  expect night_of(65) fails Refusal.too_many
}

// The usual seeding of a full bracket, from top to bottom, worked out a round at a time.
fn seeding_order(size: Int) -> List<Int> {
  var order: List<Int> = [0]
  while order.size < size {
    last = 2 * order.size - 1
    order = order.flat_map(seed => [seed, last - seed])
  }

  order
}

// A saved night is drawn again at each loading, so this can never change.
test "every size of night opens with the usual seeding, and with byes for its top seeds" {
  count = each(2..=64)
  (tree, order) = (night_of(count).tree, seeding_order(count))
  expect tree.players() == order.filter(seed => seed < count)
  expect (1 << tree.rounds()) == order.size
  for seed, seat in tree.seats() {
    expect tree.rounds() - seat.size == if seed < order.size - count { 1 } else { 0 }
  }
}

test "a latecomer plays someone who still has a bye, or else has the shortest road left" (
  picks: [u8; 6],
  seed: u16,
) {
  var night = half_played_night(picks, seed).0
  tree = copy night.tree
  if tree is not :match(_, _, :waiting, _) { return }

  // Those who are waiting for a match, or playing for a place in one.
  rivals = tree.places().filter(place => {
    tree.at(place) is not some(:match(_, _, :waiting, _))
      and tree.at(place[..place.size - 1]) is some(:match(_, _, :waiting, _))
  })

  with_byes =
    rivals.filter(place => tree.at(place) is some(:seat(_)) and place.size < tree.rounds())
  (chosen, choices) =
    (place_for_newcomer(night), if with_byes.is_empty() { rivals } else { with_byes })
  expect choices.has(chosen) and choices.all(place => place.size >= chosen.size)
  night.add(Player { name: "Late" }, chosen)
}

test "of several players who would do, a latecomer plays the lowest rated" {
  (five, four) = (night_of(5), night_of(4))
  expect five.tree.at(place_for_newcomer(five)) == Bracket.seat(2)
  expect four.tree.at(place_for_newcomer(four)) == Bracket.seat(3)
}
