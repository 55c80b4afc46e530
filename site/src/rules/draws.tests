import ./samples { night_of, shape }

test "the top seeds get the byes, and are kept apart" {
  expect shape(night_of(2).tree) == "(0 1)"
  expect shape(night_of(5).tree) == "((0 (3 4)) (1 2))"
  expect shape(night_of(13).tree) == "(((0 (7 8)) ((3 12) (4 11))) ((1 (6 9)) (2 (5 10))))"
}

test "a ladder has one match in each round" {
  expect shape(draw(:ladder, [3, 2, 1, 0])) == "(3 (2 (1 0)))"
}

test "a night has from 2 to 64 players" {
  count = each(2..=64)
  expect night_of(count).players.size == count
  expect night_of(1) fails Refusal.too_few
  expect night_of(65) fails Refusal.too_many
}

// The usual seeding of a full bracket, from top to bottom, worked out a round at a time.
fn seeding_order(size: Int) -> List<Int> {
  var order: List<Int> = [0]
  while order.size < size {
    last = 2 * order.size - 1
    order = order.flat_map(seed => [seed, last - seed])
  }

  order
}

// A saved night is drawn again at each loading, so this can never change.
test "every size of night opens with the usual seeding, and with byes for its top seeds" {
  count = each(2..=64)
  (tree, order) = (night_of(count).tree, seeding_order(count))
  expect tree.players() == order.filter(seed => seed < count)
  expect (1 << tree.rounds()) == order.size
  for seed, seat in tree.seats() {
    expect tree.rounds() - seat.size == if seed < order.size - count { 1 } else { 0 }
  }
}
