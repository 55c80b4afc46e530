import ./bracket { Progress }
import ./samples { shape, versus }

// The shape is (((0 1) 2) (3 4)), and `progress` is that of 0 against 1.
fn five_players(progress: Progress = :waiting) -> Bracket {
  versus(versus(:match(:seat(0), :seat(1), progress, 0), :seat(2)), versus(:seat(3), :seat(4)))
}

fn swapped(one: [Side], other: [Side]) -> Text? {
  var tree = five_players()
  if not can_swap(tree, one, other) { return none }
  swap(edit tree, one, other)
  shape(tree)
}

fn moved(from: [Side], to: [Side]) -> Text? {
  var tree = five_players()
  if not can_move(tree, from, to) { return none }
  move(edit tree, from, to, 5)
  shape(tree)
}

test "players and whole sections swap, unless one is inside the other" {
  expect swapped([:top, :bottom], [:bottom, :top]) == "(((0 1) 3) (2 4))"
  expect swapped([:top, :top], [:bottom, :bottom]) == "((4 2) (3 (0 1)))"
  expect swapped([:top], [:top, :bottom]) is none
  expect swapped([:top], [:top]) is none
}

test "a section moves across the tree, toward the final, or into its opponent's side" {
  expect moved([:top, :top], [:bottom, :top]) == "(2 ((3 (0 1)) 4))"
  expect moved([:top, :top, :top], []) == "(((1 2) (3 4)) 0)"
  expect moved([:bottom], [:top, :top, :bottom]) == "((0 (1 (3 4))) 2)"
  expect moved([:top], [:top, :bottom]) is none
  expect moved([], [:top]) is none
}

test "a started match can't be lifted or split, but its winner can be given a new opponent" {
  tree = five_players(progress: :playing(1, 0, 40))
  expect not can_lift(tree, [:top, :top, :top]) and not can_lift(tree, [:top, :top])
  expect not can_lift(tree, [:top]) and can_lift(tree, [:top, :bottom])
  expect not can_move(tree, [:bottom, :top], [:top, :top, :top])
  expect can_move(tree, [:bottom, :top], [:top, :top])
}
