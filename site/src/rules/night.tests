import ./samples { night_of, shape, versus }

test "a newcomer gets a match, and a withdrawal gives the opponent a bye" {
  var night = night_of(3)
  night.add(Player { name: "Late" }, [:top])
  expect shape(night.tree) == "((0 3) (1 2))"
  night.withdraw([:bottom, :top])
  expect shape(night.tree) == "((0 3) 2)" and not night.players.has(1)
  night.withdraw([:bottom])
  expect night.withdraw([:top]) fails Refusal.too_few
}

test "two players can't share a name, however it's typed" {
  var night = night_of(3)
  expect night.add(Player { name: "p1" }, []) fails Refusal.name_taken
  expect night.revise(0, Player { name: "P1" }) fails Refusal.name_taken
  night.revise(1, Player { name: "p1", rating: 900 })
  expect night.player(1).rating == 900
}

test "a draw that drops, repeats or invents a player is refused" {
  var night = night_of(3)
  third = each(Bracket.seat(1), versus(:seat(1), :seat(1)), versus(:seat(1), :seat(9)))
  expect night.redraw(versus(:seat(0), third)) fails Refusal.wrong_players
}

test "a match waits for both of its feeders to end" {
  var night = night_of(4)
  night.start([:top], 0, 40)
  night.start([:bottom], 0, 40)
  night.decide([:top], :bottom, 30)
  expect night.start([], 30, 40) fails Refusal.not_ready
  expect night.decide([], :top, 30) fails Refusal.not_ready
  night.decide([:bottom], :top, 45)
  expect night.start([], 44, 40) fails Refusal.not_ready
  night.start([], 45, 40)
  night.decide([], :top, 80)
  expect night.tree.winner() == 3
}

test "a match waits for a table, but a walkover needs none" {
  var night = night_of(8)
  night.set_tables(1)
  night.start([:top, :top], 0, 40)
  expect night.start([:top, :top], 0, 40) fails Refusal.locked
  expect night.start([:top, :bottom], 10, 40) fails Refusal.no_free_table
  night.decide([:bottom, :top], :top, 10)
  night.decide([:top, :top], :top, 30)
  expect night.start([:top, :bottom], 29, 40) fails Refusal.no_free_table
  night.start([:top, :bottom], 30, 40)
}

test "a table can't be taken away from under a match" {
  var night = night_of(4)
  night.start([:top], 0, 40)
  night.start([:bottom], 0, 40)
  expect night.set_tables(1) fails Refusal.table_in_use
  night.reset([:bottom])
  night.set_tables(1)
}

test "a result can be corrected until the next match starts" {
  var night = night_of(3)
  night.start([:bottom], 0, 40)
  night.decide([:bottom], :top, 30)
  night.decide([:bottom], :bottom, 35)
  expect night.tree.at([:bottom])
    == Bracket.match(:seat(1), :seat(2), :played(1, 0, 30, :bottom), 1)
  night.start([], 35, 40)
  expect night.decide([:bottom], :top, 36) fails Refusal.locked
  expect night.withdraw([:top]) fails Refusal.locked
}
