import ./samples { night_of, shape, versus }

test "a newcomer gets a match, and a withdrawal gives the opponent a bye" {
  var night = night_of(3)
  night.add(Player { name: "Late" }, [:top])
  expect shape(night.tree) == "((0 3) (1 2))"
  night.withdraw([:bottom, :top])
  expect shape(night.tree) == "((0 3) 2)" and not night.players.has(1)
  night.withdraw([:bottom])
  expect night.withdraw([:top]) fails Refusal.too_few
}

test "two players can't share a name, however it's typed" {
  var night = night_of(3)
  expect night.add(Player { name: "p1" }, []) fails Refusal.name_taken
  expect night.revise(0, Player { name: "P1" }) fails Refusal.name_taken
  night.revise(1, Player { name: "p1", rating: 900 })
  expect night.player(1).rating == 900
}

test "a draw that drops, repeats or invents a player is refused" {
  var night = night_of(3)
  third = each(Bracket.seat(1), versus(:seat(1), :seat(1)), versus(:seat(1), :seat(9)))
  expect night.redraw(versus(:seat(0), third)) fails Refusal.wrong_players
}

test "a match waits for both of its feeders to end" {
  var night = night_of(4)
  night.start([:top], 0, 40)
  night.start([:bottom], 0, 40)
  night.decide([:top], :bottom, 30)
  expect night.start([], 30, 40) fails Refusal.not_ready
  expect night.decide([], :top, 30) fails Refusal.not_ready
  night.decide([:bottom], :top, 45)
  expect night.start([], 44, 40) fails Refusal.not_ready
  night.start([], 45, 40)
  night.decide([], :top, 80)
  expect night.tree.winner() == 3
}

test "a match waits for a table, but a walkover needs none" {
  var night = night_of(8)
  night.set_tables(1)
  night.start([:top, :top], 0, 40)
  expect night.start([:top, :top], 0, 40) fails Refusal.locked
  expect night.start([:top, :bottom], 10, 40) fails Refusal.no_free_table
  night.decide([:bottom, :top], :top, 10)
  night.decide([:top, :top], :top, 30)
  expect night.start([:top, :bottom], 29, 40) fails Refusal.no_free_table
  night.start([:top, :bottom], 30, 40)
}

test "a table can't be taken away from under a match" {
  var night = night_of(4)
  night.start([:top], 0, 40)
  night.start([:bottom], 0, 40)
  expect night.set_tables(1) fails Refusal.table_in_use
  night.reset([:bottom])
  night.set_tables(1)
}

test "a result can be corrected until the next match starts" {
  var night = night_of(3)
  night.start([:bottom], 0, 40)
  night.decide([:bottom], :top, 30)
  night.decide([:bottom], :bottom, 35)
  expect night.tree.at([:bottom])
    == Bracket.match(:seat(1), :seat(2), :played(1, 0, 30, :bottom), 1)
  night.start([], 35, 40)
  expect night.decide([:bottom], :top, 36) fails Refusal.locked
  expect night.withdraw([:top]) fails Refusal.locked
}

test "a time can be corrected after the next match has started, and nothing else changes" {
  var night = night_of(3)
  night.start([:bottom], 10, 40)
  night.decide([:bottom], :bottom, 50)
  night.start([], 50, 25)
  night.correct([:bottom], :start, 0)
  night.correct([:bottom], :end, 35)
  night.correct([], :start, 45)
  semifinal = Bracket.match(:seat(1), :seat(2), :played(1, 0, 35, :bottom), 1)
  expect night.tree == Bracket.match(:seat(0), semifinal, :playing(1, 45, 25), 2)
}

test "only a time that was recorded at a table can be corrected" {
  var night = night_of(4)
  night.start([:top], 0, 40)
  night.decide([:bottom], :top, 0)
  boundary = each(Boundary.start, :end)
  expect night.correct([], boundary, 0) fails Refusal.not_recorded
  expect night.correct([:bottom], boundary, 0) fails Refusal.not_recorded
  expect night.correct([:top], :end, 0) fails Refusal.not_recorded
  expect night.correct([:top, :top], boundary, 0) fails Refusal.no_such_match
}

test "a corrected match may end in the minute that it starts, but no earlier" {
  var night = night_of(2)
  night.start([], 10, 40)
  night.decide([], :top, 30)
  expect night.correct([], :start, 31) fails Refusal.backward
  expect night.correct([], :end, 9) fails Refusal.backward
  expect night.correct([], each(Boundary.start, :end), each(10, 30)) succeeds
}

test "a correction keeps a match after its feeders, whether they were played or conceded" {
  var night = night_of(4)
  feeder = each(Side.top, :bottom)
  night.decide([feeder.opposite()], :top, 0)
  if each(true, false) { night.start([feeder], 0, 40) }
  night.decide([feeder], :top, 30)
  night.start([], 40, 40)
  if each(true, false) { night.decide([], :top, 60) }
  expect night.correct([], :start, 29) fails Refusal.before_feeder
  night.correct([], :start, 30)
}

test "a correction keeps a match before the next, whether that's under way, over or conceded" {
  var night = night_of(3)
  night.start([:bottom], 0, 40)
  night.decide([:bottom], :top, 30)
  (has_table, has_result) = each((true, false), (true, true), (false, true))
  if has_table { night.start([], 40, 40) }
  if has_result {
    night.decide([], :top, if has_table { 60 } else { 40 })
  }

  expect night.correct([:bottom], :end, 41) fails Refusal.after_next
  night.correct([:bottom], :end, 40)
}

test "a correction never puts two matches on one table, even if another is free" {
  var night = night_of(4)
  night.start([:top], 10, 40)
  night.decide([:top], :top, 30)
  night.start([:bottom], 40, 40)
  if each(true, false) { night.decide([:bottom], :top, 60) }
  expect night.correct([:bottom], :start, each(0, 29)) fails Refusal.table_was_taken
  expect night.correct([:top], :end, each(41, 70)) fails Refusal.table_was_taken
  night.correct([:top], :end, 40)
  night.correct([:top], :end, 20)
  night.correct([:bottom], :start, 20)
}

test "a match that took no time is in no other's way at its table" {
  var night = night_of(4)
  night.start([:top], 10, 40)
  night.decide([:top], :top, 10)
  night.start([:bottom], 10, 40)
  night.correct([:bottom], :start, 0)
  expect night.correct([:top], :start, 9) fails Refusal.table_was_taken
}
