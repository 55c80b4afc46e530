import ./samples { night_of, shape, versus }

test "a newcomer gets a match, and a withdrawal gives the opponent a bye" {
  var night = night_of(3)
  night.add(Player { name: "Late" }, [:top])
  expect shape(night.tree) == "((0 3) (1 2))"
  night.withdraw([:bottom, :top])
  expect shape(night.tree) == "((0 3) 2)" and not night.players.has(1)
  night.withdraw([:bottom])
  expect night.withdraw([:top]) fails Refusal.too_few
}

test "two players can't share a name, however it's typed" {
  var night = night_of(3)
  expect night.add(Player { name: "p1" }, []) fails Refusal.name_taken
  expect night.revise(0, Player { name: "P1" }) fails Refusal.name_taken
  night.revise(1, Player { name: "p1", rating: 900 })
  expect night.player(1).rating == 900
}

test "a draw that drops, repeats or invents a player is refused" {
  var night = night_of(3)
  third = each(Bracket.seat(1), versus(:seat(1), :seat(1)), versus(:seat(1), :seat(9)))
  expect night.redraw(versus(:seat(0), third)) fails Refusal.wrong_players
}
