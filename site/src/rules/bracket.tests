fn three_players(progress: Progress) -> Bracket {
  :match(:match(:seat(0), :seat(1), progress, 1), :seat(2), :waiting, 2)
}

test "a place leads from the final to a section" {
  bracket = three_players(:waiting)
  expect bracket.at([]) == bracket
  expect bracket.at([:top, :bottom]) == Bracket.seat(1)
  expect bracket.at([:bottom, :top]) is none
}

test "the seats of a match close when it starts, but its own place stays open" {
  expect three_players(:waiting).is_open([:top, :top])
  expect not three_players(:playing(1, 0, 40)).is_open([:top, :top])
  expect three_players(:playing(1, 0, 40)).is_open([:top])
}

test "replacing a section leaves the rest alone" {
  var bracket = three_players(:waiting)
  bracket.put([:top, :bottom], :seat(7))
  expect bracket.players() == [0, 7, 2]
}
