import ./draws
import ./players { Player }
import ./samples { grown_night, half_played_night }

// The shape is (0 (1 2)).
fn three(ratings: [Rating]) -> Night {
  draws.opening_night(List.filled_by(3, id => Player { name: "P{id}", rating: ratings[id] }))
}

fn is_about(found: F64?, expected: F64) -> Bool { found is some(it) and it.is_near(expected, 1e-9) }

test "among three equals, the bye doubles a player's chance" {
  found = prospects(three([1500, 1500, 1500]))
  expect found.map(it => it.byes) == [1, 0, 0]
  expect is_about(found[0].title, 0.5) and is_about(found[0].owed_to_byes, 0.25)
  expect is_about(found[1].title, 0.25) and found[1].owed_to_byes == 0.0
}

test "a strong player owes less to a bye" {
  found = prospects(three([1900, 1500, 1500]))
  expect is_about(found[0].title, 10.0 / 11.0) and is_about(found[0].owed_to_byes, 10.0 / 121.0)
}

test "a result moves the chances, and rules out meetings" {
  var night = three([1900, 1900, 1500])
  expect meeting(night, 1, 2) == Meeting { place: [:bottom], chance: 1.0 }
  expect is_about(meeting(night, 2, 0)?.chance, 1.0 / 11.0)
  expect meeting(night, 1, 1) is none and meeting(night, 1, 9) is none
  night.decide([:bottom], :bottom, 0)
  expect prospects(night)[1].title is none and is_about(prospects(night)[2].title, 1.0 / 11.0)
  expect meeting(night, 0, 1) == Meeting { place: [], chance: none }
}

// One way that a section's matches could go. `met` has the players of each match, and its place.
data Outcome { winner: PlayerId, chance: F64, met: List<(PlayerId, PlayerId, Place)> = [] }

// Every way that's left, given the results so far.
fn outcomes(night: Night, section: Bracket, place: Place) -> List<Outcome> {
  :match(top, bottom, progress, _) =
    section else return [Outcome { winner: section.players()[0], chance: 1.0 }]
  var found = List<Outcome>()
  for one in outcomes(night, top, place + [Side.top]) {
    for other in outcomes(night, bottom, place + [Side.bottom]) {
      (both, met) =
        (one.chance * other.chance, one.met + other.met + [(one.winner, other.winner, place)])
      if progress is :played(_, _, _, side) | :awarded(_, side) {
        found.push(Outcome {
          winner: if side == :top { one.winner } else { other.winner },
          chance: both,
          met,
        })

        continue
      }

      (mine, theirs) = (strength(night, one.winner), strength(night, other.winner))
      found.push(Outcome { winner: one.winner, chance: both * mine / (mine + theirs), met })
      found.push(Outcome { winner: other.winner, chance: both * theirs / (mine + theirs), met })
    }
  }

  found
}

fn strength(night: Night, id: PlayerId) -> F64 { 10.0.pow(F64(night.player(id).rating) / 400.0) }

fn total(values: [F64]) -> F64 {
  var sum = 0.0
  for value in values { sum += value }
  sum
}

// Whether the figure is the chance of these outcomes, or is none if there aren't any.
fn is_chance_of(found: F64?, ways: [Outcome]) -> Bool {
  if ways.is_empty() { found is none } else { is_about(found, total(ways.map(it => it.chance))) }
}

// The night before anything is played, and some way through.
fn stages(picks: [u8], seed: u16) -> List<Night> {
  [grown_night(picks), half_played_night(picks, seed).0]
}

test "the chances agree with listing every outcome" (picks: [u8; 6], seed: u16) {
  for night in stages(picks, seed) {
    listed = outcomes(night, night.tree, [])
    expect prospects(night).map(it => it.id) == night.tree.players()
    for prospect in prospects(night) {
      expect is_chance_of(prospect.title, listed.filter(it => it.winner == prospect.id))
    }

    for place in night.tree.places() {
      some(:match(top, bottom, :waiting | :playing(..), _)) = night.tree.at(place) else continue
      ways = outcomes(night, night.tree.at(place) else top, place)
      won = ways.filter(it => top.players().has(it.winner))
      expect is_chance_of(section_chance(night, top, bottom), won)
    }
  }
}

test "where a pair could meet, and how likely that is, agree with listing every outcome" (
  picks: [u8; 5],
  seed: u16,
) {
  all_ways = outcomes(grown_night(picks), grown_night(picks).tree, [])
  for night in stages(picks, seed) {
    (listed, players) = (outcomes(night, night.tree, []), night.tree.players())
    for index, one in players {
      for other in players[index + 1..] {
        found = meeting(night, one, other) else panic("they're two different players")
        expect meeting(night, other, one) == found
        expect all_ways.any(it => it.met.has((one, other, found.place)))
        expect is_chance_of(
          found.chance,
          listed.filter(it => it.met.has((one, other, found.place))),
        )
      }
    }
  }
}

test "a bye is worth what a match against a random other player would cost" (
  picks: [u8; 6],
  seed: u16,
) {
  for night in stages(picks, seed) {
    seats = night.tree.seats()
    longest_road = seats.values().map(seat => seat.size).max() else 0
    for prospect in prospects(night) {
      expect prospect.byes == longest_road - (seats.get(prospect.id)?.size else 0)
      mine = strength(night, prospect.id)
      others = night.tree.players().filter(id => id != prospect.id)
      survives = total(others.map(id => mine / (mine + strength(night, id)))) / F64(others.size)
      var without_byes = prospect.title else 0.0
      for _ in 0..prospect.byes { without_byes *= survives }
      expect is_about(prospect.owed_to_byes, (prospect.title else 0.0) - without_byes)
    }
  }
}
