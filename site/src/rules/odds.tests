import ./draws
import ./players { Player }
import ./samples { grown_night }

// The shape is (0 (1 2)).
fn three(ratings: [Rating]) -> Night {
  draws.opening_night(List.filled_by(3, id => Player { name: "P{id}", rating: ratings[id] }))
}

fn is_about(found: F64?, expected: F64) -> Bool { found is some(it) and it.is_near(expected, 1e-9) }

test "among three equals, the bye doubles a player's chance" {
  found = prospects(three([1500, 1500, 1500]))
  expect found.map(it => it.byes) == [1, 0, 0]
  expect is_about(found[0].title, 0.5) and is_about(found[0].owed_to_byes, 0.25)
  expect is_about(found[1].title, 0.25) and found[1].owed_to_byes == 0.0
}

test "a strong player owes less to a bye" {
  found = prospects(three([1900, 1500, 1500]))
  expect is_about(found[0].title, 10.0 / 11.0) and is_about(found[0].owed_to_byes, 10.0 / 121.0)
}

test "a result moves the chances, and rules out meetings" {
  var night = three([1900, 1900, 1500])
  expect meeting(night, 1, 2) == Meeting { place: [:bottom], chance: 1.0 }
  expect is_about(meeting(night, 2, 0)?.chance, 1.0 / 11.0)
  expect meeting(night, 1, 1) is none and meeting(night, 1, 9) is none
  night.decide([:bottom], :bottom, 0)
  expect prospects(night)[1].title is none and is_about(prospects(night)[2].title, 1.0 / 11.0)
  expect meeting(night, 0, 1) == Meeting { place: [], chance: none }
}

// Every way that the section's matches could go, as its winner and how likely that way is.
fn outcomes(night: Night, section: Bracket) -> List<(PlayerId, F64)> {
  :match(top, bottom, _) = section else return [(section.players()[0], 1.0)]
  var found = List<(PlayerId, F64)>()
  for (one, first) in outcomes(night, top) {
    for (other, second) in outcomes(night, bottom) {
      mine = 10.0.pow(F64(night.player(one).rating) / 400.0)
      theirs = 10.0.pow(F64(night.player(other).rating) / 400.0)
      found.push((one, first * second * mine / (mine + theirs)))
      found.push((other, first * second * theirs / (mine + theirs)))
    }
  }

  found
}

test "the chances agree with listing every outcome" (picks: [u8; 6]) {
  night = grown_night(picks)
  listed = outcomes(night, night.tree)
  for prospect in prospects(night) {
    var total = 0.0
    for (winner, chance) in listed {
      if winner == prospect.id { total += chance }
    }

    expect is_about(prospect.title, total)
  }
}
