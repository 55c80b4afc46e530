// Helpers that the tests of the rules share.
import random
import ./bracket { Boundary, Bracket, MatchNumber, Minute, PlayerId, Side }
import ./draws
import ./hours { day }
import ./journal { Change, Evening, Journal }
import ./night { Night }
import ./pacing { Pace }
import ./players { Player }

// An evening's time as the rules count it, in minutes after midnight. 6:30 PM is `pm(6, 30)`.
pub fn pm(hour: Int, minute: Int) -> Minute { (12 + hour) * 60 + minute }

pub fn versus(take top: Bracket, take bottom: Bracket, number: MatchNumber = 0) -> Bracket {
  :match(top, bottom, :waiting, number)
}

// Writes a bracket as in "((0 1) 2)".
pub fn shape(tree: Bracket) -> Text {
  match tree {
    :seat(id) => "{id}"
    :match(top, bottom, ..) => "({shape(top)} {shape(bottom)})"
  }
}

// Players 0, 1, 2 and so on, seeded in that order.
pub fn night_of(count: Int) -> Night {
  draws.opening_night(List.filled_by(count, id => Player { name: "P{id}", rating: 2000 - 20 * id }))
}

// A night of any shape, in which each pick adds a player against some section.
pub fn grown_night(picks: [u8]) -> Night {
  var night = night_of(2)
  for number, pick in picks {
    places = night.tree.places()
    player = Player { name: "N{number}", rating: 1000 + 4 * Int(pick), household: "H{pick % 3}" }
    night.add(player, places[Int(pick) % places.size])
  }

  night
}

// A night of any shape on one to four tables, some way through, and the time on its clock. Matches
// are started, won or conceded in any order, and up to two minutes apart.
pub fn half_played_night(picks: [u8], seed: u16) -> (Night, Minute) {
  var night = grown_night(picks), now = 0, rng = random.new(Int(seed) + picks.sum(it => Int(it)))
  night.set_tables(1 + rng.below(4))
  for _ in 0..rng.below(picks.size + 3) {
    ready = night.tree.places().filter(place => {
      some(:match(top, bottom, progress, _)) = night.tree.at(place) else return false
      progress.winner() is none and top.winner() is not none and bottom.winner() is not none
    })

    if ready.is_empty() { break }

    (place, winner) = (ready[rng.below(ready.size)], Side.all[rng.below(2)])
    now += rng.below(3)
    is_waiting = night.tree.at(place) is some(:match(_, _, :waiting, _))
    if is_waiting and night.free_table(now) is not none and rng.chance(0.8) {
      night.start(place, now, 40)
    } else {
      night.decide(place, winner, now)
    }
  }

  (night, now)
}

pub fn any_pace(edit rng: random.Rng) -> Pace {
  Pace {
    usual: 1 + rng.below(20),
    spread: rng.below(20),
    semifinal: if rng.chance(0.5) { 1 + rng.below(30) } else { none },
    final: if rng.chance(0.5) { 1 + rng.below(30) } else { none },
    rest: if rng.chance(0.8) { rng.below(31) } else { 0 },
  }
}

// A rehearsal that's some way through. On the way, its shape and pace change, players go early or
// concede, results are corrected or reset, and times are corrected.
pub fn half_played_evening(seed: Int) -> Evening {
  var rng = random.new(seed)
  roster = List.filled_by(2 + rng.below(11), id => Player { name: "P{id}" })
  changes: List<Change> = [:set_tables(1 + rng.below(4)), :set_pace(any_pace(edit rng)), :rehearse]
  var evening = Journal { roster, changes }.replay()
  for _ in 0..rng.below(4 * roster.size) {
    tree = copy evening.night.tree
    places = tree.places()
    ready = places.filter(place => {
      some(:match(top, bottom, ..)) = tree.at(place) else return false
      tree.is_open(place) and top.winner() is not none and bottom.winner() is not none
    })

    (game, now) = (ready[rng.below(ready.size)], evening.latest + rng.below(5))
    change: Change = match rng.below(12) {
      0 => :set_pace(any_pace(edit rng))
      1 | 2 => :move(places[rng.below(places.size)], places[rng.below(places.size)])
      3 => :reset(game)
      4..=8 => :start(game, now)
      else => :decide(game, Side.all[rng.below(2)], now)
    }

    evening.apply(change) catch _ { continue }
    if rng.chance(0.5) { continue }
    time = (evening.latest - rng.below(20)).floor_mod(day)
    evening.apply(:correct(game, Boundary.all[rng.below(2)], time, evening.latest)) catch _ {
      continue
    }
  }

  evening
}

// The players who haven't lost in the section.
pub fn survivors(section: Bracket) -> List<PlayerId> {
  match section {
    :seat(id) => [id]
    :match(top, _, :played(_, _, _, :top) | :awarded(_, :top), _) => survivors(top)
    :match(_, bottom, :played(_, _, _, :bottom) | :awarded(_, :bottom), _) => survivors(bottom)
    :match(top, bottom, ..) => survivors(top) + survivors(bottom)
  }
}
