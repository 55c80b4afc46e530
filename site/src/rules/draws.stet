// Ready-made shapes to start from.
import json { Json }
import ./bracket { Bracket, PlayerId }
import ./night { Night, Refusal }
import ./players { Player }

pub type Shape = balanced | ladder
pub Shape is Json

// Those who come first in `seeds` get the byes and the easier opponents.
pub fn draw(shape: Shape, seeds: [PlayerId]) -> Bracket {
  if seeds.is_empty() { fail Refusal.too_few }
  match shape {
    :balanced => balanced(seeds, 0, 1)
    :ladder => ladder(seeds)
  }
}

// The section that `seed` should win, out of a round that has `width` of them. In the round before
// it the best plays the worst, and a seed whose opponent doesn't exist has a bye.
fn balanced(seeds: [PlayerId], seed: Int, width: Int) -> Bracket {
  opponent = 2 * width - 1 - seed
  if opponent >= seeds.size { return :seat(seeds[seed]) }
  :match(balanced(seeds, seed, 2 * width), balanced(seeds, opponent, 2 * width), :waiting)
}

// Each seed waits for the winner of all those below.
fn ladder(seeds: [PlayerId]) -> Bracket {
  if seeds.size == 1 { return :seat(seeds[0]) }
  :match(:seat(seeds[0]), ladder(seeds[1..]), :waiting)
}

pub fn strongest_first(night: Night) -> List<PlayerId> {
  night.players.keys().sorted_by(id => (-night.player(id).rating, id))
}

// A night for these players, seeded by rating.
pub fn opening_night(roster: [Player]) -> Night {
  if roster.size < 2 { fail Refusal.too_few }
  var night = Night(roster[0])
  for player in roster[1..] { night.add(player, []) }
  night.redraw(draw(:balanced, strongest_first(night)))
  night
}
