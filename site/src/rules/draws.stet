// Ready-made shapes to start from.
import json { Json }
import ./bracket { Bracket, Place, PlayerId }
import ./night { Night, Refusal, max_players }
import ./players { Player }

pub type Shape = balanced | ladder
pub Shape is Json

// A draw's matches get their numbers when a night takes it.
const unnumbered = 0

// Those who come first in `seeds` get the byes and the easier opponents.
pub fn draw(shape: Shape, seeds: [PlayerId]) -> Bracket {
  if seeds.is_empty() { fail Refusal.too_few }
  if seeds.size > max_players { fail Refusal.too_many }
  match shape {
    :balanced => balanced(seeds, 0, 1)
    :ladder => ladder(seeds)
  }
}

// The section that `seed` should win, out of a round that has `width` of them. In the round before
// it the best plays the worst, and a seed whose opponent doesn't exist has a bye.
fn balanced(seeds: [PlayerId], seed: Int, width: Int) -> Bracket {
  opponent = 2 * width - 1 - seed
  if opponent >= seeds.size { return :seat(seeds[seed]) }
  :match(
    balanced(seeds, seed, 2 * width),
    balanced(seeds, opponent, 2 * width),
    :waiting,
    unnumbered,
  )
}

// Each seed waits for the winner of all those below.
fn ladder(seeds: [PlayerId]) -> Bracket {
  if seeds.size == 1 { return :seat(seeds[0]) }
  :match(:seat(seeds[0]), ladder(seeds[1..]), :waiting, unnumbered)
}

pub fn strongest_first(night: Night) -> List<PlayerId> {
  night.players.keys().sorted_by(id => (-night.player(id).rating, id))
}

// A latecomer plays someone who still has a bye, or else whoever has the shortest road left. Of
// several such players, it's the lowest rated.
pub fn place_for_newcomer(night: Night) -> Place {
  tree = night.tree
  rivals = tree.places()
    .filter(it => tree.is_open(it) and tree.at(it) is not some(:match(_, _, :waiting, _)))
  rivals.min_by(place => {
    rating = tree.at(place)?.winner().map(id => night.player(id).rating)
    has_bye = tree.at(place) is some(:seat(_)) and place.size < tree.rounds()
    (not has_bye, place.size, rating else Int.max_value())
  }) else panic("every road ends at a seat or at a match that has started")
}

// A night for these players, seeded by rating.
pub fn opening_night(roster: [Player]) -> Night {
  if roster.size < 2 { fail Refusal.too_few }
  var night = Night(roster[0])
  for player in roster[1..] { night.add(player, []) }
  night.redraw(draw(:balanced, strongest_first(night)))
  night
}
