// Finds housemates who could meet early, and swaps that would put that off.
import unicode
import ./bracket { Place, PlayerId }
import ./night { Night }
import ./odds { junction }
import ./reshaping

// `place` is that of the match where they could meet.
pub data Housemates { one: PlayerId, other: PlayerId, place: Place }

// The seats of two players.
pub data Swap { one: Place, other: Place }

// A player who's still in.
type Entrant { id: PlayerId, seat: Place, household: Text, rating: Int }

fn entrants(night: Night) -> List<Entrant> {
  still_in = odds.chances(night, night.tree)
  everyone = night.tree.seats().map((id, seat) => {
    player = night.player(id)
    Entrant { id, seat, household: unicode.name_key(player.household), rating: player.rating }
  })

  everyone.filter(entrant => still_in.has(entrant.id))
}

fn Entrant.lives_with(self, other: Entrant) -> Bool {
  @id != other.id and not @household.is_blank() and @household == other.household
}

// Every pair of housemates who are both still in, with those who could meet soonest first.
pub fn pairs(night: Night) -> List<Housemates> {
  field = entrants(night)
  var found = List<Housemates>()
  for index, one in field {
    for other in field[index + 1..] {
      if not one.lives_with(other) { continue }
      found.push(Housemates { one: one.id, other: other.id, place: junction(one.seat, other.seat) })
    }
  }

  found.sorted_by(pair => -pair.place.size)
}

// The best swap that makes this pair meet later, among those that leave started matches alone.
pub fn suggest(night: Night, pair: Housemates) -> Swap? {
  claim if result is some(swap) { reshaping.can_swap(night.tree, swap.one, swap.other) }

  helpful_swaps(night, pair)
    .first_where(swap => reshaping.can_swap(night.tree, swap.one, swap.other))
}

// Those that put the pair's meeting latest come first, and then those that do the most for all
// households. Ties go to the swap that changes the draw least, which is between players with the
// same byes and the nearest ratings.
fn helpful_swaps(night: Night, pair: Housemates) -> List<Swap> {
  (field, rounds) = (entrants(night), night.tree.rounds())
  [one, other] = field.filter(it => it.id == pair.one or it.id == pair.other) else return []
  no_effect = List.filled(rounds, 0)
  var ranked = List<((Int, List<Int>, Int, Int), Swap)>()
  for (mover, stayer) in [(one, other), (other, one)] {
    for partner in field {
      rounds_before_final = junction(partner.seat, stayer.seat).size
      if rounds_before_final >= pair.place.size { continue }
      effect = effect_of_swap(field, rounds, mover, partner)
      if effect >= no_effect { continue }
      byes_moved = (mover.seat.size - partner.seat.size).abs()
      rank = (rounds_before_final, effect, byes_moved, (mover.rating - partner.rating).abs())
      ranked.push((rank, Swap { one: mover.seat, other: partner.seat }))
    }
  }

  ranked.sorted_by(it => it.0).map(it => it.1)
}

// How many more pairs of housemates could meet in each round, from the first to the final. A swap
// only helps if the earliest round that changes has fewer, so advice can never go in a circle.
fn effect_of_swap(field: [Entrant], rounds: Int, one: Entrant, other: Entrant) -> List<Int> {
  var effect = List.filled(rounds, 0)
  for third in field {
    if third.id == one.id or third.id == other.id { continue }
    gain =
      (if third.lives_with(one) { 1 } else { 0 }) - (if third.lives_with(other) { 1 } else { 0 })
    if gain == 0 { continue }
    effect[rounds - 1 - junction(third.seat, other.seat).size] += gain
    effect[rounds - 1 - junction(third.seat, one.seat).size] -= gain
  }

  effect
}
