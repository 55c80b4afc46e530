// Finds housemates who could meet early, and swaps that would put that off.
import ./bracket { Place, PlayerId }
import ./night { Night }
import ./odds { junction }
import ./reshaping { is_yet_to_play }

// `place` is that of the match where they could meet.
pub data Housemates { one: PlayerId, other: PlayerId, place: Place }

// The seats of two players.
pub data Swap { one: Place, other: Place }

// A swap would let a player whom it moves meet a housemate earlier: at `after`, and not at `now`.
pub data Setback { mover: PlayerId, housemate: PlayerId, now: Place, after: Place }

// A player who's still in.
type Entrant { id: PlayerId, seat: Place, household: Text, rating: Int }

fn entrants(night: Night) -> List<Entrant> {
  still_in = odds.chances(night, night.tree)
  everyone = night.tree.seats().map((id, seat) => {
    player = night.player(id)
    Entrant { id, seat, household: player.household_key(), rating: player.rating }
  })

  everyone.filter(entrant => still_in.has(entrant.id))
}

fn Entrant.lives_with(self, other: Entrant) -> Bool {
  @id != other.id and not @household.is_blank() and @household == other.household
}

// Every pair of housemates who are both still in, with those who could meet soonest first.
pub fn pairs(night: Night) -> List<Housemates> {
  field = entrants(night)
  var found = List<Housemates>()
  for index, one in field {
    for other in field[index + 1..] {
      if not one.lives_with(other) { continue }
      found.push(Housemates { one: one.id, other: other.id, place: junction(one.seat, other.seat) })
    }
  }

  found.sorted_by(pair => -pair.place.size)
}

const closest_count = 5

// A large household has dozens of pairs. This is the first few, and the first that a swap would
// help.
pub fn shortlist(night: Night, all: [Housemates]) -> List<Housemates> {
  claim result.starts_with(all[..min(all.size, closest_count)]) and result.size <= closest_count + 1
  claim every pair in result { all.has(pair) }

  // While a swap would help any pair, one is on offer.
  claim if any pair in all { suggest(night, pair) is not none } {
    any pair in result { suggest(night, pair) is not none }
  }

  var listed: List<Housemates> = all[..min(all.size, closest_count)]
  if all.find_where(pair => suggest(night, pair) is not none) is some(index)
      and index >= closest_count {
    listed.push(all[index])
  }

  listed
}

// The best swap that makes this pair meet later, among those that leave started matches alone.
pub fn suggest(night: Night, pair: Housemates) -> Swap? {
  claim if result is some(swap) { reshaping.can_swap(night.tree, swap.one, swap.other) }

  // A suggestion puts the pair's meeting off, and there's one whenever that would harm nobody.
  claim if entrants(night) returns field {
    if field.filter(it => it.id == pair.one or it.id == pair.other) is [one, other] {
      match result {
        some(swap) => any partner in field {
          swap.sends_away(one, other, partner) or swap.sends_away(other, one, partner)
        }
        none => not can_send_away(night, field, one, other)
          and not can_send_away(night, field, other, one)
      }
    }
  }

  field = entrants(night)
  [one, other] = field.filter(it => it.id == pair.one or it.id == pair.other) else return none
  rounds = night.tree.rounds()
  ranked = helpful_swaps(field, rounds, one, other) + helpful_swaps(field, rounds, other, one)
  ranked
    .sorted_by(it => it.0)
    .first_where(it => reshaping.can_swap(night.tree, it.1.one, it.1.other))?.1
}

// Swaps that put the pair's meeting latest come first, and then those that do the most for all
// households. Ties go to the swap that changes the draw least, which is between players with the
// same byes and the nearest ratings.
type Rank = (Int, List<Int>, Int, Int)

fn helpful_swaps(
  field: [Entrant],
  rounds: Int,
  mover: Entrant,
  stayer: Entrant,
) -> List<(Rank, Swap)> {
  claim every it in result {
    any partner in field { it.1.sends_away(mover, stayer, partner) }
  }

  claim every partner in field {
    if field.has(stayer)
        and is_helped(stayer, mover, partner)
        and harms_nobody(field, mover, partner) {
      any it in result { it.1.sends_away(mover, stayer, partner) }
    }
  }

  (meeting, no_effect) = (junction(stayer.seat, mover.seat), List.filled(rounds, 0))
  var ranked = List<(Rank, Swap)>()
  for index, partner in field {
    invariant every seen in field[..index] {
      if field.has(stayer) and is_helped(stayer, mover, seen) and harms_nobody(field, mover, seen) {
        any it in ranked { it.1.sends_away(mover, stayer, seen) }
      }
    }

    rounds_before_final = junction(stayer.seat, partner.seat).size
    if rounds_before_final >= meeting.size { continue }
    effect = effect_of_swap(field, rounds, mover, partner)
    if effect >= no_effect { continue }
    byes_moved = (mover.seat.size - partner.seat.size).abs()
    rank = (rounds_before_final, effect, byes_moved, (mover.rating - partner.rating).abs())
    ranked.push((rank, Swap { one: mover.seat, other: partner.seat }))
  }

  ranked
}

// How many more pairs of housemates could meet in each round, from the first to the final. A swap
// only helps if the earliest round that changes has fewer, so advice can never go in a circle.
fn effect_of_swap(field: [Entrant], rounds: Int, one: Entrant, other: Entrant) -> List<Int> {
  claim if harms_nobody(field, one, other) and field.any(third => is_helped(third, one, other)) {
    result < List.filled(rounds, 0)
  }

  var effect = List.filled(rounds, 0)
  for index, third in field {
    invariant if harms_nobody(field, one, other) {
      effect < List.filled(rounds, 0)
        or (effect == List.filled(rounds, 0)
          and not field[..index].any(it => is_helped(it, one, other)))
    }

    if third.id == one.id or third.id == other.id { continue }
    gain =
      (if third.lives_with(one) { 1 } else { 0 }) - (if third.lives_with(other) { 1 } else { 0 })
    if gain == 0 { continue }
    effect[rounds - 1 - junction(third.seat, other.seat).size] += gain
    effect[rounds - 1 - junction(third.seat, one.seat).size] -= gain
  }

  effect
}

// The price of a swap, with the pairs who could then meet soonest first.
pub fn setbacks(night: Night, swap: Swap) -> List<Setback> {
  // There's one exactly when the swap would let some housemates meet earlier.
  claim if entrants(night) returns field {
    result.is_empty() == every one in field {
      every other in field { not swap.brings_closer(one, other) }
    }
  }

  claim every i in 1..result.size { result[i - 1].after.size >= result[i].after.size }

  field = entrants(night)
  var found = List<Setback>()
  for index, mover in field {
    invariant found.is_empty() == every one in field[..index] {
      every other in field { not (swap.moves(one) and swap.brings_closer(one, other)) }
    }

    if swap.moves(mover) { found += setbacks_of(field, swap, mover) }
  }

  found.sorted_by(it => -it.after.size)
}

fn Swap.moves(self, player: Entrant) -> Bool { player.seat == @one or player.seat == @other }

fn setbacks_of(field: [Entrant], swap: Swap, mover: Entrant) -> List<Setback> {
  proved require swap.moves(mover)
  claim result.is_empty() == every other in field { not swap.brings_closer(mover, other) }

  new_seat = if mover.seat == swap.one { swap.other } else { swap.one }
  var found = List<Setback>()
  for housemate in field {
    // The two who trade seats stay as far apart as they were.
    if not mover.lives_with(housemate) or swap.moves(housemate) { continue }
    (now, after) = (junction(mover.seat, housemate.seat), junction(new_seat, housemate.seat))
    if after.size > now.size {
      found.push(Setback { mover: mover.id, housemate: housemate.id, now, after })
    }
  }

  found
}

spec fn Swap.seat_after(self, player: Entrant) -> Place {
  if player.seat == @one { @other } else if player.seat == @other { @one } else { player.seat }
}

spec fn Swap.brings_closer(self, one: Entrant, other: Entrant) -> Bool {
  one.lives_with(other)
    and one.seat != other.seat
    and junction(@seat_after(one), @seat_after(other)).size > junction(one.seat, other.seat).size
}

// The swap sends the mover to the partner's seat, from where they'd meet the stayer later.
spec fn Swap.sends_away(self, mover: Entrant, stayer: Entrant, partner: Entrant) -> Bool {
  @one == mover.seat and @other == partner.seat and meets_later(stayer, partner, mover)
}

spec fn can_send_away(night: Night, field: [Entrant], mover: Entrant, stayer: Entrant) -> Bool {
  any partner in field {
    is_yet_to_play(night.tree, mover.seat)
      and is_yet_to_play(night.tree, partner.seat)
      and is_helped(stayer, mover, partner)
      and harms_nobody(field, mover, partner)
  }
}

// Whether the player would meet `far` in a later round than `near`.
spec fn meets_later(player: Entrant, far: Entrant, near: Entrant) -> Bool {
  junction(player.seat, far.seat).size < junction(player.seat, near.seat).size
}

// Whether a swap would send a housemate of this player farther away.
spec fn is_helped(player: Entrant, mover: Entrant, partner: Entrant) -> Bool {
  player.id != partner.id and player.lives_with(mover) and meets_later(player, partner, mover)
}

// Swapping these two wouldn't bring either of them closer to a housemate.
spec fn harms_nobody(field: [Entrant], one: Entrant, other: Entrant) -> Bool {
  every third in field {
    if third.id != one.id and third.id != other.id {
      not (third.lives_with(one) and meets_later(third, one, other))
        and not (third.lives_with(other) and meets_later(third, other, one))
    }
  }
}
