// A winner rests from the end of their match.
import ./bracket {
  Bracket, Minute, Place, PlayerId, Side, has_won_through, is_in_order, is_over_by, is_same_but_for,
  tally,
}
import ./pacing { BreakLength }

// When whoever came out of the section has rested. That's now, unless they're still on a break.
pub fn rested_at(section: Bracket, now: Minute, rest: BreakLength) -> Minute {
  claim result >= now
  claim every minute: Minute {
    if minute >= now { has_rested(section, minute, rest) == (minute >= result) }
  }

  match section {
    :match(_, _, :played(_, _, end, _), _) => max(now, end + rest)

    // A walkover earns no break, and doesn't end one.
    :match(top, _, :awarded(_, :top), _) => rested_at(top, now, rest)
    :match(_, bottom, :awarded(_, :bottom), _) => rested_at(bottom, now, rest)
    else => now
  }
}

// The soonest that a match between these sections can start, if both of its players are known now.
// It's inline since a forecast asks it of every waiting match, at each step of every night.
pub inline fn ready_at(top: Bracket, bottom: Bracket, now: Minute, rest: BreakLength) -> Minute? {
  if not (top.is_settled_by(now) and bottom.is_settled_by(now)) { return none }
  max(rested_at(top, now, rest), rested_at(bottom, now, rest))
}

// Whoever came out of the section has had their break by this minute, if they've earned one.
pub spec fn has_rested(section: Bracket, minute: Minute, rest: Int) -> Bool {
  :match(top, bottom, progress, _) = section else return true
  match progress {
    :played(_, _, to, _) => minute - to >= rest
    :awarded(_, :top) => has_rested(top, minute, rest)
    :awarded(_, :bottom) => has_rested(bottom, minute, rest)
    :waiting | :playing(..) => true
  }
}

// The same, for both players of the match at a place.
pub spec fn have_rested(tree: Bracket, place: [Side], minute: Minute, rest: Int) -> Bool {
  tree.at(place) is some(:match(top, bottom, ..))
    and has_rested(top, minute, rest)
    and has_rested(bottom, minute, rest)
}

// The plan starts no match that's waiting in the tree before both of its players have rested.
pub spec fn keeps_breaks(tree: Bracket, plan: Bracket, rest: Int) -> Bool {
  every place: Place {
    if tree.progress_at(place) == :waiting
        and plan.progress_at(place) is some(:playing(_, from, _) | :played(_, from, _, _)) {
      have_rested(plan, place, from, rest)
    }
  }
}

// Each match that has started has the same sections behind it as before.
pub spec fn keeps_feeders(before: Bracket, after: Bracket) -> Bool {
  every place: Place {
    if before.progress_at(place) != :waiting { feeders(after, place) == feeders(before, place) }
  }
}

pub spec fn feeders(tree: Bracket, place: [Side]) -> (Bracket, Bracket)? {
  if tree.at(place) is some(:match(top, bottom, ..)) { (top, bottom) } else { none }
}

pub proof fn step_keeps_feeders(before: Bracket, after: Bracket, place: [Side], other: [Side]) {
  require is_same_but_for(before, after, place) and before.is_open(place)
  claim if other == place or before.progress_at(other) != :waiting {
    feeders(after, other) == feeders(before, other)
  }

  if before is :match(top, bottom, ..)
      and after is :match(new_top, new_bottom, ..)
      and place.size > 0
      and other.size > 0 {
    if place[0] == :top {
      step_keeps_feeders(top, new_top, place[1..], other[1..])
    } else {
      step_keeps_feeders(bottom, new_bottom, place[1..], other[1..])
    }
  }
}

// Whether any match on the player's road through the section was at a table after this minute.
spec fn has_played_since(section: Bracket, id: PlayerId, minute: Int) -> Bool {
  :match(top, bottom, progress, _) = section else return false
  section.has_player(id)
    and ((progress is :played(_, _, to, _) and to > minute)
      or has_played_since(top, id, minute)
      or has_played_since(bottom, id, minute))
}

// From the player's side: whatever byes and walkovers came between, someone who counts as rested
// hasn't been at any table for the whole length of a break.
pub proof fn rested_player_has_been_away(
  section: Bracket,
  id: PlayerId,
  minute: Minute,
  rest: Size,
) {
  require is_in_order(section) and tally(section, :entry(id)) <= 1
  require has_won_through(section, id) and has_rested(section, minute, rest)
  claim not has_played_since(section, id, minute - rest)

  if section is :match(top, bottom, progress, _) {
    match progress {
      :awarded(_, side) =>
        rested_player_has_been_away(if side == :top { top } else { bottom }, id, minute, rest)
      else => nothing_outlasts_a_section(section, id, minute - rest)
    }
  }
}

proof fn nothing_outlasts_a_section(section: Bracket, id: PlayerId, minute: Int) {
  require is_in_order(section) and is_over_by(section, minute)
  claim not has_played_since(section, id, minute)
}
