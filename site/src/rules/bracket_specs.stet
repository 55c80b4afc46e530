// The terms in which claims speak of a bracket, and the proofs that several of them share. None of
// this is ever run.
part of bracket

// Something that can be counted in a bracket. The rules are stated as counts, since a count is
// simply the sum of those in the sections, however they're arranged.
pub type Fact =
  | entry(PlayerId)
  | numbered(MatchNumber)
  | table_taken(table: Int, minute: Minute)
  | in_play(table: Int)
  | in_play_anywhere
  // A match that has started, together with all that led up to it.
  | started(Bracket)
  // A match that has a start or a result later than this minute.
  | recorded_after(Minute)

// Whether the section's last match, or its one seat, is a case of the fact.
pub spec fn shows(section: Bracket, fact: Fact) -> Bool {
  :match(_, _, progress, number) = section else return section is :seat(id) and fact == :entry(id)
  match (progress, fact) {
    (_, :numbered(called)) => called == number
    (:waiting, _) => false
    (_, :started(whole)) => whole == section
    (:playing(used, _, _), :in_play(table)) => used == table
    (:playing(..), :in_play_anywhere) => true
    (:playing(used, from, _), :table_taken(table, at)) => used == table and from <= at
    (:played(used, from, to, _), :table_taken(table, at)) => used == table and from <= at < to
    (:playing(_, at, _), :recorded_after(minute)) => at > minute
    (:played(_, from, to, _), :recorded_after(minute)) => max(from, to) > minute
    (:awarded(at, _), :recorded_after(minute)) => at > minute
    else => false
  }
}

pub spec fn tally(section: Bracket, fact: Fact) -> Int {
  claim result >= 0

  here = if shows(section, fact) { 1 } else { 0 }
  :match(top, bottom, ..) = section else return here
  here + tally(top, fact) + tally(bottom, fact)
}

// This is kept apart from `is_settled_by`, so that a slip there can't also weaken the rule.
pub spec fn is_over_by(section: Bracket, minute: Minute) -> Bool {
  :match(_, _, progress, _) = section else return true
  match progress {
    :waiting | :playing(..) => false
    :played(_, _, to, _) => minute >= to
    :awarded(at, _) => minute >= at
  }
}

// No match began before both of the matches that feed it had ended, or ended before it began.
pub spec fn is_in_order(bracket: Bracket) -> Bool {
  :match(top, bottom, progress, _) = bracket else return true
  is_in_order(top) and is_in_order(bottom) and match progress {
    :waiting => true
    :playing(_, from, _) | :awarded(from, _) => is_over_by(top, from) and is_over_by(bottom, from)
    :played(_, from, to, _) => is_over_by(top, from) and is_over_by(bottom, from) and from <= to
  }
}

// The player has a seat in the section, and has won every match on the way out of it.
pub spec fn has_won_through(section: Bracket, id: PlayerId) -> Bool {
  claim if result { section.has_player(id) }

  match section {
    :seat(seated) => seated == id
    :match(top, _, :played(_, _, _, :top) | :awarded(_, :top), _) => has_won_through(top, id)
    :match(_, bottom, :played(_, _, _, :bottom) | :awarded(_, :bottom), _) =>
      has_won_through(bottom, id)
    :match(_, _, :waiting | :playing(..), _) => false
  }
}

// The player whose seat is at a place, if it's a seat.
pub spec fn Bracket.occupant(self, place: [Side]) -> PlayerId? {
  if @at(place) is some(:seat(id)) { id } else { none }
}

// How far the match at a place has got, if there's one there.
pub spec fn Bracket.progress_at(self, place: [Side]) -> Progress? {
  if @at(place) is some(:match(_, _, progress, _)) { progress } else { none }
}

// The number of the match at a place, if there's one there.
pub spec fn Bracket.number_at(self, place: [Side]) -> MatchNumber? {
  if @at(place) is some(:match(_, _, _, number)) { number } else { none }
}

pub spec fn Bracket.has_player(self, id: PlayerId) -> Bool { tally(self, :entry(id)) > 0 }

// The number of the match where two players would meet, if both are in the section.
pub spec fn meeting_number(section: Bracket, one: PlayerId, other: PlayerId) -> MatchNumber? {
  :match(top, bottom, _, number) = section else return none
  if top.has_player(one) and top.has_player(other) { return meeting_number(top, one, other) }
  if bottom.has_player(one) and bottom.has_player(other) {
    return meeting_number(bottom, one, other)
  }

  if section.has_player(one) and section.has_player(other) { number } else { none }
}

// Both have the same of these two players, who'd meet in a match with the same number.
pub spec fn meet_alike(before: Bracket, after: Bracket, one: PlayerId, other: PlayerId) -> Bool {
  after.has_player(one) == before.has_player(one)
    and after.has_player(other) == before.has_player(other)
    and meeting_number(after, one, other) == meeting_number(before, one, other)
}

// Every seat and match is the same in both, apart from how far the match at `place` has got.
pub spec fn is_same_but_for(before: Bracket, after: Bracket, place: [Side]) -> Bool {
  claim every other: Place {
    if result {
      after.occupant(other) == before.occupant(other)
        and after.number_at(other) == before.number_at(other)
        and (other == place or after.progress_at(other) == before.progress_at(other))
    }
  }

  :match(top, bottom, progress, number) = before else return false
  :match(new_top, new_bottom, new_progress, new_number) = after else return false
  if new_number != number { return false }
  [side, ..] = place else return new_top == top and new_bottom == bottom
  new_progress == progress and match side {
    :top => is_same_but_for(top, new_top, place[1..]) and new_bottom == bottom
    :bottom => is_same_but_for(bottom, new_bottom, place[1..]) and new_top == top
  }
}

// One match has this time for its start or its end. All else is the same, down to that match's
// table, length, other time and winner.
pub spec fn is_corrected(
  before: Bracket,
  after: Bracket,
  place: [Side],
  boundary: Boundary,
  time: Minute,
) -> Bool {
  is_same_but_for(before, after, place) and match (before.progress_at(place), boundary) {
    (some(:playing(table, _, length)), :start) =>
      after.progress_at(place) == :playing(table, time, length)
    (some(:played(table, _, to, winner)), :start) =>
      after.progress_at(place) == :played(table, time, to, winner)
    (some(:played(table, from, _, winner)), :end) =>
      after.progress_at(place) == :played(table, from, time, winner)
    else => false
  }
}

// The counts move only by what the corrected match shows, and the order depends only on that
// match and the next.
pub proof fn correction_is_local(
  before: Bracket,
  after: Bracket,
  place: [Side],
  boundary: Boundary,
  time: Minute,
) {
  about is_corrected(before, after, place, boundary, time)

  require is_in_order(before) and is_corrected(before, after, place, boundary, time)

  claim before.at(place) is some(was) and after.at(place) is some(corrected) and every fact: Fact {
    fact is :started(_)
      or tally(after, fact) - tally(before, fact)
        == (if shows(corrected, fact) { 1 } else { 0 }) - (if shows(was, fact) { 1 } else { 0 })
  }

  claim before.at(place) is some(was)
    and after.at(place) is some(corrected)
    and is_in_order(was)
    and is_same_but_for(was, corrected, [])
  claim after.at(place) is some(corrected)
    and is_in_order(after)
      == (is_in_order(corrected)
        and if before.next_match_start(place) is some(next) { is_over_by(corrected, next) })
  claim before.at(place) is some(was)
    and if before.next_match_start(place) is some(next) { is_over_by(was, next) }

  if before is :match(top, bottom, ..)
      and after is :match(new_top, new_bottom, ..)
      and place.size > 0 {
    if place[0] == :top {
      correction_is_local(top, new_top, place[1..], boundary, time)
    } else {
      correction_is_local(bottom, new_bottom, place[1..], boundary, time)
    }
  }
}

// Whether the place is the final's, or feeds a match that hasn't started.
pub spec fn is_next_match_waiting(tree: Bracket, place: [Side]) -> Bool {
  place.is_empty() or tree.at(place[..place.size - 1]) is some(:match(_, _, :waiting, _))
}

// A match can't start before those that feed it, so the next one speaks for all that follow.
pub proof fn next_match_decides_if_open(tree: Bracket, place: [Side]) {
  require is_in_order(tree)
  claim tree.is_open(place) == (tree.at(place) is not none and is_next_match_waiting(tree, place))

  if tree is :match(top, bottom, ..) and place.size > 0 {
    next_match_decides_if_open(if place[0] == :top { top } else { bottom }, place[1..])
  }
}

pub proof fn unfinished_match_is_open(tree: Bracket, place: [Side]) {
  require is_in_order(tree)
  claim if tree.at(place) is some(:match(_, _, progress, _)) and progress.winner() is none {
    tree.is_open(place)
  }

  if tree is :match(top, bottom, ..) and place.size > 0 {
    unfinished_match_is_open(if place[0] == :top { top } else { bottom }, place[1..])
  }
}
