// The tree of matches, and the two edits that all the others are made from.
import json { Json }

pub type PlayerId = Int

// A time, in minutes after the midnight that began the night's day.
pub type Minute = Int

// What a match is called, when its players are summoned and when they report.
pub type MatchNumber = Int

pub type MatchLength = Int where 1 <= it <= 600, "A match takes from 1 to 600 minutes."

pub type Side = top | bottom
pub Side is Json

pub fn Side.opposite(self) -> Side {
  if self == :top { :bottom } else { :top }
}

// The way from the final to a section. The final's own place is empty.
pub type Place = List<Side>

pub type Progress =
  | waiting
  // `length` is what its players were told as they sat down.
  | playing(table: Int, from: Minute, length: MatchLength)
  | played(table: Int, from: Minute, to: Minute, winner: Side)
  // Decided without taking a table, as when someone concedes.
  | awarded(at: Minute, winner: Side)

// One of the two times that are recorded for a match at a table.
pub type Boundary = start | end
pub Boundary is Json

// A whole bracket, or any section of one. A match with a missing side can't be written, so a bye
// is just a seat that's nearer to the final than the farthest one.
pub type Bracket =
  | seat(PlayerId)
  | match(top: Bracket, bottom: Bracket, progress: Progress, number: MatchNumber)

pub fn Progress.winner(self) -> Side? {
  match self {
    :played(_, _, _, winner) | :awarded(_, winner) => winner
    :waiting | :playing(..) => none
  }
}

// It's none unless the match has taken a table, and has got that far.
pub fn Progress.time_of(self, boundary: Boundary) -> Minute? {
  match (self, boundary) {
    (:playing(_, from, _), :start) | (:played(_, from, _, _), :start) => from
    (:played(_, _, to, _), :end) => to
    else => none
  }
}

// The section at a place, if there is one.
pub fn Bracket.at(self, place: [Side]) -> read Bracket? {
  [side, ..] = place else return self
  :match(top, bottom, ..) = self else return none
  if side == :top { top.at(place[1..]) } else { bottom.at(place[1..]) }
}

// Whether the place exists, and none of the matches that it leads to has started.
pub fn Bracket.is_open(self, place: [Side]) -> Bool {
  claim if result { @at(place) is not none }

  [side, ..] = place else return true
  :match(top, bottom, :waiting, _) = self else return false
  if side == :top { top.is_open(place[1..]) } else { bottom.is_open(place[1..]) }
}

// The place of every seat and match, from top to bottom, with each match after its two sides.
pub fn Bracket.places(self, prefix: [Side] = []) -> List<Place> {
  :match(top, bottom, ..) = self else return [prefix]
  var found = top.places(prefix + [Side.top]) + bottom.places(prefix + [Side.bottom])
  found.push(prefix)
  found
}

pub fn Bracket.seats(self) -> Map<PlayerId, Place> {
  var found = Map<PlayerId, Place>()
  for place in @places() {
    if @at(place) is some(:seat(id)) { found[id] = place }
  }

  found
}

// The number of matches on the longest road through the section.
pub fn Bracket.rounds(self) -> Int {
  claim result >= 0

  :match(top, bottom, ..) = self else return 0
  1 + max(top.rounds(), bottom.rounds())
}

// The players from top to bottom.
pub fn Bracket.players(self) -> List<PlayerId> {
  claim every id: PlayerId { result.count_of(id) == tally(self, :entry(id)) }

  match self {
    :seat(id) => [id]
    :match(top, bottom, ..) => top.players() + bottom.players()
  }
}

// Whether it's known by this minute who comes out of the section.
pub fn Bracket.is_settled_by(self, minute: Minute) -> Bool {
  match self {
    :seat(_) => true
    :match(_, _, :played(_, _, end, _), _) | :match(_, _, :awarded(end, _), _) => end <= minute
    :match(..) => false
  }
}

// Who has come out of the section, if that's known.
pub fn Bracket.winner(self) -> PlayerId? {
  claim if is_in_order(self) {
    (result is none) == (self is :match(_, _, :waiting | :playing(..), _))
  }

  claim if result is some(id) { has_won_through(self, id) }

  match self {
    :seat(id) => id
    :match(top, bottom, progress, _) => match try progress.winner() {
      :top => top.winner()
      :bottom => bottom.winner()
    }
  }
}

// Whether a match could sit down at the table at this minute, and stay as long as it liked.
pub fn Bracket.is_table_free(self, table: Int, from: Minute) -> Bool {
  claim every at: Minute {
    if result and at >= from { tally(self, :table_taken(table, at)) == 0 }
  }

  claim if result { tally(self, :in_play(table)) == 0 }
  claim result or tally(self, :in_play(table)) > 0 or tally(self, :recorded_after(from)) > 0

  :match(top, bottom, progress, _) = self else return true
  is_in_the_way = match progress {
    :playing(used, _, _) => used == table
    :played(used, _, end, _) => used == table and end > from
    :waiting | :awarded(_, _) => false
  }

  not is_in_the_way and top.is_table_free(table, from) and bottom.is_table_free(table, from)
}

// A minute in which some match had the table, from `from` up to but not including `to`.
pub fn Bracket.minute_taken(self, table: Int, from: Minute, to: Minute) -> Minute? {
  claim if result is some(at) { from <= at < to and tally(self, :table_taken(table, at)) > 0 }
  claim if result is none {
    every at in from..to { tally(self, :table_taken(table, at)) == 0 }
  }

  :match(top, bottom, progress, _) = self else return none
  match progress {
    :playing(used, start, _) if used == table and max(from, start) < to => max(from, start)
    :played(used, start, end, _) if used == table and max(from, start) < min(to, end) =>
      max(from, start)
    else => if top.minute_taken(table, from, to) is some(at) {
      at
    } else {
      bottom.minute_taken(table, from, to)
    }
  }
}

// When the match that this place feeds was started or conceded, if it has been.
pub fn Bracket.next_match_start(self, place: [Side]) -> Minute? {
  if place.is_empty() { return none }
  some(:match(_, _, progress, _)) = @at(place[..place.size - 1]) else return none
  match progress {
    :waiting => none
    :playing(_, from, _) | :played(_, from, _, _) | :awarded(from, _) => from
  }
}

// It's 0 if no match is being played.
pub fn Bracket.highest_busy_table(self) -> Int {
  claim every table: Int {
    if table > result { tally(self, :in_play(table)) == 0 }
  }

  claim result == 0 or tally(self, :in_play(result)) > 0

  :match(top, bottom, progress, _) = self else return 0
  own = if progress is :playing(table, _, _) { table } else { 0 }
  max(own, max(top.highest_busy_table(), bottom.highest_busy_table()))
}

// This minute, or the last one at which anything was recorded if that's later.
pub fn Bracket.caught_up(self, minute: Minute) -> Minute {
  claim result >= minute
  claim every later: Minute {
    (tally(self, :recorded_after(later)) == 0 and later >= minute) == (later >= result)
  }

  :match(top, bottom, progress, _) = self else return minute
  own = match progress {
    :waiting => minute
    :playing(_, at, _) | :awarded(at, _) => max(minute, at)
    :played(_, from, to, _) => max(minute, max(from, to))
  }

  top.caught_up(bottom.caught_up(own))
}

// Something that can be counted in a bracket. The rules are stated as counts, since a count is
// simply the sum of those in the sections, however they're arranged.
pub type Fact =
  | entry(PlayerId)
  | numbered(MatchNumber)
  | table_taken(table: Int, minute: Minute)
  | in_play(table: Int)
  | in_play_anywhere
  // A match that has started, together with all that led up to it.
  | started(Bracket)
  // A match that has a start or a result later than this minute.
  | recorded_after(Minute)

// Whether the section's last match, or its one seat, is a case of the fact.
pub spec fn shows(section: Bracket, fact: Fact) -> Bool {
  :match(_, _, progress, number) = section else return section is :seat(id) and fact == :entry(id)
  match (progress, fact) {
    (_, :numbered(called)) => called == number
    (:waiting, _) => false
    (_, :started(whole)) => whole == section
    (:playing(used, _, _), :in_play(table)) => used == table
    (:playing(..), :in_play_anywhere) => true
    (:playing(used, from, _), :table_taken(table, at)) => used == table and from <= at
    (:played(used, from, to, _), :table_taken(table, at)) => used == table and from <= at < to
    (:playing(_, at, _), :recorded_after(minute)) => at > minute
    (:played(_, from, to, _), :recorded_after(minute)) => max(from, to) > minute
    (:awarded(at, _), :recorded_after(minute)) => at > minute
    else => false
  }
}

pub spec fn tally(section: Bracket, fact: Fact) -> Int {
  claim result >= 0

  here = if shows(section, fact) { 1 } else { 0 }
  :match(top, bottom, ..) = section else return here
  here + tally(top, fact) + tally(bottom, fact)
}

// This is kept apart from `is_settled_by`, so that a slip there can't also weaken the rule.
pub spec fn is_over_by(section: Bracket, minute: Minute) -> Bool {
  :match(_, _, progress, _) = section else return true
  match progress {
    :waiting | :playing(..) => false
    :played(_, _, to, _) => minute >= to
    :awarded(at, _) => minute >= at
  }
}

// No match began before both of the matches that feed it had ended, or ended before it began.
pub spec fn is_in_order(bracket: Bracket) -> Bool {
  :match(top, bottom, progress, _) = bracket else return true
  is_in_order(top) and is_in_order(bottom) and match progress {
    :waiting => true
    :playing(_, from, _) | :awarded(from, _) => is_over_by(top, from) and is_over_by(bottom, from)
    :played(_, from, to, _) => is_over_by(top, from) and is_over_by(bottom, from) and from <= to
  }
}

// The player has a seat in the section, and has won every match on the way out of it.
pub spec fn has_won_through(section: Bracket, id: PlayerId) -> Bool {
  claim if result { section.has_player(id) }

  match section {
    :seat(seated) => seated == id
    :match(top, _, :played(_, _, _, :top) | :awarded(_, :top), _) => has_won_through(top, id)
    :match(_, bottom, :played(_, _, _, :bottom) | :awarded(_, :bottom), _) =>
      has_won_through(bottom, id)
    :match(_, _, :waiting | :playing(..), _) => false
  }
}

// The player whose seat is at a place, if it's a seat.
pub spec fn Bracket.occupant(self, place: [Side]) -> PlayerId? {
  if @at(place) is some(:seat(id)) { id } else { none }
}

// How far the match at a place has got, if there's one there.
pub spec fn Bracket.progress_at(self, place: [Side]) -> Progress? {
  if @at(place) is some(:match(_, _, progress, _)) { progress } else { none }
}

// The number of the match at a place, if there's one there.
pub spec fn Bracket.number_at(self, place: [Side]) -> MatchNumber? {
  if @at(place) is some(:match(_, _, _, number)) { number } else { none }
}

pub spec fn Bracket.has_player(self, id: PlayerId) -> Bool { tally(self, :entry(id)) > 0 }

// The number of the match where two players would meet, if both are in the section.
pub spec fn meeting_number(section: Bracket, one: PlayerId, other: PlayerId) -> MatchNumber? {
  :match(top, bottom, _, number) = section else return none
  if top.has_player(one) and top.has_player(other) { return meeting_number(top, one, other) }
  if bottom.has_player(one) and bottom.has_player(other) {
    return meeting_number(bottom, one, other)
  }

  if section.has_player(one) and section.has_player(other) { number } else { none }
}

// Both have the same of these two players, who'd meet in a match with the same number.
pub spec fn meet_alike(before: Bracket, after: Bracket, one: PlayerId, other: PlayerId) -> Bool {
  after.has_player(one) == before.has_player(one)
    and after.has_player(other) == before.has_player(other)
    and meeting_number(after, one, other) == meeting_number(before, one, other)
}

// Every seat and match is the same in both, apart from how far the match at `place` has got.
pub spec fn is_same_but_for(before: Bracket, after: Bracket, place: [Side]) -> Bool {
  claim every other: Place {
    if result {
      after.occupant(other) == before.occupant(other)
        and after.number_at(other) == before.number_at(other)
        and (other == place or after.progress_at(other) == before.progress_at(other))
    }
  }

  :match(top, bottom, progress, number) = before else return false
  :match(new_top, new_bottom, new_progress, new_number) = after else return false
  if new_number != number { return false }
  [side, ..] = place else return new_top == top and new_bottom == bottom
  new_progress == progress and match side {
    :top => is_same_but_for(top, new_top, place[1..]) and new_bottom == bottom
    :bottom => is_same_but_for(bottom, new_bottom, place[1..]) and new_top == top
  }
}

// One match has this time for its start or its end. All else is the same, down to that match's
// table, length, other time and winner.
pub spec fn is_corrected(
  before: Bracket,
  after: Bracket,
  place: [Side],
  boundary: Boundary,
  time: Minute,
) -> Bool {
  is_same_but_for(before, after, place) and match (before.progress_at(place), boundary) {
    (some(:playing(table, _, length)), :start) =>
      after.progress_at(place) == :playing(table, time, length)
    (some(:played(table, _, to, winner)), :start) =>
      after.progress_at(place) == :played(table, time, to, winner)
    (some(:played(table, from, _, winner)), :end) =>
      after.progress_at(place) == :played(table, from, time, winner)
    else => false
  }
}

// The counts move only by what the corrected match shows, and the order depends only on that
// match and the next.
pub proof fn correction_is_local(
  before: Bracket,
  after: Bracket,
  place: [Side],
  boundary: Boundary,
  time: Minute,
) {
  about is_corrected(before, after, place, boundary, time)

  require is_in_order(before) and is_corrected(before, after, place, boundary, time)

  claim before.at(place) is some(was) and after.at(place) is some(corrected) and every fact: Fact {
    fact is :started(_)
      or tally(after, fact) - tally(before, fact)
        == (if shows(corrected, fact) { 1 } else { 0 }) - (if shows(was, fact) { 1 } else { 0 })
  }

  claim before.at(place) is some(was)
    and after.at(place) is some(corrected)
    and is_in_order(was)
    and is_same_but_for(was, corrected, [])
  claim after.at(place) is some(corrected)
    and is_in_order(after)
      == (is_in_order(corrected)
        and if before.next_match_start(place) is some(next) { is_over_by(corrected, next) })
  claim before.at(place) is some(was)
    and if before.next_match_start(place) is some(next) { is_over_by(was, next) }

  if before is :match(top, bottom, ..)
      and after is :match(new_top, new_bottom, ..)
      and place.size > 0 {
    if place[0] == :top {
      correction_is_local(top, new_top, place[1..], boundary, time)
    } else {
      correction_is_local(bottom, new_bottom, place[1..], boundary, time)
    }
  }
}

// Whether the place is the final's, or feeds a match that hasn't started.
pub spec fn is_next_match_waiting(tree: Bracket, place: [Side]) -> Bool {
  place.is_empty() or tree.at(place[..place.size - 1]) is some(:match(_, _, :waiting, _))
}

// A match can't start before those that feed it, so the next one speaks for all that follow.
pub proof fn next_match_decides_if_open(tree: Bracket, place: [Side]) {
  require is_in_order(tree)
  claim tree.is_open(place) == (tree.at(place) is not none and is_next_match_waiting(tree, place))

  if tree is :match(top, bottom, ..) and place.size > 0 {
    next_match_decides_if_open(if place[0] == :top { top } else { bottom }, place[1..])
  }
}

pub proof fn unfinished_match_is_open(tree: Bracket, place: [Side]) {
  require is_in_order(tree)
  claim if tree.at(place) is some(:match(_, _, progress, _)) and progress.winner() is none {
    tree.is_open(place)
  }

  if tree is :match(top, bottom, ..) and place.size > 0 {
    unfinished_match_is_open(if place[0] == :top { top } else { bottom }, place[1..])
  }
}

// Whether neither place is inside the other.
pub fn are_apart(one: [Side], other: [Side]) -> Bool {
  not one.starts_with(other) and not other.starts_with(one)
}

// Puts another section at an open place.
pub fn Bracket.put(edit self, place: [Side], take section: Bracket) {
  proved require @is_open(place)
  spec replaced = old (@at(place) else self)
  claim every fact: Fact {
    tally(self, fact) == tally(old self, fact) - tally(replaced, fact) + tally(old section, fact)
  }

  claim if is_in_order(old self) { is_in_order(replaced) }
  claim if is_in_order(old self) and is_in_order(old section) { is_in_order(self) }
  claim @at(place) == old section
  claim if is_same_but_for(replaced, old section, []) { is_same_but_for(old self, self, place) }
  claim every other: Place {
    if are_apart(place, other) {
      @at(other) == (old self).at(other) and @is_open(other) == (old self).is_open(other)
    }
  }

  claim every other: Place {
    other.starts_with(place) or @number_at(other) == (old self).number_at(other)
  }

  claim every one: PlayerId {
    every other: PlayerId {
      if meet_alike(replaced, old section, one, other) { meet_alike(old self, self, one, other) }
    }
  }

  [side, ..] = place else {
    self = section
    return
  }

  :match(top, bottom, ..) = edit self else panic("an open place exists")
  if side == :top { top.put(place[1..], section) } else { bottom.put(place[1..], section) }
}

// Rewrites what's recorded for one match, even if those that it leads to have started.
pub fn Bracket.set_progress(edit self, place: [Side], progress: Progress) {
  proved require @progress_at(place) is not none
  claim is_same_but_for(old self, self, place) and @progress_at(place) == progress

  :match(top, bottom, recorded, _) = edit self else panic("there's a match at the place")
  match place.first() {
    none => recorded = progress
    some(:top) => top.set_progress(place[1..], progress)
    some(:bottom) => bottom.set_progress(place[1..], progress)
  }
}
