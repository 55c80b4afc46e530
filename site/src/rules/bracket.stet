// The tree of matches, the two edits that all the others are made from, and questions about it.
import json { Json }

part bracket_specs

pub type PlayerId = Int

// A time, in minutes after the midnight that began the night's day.
pub type Minute = Int

// What a match is called, when its players are summoned and when they report.
pub type MatchNumber = Int

pub type MatchLength = Int where 1 <= it <= 600, "A match takes from 1 to 600 minutes."

pub type Side = top | bottom
pub Side is Json

pub fn Side.opposite(self) -> Side {
  if self == :top { :bottom } else { :top }
}

// The way from the final to a section. The final's own place is empty.
pub type Place = List<Side>

pub type Progress =
  | waiting
  // `length` is what its players were told as they sat down.
  | playing(table: Int, from: Minute, length: MatchLength)
  | played(table: Int, from: Minute, to: Minute, winner: Side)
  // Decided without taking a table, as when someone concedes.
  | awarded(at: Minute, winner: Side)

// One of the two times that are recorded for a match at a table.
pub type Boundary = start | end
pub Boundary is Json

// A whole bracket, or any section of one. A match with a missing side can't be written, so a bye
// is just a seat that's nearer to the final than the farthest one.
pub type Bracket =
  | seat(PlayerId)
  | match(top: Bracket, bottom: Bracket, progress: Progress, number: MatchNumber)

pub fn Progress.winner(self) -> Side? {
  match self {
    :played(_, _, _, winner) | :awarded(_, winner) => winner
    :waiting | :playing(..) => none
  }
}

// It's none unless the match has taken a table, and has got that far.
pub fn Progress.time_of(self, boundary: Boundary) -> Minute? {
  match (self, boundary) {
    (:playing(_, from, _), :start) | (:played(_, from, _, _), :start) => from
    (:played(_, _, to, _), :end) => to
    else => none
  }
}

// The section at a place, if there is one.
pub fn Bracket.at(self, place: [Side]) -> read Bracket? {
  [side, ..] = place else return self
  :match(top, bottom, ..) = self else return none
  if side == :top { top.at(place[1..]) } else { bottom.at(place[1..]) }
}

// Whether the place exists, and none of the matches that it leads to has started.
pub fn Bracket.is_open(self, place: [Side]) -> Bool {
  claim if result { @at(place) is not none }

  [side, ..] = place else return true
  :match(top, bottom, :waiting, _) = self else return false
  if side == :top { top.is_open(place[1..]) } else { bottom.is_open(place[1..]) }
}

// Whether neither place is inside the other.
pub fn are_apart(one: [Side], other: [Side]) -> Bool {
  not one.starts_with(other) and not other.starts_with(one)
}

// Puts another section at an open place.
pub fn Bracket.put(edit self, place: [Side], take section: Bracket) {
  proved require @is_open(place)
  spec replaced = old (@at(place) else self)
  claim every fact: Fact {
    tally(self, fact) == tally(old self, fact) - tally(replaced, fact) + tally(old section, fact)
  }

  claim if is_in_order(old self) { is_in_order(replaced) }
  claim if is_in_order(old self) and is_in_order(old section) { is_in_order(self) }
  claim @at(place) == old section
  claim if is_same_but_for(replaced, old section, []) { is_same_but_for(old self, self, place) }
  claim every other: Place {
    if are_apart(place, other) {
      @at(other) == (old self).at(other) and @is_open(other) == (old self).is_open(other)
    }
  }

  claim every other: Place {
    other.starts_with(place) or @number_at(other) == (old self).number_at(other)
  }

  claim every one: PlayerId {
    every other: PlayerId {
      if meet_alike(replaced, old section, one, other) { meet_alike(old self, self, one, other) }
    }
  }

  [side, ..] = place else {
    self = section
    return
  }

  :match(top, bottom, ..) = edit self else panic("an open place exists")
  if side == :top { top.put(place[1..], section) } else { bottom.put(place[1..], section) }
}

// Rewrites what's recorded for one match, even if those that it leads to have started.
pub fn Bracket.set_progress(edit self, place: [Side], progress: Progress) {
  proved require @progress_at(place) is not none
  claim is_same_but_for(old self, self, place) and @progress_at(place) == progress

  :match(top, bottom, recorded, _) = edit self else panic("there's a match at the place")
  match place.first() {
    none => recorded = progress
    some(:top) => top.set_progress(place[1..], progress)
    some(:bottom) => bottom.set_progress(place[1..], progress)
  }
}

// The place of every seat and match, from top to bottom, with each match after its two sides.
pub fn Bracket.places(self, prefix: [Side] = []) -> List<Place> {
  :match(top, bottom, ..) = self else return [prefix]
  var found = top.places(prefix + [Side.top]) + bottom.places(prefix + [Side.bottom])
  found.push(prefix)
  found
}

pub fn Bracket.seats(self) -> Map<PlayerId, Place> {
  var found = Map<PlayerId, Place>()
  for place in @places() {
    if @at(place) is some(:seat(id)) { found[id] = place }
  }

  found
}

// The number of matches on the longest road through the section.
pub fn Bracket.rounds(self) -> Int {
  claim result >= 0

  :match(top, bottom, ..) = self else return 0
  1 + max(top.rounds(), bottom.rounds())
}

// The players from top to bottom.
pub fn Bracket.players(self) -> List<PlayerId> {
  claim every id: PlayerId { result.count_of(id) == tally(self, :entry(id)) }

  match self {
    :seat(id) => [id]
    :match(top, bottom, ..) => top.players() + bottom.players()
  }
}

// Whether it's known by this minute who comes out of the section.
pub fn Bracket.is_settled_by(self, minute: Minute) -> Bool {
  match self {
    :seat(_) => true
    :match(_, _, :played(_, _, end, _), _) | :match(_, _, :awarded(end, _), _) => end <= minute
    :match(..) => false
  }
}

// Who has come out of the section, if that's known.
pub fn Bracket.winner(self) -> PlayerId? {
  claim if is_in_order(self) {
    (result is none) == (self is :match(_, _, :waiting | :playing(..), _))
  }

  claim if result is some(id) { has_won_through(self, id) }

  match self {
    :seat(id) => id
    :match(top, bottom, progress, _) => match try progress.winner() {
      :top => top.winner()
      :bottom => bottom.winner()
    }
  }
}

// Whether a match could sit down at the table at this minute, and stay as long as it liked.
pub fn Bracket.is_table_free(self, table: Int, from: Minute) -> Bool {
  claim every at: Minute {
    if result and at >= from { tally(self, :table_taken(table, at)) == 0 }
  }

  claim if result { tally(self, :in_play(table)) == 0 }
  claim result or tally(self, :in_play(table)) > 0 or tally(self, :recorded_after(from)) > 0

  :match(top, bottom, progress, _) = self else return true
  is_in_the_way = match progress {
    :playing(used, _, _) => used == table
    :played(used, _, end, _) => used == table and end > from
    :waiting | :awarded(_, _) => false
  }

  not is_in_the_way and top.is_table_free(table, from) and bottom.is_table_free(table, from)
}

// A minute in which some match had the table, from `from` up to but not including `to`.
pub fn Bracket.minute_taken(self, table: Int, from: Minute, to: Minute) -> Minute? {
  claim if result is some(at) { from <= at < to and tally(self, :table_taken(table, at)) > 0 }
  claim if result is none {
    every at in from..to { tally(self, :table_taken(table, at)) == 0 }
  }

  :match(top, bottom, progress, _) = self else return none
  match progress {
    :playing(used, start, _) if used == table and max(from, start) < to => max(from, start)
    :played(used, start, end, _) if used == table and max(from, start) < min(to, end) =>
      max(from, start)
    else => if top.minute_taken(table, from, to) is some(at) {
      at
    } else {
      bottom.minute_taken(table, from, to)
    }
  }
}

// When the match that this place feeds was started or conceded, if it has been.
pub fn Bracket.next_match_start(self, place: [Side]) -> Minute? {
  if place.is_empty() { return none }
  some(:match(_, _, progress, _)) = @at(place[..place.size - 1]) else return none
  match progress {
    :waiting => none
    :playing(_, from, _) | :played(_, from, _, _) | :awarded(from, _) => from
  }
}

// It's 0 if no match is being played.
pub fn Bracket.highest_busy_table(self) -> Int {
  claim every table: Int {
    if table > result { tally(self, :in_play(table)) == 0 }
  }

  claim result == 0 or tally(self, :in_play(result)) > 0

  :match(top, bottom, progress, _) = self else return 0
  own = if progress is :playing(table, _, _) { table } else { 0 }
  max(own, max(top.highest_busy_table(), bottom.highest_busy_table()))
}

// This minute, or the last one at which anything was recorded if that's later.
pub fn Bracket.caught_up(self, minute: Minute) -> Minute {
  claim result >= minute
  claim every later: Minute {
    (tally(self, :recorded_after(later)) == 0 and later >= minute) == (later >= result)
  }

  :match(top, bottom, progress, _) = self else return minute
  own = match progress {
    :waiting => minute
    :playing(_, at, _) | :awarded(at, _) => max(minute, at)
    :played(_, from, to, _) => max(minute, max(from, to))
  }

  top.caught_up(bottom.caught_up(own))
}
