// A night that's being played forward to make a schedule, by the same `start` and `decide` that the
// organizer uses. Each step is proved to be accepted, and to bring the end nearer.
import ./bracket {
  Bracket, MatchLength, Minute, Place, Progress, Side, is_in_order, is_next_match_waiting,
  is_same_but_for, tally,
}
import ./breaks {
  feeders, have_rested, keeps_breaks, keeps_feeders, ready_at, rested_at, step_keeps_feeders,
}
import ./night { Night, are_feeders_over }
import ./pacing { BreakLength, Pace }

// The minutes that a match takes in all.
pub type Length = Int where it >= 1

type Running { place: Place, ends: Minute }

// A match whose players are known, and the minute from which both have rested.
pub data Turn { place: Place, from: Minute }

pub type DryRun { pub readonly night: Night, pub readonly minute: Minute, running: List<Running> }
  claim tally(@night.tree, :recorded_after(@minute)) == 0
  // `running` has each match that's being played, once, and none of them is overdue.
  claim @running.size == tally(@night.tree, :in_play_anywhere)
  claim every it in @running {
    it.ends >= @minute and began_before(@night.tree, it.place, it.ends)
  }
  claim every later in 0..@running.size {
    every earlier in 0..later { @running[earlier].place != @running[later].place }
  }

pub fn DryRun.new(
  take night: Night,
  now: Minute,
  length: fn(MatchLength, Size) -> Length,
) -> DryRun {
  claim never panics except [end_time, "deep recursion"]
  claim identical(result.night, old night) and result.minute >= now

  (minute, places) = (night.tree.caught_up(now), places_in_play(night.tree))
  var running = List<Running>()
  for index, place in places {
    invariant running.size == index
    invariant every i in 0..index {
      running[i].place == places[i]
        and running[i].ends >= minute
        and began_before(night.tree, places[i], running[i].ends)
    }

    proof running_match_has_begun(night.tree, place, minute)
    some(:match(_, _, :playing(_, from, meant), _)) =
      night.tree.at(place) else panic("it's being played")
    running.push(Running { place, ends: end_time(from, meant, minute, length) })
  }

  DryRun { night, minute, running }
}

// Starts matches until no table is free, or none can start before the next one ends. The clock
// moves on to any that has to wait for a break.
pub fn DryRun.fill_tables(edit self, pace: Pace, length: fn(MatchLength, Size) -> Length) {
  claim terminates
  claim never panics except [end_time, rested_at, "deep recursion"]
  claim is_on_course(old @night, @night, old @minute) and @minute >= old @minute
  claim keeps_feeders(old @night.tree, @night.tree)
  claim keeps_breaks(old @night.tree, @night.tree, pace.rest)
  claim steps_left(@night.tree) <= steps_left(old @night.tree)
  claim if (old @night.tree).winner() is none { tally(@night.tree, :in_play_anywhere) > 0 }

  while @night.free_table(@minute) is not none
      and next_up(@night.tree, @minute, pace.rest) is some(turn) {
    invariant @night.tree == old @night.tree or tally(@night.tree, :in_play_anywhere) > 0
    decreases steps_left(@night.tree)

    if turn.from > @minute and @running.any(it => it.ends <= turn.from) { break }
    proof nothing_is_recorded_later(@night.tree, @minute, turn.from)
    @minute = turn.from
    @start(turn.place, pace.length_at(turn.place), length)
  }

  proof idle_night_can_go_on(@night.tree, @minute, pace.rest)
}

fn DryRun.start(
  edit self,
  place: Place,
  meant: MatchLength,
  length: fn(MatchLength, Size) -> Length,
) {
  proved require @night.tree.progress_at(place) == :waiting
    and are_feeders_over(@night.tree, place, @minute)
  proved require @night.free_table(@minute) is not none
  claim never panics except [end_time, "deep recursion"]
  claim is_on_course(old @night, @night, @minute) and @minute == old @minute
  claim keeps_feeders(old @night.tree, @night.tree)
  claim steps_left(@night.tree) < steps_left(old @night.tree)
  claim @night.changes_only(place, old @night)
  claim @night.tree.progress_at(place) is some(:playing(_, from, _)) and from == @minute
  claim feeders(@night.tree, place) == feeders(old @night.tree, place)

  @night.start(place, @minute, meant) catch _ { panic("the match is ready, and a table is free") }
  proof step_is_local(old @night.tree, @night.tree, place)
  @running.push(Running { place, ends: end_time(@minute, meant, @minute, length) })
}

// Moves the clock on to the next end of a match, and ends all that are due then.
pub fn DryRun.end_next_matches(edit self) {
  proved require tally(@night.tree, :in_play_anywhere) > 0
  claim terminates
  claim never panics except ["deep recursion"]
  claim is_on_course(old @night, @night, old @minute) and @minute >= old @minute
  claim steps_left(@night.tree) < steps_left(old @night.tree)
  claim keeps_feeders(old @night.tree, @night.tree) and starts_nothing(old @night.tree, @night.tree)

  due = @running.map(it => it.ends).min() else panic("a match is being played")
  proof nothing_is_recorded_later(@night.tree, @minute, due)
  @minute = due
  while @running.find_where(it => it.ends == due) is some(index) {
    // At least one match is due, which is why the night can't stand still.
    invariant steps_left(@night.tree) < steps_left(old @night.tree)
      or (steps_left(@night.tree) == steps_left(old @night.tree)
        and any it in @running { it.ends == due })
    decreases steps_left(@night.tree)

    @end(index)
  }
}

fn DryRun.end(edit self, index: Int) {
  proved require 0 <= index < @running.size and @running[index].ends == @minute
  claim never panics except ["deep recursion"]
  claim is_on_course(old @night, @night, @minute) and @minute == old @minute
  claim keeps_feeders(old @night.tree, @night.tree)
  claim steps_left(@night.tree) < steps_left(old @night.tree)
  claim starts_nothing(old @night.tree, @night.tree)

  place = @running.remove(index).place
  proof running_match_can_end(@night.tree, place, @minute)
  @night.decide(place, :top, @minute) catch _ { panic("a running match can end") }
  proof step_is_local(old @night.tree, @night.tree, place)
}

// The match that can start soonest. Of several, it's the one that's farthest from the final, since
// the most matches are waiting on it. If all matches take equally long and there are no breaks, no
// other order finishes sooner (Hu, 1961).
pub fn next_up(section: Bracket, now: Minute, rest: BreakLength) -> Turn? {
  claim if result is some(turn) {
    section.progress_at(turn.place) == :waiting
      and are_feeders_over(section, turn.place, now)
      and turn.from >= now
      and have_rested(section, turn.place, turn.from, rest)
  }

  :match(top, bottom, :waiting, _) = section else return none
  if ready_at(top, bottom, now, rest) is some(from) { return Turn { place: [], from } }

  match (next_up(top, now, rest), next_up(bottom, now, rest)) {
    (some(upper), some(lower)) if lower.goes_before(upper) => lower.within(:bottom)
    (some(upper), _) => upper.within(:top)
    (none, some(lower)) => lower.within(:bottom)
    (none, none) => none
  }
}

fn Turn.goes_before(self, other: Turn) -> Bool {
  @from < other.from or (@from == other.from and @place.size > other.place.size)
}

fn Turn.within(self, side: Side) -> Turn { Turn { place: [side] + @place, from: @from } }

fn places_in_play(section: Bracket) -> List<Place> {
  claim result.size == tally(section, :in_play_anywhere)
  claim every place in result { is_playing(section, place) }
  claim every later in 0..result.size {
    every earlier in 0..later { result[earlier] != result[later] }
  }

  :match(top, bottom, progress, _) = section else return []
  var found = places_in_play(top).map(place => [Side.top] + place)
    + places_in_play(bottom).map(place => [Side.bottom] + place)
  if progress is :playing(..) { found.push([]) }
  found
}

// When a match that began at `from` will end. A time that's far beyond any clock overflows here.
pub fn end_time(
  from: Minute,
  meant: MatchLength,
  now: Minute,
  length: fn(MatchLength, Size) -> Length,
) -> Minute {
  proved require from <= now

  max(from + length(meant, now - from), now)
}

// What a plan that's made now may do with a match that has got this far. One that took no time
// could share a table with any other, and not count as a double booking.
pub spec fn is_plan_for(progress: Progress?, planned: Progress?, tables: Int, now: Minute) -> Bool {
  match (progress, planned) {
    (some(:waiting), some(:played(table, from, to, _))) => 1 <= table <= tables and now <= from < to
    (some(:playing(used, began, _)), some(:played(table, from, to, _))) =>
      table == used and from == began and to >= now and to > from
    (some(:waiting), _) | (some(:playing(..)), _) => false
    else => planned == progress
  }
}

// The same, while the plan is still being made.
pub spec fn is_on_course(night: Night, plan: Night, now: Minute) -> Bool {
  identical(plan.players, night.players) and plan.tables == night.tables and every place: Place {
    (progress, planned) = (night.tree.progress_at(place), plan.tree.progress_at(place))
    plan.tree.occupant(place) == night.tree.occupant(place) and match (progress, planned) {
      (some(:waiting), some(:playing(table, from, _))) => 1 <= table <= night.tables and from >= now
      else => planned == progress or is_plan_for(progress, planned, night.tables, now)
    }
  }
}

pub spec fn starts_nothing(before: Bracket, after: Bracket) -> Bool {
  every place: Place {
    if before.progress_at(place) == :waiting { after.progress_at(place) == :waiting }
  }
}

spec fn is_playing(tree: Bracket, place: [Side]) -> Bool {
  tree.progress_at(place) is some(:playing(..))
}

spec fn began_before(tree: Bracket, place: [Side], minute: Minute) -> Bool {
  tree.progress_at(place) is some(:playing(_, from, _)) and from < minute
}

// How many starts and results are still to come.
pub spec fn steps_left(tree: Bracket) -> Int {
  claim result >= 0

  :match(top, bottom, progress, _) = tree else return 0
  steps_left(top) + steps_left(bottom) + steps_of(progress)
}

spec fn steps_of(progress: Progress?) -> Int {
  match progress {
    some(:waiting) => 2
    some(:playing(..)) => 1
    else => 0
  }
}

// Starting or ending a match changes only its own share of the steps that are left, and nothing
// that feeds it or a match that has started.
proof fn step_is_local(before: Bracket, after: Bracket, place: [Side]) {
  require is_in_order(before) and is_same_but_for(before, after, place)
  require before.progress_at(place) is some(:waiting | :playing(..))
  claim steps_left(after) - steps_left(before)
    == steps_of(after.progress_at(place)) - steps_of(before.progress_at(place))
  claim every other: Place {
    if other == place or before.progress_at(other) != :waiting {
      feeders(after, other) == feeders(before, other)
    }
  }

  counts_one_step(before, after, place)
  bracket.unfinished_match_is_open(before, place)
  prove every other: Place {
    if other == place or before.progress_at(other) != :waiting {
      feeders(after, other) == feeders(before, other)
    }
  } by {
    step_keeps_feeders(before, after, place, other)
  }
}

proof fn counts_one_step(before: Bracket, after: Bracket, place: [Side]) {
  require is_same_but_for(before, after, place)
  claim steps_left(after) - steps_left(before)
    == steps_of(after.progress_at(place)) - steps_of(before.progress_at(place))
}

proof fn running_match_can_end(tree: Bracket, place: [Side], minute: Minute) {
  require is_in_order(tree)
    and is_playing(tree, place)
    and tally(tree, :recorded_after(minute)) == 0
  claim are_feeders_over(tree, place, minute) and is_next_match_waiting(tree, place)

  if tree is :match(top, bottom, ..) and place.size > 0 {
    running_match_can_end(if place[0] == :top { top } else { bottom }, place[1..], minute)
  }
}

proof fn running_match_has_begun(tree: Bracket, place: [Side], minute: Minute) {
  require tally(tree, :recorded_after(minute)) == 0
  claim if tree.progress_at(place) is some(:playing(_, from, _)) { from <= minute }

  if tree is :match(top, bottom, ..) and place.size > 0 {
    running_match_has_begun(if place[0] == :top { top } else { bottom }, place[1..], minute)
  }
}

proof fn nothing_is_recorded_later(tree: Bracket, minute: Minute, later: Minute) {
  require later >= minute and tally(tree, :recorded_after(minute)) == 0
  claim tally(tree, :recorded_after(later)) == 0
}

proof fn idle_night_can_go_on(tree: Bracket, minute: Minute, rest: BreakLength) {
  require tally(tree, :recorded_after(minute)) == 0
  claim if tally(tree, :in_play_anywhere) == 0 {
    tree.is_table_free(1, minute)
      and (tree.is_settled_by(minute) or next_up(tree, minute, rest) is not none)
  }

  if tree is :match(top, bottom, ..) {
    idle_night_can_go_on(top, minute, rest)
    idle_night_can_go_on(bottom, minute, rest)
  }
}
