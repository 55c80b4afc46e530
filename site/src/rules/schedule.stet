// A schedule is the night itself, played forward to its end. It's made by the same `start` and
// `decide` that the organizer uses, so the claims on Night hold for it too.
import ./bracket { Bracket, MatchLength, Minute, Place, Side, is_in_order, tally }
import ./breaks { keeps_breaks, rested_at }
import ./dry_run { DryRun, Length, end_time, is_on_course, is_plan_for, steps_left }
import ./night { Night }
import ./pacing { Pace }

// `length` is given the minutes that a match is meant to take and has taken so far, and says how
// long it takes in all. Who wins makes no difference to the times, so the winners in the result
// mean nothing.
pub fn play_out(
  take night: Night,
  now: Minute,
  pace: Pace,
  length: fn(MatchLength, Size) -> Length,
) -> Bracket {
  claim terminates
  claim never panics except [end_time, rested_at, "deep recursion"]
  claim result is :seat(_) or (result is :match(_, _, final, _) and final.winner() is not none)
  claim every id: Int {
    tally(result, :entry(id)) == (if (old night).players.has(id) { 1 } else { 0 })
  }

  claim every place: Place {
    result.occupant(place) == (old night).tree.occupant(place)
      and is_plan_for(
        (old night).tree.progress_at(place),
        result.progress_at(place),
        (old night).tables,
        now,
      )
  }

  claim keeps_breaks((old night).tree, result, pace.rest)
  claim is_in_order(result)
  claim every table: Int {
    every at: Minute { tally(result, :table_taken(table, at)) <= 1 }
  }

  var run = DryRun(night, now, length)
  while run.night.tree.winner() is none {
    invariant is_on_course(old night, run.night, now) and run.minute >= now

    // A break that was kept stays kept, since no step changes what feeds a started match.
    invariant keeps_breaks((old night).tree, run.night.tree, pace.rest)
    decreases steps_left(run.night.tree)

    run.fill_tables(pace, length)
    run.end_next_matches()
  }

  prove every place: Place {
    run.night.tree.progress_at(place) is not some(:waiting | :playing(..))
  } by {
    all_end_before_the_final(run.night.tree, place)
  }

  run.night.tree
}

proof fn all_end_before_the_final(tree: Bracket, place: [Side]) {
  require is_in_order(tree) and tree is not :match(_, _, :waiting | :playing(..), _)
  claim tree.progress_at(place) is not some(:waiting | :playing(..))

  if tree is :match(top, bottom, ..) and place.size > 0 {
    all_end_before_the_final(if place[0] == :top { top } else { bottom }, place[1..])
  }
}

// When the section's last match ended, if it has.
pub fn end_of(section: Bracket) -> Minute? {
  match section {
    :match(_, _, :played(_, _, end, _), _) | :match(_, _, :awarded(end, _), _) => end
    else => none
  }
}

pub data Booking { table: Int, from: Minute, to: Minute }

pub fn booking(schedule: Bracket, place: [Side]) -> Booking? {
  some(:match(_, _, :played(table, from, to, _), _)) = schedule.at(place) else return none
  Booking { table, from, to }
}
