// A schedule is the night itself, played forward to its end. It's made by the same `start` and
// `decide` that the organizer uses, so the claims on Night hold for it too.
import ./bracket { Bracket, Minute, Place, Progress, Side, is_in_order, tally }
import ./night { Night }

// The minutes that a match takes in all.
pub type Length = Int where it >= 1

type Running { place: Place, ends: Minute }

// What a plan that's made now may do with a match that has got this far.
spec fn is_plan_for(progress: Progress?, planned: Progress?, tables: Int, now: Minute) -> Bool {
  match (progress, planned) {
    (some(:waiting), some(:played(table, from, _, _))) => 1 <= table <= tables and from >= now
    (some(:playing(used, began)), some(:played(table, from, to, _))) =>
      table == used and from == began and to >= now
    (some(:waiting), _) | (some(:playing(_, _)), _) => false
    else => planned == progress
  }
}

// The same, while the plan is still being made.
spec fn is_on_course(night: Night, plan: Night, now: Minute) -> Bool {
  plan.tables == night.tables and every place: Place {
    (progress, planned) = (night.tree.progress_at(place), plan.tree.progress_at(place))
    plan.tree.occupant(place) == night.tree.occupant(place) and match (progress, planned) {
      (some(:waiting), some(:playing(table, from))) => 1 <= table <= night.tables and from >= now
      else => planned == progress or is_plan_for(progress, planned, night.tables, now)
    }
  }
}

// The match hadn't ended in the night, and has a table in the plan.
spec fn is_seated(night: Night, plan: Night, place: Place) -> Bool {
  night.tree.progress_at(place) is some(:waiting | :playing(_, _))
    and plan.tree.progress_at(place) is some(:playing(_, _) | :played(_, _, _, _))
}

// `length` is given the minutes that a match has taken so far, and says how long it takes in all.
// Who wins makes no difference to the times, so the winners in the result mean nothing.
pub fn play_out(take night: Night, now: Minute, length: fn(Int) -> Length) -> Bracket {
  claim result is :seat(_) or (result is :match(_, _, final) and final.winner() is not none)
  claim every id: Int {
    tally(result, :entry(id)) == (if (old night).players.has(id) { 1 } else { 0 })
  }

  claim every place: Place {
    result.occupant(place) == (old night).tree.occupant(place)
      and is_plan_for(
        (old night).tree.progress_at(place),
        result.progress_at(place),
        (old night).tables,
        now,
      )
  }

  claim is_in_order(result)
  claim every table: Int {
    every at: Minute { tally(result, :table_taken(table, at)) <= 1 }
  }

  var running = List<Running>(), minute = now
  for place in night.tree.places() {
    invariant every it in running { it.ends >= now and is_seated(old night, night, it.place) }

    if night.tree.at(place) is some(:match(_, _, :playing(_, from))) {
      running.push(Running { place, ends: max(from + length(now - from), now) })
    }
  }

  while night.tree.winner() is none {
    invariant is_on_course(old night, night, now) and minute >= now
    invariant every it in running { it.ends >= now and is_seated(old night, night, it.place) }

    while night.free_table(minute) is not none and next_up(night.tree, minute) is some(place) {
      invariant is_on_course(old night, night, now)
      invariant every it in running { it.ends >= now and is_seated(old night, night, it.place) }

      night.start(place, minute) catch _ { panic("the match is ready, and a table is free") }
      running.push(Running { place, ends: minute + length(0) })
    }

    minute = running.map(it => it.ends).min() else panic("an unfinished night has a match to play")
    for ended in running.filter(it => it.ends == minute) {
      invariant is_on_course(old night, night, now)
      invariant every it in running { it.ends >= now and is_seated(old night, night, it.place) }

      night.decide(ended.place, :top, minute) catch _ { panic("a running match can end") }
    }

    running.retain(it => it.ends > minute)
  }

  prove every place: Place {
    night.tree.progress_at(place) is not some(:waiting | :playing(_, _))
  } by {
    all_end_before_the_final(night.tree, place)
  }

  night.tree
}

proof fn all_end_before_the_final(tree: Bracket, place: [Side]) {
  require is_in_order(tree) and tree is not :match(_, _, :waiting | :playing(_, _))
  claim tree.progress_at(place) is not some(:waiting | :playing(_, _))

  if tree is :match(top, bottom, _) and place.size > 0 {
    all_end_before_the_final(if place[0] == :top { top } else { bottom }, place[1..])
  }
}

// The ready match that's farthest from the final, since the most matches are waiting on it. If all
// matches take equally long, no other order finishes sooner (Hu, 1961).
pub fn next_up(section: Bracket, now: Minute) -> Place? {
  :match(top, bottom, :waiting) = section else return none
  if top.is_settled_by(now) and bottom.is_settled_by(now) { return Place() }
  match (next_up(top, now), next_up(bottom, now)) {
    (some(upper), some(lower)) if lower.size > upper.size => [Side.bottom] + lower
    (some(upper), _) => [Side.top] + upper
    (none, some(lower)) => [Side.bottom] + lower
    (none, none) => none
  }
}

// When the section's last match ended, if it has.
pub fn end_of(section: Bracket) -> Minute? {
  match section {
    :match(_, _, :played(_, _, end, _)) | :match(_, _, :awarded(end, _)) => end
    else => none
  }
}

pub data Booking { table: Int, from: Minute, to: Minute }

pub fn booking(schedule: Bracket, place: [Side]) -> Booking? {
  some(:match(_, _, :played(table, from, to, _))) = schedule.at(place) else return none
  Booking { table, from, to }
}
