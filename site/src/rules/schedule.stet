// A schedule is the night itself, played forward to its end. It's made by the same `start` and
// `decide` that the organizer uses, so the claims on Night hold for it too.
import ./bracket { Bracket, Minute, Place, Side, is_in_order, tally }
import ./night { Night }

type Running { place: Place, ends: Minute }

// `length` is given the minutes that a match has taken so far, and says how long it takes in all.
// Who wins makes no difference to the times, so the winners in the result mean nothing.
pub fn play_out(take night: Night, now: Minute, length: fn(Int) -> Int) -> Bracket {
  claim result is :seat(_) or (result is :match(_, _, final) and final.winner() is not none)
  claim every id: Int {
    tally(result, :entry(id)) == (if (old night).players.has(id) { 1 } else { 0 })
  }

  claim is_in_order(result)
  claim every table: Int {
    every at: Minute { tally(result, :table_taken(table, at)) <= 1 }
  }

  var running = List<Running>(), minute = now
  for place in night.tree.places() {
    if night.tree.at(place) is some(:match(_, _, :playing(_, from))) {
      running.push(Running { place, ends: max(from + length(now - from), now) })
    }
  }

  while night.tree.winner() is none {
    while night.free_table(minute) is not none and next_up(night.tree, minute) is some(place) {
      night.start(place, minute) catch _ { panic("the match is ready, and a table is free") }
      running.push(Running { place, ends: minute + length(0) })
    }

    minute = running.map(it => it.ends).min() else panic("an unfinished night has a match to play")
    for ended in running.filter(it => it.ends == minute) {
      night.decide(ended.place, :top, minute) catch _ { panic("a running match can end") }
    }

    running.retain(it => it.ends > minute)
  }

  night.tree
}

// The ready match that's farthest from the final, since the most matches are waiting on it. If all
// matches take equally long, no other order finishes sooner (Hu, 1961).
pub fn next_up(section: Bracket, now: Minute) -> Place? {
  :match(top, bottom, :waiting) = section else return none
  if top.is_settled_by(now) and bottom.is_settled_by(now) { return Place() }
  match (next_up(top, now), next_up(bottom, now)) {
    (some(upper), some(lower)) if lower.size > upper.size => [Side.bottom] + lower
    (some(upper), _) => [Side.top] + upper
    (none, some(lower)) => [Side.bottom] + lower
    (none, none) => none
  }
}

// When the section's last match ended, if it has.
pub fn end_of(section: Bracket) -> Minute? {
  match section {
    :match(_, _, :played(_, _, end, _)) | :match(_, _, :awarded(end, _)) => end
    else => none
  }
}

pub data Booking { table: Int, from: Minute, to: Minute }

pub fn booking(schedule: Bracket, place: [Side]) -> Booking? {
  some(:match(_, _, :played(table, from, to, _))) = schedule.at(place) else return none
  Booking { table, from, to }
}
