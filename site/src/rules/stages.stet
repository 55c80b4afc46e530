// What can be done with a match at the stage that it has reached, so that the page offers no more.
import ./bracket { Minute, Side }
import ./breaks { ready_at }
import ./journal { Evening }

// Both players are known, and the winner's next match hasn't started.
pub fn can_decide(evening: Evening, place: [Side]) -> Bool {
  evening.phase != :planning
    and evening.night.tree.is_open(place)
    and evening.night.tree.at(place) is some(:match(top, bottom, ..))
    and top.winner() is not none
    and bottom.winner() is not none
}

// A break is no bar, since its players may choose to go early.
pub fn can_start(evening: Evening, place: [Side], now: Minute) -> Bool {
  evening.night.progress(place) == :waiting
    and can_decide(evening, place)
    and evening.night.free_table(now) is not none
}

// There's a start or a result to take back, and the next match hasn't started.
pub fn can_reset(evening: Evening, place: [Side]) -> Bool {
  evening.night.tree.is_open(place)
    and evening.night.progress(place) is some(progress)
    and progress != :waiting
}

// When the later break ends, if the match has both of its players and is waiting for either.
pub fn break_end(evening: Evening, place: [Side], now: Minute) -> Minute? {
  some(:match(top, bottom, :waiting, _)) = evening.night.tree.at(place) else return none
  end = try ready_at(top, bottom, now, evening.pace.rest)
  if end > now { end } else { none }
}

// Whether some match is being played to a length that its round no longer has.
pub fn has_kept_length(evening: Evening) -> Bool {
  evening.night.tree.places().any(place => {
    evening.night.progress(place) is some(:playing(_, _, kept))
      and kept != evening.pace.length_at(place)
  })
}
