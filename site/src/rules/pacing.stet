// How long the matches are meant to take, and how long their winners rest.
import json { Json }
import ./bracket { MatchLength, Side }

pub type Spread = Int where 0 <= it <= 600, "Give or take from 0 to 600 minutes."
pub type BreakLength = Int where 0 <= it <= 30, "A break takes from 0 to 30 minutes."

// A match takes `usual` minutes unless its round has a length of its own, give or take `spread`.
pub data Pace {
  usual: MatchLength = 40,
  spread: Spread = 10,
  semifinal: MatchLength? = none,
  final: MatchLength? = none,
  rest: BreakLength = 0,
}

pub Pace is Json

// The length of a match that starts at this place.
pub fn Pace.length_at(self, place: [Side]) -> MatchLength {
  match place.size {
    0 => @final else @usual
    1 => @semifinal else @usual
    else => @usual
  }
}
