// When the final is likely to end.
import random
import ./bracket { Bracket, MatchLength, Minute }
import ./dry_run { Length }
import ./night { Night }
import ./pacing { Pace, Spread }
import ./schedule

pub const trials = 200

// A match that has already overrun is given this much longer.
const overtime = 5

// The schedule if every match takes just as long as it's meant to.
pub fn usual_schedule(night: Night, now: Minute, pace: Pace) -> Bracket {
  schedule.play_out(night, now, pace, (meant, so_far) => {
    if so_far <= meant { meant } else { so_far + overtime }
  })
}

// Any length within the spread is as likely as any other, but no match takes under a minute.
fn draw_length(meant: MatchLength, spread: Spread, so_far: Size, edit rng: random.Rng) -> Length {
  shortest = max(meant - spread, max(so_far, 1))
  longest = if so_far <= meant + spread { meant + spread } else { so_far + overtime }
  shortest + rng.below(longest - shortest + 1)
}

// When the final ended on each of many imagined nights, earliest first.
pub type Forecast { pub readonly finishes: List<Minute> }

// The seeds are fixed, so that a figure only moves when the night does.
pub fn Forecast.new(night: Night, now: Minute, pace: Pace) -> Forecast {
  finishes = List.filled_by(trials, trial => {
    var rng = random.new(trial)
    played = schedule.play_out(copy night, now, pace, (meant, so_far) => {
      draw_length(meant, pace.spread, so_far, edit rng)
    })

    schedule.end_of(played) else now
  })

  Forecast { finishes: finishes.sorted() }
}

// The time by which this share of the nights had finished.
pub fn Forecast.finish_by(self, percent: Int) -> Minute {
  require 1 <= percent <= 100

  @finishes[(@finishes.size * percent).ceil_div(100) - 1]
}

pub fn Forecast.likely_finish(self) -> Minute { @finish_by(50) }

pub fn Forecast.chance_by(self, closing: Minute) -> F64 {
  F64(@finishes.count(finish => finish <= closing)) / F64(@finishes.size)
}
