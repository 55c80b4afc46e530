// When the final is likely to end.
import random
import ./bracket { Bracket, MatchLength, Minute }
import ./dry_run { Length }
import ./night { Night }
import ./pacing { Pace, Spread }
import ./schedule

pub const trials = 200

// A match that has already overrun is given this much longer.
const overtime = 5

// The schedule if every match takes just as long as it's meant to.
pub fn usual_schedule(night: Night, now: Minute, pace: Pace) -> Bracket {
  schedule.play_out(night, now, pace, (meant, so_far) => {
    if so_far <= meant { meant } else { so_far + overtime }
  })
}

// Any length within the spread is as likely as any other, but no match takes under a minute.
fn draw_length(meant: MatchLength, spread: Spread, so_far: Size, edit rng: random.Rng) -> Length {
  shortest = max(meant - spread, max(so_far, 1))
  longest = if so_far <= meant + spread { meant + spread } else { so_far + overtime }
  shortest + rng.below(longest - shortest + 1)
}

// When the final ended on each of many imagined nights, earliest first.
pub type Forecast { pub readonly finishes: List<Minute> }

// The seeds are fixed, so that a figure only moves when the night does.
fn finish_of(trial: Int, night: Night, now: Minute, pace: Pace) -> Minute {
  var rng = random.new(trial)
  played = schedule.play_out(night, now, pace, (meant, so_far) => {
    draw_length(meant, pace.spread, so_far, edit rng)
  })

  schedule.end_of(played) else now
}

pub fn Forecast.new(night: Night, now: Minute, pace: Pace) -> Forecast {
  claim result.finishes
    == range_list(0, trials).map(trial => finish_of(trial, night, now, pace)).sorted()

  finishes = List.filled_by(trials, trial => finish_of(trial, night, now, pace))
  Forecast { finishes: finishes.sorted() }
}

// Whether at least 9 in 10 of the nights had ended by closing time.
pub fn Forecast.is_in_time(self, closing: Minute) -> Bool {
  10 * @finishes.count(finish => finish <= closing) >= 9 * @finishes.size
}

// The forecast, if it's in time. This gives up as soon as too many nights have been late, so that
// many hopeless changes can be tried quickly.
pub fn forecast_in_time(night: Night, now: Minute, pace: Pace, closing: Minute) -> Forecast? {
  claim if Forecast(night, now, pace) returns whole {
    result == if whole.is_in_time(closing) { some(whole) } else { none }
  }

  spec all = range_list(0, trials).map(trial => finish_of(trial, night, now, pace))
  proof sorting_keeps_the_count(all, closing)
  var finishes = List<Minute>(), late = 0
  for trial in 0..trials {
    invariant finishes == all[..trial] and late == trial - finishes.count(it => it <= closing)
    invariant 10 * late <= trials

    finish = finish_of(trial, night, now, pace)
    finishes.push(finish)
    if finish > closing { late += 1 }
    prove all == finishes + all[trial + 1..]
    if 10 * late > trials { return none }
  }

  Forecast { finishes: finishes.sorted() }
}

proof fn sorting_keeps_the_count(finishes: [Minute], closing: Minute) {
  claim finishes.sorted().count(it => it <= closing) == finishes.count(it => it <= closing)

  prove is_permutation(finishes.sorted(), finishes)

  permutation_filter(finishes.sorted(), finishes, it => it <= closing)
  permutation_size(
    finishes.sorted().filter(it => it <= closing),
    finishes.filter(it => it <= closing),
  )
}

// The time by which this share of the nights had finished.
pub fn Forecast.finish_by(self, percent: Int) -> Minute {
  require 1 <= percent <= 100

  @finishes[(@finishes.size * percent).ceil_div(100) - 1]
}

pub fn Forecast.likely_finish(self) -> Minute { @finish_by(50) }

pub fn Forecast.chance_by(self, closing: Minute) -> F64 {
  F64(@finishes.count(finish => finish <= closing)) / F64(@finishes.size)
}
