// Steps of a night that are made of several changes.
import random
import ./bracket { Bracket, Minute, Side }
import ./dry_run { next_up }
import ./forecast { usual_schedule }
import ./journal { Change, Evening }
import ./night { Night }
import ./odds
import ./pacing { Pace }
import ./schedule { booking }

// Fills the free tables with players who have rested, in the order that the schedule assumes.
pub fn seating(take night: Night, now: Minute, pace: Pace) -> List<Change> {
  var starts = List<Change>()
  while next_up(night.tree, now, pace.rest) is some(turn) and turn.from == now {
    night.start(turn.place, now, pace.length_at(turn.place)) catch _ { break }
    starts.push(:start(turn.place, now))
  }

  starts
}

// One step of a rehearsal. It fills any free tables, or else goes on to the plan's next start or
// end. Winners are drawn by their ratings.
pub fn play_on(evening: Evening, seed: Int) -> List<Change> {
  (night, now) = (evening.night, evening.latest)
  starts = seating(night, now, evening.pace)
  if not starts.is_empty() { return starts }

  planned = usual_schedule(night, now, evening.pace)
  playing = night.tree.places().filter(place => night.progress(place) is some(:playing(..)))
  due = playing.filter_map(place => booking(planned, place)?.to).min()

  // As in the plan, a match that ends just as a break does gives up its table first.
  if next_start(night, planned) is some(start) and start < (due else Int.max_value()) {
    return seating(night, start, evening.pace)
  }

  end = due else return []
  var rng = random.new(seed), results = List<Change>()
  for place in playing.filter(it => booking(planned, it)?.to == end) {
    some(:match(top, bottom, ..)) = night.tree.at(place) else continue
    winner = if rng.chance(odds.section_chance(night, top, bottom)) {
      Side.top
    } else {
      Side.bottom
    }

    results.push(:decide(place, winner, end))
  }

  results
}

fn next_start(night: Night, planned: Bracket) -> Minute? {
  night.tree.places()
    .filter(place => night.progress(place) == :waiting)
    .filter_map(place => booking(planned, place)?.from)
    .min()
}
