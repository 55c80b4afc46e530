// Single changes that would bring a late night in before closing.
import ./bracket { MatchLength, Minute }
import ./forecast { Forecast, forecast_in_time }
import ./journal { Change, Evening }
import ./night { TableCount }
import ./pacing { BreakLength, Pace }
import ./reshaping { keeps_started_matches }

// No offer leaves a match shorter than this.
const shortest_match = 10

pub type Remedy = add_tables(count: Int) | cut_breaks(to: BreakLength) | shorten(minutes: Int)

// `outlook` is the forecast once the change has been made.
pub data Offer { key remedy: Remedy, change: Change, outlook: Forecast }

// The mildest remedy of each kind that's enough by itself.
pub fn find_time(evening: Evening, now: Minute) -> List<Offer> {
  claim every offer in result { offer.is_honest(evening, now) }

  kinds = [
    [1, 2, 3, 4].map(count => Remedy.add_tables(count)),
    [25, 20, 15, 10, 5, 0].map(rest => Remedy.cut_breaks(rest)),
    [5, 10, 15, 20, 25, 30].map(minutes => Remedy.shorten(minutes)),
  ]
  kinds.filter_map(remedies => first_offer(evening, now, remedies))
}

// Each is tried in turn, since a stronger remedy can change the order of play for the worse.
fn first_offer(evening: Evening, now: Minute, remedies: [Remedy]) -> Offer? {
  claim if result is some(offer) { offer.is_honest(evening, now) }

  for remedy in remedies {
    change = remedy.change(evening) else continue
    after = changed(copy evening, change)
    outlook = forecast_in_time(after.night, now, after.pace, after.closes()) else continue
    return Offer { remedy, change, outlook }
  }

  none
}

// It's none if the remedy would go past a limit, or wouldn't cut anything.
fn Remedy.change(self, evening: Evening) -> Change? {
  pace = evening.pace
  match self {
    :add_tables(count) => :set_tables(try TableCount.of(evening.night.tables + count))
    :cut_breaks(rest) => if rest < pace.rest { :set_pace(Pace { ..pace, rest }) } else { none }
    :shorten(minutes) => {
      var quicker = Pace { ..pace, usual: try shortened(pace.usual, minutes) }
      if pace.semifinal is some(length) { quicker.semifinal = try shortened(length, minutes) }
      if pace.final is some(length) { quicker.final = try shortened(length, minutes) }
      :set_pace(quicker)
    }
  }
}

fn shortened(length: MatchLength, minutes: Int) -> MatchLength? {
  if length - minutes >= shortest_match { length - minutes } else { none }
}

fn changed(take evening: Evening, change: Change) -> Evening {
  evening.apply(change) catch _ { panic("more tables and a new pace are never refused") }
  evening
}

// Taking the offer gives just the forecast that it shows, which is in time, and changes no match
// that has started.
spec fn Offer.is_honest(self, evening: Evening, now: Minute) -> Bool {
  if changed(evening, @change) returns after {
    keeps_started_matches(evening.night.tree, after.night.tree)
      and if Forecast(after.night, now, after.pace) returns given {
        given == @outlook and given.is_in_time(after.closes())
      }
  }
}
