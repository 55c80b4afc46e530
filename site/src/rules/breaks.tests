// The plan, beside a shop that's run a minute at a time, where each player has their own break.
import ./bracket { Place, PlayerId, Side }
import ./forecast { Forecast, usual_schedule }
import ./journal { Evening }
import ./pacing { Pace }
import ./running
import ./samples { half_played_evening, night_of }
import ./schedule { Booking, booking, end_of }

fn bookings(tree: Bracket) -> Map<Place, Booking> {
  Map.of(tree.places().filter_map(place => some((place, try booking(tree, place)))), it => it)
}

// `winners` has who is through from each place, and `last_played` when they last left a table.
data Shop {
  winners: Map<Place, PlayerId> = Map(),
  last_played: Map<PlayerId, Minute> = Map(),
  booked: Map<Place, Booking> = Map(),
}

fn Shop.new(tree: Bracket, now: Minute) -> Shop {
  var shop = Shop {}
  for place in tree.places() {
    match tree.at(place) {
      some(:seat(id)) => shop.winners[place] = id
      some(:match(_, _, :awarded(_, side), _)) => shop.advance(place, side)
      some(:match(_, _, :played(table, from, to, side), _)) => {
        shop.booked[place] = Booking { table, from, to }
        shop.advance(place, side)
      }
      some(:match(_, _, :playing(table, from, length), _)) => {
        to = if from + length < now { now + 5 } else { from + length }
        shop.booked[place] = Booking { table, from, to }
      }
      else => {}
    }
  }

  shop
}

fn Shop.advance(edit self, place: Place, side: Side) {
  winner = @winners.get(place + [side]) else panic("a match has its players before its result")
  @winners[place] = winner
  if @booked.get(place) is some(slot) { @last_played[winner] = slot.to }
}

fn Shop.end_matches(edit self, minute: Minute) {
  for place, slot in copy @booked {
    if slot.to == minute and not @winners.has(place) { @advance(place, :bottom) }
  }
}

fn Shop.start_matches(edit self, evening: Evening, minute: Minute) {
  pace = evening.pace
  for place in evening.night.tree.places().sorted_by(it => -it.size) {
    if @winners.has(place) or @booked.has(place) { continue }
    players = Side.all.filter_map(side => @winners.get(place + [side]))
    is_resting = players.any(id => @last_played.get(id) is some(end) and minute - end < pace.rest)
    if players.size < 2 or is_resting { continue }
    busy = @booked.filter((at, _) => not @winners.has(at)).map((_, slot) => slot.table)
    table = List.filled_by(evening.night.tables, n => n + 1).first_where(it => not busy.has(it))
      else return
    own = if place == [] { pace.final } else if place.size == 1 { pace.semifinal } else { none }
    @booked[place] = Booking { table, from: minute, to: minute + (own else pace.usual) }
  }
}

fn slow_plan(evening: Evening) -> Map<Place, Booking> {
  var minute: Minute = evening.latest, shop = Shop(evening.night.tree, minute)

  // A match that's due to end now still has its table, since its result isn't in.
  shop.start_matches(evening, minute)
  while not shop.winners.has([]) {
    shop.end_matches(minute)
    shop.start_matches(evening, minute)
    minute += 1
  }

  shop.booked
}

test "the plan is that of a shop that's run by the minute" (seed: Int) {
  evening = half_played_evening(seed)
  expect bookings(usual_schedule(evening.night, evening.latest, evening.pace)) == slow_plan(evening)
}

// A match that has overrun has no fixed end. The forecast draws one, and the plan's slips whenever
// the clock moves.
fn with_overruns_ended(take evening: Evening) -> Evening {
  for place in evening.night.tree.places() {
    some(:match(_, _, :playing(_, from, length), _)) = evening.night.tree.at(place) else continue
    if from + length < evening.latest { evening.apply(:decide(place, :top, evening.latest)) }
  }

  evening
}

test "with no give or take, every simulated night ends when the plan does" (seed: Int) {
  evening = with_overruns_ended(half_played_evening(seed))
  planned = usual_schedule(evening.night, evening.latest, evening.pace)
  forecast = Forecast(evening.night, evening.latest, Pace { ..evening.pace, spread: 0 })
  expect forecast.finishes.all(finish => finish == end_of(planned))
}

test "Play on records just the plan's tables and times" (seed: Int) {
  var evening = with_overruns_ended(half_played_evening(seed))
  planned = usual_schedule(evening.night, evening.latest, evening.pace)
  for press in 0..(2 * evening.night.players.size) {
    for change in running.play_on(evening, press) { evening.apply(change) }
  }

  expect bookings(evening.night.tree) == bookings(planned)
}

test "a bye doesn't end a break" {
  var night = night_of(5)
  night.start([:top, :bottom], 0, 40)
  night.decide([:top, :bottom], :top, 30)
  night.decide([:bottom], :top, 35)
  night.withdraw([:top, :top])
  expect booking(usual_schedule(night, 35, Pace { rest: 20 }), [])?.from == 50
}
