import ./bracket { Bracket }
import ./night { Refusal }
import ./forecast
import ./samples { pm }

fn three_players() -> Journal {
  Journal { roster: [Player { name: "Ana" }, Player { name: "Bo" }, Player { name: "Cy" }] }
}

test "a journal reads back, unless it breaks a rule" {
  var journal = three_players()
  journal.record([:rehearse, :start([:bottom], pm(6, 30)), :decide([:bottom], :top, pm(7, 10))])
  expect read_journal(json.encode(journal)) == journal
  journal.changes.push(:start([], pm(7, 9)))
  expect read_journal(json.encode(journal)) is none
  expect read_journal(`{"roster":[]}`) is none
}

test "changes are recorded together or not at all" {
  var journal = three_players()
  expect journal.record([:rehearse, :start([], pm(6, 30))]) fails Refusal.not_ready
  expect journal.changes.is_empty()
}

test "the clock follows the device, but not back past a start" {
  var journal = three_players()
  midnight = Clock.now()
  journal.record([:begin(midnight, 100), :start([:bottom], 120)])
  expect journal.replay().now(midnight + 150m) == 150
  expect journal.replay().now(midnight + 60m) == 120
}

test "going back to planning keeps the shape and clears the results" {
  var journal = three_players()
  journal.record([:swap([:top], [:bottom, :top])])
  planned = journal.replay().night.tree
  journal.record([:rehearse, :decide([:bottom], :top, pm(7, 10)), :back_to_planning])
  expect journal.replay().night.tree == planned
}

test "nothing is played before the night begins, and it can't begin again over its results" {
  var journal = three_players()
  expect journal.record([:start([:bottom], pm(6, 30))]) fails Refusal.not_begun
  expect journal.record([:decide([:bottom], :top, pm(6, 30))]) fails Refusal.not_begun
  journal.record([:rehearse, :decide([:bottom], :top, pm(8, 0))])
  again = each(Change.rehearse, :begin(Clock.now(), pm(6, 30)))
  expect journal.record([again]) fails Refusal.already_begun
  journal.record([:back_to_planning, again])
}

test "no mix of changes can panic, or leave a night that can't be finished" (
  steps: List<(u8, u8, u8)>,
) {
  var evening = three_players().replay()
  evening.apply(:begin(Moment.epoch(), 0))
  for now, (kind, first, second) in steps {
    places = evening.night.tree.places()
    (one, other) = (places[Int(first) % places.size], places[Int(second) % places.size])
    change: Change = match kind % 8 {
      0 | 1 => :add(Player { name: "N{now}" }, one)
      2 => :withdraw(one)
      3 => :swap(one, other)
      4 => :move(one, other)
      5 => :start(one, now)
      6 => :decide(one, :bottom, now)
      else => :set_tables(1 + Int(first % 3))
    }

    evening.apply(change) catch _ { continue }
  }

  expect forecast.usual_schedule(evening.night, steps.size, Pace {}).winner() is not none
}

test "a corrected time is from an hour before the night began, up to now" {
  var journal = three_players()
  (opening, began) =
    each((Change.rehearse, pm(6, 30)), (Change.begin(Clock.now(), pm(8, 0)), pm(8, 0)))
  now = began + 30
  journal.record([opening, :start([:bottom], now)])
  for time in [began - 61, now + 1] {
    expect journal.record([:correct([:bottom], :start, time, now)]) fails Refusal.outside_night
  }

  for time in [began - 60, now] {
    journal.record([:correct([:bottom], :start, time, now)])
    expect journal.replay().night.tree.at([:bottom])
      == Bracket.match(:seat(1), :seat(2), :playing(1, time, 40), 1)
  }
}

test "a correction leaves a real night's clock alone, but keeps it from going back past that time" {
  var journal = three_players()
  midnight = Clock.now()
  journal.record([
    :begin(midnight, 100),
    :start([:bottom], 120),
    :correct([:bottom], :start, 130, 150),
  ])
  expect journal.replay().now(midnight + 150m) == 150
  expect journal.replay().now(midnight + 60m) == 130
}
