import ./forecast { usual_schedule }
import ./hours { Hours, day }
import ./journal { Journal }
import ./players { Player }
import ./samples { half_played_evening }
import ./schedule { booking }

// What's offered for a fresh night that has this many minutes until closing.
fn remedies(players: Int, tables: TableCount, pace: Pace, minutes: Int) -> List<Remedy> {
  journal = Journal {
    roster: List.filled_by(players, id => Player { name: "P{id}" }),
    changes: [
      :set_tables(tables),
      :set_pace(Pace { ..pace, spread: 0 }),
      :set_hours(Hours { start: 0, closing: minutes }),
    ],
  }

  find_time(journal.replay(), 0).map(offer => offer.remedy)
}

test "four tables at most are added, and never a thirty-third" {
  expect remedies(16, 4, Pace { usual: 10 }, 40) == [Remedy.add_tables(4)]
  expect remedies(16, 3, Pace { usual: 10 }, 40).is_empty()
  expect remedies(64, 31, Pace { usual: 10 }, 60) == [Remedy.add_tables(1)]
  expect remedies(64, 32, Pace { usual: 10 }, 59).is_empty()
}

test "a break is cut to the longest multiple of five that's enough" {
  expect remedies(4, 2, Pace { usual: 10, rest: 30 }, 49) == [Remedy.cut_breaks(25)]
  expect remedies(4, 2, Pace { usual: 10, rest: 12 }, 31) == [Remedy.cut_breaks(10)]
  expect remedies(4, 2, Pace { usual: 10, rest: 12 }, 24) == [Remedy.cut_breaks(0)]
}

test "thirty minutes at most come off, and no length is left under ten" {
  expect remedies(2, 1, Pace { usual: 100 }, 70) == [Remedy.shorten(30)]
  expect remedies(2, 1, Pace { usual: 100 }, 69).is_empty()
  short = each(14, 15)
  pace = each(
    Pace { usual: short, semifinal: 40, final: 40 },
    Pace { semifinal: short },
    Pace { final: short },
  )
  expect remedies(8, 4, pace, 90).is_empty() == (short == 14)
}

test "exactly 9 in 10 is in time, whether or not the forecast may give up early" {
  night = samples.night_of(2)
  pace = Pace { usual: 600, spread: 599 }
  whole = Forecast(night, 0, pace)
  closing = whole.finish_by(90)
  expect whole.chance_by(closing) == 0.9
  expect whole.is_in_time(closing) and forecast_in_time(night, 0, pace, closing) == whole
  expect not whole.is_in_time(closing - 1) and forecast_in_time(night, 0, pace, closing - 1) is none
}

// Every change that may be offered, by kind, with the mildest first.
fn allowed_changes(evening: Evening) -> List<List<(Remedy, Change)>> {
  (tables, pace) = (evening.night.tables, evening.pace)
  var kinds = List.filled(3, List<(Remedy, Change)>())
  for total in (tables + 1)..=min(tables + 4, 32) {
    kinds[0].push((:add_tables(total - tables), :set_tables(total)))
  }

  for rest in reverse 0..pace.rest {
    if rest % 5 == 0 {
      kinds[1].push((:cut_breaks(rest), :set_pace(Pace { ..pace, rest })))
    }
  }

  for cut in 5..=30 by 5 {
    if [some(pace.usual), pace.semifinal, pace.final].any(it => it is some(n) and n - cut < 10) {
      break
    }

    (semifinal, final) = (pace.semifinal.map(n => n - cut), pace.final.map(n => n - cut))
    quicker = Pace { ..pace, usual: pace.usual - cut, semifinal, final }
    kinds[2].push((:shorten(cut), :set_pace(quicker)))
  }

  kinds
}

// Returns the kinds that were offered, on a half-played night that's a little late.
fn check_offers(seed: Int) -> List<Text> {
  var evening = half_played_evening(seed)
  (now, pace) = (evening.latest, copy evening.pace)

  // Longer matches leave room to take minutes off.
  (semifinal, final) = (pace.semifinal.map(n => n + 12), pace.final.map(n => n + 12))
  evening.apply(:set_pace(Pace { ..pace, usual: pace.usual + 12, semifinal, final }))
  closing = Forecast(evening.night, now, evening.pace).likely_finish() - seed.floor_mod(15)
  evening.apply(:set_hours(Hours { closing: closing.floor_mod(day) }))
  planned = usual_schedule(evening.night, now, evening.pace)
  started = evening.night.tree.places()
    .filter(place => evening.night.tree.at(place) is not some(:match(_, _, :waiting, _)))

  var expected = List<Offer>()
  for kind in allowed_changes(evening) {
    for (remedy, change) in kind {
      var after = copy evening
      after.apply(change)
      replanned = usual_schedule(after.night, now, after.pace)
      expect started.all(place => booking(replanned, place) == booking(planned, place))
      outlook = Forecast(after.night, now, after.pace)
      if outlook.chance_by(after.closes()) < 0.9 { continue }
      expected.push(Offer { remedy, change, outlook })
      break
    }
  }

  expect find_time(evening, now) == expected
  expected.map(offer => offer.remedy.name)
}

test "the offers are those found by trying each change, and move no started match" (seed: Int) {
  set_time_limit(120s)
  _ = check_offers(seed)
}

test "those nights have every kind of offer, and some have none" {
  set_time_limit(120s)
  offered = List.filled_by(30, seed => check_offers(seed).join(" "))
  expect offered.has("add_tables cut_breaks shorten") and offered.has("")
}
