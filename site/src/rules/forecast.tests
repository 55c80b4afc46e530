import ./samples { night_of }

test "without a spread, every night ends together, and ending at closing time counts" {
  forecast = Forecast(night_of(13), 0, Pace { usual: 40, spread: 0 })
  expect forecast.finish_by(1) == 200 and forecast.finish_by(100) == 200
  expect forecast.chance_by(200) == 1.0 and forecast.chance_by(199) == 0.0
}

test "the final waits for the slower semifinal" {
  var in_time = 0
  for one in 30..=50 {
    for other in 30..=50 {
      for final in 30..=50 {
        if max(one, other) + final <= 80 { in_time += 1 }
      }
    }
  }

  forecast = Forecast(night_of(4), 0, Pace {})
  expect forecast.chance_by(80).is_near(F64(in_time) / F64(21 * 21 * 21), 0.07)
  expect forecast.finish_by(1) >= 60 and forecast.finish_by(100) <= 100
}

test "a match that overruns is never forecast to end in the past" {
  var night = night_of(2)
  night.start([], 0, 40)
  expect Forecast(night, 90, Pace {}).finishes.all(finish => 90 <= finish <= 95)
  expect schedule.end_of(usual_schedule(night, 90, Pace {})) == 95
}

test "a spread that's longer than a match never turns time back" {
  expect Forecast(night_of(2), 0, Pace { usual: 2, spread: 60 }).finish_by(1) >= 1
}

test "the likely finish is the middle one" {
  forecast = Forecast { finishes: [1, 2, 3, 4, 5, 6, 7, 8, 9, 100] }
  expect forecast.likely_finish() == 5 and forecast.finish_by(90) == 9
}

test "a blank length follows the usual one, and not the other round's" {
  night = night_of(8)
  expect schedule.end_of(usual_schedule(night, 0, Pace { semifinal: 50 })) == 40 + 50 + 40
  expect schedule.end_of(usual_schedule(night, 0, Pace { final: 60 })) == 40 + 40 + 60
}

test "give or take applies to a round's own length" {
  forecast = Forecast(night_of(3), 0, Pace { spread: 1, semifinal: 50, final: 60 })
  expect forecast.finish_by(1) == 108 and forecast.finish_by(100) == 112
}

test "a match varies and overruns against the length that it started with" {
  var night = night_of(2)
  night.start([], 0, 60)
  pace = Pace { usual: each(20, 200), spread: 2, final: each(none, 30, 100) }
  expect [50, 60, 61].map(now => schedule.end_of(usual_schedule(night, now, pace))) == [60, 60, 66]
  forecast = Forecast(night, 50, pace)
  expect forecast.finish_by(1) == 58 and forecast.finish_by(100) == 62
}
