import ./samples { night_of }

test "without a spread, every night ends together, and ending at closing time counts" {
  forecast = Forecast(night_of(13), 0, Pace { usual: 40, spread: 0 })
  expect forecast.finish_by(1) == 200 and forecast.finish_by(100) == 200
  expect forecast.chance_by(200) == 1.0 and forecast.chance_by(199) == 0.0
}

test "the final waits for the slower semifinal" {
  var in_time = 0
  for one in 30..=50 {
    for other in 30..=50 {
      for final in 30..=50 {
        if max(one, other) + final <= 80 { in_time += 1 }
      }
    }
  }

  forecast = Forecast(night_of(4), 0, Pace {})
  expect forecast.chance_by(80).is_near(F64(in_time) / F64(21 * 21 * 21), 0.07)
  expect forecast.finish_by(1) >= 60 and forecast.finish_by(100) <= 100
}

test "a match that overruns is never forecast to end in the past" {
  var night = night_of(2)
  night.start([], 0)
  expect Forecast(night, 90, Pace {}).finishes.all(finish => 90 <= finish <= 95)
  expect schedule.end_of(usual_schedule(night, 90, Pace {})) == 95
}

test "a spread that's longer than a match never turns time back" {
  expect Forecast(night_of(2), 0, Pace { usual: 2, spread: 60 }).finish_by(1) >= 1
}

test "the likely finish is the middle one" {
  forecast = Forecast { finishes: [1, 2, 3, 4, 5, 6, 7, 8, 9, 100] }
  expect forecast.likely_finish() == 5 and forecast.finish_by(90) == 9
}
