// The shop's hours, and the night's clock.
import json { Json }

pub const day = 24 * 60

pub type MinuteOfDay = Int where 0 <= it < day

pub data Hours { start: MinuteOfDay = 18 * 60 + 30, closing: MinuteOfDay = 22 * 60 }
pub Hours is Json

// A closing time that's before the start is on the next day.
fn Hours.closes(self) -> Int {
  if @closing < @start { @closing + day } else { @closing }
}

// A time of day could be yesterday's, today's or tomorrow's. Up to four hours after closing counts
// as late, and any other time as early.
pub fn Hours.minute_for(self, time: MinuteOfDay) -> Int {
  earliest = min(@closes() + 4 * 60 - day, @start)
  earliest + (time - earliest).floor_mod(day)
}

// When the shop closes on a night that began at this minute, whichever day that falls on.
pub fn Hours.closes_for(self, began: Int) -> Int {
  began + (@closes() - @minute_for(began.floor_mod(day)))
}

// The last minute, up to now, at which the clock showed this time.
pub fn last_showing(time: MinuteOfDay, now: Int) -> Int {
  claim now - day < result <= now and result.floor_mod(day) == time

  now - (now - time).floor_mod(day)
}

expect [10, 11, day - 5].map(time => last_showing(time, day + 10)) == [day + 10, 11, day - 5]
expect last_showing(day - 5, 10) == -5

test "a night can run past midnight" {
  late = Hours { start: 23 * 60, closing: 60 }
  expect late.closes() == 25 * 60 and late.minute_for(10) == day + 10
  expect Hours { start: 10, closing: 200 }.minute_for(day - 5) == -5
}

test "a night that begins after closing time is late, and not a day early" {
  expect Hours {}.minute_for(22 * 60 + 30) == Hours {}.closes() + 30
}

test "a night that begins in the morning is early, and not a day late" {
  expect Hours {}.minute_for(7 * 60) == 7 * 60
}

test "a night that begins after midnight has the same time left, whichever day it's counted in" {
  began = each(30, day + 30)
  expect Hours { closing: 120 }.closes_for(began) == began + 90
}
