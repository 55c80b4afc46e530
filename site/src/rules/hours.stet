// The shop's hours, and the night's clock.
import json { Json }

pub const day = 24 * 60

pub type MinuteOfDay = Int where 0 <= it < day

pub data Hours { start: MinuteOfDay = 18 * 60 + 30, closing: MinuteOfDay = 22 * 60 }
pub Hours is Json

// A closing time that's before the start is on the next day.
pub fn Hours.closes(self) -> Int {
  if @closing < @start { @closing + day } else { @closing }
}

// A time of day could be yesterday's, today's or tomorrow's. This is the one nearest to the night.
pub fn Hours.nearest(self, time: MinuteOfDay) -> Int {
  earliest = (@start + @closes() - day) / 2
  earliest + (time - earliest).floor_mod(day)
}

test "a night can run past midnight" {
  late = Hours { start: 23 * 60, closing: 60 }
  expect late.closes() == 25 * 60 and late.nearest(10) == day + 10
  expect Hours { start: 10, closing: 200 }.nearest(day - 5) == -5
}

test "a night that begins after closing time is late, and not a day early" {
  expect Hours {}.nearest(22 * 60 + 30) == Hours {}.closes() + 30
}
