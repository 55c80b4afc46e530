// How the page writes its figures and names.
import locale
import time
import ./layout { Layout }
import ./rules/bracket { Minute, Place }
import ./rules/hours
import ./rules/night { Night }

// Nothing is rounded all the way to 0% or 100%.
pub fn percent(chance: F64) -> Text {
  if 0.0 < chance < 0.005 { return "<1%" }
  if 0.995 <= chance < 1.0 { return ">99%" }
  "{(chance * 100.0).round().to_fixed(0)}%"
}

expect [0.0, 0.001, 0.125, 0.999, 1.0].map(percent) == ["0%", "<1%", "13%", ">99%", "100%"]

// A gain in chance, in percentage points.
pub fn points(gain: F64) -> Text {
  if gain == 0.0 { return "–" }
  if gain < 0.0005 { "<0.1 points" } else { "+{(gain * 100.0).to_fixed(1)} points" }
}

pub fn time_of_day(minute: Minute) -> time.TimeOfDay {
  time.TimeOfDay.from_ms_since_midnight(minute.floor_mod(hours.day) * 60_000)
}

pub fn minute_of(entered: time.TimeOfDay) -> hours.MinuteOfDay {
  entered.ms_since_midnight() / 60_000
}

pub fn clock(minute: Minute) -> Text { locale.time(time_of_day(minute)) }

pub fn duration(minutes: Int) -> Text {
  if minutes < 60 { return "{minutes} min" }
  if minutes % 60 == 0 { "{minutes / 60} h" } else { "{minutes / 60} h {minutes % 60} min" }
}

expect [59, 60, 135].map(duration) == ["59 min", "1 h", "2 h 15 min"]

pub fn round_name(round: Int, rounds: Int) -> Text {
  match rounds - round {
    0 => "Final"
    1 => "Semifinal"
    2 => "Quarterfinal"
    else => "Round {round}"
  }
}

// A player's name, or "Match 3".
pub fn section_name(night: Night, layout: Layout, place: Place) -> Text {
  if night.tree.at(place) is some(:seat(id)) { return night.player(id).name }
  "Match {layout.node(place).number}"
}

// Who comes out of a section: a name if that's known, or else "Winner of 3".
pub fn entrant_name(night: Night, layout: Layout, place: Place) -> Text {
  if night.tree.at(place)?.winner() is some(id) { return night.player(id).name }
  "Winner of {layout.node(place).number}"
}
