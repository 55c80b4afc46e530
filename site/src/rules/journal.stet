// What's saved is the list of changes, and a night is loaded by making them again. So nothing in
// storage can give the page a night that its rules wouldn't have allowed.
import json { Json }
import ./bracket { Minute, Place, PlayerId, Side }
import ./draws { Shape }
import ./forecast { Pace }
import ./hours { Hours }
import ./night { Night, TableCount }
import ./players { Player }

pub type Change =
  | add(Player, against: Place)
  | revise(PlayerId, Player)
  | withdraw(Place)
  | swap(Place, Place)
  | move(from: Place, to: Place)
  | redraw(Shape, seeds: List<PlayerId>)
  | set_tables(TableCount)
  | set_hours(Hours)
  | set_pace(Pace)
  | rehearse
  | skip_to(Minute)
  | begin(midnight: Moment, now: Minute)
  | back_to_planning
  | start(Place, Minute)
  | reset(Place)
  | decide(Place, Side, Minute)

pub Change is Json

pub data Journal { roster: List<Player>, changes: List<Change> = [] }
pub Journal is Json

// A rehearsal's clock only moves when it's told to, and a real night's follows the device's.
pub type Phase = planning | rehearsal | underway(midnight: Moment)

// `latest` is the last time at which anything was recorded.
pub data Evening {
  night: Night,
  hours: Hours = Hours {},
  pace: Pace = Pace {},
  phase: Phase = :planning,
  latest: Minute = 0,
}

// The night's clock never falls behind what's been recorded, even if the device's is put back.
pub fn Evening.now(self, moment: Moment) -> Minute {
  match @phase {
    :planning => @hours.start
    :rehearsal => @latest
    :underway(midnight) => max(@latest, (moment - midnight).ms().floor_div(60_000))
  }
}

pub fn Evening.apply(edit self, change: Change) {
  match change {
    :add(player, against) => @night.add(player, against)
    :revise(id, player) => @night.revise(id, player)
    :withdraw(seat) => @night.withdraw(seat)
    :swap(one, other) => @night.swap(one, other)
    :move(from, to) => @night.move(from, to)
    :redraw(shape, seeds) => @night.redraw(draws.draw(shape, seeds))
    :set_tables(count) => @night.set_tables(count)
    :set_hours(chosen) => @hours = chosen
    :set_pace(pace) => @pace = pace
    :rehearse => (@phase, @latest) = (:rehearsal, @hours.start)
    :skip_to(_) => {}
    :begin(midnight, now) => (@phase, @latest) = (:underway(midnight), now)
    :back_to_planning => {
      @night.clear_results()
      @phase = :planning
    }
    :start(place, now) => @night.start(place, now)
    :reset(place) => @night.reset(place)
    :decide(place, winner, now) => @night.decide(place, winner, now)
  }

  if change is :skip_to(now) | :start(_, now) | :decide(_, _, now) { @latest = max(@latest, now) }
}

pub fn Journal.replay(self) -> Evening {
  var evening = Evening { night: draws.opening_night(@roster) }
  for change in @changes { evening.apply(change) }
  evening
}

// Records all of the changes, or fails and records none of them.
pub fn Journal.record(edit self, changes: [Change]) {
  var evening = @replay()
  for change in changes { evening.apply(change) }
  @changes.extend(changes)
}

// It's none if the text isn't a journal, or tells of something that the rules refuse.
pub fn read_journal(text: Str) -> Journal? {
  journal = try json.try_decode<Journal>(text)
  _ = journal.replay() catch _ { return none }
  journal
}
