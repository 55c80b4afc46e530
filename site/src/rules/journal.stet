// What's saved is the list of changes, and a night is loaded by making them again. So nothing in
// storage can give the page a night that its rules wouldn't have allowed.
import json { Json }
import ./bracket { Boundary, Minute, Place, PlayerId, Side, is_corrected, tally }
import ./draws { Shape }
import ./hours { Hours, MinuteOfDay, day, last_showing }
import ./night { Night, Refusal, TableCount }
import ./pacing { Pace }
import ./players { Player, is_same_name }
import ./reshaping {
  has_moved, has_no_play, is_untouched, keeps_numbers_around, keeps_started_matches, swaps_numbers,
}

pub type Change =
  | add(Player, against: Place)
  | revise(PlayerId, Player)
  | withdraw(Place)
  | swap(Place, Place)
  | move(from: Place, to: Place)
  | redraw(Shape, seeds: List<PlayerId>)
  | set_tables(TableCount)
  | set_hours(Hours)
  | set_pace(Pace)
  | rehearse
  | skip_to(Minute)
  | begin(midnight: Moment, now: Minute)
  | back_to_planning
  | start(Place, Minute)
  | reset(Place)
  | decide(Place, Side, Minute)
  | correct(Place, Boundary, time: MinuteOfDay, now: Minute)

pub Change is Json

pub data Journal { roster: List<Player>, changes: List<Change> = [] }
pub Journal is Json

// A rehearsal's clock only moves when it's told to, and a real night's follows the device's.
pub type Phase = planning | rehearsal | underway(midnight: Moment, began: ClockMinute)

// No two Moments are this many minutes apart, so only a damaged save has a time beyond it.
const farthest_minute = 20_000_000_000

pub type ClockMinute = Minute where -farthest_minute <= it <= farthest_minute

// How long before the night began a match may be said to have, since that can be clicked late too.
const longest_head_start = 60

// `latest` is the last time at which anything was recorded.
pub type Evening {
  pub readonly night: Night,
  pub readonly hours: Hours = Hours {},
  pub readonly pace: Pace = Pace {},
  pub readonly phase: Phase = :planning,
  pub readonly latest: ClockMinute = 0,
}
  // Nothing is played while the night is being planned.
  claim if @phase == :planning { has_no_play(@night.tree) }
  // Nothing is recorded ahead of the night's clock.
  claim every minute: Minute {
    if @phase == :planning or minute >= @latest { tally(@night.tree, :recorded_after(minute)) == 0 }
  }

// The night's clock never falls behind what's been recorded, even if the device's is put back.
pub fn Evening.now(self, moment: Moment) -> ClockMinute {
  claim tally(@night.tree, :recorded_after(result)) == 0

  match @phase {
    :planning => @hours.start
    :rehearsal => @latest
    :underway(midnight, _) => max(@latest, (moment - midnight).ms().floor_div(60_000))
  }
}

// When a real night began, or else when it's planned to.
pub fn Evening.start(self) -> ClockMinute {
  if @phase is :underway(_, began) { began } else { @hours.start }
}

// Whether it's a real night that has a match started or decided, and no champion yet.
pub fn Evening.is_in_play(self) -> Bool {
  @phase is :underway(_, _) and not is_untouched(@night.tree) and not @night.has_champion()
}

// When the shop closes, on the night's clock.
pub fn Evening.closes(self) -> Minute {
  claim result.floor_mod(day) == @hours.closing

  // A closing time in the twenty hours after the start is never taken for another day's.
  claim every minute in @start()..=(@start() + 20 * 60) {
    if minute.floor_mod(day) == @hours.closing { result == minute }
  }

  claim @start() - 4 * 60 < result < @start() + day
  claim if @phase is not :underway(_, _) { result >= @hours.start }

  @hours.closes_for(@start())
}

// Makes a change by the rules that every save has to keep. One that's being recorded for the first
// time goes through `apply_strictly`, which refuses more.
pub fn Evening.apply(edit self, change: Change) {
  // Once the night has begun, a match's number changes only by a redraw or by going back to
  // planning.
  claim if succeeds
      and old @phase != :planning
      and change is not :redraw(_, _) | :back_to_planning {
    keeps_numbers(old @night, @night, change) and @night.reuses_no_number(old @night)
  }

  // A match starts with its round's length, and no setting alters one that has started.
  claim if succeeds and change is :start(place, _) {
    @night.tree.progress_at(place) is some(:playing(_, _, length))
      and length == @pace.length_at(place)
  }

  claim if change is :set_tables(_) | :set_hours(_) | :set_pace(_) {
    keeps_started_matches(old @night.tree, @night.tree)
  }

  // A correction changes one recorded time, to one that's from an hour before the night began up
  // to now. It doesn't move a clock that has reached `now`.
  claim if change is :correct(place, boundary, time, now) {
    if fails {
      identical(self, old self)
    } else {
      minute = last_showing(time, now)
      is_corrected(old @night.tree, @night.tree, place, boundary, minute)
        and @night.changes_only(place, old @night)
        and @start() - 60 <= minute <= now
        and identical(self, Evening { ..old self, night: @night, latest: @latest })
        and every moment: Moment {
          (old self).now(moment) < now or @now(moment) == (old self).now(moment)
        }
    }
  }

  match change {
    :add(player, against) => @night.add(player, against)
    :revise(id, player) => @night.revise(id, player)
    :withdraw(seat) => @night.withdraw(seat)
    :swap(one, other) => @night.swap(one, other)
    :move(from, to) => @night.move(from, to)
    :redraw(shape, seeds) => @night.redraw(draws.draw(shape, seeds))
    :set_tables(count) => @night.set_tables(count)
    :set_hours(chosen) => @hours = chosen
    :set_pace(pace) => @pace = pace
    :rehearse => @rehearse()
    :skip_to(now) => @latest = max(@latest, checked_minute(now))
    :begin(midnight, now) => @begin(midnight, now)
    :back_to_planning => @go_back_to_planning()
    :start(place, now) => @start_match(place, now)
    :reset(place) => @night.reset(place)
    :decide(place, winner, now) => @decide_match(place, winner, now)
    :correct(place, boundary, time, now) => @correct_time(place, boundary, time, now)
  }

  // Until the night begins, nobody is called by number, so the numbers follow the shape.
  if @phase == :planning { @night.renumber() }
}

fn Evening.rehearse(edit self) {
  @check_unplayed()
  (@phase, @latest) = (:rehearsal, @hours.start)
}

fn Evening.begin(edit self, midnight: Moment, now: Minute) {
  @check_unplayed()
  began = checked_minute(now)
  (@phase, @latest) = (:underway(midnight, began), began)
}

fn Evening.go_back_to_planning(edit self) {
  @night.clear_results()
  @phase = :planning
}

fn Evening.start_match(edit self, place: [Side], now: Minute) {
  @check_begun()
  minute = checked_minute(now)
  @night.start(place, minute, @pace.length_at(place))
  @latest = max(@latest, minute)
}

fn Evening.decide_match(edit self, place: [Side], winner: Side, now: Minute) {
  @check_begun()
  minute = checked_minute(now)
  @night.decide(place, winner, minute)
  @latest = max(@latest, minute)
}

fn Evening.correct_time(
  edit self,
  place: [Side],
  boundary: Boundary,
  time: MinuteOfDay,
  now: Minute,
) {
  @check_begun()
  minute = last_showing(time, checked_minute(now))
  if minute < @start() - longest_head_start { fail Refusal.outside_night }
  @night.correct(place, boundary, minute)

  // A real night's clock may have run on since anything was recorded.
  @latest = max(@latest, minute)
}

// Beginning a night sets its clock, which could put that behind what has been played.
fn Evening.check_unplayed(self) {
  if not is_untouched(@night.tree) { fail Refusal.already_begun }
}

fn Evening.check_begun(self) {
  if @phase == :planning { fail Refusal.not_begun }
}

fn checked_minute(now: Minute) -> ClockMinute { ClockMinute.of(now) else fail Refusal.no_such_time }

// The change leaves each match its number, and one that it makes has the next that's unused.
spec fn keeps_numbers(before: Night, after: Night, change: Change) -> Bool {
  match change {
    :add(_, against) => after.tree.at(against) is some(:match(_, :seat(newcomer), _, number))
      and number == before.next_number
      and keeps_numbers_around(before.tree, after.tree, :seat(newcomer))
    :withdraw(seat) => before.tree.occupant(seat) is some(leaver)
      and keeps_numbers_around(before.tree, after.tree, :seat(leaver))
    :move(from, to) => has_moved(before.tree, after.tree, from, to, before.next_number)
      and before.tree.at(from) is some(moved)
      and keeps_numbers_around(before.tree, after.tree, moved)
    :swap(one, other) => swaps_numbers(before.tree, after.tree, one, other)
    else => every place: Place { after.tree.number_at(place) == before.tree.number_at(place) }
  }
}

pub fn Journal.replay(self) -> Evening {
  var evening = Evening { night: draws.opening_night(@roster) }
  for change in @changes { evening.apply(change) }
  evening
}

// The way in for a new change. These refusals aren't in `apply`, since the page once let such
// changes through, and those nights must still load.
fn Evening.apply_strictly(edit self, change: Change) {
  // Two players never come to share a name.
  claim if succeeds {
    every one: PlayerId {
      every other: PlayerId {
        not are_namesakes(@night, one, other) or are_namesakes(old @night, one, other)
      }
    }
  }

  match change {
    :add(player, _) => {
      if @night.has_final_started() { fail Refusal.too_late }
      if @night.is_name_taken(player.name, none, :for_new_entries) { fail Refusal.name_taken }
    }
    :revise(id, player) => if @night.is_name_taken(player.name, id, :for_new_entries) {
      fail Refusal.name_taken
    }
    else => {}
  }

  @apply(change)
}

spec fn are_namesakes(night: Night, one: PlayerId, other: PlayerId) -> Bool {
  one != other
    and night.players.get(one) is some(first)
    and night.players.get(other) is some(second)
    and is_same_name(first.name, second.name, :for_new_entries)
}

// Records all of the changes, or fails and records none of them.
pub fn Journal.record(edit self, changes: [Change]) {
  claim identical(self, Journal { ..old self, changes: @changes })
  claim identical(@changes, if fails { old @changes } else { old @changes + changes })

  var evening = @replay()
  for change in changes { evening.apply_strictly(change) }

  @changes.extend(changes)
}

// It's none if the text isn't a journal, or tells of something that the rules refuse.
pub fn read_journal(text: Str) -> Journal? {
  journal = try json.try_decode<Journal>(text)
  _ = journal.replay() catch _ { return none }
  journal
}
