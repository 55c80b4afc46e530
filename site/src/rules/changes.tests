// Every kind of change, in any mix, beside a plain model of what README.md says that it does.
import json
import random
import ../layout { Layout }
import ./bracket { Boundary, Bracket, MatchNumber, Minute, Place, PlayerId, Progress, Side }
import ./draws
import ./forecast { usual_schedule }
import ./hours { Hours }
import ./journal { Change, Evening, Journal, Phase, read_journal }
import ./odds { junction }
import ./pacing { Pace }
import ./players { Player }
import ./running
import ./samples { any_pace, half_played_evening, versus }

data Model {
  tree: Bracket,
  players: Map<PlayerId, Player>,
  arrivals: Int,
  highest_number: MatchNumber,
  tables: Int = 4,
  hours: Hours = Hours {},
  pace: Pace = Pace {},
  phase: Phase = :planning,
  clock: Minute = 0,
}

// Stands in for a section that has been taken out.
const hole = Bracket.seat(-1)

fn sections(tree: Bracket, place: Place) -> List<(Place, Bracket)> {
  :match(top, bottom, ..) = tree else return [(place, tree)]
  sections(top, place + [Side.top]) + sections(bottom, place + [Side.bottom]) + [(place, tree)]
}

fn replaced(tree: Bracket, place: [Side], section: Bracket) -> Bracket {
  match (tree, place.first()) {
    (:match(top, bottom, progress, number), some(:top)) =>
      :match(replaced(top, place[1..], section), bottom, progress, number)
    (:match(top, bottom, progress, number), some(:bottom)) =>
      :match(top, replaced(bottom, place[1..], section), progress, number)
    else => section
  }
}

fn without_hole(tree: Bracket) -> Bracket {
  :match(top, bottom, progress, number) = tree else return tree
  if top == hole { return bottom }
  if bottom == hole { return top }
  :match(without_hole(top), without_hole(bottom), progress, number)
}

fn cleared(tree: Bracket) -> Bracket {
  :match(top, bottom, _, number) = tree else return tree
  versus(cleared(top), cleared(bottom), number: number)
}

fn has_ended(section: Bracket, now: Minute) -> Bool {
  section is :seat(_)
    or (section is :match(_, _, :played(_, _, end, _) | :awarded(end, _), _) and end <= now)
}

// The section at a place, unless it's inside a match that has started.
fn Model.reach(self, place: Place) -> Bracket? {
  around = sections(@tree, []).filter(it => place.starts_with(it.0))
  if around.any(it => it.0 != place and it.1 is not :match(_, _, :waiting, _)) { return none }
  around.first_where(it => it.0 == place)?.1
}

fn Model.lift(self, place: Place) -> Bracket? {
  section = try @reach(place)
  if place != [] and section == cleared(section) { section } else { none }
}

fn Model.is_table_taken(self, table: Int, now: Minute) -> Bool {
  sections(@tree, []).any(it => match it.1 {
    :match(_, _, :playing(used, _, _), _) => used == table
    :match(_, _, :played(used, _, end, _), _) => used == table and end > now
    else => false
  })
}

fn Model.with_player(self, id: PlayerId, player: Player) -> Model? {
  name = player.name.lower_ascii()
  if @players.any((other, it) => other != id and it.name.lower_ascii() == name) { return none }
  var after = copy self
  after.players[id] = player
  after
}

fn Model.with_tree(self, tree: Bracket) -> Model { Model { ..self, tree } }

fn Model.numbered_afresh(self) -> Model {
  matches = sections(@tree, []).filter(it => it.1 is :match(..)).map(it => it.0)
  var tree = copy @tree
  for index, place in matches.sorted_by(it => -it.size) {
    some(:match(top, bottom, progress, _)) = tree.at(place) else panic("it's a match")
    tree = replaced(tree, place, :match(top, bottom, progress, index + 1))
  }

  Model { ..self, tree, highest_number: matches.size }
}

// It's none if the change should be refused.
fn Model.after(self, change: Change) -> Model? {
  after = try @changed(change)
  if after.phase == :planning or change is :redraw(_, _) { after.numbered_afresh() } else { after }
}

fn Model.changed(self, change: Change) -> Model? {
  unused = @highest_number + 1
  match change {
    :add(player, against) => {
      tree = replaced(@tree, against, versus(try @reach(against), :seat(@arrivals), number: unused))
      Model {
        ..try @with_player(@arrivals, player),
        tree,
        arrivals: @arrivals + 1,
        highest_number: unused,
      }
    }
    :revise(id, player) => if @players.has(id) { @with_player(id, player) } else { none }
    :withdraw(seat) => {
      :seat(id) = try @lift(seat) else return none
      if @players.size == 2 { return none }
      var after = @with_tree(without_hole(replaced(@tree, seat, hole)))
      after.players.retain((other, _) => other != id)
      after
    }
    :swap(one, other) => {
      if one.starts_with(other) or other.starts_with(one) { return none }
      @with_tree(replaced(replaced(@tree, one, try @lift(other)), other, try @lift(one)))
    }
    :move(from, to) => {
      if to.starts_with(from) { return none }
      (section, rest) = (try @lift(from), @with_tree(replaced(@tree, from, hole)))
      tree = replaced(rest.tree, to, versus(try rest.reach(to), section, number: unused))
      Model { ..self, tree: without_hole(tree), highest_number: unused }
    }
    :redraw(shape, seeds) => {
      if @tree != cleared(@tree) or seeds.sorted() != @players.keys().sorted() { return none }
      @with_tree(draws.draw(shape, seeds))
    }
    :set_tables(tables) => {
      if sections(@tree, [])
          .any(it => it.1 is :match(_, _, :playing(used, _, _), _) and used > tables) {
        return none
      }

      Model { ..self, tables }
    }
    :set_hours(chosen) => Model { ..self, hours: chosen }
    :set_pace(pace) => Model { ..self, pace }
    :rehearse => @begun(:rehearsal, @hours.start)
    :begin(midnight, now) => @begun(:underway(midnight, now), now)
    :skip_to(now) => Model { ..self, clock: max(@clock, now) }
    :back_to_planning => Model { ..self, tree: cleared(@tree), phase: :planning }
    :reset(place) => {
      :match(top, bottom, _, number) = try @reach(place) else return none
      @with_tree(replaced(@tree, place, versus(top, bottom, number: number)))
    }
    :start(place, now) => @played(place, now, progress => {
      table =
        try List.filled_by(@tables, n => n + 1).first_where(it => not @is_table_taken(it, now))
      own = if place == [] { @pace.final } else if place.size == 1 { @pace.semifinal } else { none }
      if progress == :waiting { Progress.playing(table, now, own else @pace.usual) } else { none }
    })
    :decide(place, winner, now) => @played(place, now, progress => match progress {
      :waiting => Progress.awarded(now, winner)
      :awarded(at, _) => Progress.awarded(at, winner)
      :playing(table, from, _) => Progress.played(table, from, max(from, now), winner)
      :played(table, from, to, _) => Progress.played(table, from, to, winner)
    })
    :correct(place, boundary, time, now) => @corrected(place, boundary, time, now)
  }
}

// Winds the clock back until it shows the time, writes that in, and looks over the whole night.
fn Model.corrected(self, place: Place, boundary: Boundary, time: Int, now: Minute) -> Model? {
  var minute = now
  while minute.floor_mod(1440) != time { minute -= 1 }

  began = if @phase is :underway(_, at) { at } else { @hours.start }
  if began - minute > 60 { return none }
  some(:match(top, bottom, progress, number)) = @tree.at(place) else return none
  var rewritten = copy progress
  match (boundary, progress) {
    (:start, :playing(table, _, length)) => rewritten = :playing(table, minute, length)
    (:start, :played(table, _, to, winner)) => rewritten = :played(table, minute, to, winner)
    (:end, :played(table, from, _, winner)) => rewritten = :played(table, from, minute, winner)
    else => return none
  }

  tree = replaced(@tree, place, :match(top, bottom, rewritten, number))
  clock = max(@clock, minute)
  if could_have_happened(tree, clock) { Model { ..self, tree, clock } } else { none }
}

// Every match came after its feeders, and had its table to itself for each of its minutes.
fn could_have_happened(tree: Bracket, now: Minute) -> Bool {
  var taken = Set<(Int, Minute)>()
  for (_, section) in sections(tree, []) {
    :match(top, bottom, progress, _) = section else continue
    (table, from, to) = match progress {
      :waiting => continue
      :awarded(at, _) => (0, at, at)
      :playing(used, start, _) => (used, start, now + 1)
      :played(used, start, end, _) => (used, start, end)
    }

    if to < from or not has_ended(top, from) or not has_ended(bottom, from) { return false }
    for minute in from..to {
      if taken.has((table, minute)) { return false }
      taken.add((table, minute))
    }
  }

  true
}

fn Model.begun(self, phase: Phase, clock: Minute) -> Model? {
  if @tree == cleared(@tree) { Model { ..self, phase, clock } } else { none }
}

fn Model.played(self, place: Place, now: Minute, next: fn(Progress) -> Progress?) -> Model? {
  :match(top, bottom, progress, number) = try @reach(place) else return none
  if @phase == :planning or not has_ended(top, now) or not has_ended(bottom, now) { return none }
  tree = replaced(@tree, place, :match(top, bottom, try next(progress), number))
  Model { ..self, tree, clock: max(@clock, now) }
}

fn Model.is_same_as(self, evening: Evening) -> Bool {
  night = evening.night
  (night.tree, night.players, night.tables) == (@tree, @players, @tables)
    and (evening.hours, evening.pace, evening.phase) == (@hours, @pace, @phase)
    and (@phase == :planning or evening.now(Moment.epoch()) == @clock)
}

// Now and then a place doesn't exist, a name is taken, or a time is a little behind the clock.
fn any_change(model: Model, edit rng: random.Rng) -> Change {
  everything = sections(model.tree, [])
  places = everything.map(it => it.0) + [List.filled(9, Side.top)]
  (one, other) = (places[rng.below(places.size)], places[rng.below(places.size)])
  ready = everything.filter(it => {
    it.1 is :match(top, bottom, ..)
      and has_ended(top, model.clock)
      and has_ended(bottom, model.clock)
  })

  game = if rng.chance(0.8) { ready[rng.below(ready.size)].0 } else { one }
  now = model.clock + rng.below(12) - 2
  player = Player { name: "{["p", "P"][rng.below(2)]}{rng.below(16)}", rating: rng.below(4001) }
  var seeds = model.players.keys()
  rng.shuffle(edit seeds)
  if rng.chance(0.2) { seeds[0] = rng.below(model.arrivals + 1) }
  match rng.below(40) {
    0..=3 => :add(player, one)
    4 => :revise(rng.below(model.arrivals + 1), player)
    5..=7 => :withdraw(one)
    8..=10 => :swap(one, other)
    11..=13 => :move(one, other)
    14 | 15 => :redraw(draws.Shape.all[rng.below(2)], seeds)
    16 | 17 => :set_tables(1 + rng.below(3))
    18 => :set_hours(Hours { start: rng.below(1440), closing: rng.below(1440) })
    19 => :set_pace(any_pace(edit rng))
    20 | 21 => :rehearse
    22 | 23 => :begin(Clock.now(), rng.below(1440))
    24 => :skip_to(now)
    25 => :back_to_planning
    26 | 27 => :reset(game)
    28..=33 => :start(game, now)
    else => :decide(game, Side.all[rng.below(2)], now)
  }
}

// It's mostly of a match that has taken a table, and to a time in the last twenty minutes.
fn any_correction(model: Model, edit rng: random.Rng) -> Change {
  var aims = sections(model.tree, [])
  seated = aims.filter(it => it.1 is :match(_, _, :playing(..) | :played(..), _))
  if not seated.is_empty() and rng.chance(0.9) { aims = seated }
  now = model.clock + rng.below(12)
  time = (now + 3 - rng.below(if rng.chance(0.8) { 24 } else { 120 })).floor_mod(1440)
  :correct(aims[rng.below(aims.size)].0, Boundary.all[rng.below(2)], time, now)
}

// The number that the board shows on the match where each two players would meet.
fn meeting_numbers(tree: Bracket) -> Map<(PlayerId, PlayerId), Int> {
  (board, seats) = (Layout(tree), tree.seats())
  var numbers = Map<(PlayerId, PlayerId), Int>()
  for one, seat in seats {
    for other, other_seat in seats {
      if one < other {
        numbers[(one, other)] = board.node(junction(seat, other_seat)).number
      }
    }
  }

  numbers
}

// Once a night has begun, two players are called to the same number, unless a change picks up one
// of them without the other.
fn expect_steady_numbers(before: Evening, change: Change, after: Bracket) {
  if before.phase == :planning or change is :redraw(_, _) | :back_to_planning { return }
  lifted: List<Place> = match change {
    :swap(one, other) => [one, other]
    :move(from, _) => [from]
    else => []
  }

  carried = lifted.filter_map(place => before.night.tree.at(place)?.players())
  numbers = meeting_numbers(after)
  for pair, number in meeting_numbers(before.night.tree) {
    if carried.any(ids => ids.has(pair.0) != ids.has(pair.1)) { continue }
    if numbers.get(pair) is some(now) { expect (change, pair, now) == (change, pair, number) }
  }
}

// Returns the kind of each change that was tried, and whether it was accepted.
fn try_changes(seed: Int) -> List<(Text, Bool)> {
  var rng = random.new(seed), tried = List<(Text, Bool)>()
  roster = List.filled_by(2 + rng.below(7), id => Player { name: "P{id}" })
  var journal = Journal { roster }, evening = journal.replay()
  var model = Model {
    tree: evening.night.tree,
    players: evening.night.players,
    arrivals: roster.size,
    highest_number: roster.size - 1,
  }

  for step in 0..120 {
    change = if step % 3 == 2 {
      any_correction(model, edit rng)
    } else {
      any_change(model, edit rng)
    }

    expected = model.after(change)
    before = copy evening
    var is_accepted = true
    _ = evening.apply(change) catch _ { is_accepted = false }
    expect (change, is_accepted) == (change, expected is not none)
    if expected is some(after) {
      model = after
      journal.changes.push(change)
    }

    expect model.is_same_as(evening)
    expect_steady_numbers(before, change, evening.night.tree)
    expect usual_schedule(evening.night, evening.now(Moment.epoch()), evening.pace).winner()
      is not none
    tried.push((change.name, is_accepted))
  }

  expect read_journal(json.encode(journal)) is some(loaded) and model.is_same_as(loaded.replay())
  play_to_the_end(evening)
  tried
}

// "Play on" is never refused, and each press starts or ends a match.
fn play_to_the_end(take evening: Evening) {
  if evening.phase == :planning { evening.apply(:rehearse) }
  for seed in 0..(2 * evening.night.players.size) {
    for change in running.play_on(evening, seed) { evening.apply(change) }
  }

  expect evening.night.tree.winner() is not none
}

test "any mix of changes does what the model does, reloads, and can be played out" (seed: Int) {
  _ = try_changes(seed)
}

test "the mix has every kind of change accepted, and refused if it can be" {
  tried = List.filled_by(40, seed => try_changes(seed)).flat_map(it => it)
  accepted = Set.of(tried.filter(it => it.1).map(it => it.0))
  refused = Set.of(tried.filter(it => not it.1).map(it => it.0))
  expect accepted.size == 17 and refused.size == 13
}

// The mix seldom gets far into a night, which is where a correction has the most in its way.
// Returns the reason for each that was refused.
fn try_corrections(seed: Int) -> List<Text> {
  var evening = half_played_evening(seed), rng = random.new(seed), reasons = List<Text>()
  var model = Model {
    tree: evening.night.tree,
    players: evening.night.players,
    arrivals: evening.night.players.size,
    highest_number: evening.night.next_number - 1,
    tables: evening.night.tables,
    pace: evening.pace,
    phase: :rehearsal,
    clock: evening.latest,
  }

  for _ in 0..40 {
    change = any_correction(model, edit rng)
    if model.after(change) is some(after) { model = after }
    _ = evening.apply(change) catch refusal { reasons.push(refusal.name) }
    expect (change, model.is_same_as(evening)) == (change, true)
  }

  play_to_the_end(evening)
  reasons
}

test "corrections to a half-played night do what the model does" (seed: Int) {
  _ = try_corrections(seed)
}

test "those corrections are refused for every reason that they can be" {
  reasons = Set.of(List.filled_by(40, seed => try_corrections(seed)).flat_map(it => it))
  expect reasons == Set.of<Text>([
    "no_such_match", "not_recorded", "outside_night", "backward", "before_feeder", "after_next",
    "table_was_taken",
  ])
}
