// A knockout night. Only this file can change one, and every change has to keep its claims.
import ./bracket {
  Boundary, Bracket, Fact, MatchLength, MatchNumber, Minute, Place, PlayerId, are_apart, Progress,
  Side, is_corrected, is_in_order, is_next_match_waiting, is_over_by, is_same_but_for, tally,
}
import ./numbering { number_afresh, without_numbers }
import ./players { NameRule, Player, is_same_name }
import ./reshaping { is_movable, keeps_numbers_around }

pub const max_players = 64

pub type TableCount = Int where 1 <= it <= 32, "There can be from 1 to 32 tables."

pub table Refusal | reason: Str {
  locked          | "A match that has started stays as it is."
  no_such_player  | "That player has left."
  name_taken      | "Someone already has that name."
  too_many        | "A night has room for 64 players."
  too_few         | "A night needs at least two players."
  wrong_players   | "A draw has to seat every player once."
  not_ready       | "That match is still waiting for its players."
  no_free_table   | "Every table is taken."
  table_in_use    | "A match is being played on a table that would go."
  no_such_match   | "That match has gone."
  not_begun       | "The night hasn't begun."
  already_begun   | "The night has already begun."
  too_late        | "Nobody can join once the final has started."
  no_such_time    | "No clock could show that time."
  not_recorded    | "That match has no such time to correct."
  outside_night   | "A time can be no later than now, and at most an hour before the night began."
  backward        | "A match can't end before it starts."
  before_feeder   | "A match can't start before both of the matches that feed it have ended."
  after_next      | "A match can't end after its winner's next match began."
  table_was_taken | "Another match had that table then, so correct its time first."
}

pub type Night {
  pub readonly players: Map<PlayerId, Player>,
  pub readonly tree: Bracket,
  pub readonly tables: TableCount = 4,
  next_id: PlayerId,
  // The one after the highest that's been used since the matches were last numbered afresh.
  pub readonly next_number: MatchNumber,
}
  // Every player enters in exactly one place, and nobody else does.
  claim every id: PlayerId {
    tally(@tree, :entry(id)) == (if @players.has(id) { 1 } else { 0 })
  }
  // No match begins before both of the matches that feed it have ended.
  claim is_in_order(@tree)
  // No table ever has two matches at once, and no match is on a table that the shop lacks.
  claim every table: Int {
    every at: Minute { tally(@tree, :table_taken(table, at)) <= 1 }
  }
  claim every table: Int { 1 <= table <= @tables or tally(@tree, :in_play(table)) == 0 }
  // No two matches have the same number.
  claim every number: MatchNumber {
    tally(@tree, :numbered(number)) <= (if number < @next_number { 1 } else { 0 })
  }
  claim @players.size <= max_players
  claim every id, _ in @players { id < @next_id }

// Players are numbered from 0, in the order that they arrive.
pub fn Night.new(take first: Player) -> Night {
  var arrived = Map<PlayerId, Player>()
  arrived[0] = first
  Night { players: arrived, tree: :seat(0), next_id: 1, next_number: 1 }
}

pub fn Night.player(self, id: PlayerId) -> read Player {
  @players.get(id) else panic("everyone in the tree is a player")
}

// How far the match at a place has got, if there's one there.
pub fn Night.progress(self, place: [Side]) -> Progress? {
  some(:match(_, _, progress, _)) = @tree.at(place) else return none
  progress
}

// A walkover counts as a start.
pub fn Night.has_final_started(self) -> Bool { @progress([]) != :waiting }

pub fn Night.has_champion(self) -> Bool { @tree.winner() is not none }

// Whether someone else has the name that a player wants. A newcomer has no id.
//
// `add` and `revise` replay saves too, so they ask only by the rule for old saves. A new change has
// already been asked about by the other, in `Evening.apply_strictly`.
pub fn Night.is_name_taken(self, name: Str, claimant: PlayerId?, rule: NameRule) -> Bool {
  // Two players from an old save can share a name by the newer rule, and either may keep it.
  if rule == :for_new_entries and claimant is some(id) and @players.get(id)?.name == name {
    return false
  }

  @players.any((id, player) => id != claimant and is_same_name(player.name, name, rule))
}

// The newcomer plays whoever comes out of the section at `against`.
pub fn Night.add(edit self, take player: Player, against: [Side]) {
  claim succeeds
    == old (@players.size < max_players
      and not @has_namesake(player.name, @next_id, :for_old_saves)
      and @tree.at(against) is not none
      and is_next_match_waiting(@tree, against))
  claim if fails { identical(self, old self) }
  claim has_same_play(@tree, old @tree) and @tables == old @tables
  claim if succeeds {
    @players.get(old @next_id) == old player and @has_same_players_but(old @next_id, old self)
  }

  claim if succeeds {
    @tree.at(against) is some(:match(rival, :seat(id), :waiting, _))
      and rival == (old @tree).at(against)
      and id == old @next_id
      and keeps_numbers_around(old @tree, @tree, :seat(id))
  }

  claim if succeeds { @tree.number_at(against) == old @next_number }
  claim @reuses_no_number(old self)

  proof bracket.next_match_decides_if_open(@tree, against)
  if @players.size >= max_players { fail Refusal.too_many }
  if @is_name_taken(player.name, none, :for_old_saves) { fail Refusal.name_taken }
  if not @tree.is_open(against) { fail Refusal.locked }
  reshaping.graft(edit @tree, against, :seat(@next_id), @next_number)
  @players[@next_id] = player
  @next_id += 1
  @next_number += 1
}

pub fn Night.revise(edit self, id: PlayerId, take player: Player) {
  claim succeeds == old (@players.has(id) and not @has_namesake(player.name, id, :for_old_saves))
  claim if fails { identical(self, old self) } else { @players.get(id) == old player }
  claim @has_same_players_but(id, old self) and @tree == old @tree and @tables == old @tables

  if not @players.has(id) { fail Refusal.no_such_player }
  if @is_name_taken(player.name, id, :for_old_saves) { fail Refusal.name_taken }
  @players[id] = player
}

pub fn Night.withdraw(edit self, seat: [Side]) {
  claim succeeds == old (@players.size > 2 and reshaping.is_yet_to_play(@tree, seat))
  claim if fails { identical(self, old self) }
  claim has_same_play(@tree, old @tree) and @tables == old @tables
  claim if succeeds and (old @tree).at(seat) is some(:seat(id)) {
    not @players.has(id)
      and @has_same_players_but(id, old self)
      and keeps_numbers_around(old @tree, @tree, :seat(id))
  }

  claim @reuses_no_number(old self)

  some(:seat(id)) = copy @tree.at(seat) else fail Refusal.no_such_player
  if @players.size <= 2 { fail Refusal.too_few }
  if not reshaping.can_lift(@tree, seat) { fail Refusal.locked }
  _ = reshaping.cut(edit @tree, seat)
  _ = @players.swap_remove(id)
}

pub fn Night.swap(edit self, one: [Side], other: [Side]) {
  claim succeeds == reshaping.can_swap(old @tree, one, other)
  claim succeeds
    == old (is_movable(@tree, one)
      and is_movable(@tree, other)
      and not one.starts_with(other)
      and not other.starts_with(one))
  claim reshaping.keeps_started_matches(old @tree, @tree) and has_same_play(@tree, old @tree)
  claim identical(@players, old @players) and @tables == old @tables
  claim if fails {
    @tree == old @tree
  } else {
    @tree.at(one) == (old @tree).at(other) and @tree.at(other) == (old @tree).at(one)
  }

  claim every place: Place {
    if are_apart(one, place) and are_apart(other, place) {
      @tree.at(place) == (old @tree).at(place)
    }
  }

  claim if succeeds { reshaping.swaps_numbers(old @tree, @tree, one, other) }
  claim @reuses_no_number(old self)

  if not reshaping.can_swap(@tree, one, other) { fail Refusal.locked }
  reshaping.swap(edit @tree, one, other)
}

pub fn Night.move(edit self, from: [Side], to: [Side]) {
  claim succeeds
    == old (is_movable(@tree, from)
      and @tree.at(to) is not none
      and is_next_match_waiting(@tree, to)
      and not to.starts_with(from))
  claim if fails {
    identical(self, old self)
  } else {
    reshaping.has_moved(old @tree, @tree, from, to, old @next_number)
      and (old @tree).at(from) is some(moved)
      and keeps_numbers_around(old @tree, @tree, moved)
  }

  claim @reuses_no_number(old self)

  claim has_same_play(@tree, old @tree)
  claim identical(@players, old @players) and @tables == old @tables

  proof bracket.next_match_decides_if_open(@tree, to)
  if not reshaping.can_move(@tree, from, to) { fail Refusal.locked }
  reshaping.move(edit @tree, from, to, @next_number)
  @next_number += 1
}

// Takes a whole new draw, however it was made, if it seats the same players.
pub fn Night.redraw(edit self, take draw: Bracket) {
  claim succeeds
    == old (reshaping.has_no_play(@tree)
      and reshaping.has_no_play(draw)
      and every id: PlayerId { tally(draw, :entry(id)) == tally(@tree, :entry(id)) })
  claim if fails {
    identical(self, old self)
  } else {
    without_numbers(@tree) == without_numbers(old draw)
  }

  claim has_same_play(@tree, old @tree)
  claim identical(@players, old @players) and @tables == old @tables

  if not reshaping.is_untouched(@tree) or not reshaping.is_untouched(draw) { fail Refusal.locked }
  (before, after) = (@tree.players(), draw.players())
  if (before + after).any(id => before.count(it => it == id) != after.count(it => it == id)) {
    fail Refusal.wrong_players
  }

  @tree = draw
  @next_number = number_afresh(edit @tree)
}

pub fn Night.renumber(edit self) {
  proved require reshaping.is_untouched(@tree)
  claim without_numbers(@tree) == without_numbers(old @tree)
  claim identical(@players, old @players) and @tables == old @tables

  @next_number = number_afresh(edit @tree)
}

pub fn Night.set_tables(edit self, tables: TableCount) {
  claim succeeds == every table: Int { table <= tables or tally(old @tree, :in_play(table)) == 0 }
  claim if fails {
    identical(self, old self)
  } else {
    identical(self, Night { ..old self, tables })
  }

  if @tree.highest_busy_table() > tables { fail Refusal.table_in_use }
  @tables = tables
}

pub fn Night.free_table(self, now: Minute) -> Int? {
  claim if result is some(table) { 1 <= table <= @tables and @tree.is_table_free(table, now) }
  claim if result is none {
    every table in 1..=@tables { not @tree.is_table_free(table, now) }
  }

  for table in 1..=@tables {
    if @tree.is_table_free(table, now) { return table }
  }

  none
}

// Seats a match at the first free table.
pub fn Night.start(edit self, place: [Side], now: Minute, length: MatchLength) {
  spec is_ready = old (@tree.progress_at(place) == :waiting and are_feeders_over(@tree, place, now))
  claim if fails { identical(self, old self) } else { is_ready and @changes_only(place, old self) }
  claim if succeeds {
    @tree.progress_at(place) is some(:playing(table, from, meant))
      and from == now
      and meant == length
      and 1 <= table <= @tables
      and tally(old @tree, :in_play(table)) == 0
  }

  // A ready match is only refused if every table is in use. The page's clock is never behind
  // what's been recorded, as Evening claims.
  claim if fails and is_ready and tally(@tree, :recorded_after(now)) == 0 {
    every table in 1..=@tables { tally(@tree, :in_play(table)) > 0 }
  }

  proof bracket.unfinished_match_is_open(@tree, place)
  some(:match(top, bottom, :waiting, number)) = @tree.at(place) else fail Refusal.locked
  if not @tree.is_open(place) { fail Refusal.locked }
  if not top.is_settled_by(now) or not bottom.is_settled_by(now) { fail Refusal.not_ready }
  table = @free_table(now) else fail Refusal.no_free_table
  @tree.put(place, :match(top, bottom, :playing(table, now, length), number))
}

// Takes back a start or a result that was a mistake.
pub fn Night.reset(edit self, place: [Side]) {
  claim succeeds
    == old (@tree.progress_at(place) is not none and is_next_match_waiting(@tree, place))
  claim if fails { identical(self, old self) } else { @changes_only(place, old self) }
  claim if succeeds { @tree.progress_at(place) == :waiting }

  proof bracket.next_match_decides_if_open(@tree, place)
  some(:match(top, bottom, _, number)) = @tree.at(place) else fail Refusal.no_such_match
  if not @tree.is_open(place) { fail Refusal.locked }
  @tree.put(place, :match(top, bottom, :waiting, number))
}

// Records a result. One that was wrong can be corrected until the winner's next match starts.
pub fn Night.decide(edit self, place: [Side], winner: Side, now: Minute) {
  claim succeeds
    == old (are_feeders_over(@tree, place, now) and is_next_match_waiting(@tree, place))
  claim if fails { identical(self, old self) } else { @changes_only(place, old self) }
  claim if succeeds {
    @tree.at(place) is some(:match(_, _, after, _)) and after.winner() == winner
  }

  // A result keeps the match's table and start, and a correction keeps its end too.
  claim if succeeds and (old @tree).progress_at(place) is some(before) {
    @tree.progress_at(place) == match before {
      :waiting => Progress.awarded(now, winner)
      :playing(table, from, _) => :played(table, from, max(from, now), winner)
      :played(table, from, to, _) => :played(table, from, to, winner)
      :awarded(at, _) => :awarded(at, winner)
    }
  }

  proof bracket.next_match_decides_if_open(@tree, place)
  some(:match(top, bottom, progress, number)) = @tree.at(place) else fail Refusal.no_such_match
  if not @tree.is_open(place) { fail Refusal.locked }
  if not top.is_settled_by(now) or not bottom.is_settled_by(now) { fail Refusal.not_ready }
  decided: Progress = match progress {
    :waiting => :awarded(now, winner)
    :playing(table, from, _) => :played(table, from, max(from, now), winner)
    :played(table, from, to, _) => :played(table, from, to, winner)
    :awarded(at, _) => :awarded(at, winner)
  }

  @tree.put(place, :match(top, bottom, decided, number))
}

// Changes when a match started or ended, however far the night has gone on since.
pub fn Night.correct(edit self, place: [Side], boundary: Boundary, time: Minute) {
  claim if fails {
    identical(self, old self)
  } else {
    @changes_only(place, old self) and is_corrected(old @tree, @tree, place, boundary, time)
  }

  // It's only refused if there's no such time, or the night couldn't have gone that way.
  claim every wanted: Bracket {
    if fails and is_corrected(old @tree, wanted, place, boundary, time) {
      not is_in_order(wanted) or has_double_booking(wanted)
    }
  }

  claim every minute: Minute {
    if minute >= time and tally(old @tree, :recorded_after(minute)) == 0 {
      tally(@tree, :recorded_after(minute)) == 0
    }
  }

  some(:match(top, bottom, progress, _)) = @tree.at(place) else fail Refusal.no_such_match

  // With it comes the stretch for which the match would newly have its table, which may be empty.
  (corrected, table, gained_from, gained_to) = match (progress, boundary) {
    (:playing(used, from, length), :start) =>
      (Progress.playing(used, time, length), used, time, from)
    (:played(used, from, to, winner), :start) =>
      (Progress.played(used, time, to, winner), used, time, from)
    (:played(used, from, to, winner), :end) =>
      (Progress.played(used, from, time, winner), used, to, time)
    else => fail Refusal.not_recorded
  }

  if corrected is :played(_, from, to, _) and to < from { fail Refusal.backward }
  if boundary == :start and not (top.is_settled_by(time) and bottom.is_settled_by(time)) {
    fail Refusal.before_feeder
  }

  if boundary == :end and @tree.next_match_start(place) is some(next) and time > next {
    fail Refusal.after_next
  }

  if @tree.minute_taken(table, gained_from, gained_to) is not none { fail Refusal.table_was_taken }
  @tree.set_progress(place, corrected)
  proof bracket.correction_is_local(old @tree, @tree, place, boundary, time)
}

pub fn Night.clear_results(edit self) {
  claim identical(@players, old @players) and @tables == old @tables
  claim every place: Place {
    not reshaping.has_started(@tree, place) and @tree.occupant(place) == (old @tree).occupant(place)
  }

  @tree = reshaping.without_play(@tree)
}

// This is kept apart from `is_name_taken`, so that a slip there can't also weaken the claims.
spec fn Night.has_namesake(self, name: Str, claimant: PlayerId, rule: NameRule) -> Bool {
  any id, player in @players { id != claimant and is_same_name(player.name, name, rule) }
}

spec fn Night.has_same_players_but(self, id: PlayerId, before: Night) -> Bool {
  every other: PlayerId {
    other == id or @players.get(other) == before.players.get(other)
  }
}

// A number that had gone stays unused.
pub spec fn Night.reuses_no_number(self, before: Night) -> Bool {
  @next_number >= before.next_number and every number: MatchNumber {
    number >= before.next_number
      or tally(@tree, :numbered(number)) <= tally(before.tree, :numbered(number))
  }
}

// The players, the tables, the shape and every other match are as they were before.
pub spec fn Night.changes_only(self, place: [Side], before: Night) -> Bool {
  identical(@players, before.players)
    and @tables == before.tables
    and @next_number == before.next_number
    and is_same_but_for(before.tree, @tree, place)
}

pub spec fn are_feeders_over(tree: Bracket, place: [Side], minute: Minute) -> Bool {
  tree.at(place) is some(:match(top, bottom, ..))
    and is_over_by(top, minute)
    and is_over_by(bottom, minute)
}

spec fn has_double_booking(tree: Bracket) -> Bool {
  any table: Int {
    any at: Minute { tally(tree, :table_taken(table, at)) > 1 }
  }
}

// The same matches have started, with the same players, tables, times and results.
spec fn has_same_play(one: Bracket, other: Bracket) -> Bool {
  every fact: Fact {
    fact is :entry(_) | :numbered(_) or tally(one, fact) == tally(other, fact)
  }
}
