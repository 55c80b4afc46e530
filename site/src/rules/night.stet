// A knockout night. Only this file can change one, and every change has to keep its claims.
import ./bracket { Bracket, Fact, Minute, Place, PlayerId, Side, is_in_order, tally }
import ./players { Player, is_same_name }
import ./reshaping

pub const max_players = 64

pub type TableCount = Int where 1 <= it <= 32, "There can be from 1 to 32 tables."

pub table Refusal | reason: Str {
  locked          | "A match that has started stays as it is."
  no_such_player  | "That player has left."
  name_taken      | "Someone already has that name."
  too_many        | "A night has room for 64 players."
  too_few         | "A night needs at least two players."
  wrong_players   | "A draw has to seat every player once."
}

pub type Night {
  pub readonly players: Map<PlayerId, Player>,
  pub readonly tree: Bracket,
  pub readonly tables: TableCount = 4,
  next_id: PlayerId,
}
  // Every player enters in exactly one place, and nobody else does.
  claim every id: PlayerId {
    tally(@tree, :entry(id)) == (if @players.has(id) { 1 } else { 0 })
  }
  // No match begins before both of the matches that feed it have ended.
  claim is_in_order(@tree)
  // No table ever has two matches at once, and no match is on a table that the shop lacks.
  claim every table: Int {
    every at: Minute { tally(@tree, :table_taken(table, at)) <= 1 }
  }
  claim every table: Int { 1 <= table <= @tables or tally(@tree, :in_play(table)) == 0 }
  claim every id, _ in @players { id < @next_id }

// Players are numbered from 0, in the order that they arrive.
pub fn Night.new(take first: Player) -> Night {
  var arrived = Map<PlayerId, Player>()
  arrived[0] = first
  Night { players: arrived, tree: :seat(0), next_id: 1 }
}

pub fn Night.player(self, id: PlayerId) -> read Player {
  @players.get(id) else panic("everyone in the tree is a player")
}

// The newcomer plays whoever comes out of the section at `against`.
pub fn Night.add(edit self, take player: Player, against: [Side]) {
  claim if fails { identical(self, old self) }
  claim has_same_play(@tree, old @tree)

  if @players.size >= max_players { fail Refusal.too_many }
  if @players.any((_, other) => is_same_name(other.name, player.name)) { fail Refusal.name_taken }
  if not @tree.is_open(against) { fail Refusal.locked }
  reshaping.graft(edit @tree, against, :seat(@next_id))
  @players[@next_id] = player
  @next_id += 1
}

pub fn Night.revise(edit self, id: PlayerId, take player: Player) {
  if not @players.has(id) { fail Refusal.no_such_player }
  if @players.any((other_id, other) => other_id != id and is_same_name(other.name, player.name)) {
    fail Refusal.name_taken
  }

  @players[id] = player
}

pub fn Night.withdraw(edit self, seat: [Side]) {
  claim if fails { identical(self, old self) }
  claim has_same_play(@tree, old @tree)

  some(:seat(id)) = copy @tree.at(seat) else fail Refusal.no_such_player
  if @players.size <= 2 { fail Refusal.too_few }
  if not reshaping.can_lift(@tree, seat) { fail Refusal.locked }
  _ = reshaping.cut(edit @tree, seat)
  _ = @players.swap_remove(id)
}

pub fn Night.swap(edit self, one: [Side], other: [Side]) {
  claim succeeds == reshaping.can_swap(old @tree, one, other)
  claim reshaping.keeps_started_matches(old @tree, @tree)

  if not reshaping.can_swap(@tree, one, other) { fail Refusal.locked }
  reshaping.swap(edit @tree, one, other)
}

pub fn Night.move(edit self, from: [Side], to: [Side]) {
  claim succeeds == reshaping.can_move(old @tree, from, to)
  claim has_same_play(@tree, old @tree)

  if not reshaping.can_move(@tree, from, to) { fail Refusal.locked }
  reshaping.move(edit @tree, from, to)
}

// Takes a whole new draw, however it was made, if it seats the same players.
pub fn Night.redraw(edit self, take draw: Bracket) {
  claim has_same_play(@tree, old @tree)

  if not reshaping.is_untouched(@tree) or not reshaping.is_untouched(draw) { fail Refusal.locked }
  (before, after) = (@tree.players(), draw.players())
  if (before + after).any(id => before.count(it => it == id) != after.count(it => it == id)) {
    fail Refusal.wrong_players
  }

  @tree = draw
}

// The same matches have started, with the same players, tables, times and results.
spec fn has_same_play(one: Bracket, other: Bracket) -> Bool {
  every section: Bracket {
    tally(one, :started(section)) == tally(other, :started(section))
  }
}
