// Swapping and moving sections. Each of these is proved to lose nothing and to repeat nothing.
import ./bracket {
  Bracket, Fact, MatchNumber, Place, PlayerId, Side, are_apart, meet_alike, meeting_number,
  is_in_order, is_next_match_waiting, tally,
}

// Whether no match in the section has started. Only such a section can be picked up.
pub fn is_untouched(section: Bracket) -> Bool {
  claim if result { is_in_order(section) }
  claim result or not has_no_play(section)
  claim every fact: Fact {
    if result and fact is not :entry(_) | :numbered(_) { tally(section, fact) == 0 }
  }

  claim every place: Place {
    if result { not has_started(section, place) }
  }

  :match(top, bottom, progress, _) = section else return true
  progress == :waiting and is_untouched(top) and is_untouched(bottom)
}

pub spec fn has_no_play(tree: Bracket) -> Bool {
  every section: Bracket { tally(tree, :started(section)) == 0 }
}

pub spec fn has_started(tree: Bracket, place: [Side]) -> Bool {
  tree.at(place) is some(:match(_, _, progress, _)) and progress != :waiting
}

// Every match that had started is where it was, with the same players, table, times and result.
pub spec fn keeps_started_matches(before: Bracket, after: Bracket) -> Bool {
  every place: Place {
    if has_started(before, place) { after.at(place) == before.at(place) }
  }
}

// It's the seat of a player whose first match hasn't started.
pub spec fn is_yet_to_play(tree: Bracket, seat: [Side]) -> Bool {
  tree.occupant(seat) is not none and not seat.is_empty() and is_next_match_waiting(tree, seat)
}

// The section has no play in it, and nor has the match that it feeds.
pub spec fn is_movable(tree: Bracket, place: [Side]) -> Bool {
  not place.is_empty()
    and is_next_match_waiting(tree, place)
    and tree.at(place) is some(section)
    and has_no_play(section)
}

pub fn can_lift(tree: Bracket, place: [Side]) -> Bool {
  claim if is_in_order(tree) { result == is_movable(tree, place) }

  proof if is_in_order(tree) { bracket.next_match_decides_if_open(tree, place) }
  section = tree.at(place) else return false
  not place.is_empty() and tree.is_open(place) and is_untouched(section)
}

// A match that has started is neither inside a section that can be lifted, nor around it.
proof fn started_matches_are_elsewhere(tree: Bracket, lifted: [Side], place: [Side]) {
  require tree.is_open(lifted) and tree.at(lifted) is some(section) and is_untouched(section)
  claim if has_started(tree, place) { are_apart(lifted, place) }

  if tree is :match(top, bottom, ..) and lifted.size > 0 and place.size > 0 {
    if lifted[0] == :top {
      started_matches_are_elsewhere(top, lifted[1..], place[1..])
    } else {
      started_matches_are_elsewhere(bottom, lifted[1..], place[1..])
    }
  }
}

pub fn can_swap(tree: Bracket, one: [Side], other: [Side]) -> Bool {
  can_lift(tree, one) and can_lift(tree, other) and are_apart(one, other)
}

// Two players who are yet to play can always be swapped.
pub proof fn players_can_swap(tree: Bracket, one: [Side], other: [Side]) {
  about is_yet_to_play(tree, one), is_yet_to_play(tree, other)

  require is_in_order(tree) and is_yet_to_play(tree, one) and is_yet_to_play(tree, other)

  claim one == other or can_swap(tree, one, other)

  seats_are_apart(tree, one, other)
}

proof fn seats_are_apart(tree: Bracket, one: [Side], other: [Side]) {
  require tree.occupant(one) is not none and tree.occupant(other) is not none
  claim one == other or are_apart(one, other)

  if tree is :match(top, bottom, ..) and one[0] == other[0] {
    seats_are_apart(if one[0] == :top { top } else { bottom }, one[1..], other[1..])
  }
}

pub fn swap(edit tree: Bracket, one: [Side], other: [Side]) {
  proved require can_swap(tree, one, other)
  claim every fact: Fact { tally(tree, fact) == tally(old tree, fact) }
  claim if is_in_order(old tree) { is_in_order(tree) }
  claim tree.at(one) == (old tree).at(other) and tree.at(other) == (old tree).at(one)
  claim keeps_started_matches(old tree, tree)
  claim every place: Place {
    if are_apart(one, place) and are_apart(other, place) { tree.at(place) == (old tree).at(place) }
  }

  claim swaps_numbers(old tree, tree, one, other)

  prove every place: Place {
    if has_started(tree, place) { are_apart(one, place) and are_apart(other, place) }
  } by {
    started_matches_are_elsewhere(tree, one, place)

    // The same argument covers the other end of the swap.
    started_matches_are_elsewhere(tree, other, place)
  }

  (first, second) = (section_at(tree, one), section_at(tree, other))
  tree.put(one, second)
  tree.put(other, first)
}

// The two sections take their numbers along, and every match outside them keeps its own.
pub spec fn swaps_numbers(before: Bracket, after: Bracket, one: [Side], other: [Side]) -> Bool {
  after.at(one) == before.at(other) and after.at(other) == before.at(one) and every place: Place {
    place.starts_with(one)
      or place.starts_with(other)
      or after.number_at(place) == before.number_at(place)
  }
}

// Two players would meet under the same number as before, unless either is in the section that
// came, went or moved.
pub spec fn keeps_numbers_around(before: Bracket, after: Bracket, section: Bracket) -> Bool {
  every one: PlayerId {
    every other: PlayerId {
      section.has_player(one) or section.has_player(other) or meet_alike(before, after, one, other)
    }
  }
}

// Adds a match between the newcomer and whoever comes out of the section at `place`.
pub fn graft(edit tree: Bracket, place: [Side], newcomer: Bracket, number: MatchNumber) {
  proved require tree.is_open(place)
  claim every fact: Fact {
    tally(tree, fact)
      == tally(old tree, fact) + tally(newcomer, fact) + once_if_numbered(fact, number)
  }

  claim keeps_numbers_around(old tree, tree, newcomer)
  claim tree.number_at(place) == number

  claim if is_in_order(old tree) and is_in_order(newcomer) { is_in_order(tree) }
  claim tree.at(place) is some(:match(rival, added, :waiting, _))
    and rival == (old tree).at(place)
    and added == newcomer

  tree.put(place, :match(section_at(tree, place), newcomer, :waiting, number))
}

// Takes a section out. The match that it fed goes too, so its opponent gets a bye.
pub fn cut(edit tree: Bracket, place: [Side]) -> Bracket {
  proved require can_lift(tree, place)
  claim (old tree).at(place) == result
  claim every fact: Fact {
    tally(tree, fact)
      == tally(old tree, fact)
        - tally(result, fact)
        - once_if_numbered(fact, number_fed_by(old tree, place))
  }

  claim keeps_numbers_around(old tree, tree, result)

  claim if is_in_order(old tree) { is_in_order(tree) }
  claim every other: Place {
    if (old tree).is_open(other) and are_apart(place, other) {
      tree.at(place_after_cut(other, place)) == (old tree).at(other)
    }
  }

  if place.size > 1 {
    :match(top, bottom, ..) = edit tree else panic("an open place exists")
    return if place[0] == :top { cut(edit top, place[1..]) } else { cut(edit bottom, place[1..]) }
  }

  section = section_at(tree, place)
  tree = section_at(tree, [place[0].opposite()])
  section
}

pub fn can_move(tree: Bracket, from: [Side], to: [Side]) -> Bool {
  can_lift(tree, from) and tree.is_open(to) and not to.starts_with(from)
}

// Moves the section at `from` to a new match against whoever comes out of the one at `to`.
pub fn move(edit tree: Bracket, from: [Side], to: [Side], number: MatchNumber) {
  proved require can_move(tree, from, to)
  claim every fact: Fact {
    tally(tree, fact)
      == tally(old tree, fact)
        + once_if_numbered(fact, number)
        - once_if_numbered(fact, number_fed_by(old tree, from))
  }

  claim if is_in_order(old tree) { is_in_order(tree) }
  claim has_moved(old tree, tree, from, to, number)
  claim (old tree).at(from) is some(moved) and keeps_numbers_around(old tree, tree, moved)

  section = cut(edit tree, from)
  target = place_after_cut(to, from)
  if not tree.is_open(target) { panic("a cut closes no place") }
  graft(edit tree, target, section, number)
}

// The section has a new match against the one that it was dropped on, or what's left of that.
pub spec fn has_moved(
  before: Bracket,
  after: Bracket,
  from: [Side],
  to: [Side],
  number: MatchNumber,
) -> Bool {
  any place: Place {
    after.at(place) is some(:match(rival, section, :waiting, called))
      and called == number
      and section == before.at(from)
      and (from.starts_with(to) or rival == before.at(to))
  }
}

// The number of the match that a section feeds.
pub spec fn number_fed_by(tree: Bracket, place: [Side]) -> MatchNumber? {
  if place.is_empty() { none } else { tree.number_at(place[..place.size - 1]) }
}

// What a waiting match with this number adds to a tally.
pub spec fn once_if_numbered(fact: Fact, number: MatchNumber?) -> Int {
  if fact is :numbered(called) and called == number { 1 } else { 0 }
}

// Everything on the opponent's side of a cut is one step nearer to the final afterward.
fn place_after_cut(place: [Side], removed: [Side]) -> Place {
  if not place.starts_with(opponent_of(removed)) { return place }
  next_match(removed) + place[removed.size..]
}

// The same shape, with none of its matches started.
pub fn without_play(section: Bracket) -> Bracket {
  claim is_untouched(result)
  claim every id: Int { tally(result, :entry(id)) == tally(section, :entry(id)) }
  claim every number: MatchNumber {
    tally(result, :numbered(number)) == tally(section, :numbered(number))
  }

  claim every place: Place { result.occupant(place) == section.occupant(place) }

  :match(top, bottom, _, number) = section else return copy section
  :match(without_play(top), without_play(bottom), :waiting, number)
}

// The match that a section feeds.
pub fn next_match(place: [Side]) -> Place { place[..place.size - 1] }

pub fn opponent_of(place: [Side]) -> Place {
  next_match(place) + [place[place.size - 1].opposite()]
}

fn section_at(tree: Bracket, place: [Side]) -> Bracket {
  tree.at(place) else panic("the place was checked")
}
