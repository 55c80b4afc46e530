// How a bracket's matches are numbered before the night begins.
import ./bracket { Bracket, MatchNumber, Place, PlayerId, tally }
import ./reshaping { is_untouched }

// Numbers the matches from 1, starting with the first round, and from top to bottom in each.
// Returns the number after the final's.
pub fn number_afresh(edit tree: Bracket) -> MatchNumber {
  claim without_numbers(tree) == without_numbers(old tree)
  claim every number: MatchNumber {
    tally(tree, :numbered(number)) == (if 1 <= number < result { 1 } else { 0 })
  }

  var next = 1, depth = tree.rounds()
  proof none_before_the_first_round(tree, depth)
  while depth > 0 {
    invariant depth >= 0 and next >= 1 and without_numbers(tree) == without_numbers(old tree)
    invariant every number: MatchNumber {
      uses_from(tree, depth, number) == (if 1 <= number < next { 1 } else { 0 })
    }

    depth -= 1
    number_round(edit tree, depth, edit next)
  }

  next
}

// Numbers the matches that are `depth` rounds before the section's last.
fn number_round(edit section: Bracket, depth: Size, edit next: MatchNumber) {
  claim without_numbers(section) == without_numbers(old section) and next >= old next
  claim every called: MatchNumber {
    uses_from(section, depth, called)
      == uses_from(old section, depth + 1, called) + (if old next <= called < next { 1 } else { 0 })
  }

  :match(top, bottom, _, number) = edit section else return
  if depth == 0 {
    number = next
    next += 1
  } else {
    number_round(edit top, depth - 1, edit next)
    number_round(edit bottom, depth - 1, edit next)
  }
}

pub spec fn without_numbers(section: Bracket) -> Bracket {
  claim is_untouched(result) == is_untouched(section)
  claim every id: PlayerId { tally(result, :entry(id)) == tally(section, :entry(id)) }
  claim every place: Place { result.occupant(place) == section.occupant(place) }

  :match(top, bottom, progress, _) = section else return section
  :match(without_numbers(top), without_numbers(bottom), progress, 0)
}

// How many matches have this number, of those that are at least `depth` rounds before the last.
spec fn uses_from(section: Bracket, depth: Int, number: MatchNumber) -> Int {
  if depth <= 0 { return tally(section, :numbered(number)) }
  :match(top, bottom, ..) = section else return 0
  uses_from(top, depth - 1, number) + uses_from(bottom, depth - 1, number)
}

proof fn none_before_the_first_round(section: Bracket, depth: Int) {
  require depth >= section.rounds()
  claim every number: MatchNumber { uses_from(section, depth, number) == 0 }

  if section is :match(top, bottom, ..) {
    none_before_the_first_round(top, depth - 1)
    none_before_the_first_round(bottom, depth - 1)
  }
}
