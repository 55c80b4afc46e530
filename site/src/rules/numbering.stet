// How a bracket's matches are numbered before the night begins.
import ./bracket { Bracket, MatchNumber }

// Numbers the matches from 1, starting with the first round, and from top to bottom in each.
// Returns the number after the final's.
pub fn number_afresh(edit tree: Bracket) -> MatchNumber {
  var next = 1
  for depth in reverse 0..tree.rounds() { number_round(edit tree, depth, edit next) }
  next
}

// Numbers the matches that are `depth` rounds before the section's last.
fn number_round(edit section: Bracket, depth: Int, edit next: MatchNumber) {
  :match(top, bottom, _, number) = edit section else return
  if depth == 0 {
    number = next
    next += 1
  } else {
    number_round(edit top, depth - 1, edit next)
    number_round(edit bottom, depth - 1, edit next)
  }
}
