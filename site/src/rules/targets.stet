// The places where a lifted section can be put down.
import ./bracket { Bracket, Place }
import ./journal { Change }
import ./reshaping { can_lift, can_move, can_swap, next_match, opponent_of }

// A section can trade places with another, or challenge it to a new match.
pub type Landing = swap | challenge
pub data Target { landing: Landing, place: Place }

pub fn Target.change(self, from: Place) -> Change {
  match @landing {
    :swap => :swap(from, @place)
    :challenge => :move(from, @place)
  }
}

pub fn targets_for(tree: Bracket, from: Place) -> List<Target> {
  var found = List<Target>()
  for place in tree.places() {
    if can_swap(tree, from, place) { found.push(Target { landing: :swap, place }) }

    // Challenging its own opponent would put the section back where it was.
    if can_move(tree, from, place) and place != next_match(from) and place != opponent_of(from) {
      found.push(Target { landing: :challenge, place })
    }
  }

  found
}

// Where a section goes to skip a match. Its next two opponents then play each other first.
pub fn bye_target(tree: Bracket, from: Place) -> Target? {
  if from.size < 2 or not can_lift(tree, from) { return none }
  Target { landing: :challenge, place: next_match(next_match(from)) }
}
