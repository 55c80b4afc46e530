// Where each seat and match is drawn. Players are in a column on the left, and each round has a
// column after that, so a bye shows as a line that crosses a round without stopping.
import ./rules/bracket { Bracket, MatchNumber, Place, Side }
import ./rules/targets { Target }

const seat_width = 184.0
pub const match_width = 146.0
pub const gap = 36.0
const match_height = 80.0
const row_height = 46.0
const heading_height = 34.0

// `y` is the middle of the node. A seat is in round 0, and has the number 0.
pub data Node { key place: Place, round: Int, y: F64, number: MatchNumber = 0 }

pub fn round_left(round: Int) -> F64 {
  if round == 0 { 0.0 } else { seat_width + gap + F64(round - 1) * (match_width + gap) }
}

pub fn Node.side(self, side: Side) -> Place { @place + [side] }

pub fn Node.left(self) -> F64 { round_left(@round) }

pub fn Node.width(self) -> F64 {
  if @round == 0 { seat_width } else { match_width }
}

pub fn Node.right(self) -> F64 { @left() + @width() }

pub type Layout {
  pub readonly nodes: Map<Place, Node>,
  pub readonly rounds: Int,
  pub readonly width: F64,
  pub readonly height: F64,
}

pub fn Layout.new(tree: Bracket) -> Layout {
  rounds = tree.rounds()
  var nodes = Map<Place, Node>(), height = heading_height
  for place in tree.places() {
    if tree.at(place) is some(:match(_, _, _, number)) {
      sides = Side.all.filter_map(side => nodes.get(place + [side])?.y)
      nodes[place] = Node {
        place,
        round: rounds - place.size,
        y: (sides[0] + sides[1]) / 2.0,
        number,
      }
    } else {
      nodes[place] = Node { place, round: 0, y: height + row_height / 2.0 }
      height += row_height
    }
  }

  Layout { nodes, rounds, width: round_left(rounds + 1), height }
}

pub fn Layout.node(self, place: Place) -> read Node {
  @nodes.get(place) else panic("every place is laid out")
}

// The match that a node feeds. The final has none.
pub fn Layout.next(self, node: Node) -> read Node? {
  if node.place.is_empty() { none } else { @nodes.get(node.place[..node.place.size - 1]) }
}

// A card is a target for a swap, and the gap on its right is one for a challenge.
pub fn Layout.target_at(self, x: F64, y: F64) -> Target? {
  for place, node in @nodes {
    reach = (if node.round == 0 { row_height } else { match_height }) / 2.0
    if (y - node.y).abs() <= reach and node.left() <= x < node.right() + gap {
      return Target { landing: if x < node.right() { :swap } else { :challenge }, place }
    }
  }

  none
}

// The board stretches to fit its box, so distances across it are given to CSS as percentages.
pub fn Layout.across(self, x: F64) -> F64 { 100.0 * x / @width }
