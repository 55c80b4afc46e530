import ./rules/samples { grown_night }

test "no two matches in a round overlap, whatever the shape" (picks: [u8; 12]) {
  matches = Layout(grown_night(picks).tree).nodes.values().filter(node => node.round > 0)
  for index, one in matches {
    for other in matches[..index] {
      expect one.round != other.round or (one.y - other.y).abs() >= match_height
    }
  }
}
