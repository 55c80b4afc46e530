// The bracket, laid out on the felt.
import ../desk
import ../friends
import ../layout { Node, gap, match_width, round_left }
import ../words
import ./cards { MatchCard, SeatCard }
import ./landings { Landings }
import ./pointer

pub view Board() {
  live seats = desk.night.tree.seats()

  <div id="felt" class="felt" on.touchmove={if pointer.is_dragging { event.prevent_default() }}>
    <div
      id="board"
      class="board"
      tabindex="-1"
      style.height="{desk.board.height}px"
      style.margin-bottom="{room_for_trophy()}px"
      style.min-width="{desk.board.width * 0.86}px"
      style.max-width="{desk.board.width * 1.3}px"
    >
      <Headings/>
      <Lines/>
      for _, node in desk.board.nodes key node.place { <Byes node={node}/> }
      for prospect in desk.prospects {
        place = @seats.get(prospect.id) else continue
        <SeatCard node={desk.board.node(place)} prospect={prospect}/>
      }
      for node in desk.board.nodes.values().sorted_by(it => it.round) if node.round > 0 {
        <MatchCard node={node}/>
      }
      <Landings/>
    </div>
    <pointer.DragNote/>
  </div>
}

// The trophy hangs below the final, which in a small bracket is past the last player.
fn room_for_trophy() -> F64 {
  if not desk.has_champion { return 0.0 }
  max(desk.board.node([]).y + 160.0 - desk.board.height, 0.0)
}

view Headings() {
  <div class="heading" style.width="{desk.board.across(round_left(1) - gap)}%">
    <span>"Player"</span>
    <span>"To win"</span>
  </div>
  for round in 1..=desk.board.rounds {
    <div class="heading round" style.left="{desk.board.across(round_left(round))}%">
      {words.round_name(round, desk.board.rounds)}
    </div>
  }
}

view Lines() {
  <svg
    viewBox="0 0 {desk.board.width} {desk.board.height}"
    preserveAspectRatio="none"
    aria-hidden="true"
  >
    for _, node in desk.board.nodes key node.place {
      next = desk.board.next(node) else continue
      <path class.traced={friends.is_traced(node.place)} d={road(node, next)}/>
    }
  </svg>
}

// A line that runs level until it's nearly at the next match, and then bends in to its side.
fn road(node: Node, next: Node) -> Text {
  (end, side_y) = (next.left(), if node.y < next.y { next.y } else { next.y + 25.0 })
  bend = end - gap / 2.0
  "M{node.right()} {node.y} H{end - gap} C{bend} {node.y} {bend} {side_y} {end} {side_y}"
}

view Byes(node: Node) {
  next = desk.board.next(node) else return

  for round in (node.round + 1)..next.round {
    <span
      class="bye"
      style.left="{desk.board.across(round_left(round) + match_width / 2.0)}%"
      style.top="{node.y}px"
    >
      "Bye"
      <span class="sr-only">" for {desk.entrant_name(node.place)}"</span>
    </span>
  }
}
