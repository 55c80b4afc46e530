// The cards on the board: one for each player, and one for each match.
import icons { Icon }
import ../desk
import ../friends
import ../hand
import ../layout { Node }
import ../rules/bracket { Side }
import ../rules/odds { Prospect }
import ../rules/schedule
import ../words
import ./pointer

view Card(node: Node, children: view(), ...div) {
  <div
    class="piece"
    class.junction={friends.meeting?.place == node.place}
    class.selected={hand.selected is some(place) and node.place.starts_with(place)}
    class.lifted={hand.held is some(place) and node.place.starts_with(place)}
    style.left="{desk.board.across(node.left())}%"
    style.width="{desk.board.across(node.width())}%"
    style.top="{node.y}px"
    ...
  >
    children()
  </div>
}

fn select(node: Node) {
  hand.select(node.place)
  if desk.night.tree.at(node.place) is some(:seat(id)) { friends.include(id) }
}

// While something is held, Tab skips the cards and goes to the places where it can land.
view Grip(node: Node, children: view()) {
  <button
    class="plain grip"
    aria-label="Select {desk.section_name(node.place)}"
    aria-pressed={hand.selected == node.place}
    tabindex={if hand.held is none { 0 } else { -1 }}
    on.pointerdown={pointer.press(node.place, event)}
    on.click={select(node)}
  >
    children()
  </button>
}

pub view SeatCard(node: Node, prospect: Prospect) {
  player = desk.night.players.get(prospect.id) else return

  <Card node={node} class="seat">
    <Grip node={node}>
      <span class="who">
        <b class="name">{player.name}</b>
        <small>
          "{player.rating}"
          if not player.household.is_blank() { <Icon name={icons.house}/>{player.household} }
        </small>
      </span>
      <span class="chance">{prospect.title.map(words.percent) else "out"}</span>
    </Grip>
  </Card>
}

pub view MatchCard(node: Node) {
  <Card node={node} class="match" data-match="{node.number}">
    <header>
      <Grip node={node}>
        <b class="match-number">"{node.number}"</b>
        <small class="when">{when(node)}</small>
      </Grip>
    </header>
    for side in Side.all { <MatchSide node={node} side={side}/> }
  </Card>
}

fn when(node: Node) -> Text {
  booked = schedule.booking(desk.schedule, node.place) else return "No table used"
  "{words.clock(booked.from)} · table {booked.table}"
}

view MatchSide(node: Node, side: Side) {
  place = node.place + [side]
  own = desk.night.tree.at(place) else return
  opponent = desk.night.tree.at(node.place + [side.opposite()]) else return

  <div class="entrant" class.unknown={own.winner() is none}>
    <span class="name">{desk.entrant_name(place)}</span>
    <span class="odds">{words.percent(odds.section_chance(desk.night, own, opponent))}</span>
  </div>
}
