// The cards on the board: one for each player, and one for each match.
import icons { Icon }
import ../desk
import ../layout { Node }
import ../rules/bracket { Side }
import ../rules/odds { Prospect }
import ../words

view Card(node: Node, children: view(), ...div) {
  <div
    class="piece"
    style.left="{desk.board.across(node.left())}%"
    style.width="{desk.board.across(node.width())}%"
    style.top="{node.y}px"
    ...
  >
    children()
  </div>
}

pub view SeatCard(node: Node, prospect: Prospect) {
  player = desk.night.players.get(prospect.id) else return

  <Card node={node} class="seat">
    <div class="grip">
      <span class="who">
        <b class="name">{player.name}</b>
        <small>
          "{player.rating}"
          if not player.household.is_blank() { <Icon name={icons.house}/>{player.household} }
        </small>
      </span>
      <span class="chance">{prospect.title.map(words.percent) else "out"}</span>
    </div>
  </Card>
}

pub view MatchCard(node: Node) {
  <Card node={node} class="match" data-match="{node.number}">
    <header><b>"{node.number}"</b></header>
    for side in Side.all { <MatchSide node={node} side={side}/> }
  </Card>
}

view MatchSide(node: Node, side: Side) {
  place = node.place + [side]
  own = desk.night.tree.at(place) else return
  opponent = desk.night.tree.at(node.place + [side.opposite()]) else return

  <div class="entrant" class.unknown={own.winner() is none}>
    <span class="name">{desk.entrant_name(place)}</span>
    <span class="odds">{words.percent(odds.section_chance(desk.night, own, opponent))}</span>
  </div>
}
