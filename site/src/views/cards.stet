// The cards on the board: one for each player, and one for each match.
import icons { Icon }
import ../desk
import ../friends
import ../hand
import ../layout { Node }
import ../rules/bracket { Progress, Side }
import ../rules/odds { Prospect }
import ../rules/reshaping { can_lift }
import ../rules/schedule
import ../rules/stages
import ../words
import ./pointer

view Card(node: Node, children: view(), ...div) {
  <div
    class="piece"
    class.movable={can_lift(desk.night.tree, node.place)}
    class.junction={friends.meeting?.place == node.place}
    class.selected={hand.selected is some(place) and node.place.starts_with(place)}
    class.lifted={hand.held is some(place) and node.place.starts_with(place)}
    style.left="{desk.board.across(node.left())}%"
    style.width="{desk.board.across(node.width())}%"
    style.top="{node.y}px"
    ...
  >
    children()
  </div>
}

fn select(node: Node) {
  hand.select(node.place)
  if desk.night.tree.at(node.place) is some(:seat(id)) { friends.include(id) }
}

// While something is held, Tab skips the cards and goes to the places where it can land.
view Grip(node: Node, children: view()) {
  <button
    class="plain grip"
    aria-label="Select {desk.section_name(node.place)}"
    aria-pressed={hand.selected == node.place}
    tabindex={if hand.held is none { 0 } else { -1 }}
    on.pointerdown={pointer.press(node.place, event)}
    on.click={select(node)}
  >
    children()
  </button>
}

pub view SeatCard(node: Node, prospect: Prospect) {
  player = desk.night.players.get(prospect.id) else return

  <Card node={node} class={if prospect.title is none { "seat out" } else { "seat" }}>
    <Grip node={node}>
      <span class="who">
        <b class="name">{player.name}</b>
        <small>
          "{player.rating}"
          if not player.household.is_blank() { <Icon name={icons.house}/>{player.household} }
        </small>
      </span>
      <span class="chance">{prospect.title.map(words.percent) else "out"}</span>
    </Grip>
  </Card>
}

fn when(node: Node, progress: Progress) -> Text {
  booked = schedule.booking(desk.schedule, node.place) else return "No table used"
  match progress {
    :waiting => "{words.clock(booked.from)} · table {booked.table}"
    :playing(table, from, _) => "Table {table} · {words.duration(desk.now - from)} in"
    else => "Ended {words.clock(booked.to)}"
  }
}

pub view MatchCard(node: Node) {
  progress = desk.night.progress(node.place) else return
  can_start = stages.can_start(desk.evening, node.place, desk.now)

  <Card node={node} class="match {progress.name}" data-match="{node.number}">
    <header>
      <Grip node={node}>
        <b class="match-number">"{node.number}"</b>
        if stages.break_end(desk.evening, node.place, desk.now) is some(end) {
          <small class="when resting">"Break until " <span>{words.clock(end)}</span></small>
        } else {
          <small class="when">
            if can_start { "Ready" } else { {when(node, progress)} }
          </small>
        }
      </Grip>
      if can_start and hand.held is none {
        <button
          class="plain start"
          aria-label="Start match {node.number}"
          on.click={desk.make([:start(node.place, desk.now)])}
        >
          "Start"
        </button>
      }
    </header>
    for side in Side.all {
      <MatchSide node={node} side={side} winner={progress.winner()}/>
    }
    if node.place.is_empty() and desk.has_champion {
      <p class="champion" role="status">
        <Icon name={icons.trophy}/>"{desk.entrant_name([])} wins the night"
      </p>
    }
  </Card>
}

// While something is held, a click on a card is meant to put it down, and mustn't record play.
view MatchSide(node: Node, side: Side, winner: Side?) {
  if stages.can_decide(desk.evening, node.place) and hand.held is none {
    <button
      class="plain entrant"
      aria-label="{desk.entrant_name(node.side(side))} wins match {node.number}"
      aria-pressed={winner == side}
      on.click={if winner != side { desk.make([:decide(node.place, side, desk.now)]) }}
    >
      <Entrant node={node} side={side} winner={winner}/>
    </button>
  } else {
    <div class="entrant" on.pointerdown={pointer.press(node.place, event)}>
      <Entrant node={node} side={side} winner={winner}/>
    </div>
  }
}

view Entrant(node: Node, side: Side, winner: Side?) {
  place = node.side(side)
  own = desk.night.tree.at(place) else return
  opponent = desk.night.tree.at(node.side(side.opposite())) else return

  <span class="name" class.unknown={own.winner() is none} class.beaten={winner == side.opposite()}>
    {desk.entrant_name(place)}
  </span>
  if winner is none {
    <span class="odds">{words.percent(odds.section_chance(desk.night, own, opponent))}</span>
  } else if winner == side {
    <span class="odds">"won"</span>
  }
}
