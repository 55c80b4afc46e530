// The strip above the bracket, which says what can be done with whatever is selected.
import icons { Icon }
import ../desk
import ../hand
import ../rules/bracket { Place }
import ../rules/reshaping { can_lift }
import ../rules/running
import ../rules/stages { can_reset }
import ../rules/targets { bye_target }
import ../words
import ./player_form { edit_player }
import ./pointer
import ./preview { Preview }
import ./recorded_times { RecordedTimes }

pub view Toolbar() {
  <div
    class="toolbar"
    class.moving={hand.held is not none}
    tabindex="-1"
    style.height={if hand.strip_height is some(pixels) { "{pixels}px" } else { none }}
  >
    if hand.held is some(place) {
      <Moving place={place}/>
    } else if hand.selected is some(place) {
      <Selected place={place}/>
    } else if desk.evening.phase != :planning {
      <Running/>
    } else {
      <Planning/>
    }
  </div>
}

fn who_gains() -> Text {
  var helped = desk.prospects.filter(it => it.byes > 0)
  helped.sort_with((a, b) => a.owed_to_byes > b.owed_to_byes)
  most = helped.first() else return "Nobody has a bye."
  name = desk.night.player(most.id).name
  "{name} gains most from byes, with {words.points(most.owed_to_byes)} on their chance to win."
}

view Planning() {
  <p class="say">
    <b>"Drag a player or a whole match to reshape the bracket, or click one for more."</b>
    <br/>
    <span id="who-gains">{who_gains()}</span>
  </p>
}

view Running() {
  <p class="say">
    if desk.has_champion {
      "Every match is decided."
    } else {
      "Start a match as its players sit down, and click the winner's name when it ends."
    }
  </p>
  <StartButton/>
}

view StartButton() {
  live starts = running.seating(desk.night, desk.now, desk.evening.pace)

  if not @starts.is_empty() {
    <button class="small" on.click={desk.make(@starts)}>
      <Icon name={icons.play}/>
      "Start {@starts.size.with_noun("match", "matches")}"
    </button>
  }
}

view Moving(place: Place) {
  <div class="say" role="status">
    if not pointer.is_dragging and hand.aimed is some(target) {
      <Preview from={place} target={target}/>
    } else {
      "Put {desk.section_name(place)} on a card to swap, or on a + for a new match there."
    }
  </div>
  <button class="small" on.click={hand.let_go()}>"Cancel"</button>
}

fn standing(place: Place) -> Text {
  if place.is_empty() { return "is the final." }
  if not can_lift(desk.night.tree, place) { return "stays put, since play there has begun." }
  wins = place.size.with_noun("win", "wins")
  if desk.night.tree.at(place) is some(:seat(_)) { return "needs {wins} to take the night." }
  "leaves its winner {wins} from the title."
}

fn begin_move(place: Place) {
  hand.lift(place)
  Window.focus("board")
}

view Selected(place: Place) {
  <p class="say"><b>{desk.section_name(place)}</b>" {standing(place)}"</p>
  <RecordedTimes place={place}/>
  if can_lift(desk.night.tree, place) {
    <button class="small" on.click={begin_move(place)}><Icon name={icons.move}/>"Move"</button>
  }
  if can_reset(desk.evening, place) {
    <button class="small" on.click={desk.make([:reset(place)])}>
      <Icon name={icons.rotate_ccw}/>"Reset match"
    </button>
  }

  // Correcting this match's end can finish its winner's break.
  if desk.night.progress(place) is some(:played(..)) { <StartButton/> }
  if bye_target(desk.night.tree, place) is some(target) {
    <button class="small" on.click={hand.put_down(target)}>
      <Icon name={icons.chevrons_right}/>"Give a bye"
    </button>
  }
  if desk.night.tree.at(place) is some(:seat(id)) {
    <button class="small" on.click={edit_player(id)}><Icon name={icons.pencil}/>"Edit"</button>
    if can_lift(desk.night.tree, place) {
      <button class="small" on.click={desk.make([:withdraw(place)])}>
        <Icon name={icons.user_minus}/>"Withdraw"
      </button>
    }
  }
}
