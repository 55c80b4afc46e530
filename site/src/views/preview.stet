// What a move would do, shown before it's made.
import ../desk
import ../rules/bracket { Place }
import ../rules/forecast { Forecast }
import ../rules/night { Night }
import ../rules/odds
import ../rules/targets { Target }
import ../words { clock, percent }

pub fn target_label(target: Target) -> Text {
  name = desk.section_name(target.place)
  if target.landing == :swap { return "Swap with {name}" }
  if desk.night.tree.at(target.place) is some(:seat(_)) {
    "Play {name}"
  } else {
    "Play the winner of {name}"
  }
}

fn night_after(from: Place, target: Target) -> Night? {
  var evening = copy desk.evening
  evening.apply(target.change(from)) catch _ { return none }
  evening.night
}

// The three title chances that would move most.
fn biggest_shifts(after: Night) -> List<Text> {
  chances = odds.chances(after, after.tree)
  shifts = desk.prospects.filter_map(it => some((it.id, try it.title, try chances.get(it.id))))
  var visible = shifts.filter(((_, was, will)) => percent(was) != percent(will))
  visible.sort_with((a, b) => (a.2 - a.1).abs() > (b.2 - b.1).abs())
  visible.truncate(3)
  visible.map(((id, was, will)) => "{after.player(id).name} {percent(was)} → {percent(will)}")
}

fn finish_shift(after: Night) -> Text {
  was = desk.outlook.likely_finish()
  will = Forecast(after, desk.now, desk.evening.pace).likely_finish()
  if will == was { "Same finish" } else { "Finish {clock(was)} → {clock(will)}" }
}

pub view Preview(from: Place, target: Target) {
  after = night_after(from, target) else return

  <div class="preview">
    <b>{target_label(target)}</b>
    <ul>
      for shift in biggest_shifts(after) { <li>{shift}</li> }
      <li>{finish_shift(after)}</li>
    </ul>
  </div>
}
