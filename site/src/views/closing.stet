// Whether the final will end before the shop closes, and the settings that decide it.
import widgets/toasts
import ../desk
import ../rules/bracket { MatchLength }
import ../rules/forecast { trials }
import ../rules/hours { Hours, day }
import ../rules/pacing { BreakLength, Pace }
import ../words { clock, percent }
import ./fields { NumberField, TimeField }
import ./find_time { FindTime }
import ./finish_chart { FinishChart }

pub view ClosingPanel() {
  live closes = desk.evening.closes()
  live finish = desk.outlook.likely_finish()

  <section class="panel" tabindex="-1">
    <h2>"Done before closing?"</h2>
    <div class="verdict" class.late={@finish > @closes}>
      <p>
        <small>
          if desk.has_champion { "The final ended at" } else { "Likely finish" }
        </small>
        <strong id="finish">{clock(@finish)}</strong>
      </p>
      <p>
        <small id="margin">{margin(@closes - @finish)}</small>
        if not desk.has_champion {
          <b id="in-time">"{percent(desk.outlook.chance_by(@closes))} in time"</b>
        }
      </p>
    </div>
    if not desk.has_champion {
      <FinishChart finishes={desk.outlook.finishes} closes={@closes}/>
      <p id="range" class="note">
        "Of {trials} simulated nights, 9 in 10 are over by {clock(desk.outlook.finish_by(90))}."
      </p>
    }
    <Settings/>

    // It's below the settings, so that they don't move under the pointer as it comes and goes.
    if not desk.has_champion and not desk.outlook.is_in_time(@closes) { <FindTime/> }
  </section>
}

fn margin(spare: Int) -> Text {
  if spare == 0 { return "Right at closing" }
  if spare > 0 {
    "{words.duration(spare)} to spare"
  } else {
    "{words.duration(-spare)} past closing"
  }
}

// The field gives its own reason for any other bad entry, but would drop a blank in silence.
fn set_break(entered: BreakLength?) {
  if entered is some(rest) {
    desk.make([:set_pace(Pace { ..desk.evening.pace, rest })])
  } else {
    toasts.show("Break minutes can't be blank. Enter 0 for no break.", kind: :warning)
  }
}

view Settings() {
  (times, pace) = (desk.evening.hours, desk.evening.pace)

  <div class="settings">
    <TimeField
      label="Planned start"
      minute={times.start}
      disabled={desk.evening.phase != :planning}
      on.change={desk.make([:set_hours(Hours { ..times, start: value })])}
    />
    <TimeField
      label="Shop closes"
      minute={times.closing}
      on.change={desk.make([:set_hours(Hours { ..times, closing: value })])}
    />
    <NumberField
      label="Tables"
      min="1"
      max="32"
      value={desk.night.tables}
      on.change={desk.make([:set_tables(value)])}
    />
    <NumberField
      label="Match minutes"
      min="1"
      max="600"
      value={pace.usual}
      on.change={desk.make([:set_pace(Pace { ..pace, usual: value })])}
    />
    <NumberField
      label="Give or take"
      min="0"
      max="600"
      value={pace.spread}
      on.change={desk.make([:set_pace(Pace { ..pace, spread: value })])}
    />
    <RoundLength
      label="Semifinal minutes"
      length={pace.semifinal}
      on.change={desk.make([:set_pace(Pace { ..pace, semifinal: value })])}
    />
    <RoundLength
      label="Final minutes"
      length={pace.final}
      on.change={desk.make([:set_pace(Pace { ..pace, final: value })])}
    />
    <NumberField
      label="Break minutes"
      min="0"
      max="30"
      value={some(pace.rest)}
      on.change={set_break(value)}
    />
  </div>
  if desk.evening.closes().floor_div(day) > desk.evening.start().floor_div(day) {
    <p class="note">"That closing time is on the next day."</p>
  }
}

// While it's blank, the round follows Match minutes.
view RoundLength(label: Str, length: MatchLength?, on.change: MatchLength?) {
  <NumberField
    label={label}
    min="1"
    max="600"
    placeholder="Same"
    value={length}
    on.change={on.change(value)}
  />
}
