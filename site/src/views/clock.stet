// The buttons that begin a night or a rehearsal, and the clock once one is under way.
import icons { Icon }
import widgets/dialog
import ../desk
import ../rules/hours
import ../rules/running
import ../words

fn begin_night() {
  utc_minutes = Clock.now().ms().floor_div(60_000)
  local_time = (utc_minutes + Window.utc_offset_minutes()).floor_mod(hours.day)
  now = desk.evening.hours.minute_for(local_time)
  midnight =
    Moment.checked_from_ms((utc_minutes - now) * 60_000) else panic("today is a valid date")
  desk.make([:begin(midnight, now)])
}

action back_to_planning() {
  skip if running

  is_sure = await dialog.confirm(
    "Go back to planning?",
    detail: "The players and the shape stay, but every result is cleared.",
    accept: "Clear results",
    is_destructive: true,
  )
  if is_sure { desk.make([:back_to_planning]) }
}

pub view NightControls() {
  match desk.evening.phase {
    :planning => {
      <button on.click={desk.make([:rehearse])}>"Rehearse"</button>
      <button class="primary" on.click={begin_night()}>
        <Icon name={icons.play}/>"Start the night"
      </button>
    }
    :rehearsal => {
      <Face label="Rehearsal"/>
      <button class="ghost" on.click={desk.make([:back_to_planning])}>"End rehearsal"</button>
      <button disabled={desk.has_champion} on.click={desk.make([:skip_to(desk.now + 10)])}>
        "+10 min"
      </button>
      <button
        class="primary"
        disabled={desk.has_champion}
        on.click={desk.make(running.play_on(desk.evening, Random.below(1_000_000)))}
      >
        <Icon name={icons.dices}/>"Play on"
      </button>
    }
    :underway(_, _) => {
      <Face label="Now"/>
      <button on.click={back_to_planning()}>"Back to planning"</button>
    }
  }
}

view Face(label: Str) {
  <p class="clock"><small>{label}</small><b id="now">{words.clock(desk.now)}</b></p>
}
