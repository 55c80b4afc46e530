// The fields for correcting when a match started and ended.
import time { TimeOfDay }
import widgets/toasts
import ../desk
import ../rules/bracket { Boundary, Place }
import ../words { minute_of, time_of_day }

pub view RecordedTimes(place: Place) {
  <TimeField key={place} label="Started at" place={place} boundary={:start}/>
  <TimeField key={place} label="Ended at" place={place} boundary={:end}/>
}

fn recorded_time(place: Place, boundary: Boundary) -> TimeOfDay? {
  some(:match(_, _, progress, _)) = desk.night.tree.at(place) else return none
  time_of_day(try progress.time_of(boundary))
}

// A time field reports a change at each key, so 6:35 would be tried as 6:03 on the way. What's
// typed therefore waits for Enter or for the focus to leave. A phone's picker presses no key, and
// its time is taken at once.
view TimeField(label: Str, place: Place, boundary: Boundary) {
  live recorded = recorded_time(place, boundary)
  var entered = recorded_time(place, boundary)
  var is_key_down = false

  task follow_the_record {
    restart on @recorded

    @entered = @recorded
  }

  fn correct() {
    @is_key_down = false
    if @entered == @recorded { return }
    if @entered is some(time) {
      desk.make([:correct(place, boundary, minute_of(time), desk.now)])
    } else {
      toasts.show("{label} can't be blank.", kind: :warning)
    }

    @entered = @recorded
  }

  if @recorded is not none {
    <label>
      {label}
      <input
        type="time"
        value={edit @entered}
        on.keydown={if event.key == "Enter" { correct() } else { @is_key_down = true }}
        on.keyup={@is_key_down = false}
        on.change={if not @is_key_down { correct() }}
        on.blur={correct()}
      />
    </label>
  }
}
