// Fields whose entries count when they're finished, and not at each key.
import time { TimeOfDay }
import widgets/toasts
import ../rules/bracket { Minute }
import ../rules/hours { MinuteOfDay }
import ../words { minute_of, time_of_day }

// A time field reports a change at each key, so 6:35 would be tried as 6:03 on the way. What's
// typed therefore waits for Enter or for the focus to leave. A phone's picker presses no key, and
// its time is taken at once.
pub view TimeField(label: Str, minute: Minute, disabled: Bool = false, on.change: MinuteOfDay) {
  live counted = time_of_day(minute)
  var entered: TimeOfDay? = time_of_day(minute)
  var is_key_down = false

  task follow_the_night {
    restart on @counted, disabled

    drop_typing()
  }

  fn drop_typing() { @entered = @counted }

  fn finish() {
    @is_key_down = false
    if @entered == @counted { return }
    if @entered is some(time) {
      on.change(minute_of(time))
    } else {
      toasts.show("{label} can't be blank.", kind: :warning)
    }

    drop_typing()
  }

  <label>
    {label}
    <input
      type="time"
      disabled={disabled}
      value={edit @entered}
      on.keydown={
        match event.key {
          "Enter" => finish()
          "Escape" => drop_typing()
          else => @is_key_down = true
        }
      }
      on.keyup={@is_key_down = false}
      on.change={if not @is_key_down { finish() }}
      on.blur={finish()}
    />
  </label>
}
