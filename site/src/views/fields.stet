// Fields whose entries count when they're finished, and not at each key.
import browser
import time { TimeOfDay }
import widgets/toasts
import ../keys { shortcut_for }
import ../rules/bracket { Minute }
import ../rules/hours { MinuteOfDay }
import ../words { minute_of, time_of_day }

// A field with typing that hasn't counted keeps Undo and Redo from the page. Returns true for Undo,
// which drops the typing.
fn catch_undo(event: KeyEvent) -> Bool {
  shortcut = shortcut_for(event)
  if shortcut is some(:undo | :redo) { event.stop_propagation() }
  shortcut == :undo
}

// The caller draws the input, since its value's type decides what it accepts. `number` is that
// value.
pub view NumberField(label: Str, number: Int?, children: view()) {
  live counted: Text = number.map(it => "{it}") else ""
  var is_typing = false

  // Typing is dropped by drawing the field afresh. One that only had its text put back would still
  // report a change, or miss the next.
  var drops = 0

  fn hear(event: KeyEvent) {
    input = browser.event_of(event.handle)?.target?.as<HTMLInputElement>() else return
    if event.key == "Enter" { @is_typing = false }

    // A bad entry stays in the field after Enter, and still hasn't counted.
    is_unreadable = input.validity.bad_input
    is_uncounted = @is_typing or is_unreadable or input.value != @counted
    if not (is_uncounted and catch_undo(event)) { return }

    // Any bad entry but a blank would be complained of as its field went.
    if is_unreadable or input.value != "" { input.value = @counted }
    (@drops, @is_typing) = (@drops + 1, false)
  }

  // The browser's own undo can still get here, from its menu or from the keys in a dialog.
  fn refuse_browser_undo(handle: EventHandle) {
    change = browser.event_of(handle)?.as<InputEvent>() else return
    if change.input_type.starts_with("history") { change.prevent_default() }
  }

  <label
    key={@drops}
    on.mount={if @drops > 0 { element.focus() }}
    on.keydown={hear(event)}
    on.beforeinput={refuse_browser_undo(event.handle)}
    on.input={@is_typing = true}
    on.change={@is_typing = false}
    on.focusout={@is_typing = false}
  >
    {label}
    children()
  </label>
}

// A time field reports a change at each key, so 6:35 would be tried as 6:03 on the way. What's
// typed therefore waits for Enter or for the focus to leave. A phone's picker presses no key, and
// its time is taken at once.
pub view TimeField(label: Str, minute: Minute, disabled: Bool = false, on.change: MinuteOfDay) {
  live counted = time_of_day(minute)
  var entered: TimeOfDay? = time_of_day(minute)
  var is_key_down = false
  var has_typed_digit = false

  task follow_the_night {
    restart on @counted, disabled

    drop_typing()
  }

  fn drop_typing() { (@entered, @has_typed_digit) = (@counted, false) }

  fn finish() {
    @is_key_down = false
    match @entered {
      some(time) => if time != @counted { on.change(minute_of(time)) }
      none => toasts.show("{label} can't be blank.", kind: :warning)
    }

    drop_typing()
  }

  fn hear(event: KeyEvent) {
    // The 6 of 6:45 is typing, even though it leaves 6:30 as it was.
    if event.key.bytes is ['0'..='9'] { @has_typed_digit = true }
    is_uncounted = @has_typed_digit or @entered != @counted
    if event.key == "Enter" {
      finish()
    } else if event.key == "Escape" or (is_uncounted and catch_undo(event)) {
      drop_typing()
    } else {
      @is_key_down = true
    }
  }

  <label>
    {label}
    <input
      type="time"
      disabled={disabled}
      value={edit @entered}
      on.keydown={hear(event)}
      on.keyup={@is_key_down = false}
      on.change={if not @is_key_down { finish() }}
      on.blur={finish()}
    />
  </label>
}
