// Fields whose entries count when they're finished, and not at each key. Until then Ctrl+Z only
// drops the typing, so each kind has an `is_uncounted` and a `drop_typing`.
//
// Those differ because the browser's inputs do. A number input holds back its change until Enter or
// until it's left, so the typing is in the input alone, and has to be looked for there. A time
// input reports a change at each key, so TimeField holds the typing back itself, in a var.
import browser
import time { TimeOfDay }
import widgets/toasts
import ../keys { shortcut_for }
import ../rules/bracket { Minute }
import ../rules/hours { MinuteOfDay }
import ../words { minute_of, time_of_day }

// A field with typing that hasn't counted keeps Undo and Redo from the page. Returns true for Undo,
// which drops the typing.
fn catch_undo(event: KeyEvent) -> Bool {
  shortcut = shortcut_for(event)
  if shortcut is some(:undo | :redo) { event.stop_propagation() }
  shortcut == :undo
}

// The caller gives the input's attributes. The type of its `value` decides what's accepted, while
// `min` and `max` stop the field's arrows, and let the browser say what's wrong with an entry.
pub view NumberField(label: Str, ...input) {
  var is_typing = false
  var drops = 0

  // What's still in the field after Enter is dropped too, if it's a bad entry or one such as 012.
  fn is_uncounted(input: HTMLInputElement) -> Bool {
    written_plainly: Text = input.value.to_int().map(it => "{it}") else ""
    @is_typing or not input.validity.valid or input.value != written_plainly
  }

  // The field is drawn afresh. One that only had its text put back would still report a change, or
  // miss the next.
  fn drop_typing(input: HTMLInputElement) {
    // Stet remembers the last entry that a field refused, and complains of it as the field goes. A
    // blank quiets that, except for a mistyped entry such as 1e1. So the field first refuses a
    // number that nobody would type, and then goes blank. One that's removed reports no change.
    input.value = "-0.001"
    _ = await input.dispatch_event(Event("change"))
    input.value = ""
    (@drops, @is_typing) = (@drops + 1, false)
  }

  fn hear(event: KeyEvent) {
    input = browser.event_of(event.handle)?.target?.as<HTMLInputElement>() else return
    if event.key == "Enter" { @is_typing = false }
    if is_uncounted(input) and catch_undo(event) { await drop_typing(input) }
  }

  // The browser's own undo can still get here, from its menu or from the keys in a dialog.
  fn refuse_browser_undo(handle: EventHandle) {
    change = browser.event_of(handle)?.as<InputEvent>() else return
    if change.input_type.starts_with("history") { change.prevent_default() }
  }

  <label
    key={@drops}
    on.mount={if @drops > 0 { element.focus() }}
    on.keydown={await hear(event)}
    on.beforeinput={refuse_browser_undo(event.handle)}
    on.input={@is_typing = true}
    on.change={@is_typing = false}
    on.focusout={@is_typing = false}
  >
    {label}
    <input type="number" .../>
  </label>
}

// What's typed waits for Enter or for the focus to leave, or else 6:35 would be tried as 6:03 on
// the way. A phone's picker presses no key, and its time is taken at once.
pub view TimeField(label: Str, minute: Minute, disabled: Bool = false, on.change: MinuteOfDay) {
  live counted = time_of_day(minute)
  var entered: TimeOfDay? = time_of_day(minute)
  var is_key_down = false
  var has_typed_digit = false

  task follow_the_night {
    restart on @counted, disabled

    drop_typing()
  }

  // The 6 of 6:45 is typing, even though it leaves 6:30 as it was.
  fn is_uncounted() -> Bool { @has_typed_digit or @entered != @counted }

  fn drop_typing() { (@entered, @has_typed_digit) = (@counted, false) }

  fn finish() {
    @is_key_down = false
    match @entered {
      some(time) => if time != @counted { on.change(minute_of(time)) }
      none => toasts.show("{label} can't be blank.", kind: :warning)
    }

    drop_typing()
  }

  fn hear(event: KeyEvent) {
    if event.key.bytes is ['0'..='9'] { @has_typed_digit = true }
    if event.key == "Enter" {
      finish()
    } else if event.key == "Escape" or (is_uncounted() and catch_undo(event)) {
      drop_typing()
    } else {
      @is_key_down = true
    }
  }

  <label>
    {label}
    <input
      type="time"
      disabled={disabled}
      value={edit @entered}
      on.keydown={hear(event)}
      on.keyup={@is_key_down = false}
      on.change={if not @is_key_down { finish() }}
      on.blur={finish()}
    />
  </label>
}
