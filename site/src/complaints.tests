// What the page says of a bad entry, once Ctrl+Z has dropped the typing that came after it.
import test_tabs { BrowserTab, open_tab, wait }
import ./app
import ./pages { Field, complaints, enter, key_in, open_with, saved_journal }

with test_tabs

// Enters a number that's refused, types another over it, and drops that.
fn refuse_then_drop(tab: BrowserTab, field: Str, refused: Str, typed: Str) {
  enter(tab, field, refused)
  expect complaints(tab).starts_with("{field}: ")
  tab.type(field, typed)
  expect complaints(tab) == ""
  tab.press("ctrl+z")
}

test "Ctrl+Z brings no old complaint back to a blank length, and the next entry is taken" {
  (field, refused, typed) = each(("Final minutes", "700", "70"), ("Semifinal minutes", "0", "45"))
  tab = open_tab("/")
  refuse_then_drop(tab, field, refused, typed)
  expect tab.value(field) == "" and complaints(tab) == "" and tab.stored(:local, "night") is none
  enter(tab, field, "55")
  pace = saved_journal(tab).replay().pace
  expect (if field == "Final minutes" { pace.final } else { pace.semifinal }) == 55
  expect tab.value(field) == "55" and complaints(tab) == ""
}

test "Ctrl+Z brings no old complaint back to a saved length, and a second one undoes that" {
  (tab, field) = (open_tab("/"), "Final minutes")
  enter(tab, field, "50")
  refuse_then_drop(tab, field, "700", "70")
  expect tab.value(field) == "50" and complaints(tab) == ""
  expect saved_journal(tab).replay().pace.final == 50
  tab.press("ctrl+z")
  expect tab.value(field) == "" and complaints(tab) == ""
  expect saved_journal(tab).replay().pace.final is none
}

test "Ctrl+Z brings no old complaint back to a field that always has a number" {
  (field, refused, typed, saved) = each(
    ("Tables", "33", "3", "4"),
    ("Match minutes", "601", "60", "40"),
    ("Give or take", "601", "5", "10"),
    ("Break minutes", "45", "5", "0"),
  )
  tab = open_tab("/")
  refuse_then_drop(tab, field, refused, typed)
  expect tab.value(field) == saved and complaints(tab) == "" and tab.stored(:local, "night") is none
}

test "Ctrl+Z brings up no complaint about a mistyped number that an arrow has stepped from" {
  (tab, field) = (open_tab("/"), "Give or take")
  key_in(tab, field, each("ctrl+a 1 e 1 up", "ctrl+a 1 e 1 up ctrl+a 7"))
  expect complaints(tab) == ""
  tab.press("ctrl+z")
  expect tab.value(field) == "10" and complaints(tab) == "" and tab.stored(:local, "night") is none
}

test "a bad number that's left, and not dropped, is still complained of" {
  (tab, field) = (open_tab("/"), "Final minutes")
  enter(tab, field, "700")
  tab.press("tab")
  expect tab.value(field) == "" and tab.stored(:local, "night") is none
  expect tab.is_visible("Final minutes: Value must be less than or equal to 600.")
}

// The keys of each kind of entry that a field refuses. A round's length may be blank.
fn bad_entries(field: Field) -> List<Text> {
  if field.earliest is not none { return ["backspace enter"] }
  var entries: List<Text> = ["7 0 0 enter", "- 1 enter", "7 . 5 enter", "1 e enter"]

  // The browser would take these two for other numbers.
  entries.extend(["1 , 5 enter", "1 e 1 up"])
  if field is not :semifinal | :final { entries.push("backspace enter") }
  entries.map(keys => "ctrl+a {keys}")
}

test "whatever a field has refused, dropping what's typed next saves nothing, and says nothing" {
  set_time_limit(120s)
  field = Field.all[each(0..Field.all.size)]
  tab = open_with(field)

  // There's a change that mustn't be undone. A round's length is tried both blank and filled in.
  changed = if field is :semifinal | :final { each(field, Field.tables) } else { field }
  key_in(tab, changed.label, "{changed.keys} 2 enter")
  (night, value) = (saved_journal(tab), tab.value(field.label))
  for refused in bad_entries(field) {
    // The typing may be good, too large, no number at all, or blank.
    for typing in ["{field.keys} 9", "{field.keys} 9 9 9", "ctrl+a 1 e", "9 ctrl+a backspace"] {
      key_in(tab, field.label, refused)
      key_in(tab, field.label, typing)

      // A toast goes by itself, and any other complaint has gone with the entry.
      wait(10s)
      expect complaints(tab) == ""
      tab.press("ctrl+z")
      expect complaints(tab) == ""
      expect tab.value(field.label) == value and saved_journal(tab) == night
    }
  }
}
