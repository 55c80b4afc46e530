// Ctrl+Z and Ctrl+Shift+Z, from wherever the focus is.
import random
import test_tabs { BrowserTab, css, open_tab }
import ./app
import ./pages {
  Field, click_all, complaints, enter, key_in, open_five, open_with, saved_journal, shown,
}
import ./rules/journal { Journal }

with test_tabs

test "Ctrl+Z in Started at takes back the correction, and leaves the tables" {
  tab = open_tab("/")
  enter(tab, "Tables", "2")
  click_all(tab, ["Rehearse", "+10 min", "Start 2 matches", "Select Match 1"])
  key_in(tab, "Started at", "6 3 5 enter")
  expect shown(tab, "#finish") == "11:10 PM"
  tab.press("ctrl+z")
  expect tab.value("Started at") == "18:40"
  tab.click("Select Match 2")
  expect tab.value("Tables") == "2" and shown(tab, "#finish") == "11:13 PM"
  tab.press("ctrl+shift+z")
  for _ in 0..2 {
    tab.click("Select Match 1")
    expect tab.value("Started at") == "18:35"
    expect tab.value("Tables") == "2" and shown(tab, "#finish") == "11:10 PM"
    tab.reload()
  }
}

test "Ctrl+Z in a setting takes back one change, or else only what hasn't counted" {
  tab = open_tab("/")
  fields = ["Tables", "Shop closes", "Match minutes"]
  enter(tab, "Match minutes", "50")
  key_in(tab, "Shop closes", "1 1 0 0 enter ctrl+z")
  expect fields.map(field => tab.value(field)) == ["4", "22:00", "50"]
  tab.type("Tables", "7")
  tab.press("ctrl+z")
  tab.click("Select Jun")
  expect fields.map(field => tab.value(field)) == ["4", "22:00", "50"]
  tab.press("ctrl+z")
  expect fields.map(field => tab.value(field)) == ["4", "22:00", "40"] and tab.is_disabled("Undo")
}

// The night that's saved, and what each field shows.
data Snapshot { night: Journal, values: List<Text> }

fn snapshot(tab: BrowserTab, fields: [Field]) -> Snapshot {
  Snapshot { night: saved_journal(tab), values: fields.map(field => tab.value(field.label)) }
}

// Coming from elsewhere puts the caret on a time's hour.
fn key_in_afresh(tab: BrowserTab, field: Field, keys: Str) {
  tab.focus("New night")
  key_in(tab, field.label, keys)
}

test "in every field, the keys undo and redo one change, or only drop what hasn't counted" {
  set_time_limit(120s)
  field = Field.all[each(0..Field.all.size)]
  var rng = random.new(Int(field))
  tab = open_with(field)
  others = [Field.shop_closes, :tables, :usual, :spread].filter(it => it != field)
  watched = [field] + others

  // Two other fields are changed, and then this one twice.
  var steps = [snapshot(tab, watched)].list()
  for digit, changed in [others[0], others[1 + rng.below(2)], field, field] {
    key_in_afresh(tab, changed, "{changed.keys} {digit} enter")
    steps.push(snapshot(tab, watched))
    expect steps[digit + 1].night.changes.size == steps[digit].night.changes.size + 1
  }

  tab.press("ctrl+z")
  expect snapshot(tab, watched) == steps[3]

  // The typing may be good, refused, no entry at all, or just what the field had.
  for typing in ["{field.keys} 9", "{field.keys} 9 9 9", "backspace e", "{field.keys} 2"] {
    key_in_afresh(tab, field, typing)
    typed = Snapshot { ..snapshot(tab, watched), night: steps[3].night }
    tab.press("ctrl+shift+z")
    expect snapshot(tab, watched) == typed
    tab.press("ctrl+z")
    expect snapshot(tab, watched) == steps[3]
  }

  var at = 3
  for is_undo in [false, false] + List.filled(5, true) + List.filled_by(6, _ => rng.chance(0.4)) {
    tab.press(if is_undo { "ctrl+z" } else { "ctrl+shift+z" })
    at = (at + (if is_undo { -1 } else { 1 })).clamp(0, 4)
    expect snapshot(tab, watched) == steps[at]
  }

  // Nothing was left in a field, to count as the focus goes.
  for other in watched { tab.focus(other.label) }

  tab.click(css("h1"))
  expect snapshot(tab, watched) == steps[at] and complaints(tab) == ""
}

test "in a dialog, the keys touch only what's typed in it" {
  tab = open_five()
  watched = [Field.tables, :usual]
  first = snapshot(tab, watched)
  key_in(tab, "Tables", "ctrl+a 1 2 enter")
  second = snapshot(tab, watched)
  (opener, field) = each(("Add player", "Name"), ("New night", "Players"))
  tab.click(opener)
  key_in(tab, field, "j o ctrl+z")
  expect tab.value(field) == ""
  tab.press("ctrl+shift+z")
  expect tab.value(field) == "jo"
  for _ in 0..3 { tab.press("ctrl+z") }

  tab.press_in("Cancel", "ctrl+z")
  tab.click("Cancel")
  tab.focus("Tables")
  expect snapshot(tab, watched) == second
  tab.press("ctrl+z")
  expect snapshot(tab, watched) == first
}

test "a bad entry is still dropped after Enter, and the next entry counts once" {
  tab = open_five()
  enter(tab, "Tables", "2")
  enter(tab, "Tables", each("0", "1e", ""))
  said = shown(tab, "[role=alert]")
  tab.press("ctrl+z")
  expect tab.value("Tables") == "2" and tab.is_focused("Tables")
  tab.press("ctrl+z")
  expect tab.value("Tables") == "4" and tab.is_disabled("Undo")
  expect shown(tab, "[role=alert]") == said
  key_in(tab, "Tables", "ctrl+a 2 enter")
  expect saved_journal(tab).changes == [:set_tables(2)]
}

test "a digit that leaves a time as it was is still typing" {
  tab = open_five()
  enter(tab, "Tables", "2")
  key_in(tab, "Planned start", "6 ctrl+z")
  expect tab.value("Tables") == "2" and tab.value("Planned start") == "18:30"
}

test "a number that's too large is dropped after Enter too" {
  tab = open_five()
  enter(tab, "Match minutes", "50")
  enter(tab, "Match minutes", "601")
  tab.press("ctrl+z")
  expect tab.value("Match minutes") == "50" and saved_journal(tab).changes.size == 1
}
