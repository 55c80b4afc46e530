// How a time is typed in, as a setting or as a correction.
import random
import test_tabs { css, open_tab, wait }
import ./app
import ./pages {
  Field, enter, key_in, open_five, open_midway, open_with, saved_journal, shown, status, times,
}
import ./rules/samples { pm }

with test_tabs

test "Undo takes back the whole of a closing time" {
  tab = open_tab("/")
  key_in(tab, "Shop closes", "9 3 5 enter")
  expect tab.value("Shop closes") == "21:35"
  tab.click("Undo")
  expect tab.value("Shop closes") == "22:00" and tab.is_disabled("Undo")
}

test "a click on Undo takes back a closing time that's still in its field, and nothing else" {
  tab = open_tab("/")
  enter(tab, "Tables", "2")
  key_in(tab, "Shop closes", "9 3 5")
  tab.click("Undo")
  expect tab.value("Shop closes") == "22:00" and tab.value("Tables") == "2"
}

test "Escape drops a closing time" {
  tab = open_tab("/")
  key_in(tab, "Shop closes", "9 3 5 escape")
  expect tab.value("Shop closes") == "22:00"
  tab.click("Select Jun")
  expect tab.value("Shop closes") == "22:00" and tab.is_disabled("Undo")
}

test "one click on Rehearse takes a planned start that's still in its field" {
  tab = open_tab("/")
  key_in(tab, "Planned start", "7 1 5")
  tab.click("Rehearse")
  expect shown(tab, "#now") == "7:15 PM"
}

test "a time that's typed a key at a time counts once it's whole, as one step for Undo" {
  set_time_limit(120s)
  tab = open_midway()
  key_in(tab, "Ended at", "0 6 5 5")
  expect times(tab, [1]) == "6:40–7:00" and tab.is_disabled("Undo") and shown(tab, ".toast") == ""
  match each(0..4) {
    0 => tab.press("enter")
    1 => for _ in 0..2 { tab.press("tab") }
    2 => tab.click("Started at")
    else => tab.click("Select Match 2")
  }

  expect times(tab, [1, 2]) == "6:40–6:55 7:10–7:50" and shown(tab, ".toast") == ""
  tab.click("Undo")
  expect times(tab, [1]) == "6:40–7:00" and tab.is_disabled("Undo")
}

test "Tab goes from a corrected start to the end, which can be corrected next" {
  tab = open_midway()
  key_in(tab, "Started at", "0 6 3 5 tab")
  expect tab.is_focused("Ended at")
  for key in ["0", "6", "5", "0", "enter"] { tab.press(key) }

  expect times(tab, [1]) == "6:35–6:50"
}

test "a real night's clock doesn't disturb a time that's half typed" {
  tab = open_five(changes: [
    :begin(Clock.now() - 1m * pm(6, 50), pm(6, 30)),
    :start([:bottom], pm(6, 50)),
  ])
  tab.click("Select Match 3")
  key_in(tab, "Started at", "0")
  wait(2m)
  for key in ["6", "5", "1", "enter"] { tab.press(key) }

  expect status(tab, 3) == "Table 1 · 1 min in"
}

test "a time with a part rubbed out is refused as a blank, and is put back" {
  tab = open_midway()
  key_in(tab, "Started at", "right backspace")
  if each(true, false) { tab.press("enter") } else { tab.click("Ended at") }
  expect tab.is_visible("Started at can't be blank.") and tab.count(css(".toast")) == 1
  expect tab.value("Started at") == "18:40" and tab.is_disabled("Undo")
}

test "nothing is saved by Escape, or by a time that's left as it was" {
  tab = open_midway()
  key_in(tab, "Started at", each("0 6 3 5 escape", "0 6 4 0 enter escape", "enter escape"))
  tab.click("Select Match 1")
  expect tab.value("Started at") == "18:40" and tab.is_disabled("Undo")
}

test "a time that's picked without a key is taken at once" {
  tab = open_midway()
  tab.type("Started at", "18:35")
  tab.fire_event("Started at", "change")
  expect times(tab, [1]) == "6:35–7:00"
}

const time_fields = Field.all.filter(field => field.earliest is not none)

type Ending = enter | tab_away | click_away | picker | escape

test "in every time field, a time counts whole, as one step, or else not at all" {
  set_time_limit(120s)
  field = time_fields[each(0..time_fields.size)]
  tab = open_with(field)
  var rng = random.new(Int(field))
  (before, shown_before) = (saved_journal(tab), tab.value(field.label))
  for ending in Ending.all {
    time = (field.earliest else panic("it takes a time")) + rng.below(40)
    meant = "{time / 60}:{(time % 60).zero_pad(2)}"
    if ending == :picker {
      tab.type(field.label, meant)
    } else {
      key_in(tab, field.label, "0 {time / 60 - 12} {time % 60 / 10} {time % 10}")
    }

    expect saved_journal(tab) == before
    match ending {
      :enter => tab.press("enter")
      :tab_away => for _ in 0..2 { tab.press("tab") }
      :click_away => {}
      :picker => tab.fire_event(field.label, "change")
      :escape => tab.press("escape")
    }

    if ending is :click_away | :escape { tab.click(css("h1")) }
    if ending != :escape {
      expect saved_journal(tab).changes.size == before.changes.size + 1
      expect tab.value(field.label) == meant
      tab.click("Undo")
      expect tab.value(field.label) == shown_before
    }

    expect saved_journal(tab) == before and tab.is_disabled("Undo")
    tab.click(css("h1"))
  }
}

test "in every time field, a blank changes nothing, and the time is put back" {
  field = time_fields[each(0..time_fields.size)]
  tab = open_with(field)
  before = (saved_journal(tab), tab.value(field.label))
  key_in(tab, field.label, "right backspace {each("enter", "escape", "")}")
  tab.click(css("h1"))

  // Escape also lets go of the match.
  if field != :planned_start and tab.count(css(".selected")) == 0 { tab.click("Select Match 3") }
  expect (saved_journal(tab), tab.value(field.label)) == before
}
