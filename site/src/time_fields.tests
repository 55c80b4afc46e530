// How a time is typed in.
import random
import test_tabs { css, open_tab }
import ./app
import ./pages { Field, key_in, open_with, saved_journal, shown }

with test_tabs

test "Undo takes back the whole of a closing time" {
  tab = open_tab("/")
  key_in(tab, "Shop closes", "9 3 5 enter")
  expect tab.value("Shop closes") == "21:35"
  tab.click("Undo")
  expect tab.value("Shop closes") == "22:00" and tab.is_disabled("Undo")
}

test "Escape drops a closing time" {
  tab = open_tab("/")
  key_in(tab, "Shop closes", "9 3 5 escape")
  expect tab.value("Shop closes") == "22:00"
  tab.click("Select Jun")
  expect tab.value("Shop closes") == "22:00" and tab.is_disabled("Undo")
}

test "one click on Rehearse takes a planned start that's still in its field" {
  tab = open_tab("/")
  key_in(tab, "Planned start", "7 1 5")
  tab.click("Rehearse")
  expect shown(tab, "#now") == "7:15 PM"
}

const time_fields = Field.all.filter(field => field.earliest is not none)

type Ending = enter | tab_away | click_away | picker | escape

test "in every time field, a time counts whole, as one step, or else not at all" {
  set_time_limit(120s)
  field = time_fields[each(0..time_fields.size)]
  tab = open_with(field)
  var rng = random.new(Int(field))
  (before, shown_before) = (saved_journal(tab), tab.value(field.label))
  for ending in Ending.all {
    time = (field.earliest else panic("it takes a time")) + rng.below(40)
    meant = "{time / 60}:{(time % 60).zero_pad(2)}"
    if ending == :picker {
      tab.type(field.label, meant)
    } else {
      key_in(tab, field.label, "0 {time / 60 - 12} {time % 60 / 10} {time % 10}")
    }

    expect saved_journal(tab) == before
    match ending {
      :enter => tab.press("enter")
      :tab_away => for _ in 0..2 { tab.press("tab") }
      :click_away => {}
      :picker => tab.fire_event(field.label, "change")
      :escape => tab.press("escape")
    }

    if ending is :click_away | :escape { tab.click(css("h1")) }
    if ending != :escape {
      expect saved_journal(tab).changes.size == before.changes.size + 1
      expect tab.value(field.label) == meant
      tab.click("Undo")
      expect tab.value(field.label) == shown_before
    }

    expect saved_journal(tab) == before and tab.is_disabled("Undo")
    tab.click(css("h1"))
  }
}

test "in every time field, a blank changes nothing, and the time is put back" {
  field = time_fields[each(0..time_fields.size)]
  tab = open_with(field)
  before = (saved_journal(tab), tab.value(field.label))
  key_in(tab, field.label, "right backspace {each("enter", "escape", "")}")
  tab.click(css("h1"))

  // Escape also lets go of the match.
  if field != :planned_start and tab.count(css(".selected")) == 0 { tab.click("Select Match 3") }
  expect (saved_journal(tab), tab.value(field.label)) == before
}
