// Moving by Move, and then a tap or a click.
import json
import random
import test_tabs { BrowserTab, css, wait }
import ./app
import ./layout { Layout }
import ./pages {
  any_night, click_all, draw_list, expect_whole_note, open_sized, saved_journal, shown, sides,
}
import ./rules/targets { targets_for }
import ./words { section_name }

with test_tabs

const full_names: List<Text> = [
  "Christopher Hall", "Alexandra Moreno", "Mohammed Rahman", "Priya Natarajan", "Sam Whitfield",
  "Bea Lindqvist", "Theo Papadakis", "Walter Brandt",
]

test "on a phone, one tap on a player's + makes a match against that player" {
  set_time_limit(120s)
  tab = open_sized(each(360, 390, 412), 800, is_touch_screen: true)
  draw_list(tab, full_names)
  for rival in full_names[1..7] {
    for step in ["Select Christopher Hall", "Move", "Play {rival}"] {
      wait(1s)
      tab.tap(step)
    }

    expect sides(tab, 1) == "{rival} v Christopher Hall" and shown(tab, "#finish") == "9:10 PM"
    tab.tap("Undo")
  }
}

test "a + stays put under a mouse, and takes a click just inside its top edge" {
  tab = open_sized(1200, 800)
  draw_list(tab, full_names)
  click_all(tab, ["Select Christopher Hall", "Move"])
  plus = tab.bounding_box("Play Alexandra Moreno")
  tab.point_at("Play Alexandra Moreno", 15, 2)
  expect tab.bounding_box("Play Alexandra Moreno") == plus
  expect tab.texts(css(".preview :is(b, li)")).size == 5
  tab.pointer_down()
  tab.pointer_up()
  expect sides(tab, 1) == "Alexandra Moreno v Christopher Hall"
}

// How far down the page the bracket is, however the page is scrolled.
fn board_top(tab: BrowserTab) -> F64 {
  tab.bounding_box(css("#board")).y - tab.bounding_box(css("h1")).y
}

const widths = [320, 360, 412, 600, 720, 820, 1100, 1200, 1440]

test "at any width, the bracket holds still during a move, which lands where it's pressed" {
  set_time_limit(240s)
  seed = each(0..18)
  var rng = random.new(seed)
  (width, is_finger) = (widths[seed / 2], seed % 2 == 0)
  (tab, journal) = (open_sized(width, 800, is_touch_screen: is_finger), any_night(edit rng))
  tab.store(:local, "night", json.encode(journal))
  night = journal.replay().night
  places = night.tree.places().filter(place => not place.is_empty())
  from = places[rng.below(places.size)]
  tab.click("Select {section_name(night, Layout(night.tree), from)}")
  tab.click("Move")
  (top, open) = (board_top(tab), targets_for(night.tree, from))
  for index in 0..open.size {
    tab.hover(css(".landing:nth-of-type({index + 1})"))
    expect board_top(tab).is_near(top, 0.1)
    expect_whole_note(tab, ".preview", width, 800)
  }

  tab.hover(css("h1"))
  chosen = rng.below(open.size)
  landing = css(".landing:nth-of-type({chosen + 1})")
  y = [2.0, tab.bounding_box(landing).height - 2.0][rng.below(2)]
  if is_finger {
    tab.finger_down(landing, 15, y)
    tab.finger_up()
  } else {
    tab.point_at(landing, 15, y)
    tab.pointer_down()
    tab.pointer_up()
  }

  expect saved_journal(tab).changes == journal.changes + [open[chosen].change(from)]
}

test "at any width, a finger that lifts a card and doesn't move makes no move" {
  set_time_limit(240s)
  tab = open_sized(widths[each(0..widths.size)], 800, is_touch_screen: true)
  tab.set_frame_rate(10)
  long_name = "Wa ".repeat(20) + "Wam"
  draw_list(tab, ["Ana", copy long_name, "Bo", "Cy"])
  journal = saved_journal(tab)

  // Ana is lifted while the strip has the other's name and buttons.
  for name in [long_name[..], "Ana"] {
    top = board_top(tab)
    tab.finger_down("Select {name}", 20, 37)
    wait(1s)
    expect tab.count(css(".held")) == 1 and board_top(tab).is_near(top, 0.1)
    tab.finger_up()
    expect saved_journal(tab) == journal
    wait(1s)
    tab.click("Select {long_name}")
  }
}
