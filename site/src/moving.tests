// Moving without a drag: by Move and then a tap or a click, or by Give a bye.
import json
import random
import test_tabs { BrowserTab, css, wait }
import ./app
import ./layout { Layout }
import ./pages {
  any_night, click_all, draw_list, expect_whole_note, open_five, open_sized, saved_journal, seated,
  shown, sides, title_chances,
}
import ./rules/pacing { Pace }
import ./rules/samples { pm }
import ./rules/targets { targets_for }
import ./words { section_name }

with test_tabs

test "a move is previewed, and then does what the preview said" {
  tab = open_five(changes: [:set_pace(Pace { spread: 0 })])
  tab.click("Select Bo")
  tab.click("Move")
  tab.focus("Play Ed")
  expect shown(tab, ".preview li")
    == "Cy 25% → 50% | Bo 25% → 6% | Ed 13% → 6% | Finish 8:30 PM → 9:10 PM"
  tab.press("enter")
  expect seated(tab) == "Ana Di Ed Bo Cy" and title_chances(tab) == "25% 13% 6% 6% 50%"
  expect sides(tab, 1) == "Ed v Bo" and shown(tab, "#finish") == "9:10 PM"
}

test "each bye takes one win off a player's road, until only the final is left" {
  tab = open_five()
  for wins in ["3 wins", "2 wins"] {
    tab.click("Select Ed")
    expect shown(tab, ".say") == "Ed needs {wins} to take the night."
    tab.click("Give a bye")
  }

  tab.click("Select Ed")
  expect sides(tab, 4) == "Winner of 3 v Ed" and not tab.is_visible("Give a bye")
}

test "a match that's selected in the timetable can be moved, but the final can't" {
  tab = open_five()
  tab.click(css(".slot[aria-label^='Match 1,']"))
  expect shown(tab, ".say") == "Match 1 leaves its winner 2 wins from the title."
  expect shown(tab, ".toolbar button") == "Move | Give a bye"
  tab.click("Select Match 4")
  expect shown(tab, ".say") == "Match 4 is the final." and shown(tab, ".toolbar button") == ""
}

test "Cancel ends a move, and saves nothing" {
  tab = open_five()
  before = saved_journal(tab)
  click_all(tab, ["Select Bo", "Move"])
  expect tab.count(css(".landing")) > 0
  tab.click("Cancel")
  expect tab.count(css(".landing")) == 0 and saved_journal(tab) == before
}

test "a move that's interrupted is dropped" {
  tab = open_five()
  tab.click("Select Ed")
  tab.click("Give a bye")
  tab.click("Select Di")
  tab.click("Move")
  expect tab.is_visible("Swap with Bo")
  tab.press(each("escape", "ctrl+z"))
  expect not tab.is_visible("Swap with Bo")
  tab.press("ctrl+shift+z")
  expect not tab.is_visible("Swap with Bo")
}

test "trying to put a player on their opponent's name doesn't knock them out" {
  tab = open_five(changes: [:rehearse])
  click_all(tab, ["Select Di", "Move", css("[data-match='1'] .name", text: "Ed")])
  expect sides(tab, 2) == "Ana v Winner of 1"
}

test "while a card is held, nothing on the board records play, and Tab visits each landing" {
  tab = open_five(changes: [:rehearse, :decide([:bottom], :top, pm(6, 30))])
  others = css("#board button:not(.grip, .landing)")
  expect tab.count(others) == 5

  // Match 2 has nowhere to go, since all the rest has been played.
  (name, landings) = each(("Ana", 7), ("Di", 6), ("Match 1", 3), ("Match 2", 0))
  click_all(tab, ["Select {name}", "Move"])
  expect tab.count(others) == 0 and tab.count(css(".landing")) == landings
  for _ in 0..landings {
    tab.press("tab")
    expect tab.count(css(".landing:focus")) == 1
  }

  tab.press("escape")
  expect tab.count(others) == 5
}

const full_names: List<Text> = [
  "Christopher Hall", "Alexandra Moreno", "Mohammed Rahman", "Priya Natarajan", "Sam Whitfield",
  "Bea Lindqvist", "Theo Papadakis", "Walter Brandt",
]

test "on a phone, one tap on a player's + makes a match against that player" {
  set_time_limit(120s)
  tab = open_sized(each(360, 390, 412), 800, is_touch_screen: true)
  draw_list(tab, full_names)
  for rival in full_names[1..7] {
    for step in ["Select Christopher Hall", "Move", "Play {rival}"] {
      wait(1s)
      tab.tap(step)
    }

    expect sides(tab, 1) == "{rival} v Christopher Hall" and shown(tab, "#finish") == "9:10 PM"
    tab.tap("Undo")
  }
}

test "a + stays put under a mouse, and takes a click just inside its top edge" {
  tab = open_sized(1200, 800)
  draw_list(tab, full_names)
  click_all(tab, ["Select Christopher Hall", "Move"])
  plus = tab.bounding_box("Play Alexandra Moreno")
  tab.point_at("Play Alexandra Moreno", 15, 2)
  expect tab.bounding_box("Play Alexandra Moreno") == plus
  expect tab.texts(css(".preview :is(b, li)")).size == 5
  tab.pointer_down()
  tab.pointer_up()
  expect sides(tab, 1) == "Alexandra Moreno v Christopher Hall"
}

// How far down the page the bracket is, however the page is scrolled.
fn board_top(tab: BrowserTab) -> F64 {
  tab.bounding_box(css("#board")).y - tab.bounding_box(css("h1")).y
}

const widths = [320, 360, 412, 600, 720, 820, 1100, 1200, 1440]

test "at any width, the bracket holds still during a move, which lands where it's pressed" {
  set_time_limit(240s)
  seed = each(0..18)
  var rng = random.new(seed)
  (width, is_finger) = (widths[seed / 2], seed % 2 == 0)
  (tab, journal) = (open_sized(width, 800, is_touch_screen: is_finger), any_night(edit rng))
  tab.store(:local, "night", json.encode(journal))
  night = journal.replay().night
  places = night.tree.places().filter(place => not place.is_empty())
  from = places[rng.below(places.size)]
  tab.click("Select {section_name(night, Layout(night.tree), from)}")
  tab.click("Move")
  (top, open) = (board_top(tab), targets_for(night.tree, from))
  for index in 0..open.size {
    tab.hover(css(".landing:nth-of-type({index + 1})"))
    expect board_top(tab).is_near(top, 0.1)
    expect_whole_note(tab, ".preview", width, 800)
  }

  tab.hover(css("h1"))
  chosen = rng.below(open.size)
  landing = css(".landing:nth-of-type({chosen + 1})")
  y = [2.0, tab.bounding_box(landing).height - 2.0][rng.below(2)]
  if is_finger {
    tab.finger_down(landing, 15, y)
    tab.finger_up()
  } else {
    tab.point_at(landing, 15, y)
    tab.pointer_down()
    tab.pointer_up()
  }

  expect saved_journal(tab).changes == journal.changes + [open[chosen].change(from)]
}

test "at any width, a finger that lifts a card and doesn't move makes no move" {
  set_time_limit(240s)
  tab = open_sized(widths[each(0..widths.size)], 800, is_touch_screen: true)
  tab.set_frame_rate(10)
  long_name = "Wa ".repeat(20) + "Wam"
  draw_list(tab, ["Ana", copy long_name, "Bo", "Cy"])
  journal = saved_journal(tab)

  // Ana is lifted while the strip has the other's name and buttons.
  for name in [long_name[..], "Ana"] {
    top = board_top(tab)
    tab.finger_down("Select {name}", 20, 37)
    wait(1s)
    expect tab.count(css(".drag-note")) == 1 and board_top(tab).is_near(top, 0.1)
    tab.finger_up()
    expect saved_journal(tab) == journal
    wait(1s)
    tab.click("Select {long_name}")
  }
}
