// Moving by a drag, with a mouse or a finger.
import json
import random
import test_tabs { BrowserTab, css, open_blank_tab, open_tab, wait }
import ./app
import ./pages {
  any_night, draw_list, expect_whole_note, open_five, open_sized, seated, shown, sides,
  title_chances,
}
import ./rules/samples { pm }

with test_tabs

fn pick_up(tab: BrowserTab, name: Str) {
  tab.point_at("Select {name}", 10, 10)
  tab.pointer_down()
  tab.point_at("Select {name}", 40, 12)
}

test "a player dropped on another swaps with them" {
  tab = open_five()
  pick_up(tab, "Ed")
  tab.point_at("Swap with Ana", 20, 20)
  expect shown(tab, ".drag-note b") == "Swap with Ana"
  tab.pointer_up()
  expect seated(tab) == "Ed Di Ana Bo Cy" and tab.count(css(".drag-note, .selected")) == 0
}

test "a match dropped on a plus takes both of its players there" {
  tab = open_five()
  pick_up(tab, "Match 1")
  tab.point_at("Play Cy", 15, 20)
  tab.pointer_up()
  expect seated(tab) == "Ana Bo Cy Di Ed" and title_chances(tab) == "50% 25% 13% 6% 6%"
  expect sides(tab, 2) == "Cy v Winner of 1"
}

test "a drag that's canceled, or dropped on nothing, changes nothing" {
  tab = open_five()
  pick_up(tab, "Ed")
  tab.point_at("Swap with Ana", 20, 20)
  if each(true, false) { tab.press("escape") } else { tab.point_at(css("h1"), 5, 5) }
  tab.pointer_up()
  expect tab.is_disabled("Undo") and tab.count(css(".drag-note, .landing")) == 0
}

test "a drag is dropped if another tab changes the tree" {
  (tab, other) = (open_five(), open_tab("/"))
  pick_up(tab, "Ed")
  tab.point_at("Swap with Ana", 20, 20)
  other.click("Select Bo")
  other.click("Give a bye")
  tab.pointer_up()
  expect seated(tab) == "Ana Di Ed Cy Bo"
}

test "a finger lifts a card by resting on it" {
  tab = open_blank_tab()
  tab.add_touch_screen()
  tab.visit("/")
  tab.finger_down("Select Jun", 20, 20)
  wait(1s)
  tab.finger_move("Swap with Theo", 20, 20)
  tab.finger_up()
  expect sides(tab, 1) == "Theo v Walt"
}

test "a player in a started match can't be dragged" {
  tab = open_five(changes: [:rehearse, :start([:bottom], pm(6, 30))])
  pick_up(tab, "Bo")
  tab.point_at("Select Ana", 20, 20)
  tab.pointer_up()
  expect tab.is_disabled("Undo")
}

test "a drag's note stays above the bottom of the window" {
  (width, height, rival) = each((1366, 700, "Noor"), (1440, 900, "Bea"))
  tab = open_sized(width, height)
  pick_up(tab, "Jun")
  tab.point_at("Swap with {rival}", 90, 20)
  expect_whole_note(tab, ".drag-note", width, height)
  if rival == "Noor" {
    expect shown(tab, ".drag-note :is(b, li)")
      == "Swap with Noor | Mina 36% → 38% | Dmitri 25% → 24% | Walt <1% → 1% | Same finish"
  }
}

test "a finger's note stays inside the right edge of a phone" {
  tab = open_sized(390, 800, is_touch_screen: true)
  tab.finger_down("Select Jun", 20, 20)
  wait(1s)
  tab.finger_move("Play the winner of Match 2", 10, 38)
  expect shown(tab, ".drag-note b") == "Play the winner of Match 2"
  expect_whole_note(tab, ".drag-note", 390, 800)
}

test "a drag that's held at the window's bottom scrolls the page, to cards that were out of sight" {
  set_time_limit(120s)
  tab = open_sized(1440, 900)
  tab.set_frame_rate(10)
  draw_list(tab, List.filled_by(64, n => "P{n}"))
  (names, cards) = (tab.texts(css(".seat .name")), tab.bounding_boxes(css(".seat")))
  pick_up(tab, "P0")
  tab.point_at("Select P0", 40, 895.0 - tab.bounding_box("Select P0").y)
  wait(1s)
  expect tab.bounding_box("Select P0").y < 0.0
  note = shown(tab, ".drag-note b")
  expect names.find_where(name => note == "Swap with {name}") is some(index)
    and cards[index].y > 900.0
}

const windows = [(320, 568), (390, 800), (800, 360), (1366, 600)]

test "in any window, a drag's whole note stays in it, over each target in sight and at every edge" {
  set_time_limit(240s)
  seed = each(0..8)
  var rng = random.new(seed)
  ((width, height), is_finger) = (windows[seed / 2], seed % 2 == 0)
  (tab, journal) = (open_sized(width, height, is_touch_screen: is_finger), any_night(edit rng))
  tab.set_frame_rate(10)
  tab.store(:local, "night", json.encode(journal))
  name = journal.roster[rng.below(journal.roster.size)].name
  if is_finger {
    tab.finger_down("Select {name}", 20, 20)
    wait(1s)
  } else {
    pick_up(tab, name)
  }

  for index in 0..tab.count(css(".landing")) {
    landing = css(".landing:nth-of-type({index + 1})")
    box = tab.bounding_box(landing)
    if not (0.0 < box.x + 15.0 < F64(width) and 0.0 < box.y + 20.0 < F64(height)) { continue }
    drag_over(tab, landing, 15, 20, is_finger)
    expect_whole_note(tab, ".drag-note", width, height)
  }

  for x in [1, width / 2, width - 1] {
    for y in [1, height / 2, height - 1] {
      strip = tab.bounding_box(css(".toolbar"))
      drag_over(tab, css(".toolbar"), F64(x) - strip.x, F64(y) - strip.y, is_finger)
      expect_whole_note(tab, ".drag-note", width, height)
    }
  }
}

fn drag_over(tab: BrowserTab, target: Str, x: F64, y: F64, is_finger: Bool) {
  if is_finger { tab.finger_move(target, x, y) } else { tab.point_at(target, x, y) }
}
