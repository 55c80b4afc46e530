// Moving by Move, and then a tap or a click.
import test_tabs { css, wait }
import ./app
import ./pages { draw_list, open_sized, shown, sides }

with test_tabs

const full_names: List<Text> = [
  "Christopher Hall", "Alexandra Moreno", "Mohammed Rahman", "Priya Natarajan", "Sam Whitfield",
  "Bea Lindqvist", "Theo Papadakis", "Walter Brandt",
]

test "on a phone, one tap on a player's + makes a match against that player" {
  set_time_limit(120s)
  tab = open_sized(each(360, 390, 412), 800, is_touch_screen: true)
  draw_list(tab, full_names.map(name => name[..]))
  for rival in full_names[1..7] {
    for step in ["Select Christopher Hall", "Move", "Play {rival}"] {
      wait(1s)
      tab.tap(step)
    }

    expect sides(tab, 1) == "{rival} v Christopher Hall" and shown(tab, "#finish") == "9:10 PM"
    tab.tap("Undo")
  }
}

test "a + stays put under a mouse, and takes a click just inside its top edge" {
  tab = open_sized(1200, 800)
  draw_list(tab, full_names.map(name => name[..]))
  for step in ["Select Christopher Hall", "Move"] { tab.click(step) }

  plus = tab.bounding_box("Play Alexandra Moreno")
  tab.point_at("Play Alexandra Moreno", 15, 2)
  expect tab.bounding_box("Play Alexandra Moreno") == plus
  expect tab.texts(css(".preview :is(b, li)")).size == 5
  tab.pointer_down()
  tab.pointer_up()
  expect sides(tab, 1) == "Alexandra Moreno v Christopher Hall"
}
