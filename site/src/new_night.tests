// New night: how it reads a list, what it keeps, and when it asks first.
import test_tabs { BrowserTab, open_tab }
import ./app
import ./pages {
  begin_now, click_all, decide_all, draw_list, open_five, save_of_five, seated, shown,
}
import ./rules/hours { Hours }
import ./rules/journal { Change }
import ./rules/pacing { Pace }
import ./rules/samples { pm }

with test_tabs

test "a new night keeps the shop's tables, and can be redrawn and undone" {
  tab = open_five(changes: [:set_tables(2)])
  tab.click("New night")
  tab.type("Players", "Jo, 1400\nKit, strong")
  tab.click("Draw the bracket")
  expect tab.is_visible("Line 2 has “strong” for a rating, which must be from 0 to 4000.")
  tab.type("Players", "Jo, 1400\nKit, 1700\nLu\nMo, 1600")
  tab.click("Draw the bracket")
  expect seated(tab) == "Kit Jo Mo Lu" and tab.is_visible("4 players · 2 tables · 2 rounds")
  tab.click("Redraw")
  tab.click("As a ladder, with the strongest on top")
  expect seated(tab) == "Kit Mo Lu Jo" and tab.is_visible("4 players · 2 tables · 3 rounds")
  tab.click("Undo")
  tab.click("Undo")
  expect seated(tab) == "Ana Di Ed Bo Cy"
}

test "the sample keeps the shop's tables too" {
  tab = open_five(changes: [:set_tables(7)])
  click_all(tab, ["New night", "Use the sample"])
  expect shown(tab, ".masthead hgroup p") == "13 players · 7 tables · 4 rounds"
}

test "every way of starting over keeps all of the settings" {
  tab = open_five(changes: [
    :set_tables(7),
    :set_hours(Hours { start: 600, closing: 900 }),
    :set_pace(Pace { usual: 25, spread: 3 }),
    :rehearse,
  ])
  tab.click("New night")
  tab.type("Players", "Jo\nKit")
  tab.click(each("Draw the bracket", "Use the sample", "Cancel"))
  fields = ["Tables", "Planned start", "Shop closes", "Match minutes", "Give or take"]
  expect fields.map(field => tab.value(field)) == ["7", "10:00", "15:00", "25", "3"]
}

test "a list with a comma in a rating is refused, and the night stays" {
  tab = open_five()
  tab.click("New night")
  tab.type("Players", "Ana, 1500\n{each("Jo, 1,840", "Jo, 1,840, Lee", "Jo\t1,840")}")
  tab.click("Draw the bracket")
  expect tab.is_visible("Line 2 has “1,840” for a rating. Write it without the comma.")
  expect seated(tab) == "Ana Di Ed Bo Cy"
}

test "a list with too many names, or too many parts to a line, is refused" {
  tab = open_five()
  draw_list(tab, List.filled_by(65, n => "P{n}"))
  expect tab.is_visible("A night has room for 64 players.")
  tab.click("Cancel")
  draw_list(tab, ["Ana", "Bo, 1500, Lee, x"])
  expect tab.is_visible("Line 2 has more than a name, a rating and a household.")
  expect seated(tab) == "Ana Di Ed Bo Cy"
}

test "a tab makes a line's commas part of the name, and spaces and semicolons separate nothing" {
  tab = open_tab("/")
  draw_list(tab, ["Ana, 1840, Lee\t", "Bo 1700", "Cy;1600;Lee"])
  expect shown(tab, ".seat .name") == "Ana, 1840, Lee | Bo 1700 | Cy;1600;Lee"
  expect shown(tab, ".seat small") == "1500 | 1500 | 1500"
}

const question = "Replace the night in play?"

test "a night in play is replaced only after a yes, and a no keeps the list too" {
  tab = open_tab("/")
  click_all(tab, ["Start the night", "Start match 5", "New night"])
  tab.type("Players", "Ana\nBo")
  for button in ["Draw the bracket", "Use the sample"] {
    tab.click(button)
    expect tab.is_visible(question)
    tab.click("Keep playing")
    expect shown(tab, ".match.playing .match-number") == "5" and tab.value("Players") == "Ana\nBo"
  }

  click_all(tab, ["Draw the bracket", "Replace it"])
  expect seated(tab) == "Ana Bo" and not tab.is_visible("Who's playing?")
  tab.click("Undo")
  expect shown(tab, ".match.playing :is(.match-number, .name)") == "5 | Sam | Bea"
}

const all_but_the_final: List<Change> = [
  :decide([:top, :bottom], :top, pm(6, 30)),
  :decide([:top], :top, pm(6, 30)),
  :decide([:bottom], :top, pm(6, 30)),
]

// Each stage of a night of five, and whether it has some play but no champion.
const stages: List<(List<Change>, Bool)> = [
  ([], false),
  ([:start([:bottom], pm(6, 30))], true),
  ([:start([:bottom], pm(6, 30)), :reset([:bottom])], false),
  ([:start([:bottom], pm(6, 30)), :back_to_planning], false),
  ([:decide([:top, :bottom], :top, pm(6, 30))], true),
  (all_but_the_final + [Change.start([], pm(6, 30))], true),
  (all_but_the_final + [Change.decide([], :top, pm(6, 30))], false),
]

test "either button asks first just when a real night is part of the way through" {
  set_time_limit(120s)
  (is_real, button) = (each(true, false), each("Draw the bracket", "Use the sample"))
  opening: Change = if is_real { begin_now() } else { :rehearse }
  tab = open_five()
  for (changes, is_part_played) in stages {
    saved = save_of_five([opening] + changes)
    tab.store(:local, "night", saved)
    tab.click("New night")
    tab.type("Players", "Jo\nKit")
    tab.click(button)
    expect tab.is_visible(question) == (is_real and is_part_played)
    if is_real and is_part_played {
      tab.press("escape")
      expect tab.stored(:local, "night") == saved and tab.value("Players") == "Jo\nKit"
      click_all(tab, [button, "Replace it"])
    }

    expect seated(tab).starts_with(if button == "Use the sample" { "Mina Jun" } else { "Jo Kit" })
  }
}

fn open_in_play() -> BrowserTab {
  tab = open_five(changes: [begin_now(), :start([:bottom], pm(6, 30))])
  tab.click("New night")
  tab
}

test "a list with a mistake is refused before the question" {
  tab = open_in_play()
  tab.type("Players", "Jo\nJO")
  tab.click("Draw the bracket")
  expect tab.is_visible("Line 2 repeats the name JO.") and not tab.is_visible(question)
}

test "a double click or a second Enter doesn't answer yes" {
  (tab, button) = (open_in_play(), each("Draw the bracket", "Use the sample"))
  tab.type("Players", "Jo\nKit")
  if each(true, false) {
    tab.double_click(button)
  } else {
    tab.press_in(button, "enter")
    tab.press("enter")
  }

  expect seated(tab) == "Ana Di Ed Bo Cy"
}

test "a tab that missed the start of play doesn't replace the night unasked" {
  tab = open_five()
  tab.click("New night")
  playing = save_of_five([begin_now(), :start([:bottom], pm(6, 30))])
  tab.store(:local, "night", playing, is_heard: false)
  for _ in 0..2 { tab.click("Use the sample") }

  expect tab.is_visible(question) and tab.stored(:local, "night") == playing
}

test "the sample is replaced unasked before any match, in a rehearsal, and after its final" {
  tab = open_tab("/")
  match each(0..3) {
    0 => tab.click("Start the night")
    1 => click_all(tab, ["Rehearse", "Start match 5"])
    else => {
      tab.click("Start the night")
      decide_all(tab, 12)
    }
  }

  tab.click("New night")
  tab.type("Players", "Ana\nBo")
  tab.click("Draw the bracket")
  expect seated(tab) == "Ana Bo"
}
