// New night, when there's already a night to lose.
import test_tabs { BrowserTab, open_tab }
import ./app
import ./pages { begin_now, click_all, decide_all, open_five, save_of_five, seated, shown }
import ./rules/journal { Change }
import ./rules/samples { pm }

with test_tabs

const question = "Replace the night in play?"

test "a night in play is replaced only after a yes, and a no keeps the list too" {
  tab = open_tab("/")
  click_all(tab, ["Start the night", "Start match 5", "New night"])
  tab.type("Players", "Ana\nBo")
  for button in ["Draw the bracket", "Use the sample"] {
    tab.click(button)
    expect tab.is_visible(question)
    tab.click("Keep playing")
    expect shown(tab, ".match.playing .match-number") == "5" and tab.value("Players") == "Ana\nBo"
  }

  click_all(tab, ["Draw the bracket", "Replace it"])
  expect seated(tab) == "Ana Bo" and not tab.is_visible("Who's playing?")
  tab.click("Undo")
  expect shown(tab, ".match.playing :is(.match-number, .name)") == "5 | Sam | Bea"
}

const all_but_the_final: List<Change> = [
  :decide([:top, :bottom], :top, pm(6, 30)),
  :decide([:top], :top, pm(6, 30)),
  :decide([:bottom], :top, pm(6, 30)),
]

// Each stage of a night of five, and whether it has some play but no champion.
const stages: List<(List<Change>, Bool)> = [
  ([], false),
  ([:start([:bottom], pm(6, 30))], true),
  ([:start([:bottom], pm(6, 30)), :reset([:bottom])], false),
  ([:start([:bottom], pm(6, 30)), :back_to_planning], false),
  ([:decide([:top, :bottom], :top, pm(6, 30))], true),
  (all_but_the_final + [Change.start([], pm(6, 30))], true),
  (all_but_the_final + [Change.decide([], :top, pm(6, 30))], false),
]

test "either button asks first just when a real night is part of the way through" {
  set_time_limit(120s)
  (is_real, button) = (each(true, false), each("Draw the bracket", "Use the sample"))
  opening: Change = if is_real { begin_now() } else { :rehearse }
  tab = open_five()
  for (changes, is_part_played) in stages {
    saved = save_of_five([opening] + changes)
    tab.store(:local, "night", saved)
    tab.click("New night")
    tab.type("Players", "Jo\nKit")
    tab.click(button)
    expect tab.is_visible(question) == (is_real and is_part_played)
    if is_real and is_part_played {
      tab.press("escape")
      expect tab.stored(:local, "night") == saved and tab.value("Players") == "Jo\nKit"
      click_all(tab, [button, "Replace it"])
    }

    expect seated(tab).starts_with(if button == "Use the sample" { "Mina Jun" } else { "Jo Kit" })
  }
}

fn open_in_play() -> BrowserTab {
  tab = open_five(changes: [begin_now(), :start([:bottom], pm(6, 30))])
  tab.click("New night")
  tab
}

test "a list with a mistake is refused before the question" {
  tab = open_in_play()
  tab.type("Players", "Jo\nJO")
  tab.click("Draw the bracket")
  expect tab.is_visible("Line 2 repeats the name JO.") and not tab.is_visible(question)
}

test "a double click or a second Enter doesn't answer yes" {
  (tab, button) = (open_in_play(), each("Draw the bracket", "Use the sample"))
  tab.type("Players", "Jo\nKit")
  if each(true, false) {
    tab.double_click(button)
  } else {
    tab.press_in(button, "enter")
    tab.press("enter")
  }

  expect seated(tab) == "Ana Di Ed Bo Cy"
}

test "a tab that missed the start of play doesn't replace the night unasked" {
  tab = open_five()
  tab.click("New night")
  playing = save_of_five([begin_now(), :start([:bottom], pm(6, 30))])
  tab.store(:local, "night", playing, is_heard: false)
  for _ in 0..2 { tab.click("Use the sample") }

  expect tab.is_visible(question) and tab.stored(:local, "night") == playing
}

test "the sample is replaced unasked before any match, in a rehearsal, and after its final" {
  tab = open_tab("/")
  match each(0..3) {
    0 => tab.click("Start the night")
    1 => click_all(tab, ["Rehearse", "Start match 5"])
    else => {
      tab.click("Start the night")
      decide_all(tab, 12)
    }
  }

  tab.click("New night")
  tab.type("Players", "Ana\nBo")
  tab.click("Draw the bracket")
  expect seated(tab) == "Ana Bo"
}
