// Helpers that the page tests share.
import json
import random
import test_tabs { BrowserTab, css, open_blank_tab, wait }
import ./rules/bracket { Minute }
import ./rules/journal { Change, Journal, read_journal }
import ./rules/night { Night }
import ./rules/pacing { Pace }
import ./rules/players { Player }
import ./rules/samples { pm }

// Five equal players, so that every chance is a power of a half. The shape is
// ((Ana (Di Ed)) (Bo Cy)): match 1 is Di against Ed, 2 is Ana's, 3 is Bo against Cy, and 4 the
// final.
pub fn save_of_five(changes: List<Change>) -> Text {
  roster = ["Ana", "Bo", "Cy", "Di", "Ed"].map(name => Player { name })
  json.encode(Journal { roster, changes })
}

pub fn open_five(changes: List<Change> = []) -> BrowserTab {
  tab = open_blank_tab()
  tab.resize(1440, 900)
  tab.set_time_zone("Asia/Tokyo")
  tab.visit("/")
  tab.store(:local, "night", save_of_five(changes))
  tab
}

// At 7:20, match 1 was on table 1 from 6:40 to 7:00, and match 2 has had it since 7:10. Match
// 1 is selected.
pub fn open_midway() -> BrowserTab {
  tab = open_five(changes: [
    :set_pace(Pace { spread: 0 }),
    :rehearse,
    :start([:top, :bottom], pm(6, 40)),
    :decide([:top, :bottom], :top, pm(7, 0)),
    :start([:top], pm(7, 10)),
    :skip_to(pm(7, 20)),
  ])
  tab.click("Select Match 1")
  tab
}

// Begins a real night, whose clock shows 6:30 PM at this moment.
pub fn begin_now() -> Change { :begin(Clock.now() - 1m * pm(6, 30), pm(6, 30)) }

// The opening sample, in a window of this size.
pub fn open_sized(width: Int, height: Int, is_touch_screen: Bool = false) -> BrowserTab {
  tab = open_blank_tab()
  if is_touch_screen { tab.add_touch_screen() }
  tab.resize(width, height)
  tab.visit("/")
  tab
}

pub fn draw_list(tab: BrowserTab, lines: [Text]) {
  tab.click("New night")
  tab.paste("Players", lines.join("\n"))
  tab.click("Draw the bracket")
}

// From 3 to 8 players, with names of up to 60 letters, which may have no space to wrap at.
pub fn any_night(edit rng: random.Rng) -> Journal {
  (longest, syllable) = ([1, 5, 20][rng.below(3)], ["Wam", "Wa "][rng.below(2)])
  var roster = List<Player>()
  for id in 0..(3 + rng.below(6)) {
    name = "{syllable.repeat(1 + rng.below(longest))}{id}"
    roster.push(Player { name, rating: 1300 + rng.below(400) })
  }

  Journal { roster, changes: if rng.chance(0.5) { [:rehearse] } else { [] } }
}

pub fn saved_journal(tab: BrowserTab) -> Journal {
  read_journal(tab.stored(:local, "night") else "") else panic("a night is saved")
}

pub fn saved_night(tab: BrowserTab) -> Night { saved_journal(tab).replay().night }

// The note is in the window, and every line is in the note.
pub fn expect_whole_note(tab: BrowserTab, note: Str, width: Int, height: Int) {
  box = tab.bounding_box(css(note))
  expect 0.0 <= box.x and box.x + box.width <= F64(width)
  expect 0.0 <= box.y and box.y + box.height <= F64(height)
  expect not tab.overflows_horizontally(css(note))
  for line in tab.bounding_boxes(css("{note} :is(strong, b, li)")) {
    expect box.y <= line.y and line.y + line.height <= box.y + box.height + 0.1
  }
}

pub fn seated(tab: BrowserTab) -> Text { tab.texts(css(".seat .name")).join(" ") }
pub fn title_chances(tab: BrowserTab) -> Text { tab.texts(css(".seat .chance")).join(" ") }

pub fn sides(tab: BrowserTab, number: Int) -> Text {
  tab.texts(css("[data-match='{number}'] .name")).join(" v ")
}

// All the text that a selector finds. A browser may put a narrow space in a time.
pub fn shown(tab: BrowserTab, selector: Str) -> Text {
  tab.texts(css(selector)).join(" | ").replace("\u{202f}", " ")
}

// Whatever the page is complaining of, in a toast or at the foot of the window.
pub fn complaints(tab: BrowserTab) -> Text { shown(tab, ".toast, [role=alert]") }

// What a match's card says of how far it has got.
pub fn status(tab: BrowserTab, number: Int) -> Text { shown(tab, "[data-match='{number}'] .when") }

pub fn click_all(tab: BrowserTab, targets: [Str]) {
  for target in targets { tab.click(target) }
}

// Moves a rehearsal's clock on.
pub fn go_on(tab: BrowserTab, minutes: Int) {
  for _ in 0..(minutes / 10) { tab.click("+10 min") }
}

// Gives each match, up to the one with this number, to its upper player.
pub fn decide_all(tab: BrowserTab, last: Int) {
  for number in 1..=last { tab.click(css("[data-match='{number}'] header + .entrant")) }
}

pub fn enter(tab: BrowserTab, field: Str, text: Str) {
  tab.type(field, text)
  tab.press("enter")
}

// Unlike `type`, this fills in the hour and the minutes a digit at a time, as a person does.
pub fn key_in(tab: BrowserTab, field: Str, keys: Str) {
  tab.focus(field)
  for key in keys.words() { tab.press(key) }
}

// Enters the settings, with no give or take, so that every simulated night follows the plan.
pub fn set_exactly(tab: BrowserTab, settings: [(Str, Str)]) {
  enter(tab, "Give or take", "0")
  for (field, text) in settings { enter(tab, field, text) }
}

// When the timetable has each of these matches on an evening, as in "6:30–7:10 7:20–8:00".
pub fn times(tab: BrowserTab, numbers: [Int]) -> Text {
  spans = numbers.map(number => {
    label = tab.attribute(css(".slot[aria-label^='Match {number},']"), "aria-label")
    span = (label else "").cut_last(',').1 else panic("a slot's label ends with its times")
    span.replace("\u{202f}", " ").replace(" PM", "").replace(" to ", "–").replace(" ", "")
  })

  spans.join(" ")
}

// The entry changes nothing, and the page gives this reason. A time field has its time back at
// once, and any field has its value back once it's left.
pub fn expect_refusal(tab: BrowserTab, field: Str, text: Str, reason: Str) {
  // An earlier refusal's message mustn't pass for this one's.
  wait(30s)
  expect not tab.is_visible(reason)
  (saved, value) = (tab.stored(:local, "night"), tab.value(field))
  enter(tab, field, text)
  expect tab.is_visible(reason) and tab.stored(:local, "night") == saved
  if tab.attribute(field, "type") == "time" { expect tab.value(field) == value }
  tab.press("tab")
  expect tab.stored(:local, "night") == saved and tab.value(field) == value
}

// Every field that's outside a dialog. `keys` begins an entry that it accepts, which any last digit
// completes. A time field takes any time in the forty minutes from `earliest`, and shows none of
// them at first.
pub table Field | label: Str          | keys: Str  | earliest: Minute? {
  planned_start | "Planned start"     | "0 7 1"    | pm(7, 10)
  shop_closes   | "Shop closes"       | "0 9 3"    | pm(8, 40)
  started_at    | "Started at"        | "0 6 2"    | pm(5, 45)
  ended_at      | "Ended at"          | "0 7 1"    | pm(6, 45)
  tables        | "Tables"            | "ctrl+a 1" | none
  usual         | "Match minutes"     | "ctrl+a 5" | none
  spread        | "Give or take"      | "ctrl+a 2" | none
  semifinal     | "Semifinal minutes" | "ctrl+a 6" | none
  final         | "Final minutes"     | "ctrl+a 7" | none
  rest          | "Break minutes"     | "ctrl+a 1" | none
}

// The five, on a night that shows the field. Shop closes is tried both before and after some play.
pub fn open_with(field: Field) -> BrowserTab {
  has_play = field is :started_at | :ended_at or (field == :shop_closes and each(false, true))
  if not has_play { return open_five() }
  tab = open_five(changes: [
    :rehearse,
    :start([:bottom], pm(6, 40)),
    :decide([:bottom], :top, pm(7, 30)),
  ])
  tab.click("Select Match 3")
  tab
}
