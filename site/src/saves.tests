// Saves as organizers already have them. If one of these tests fails, a change has altered their
// nights, so mend the code and leave the text alone. A time in a save is in minutes after midnight,
// so 1110 is 6:30 PM.
import test_tabs { css, open_tab, wait }
import ./app
import ./pages { open_five, seated, shown, sides }
import ./rules/bracket { Bracket }
import ./rules/forecast { usual_schedule }
import ./rules/journal { read_journal }
import ./rules/night { Night }
import ./rules/pacing { Pace }
import ./rules/samples { pm }
import ./rules/schedule { end_of }

// It has every kind of change but a correction, which came later, and a redraw, which would hide
// the opening draw. Ana and Cy tie.
const half_played = `
  {"roster":[
    {"name":"Ana","rating":1500,"household":"Lee"},
    {"name":"Bo","rating":1700,"household":""},
    {"name":"Cy","rating":1500,"household":""},
    {"name":"Di","rating":1900,"household":""},
    {"name":"Ed","rating":1300,"household":"Lee"},
    {"name":"Flo","rating":1600,"household":""},
    {"name":"Gus","rating":1400,"household":"Roy"}
  ],"changes":[
    {"set_tables":3},
    {"set_hours":{"start":1140,"closing":1380}},
    {"set_pace":{"usual":30,"spread":0}},
    {"swap":[["top","bottom","bottom"],["bottom","bottom","bottom"]]},
    {"add":[{"name":"Hal","rating":1550,"household":""},["top","top"]]},
    {"withdraw":["bottom","top","bottom"]},
    {"add":[{"name":"Ivo","rating":1500,"household":""},["bottom","top"]]},
    {"revise":[8,{"name":"Ivy","rating":1450,"household":"Roy"}]},
    {"move":[["top","top","top"],["top"]]},
    "rehearse",
    {"start":[["bottom","top"],1140]},
    {"skip_to":1200},
    {"decide":[["bottom","top"],"bottom",1200]},
    "back_to_planning",
    {"begin":["2027-02-28T15:00:00.000Z",1145]},
    {"start":[["top","top","bottom"],1145]},
    {"start":[["bottom","top"],1146]},
    {"start":[["bottom","bottom"],1147]},
    {"reset":["bottom","bottom"]},
    {"decide":[["bottom","bottom"],"bottom",1150]},
    {"decide":[["top","top","bottom"],"top",1170]},
    {"decide":[["top","top","bottom"],"bottom",1171]},
    {"start":[["top","top"],1175]}
  ]}
  `

const ladder_rehearsal = `
  {"roster":[{"name":"Ana"},{"name":"Bo"},{"name":"Cy"},{"name":"Di"}],"changes":[
    {"redraw":["ladder",[2,0,3,1]]},
    "rehearse",
    {"start":[["bottom","bottom"],1110]},
    {"skip_to":1120}
  ]}
  `

// The page that wrote this renumbered its matches, and showed Bo and Cy in match 3.
const joined_during_play = `
  {"roster":[{"name":"Ana"},{"name":"Bo"},{"name":"Cy"},{"name":"Di"},{"name":"Ed"}],"changes":[
    {"withdraw":["top","bottom","bottom"]},
    "rehearse",
    {"start":[["bottom"],1110]},
    {"add":[{"name":"Flo"},["top","top"]]}
  ]}
  `

const drawn_from_a_hat = `
  {"roster":[
    {"name":"Ana"},{"name":"Bo"},{"name":"Cy"},{"name":"Di"},{"name":"Ed"},{"name":"Flo"}
  ],"changes":[{"redraw":["balanced",[4,2,5,0,3,1]]}]}
  `

// The page once took these for two names.
const both_anas = `
  {"roster":[
    {"name":"Ana Lee","rating":1500,"household":""},
    {"name":"Ana  Lee","rating":1500,"household":""},
    {"name":"Bo","rating":1500,"household":""}
  ],"changes":["rehearse",{"decide":[["bottom"],"top",1110]}]}
  `

fn three_players_with(changes: Str) -> Text {
  `{"roster":[{"name":"A"},{"name":"B"},{"name":"C"}],"changes":[` + changes + "]}"
}

// Writes a section with its players' names, and how far each match has got.
fn story(night: Night, section: Bracket) -> Text {
  :match(top, bottom, progress, _) = section else return night.player(section.players()[0]).name
  state = match progress {
    :waiting => ""
    :playing(table, from, _) => ", table {table} from {from}"
    :played(table, from, to, winner) => ", table {table} from {from} to {to}, {winner.name} won"
    :awarded(at, winner) => ", {winner.name} walked over at {at}"
  }

  "({story(night, top)} v {story(night, bottom)}{state})"
}

// The night that's loaded, and the time on its clock if the device's is far behind.
fn loaded(text: Str) -> (Text, Int)? {
  evening = (try read_journal(text)).replay()
  (story(evening.night, evening.night.tree), evening.now(Moment.epoch()))
}

test "a saved night comes back with the same players, tables, times and results" {
  ana_v_gus = "(Ana v Gus, table 1 from 1145 to 1170, bottom won)"
  upper = "((Hal v {ana_v_gus}, table 1 from 1175) v Di)"
  lower = "((Bo v Ivy, table 2 from 1146) v (Flo v Cy, bottom walked over at 1150))"
  expect loaded(half_played) == ("({upper} v {lower})", 1175)
}

test "a saved redraw comes back in the same shape" {
  expect loaded(ladder_rehearsal) == ("(Cy v (Ana v (Di v Bo, table 1 from 1110)))", 1120)
  expect loaded(drawn_from_a_hat) == ("((Ed v (Ana v Di)) v (Cy v (Flo v Bo)))", 1110)
}

test "a match in an old save has the length that it started with, and not a later one" {
  changes = `"rehearse",{"start":[["bottom"],1110]},{"set_pace":{"usual":25,"spread":0}}`
  evening = (read_journal(three_players_with(changes)) else panic("it loads")).replay()
  expect evening.pace == Pace { usual: 25, spread: 0, semifinal: none, final: none, rest: 0 }
  expect end_of(usual_schedule(evening.night, 1110, evening.pace)) == 1110 + 40 + 25
}

test "a saved break and saved lengths come back" {
  changes = `{"set_pace":{"usual":25,"spread":3,"semifinal":50,"final":60,"rest":5}}`
  evening = (read_journal(three_players_with(changes)) else panic("it loads")).replay()
  expect evening.pace == Pace { usual: 25, spread: 3, semifinal: 50, final: 60, rest: 5 }
}

test "saved corrections come back, on the day that was meant" {
  changes = `
    {"begin":["2027-02-28T15:00:00.000Z",1420]},
    {"start":[["bottom"],1430]},
    {"decide":[["bottom"],"top",1455]},
    {"correct":[["bottom"],"start",1425,1460]},
    {"correct":[["bottom"],"end",5,1461]}
    `
  expect loaded(three_players_with(changes))
    == ("(A v (B v C, table 1 from 1425 to 1445, top won))", 1455)
}

test "a night that someone joined during the final, as was once possible, still loads" {
  changes =
    `"rehearse",{"decide":[["bottom"],"top",1110]},{"start":[[],1110]},{"add":[{"name":"D"},[]]}`
  expect loaded(three_players_with(changes))?.0
    == "((A v (B v C, top walked over at 1110), table 1 from 1110) v D)"
}

test "the page shows a half-played night as it was left, and carries on with it" with test_tabs {
  tab = open_tab("/")

  // That's half a minute after 7:40 PM in Tokyo, where the night began.
  wait(Moment.from_seconds(1_803_897_630) - Clock.now())
  tab.store(:local, "night", half_played)
  tab.reload()

  expect tab.is_visible("8 players · 3 tables · 4 rounds")
  expect seated(tab) == "Hal Ana Gus Di Bo Ivy Flo Cy"
  expect shown(tab, ".seat small")
    == "1550 | 1500Lee | 1400Roy | 1900 | 1700 | 1450Roy | 1600 | 1500"
  expect shown(tab, ".beaten") == "Ana | Flo" and shown(tab, ".housemates .link") == "Gus & Ivy"
  expect shown(tab, ".when").split_text(" | ").list() == [
    "Ended 7:30 PM",
    "Table 1 · 5 min in",
    "Table 2 · 34 min in",
    "No table used",
    "8:05 PM · table 1",
    "7:45 PM · table 2",
    "8:35 PM · table 1",
  ]
  expect shown(tab, "#now, #finish, #margin") == "7:40 PM | 9:05 PM | 1 h 55 min to spare"

  tab.click("Ivy wins match 3")
  tab.reload()
  expect sides(tab, 6) == "Ivy v Cy" and tab.count(css(".match.playing")) == 1
}

test "a saved night's matches have the numbers that they began the night with" with test_tabs {
  tab = open_tab("/")
  tab.store(:local, "night", joined_during_play)
  expect [1, 2, 3, 4].map(number => sides(tab, number))
    == ["Winner of 4 v Di", "Bo v Cy", "Winner of 1 v Winner of 2", "Ana v Flo"]
  expect shown(tab, ".match.playing .when") == "Table 1 · 0 min in"
}

test "a night that was saved with both Anas loads, and can be played to its end" with test_tabs {
  tab = open_tab("/")
  tab.store(:local, "night", both_anas)
  tab.reload()
  expect tab.count(css(".alert")) == 0
  expect seated(tab) == "Ana Lee Ana Lee Bo" and shown(tab, ".beaten") == "Bo"
  for _ in 0..2 { tab.click("Play on") }

  expect shown(tab, ".champion") == "Ana Lee wins the night"
}

test "either of those Anas can be given a new rating" with test_tabs {
  tab = open_tab("/")
  tab.store(:local, "night", both_anas)
  tab.click(css(".seat.movable .grip"))
  tab.click("Edit")
  tab.type("Rating", "1900")
  tab.click("Save")
  expect shown(tab, ".seat small") == "1900 | 1500 | 1500"
}

test "a saved night that breaks a rule isn't loaded" with test_tabs {
  tab = open_five(changes: [:rehearse, :start([], pm(6, 30))])
  expect tab.is_visible("The saved night couldn't be read, so this is the sample.")
  expect tab.count(css(".seat")) == 13
}

// Each of these would panic the page if it were let in.
test "a save that the page could never have written isn't loaded" with test_tabs {
  tab = open_tab("/")
  for changes in [
    `{"decide":[["bottom"],"top",1200]}`,
    `"rehearse",{"decide":[["bottom"],"top",1200]},"rehearse"`,
    `"rehearse",{"decide":[["bottom"],"top",1200]},{"begin":["2099-01-01T00:00:00.000Z",0]}`,
    `"rehearse",{"skip_to":9223372036854775807}`,
    `{"begin":["2027-02-28T15:00:00.000Z",9223372036854775807]}`,
    `"rehearse",{"start":[["bottom"],-9223372036854775807]}`,
    `"rehearse",{"decide":[["bottom"],"top",9223372036854775807]}`,
    `"rehearse",{"start":[["bottom"],1110]},{"correct":[["bottom"],"start",5,-9223372036854775807]}`,
    `{"redraw":["ladder",[` + "0,".repeat(50_000) + "0]]}",
  ] {
    tab.store(:local, "night", three_players_with(changes))
    tab.reload()
    expect tab.is_visible("The saved night couldn't be read, so this is the sample.")
    expect tab.count(css(".seat")) == 13
  }
}

test "a save with the farthest times that are allowed is drawn" with test_tabs {
  tab = open_tab("/")
  changes = `"rehearse",{"start":[["bottom"],-20000000000]},{"skip_to":20000000000}`
  tab.store(:local, "night", three_players_with(changes))
  expect shown(tab, ".match.playing .name") == "B | C"
  tab.click("+10 min")
  expect tab.is_visible("No clock could show that time.")
}
