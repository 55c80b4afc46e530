// When two players could meet.
import test_tabs { css, open_tab }
import ./pages { click_all, open_five, shown }

with test_tabs

test "two players' meeting is described, and traced on the bracket" {
  tab = open_five()
  tab.click("Select Ana")
  tab.click("Select Ed")
  expect shown(tab, "#meeting")
    == "Semifinal, Match 2, at about 7:10 PM. The chance that both get there is 50%."
  expect tab.count(css("path.traced")) == 3 and shown(tab, ".junction .match-number") == "2"
  tab.type("First player", "Bo")
  expect shown(tab, "#meeting")
    == "Final, Match 4, at about 7:50 PM. The chance that both get there is 13%."
  tab.type("Second player", "Bo")
  expect tab.has_text(css("#meeting"), "two different") and tab.count(css("path.traced")) == 0
}

test "a meeting that has begun, is decided or can't happen any more is said to be so" {
  tab = open_five()
  click_all(tab, ["Rehearse", "Select Di", "Select Ed", "Start match 1"])
  expect shown(tab, "#meeting") == "Quarterfinal, Match 1, which began at 6:30 PM."
  click_all(tab, ["Select Bo", "Select Cy", "Bo wins match 3"])
  expect shown(tab, "#meeting") == "Semifinal, Match 3, which is decided."
  tab.click("Select Ana")
  expect shown(tab, "#meeting") == "They can't meet any more."
}

test "a click on a pair of housemates says when they could meet" {
  tab = open_tab("/")
  tab.click("Mina & Jun")
  expect shown(tab, "#meeting")
    == "Quarterfinal, Match 6, at about 7:10 PM. The chance that both get there is 55%."
}
