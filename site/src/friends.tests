// When two players could meet.
import test_tabs { css }
import ./pages { open_five, shown }

with test_tabs

test "two players' meeting is described, and traced on the bracket" {
  tab = open_five()
  tab.click("Select Ana")
  tab.click("Select Ed")
  expect shown(tab, "#meeting")
    == "Semifinal, Match 2, at about 7:10 PM. The chance that both get there is 50%."
  expect tab.count(css("path.traced")) == 3 and shown(tab, ".junction .match-number") == "2"
  tab.type("First player", "Bo")
  expect shown(tab, "#meeting")
    == "Final, Match 4, at about 7:50 PM. The chance that both get there is 13%."
  tab.type("Second player", "Bo")
  expect tab.has_text(css("#meeting"), "two different") and tab.count(css("path.traced")) == 0
}
