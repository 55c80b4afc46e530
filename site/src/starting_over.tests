// New night, when there's already a night to lose.
import test_tabs { open_tab }
import ./app
import ./pages { seated, shown }

with test_tabs

const question = "Replace the night in play?"

test "a night in play is replaced only after a yes, and a no keeps the list too" {
  tab = open_tab("/")
  for step in ["Start the night", "Start match 5", "New night"] { tab.click(step) }

  tab.type("Players", "Ana\nBo")
  for button in ["Draw the bracket", "Use the sample"] {
    tab.click(button)
    expect tab.is_visible(question)
    tab.click("Keep playing")
    expect shown(tab, ".match.playing .match-number") == "5" and tab.value("Players") == "Ana\nBo"
  }

  for step in ["Draw the bracket", "Replace it"] { tab.click(step) }

  expect seated(tab) == "Ana Bo" and not tab.is_visible("Who's playing?")
  tab.click("Undo")
  expect shown(tab, ".match.playing :is(.match-number, .name)") == "5 | Sam | Bea"
}
