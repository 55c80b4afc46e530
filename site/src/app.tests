import test_tabs { css, open_tab }
import ./pages { open_five, seated, sides, title_chances }

with test_tabs

test "the page opens on thirteen players, of whom the top three have byes" {
  tab = open_tab("/")
  expect tab.is_visible("13 players · 4 tables · 4 rounds")
  expect tab.texts(css(".bye")) == ["Bye for Mina", "Bye for Dmitri", "Bye for Ada"]
  expect tab.texts(css(".round")) == ["Round 1", "Quarterfinal", "Semifinal", "Final"]

  // Theo leads by 380 points, which is odds of 8.9 to 1.
  expect sides(tab, 2) == "Theo v Chidi"
  expect tab.texts(css("[data-match='2'] .odds")) == ["90%", "10%"]
}

test "each player's card has their chance of winning the night" {
  tab = open_five()
  expect seated(tab) == "Ana Di Ed Bo Cy" and title_chances(tab) == "25% 13% 13% 25% 25%"
  expect sides(tab, 2) == "Ana v Winner of 1"
}
