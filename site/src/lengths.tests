// Semifinals and finals that have their own lengths.
import test_tabs
import ./app
import ./pages { click_all, enter, expect_refusal, open_five, set_exactly, shown, times }

with test_tabs

test "a match keeps the length that it started with, until it's reset" {
  tab = open_five()
  set_exactly(tab, [("Semifinal minutes", "50"), ("Final minutes", "60")])
  click_all(tab, ["Rehearse", "Start match 1", "Select Ana", "Withdraw"])
  expect times(tab, [1, 3, 4]) == "6:30–7:10 6:30–7:20 7:20–8:20"
  enter(tab, "Semifinal minutes", "30")
  for _ in 0..2 {
    expect times(tab, [1, 3]) == "6:30–7:10 6:30–7:00" and shown(tab, "#finish") == "8:10 PM"
    tab.reload()
  }

  click_all(tab, ["Select Match 1", "Reset match"])
  expect times(tab, [1]) == "6:30–7:00" and shown(tab, "#finish") == "8:00 PM"
}

test "a length that's cleared follows Match minutes again" {
  tab = open_five()
  set_exactly(tab, [("Final minutes", "60"), ("Match minutes", "30")])
  expect times(tab, [2, 4]) == "7:00–7:30 7:30–8:30"
  enter(tab, "Final minutes", "")
  expect times(tab, [4]) == "7:30–8:00"
}

test "a length that isn't a whole number from 1 to 600 is refused, with a reason" {
  (tab, field) = (open_five(), each("Semifinal minutes", "Final minutes"))
  enter(tab, field, "600")
  expect_refusal(tab, field, "0", "{field}: Value must be greater than or equal to 1.")
  expect_refusal(tab, field, "601", "{field}: Value must be less than or equal to 600.")
  expect_refusal(
    tab,
    field,
    "7.5",
    "{field}: Please enter a valid value. The two nearest valid values are 7 and 8.",
  )

  // A browser gives this as empty text, which mustn't pass for a blank.
  expect_refusal(tab, field, "1e", "{field}: Please enter a number.")
}
