fn refusal_of(list: Str) -> Text? {
  _ = read_roster(list) catch mistake { return mistake.reason }
  none
}

test "a rating is read as it was meant, or else refused for its comma" {
  rating = each(0, 7, 840, 999, 1000, 1005, 1840, 3999, 4000)
  (separator, household) = (each(",", ", ", " , ", "\t"), each("", "Lee", "7", "221", "1840"))
  typed = each("{rating}", rating.with_commas())
  line = ["Jo", copy typed, household].filter(part => part != "").join(separator)
  list = "Ana\n{line}{each("", " ", "\r\n")}"

  // "7,221" can't be told from a rating, though it was meant as a rating and a household.
  with_comma = if typed.has(',') { typed } else { "{typed},{household}" }
  if typed.has(',') or (rating < 10 and separator == "," and household == "221") {
    expect refusal_of(list) == "Line 2 has “{with_comma}” for a rating. Write it without the comma."
  } else {
    expect read_roster(list)[1] == Player { name: "Jo", rating, household }
  }
}

test "any other household may be a number" {
  expect read_roster("Jo, 1840,221\nBo, 1, 840\nCy, 12,840\nDi\t1500\t1,840") == [
    Player { name: "Jo", rating: 1840, household: "221" },
    Player { name: "Bo", rating: 1, household: "840" },
    Player { name: "Cy", rating: 12, household: "840" },
    Player { name: "Di", rating: 1500, household: "1,840" },
  ]
}
