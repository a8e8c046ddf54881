fn with_points(points: Str) -> TypedLine { TypedLine { points, won: "1", lost: "1" } }

test "points are read with any minus sign, and with a comma only for thousands" {
  expect with_points(each("-46", " −46 ", "–46")).to_line("a").points == -46
  expect with_points(each("-1022", "-1,022")).to_line("a").points == -1_022
  expect with_points(each("", "-", "4,5", "4.5", "1e3", "10,000", "99999999999999999999"))
    .to_line("a") fails Fault.bad_points
}

test "the sign can be changed before or after the digits are typed" {
  for (typed, expected) in [("", "-"), ("-", ""), ("46", "-46"), ("+46", "-46"), ("−46", "46")] {
    expect with_points(typed).with_other_sign().points == expected
  }
}
