fn line(points: Int, won: Int, lost: Int) -> Line {
  Entry { player_id: "a", points, won, lost }.to_line()
}

fn results(lines: [Line]) -> List<Int> { List.filled_by(lines.size, at => result_at(lines, at)) }

test "a game that another lost is worth 30 at a table of four, and 40 at one of three" {
  lines = [line(412, 9, 1), line(188, 7, 3), line(-46, 3, 4), line(0, 0, 0)]
  expect results(lines) == [1_022, 538, 24, 240]
  expect results(lines[..3]) == [1_092, 588, 64]
}

test "a line can go up to each limit" {
  expect results([line(9_999, 99, 0), line(-9_999, 0, 99), line(0, 99, 99)])
    == [22_869, -10_989, 3_960]
  expect results([line(1, 1, 0), line(-1, 0, 1), line(0, 0, 0)]) == [91, -51, 40]
}

test "a line can't go past a limit, or have points with no game behind them" {
  expect line(each(10_000, -10_000, Int.max_value()), 1, 1) fails Fault.bad_points
  expect line(0, each(-1, 100), 0) fails Fault.bad_won
  expect line(0, 0, each(-1, 100)) fails Fault.bad_lost
  expect line(1, 0, each(0, 1)) fails Fault.none_won
  expect line(-1, each(0, 1), 0) fails Fault.none_lost
}
