// Each evening is named by its position, and is a day after the one before.
fn daily(values: [Int]) -> List<Score> {
  List.filled_by(values.size, i => {
    starts = Moment.epoch() + 24h * i
    Score { evening_id: "{i}", date: time.date(starts), starts, value: values[i] }
  })
}

fn places(totals: [Int]) -> Text {
  contenders =
    List.filled_by(totals.size, i => Contender { player_id: "{i}", scores: daily([totals[i]]) })
  rank(contenders, 1).map(it => "{it.place}:{it.player_id}").join(" ")
}

test "the worst results are dropped, and of equal ones the later, whatever order they come in" {
  scores = daily([50, -10, 70, 50, 50])
  dropped = tally(each(scores, scores.reversed()), 3).dropped
  expect dropped.map(it => it.evening_id).sorted() == ["1", "4"]
}

test "a result below zero counts until there are more than are required" {
  player = Contender { player_id: "a", scores: daily([200, -340]) }
  expect player.total(each(2, 366)) == -140 and player.total(1) == 200
}

test "equal totals share a place and keep their order, and the next place skips" {
  expect places([]) == ""
  expect places([5, 9, -3, 9, 5, 0]) == "1:1 1:3 3:0 3:4 5:5 6:2"
}
