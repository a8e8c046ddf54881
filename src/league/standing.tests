import ./evening { evening_on }
import ./seating { owing, split }

fn day(number: Int) -> Moment { Moment.epoch() + 24h * number }

// A, b, c and d play on day 1 while e waits. On day 2, e, d and c have seats, but d stays away.
// Day 3 is canceled, day 4 was never seated, and day 6 has a, b and c.
fn season() -> List<Evening> {
  five = owing([1, 1, 1, 1, 1])
  [
    Evening { ..evening_on(day(1), "abcde"), stage: :seated(split(five, [4])) },
    Evening { ..evening_on(day(2), "cde"), stage: :seated(split(five[2..], [3])), no_shows: ["d"] },
    Evening { ..evening_on(day(3), "abc"), stage: :canceled },
    evening_on(day(4), "abcde"),
    Evening { ..evening_on(day(6), "abc"), stage: :seated(split(five[..3], [3])) },
  ]
}

test "an evening counts for those who had a seat and came" {
  expect standing_of("a", season(), 3, day(5))
    == Standing { played: 1, booked: 1, still_to_play: 2, owed: 1, times_waited: 0 }
  expect standing_of("d", season(), 3, day(5))
    == Standing { played: 1, booked: 0, still_to_play: 2, owed: 2, times_waited: 0 }
  expect standing_of("e", season(), 3, day(5))
    == Standing { played: 1, booked: 0, still_to_play: 2, owed: 2, times_waited: 1 }
}

test "a booked evening becomes a played one as it begins, and nobody owes less than none" {
  expect standing_of("c", season(), 2, day(6) - 1ms)
    == Standing { played: 2, booked: 1, still_to_play: 0, owed: 0, times_waited: 0 }
  expect standing_of("c", season(), 2, day(6))
    == Standing { played: 3, booked: 0, still_to_play: 0, owed: 0, times_waited: 0 }
}

test "players have met if they sat at one table, and both came" {
  meetings = meetings_at(season())
  expect ["a", "b", "d", "e"].map(other => meetings.between("c", Text(other))).list()
    == [2, 2, 1, 1]
  expect meetings.between("a", "e") == 0 and meetings.between("e", "d") == 0
}
