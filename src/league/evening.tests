import ./seating { ids, owing, split }
import ../helpers/dates { notice_for }

// An open evening with two tables. Each letter is a player who has signed up.
pub fn evening_on(starts: Moment, players: Str) -> Evening {
  var sign_ups = List<Text>()
  for letter in players.chars { sign_ups.push("{letter}") }
  Evening { season_id: "spring", notice: notice_for("2027-03-05"), starts, sign_ups }
}

// A, b, c and d have seats, and e waits.
fn five_seated() -> Evening {
  Evening {
    ..evening_on(Moment.epoch(), "abcde"),
    stage: :seated(split(owing([2, 2, 2, 2, 1]), [4])),
  }
}

test "a seating stands if someone who is waiting withdraws" {
  left = five_seated().without_sign_up("e")
  expect left.tables() == five_seated().tables() and left.seating()?.waiting.size == 0
}

test "a chair goes to the first in line, and a table of four plays on if there's nobody" {
  with_e = five_seated().without_sign_up("b")
  expect with_e.tables() == [["a", "e", "c", "d"]] and with_e.seating()?.waiting.size == 0
  expect with_e.without_sign_up("a").tables() == [["e", "c", "d"]]
}

test "a seating is taken back if a table would be left with two, or if someone else signs up" {
  three = five_seated().without_sign_up("e").without_sign_up("a")
  changed = each(three.without_sign_up("b"), three.with_sign_up("f"))
  expect changed.stage is :open and changed.earlier_tables == three.tables()
}

test "a withdrawal's vacancy says what it does to the tables" {
  var evening = five_seated()
  expect evening.vacancy("e") is :no_chair and evening.reopened().vacancy("a") is :no_chair
  for (leaver, vacancy, left) in [
    ("b", Vacancy.taken_by("e"), "aecd"),
    ("a", Vacancy.table_plays_on, "ecd"),
    ("c", Vacancy.seating_lapses, ""),
  ] {
    expect evening.vacancy(leaver) == vacancy
    evening = evening.without_sign_up(leaver)
    expect evening.tables().flat_map(table => table).join("") == left
  }
}

test "a no-show's mark goes with them, whether or not the seating stands" {
  var evening = Evening { ..five_seated(), no_shows: ["a", "b", "c", "d"] }
  for (leaver, still_marked) in [("b", "acd"), ("a", "cd"), ("d", "c")] {
    evening = evening.without_sign_up(leaver)
    expect evening.no_shows.join("") == still_marked
  }

  expect evening.stage is :open
}

test "signing up twice, or withdrawing without a sign-up, changes nothing" {
  expect five_seated().with_sign_up("a") == five_seated()
  expect five_seated().without_sign_up("z") == five_seated()
}

test "of two evenings that start equally near to now, the later is the nearer" {
  two = [14h, 19h].map(start => evening_on(Moment.epoch() + start, "abc"))
  halfway = Moment.epoch() + 16h + 30m
  expect two.min_by(it => it.distance_from(halfway - 1us)) == two[0]
  expect two.min_by(it => it.distance_from(halfway)) == two[1]
}
