// Entrants called "a", "b" and so on, who signed up in that order and owe these numbers.
pub fn owing(numbers: [Int]) -> List<Entrant> {
  List.filled_by(numbers.size, i => {
    Entrant { player_id: "{Char(u8('a' + i))}", owed: numbers[i], times_waited: 0 }
  })
}

pub fn ids(entrants: [Entrant]) -> Text { entrants.map(entrant => entrant.player_id).join("") }

// The size of each table, and how many wait.
fn shape(sign_ups: Int, table_limit: Int) -> Text {
  seating = arrange(owing(List.filled(sign_ups, 1)), table_limit, Map())
  "{seating.tables.map(table => "{table.size}").join("")}+{seating.waiting.size}"
}

test "each number of sign-ups gets the tables that a secretary would choose" {
  expect List.filled_by(15, sign_ups => shape(sign_ups, 3)).join(" ")
    == "+0 +1 +2 3+0 4+0 4+1 33+0 43+0 44+0 333+0 433+0 443+0 444+0 444+1 444+2"
  expect shape(6, 1) == "4+2" and shape(9, 2) == "44+1" and shape(5, 9) == "4+1"
}

test "of five, the one who owes least waits, however early they signed up" {
  expect ids(arrange(owing([1, 2, 6, 2, 3]), 2, Map()).waiting) == "a"
}

test "a tie goes to whoever has waited more often, and then to whoever signed up first" {
  var entrants = owing([2, 2, 2, 2, 2, 2, 1])
  expect ids(arrange(entrants, 1, Map()).waiting) == "efg"
  entrants[5].times_waited = 1
  entrants[6].times_waited = 9
  expect ids(arrange(entrants, 1, Map()).waiting) == "deg"
}

test "a seating that breaks any one rule isn't fair" {
  all = owing([3, 3, 3, 3, 3, 3, 1])
  expect split(all, [4, 3]).is_fair(2) and split(all, [4]).is_fair(1)
  expect not split(all, [5]).is_fair(1) and not split(all, [3, 2, 2]).is_fair(3)
  expect not split(all, [4, 3]).is_fair(1)
  expect not split(all, [3, 3]).is_fair(2)
  expect not split(all.reversed(), [4]).is_fair(1)
}

// Fills tables of these sizes in order, with no regard for the rules.
pub fn split(entrants: [Entrant], sizes: [Int]) -> Seating {
  var seating = Seating { tables: [], waiting: entrants.list() }
  for size in sizes {
    rest = seating.waiting.split_off(size)
    seating.tables.push(replace(edit seating.waiting, rest))
  }

  seating
}
