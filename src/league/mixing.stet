// Moves players between tables so that they meet fresh opponents. This is a search, and may miss
// the very best answer. It only says who goes to which table, so it can't make a seating unfair.
import random { Rng }

// How often each two players have shared a table.
pub type Meetings { counts: Map<(Text, Text), Int> = Map() }

pub fn Meetings.new() -> Meetings { Meetings {} }

pub fn Meetings.add_table(edit self, player_ids: [Text]) {
  for a in player_ids {
    for b in player_ids {
      if a != b { @counts.get_or_insert((a, b), 0) += 1 }
    }
  }
}

pub fn Meetings.between(self, a: Text, b: Text) -> Int { @counts.get((a, b)) else 0 }

// Returns a table's number for each player, starting from 0. Each table keeps its size. If they've
// already been told of `earlier` tables, moving as few of them as possible comes first.
pub fn mix(tables: [List<Text>], meetings: Meetings, earlier: [List<Text>]) -> Map<Text, Int> {
  ids = tables.flatten()
  costs = Costs {
    met: ids.map(a => ids.map(b => meetings.between(a, b))),
    earlier_table: ids.map(id => earlier.find_where(table => table.has(id))),
  }

  var start = List<List<Int>>(), next = 0
  for table in tables {
    start.push(List.filled_by(table.size, seat => next + seat))
    next += table.size
  }

  var numbers = Map<Text, Int>()
  for number, table in search(start, costs) {
    for player in table { numbers[ids[player]] = number }
  }

  numbers
}

// From here on a player is a number, so that looking up a pair is quick.
type Tables = List<List<Int>>

type Costs { met: List<List<Int>>, earlier_table: List<Int?> }

// This is more than all of an evening's repeats could cost.
const cost_of_moving = 1_000_000_000

// What it costs to seat `player` at the table that has this number, in place of `leaving`.
fn Costs.of_seat(self, player: Int, tables: Tables, number: Int, leaving: Int) -> Int {
  repeats = tables[number].sum(other => if other == leaving { 0 } else { @met[player][other] })
  is_moved = @earlier_table[player] is some(earlier) and earlier != number
  if is_moved { repeats + cost_of_moving } else { repeats }
}

fn Costs.total(self, tables: Tables) -> Int {
  var total = 0
  for number, table in tables {
    total += table.sum(player => @of_seat(player, tables, number, player))
  }

  total
}

// A round tries every pair of players, so a larger room gets fewer of them, in about the same time.
const pairs_to_try = 1_000_000
const max_rounds = 300

// Swapping gets stuck where no one swap helps. So each round stirs the best tables so far, and
// settles them again. The seed is fixed, so the same sign-ups always get the same proposal.
fn search(take start: Tables, costs: Costs) -> Tables {
  if start.size < 2 { return start }
  var best = start, rng = random.new(1)
  settle(edit best, costs)
  for _ in 0..min(max_rounds, pairs_to_try / costs.met.size.pow(2)) {
    if costs.total(best) == 0 { break }
    var trial = copy best
    stir(edit trial, edit rng)
    settle(edit trial, costs)
    if costs.total(trial) < costs.total(best) { best = trial }
  }

  best
}

// Swaps players until no swap lowers the cost.
fn settle(edit tables: Tables, costs: Costs) {
  var has_improved = true
  while has_improved {
    has_improved = false
    for first in 0..tables.size {
      for second in first + 1..tables.size {
        if improve_pair(edit tables, first, second, costs) { has_improved = true }
      }
    }
  }
}

// Makes one swap between these two tables that lowers the cost, or returns false.
fn improve_pair(edit tables: Tables, first: Int, second: Int, costs: Costs) -> Bool {
  for i in 0..tables[first].size {
    for j in 0..tables[second].size {
      (a, b) = (tables[first][i], tables[second][j])
      staying = costs.of_seat(a, tables, first, a) + costs.of_seat(b, tables, second, b)
      swapping = costs.of_seat(b, tables, first, a) + costs.of_seat(a, tables, second, b)
      if swapping < staying {
        (tables[first][i], tables[second][j]) = (b, a)
        return true
      }
    }
  }

  false
}

fn stir(edit tables: Tables, edit rng: Rng) {
  for _ in 0..rng.between(2, 6) {
    (first, second) = (rng.below(tables.size), rng.below(tables.size))
    (i, j) = (rng.below(tables[first].size), rng.below(tables[second].size))
    (tables[first][i], tables[second][j]) = (tables[second][j], tables[first][i])
  }
}
