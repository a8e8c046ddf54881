// Seating an evening again after a lapse, compared with models that share no code with the search.
import random
import ./evening { evening_on }
import ./seating { split }

// An evening whose seating has been taken back, with the rest of its season.
data Lapse { earlier: List<List<Text>>, basis: Basis, season: List<Evening> }

fn entrant(number: Int) -> Entrant { Entrant { player_id: "{number}", owed: 1, times_waited: 0 } }

// As few tables as possible, with those of four first.
fn table_sizes(seated: Int) -> List<Int> {
  var sizes = List.filled(seated.ceil_div(4), 4)
  for i in 0..4 * sizes.size - seated { sizes[sizes.size - 1 - i] = 3 }
  sizes
}

// The seed chooses the earlier tables, who leaves, and who has met whom on other evenings.
// Withdrawals can leave a smaller table before a larger one.
fn lapse(seated: Int, leaving: Int, latecomers: Int, seed: Int, is_smaller_first: Bool) -> Lapse {
  var rng = random.new(seed)
  everyone = List.filled_by(seated + latecomers, entrant)
  sizes = if is_smaller_first { table_sizes(seated).reversed() } else { table_sizes(seated) }
  earlier = split(rng.sample(everyone[..seated], seated), sizes).player_ids()
  entrants = rng.sample(everyone[..seated], seated - leaving) + everyone[seated..]
  var season = List<Evening>()
  for _ in 0..2 * seated {
    one_table = split(rng.sample(everyone, 4), [4])
    season.push(Evening { ..evening_on(Moment.epoch(), ""), stage: :seated(one_table) })
  }

  Lapse { earlier, basis: Basis { revision: 0, table_limit: 100, entrants }, season }
}

fn Lapse.reseated(self) -> List<List<Text>> { propose(@basis, @season, @earlier).player_ids() }

// How many are at another table than before.
fn Lapse.moves(self, tables: [List<Text>]) -> Int {
  var moved = 0
  for number, table in tables {
    moved += table.count(
      id => @earlier.any(it => it.has(id)) and @earlier.get(number)?.has(id) != true
    )
  }

  moved
}

fn Lapse.repeats(self, tables: [List<Text>]) -> Int {
  met = @season.flat_map(it => it.tables())
  tables.sum(table => met.sum(other => {
    shared = table.count(id => other.has(id))
    shared * (shared - 1) / 2
  }))
}

// Tries each table for each player in turn, and returns the fewest moves and then repeats.
fn Lapse.best(self, left: [Text], edit tables: List<List<Text>>, sizes: [Int]) -> (Int, Int) {
  player = left.first() else return (@moves(tables), @repeats(tables))
  var best = (Int.max_value(), 0)
  for number, size in sizes {
    if tables[number].size == size { continue }
    tables[number].push(player)
    best = min(best, @best(left[1..], edit tables, sizes))
    tables[number].pop()
  }

  best
}

test "in a small room, no seating moves fewer players, or as few with fewer repeats" {
  set_time_limit(2m)
  (seated, (leaving, latecomers)) = (each(7..=9), each((1, 0), (2, 0), (0, 1), (1, 1), (3, 2)))
  lapsed = lapse(seated, leaving, latecomers, each(0..3), each(false, true))
  tables = lapsed.reseated()
  (sitters, sizes) = (tables.flatten(), table_sizes(tables.flatten().size))
  expect tables.map(table => Int(table.size)) == sizes
  var empty = List.filled(sizes.size, List<Text>())
  expect (lapsed.moves(tables), lapsed.repeats(tables)) == lapsed.best(sitters, edit empty, sizes)
}

type Seated = Int where 12 <= it <= 60
type Few = Int where 0 <= it <= 6

test "in a larger room, each table keeps as many of its players as it has chairs for" (
  seated: Seated,
  leaving: Few,
  latecomers: Few,
  seed: u8,
  is_smaller_first: Bool,
) {
  set_time_limit(2m)
  lapsed = lapse(seated, leaving, latecomers, seed, is_smaller_first)
  tables = lapsed.reseated()
  var fewest = 0
  for number, table in lapsed.earlier {
    staying = table.count(id => lapsed.basis.player_ids().has(id))
    fewest += max(0, staying - (tables.get(number)?.size else 0))
  }

  expect lapsed.moves(tables) == fewest
}
