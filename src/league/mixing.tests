import ./seating { fill_tables }

fn league(size: Int) -> List<Text> { List.filled_by(size, i => "p{i}") }

fn mixed(player_ids: [Text], meetings: Meetings, earlier: [List<Text>] = []) -> List<List<Text>> {
  tables = fill_tables(player_ids)
  numbers = mix(tables, meetings, earlier)
  List.filled_by(tables.size, number => player_ids.filter(id => numbers.get(id) == number))
}

fn repeats(tables: [List<Text>], meetings: Meetings) -> Int {
  tables.sum(table => table.sum(a => table.sum(b => meetings.between(a, b)))) / 2
}

// A slow model, which tries each table for each player in turn.
fn fewest_repeats(
  left: [Text],
  edit tables: List<List<Text>>,
  sizes: [Int],
  meetings: Meetings,
) -> Int {
  player = left.first() else return repeats(tables, meetings)
  var fewest = Int.max_value()
  for number, size in sizes {
    if tables[number].size == size { continue }
    tables[number].push(player)
    fewest = min(fewest, fewest_repeats(left[1..], edit tables, sizes, meetings))
    tables[number].pop()
  }

  fewest
}

test "nine players meet nobody twice in four evenings, which is all that's possible" {
  var meetings = Meetings()
  for _ in 0..4 {
    tables = mixed(league(9), meetings)
    expect repeats(tables, meetings) == 0
    for table in tables { meetings.add_table(table) }
  }

  expect repeats(mixed(league(9), meetings), meetings) == 9
}

test "24 players meet nobody twice in four evenings" {
  var meetings = Meetings()
  for _ in 0..4 {
    tables = mixed(league(24), meetings)
    expect repeats(tables, meetings) == 0
    for table in tables { meetings.add_table(table) }
  }
}

test "in a small room, no seating has fewer repeats than the one that's found" {
  set_time_limit(2m)
  (players, seed) = (league(each(6..=10)), each(0..6))
  var meetings = Meetings(), rng = random.new(seed)
  for _ in 0..3 + 3 * seed { meetings.add_table(rng.sample(players, 4)) }

  (tables, sizes) = (mixed(players, meetings), fill_tables(players).map(table => Int(table.size)))
  expect tables.map(table => Int(table.size)) == sizes
  var empty = List.filled(sizes.size, List<Text>())
  expect repeats(tables, meetings) == fewest_repeats(players, edit empty, sizes, meetings)
}

test "one table, or none, is left as it is" {
  var meetings = Meetings()
  meetings.add_table(league(3))
  expect mixed(league(3), meetings) == [league(3)] and mixed([], meetings).is_empty()
}

test "players stay at their earlier tables, even if moving them would avoid repeats" {
  earlier = fill_tables(league(12).reversed())
  var meetings = Meetings()
  for table in earlier { meetings.add_table(table) }
  expect mixed(league(12), meetings, earlier)
    == earlier.map(table => table.sorted_by(id => league(12).find(id) else 0))
}
