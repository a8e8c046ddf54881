// What a fair seating is, and how to make one. There's no store, clock or user in here.
part seating_lemmas

// Someone who has signed up, with what decides their place in the queue.
pub data Entrant { player_id: Text, owed: Int, times_waited: Int }

// `waiting` has the next to sit first.
pub data Seating { tables: List<List<Entrant>>, waiting: List<Entrant> }

pub fn Seating.seated(self) -> List<Entrant> {
  claim result.size == @tables.sum(table => table.size)
  claim every table in @tables {
    every entrant in table { result.has(entrant) }
  }

  @tables.flat_map(table => table)
}

pub fn Seating.everyone(self) -> List<Entrant> {
  claim identical(result, @tables.flat_map(table => table) + @waiting)

  @seated() + @waiting
}

// Both of these count from 1.
pub fn Seating.table_of(self, player_id: Str) -> Int? {
  // Nobody is sent to a table that they have no seat at.
  claim if result is some(number) {
    1 <= number <= @tables.size and @tables[number - 1].any(it => it.player_id == player_id)
  } else {
    every table in @tables { table.all(it => it.player_id != player_id) }
  }

  1 + (try @tables.find_where(table => table.any(entrant => entrant.player_id == player_id)))
}

pub fn Seating.place_in_line(self, player_id: Str) -> Int? {
  claim if result is some(number) {
    1 <= number <= @waiting.size and @waiting[number - 1].player_id == player_id
  } else {
    @waiting.all(it => it.player_id != player_id)
  }

  1 + (try @waiting.find_where(entrant => entrant.player_id == player_id))
}

pub fn Seating.player_ids(self) -> List<List<Text>> {
  @tables.map(table => table.map(entrant => entrant.player_id))
}

// Whoever would take this player's chair. It's none if they have no chair, or if nobody is waiting.
pub fn Seating.stand_in_for(self, player_id: Text) -> Entrant? {
  claim result
    == if @seated().any(it => it.player_id == player_id) { @waiting.first() } else { none }

  if @table_of(player_id) is none { return none }
  copy (try @waiting.first())
}

// Whether a table would be left with two if this player went.
pub fn Seating.depends_on(self, player_id: Text) -> Bool {
  @waiting.is_empty()
    and @tables.any(table => table.size == 3 and table.any(it => it.player_id == player_id))
}

// A waiting list is like this when it's confirmed, since it follows the queue, and keeps its order.
pub spec fn Seating.has_most_owed_first(self) -> Bool {
  every waiter in @waiting { @waiting[0].owed >= waiter.owed }
}

pub fn Seating.without(self, player_id: Text) -> Seating {
  claim result.follows_withdrawal(self, player_id)

  // Everyone else stays at their table, even if that leaves it with two.
  claim result.tables.size == @tables.size
  claim every i, table in @tables {
    every it in table { it.player_id == player_id or result.tables[i].has(it) }
  }

  // Someone who had no chair changes no table.
  claim if @table_of(player_id) is none { result.tables == @tables }

  // The only new face is the first in line, at the table that they've left.
  claim every i, table in @tables {
    every it in result.tables[i] {
      table.has(it) or (@waiting.first() == it and table.any(other => other.player_id == player_id))
    }
  }

  stand_in = @stand_in_for(player_id) else return Seating {
    tables: @tables.map(table => table.filter(it => it.player_id != player_id)),
    waiting: @waiting.filter(it => it.player_id != player_id),
  }

  tables = @tables.map(table => {
    table.map(it => if it.player_id == player_id { stand_in } else { it })
  })

  Seating { tables, waiting: @waiting[1..].list() }
}

// Whether this is what `earlier` has to become when `gone` withdraws. The store's rules ask this,
// so a mistake in `without` doesn't change them too.
pub fn Seating.follows_withdrawal(self, earlier: Seating, gone: Text) -> Bool {
  had_chair = earlier.tables.any(table => table.any(it => it.player_id == gone))
  next = if had_chair { earlier.waiting.first() } else { none }
  if @tables.size != earlier.tables.size { return false }
  for i, table in earlier.tables {
    expected = if next is some(stand_in) {
      table.map(it => if it.player_id == gone { stand_in } else { it })
    } else {
      table.filter(it => it.player_id != gone)
    }

    if @tables[i] != expected { return false }
  }

  if next is none {
    @waiting == earlier.waiting.filter(it => it.player_id != gone)
  } else {
    @waiting == earlier.waiting[1..]
  }
}

// The most people who can sit at tables of three or four.
pub fn seats_for(sign_ups: Size, table_limit: Size) -> Size {
  claim result <= sign_ups

  // That many can really be seated.
  claim result is not (1 | 2 | 5) and result <= 4 * table_limit

  // No choice of tables seats more.
  claim every threes: Size {
    every fours: Size {
      if threes + fours <= table_limit and 3 * threes + 4 * fours <= sign_ups {
        3 * threes + 4 * fours <= result
      }
    }
  }

  places = min(sign_ups, 4 * table_limit)
  match places {
    1 | 2 => 0
    5 => 4
    else => places
  }
}

// The league's rules for the tables and the waiting list.
pub fn Seating.is_fair(self, table_limit: Size) -> Bool {
  claim if result {
    every table in @tables { table.size == 3 or table.size == 4 }
  }

  claim if result { @tables.size <= table_limit }
  claim if result { @seated().size == seats_for(@everyone().size, table_limit) }
  claim if result {
    every sitter in @seated() {
      every waiter in @waiting { sitter.owed >= waiter.owed }
    }
  }

  @tables.all(table => 3 <= table.size <= 4)
    and @tables.size <= table_limit
    and @seated().size == seats_for(@everyone().size, table_limit)
    and @seated().all(sitter => @waiting.all(waiter => sitter.owed >= waiter.owed))
}

// Whether this is a fair seating of just these players. No evening is saved with one that isn't.
pub fn Seating.fits(self, sign_ups: [Text], table_limit: Size) -> Bool {
  claim result
    == (@is_fair(table_limit) and is_permutation(@everyone().map(it => it.player_id), sign_ups))

  @is_fair(table_limit) and @everyone().map(it => it.player_id).sorted() == sign_ups.sorted()
}

// Who sits first: whoever owes more, then whoever has waited more often, and then whoever signed up
// first. `entrants` is in the order that they signed up.
pub spec fn is_ahead(first: Entrant, second: Entrant, entrants: [Entrant]) -> Bool {
  if first.owed != second.owed { return first.owed > second.owed }
  if first.times_waited != second.times_waited { return first.times_waited > second.times_waited }
  appears_before(entrants, first, second)
}

// The sort is stable, which settles the last tie.
pub fn queue(entrants: [Entrant]) -> List<Entrant> {
  claim is_permutation(result, entrants)
  claim every i in 0..result.size {
    every j in i..result.size { result[i].owed >= result[j].owed }
  }

  claim every j in 0..result.size {
    every i in 0..j { is_ahead(result[i], result[j], entrants) }
  }

  entrants.sorted_by(entrant => (-entrant.owed, -entrant.times_waited))
}

// Whether the front of these entrants' queue sits, and the rest wait in its order.
pub fn Seating.follows_queue(self, entrants: [Entrant]) -> Bool {
  claim if result {
    every it in @everyone() { entrants.has(it) }
  }

  claim if result {
    every sitter in @seated() {
      every waiter in @waiting { is_ahead(sitter, waiter, entrants) }
    }
  }

  claim if result {
    every j in 0..@waiting.size {
      every i in 0..j { is_ahead(@waiting[i], @waiting[j], entrants) }
    }
  }

  (line, sitters) = (queue(entrants), @seated())
  if sitters.size > line.size { return false }
  (front, rest) = (line[..sitters.size], line[sitters.size..])
  sitters.all(sitter => front.has(sitter)) and @waiting == rest
}

// Seats the front of the queue. `places` says in what order they fill the tables, and can't change
// who sits, so whatever chooses it needs no proof.
pub fn arrange(entrants: [Entrant], table_limit: Size, places: Map<Text, Int>) -> Seating {
  claim result.is_fair(table_limit)
  claim is_permutation(result.everyone(), entrants)
  claim result.follows_queue(entrants)

  // Nobody is left out of a game that could be had.
  claim if entrants.size >= 3 and table_limit >= 1 { not result.tables.is_empty() }

  line = queue(entrants)
  seats = seats_for(entrants.size, table_limit)
  sitters = line[..seats].sorted_by(entrant => places.get(entrant.player_id) else 0)
  Seating { tables: fill_tables(sitters), waiting: line[seats..].list() }
}

// Uses as few tables as possible, as Skat tournaments do, and puts the tables of four first.
pub fn fill_tables<T: Copy + Owned + Equal>(players: [T]) -> List<List<T>> {
  require players.size is not (1 | 2 | 5)
  claim identical(result.flat_map(table => table), players)
  claim every table in result { 3 <= table.size <= 4 }
  claim result.size == (players.size + 3) / 4

  count = (players.size + 3) / 4
  fours = players.size - 3 * count
  var tables = List<List<T>>(), start = 0
  for number in 0..count {
    invariant start == 3 * number + min(number, fours)
    invariant identical(tables.flat_map(table => table), players[..start])

    size = if number < fours { 4 } else { 3 }
    tables.push(players[start..start + size].list())
    start += size
  }

  tables
}
