// Facts about seatings that other proofs use. None of this runs.
part of seating

// A seating that fits has a seat or a place in line for just those who have signed up.
pub proof fn lists_the_sign_ups(shown: Seating, sign_ups: [Text], limit: Size) {
  require shown.fits(sign_ups, limit)

  claim every it in shown.seated() { sign_ups.has(it.player_id) }
  claim every it in shown.waiting { sign_ups.has(it.player_id) }
}

// What becomes of a seating when `gone` withdraws.
pub proof fn after_withdrawal(confirmed: Seating, sign_ups: [Text], limit: Size, gone: Text) {
  spec rest = confirmed.without(gone)
  spec staying = sign_ups.filter(id => id != gone)
  spec had_seat = confirmed.seated().any(it => it.player_id == gone)
  claim if confirmed.fits(sign_ups, limit) and not had_seat {
    rest.fits(staying, limit) and rest.tables == confirmed.tables
  }

  claim if confirmed.fits(sign_ups, limit)
      and sign_ups.all_distinct(id => id)
      and confirmed.has_most_owed_first() {
    rest.fits(staying, limit) == not confirmed.depends_on(gone)
  }

  if not confirmed.fits(sign_ups, limit) { return }
  ids_without(confirmed.everyone(), gone)
  permutation_filter(confirmed.everyone().map(it => it.player_id), sign_ups, id => id != gone)
  filter_join(confirmed.seated(), confirmed.waiting, it => it.player_id != gone)
  if not had_seat {
    stays_fair_without(confirmed, limit, gone)
  } else if sign_ups.all_distinct(id => id) and confirmed.has_most_owed_first() {
    is_listed_once(confirmed.everyone(), sign_ups, gone)
    count_join(confirmed.seated(), confirmed.waiting, it => it.player_id == gone)
    if confirmed.waiting.is_empty() {
      plays_on(confirmed, limit, gone)
    } else {
      passes_chair_on(confirmed, limit, gone)
      permutation_map(
        rest.everyone(),
        confirmed.everyone().filter(it => it.player_id != gone),
        it => it.player_id,
      )
    }
  }
}

// The three ways to leave: from the waiting list, with nobody waiting, and with a stand-in.
proof fn stays_fair_without(confirmed: Seating, limit: Size, gone: Text) {
  require confirmed.is_fair(limit)
  require not confirmed.seated().any(it => it.player_id == gone)

  spec left = confirmed.without(gone)
  claim identical(left.tables, confirmed.tables) and left.is_fair(limit)
  claim identical(left.everyone(), confirmed.everyone().filter(it => it.player_id != gone))

  prove every table in confirmed.tables {
    identical(table.filter(it => it.player_id != gone), table)
  } by {
    filter_all(table, it => it.player_id != gone)
  }

  prove identical(left.tables, confirmed.tables)
  prove identical(left.seated(), confirmed.seated())
  filter_all(confirmed.seated(), it => it.player_id != gone)
  filter_join(confirmed.seated(), confirmed.waiting, it => it.player_id != gone)
  prove left.seated().size <= left.everyone().size <= confirmed.everyone().size
  prove left.seated().size == seats_for(left.everyone().size, limit)
}

proof fn plays_on(confirmed: Seating, limit: Size, gone: Text) {
  require confirmed.is_fair(limit) and confirmed.waiting.is_empty()
  require confirmed.seated().count(it => it.player_id == gone) == 1

  spec left = confirmed.without(gone)
  claim left.is_fair(limit) == not confirmed.depends_on(gone)
  claim identical(left.everyone(), confirmed.everyone().filter(it => it.player_id != gone))

  tables_without(confirmed.tables, left.tables, gone)
  prove identical(left.seated(), confirmed.seated().filter(it => it.player_id != gone))
  prove every i, table in confirmed.tables {
    left.tables[i].size == table.size - Int(table.any(it => it.player_id == gone))
  } by {
    size_without(table, gone)
  }

  if not confirmed.depends_on(gone) {
    prove left.tables.all(table => 3 <= table.size <= 4)
    prove left.waiting.is_empty() and left.everyone().size == left.seated().size
    prove 3 * left.tables.size <= left.seated().size <= 4 * left.tables.size
    prove left.seated().size == seats_for(left.everyone().size, limit)
  }
}

proof fn size_without(table: [Entrant], gone: Text) {
  claim table.filter(it => it.player_id != gone).size
    == table.size - table.count(it => it.player_id == gone)
}

proof fn passes_chair_on(confirmed: Seating, limit: Size, gone: Text) {
  require confirmed.is_fair(limit)
    and not confirmed.waiting.is_empty()
    and confirmed.has_most_owed_first()
  require confirmed.seated().count(it => it.player_id == gone) == 1
  require confirmed.waiting.all(it => it.player_id != gone)

  spec left = confirmed.without(gone)
  claim left.is_fair(limit)
  claim is_permutation(left.everyone(), confirmed.everyone().filter(it => it.player_id != gone))

  next = confirmed.waiting[0]
  tables_with(confirmed.tables, left.tables, gone, next)
  prove identical(
    left.seated(),
    confirmed.seated().map(it => if it.player_id == gone { next } else { it }),
  )
  one_replaced(confirmed.seated(), gone, next)
  filter_all(confirmed.waiting, it => it.player_id != gone)
  filter_join(confirmed.seated(), confirmed.waiting, it => it.player_id != gone)
  prove identical(confirmed.waiting, [next] + left.waiting)
  prove left.seated().size == seats_for(left.everyone().size, limit)
}

proof fn is_listed_once(entrants: [Entrant], sign_ups: [Text], gone: Text) {
  require is_permutation(entrants.map(it => it.player_id), sign_ups)
  require sign_ups.all_distinct(id => id)

  claim entrants.count(it => it.player_id == gone) <= 1
}

proof fn tables_without(tables: [List<Entrant>], left: [List<Entrant>], gone: Text) {
  require left.size == tables.size
  require every i, table in tables { identical(left[i], table.filter(it => it.player_id != gone)) }

  spec seated = tables.flat_map(table => table)
  claim identical(left.flat_map(table => table), seated.filter(it => it.player_id != gone))
  claim every table in tables {
    table.count(it => it.player_id == gone) <= seated.count(it => it.player_id == gone)
  }

  if tables.size > 0 {
    tables_without(tables[..tables.size - 1], left[..left.size - 1], gone)
  }
}

proof fn tables_with(tables: [List<Entrant>], left: [List<Entrant>], gone: Text, next: Entrant) {
  require left.size == tables.size
  require every i, table in tables {
    identical(left[i], table.map(it => if it.player_id == gone { next } else { it }))
  }

  claim identical(
    left.flat_map(table => table),
    tables.flat_map(table => table).map(it => if it.player_id == gone { next } else { it }),
  )

  if tables.size > 0 {
    tables_with(tables[..tables.size - 1], left[..left.size - 1], gone, next)
  }
}

proof fn one_replaced(seated: [Entrant], gone: Text, next: Entrant) {
  require seated.count(it => it.player_id == gone) == 1

  claim is_permutation(
    seated.map(it => if it.player_id == gone { next } else { it }),
    seated.filter(it => it.player_id != gone) + [next],
  )
}

proof fn ids_without(entrants: [Entrant], gone: Text) {
  claim entrants.filter(it => it.player_id != gone).map(it => it.player_id)
    == entrants.map(it => it.player_id).filter(id => id != gone)
}
