// How a confirmed seating and its no-shows may change.
part of state

fn seating_rules(before: State, after: State, edit tx: saved_state.Tx) {
  seatings_stand =
    after.evenings.all_changes(before.evenings, (_, was, saved) => { is_seating_kept(was, saved) })

  kept_seatings = tx.keeps_rule(
    "until a seating is taken back, it only loses those who withdraw, and passes on their chairs",
    seatings_stand,
  )
  proved require kept_seatings

  marks_are_due = after.evenings.all_changes(before.evenings, (_, was, saved) => {
    are_marks_due(was, saved, tx.now)
  })

  kept_marks = tx.keeps_rule("a no-show is marked only once they've missed a seat", marks_are_due)
  proved require kept_marks
}

fn is_seating_kept(before: Evening?, after: Evening?) -> Bool {
  (some(was), some(saved)) = (before, after) else return true
  (:seated(earlier), :seated(later)) = (was.stage, saved.stage) else return true
  gone = was.sign_ups.first_where(id => not saved.sign_ups.has(id))
  saved.season_id == was.season_id
    and if gone is some(id) { later.follows_withdrawal(earlier, id) } else { later == earlier }
}

// A mark doesn't follow an evening to another time.
fn are_marks_due(before: Evening?, after: Evening?, now: Moment) -> Bool {
  saved = after else return true
  saved.no_shows.all(id => {
    is_older = before is some(was) and was.starts == saved.starts and was.no_shows.has(id)
    is_older or (saved.starts <= now and has_seat(saved, id))
  })
}

// The mutations ask `table_of`, so a mistake there doesn't change the rules too.
fn has_seat(saved: Evening, player_id: Text) -> Bool {
  saved.stage is :seated(confirmed)
    and confirmed.tables.any(table => table.any(it => it.player_id == player_id))
}

// A withdrawal clears a mark, which `no_shows_have_seats` and `is_table_kept` have to allow.
pub proof fn marks_fit_after_withdrawal(was: Evening, left: Evening, gone: Text) {
  require if left.stage is :seated(later) and was.sign_ups.has(gone) {
    was.stage is :seated(earlier)
      and later.follows_withdrawal(earlier, gone)
      and left.has_fitting_seating()
      and not left.sign_ups.has(gone)
      and left.no_shows == was.no_shows.filter(id => id != gone)
  }

  require left.starts == was.starts and (was.sign_ups.has(gone) or left == was)

  claim if no_shows_have_seats(was) { no_shows_have_seats(left) }
  claim if left.seating()?.tables == was.seating()?.tables {
    every number: Int { is_table_kept(was, left, number) }
  }

  if not was.sign_ups.has(gone) { return }
  (:seated(earlier), :seated(later)) = (was.stage, left.stage) else return
  seating.lists_the_sign_ups(later, left.sign_ups, left.notice.table_limit)
  prove not has_seat(left, gone)
  prove every i, table in earlier.tables {
    every it in table { it.player_id == gone or later.tables[i].has(it) }
  }

  prove every id in left.no_shows { was.no_shows.has(id) and id != gone }
  prove every id in left.no_shows {
    if has_seat(was, id) { has_seat(left, id) }
  }
}
