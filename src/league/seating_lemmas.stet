// Facts about seatings that other proofs use. None of this runs.
part of seating

// A seating that fits has a seat or a place in line for just those who have signed up.
pub proof fn lists_the_sign_ups(shown: Seating, sign_ups: [Text], limit: Size) {
  require shown.fits(sign_ups, limit)

  claim every it in shown.seated() { sign_ups.has(it.player_id) }
  claim every it in shown.waiting { sign_ups.has(it.player_id) }
}

// What becomes of a seating when `gone` withdraws.
pub proof fn after_withdrawal(confirmed: Seating, sign_ups: [Text], limit: Size, gone: Text) {
  spec rest = confirmed.without(gone)
  spec staying = sign_ups.filter(id => id != gone)
  claim if confirmed.fits(sign_ups, limit) {
    rest.fits(staying, limit) == not confirmed.seated().any(it => it.player_id == gone)
  }

  claim if rest.fits(staying, limit) {
    rest.waiting == confirmed.waiting.filter(it => staying.has(it.player_id))
  }

  if rest.fits(staying, limit) {
    lists_the_sign_ups(rest, staying, limit)
    filter_same(confirmed.waiting, it => it.player_id != gone, it => staying.has(it.player_id))
  }

  if confirmed.fits(sign_ups, limit) and not confirmed.seated().any(it => it.player_id == gone) {
    stays_fair_without(confirmed, sign_ups, limit, gone)
  }
}

proof fn stays_fair_without(confirmed: Seating, sign_ups: [Text], limit: Size, gone: Text) {
  require confirmed.fits(sign_ups, limit)
  require not confirmed.seated().any(it => it.player_id == gone)

  claim confirmed.without(gone).fits(sign_ups.filter(id => id != gone), limit)

  left = confirmed.without(gone)
  prove identical(left.seated(), confirmed.seated())
  filter_all(confirmed.seated(), it => it.player_id != gone)
  filter_join(confirmed.seated(), confirmed.waiting, it => it.player_id != gone)
  prove identical(left.everyone(), confirmed.everyone().filter(it => it.player_id != gone))
  ids_without(confirmed.everyone(), gone)
  permutation_filter(confirmed.everyone().map(it => it.player_id), sign_ups, id => id != gone)
  prove left.seated().size <= left.everyone().size <= confirmed.everyone().size
  prove left.seated().size == seats_for(left.everyone().size, limit)
  prove left.is_fair(limit)
}

proof fn ids_without(entrants: [Entrant], gone: Text) {
  claim entrants.filter(it => it.player_id != gone).map(it => it.player_id)
    == entrants.map(it => it.player_id).filter(id => id != gone)
}
