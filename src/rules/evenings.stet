// When an evening may start, and what may become of it.
part of state

fn evening_rules(before: State, after: State, edit tx: saved_state.Tx) {
  // This isn't an invariant, since an earlier release may have saved such a pair.
  start_apart = after.evenings.all_changes(before.evenings, (id, was, saved) => {
    starts = start_if_on(saved) else return true
    start_if_on(was) == starts or not after.is_start_taken(id, starts)
  })

  kept_starts_apart =
    tx.keeps_rule("no change makes two evenings that aren't canceled start together", start_apart)
  proved require kept_starts_apart

  canceled_first = after.evenings.all_changes(before.evenings, (_, was, saved) => {
    saved is not none or was?.stage == :canceled
  })

  kept_until_canceled = tx.keeps_rule("an evening is canceled before it's deleted", canceled_first)
  proved require kept_until_canceled

  past_is_fixed = after.evenings.all_changes(before.evenings, (_, was, saved) => {
    is_record_kept(was, saved, tx.now)
  })

  kept_past = tx.keeps_rule("only the no-shows change once a seated evening is over", past_is_fixed)
  proved require kept_past
}

fn start_if_on(evening: Evening?) -> Moment? {
  saved = try evening
  if saved.stage is :canceled { none } else { saved.starts }
}

fn is_record_kept(before: Evening?, after: Evening?, now: Moment) -> Bool {
  was = before else return true
  not was.is_final(now)
    or (after is some(saved) and saved == Evening { ..was, no_shows: saved.no_shows })
}
