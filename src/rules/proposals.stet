// What may be proposed, and when a proposal may be confirmed.
part of state

fn proposal_rules(before: State, after: State, edit tx: saved_state.Tx) {
  follow_queue = after.proposals.all_changes(before.proposals, (_, _, saved) => {
    draft = opened(saved) else return true
    draft.seating.follows_queue(draft.basis.entrants)
  })

  kept_queue = tx.keeps_rule("a proposal seats the front of the queue", follow_queue)
  proved require kept_queue

  // Each version is a new id, and a proof isn't told that those sort after the earlier ones.
  has_new_version = after.proposals.all_changes(before.proposals, (_, was, saved) => {
    (some(earlier), some(later)) = (opened(was), opened(saved)) else return true
    later.version > earlier.version
  })

  tx.guard_rule("a proposal that changes gets a later version", has_new_version)

  only_up_to_date = after.evenings.all_changes(before.evenings, (id, was, saved) => {
    before.is_seated_as_proposed(id, was, saved)
  })

  kept_up_to_date =
    tx.keeps_rule("a seating is only confirmed from a proposal that's up to date", only_up_to_date)
  proved require kept_up_to_date
}

fn opened(stored: Private<Proposal>?) -> read Proposal? {
  from stored

  (try stored).read(private_rows.read_as(secretaries))
}

// Whether an evening that has just been seated has the seating of a proposal that nothing has
// overtaken. `self` is the State before the change.
fn State.is_seated_as_proposed(self, id: Str, before: Evening?, after: Evening?) -> Bool {
  // So a seating that's confirmed lists what its players really owe, and how often they've waited.
  claim if result
      and before?.seating() is none
      and after is some(saved)
      and saved.stage is :seated(confirmed) {
    every it in confirmed.everyone() { @bears_out(saved, it) }
  }

  saved = after else return true
  confirmed = saved.seating() else return true
  was = before else return false
  if was.stage is :seated(_) { return true }  // is_seating_kept covers this.

  draft = opened(@proposals.get(id)) else return false
  draft.seating == confirmed
    and draft.basis.revision == saved.revision
    and draft.basis.player_ids() == saved.sign_ups
    and draft.basis == @basis_for(was)
    and saved.season_id == was.season_id
    and saved.starts == was.starts
}
