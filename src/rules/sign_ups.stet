// How an evening's sign-ups may change.
part of state

fn sign_up_rules(before: State, after: State, edit tx: saved_state.Tx) {
  only_own_sign_up = after.evenings.all_changes(before.evenings, (_, was, saved) => {
    is_own_sign_up(before.player_of(tx.user_id)?.0, was, saved, tx.now)
  })

  kept_own_sign_up = tx.keeps_rule(
    "all that a member changes of an evening is their own sign-up, before it begins",
    only_own_sign_up or is_by_secretary(tx),
  )
  proved require kept_own_sign_up

  only_while_open = after.evenings.all_changes(before.evenings, (_, was, saved) => {
    after.may_take_sign_ups(was, saved)
  })

  kept_closed = tx.keeps_rule(
    "only an open evening takes a sign-up, and only of a player who hasn't retired",
    only_while_open,
  )
  proved require kept_closed

  are_in_turn =
    after.evenings.all_changes(before.evenings, (_, was, saved) => { is_order_kept(was, saved) })
  kept_turns = tx.keeps_rule("sign-ups stay in the order that they were made", are_in_turn)
  proved require kept_turns

  retired_are_off = after.players.all_changes(before.players, (id, was, saved) => {
    has_retired = was?.is_active == true and saved?.is_active == false
    not has_retired or not after.has_coming_evening(id, tx.now)
  })

  kept_retired_off =
    tx.keeps_rule("a player who retires is off every evening that hasn't begun", retired_are_off)
  proved require kept_retired_off

  // A proposal keeps this count, so even a change that's been undone puts it out of date.
  changes_are_counted =
    after.evenings.all_changes(before.evenings, (_, was, saved) => { is_revision_kept(was, saved) })

  kept_revisions = tx.keeps_rule("each change of the sign-ups is counted", changes_are_counted)
  proved require kept_revisions
}

fn is_own_sign_up(player_id: Text?, before: Evening?, after: Evening?, now: Moment) -> Bool {
  (some(id), some(was), some(saved)) = (player_id, before, after) else return false
  now < was.starts and (saved == was.with_sign_up(id) or saved == was.without_sign_up(id))
}

// Moving an evening counts as signing its players up for the new time. `self` is the State after
// the change.
fn State.may_take_sign_ups(self, before: Evening?, after: Evening?) -> Bool {
  saved = after else return true
  was = before else return saved.sign_ups.is_empty()
  saved.sign_ups.all(id => {
    is_active = @players.get(id)?.is_active == true
    if was.sign_ups.has(id) {
      is_active or saved.starts == was.starts
    } else {
      is_active and was.stage is :open
    }
  })
}

// That order breaks the queue's last tie. Those who stay keep it, and anyone new comes after them.
fn is_order_kept(before: Evening?, after: Evening?) -> Bool {
  (some(was), some(saved)) = (before, after) else return true
  (earlier, later) = (was.sign_ups, saved.sign_ups)
  later == earlier
    or (later.size > earlier.size and later[..earlier.size] == earlier)
    or later == earlier.filter(id => later.has(id))
}

fn State.has_coming_evening(self, player_id: Text, now: Moment) -> Bool {
  claim result == any id: Text {
    @evenings.row(id) is some(it) and now < it.starts and it.sign_ups.has(player_id)
  }

  @evenings.all().to_list().any(((_, it)) => now < it.starts and it.sign_ups.has(player_id))
}

fn is_revision_kept(before: Evening?, after: Evening?) -> Bool {
  (some(was), some(saved)) = (before, after) else return true
  saved.revision > was.revision
    or (saved.revision == was.revision and saved.sign_ups == was.sign_ups)
}
