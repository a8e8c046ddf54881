// How the names and the roster may change.
part of state

fn roster_rules(before: State, after: State, edit tx: saved_state.Tx) {
  only_own_name = after.names.all_changes(before.names, (id, _, _) => id == tx.user_id)
  kept_names =
    tx.keeps_rule("only a secretary sets someone else's name", only_own_name or is_by_secretary(tx))
  proved require kept_names

  // This isn't an invariant, since an earlier release may have saved two such names.
  are_told_apart = after.players.all_new_values(
    before.players,
    it => it.name,
    name => {
      key = reading_key(name)
      after.players.all().values().count(other => reading_key(other.name) == key) == 1
    },
  )

  tx.guard_rule("a player isn't given a name that reads like another's", are_told_apart)

  // Nor does it change a sheet, since a change to a sheet changes no player (`sheet_rules`).
  links_stay_apart = after.players.all_changes(
    before.players,
    (_, was, saved) => was?.account_id == saved?.account_id,
  )
    or (is_unchanged(before.evenings, after.evenings)
      and is_unchanged(before.proposals, after.proposals))
  kept_links_apart = tx.keeps_rule(
    "unlinking an account or giving it a record changes no evening or proposal",
    links_stay_apart,
  )
  proved require kept_links_apart
}
