// These tests break each rule in `State.rules` on purpose. The mutations never do, so nothing else
// would notice if a rule were weakened or removed.

import ./seasons { running, spring }

// Ann and Bo are players whose accounts have their names.
fn sample() -> State {
  var league = State {}
  for name in ["ann", "bo"] {
    league.players.insert(name, Player { name, account_id: name })
  }

  league.seasons.insert("spring", spring().to_season())
  league
}

// Returns whether the rules let this account make this edit. The account "sec" is a secretary's.
fn is_allowed(user_id: Str, make_edit: fn(edit State)) -> Bool {
  before = sample()
  role = if user_id == "sec" { Role.secretary } else { Role.member }
  var after = copy before, tx = saved_state.fake_tx(user_id, Moment.epoch(), role.rank())
  make_edit(edit after)
  saved_state.run_rules(before, after, edit tx)
  tx.broken_rule is none
}

test "only a secretary sets someone else's name" {
  expect is_allowed(each("ann", "sec"), league => league.names.put("ann", "Ann"))
  expect not is_allowed("bo", league => league.names.put("ann", "Ann"))
}

test "only a secretary changes the roster" {
  cy = Player { name: "Cy", account_id: "cy" }
  expect is_allowed("sec", league => league.players.put("cy", cy))
  expect not is_allowed(each("ann", "cy"), league => league.players.put("cy", cy))
  expect not is_allowed("ann", league => league.players.remove("bo"))
}

test "only a secretary changes a season" {
  expect is_allowed("sec", league => league.seasons.put("spring", spring(9).to_season()))
  expect not is_allowed("ann", league => league.seasons.put("spring", spring(9).to_season()))
}

test "no two seasons share a day" {
  summer = running("Summer", "2027-06-30", "2027-09-01").to_season()
  expect not is_allowed("sec", league => league.seasons.put("summer", summer))
}
