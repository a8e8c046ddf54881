// Who may change a score sheet, and what a sheet holds in place.
part of state

fn sheet_rules(before: State, after: State, edit tx: saved_state.Tx) {
  only_own_sheet = after.sheets.all_changes(before.sheets, (key, was, saved) => {
    before.is_own_sheet(tx.user_id, key, was, saved, tx.now)
  })

  kept_own_sheet = tx.keeps_rule(
    "a member only hands in their own table's sheet, until it's accepted or the evening is over",
    only_own_sheet or is_by_secretary(tx),
  )
  proved require kept_own_sheet

  lines_fit = after.sheets.all_changes(before.sheets, (key, was, saved) => {
    sheet = saved else return true
    was?.lines == sheet.lines or after.fits_table(key, sheet, tx.now)
  })

  kept_lines = tx.keeps_rule(
    "a sheet has a line for each of three or more who came to its table, and no other",
    lines_fit,
  )
  proved require kept_lines

  // A sheet fits its table when it's saved (`lines_fit`), and no evening changes along with it
  // (`scores_stay_apart`). So with this rule, it always fits.
  tables_stay = after.evenings.all_changes(before.evenings, (id, was, saved) => {
    before.scored_tables(id).all(number => is_table_kept(was, saved, number))
  })

  kept_tables = tx.keeps_rule(
    "a table that has a sheet keeps its players, its no-shows and its start",
    tables_stay,
  )
  proved require kept_tables

  // What anyone owes, who sits and who waits all follow from the other tables.
  scores_stay_apart = is_unchanged(before.sheets, after.sheets)
    or (is_unchanged(before.evenings, after.evenings)
      and is_unchanged(before.proposals, after.proposals)
      and is_unchanged(before.seasons, after.seasons)
      and is_unchanged(before.players, after.players))
  kept_scores_apart = tx.keeps_rule(
    "a change to a sheet changes no evening, proposal, season or player",
    scores_stay_apart,
  )
  proved require kept_scores_apart

  sheet_has_new_version = after.sheets.all_changes(before.sheets, (_, was, saved) => {
    (some(earlier), some(later)) = (was, saved) else return true
    later.version > earlier.version
  })

  tx.guard_rule("a sheet that changes gets a later version", sheet_has_new_version)
}

// `self` is the State before the change.
fn State.is_own_sheet(
  self,
  account_id: Str,
  key: (Text, Int),
  before: Sheet?,
  after: Sheet?,
  now: Moment,
) -> Bool {
  (player_id, _) = @player_of(account_id) else return false
  its_evening = @evenings.get(key.0) else return false
  its_evening.came_to(key.1).has(player_id)
    and not its_evening.is_final(now)
    and before?.is_accepted != true
    and after?.is_accepted == false
}

// `self` is the State after the change.
fn State.fits_table(self, key: (Text, Int), sheet: Sheet, now: Moment) -> Bool {
  its_evening = @evenings.get(key.0) else return false
  lines = sheet.lines.read(private_rows.read_as(secretaries)) else return false
  its_evening.starts <= now
    and lines.size >= 3
    and lines.map(it => it.player_id) == its_evening.came_to(key.1)
}

pub fn is_table_kept(before: Evening?, after: Evening?, number: Int) -> Bool {
  // A proof starts from any rows at all, but only a seated evening is ever given a sheet.
  was = before else return true
  :seated(earlier) = was.stage else return true

  saved = after else return false
  :seated(later) = saved.stage else return false
  saved.starts == was.starts
    and later.tables == earlier.tables
    and was.seated_at(number).all(id => saved.no_shows.has(id) == was.no_shows.has(id))
}
