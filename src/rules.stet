// The rules about saved data. They run after every change, whichever mutation or job made it, and
// if one is broken, nothing is saved. `stet prove` shows that no change breaks one that's followed
// by `proved require`.
part of state

pub State is saved_state.Stored {
  keeps_members = true
  keeps_jobs = true
  staff_role = Role.secretary.rank()  // The lowest rank for an export that takes `Staff`.

  fn rules(before: State, after: State, edit tx: saved_state.Tx) {
    // A new table won't compile until it's listed here.
    State { names, players, seasons, evenings, proposals, sheets } = after
    is_secretary = tx.role >= Role.secretary.rank()

    only_own_name = names.all_changes(before.names, (id, _, _) => id == tx.user_id)
    kept_names =
      tx.keeps_rule("only a secretary sets someone else's name", only_own_name or is_secretary)
    proved require kept_names

    are_untouched = players.all_changes(before.players, (_, _, _) => false)
      and seasons.all_changes(before.seasons, (_, _, _) => false)
      and proposals.all_changes(before.proposals, (_, _, _) => false)
    kept_for_secretaries = tx.keeps_rule(
      "only a secretary changes the roster, a season or a proposal",
      are_untouched or is_secretary,
    )
    proved require kept_for_secretaries

    // This isn't an invariant, since an earlier release may have saved two such names.
    are_told_apart = players.all_new_values(
      before.players,
      it => it.name,
      name => {
        key = reading_key(name)
        players.all().values().count(other => reading_key(other.name) == key) == 1
      },
    )

    tx.guard_rule("a player isn't given a name that reads like another's", are_told_apart)

    // Nor does it change a sheet, by the rule about those below.
    links_stay_apart = players.all_changes(
      before.players,
      (_, was, saved) => was?.account_id == saved?.account_id,
    )
      or (evenings.all_changes(before.evenings, (_, _, _) => false)
        and proposals.all_changes(before.proposals, (_, _, _) => false))
    kept_links_apart = tx.keeps_rule(
      "unlinking an account or giving it a record changes no evening or proposal",
      links_stay_apart,
    )
    proved require kept_links_apart

    only_own_sign_up = evenings.all_changes(before.evenings, (_, was, saved) => {
      is_own_sign_up(before.player_of(tx.user_id)?.0, was, saved, tx.now)
    })

    kept_own_sign_up = tx.keeps_rule(
      "all that a member changes of an evening is their own sign-up, before it begins",
      only_own_sign_up or is_secretary,
    )
    proved require kept_own_sign_up

    only_while_open = evenings.all_changes(before.evenings, (_, was, saved) => {
      after.may_take_sign_ups(was, saved)
    })

    kept_closed = tx.keeps_rule(
      "only an open evening takes a sign-up, and only of a player who hasn't retired",
      only_while_open,
    )
    proved require kept_closed

    are_in_turn =
      evenings.all_changes(before.evenings, (_, was, saved) => { is_order_kept(was, saved) })
    kept_turns = tx.keeps_rule("sign-ups stay in the order that they were made", are_in_turn)
    proved require kept_turns

    retired_are_off = players.all_changes(before.players, (id, was, saved) => {
      has_retired = was?.is_active == true and saved?.is_active == false
      not has_retired or not after.has_coming_evening(id, tx.now)
    })

    kept_retired_off =
      tx.keeps_rule("a player who retires is off every evening that hasn't begun", retired_are_off)
    proved require kept_retired_off

    follow_queue = proposals.all_changes(before.proposals, (_, _, saved) => {
      draft = opened(saved) else return true
      draft.seating.follows_queue(draft.basis.entrants)
    })

    kept_queue = tx.keeps_rule("a proposal seats the front of the queue", follow_queue)
    proved require kept_queue

    // Each version is a new id, and a proof isn't told that those sort after the earlier ones.
    has_new_version = proposals.all_changes(before.proposals, (_, was, saved) => {
      (some(earlier), some(later)) = (opened(was), opened(saved)) else return true
      later.version > earlier.version
    })

    tx.guard_rule("a proposal that changes gets a later version", has_new_version)

    only_up_to_date = evenings.all_changes(before.evenings, (id, was, saved) => {
      before.is_seated_as_proposed(id, was, saved)
    })

    kept_up_to_date = tx.keeps_rule(
      "a seating is only confirmed from a proposal that's up to date",
      only_up_to_date,
    )
    proved require kept_up_to_date

    // With the rule above, this means that even a change that's been undone is noticed.
    changes_are_counted =
      evenings.all_changes(before.evenings, (_, was, saved) => { is_revision_kept(was, saved) })

    kept_revisions = tx.keeps_rule("each change of the sign-ups is counted", changes_are_counted)
    proved require kept_revisions

    seatings_stand =
      evenings.all_changes(before.evenings, (_, was, saved) => { is_seating_kept(was, saved) })

    kept_seatings = tx.keeps_rule(
      "until a seating is taken back, it only loses those who withdraw, and passes on their chairs",
      seatings_stand,
    )
    proved require kept_seatings

    marks_are_due = evenings.all_changes(before.evenings, (_, was, saved) => {
      are_marks_due(was, saved, tx.now)
    })

    kept_marks = tx.keeps_rule("a no-show is marked only once they've missed a seat", marks_are_due)
    proved require kept_marks

    // This isn't an invariant, since an earlier release may have saved such a pair.
    start_apart = evenings.all_changes(before.evenings, (id, was, saved) => {
      starts = start_if_on(saved) else return true
      start_if_on(was) == starts or not after.is_start_taken(id, starts)
    })

    kept_starts_apart =
      tx.keeps_rule("no change makes two evenings that aren't canceled start together", start_apart)
    proved require kept_starts_apart

    canceled_first = evenings.all_changes(before.evenings, (_, was, saved) => {
      saved is not none or was?.stage == :canceled
    })

    kept_until_canceled =
      tx.keeps_rule("an evening is canceled before it's deleted", canceled_first)
    proved require kept_until_canceled

    past_is_fixed = evenings.all_changes(before.evenings, (_, was, saved) => {
      is_record_kept(was, saved, tx.now)
    })

    kept_past =
      tx.keeps_rule("only the no-shows change once a seated evening is over", past_is_fixed)
    proved require kept_past

    only_own_sheet = sheets.all_changes(before.sheets, (key, was, saved) => {
      before.is_own_sheet(tx.user_id, key, was, saved, tx.now)
    })

    kept_own_sheet = tx.keeps_rule(
      "a member only hands in their own table's sheet, until it's accepted or the evening is over",
      only_own_sheet or is_secretary,
    )
    proved require kept_own_sheet

    lines_fit = sheets.all_changes(before.sheets, (key, was, saved) => {
      sheet = saved else return true
      was?.lines == sheet.lines or after.fits_table(key, sheet, tx.now)
    })

    kept_lines = tx.keeps_rule(
      "a sheet has a line for each of three or more who came to its table, and no other",
      lines_fit,
    )
    proved require kept_lines

    // With the rules above and below, this means that a sheet always fits its table.
    tables_stay = evenings.all_changes(before.evenings, (id, was, saved) => {
      before.scored_tables(id).all(number => is_table_kept(was, saved, number))
    })

    kept_tables = tx.keeps_rule(
      "a table that has a sheet keeps its players, its no-shows and its start",
      tables_stay,
    )
    proved require kept_tables

    // What anyone owes, who sits and who waits all follow from the other tables.
    scores_stay_apart = sheets.all_changes(before.sheets, (_, _, _) => false)
      or (are_untouched and evenings.all_changes(before.evenings, (_, _, _) => false))
    kept_scores_apart = tx.keeps_rule(
      "a change to a sheet changes no evening, proposal, season or player",
      scores_stay_apart,
    )
    proved require kept_scores_apart

    sheet_has_new_version = sheets.all_changes(before.sheets, (_, was, saved) => {
      (some(earlier), some(later)) = (was, saved) else return true
      later.version > earlier.version
    })

    tx.guard_rule("a sheet that changes gets a later version", sheet_has_new_version)
  }

  // A new release also tests these on the rows that it starts with, as if each had just been added.
  fn invariants(before: State, after: State, edit checks: saved_state.Checks) {
    // A proof starts from any rows at all, so these let off a row that was wrong already. The test
    // at the start rules those out.
    are_fair = after.evenings.all_changes(before.evenings, (_, was, saved) => {
      saved?.has_fitting_seating() != false or was?.has_fitting_seating() == false
    })

    kept_fair =
      checks.keeps_rule("a seating is a fair one, of just those who have signed up", are_fair)
    proved require kept_fair

    had_seats = after.evenings.all_changes(before.evenings, (_, was, saved) => {
      no_shows_have_seats(saved) or not no_shows_have_seats(was)
    })

    kept_seats = checks.keeps_rule("a seated evening's no-shows all have seats", had_seats)
    proved require kept_seats

    are_listed_once = after.evenings.all_changes(before.evenings, (_, was, saved) => {
      has_no_repeats(saved) or not has_no_repeats(was)
    })

    kept_once = checks.keeps_rule("nobody is signed up twice", are_listed_once)
    proved require kept_once

    // In a change, the rule about taking sign-ups refuses these first. This one covers a start.
    are_players = after.evenings.all_changes(before.evenings, (_, was, saved) => {
      ids = saved?.sign_ups else return true
      ids.all(id => after.players.has(id) or was?.sign_ups.has(id) == true)
    })

    kept_to_roster = checks.keeps_rule("each sign-up is a player's", are_players)
    proved require kept_to_roster

    // Sign-ups and seatings name them for good.
    none_removed = after.players.all_changes(before.players, (_, _, saved) => saved is not none)
    kept_players = checks.keeps_rule("a player is never removed", none_removed)
    proved require kept_players

    are_apart = after.seasons.all_changes(before.seasons, (id, _, saved) => {
      after.season_overlapping(id, saved else return true) is none
    })

    kept_apart = checks.keeps_rule("no two seasons share a day", are_apart)
    proved require kept_apart

    // This can be broken by saving an evening, or by changing a season that it may be in.
    are_in_season = after.evenings.all_new_values(
      before.evenings,
      it => (it.season_id, it.notice.date),
      ((season_id, date)) => after.seasons.get(season_id)?.includes(date) == true,
    )
      and after.seasons.all_changes(before.seasons, (id, was, saved) => {
        was is none or after.evenings_in(id).all(it => saved?.includes(it.notice.date) == true)
      })

    kept_in_season = checks.keeps_rule("an evening is on one of its season's days", are_in_season)
    proved require kept_in_season
  }
}

fn opened(stored: Private<Proposal>?) -> read Proposal? {
  from stored

  (try stored).read(private_rows.read_as(secretaries))
}

// In each of these, an evening is none before it's posted and after it's deleted.

fn has_no_repeats(after: Evening?) -> Bool {
  claim result == if after is some(saved) { saved.sign_ups.all_distinct(id => id) }

  saved = after else return true
  Set.of(saved.sign_ups).size == saved.sign_ups.size
}

fn start_if_on(evening: Evening?) -> Moment? {
  saved = try evening
  if saved.stage is :canceled { none } else { saved.starts }
}

fn is_revision_kept(before: Evening?, after: Evening?) -> Bool {
  (some(was), some(saved)) = (before, after) else return true
  saved.revision > was.revision
    or (saved.revision == was.revision and saved.sign_ups == was.sign_ups)
}

// That order breaks the queue's last tie. Those who stay keep it, and anyone new comes after them.
fn is_order_kept(before: Evening?, after: Evening?) -> Bool {
  (some(was), some(saved)) = (before, after) else return true
  (earlier, later) = (was.sign_ups, saved.sign_ups)
  later == earlier
    or (later.size > earlier.size and later[..earlier.size] == earlier)
    or later == earlier.filter(id => later.has(id))
}

fn is_own_sign_up(player_id: Text?, before: Evening?, after: Evening?, now: Moment) -> Bool {
  (some(id), some(was), some(saved)) = (player_id, before, after) else return false
  now < was.starts and (saved == was.with_sign_up(id) or saved == was.without_sign_up(id))
}

// Moving an evening counts as signing its players up for the new time. `self` is the State after
// the change.
fn State.may_take_sign_ups(self, before: Evening?, after: Evening?) -> Bool {
  saved = after else return true
  was = before else return saved.sign_ups.is_empty()
  saved.sign_ups.all(id => {
    is_active = @players.get(id)?.is_active == true
    if was.sign_ups.has(id) {
      is_active or saved.starts == was.starts
    } else {
      is_active and was.stage is :open
    }
  })
}

fn State.has_coming_evening(self, player_id: Text, now: Moment) -> Bool {
  claim result == any id: Text {
    @evenings.row(id) is some(it) and now < it.starts and it.sign_ups.has(player_id)
  }

  @evenings.all().to_list().any(((_, it)) => now < it.starts and it.sign_ups.has(player_id))
}

fn is_seating_kept(before: Evening?, after: Evening?) -> Bool {
  (some(was), some(saved)) = (before, after) else return true
  (:seated(earlier), :seated(later)) = (was.stage, saved.stage) else return true
  gone = was.sign_ups.first_where(id => not saved.sign_ups.has(id))
  saved.season_id == was.season_id
    and if gone is some(id) { later.follows_withdrawal(earlier, id) } else { later == earlier }
}

// A mark doesn't follow an evening to another time.
fn are_marks_due(before: Evening?, after: Evening?, now: Moment) -> Bool {
  saved = after else return true
  saved.no_shows.all(id => {
    is_older = before is some(was) and was.starts == saved.starts and was.no_shows.has(id)
    is_older or (saved.starts <= now and has_seat(saved, id))
  })
}

fn no_shows_have_seats(after: Evening?) -> Bool {
  saved = after else return true
  saved.stage is not :seated(_) or saved.no_shows.all(id => has_seat(saved, id))
}

// The mutations ask `table_of`, so a mistake there doesn't change the rules too.
fn has_seat(saved: Evening, player_id: Text) -> Bool {
  saved.stage is :seated(confirmed)
    and confirmed.tables.any(table => table.any(it => it.player_id == player_id))
}

fn is_record_kept(before: Evening?, after: Evening?, now: Moment) -> Bool {
  was = before else return true
  not was.is_final(now)
    or (after is some(saved) and saved == Evening { ..was, no_shows: saved.no_shows })
}

// Whether an evening that has just been seated has the seating of a proposal that nothing has
// overtaken. `self` is the State before the change.
fn State.is_seated_as_proposed(self, id: Str, before: Evening?, after: Evening?) -> Bool {
  // So a seating that's confirmed lists what its players really owe, and how often they've waited.
  claim if result
      and before?.seating() is none
      and after is some(saved)
      and saved.stage is :seated(confirmed) {
    every it in confirmed.everyone() { @bears_out(saved, it) }
  }

  saved = after else return true
  confirmed = saved.seating() else return true
  was = before else return false
  if was.stage is :seated(_) { return true }  // is_seating_kept covers this.

  draft = opened(@proposals.get(id)) else return false
  draft.seating == confirmed
    and draft.basis.revision == saved.revision
    and draft.basis.player_ids() == saved.sign_ups
    and draft.basis == @basis_for(was)
    and saved.season_id == was.season_id
    and saved.starts == was.starts
}

// `self` is the State before the change.
fn State.is_own_sheet(
  self,
  account_id: Str,
  key: (Text, Int),
  before: Sheet?,
  after: Sheet?,
  now: Moment,
) -> Bool {
  (player_id, _) = @player_of(account_id) else return false
  its_evening = @evenings.get(key.0) else return false
  its_evening.came_to(key.1).has(player_id)
    and not its_evening.is_final(now)
    and before?.is_accepted != true
    and after?.is_accepted == false
}

// `self` is the State after the change.
fn State.fits_table(self, key: (Text, Int), sheet: Sheet, now: Moment) -> Bool {
  its_evening = @evenings.get(key.0) else return false
  lines = sheet.lines.read(private_rows.read_as(secretaries)) else return false
  its_evening.starts <= now
    and lines.size >= 3
    and lines.map(it => it.player_id) == its_evening.came_to(key.1)
}

pub fn is_table_kept(before: Evening?, after: Evening?, number: Int) -> Bool {
  // A proof starts from any rows at all, but only a seated evening is ever given a sheet.
  was = before else return true
  :seated(earlier) = was.stage else return true

  saved = after else return false
  :seated(later) = saved.stage else return false
  saved.starts == was.starts
    and later.tables == earlier.tables
    and was.seated_at(number).all(id => saved.no_shows.has(id) == was.no_shows.has(id))
}

// A withdrawal clears a mark, which two of the rules have to allow.
pub proof fn marks_fit_after_withdrawal(was: Evening, left: Evening, gone: Text) {
  require if left.stage is :seated(later) and was.sign_ups.has(gone) {
    was.stage is :seated(earlier)
      and later.follows_withdrawal(earlier, gone)
      and left.has_fitting_seating()
      and not left.sign_ups.has(gone)
      and left.no_shows == was.no_shows.filter(id => id != gone)
  }

  require left.starts == was.starts and (was.sign_ups.has(gone) or left == was)

  claim if no_shows_have_seats(was) { no_shows_have_seats(left) }
  claim if left.seating()?.tables == was.seating()?.tables {
    every number: Int { is_table_kept(was, left, number) }
  }

  if not was.sign_ups.has(gone) { return }
  (:seated(earlier), :seated(later)) = (was.stage, left.stage) else return
  seating.lists_the_sign_ups(later, left.sign_ups, left.notice.table_limit)
  prove not has_seat(left, gone)
  prove every i, table in earlier.tables {
    every it in table { it.player_id == gone or later.tables[i].has(it) }
  }

  prove every id in left.no_shows { was.no_shows.has(id) and id != gone }
  prove every id in left.no_shows {
    if has_seat(was, id) { has_seat(left, id) }
  }
}
