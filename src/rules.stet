// The rules about saved data. They run after every change, whichever mutation or job made it, and
// if one is broken, nothing is saved. `stet prove` shows that no change breaks one that's followed
// by `proved require`.
//
// This file has what's true of all the saved rows. The folder rules/ has how they may change, with
// a file for each subject. In all of them, a row is none before it's added and after it's removed.
part of state

pub State is saved_state.Stored {
  keeps_members = true
  keeps_jobs = true
  staff_role = Role.secretary.rank()  // The lowest rank for an export that takes `Staff`.

  fn rules(before: State, after: State, edit tx: saved_state.Tx) {
    // A new table won't compile until it's listed here.
    State { names: _, players: _, seasons: _, evenings: _, proposals: _, sheets: _ } = after

    // This one spans the subjects. A function passes on its helpers' `proved require` lines only if
    // it has one of its own, so one rule has to stay here.
    are_untouched = is_unchanged(before.players, after.players)
      and is_unchanged(before.seasons, after.seasons)
      and is_unchanged(before.proposals, after.proposals)
    kept_for_secretaries = tx.keeps_rule(
      "only a secretary changes the roster, a season or a proposal",
      are_untouched or is_by_secretary(tx),
    )
    proved require kept_for_secretaries

    roster_rules(before, after, edit tx)
    evening_rules(before, after, edit tx)
    sign_up_rules(before, after, edit tx)
    proposal_rules(before, after, edit tx)
    seating_rules(before, after, edit tx)
    sheet_rules(before, after, edit tx)
  }

  // A new release also tests these on the rows that it starts with, as if each had just been added.
  fn invariants(before: State, after: State, edit checks: saved_state.Checks) {
    // A proof starts from any rows at all, so these let off a row that was wrong already. The test
    // at the start rules those out.
    are_fair = after.evenings.all_changes(before.evenings, (_, was, saved) => {
      saved?.has_fitting_seating() != false or was?.has_fitting_seating() == false
    })

    kept_fair =
      checks.keeps_rule("a seating is a fair one, of just those who have signed up", are_fair)
    proved require kept_fair

    had_seats = after.evenings.all_changes(before.evenings, (_, was, saved) => {
      no_shows_have_seats(saved) or not no_shows_have_seats(was)
    })

    kept_seats = checks.keeps_rule("a seated evening's no-shows all have seats", had_seats)
    proved require kept_seats

    are_listed_once = after.evenings.all_changes(before.evenings, (_, was, saved) => {
      has_no_repeats(saved) or not has_no_repeats(was)
    })

    kept_once = checks.keeps_rule("nobody is signed up twice", are_listed_once)
    proved require kept_once

    // In a change, the rule about taking sign-ups refuses these first. This one covers a start.
    are_players = after.evenings.all_changes(before.evenings, (_, was, saved) => {
      ids = saved?.sign_ups else return true
      ids.all(id => after.players.has(id) or was?.sign_ups.has(id) == true)
    })

    kept_to_roster = checks.keeps_rule("each sign-up is a player's", are_players)
    proved require kept_to_roster

    // Sign-ups and seatings name them for good.
    none_removed = after.players.all_changes(before.players, (_, _, saved) => saved is not none)
    kept_players = checks.keeps_rule("a player is never removed", none_removed)
    proved require kept_players

    are_apart = after.seasons.all_changes(before.seasons, (id, _, saved) => {
      after.season_overlapping(id, saved else return true) is none
    })

    kept_apart = checks.keeps_rule("no two seasons share a day", are_apart)
    proved require kept_apart

    // This can be broken by saving an evening, or by changing a season that it may be in.
    are_in_season = after.evenings.all_new_values(
      before.evenings,
      it => (it.season_id, it.notice.date),
      ((season_id, date)) => after.seasons.get(season_id)?.includes(date) == true,
    )
      and after.seasons.all_changes(before.seasons, (id, was, saved) => {
        was is none or after.evenings_in(id).all(it => saved?.includes(it.notice.date) == true)
      })

    kept_in_season = checks.keeps_rule("an evening is on one of its season's days", are_in_season)
    proved require kept_in_season
  }
}

fn is_by_secretary(tx: saved_state.Tx) -> Bool { tx.role >= Role.secretary.rank() }

// Whether no row of a table was added, edited or removed.
fn is_unchanged<K: store.SavedKey, V: Copy + Owned + Equal, By: store.Indexes<K, V>>(
  before: store.Table<K, V, store.InMemory, By>,
  after: store.Table<K, V, store.InMemory, By>,
) -> Bool {
  after.all_changes(before, (_, _, _) => false)
}

fn has_no_repeats(after: Evening?) -> Bool {
  claim result == if after is some(saved) { saved.sign_ups.all_distinct(id => id) }

  saved = after else return true
  Set.of(saved.sign_ups).size == saved.sign_ups.size
}

fn no_shows_have_seats(after: Evening?) -> Bool {
  saved = after else return true
  saved.stage is not :seated(_) or saved.no_shows.all(id => has_seat(saved, id))
}
