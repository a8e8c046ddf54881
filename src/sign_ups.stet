// Signing up and withdrawing. A member does it for themselves, and a secretary for anyone.
import calls
import server/backend { Now, Tx, User }
import ./access
import ./evenings
import ./league/evening { Evening, Vacancy }
import ./letters
import ./players
import ./sheets
import ./state { State }

// Doing either twice does no harm, so a screen that's out of date needn't be refused.
export mutation add(user: User, edit db: State, edit tx: Tx, evening_id: Text, player_id: Text) {
  viewer = access.viewer(db, user)
  saved = evenings.saved_evening(db, evening_id)
  access.check_sign_up(viewer, saved, player_id, :add, tx.now)
  player = players.saved_player(db, player_id)
  if not player.is_active {
    fail calls.invalid("{player.name} has retired from the league.")
  }

  db.evenings.put(evening_id, saved.with_sign_up(player_id))
}

export mutation withdraw(
  user: User,
  edit db: State,
  edit tx: Tx,
  evening_id: Text,
  player_id: Text,
) {
  viewer = access.viewer(db, user)
  saved = evenings.saved_evening(db, evening_id)
  access.check_sign_up(viewer, saved, player_id, :withdraw, tx.now)
  if saved.sign_ups.has(player_id) { take_off(edit db, edit tx, evening_id, saved, player_id) }
}

// A Vacancy, with the stand-in's name in place of their id.
pub type ShownVacancy = no_chair | taken_by(name: Text) | table_plays_on | seating_lapses

// The page asks this before it withdraws anyone. It's refused whenever the withdrawal would be.
export query vacancy(
  user: User,
  db: State,
  now: Now,
  evening_id: Text,
  player_id: Text,
) -> ShownVacancy {
  viewer = access.viewer(db, user)
  saved = evenings.saved_evening(db, evening_id)
  access.check_sign_up(viewer, saved, player_id, :withdraw, now)
  forecast = saved.vacancy(player_id)
  check_sheets_allow(db, evening_id, forecast)
  match forecast {
    :no_chair => :no_chair
    :taken_by(stand_in_id) => :taken_by(players.player_name(db, stand_in_id))
    :table_plays_on => :table_plays_on
    :seating_lapses => :seating_lapses
  }
}

fn check_sheets_allow(db: State, evening_id: Text, outcome: Vacancy) {
  if outcome is not :no_chair { sheets.check_none(db, evening_id) }
}

// Takes a player off every evening that hasn't begun. Each invariant carries one of the store's
// rules through the loop.
pub fn withdraw_from_all(edit db: State, edit tx: Tx, player_id: Str) {
  ids = db.evenings.all().keys()
  for done, id in ids {
    // A player who retires is off every evening that hasn't begun. The loop will reach them all,
    invariant every key: Text { db.evenings.row(key) is none or ids.has(key) }

    // and has taken them off those that it has passed.
    invariant every i in 0..done {
      db.evenings.row(ids[i]) is some(it)
        and (tx.now >= it.starts or not it.sign_ups.has(player_id))
    }

    // Nobody is signed up twice.
    invariant every key: Text {
      if (old db).evenings.row(key) is some(was) and db.evenings.row(key) is some(it) {
        if was.sign_ups.all_distinct(x => x) { it.sign_ups.all_distinct(x => x) }
      }
    }

    // A seating is a fair one, of just those who have signed up.
    invariant every key: Text {
      if (old db).evenings.row(key) is some(was) and db.evenings.row(key) is some(it) {
        if was.has_fitting_seating() { it.has_fitting_seating() }
      }
    }

    // No change makes two evenings start together. The rule about sheets also needs its last line,
    // which says that no evening is changed twice.
    invariant every key: Text {
      if (old db).evenings.row(key) is some(was) and db.evenings.row(key) is some(it) {
        it.has_details_of(was)
          and (it.stage is :canceled) == (was.stage is :canceled)
          and (it == was or not it.sign_ups.has(player_id))
      }
    }

    // A table that has a sheet keeps its players, its no-shows and its start.
    invariant every key: Text {
      (old db).scored_tables(key).all(number => {
        state.is_table_kept((old db).evenings.row(key), db.evenings.row(key), number)
      })
    }

    saved = evenings.saved_evening(db, id)
    if tx.now < saved.starts and saved.sign_ups.has(player_id) {
      take_off(edit db, edit tx, id, saved, player_id)
    }
  }
}

// Every withdrawal comes through here, so that no seat is lost or given unannounced.
fn take_off(edit db: State, edit tx: Tx, evening_id: Str, saved: Evening, player_id: Text) {
  proved require saved.sign_ups.has(player_id)

  claim if succeeds and saved.stage is :seated(_) and db.evenings.row(evening_id)?.stage == :open {
    letters.tell_secretaries_of_lapse(_, evening_id) called
      and letters.tell_unseated(_, _, evening_id, _, _) called
  }

  // While the seating stands, whoever takes the chair is told, and nobody is told that it's gone.
  claim if succeeds and db.evenings.row(evening_id)?.stage is some(:seated(_)) {
    letters.tell_secretaries_of_lapse never called
      and letters.tell_unseated never called
      and if saved.seating()?.stand_in_for(player_id) is some(next) {
        letters.tell_stand_in(_, _, evening_id, next.player_id, _) called
      } else {
        letters.tell_stand_in never called
      }
  }

  claim if succeeds {
    letters.tell_taken_off(_, _, evening_id, player_id, _) called
  }

  left = saved.without_sign_up(player_id)
  proof state.marks_fit_after_withdrawal(saved, left, player_id)

  // A seating only lapses unforeseen if an earlier release saved its waiting list out of order.
  has_lapsed = saved.stage is :seated(_) and left.stage is :open
  outcome: Vacancy = if has_lapsed { :seating_lapses } else { saved.vacancy(player_id) }
  prove if outcome is :no_chair { left.seating()?.tables == saved.seating()?.tables }
  check_sheets_allow(db, evening_id, outcome)
  match outcome {
    :no_chair | :table_plays_on => {}
    :taken_by(stand_in_id) => letters.tell_stand_in(db, edit tx, evening_id, stand_in_id, saved)
    :seating_lapses => {
      letters.tell_secretaries_of_lapse(edit tx, evening_id)
      letters.tell_unseated(db, edit tx, evening_id, saved, left)
    }
  }

  letters.tell_taken_off(db, edit tx, evening_id, player_id, saved)
  db.evenings.put(evening_id, left)
}
