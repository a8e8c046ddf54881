// Signing up and withdrawing. A member does it for themselves, and a secretary for anyone.
import calls
import server/backend { Now, Tx, User }
import ./access
import ./evenings
import ./league/evening { Evening }
import ./letters
import ./players
import ./sheets
import ./state { State }

// Doing either twice does no harm, so a screen that's out of date needn't be refused.
export mutation add(user: User, edit db: State, edit tx: Tx, evening_id: Text, player_id: Text) {
  viewer = access.viewer(db, user)
  saved = evenings.saved_evening(db, evening_id)
  access.check_sign_up(viewer, saved, player_id, :add, tx.now)
  player = players.saved_player(db, player_id)
  if not player.is_active {
    fail calls.invalid("{player.name} has retired from the league.")
  }

  db.evenings.put(evening_id, saved.with_sign_up(player_id))
}

export mutation withdraw(
  user: User,
  edit db: State,
  edit tx: Tx,
  evening_id: Text,
  player_id: Text,
) {
  viewer = access.viewer(db, user)
  saved = evenings.saved_evening(db, evening_id)
  access.check_sign_up(viewer, saved, player_id, :withdraw, tx.now)
  take_off(edit db, edit tx, evening_id, saved, player_id)
}

// What a withdrawal would do to the tables.
pub type Vacancy = no_chair | taken_by(name: Text) | table_plays_on | seating_lapses

// The page asks this before it withdraws anyone. It's refused whenever the withdrawal would be.
export query vacancy(
  user: User,
  db: State,
  now: Now,
  evening_id: Text,
  player_id: Text,
) -> Vacancy {
  viewer = access.viewer(db, user)
  saved = evenings.saved_evening(db, evening_id)
  access.check_sign_up(viewer, saved, player_id, :withdraw, now)
  confirmed = saved.seating() else return :no_chair
  if not saved.has_seat(player_id) { return :no_chair }
  sheets.check_none(db, evening_id)
  if confirmed.stand_in_for(player_id) is some(stand_in) {
    return :taken_by(players.player_name(db, stand_in.player_id))
  }

  if confirmed.depends_on(player_id) { :seating_lapses } else { :table_plays_on }
}

// Takes a player off every evening that hasn't begun.
pub fn withdraw_from_all(edit db: State, edit tx: Tx, player_id: Str) {
  ids = db.evenings.all().keys()
  for done, id in ids {
    invariant every key: Text { db.evenings.row(key) is none or ids.has(key) }
    invariant every key: Text {
      if (old db).evenings.row(key) is some(was) and db.evenings.row(key) is some(it) {
        if was.sign_ups.all_distinct(x => x) { it.sign_ups.all_distinct(x => x) }
      }
    }

    invariant every key: Text {
      if (old db).evenings.row(key) is some(was) and db.evenings.row(key) is some(it) {
        if was.has_fitting_seating() { it.has_fitting_seating() }
      }
    }

    invariant every key: Text {
      if (old db).evenings.row(key) is some(was) and db.evenings.row(key) is some(it) {
        it.has_details_of(was)
          and (it.stage is :canceled) == (was.stage is :canceled)
          and (it == was or not it.sign_ups.has(player_id))
      }
    }

    invariant every key: Text {
      (old db).scored_tables(key).all(number => {
        state.is_table_kept((old db).evenings.row(key), db.evenings.row(key), number)
      })
    }

    invariant every i in 0..done {
      db.evenings.row(ids[i]) is some(it)
        and (tx.now >= it.starts or not it.sign_ups.has(player_id))
    }

    saved = evenings.saved_evening(db, id)
    if tx.now < saved.starts and saved.sign_ups.has(player_id) {
      take_off(edit db, edit tx, id, saved, player_id)
    }
  }
}

// Every withdrawal comes through here, so that no seat is lost or given unannounced.
fn take_off(edit db: State, edit tx: Tx, evening_id: Str, saved: Evening, player_id: Text) {
  claim if succeeds and saved.stage is :seated(_) and db.evenings.row(evening_id)?.stage == :open {
    letters.tell_secretaries_of_lapse(_, evening_id) called
      and letters.tell_unseated(_, _, evening_id, _, _) called
  }

  // While the seating stands, whoever takes the chair is told, and nobody is told that it's gone.
  claim if succeeds and db.evenings.row(evening_id)?.stage is some(:seated(_)) {
    letters.tell_secretaries_of_lapse never called
      and letters.tell_unseated never called
      and if saved.seating()?.stand_in_for(player_id) is some(next) {
        letters.tell_stand_in(_, _, evening_id, next.player_id, _) called
      } else {
        letters.tell_stand_in never called
      }
  }

  claim if succeeds and saved.sign_ups.has(player_id) {
    letters.tell_taken_off(_, _, evening_id, player_id, _) called
  }

  left = saved.without_sign_up(player_id)
  proof state.marks_fit_after_withdrawal(saved, left, player_id)
  if saved.stage is :seated(confirmed) and left.seating()?.tables != confirmed.tables {
    sheets.check_none(db, evening_id)
  }

  if saved.stage is :seated(_) and left.stage is :open {
    letters.tell_secretaries_of_lapse(edit tx, evening_id)
    letters.tell_unseated(db, edit tx, evening_id, saved, left)
  } else if saved.seating()?.stand_in_for(player_id) is some(stand_in) {
    letters.tell_stand_in(db, edit tx, evening_id, stand_in.player_id, saved)
  }

  if saved.sign_ups.has(player_id) {
    letters.tell_taken_off(db, edit tx, evening_id, player_id, saved)
  }

  db.evenings.put(evening_id, left)
}
