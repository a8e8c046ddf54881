// Posting, changing and canceling evenings, which the secretary does.
import calls { Edit, Seen }
import zone { LocalTime }
import server/backend { Staff, Tx }
import ./league/evening
import ./league/evening { Evening }
import ./league/season { Season }
import ./letters
import ./players
import ./seasons
import ./sheets
import ./state { State }

pub type Notice = evening.Notice

export mutation post(_: Staff, edit db: State, edit tx: Tx, notice: Notice) -> Text {
  (season_id, in_season) = season_for(db, notice)
  starts = start_of(notice, in_season)
  check_is_ahead(starts, tx.now)
  id = tx.new_id()
  check_is_free(db, id, starts)
  db.evenings.insert(id, Evening { season_id, notice, starts })
  id
}

export mutation update(
  _: Staff,
  edit db: State,
  edit tx: Tx,
  id: Text,
  change: Edit<Notice>,
) -> Notice {
  saved = changeable(db, id, tx.now)
  notice = change.over(saved.notice)
  (season_id, in_season) = season_for(db, notice)
  starts = start_of(notice, in_season)
  if starts != saved.starts {
    sheets.check_none(db, id)
    check_is_ahead(starts, tx.now)
    check_is_free(db, id, starts)
    check_none_retired(db, saved)
  }

  // Nobody has missed an evening that's been put off.
  no_shows = if starts == saved.starts { saved.no_shows } else { [] }
  edited = Evening { ..saved, season_id, notice, starts, no_shows }
  if saved.stage is :seated(_)
      and (season_id != saved.season_id or not edited.has_fitting_seating()) {
    fail calls.invalid("That would change who sits, so reopen the sign-ups first.")
  }

  db.evenings.put(id, edited)
  has_moved = starts != saved.starts or notice.venue != saved.notice.venue
  if has_moved and saved.stage is not :canceled { letters.tell_of_move(db, edit tx, id, saved) }
  notice
}

export mutation cancel(_: Staff, edit db: State, edit tx: Tx, id: Text, seen: Seen<Notice>) {
  saved = changeable(db, id, tx.now)
  seen.check_unchanged(saved.notice)
  if saved.stage is :canceled { return }
  sheets.check_none(db, id)
  db.evenings.put(id, Evening { ..saved.reopened(), stage: :canceled })
  db.remove_proposal(id)
  letters.tell_players(db, edit tx, id, saved)
}

export mutation restore(_: Staff, edit db: State, edit tx: Tx, id: Text) {
  saved = changeable(db, id, tx.now)
  if saved.stage is not :canceled { return }
  check_is_free(db, id, saved.starts)
  db.evenings.put(id, Evening { ..saved, stage: :open })
  letters.tell_players(db, edit tx, id, saved)
}

export mutation remove(_: Staff, edit db: State, edit tx: Tx, id: Text, seen: Seen<Notice>) {
  saved = changeable(db, id, tx.now)
  seen.check_unchanged(saved.notice)
  if saved.stage is not :canceled {
    fail calls.invalid("Only an evening that's been canceled can be deleted.")
  }

  // A letter is written from the saved evening, so none could be sent afterward.
  if saved.timing(tx.now) is not :over and letters.are_unsent(tx, id) {
    fail calls.invalid("Its players are still being mailed that it's canceled, so try again later.")
  }

  db.evenings.remove(id)
}

// An evening doesn't count for someone who had a seat and stayed away. This can be corrected at any
// time after it has begun.
export mutation set_no_show(
  _: Staff,
  edit db: State,
  edit tx: Tx,
  id: Text,
  player_id: Text,
  is_no_show: Bool,
) {
  // It changes that player's mark, and nobody else's.
  claim if succeeds {
    (old db).evenings.row(id) is some(was)
      and db.evenings.row(id) is some(marked)
      and every other: Text {
        marked.no_shows.has(other)
          == if other == player_id { is_no_show } else { was.no_shows.has(other) }
      }
  }

  saved = saved_evening(db, id)
  if saved.timing(tx.now) is :coming { fail calls.invalid("That evening hasn't begun.") }
  if not saved.has_seat(player_id) { fail calls.invalid("They didn't have a seat.") }
  if saved.no_shows.has(player_id) == is_no_show { return }
  if db.scored_tables(id).any(number => saved.seated_at(number).has(player_id)) {
    fail sheets.in_the_way()
  }

  var no_shows = saved.no_shows.filter(other => other != player_id)
  if is_no_show { no_shows.push(player_id) }
  db.evenings.put(id, Evening { ..saved, no_shows })
}

pub fn saved_evening(db: State, id: Str) -> Evening {
  db.evenings.get(id) else fail calls.not_found("That evening has been deleted.")
}

pub fn changeable(db: State, id: Str, now: Moment) -> Evening {
  saved = saved_evening(db, id)
  if saved.is_final(now) { fail calls.invalid("That evening is over.") }
  saved
}

fn season_for(db: State, notice: Notice) -> (Text, Season) {
  all = db.seasons.all().to_list()
  found = all.first_where(((_, it)) => it.includes(notice.date))
    else fail calls.invalid("No season includes that day.", field: "date")

  copy found
}

// On the night that the clocks change, a time may come twice or not at all.
fn start_of(notice: Notice, in_season: Season) -> Moment {
  local = LocalTime { date: notice.date, time: notice.time }
  match seasons.load_zone(in_season.time_zone).to_moment(local) {
    :unique(moment) | :ambiguous(moment, _) | :skipped(_, moment) => moment
  }
}

fn check_is_ahead(starts: Moment, now: Moment) {
  if starts <= now {
    fail calls.invalid("That time has already passed.", field: "date")
  }
}

fn check_is_free(db: State, id: Str, starts: Moment) {
  if db.is_start_taken(id, starts) {
    fail calls.invalid("Another evening starts then.", field: "date")
  }
}

// Retiring leaves a player on the evenings that have begun. If one of those is put off, they would
// take a seat from someone who still plays.
fn check_none_retired(db: State, saved: Evening) {
  claim if succeeds {
    every id in saved.sign_ups { db.players.row(id)?.is_active == true }
  }

  for id in saved.sign_ups {
    player = players.saved_player(db, id)
    if not player.is_active {
      fail calls.invalid("{player.name} has retired from the league, so withdraw them first.")
    }
  }
}
