// Proves that a newcomer is told nothing of the league. Nothing calls this.
import calls { CallError, Seen }
import server/backend { Now, Tx, User }
import ../share/scoring { Entry }
import ./access
import ./rankings
import ./schedule
import ./seasons
import ./sheets
import ./sheets { TableState }
import ./sign_ups
import ./standings
import ./state { State }

// Every export about the league that doesn't take `Staff`. Add a case for each new one.
pub type Request =
  | coming_evenings
  | next_evening
  | past_evenings(season_id: Text)
  | one_evening(id: Text)
  | season_choice(id: Text?)
  | all_standings(season_id: Text)
  | own_standing
  | ranking(season_id: Text)
  | results(season_id: Text, player_id: Text)
  | sign_up(evening_id: Text, player_id: Text)
  | withdraw(evening_id: Text, player_id: Text)
  | vacancy(evening_id: Text, player_id: Text)
  | all_sheets(evening_id: Text)
  | save_sheet(evening_id: Text, number: Int, seen: Seen<TableState>, entries: List<Entry>)

fn send(user: User, edit db: State, edit tx: Tx, now: Now, request: Request) {
  match request {
    :coming_evenings => _ = schedule.coming(user, db, now)
    :next_evening => _ = schedule.next(user, db, now)
    :past_evenings(season_id) => _ = schedule.past(user, db, now, season_id)
    :one_evening(id) => _ = schedule.one(user, db, now, id)
    :season_choice(id) => _ = seasons.choose(user, db, now, id)
    :all_standings(season_id) => _ = standings.of_season(user, db, now, season_id)
    :own_standing => _ = standings.mine(user, db, now)
    :ranking(season_id) => _ = rankings.of_season(user, db, season_id)
    :results(season_id, player_id) => _ = rankings.results(user, db, season_id, player_id)
    :sign_up(evening_id, player_id) => sign_ups.add(user, edit db, edit tx, evening_id, player_id)
    :withdraw(evening_id, player_id) =>
      sign_ups.withdraw(user, edit db, edit tx, evening_id, player_id)
    :vacancy(evening_id, player_id) => _ = sign_ups.vacancy(user, db, now, evening_id, player_id)
    :all_sheets(evening_id) => _ = sheets.of_evening(user, db, now, evening_id)
    :save_sheet(evening_id, number, seen, entries) =>
      sheets.save(user, edit db, edit tx, evening_id, number, seen, entries)
  }
}

// Whatever is saved and whatever they ask, they get one fixed refusal.
pub fn newcomer_learns_nothing(
  user: User,
  edit db: State,
  edit tx: Tx,
  now: Now,
  request: Request,
) -> ProofOnly<Bool> fails nothing {
  claim result

  // This doesn't ask access.stet, or a mistake there would change the rule along with the code.
  is_on_roster = db.players.all().values().any(player => player.account_id == user.id)
  if user.role > 0 or is_on_roster { return proof_only(true) }

  send(user, edit db, edit tx, now, request) catch refusal {
    return proof_only(refusal is CallError(sent) and identical(sent, access.not_let_in()))
  }

  proof_only(false)
}
