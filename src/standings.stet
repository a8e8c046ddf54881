// How far each player has got with a season's required evenings.
import fields
import server/backend { Now, User }
import ./access
import ./league/standing
import ./rankings
import ./rankings { RankingRow }
import ./seasons
import ./state { State }

pub type Standing = standing.Standing

// `times_met` is how often they share a table with the viewer.
pub data StandingRow {
  key player_id: Text,
  name: Text,
  is_viewer: Bool,
  is_retired: Bool,
  standing: Standing,
  times_met: Int,
}

pub StandingRow is fields.Fields

// Lists players by name. One who has retired is only listed if they took part in the season.
export query of_season(user: User, db: State, now: Now, season_id: Text) -> List<StandingRow> {
  viewer = access.viewer(db, user)
  required = seasons.saved_season(db, season_id).required_evenings
  evenings = db.evenings_in(season_id)
  meetings = standing.meetings_at(evenings)
  rows = db.players.all_by(it => it.name).map(row => {
    (player_id, player) = (row.key(), row.value())
    StandingRow {
      player_id,
      name: player.name,
      is_viewer: viewer.player_id == player_id,
      is_retired: not player.is_active,
      standing: standing.standing_of(player_id, evenings, required, now),
      times_met: meetings.between(viewer.player_id else "", player_id),
    }
  })

  rows.filter(row => not row.is_retired or evenings.any(it => it.sign_ups.has(row.player_id)))
}

// `evenings_open` counts the evenings that they could still get a seat at. `ranked` is none until
// they have a result.
pub data MySeason {
  name: Text,
  required: Int,
  standing: Standing,
  evenings_open: Int,
  ranked: RankingRow?,
}

// Gives the viewer's standing in the current season, or none if they aren't a player.
export query mine(user: User, db: State, now: Now) -> MySeason? {
  viewer = access.viewer(db, user)
  (player_id, current) = (try viewer.player_id, try seasons.current(db, viewer, now))
  evenings = db.evenings_in(current.id)
  required = current.details.required_evenings
  MySeason {
    name: current.details.name,
    required,
    standing: standing.standing_of(player_id, evenings, required, now),
    evenings_open: evenings.count(it => it.stage is :open and it.timing(now) is :coming),
    ranked: rankings.rows_for(db, viewer, current.id).first_where(it => it.is_viewer),
  }
}
