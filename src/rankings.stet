// A season's ranking. None of it is saved, so it always follows from the sheets as they now stand.
import fields
import time
import server/backend { User }
import ../share/scoring
import ./access
import ./access { Viewer }
import ./league/ranking
import ./league/ranking { Contender, Score }
import ./players
import ./seasons
import ./state { State }

pub data RankingRow {
  key player_id: Text,
  place: Int,
  name: Text,
  is_viewer: Bool,
  is_retired: Bool,
  total: Int,
  result_count: Int,
}

pub RankingRow is fields.Fields

// Lists those who have a result, by place and then by name.
export query of_season(user: User, db: State, season_id: Text) -> List<RankingRow> {
  rows_for(db, access.viewer(db, user), season_id)
}

pub data ResultRow { key evening_id: Text, date: time.Date, value: Int, is_dropped: Bool }
pub ResultRow is fields.Fields

// Gives one player's results, with the earliest first.
export query results(user: User, db: State, season_id: Text, player_id: Text) -> List<ResultRow> {
  viewer = access.viewer(db, user)
  required = seasons.saved_season(db, season_id).required_evenings
  by_player = scores_in(db, viewer, season_id)
  scores = by_player.get(player_id) else return []
  dropped = ranking.tally(scores, required).dropped
  scores.sorted_by(it => it.starts).map(it => ResultRow {
    evening_id: it.evening_id,
    date: it.date,
    value: it.value,
    is_dropped: dropped.has(it),
  })
}

pub fn rows_for(db: State, viewer: Viewer, season_id: Str) -> List<RankingRow> {
  required = seasons.saved_season(db, season_id).required_evenings
  by_player = scores_in(db, viewer, season_id)
  by_name = db.players.all_by(it => it.name).keys()
  contenders = by_name.filter_map(id => Contender { player_id: id, scores: try by_player.get(id) })
  ranking.rank(contenders, required).map(placing => {
    player = players.saved_player(db, placing.player_id)
    RankingRow {
      player_id: placing.player_id,
      place: placing.place,
      name: player.name,
      is_viewer: viewer.player_id == placing.player_id,
      is_retired: not player.is_active,
      total: placing.total,
      result_count: placing.result_count,
    }
  })
}

// The results on a season's accepted sheets, by their players' ids.
fn scores_in(db: State, viewer: Viewer, season_id: Str) -> Map<Text, List<Score>> {
  var by_player = Map<Text, List<Score>>()
  for (evening_id, saved) in db.evenings_by_start(season_id) {
    for sheet in db.sheets.all().under(evening_id).values() {
      lines = access.accepted_lines(viewer, sheet)
      for at, line in lines {
        value = scoring.result_at(lines, at)
        score = Score { evening_id, date: saved.notice.date, starts: saved.starts, value }
        by_player.get_or_insert(line.player_id, []).push(score)
      }
    }
  }

  by_player
}
