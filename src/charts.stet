// A seating as the screens draw it, with names in place of ids.
import ./access { Viewer }
import ./league/evening { Evening }
import ./league/mixing { Meetings }
import ./league/seating { Entrant, Seating }
import ./league/standing
import ./players
import ./state { State }

// `owed` is what they owed when the seating was proposed.
pub data Seat { key player_id: Text, name: Text, owed: Int, is_viewer: Bool, is_no_show: Bool }

// Two players who also share a table on other evenings of the season.
pub data Repeat { first: Text, second: Text, times: Int }

pub data ChartTable { key number: Int, seats: List<Seat>, repeats: List<Repeat> }
pub data Chart { tables: List<ChartTable>, waiting: List<Seat> }

pub fn chart(db: State, viewer: Viewer, saved: Evening, shown: Seating) -> Chart {
  // A confirmed seating is history, so later evenings don't make repeats of its pairs.
  others =
    db.evenings_in(saved.season_id).filter(it => saved.stage is :open or it.starts < saved.starts)
  meetings = standing.meetings_at(others)
  var tables = List<ChartTable>()
  for index, table in shown.tables {
    seats = table.map(entrant => seat_for(db, viewer, saved, entrant))
    tables.push(ChartTable { number: index + 1, repeats: repeats_among(seats, meetings), seats })
  }

  Chart { tables, waiting: shown.waiting.map(entrant => seat_for(db, viewer, saved, entrant)) }
}

fn seat_for(db: State, viewer: Viewer, saved: Evening, entrant: Entrant) -> Seat {
  Seat {
    player_id: entrant.player_id,
    name: players.saved_player(db, entrant.player_id).name,
    owed: entrant.owed,
    is_viewer: viewer.player_id == entrant.player_id,
    is_no_show: saved.no_shows.has(entrant.player_id),
  }
}

fn repeats_among(seats: [Seat], meetings: Meetings) -> List<Repeat> {
  var repeats = List<Repeat>()
  for index, first in seats {
    for second in seats[index + 1..] {
      times = meetings.between(first.player_id, second.player_id)
      if times > 0 {
        repeats.push(Repeat { first: first.name, second: second.name, times })
      }
    }
  }

  repeats
}
