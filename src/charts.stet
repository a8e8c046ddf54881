// A seating as the screens draw it, with names in place of ids.
import ./access { Viewer }
import ./league/evening { Evening }
import ./league/mixing { Meetings }
import ./league/seating { Entrant, Seating }
import ./league/standing
import ./players
import ./state { State }

// `owed` is what they owed when the seating was proposed.
pub data Seat { key player_id: Text, name: Text, owed: Int, is_viewer: Bool, is_no_show: Bool }

// Two players who also share a table on other evenings of the season.
pub data Repeat { first: Text, second: Text, times: Int }

pub data ChartTable { key number: Int, seats: List<Seat>, repeats: List<Repeat> }
pub data Chart { tables: List<ChartTable>, waiting: List<Seat> }

// Whether this has the seating's players, under their own names, in the same places and with the
// same figures.
pub spec fn Chart.shows(self, db: State, shown: Seating) -> Bool {
  @tables.size == shown.tables.size
    and are_seats_of(db, @waiting, shown.waiting)
    and every i, table in @tables {
      table.number == i + 1 and are_seats_of(db, table.seats, shown.tables[i])
    }
}

spec fn are_seats_of(db: State, seats: [Seat], entrants: [Entrant]) -> Bool {
  seats.size == entrants.size and every i, seat in seats {
    seat.player_id == entrants[i].player_id
      and seat.owed == entrants[i].owed
      and db.players.row(seat.player_id) is some(player)
      and seat.name == player.name
  }
}

pub fn chart(db: State, viewer: Viewer, saved: Evening, shown: Seating) -> Chart {
  claim if succeeds { result.shows(db, shown) }

  // A confirmed seating is history, so later evenings don't make repeats of its pairs.
  others =
    db.evenings_in(saved.season_id).filter(it => saved.stage is :open or it.starts < saved.starts)
  meetings = standing.meetings_at(others)
  var tables = List<ChartTable>()
  for index, table in shown.tables {
    seats = table.map(entrant => seat_for(db, viewer, saved, entrant))
    tables.push(ChartTable { number: index + 1, repeats: repeats_among(seats, meetings), seats })
  }

  Chart { tables, waiting: shown.waiting.map(entrant => seat_for(db, viewer, saved, entrant)) }
}

fn seat_for(db: State, viewer: Viewer, saved: Evening, entrant: Entrant) -> Seat {
  Seat {
    player_id: entrant.player_id,
    name: players.player_name(db, entrant.player_id),
    owed: entrant.owed,
    is_viewer: viewer.player_id == entrant.player_id,
    is_no_show: saved.no_shows.has(entrant.player_id),
  }
}

fn repeats_among(seats: [Seat], meetings: Meetings) -> List<Repeat> {
  var repeats = List<Repeat>()
  for index, first in seats {
    for second in seats[index + 1..] {
      times = meetings.between(first.player_id, second.player_id)
      if times > 0 {
        repeats.push(Repeat { first: first.name, second: second.name, times })
      }
    }
  }

  repeats
}
