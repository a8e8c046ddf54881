// What a season's evenings add up to for each player.
import fields
import ./evening { Evening }
import ./mixing { Meetings }
import ./seating { Entrant }

// `booked` counts the seats that they have at evenings that haven't begun.
pub data Standing { played: Int, booked: Int, still_to_play: Int, owed: Int, times_waited: Int }

pub Standing is fields.Fields

pub fn standing_of(player_id: Str, evenings: [Evening], required: Size, now: Moment) -> Standing {
  claim result.played == evenings.count(it => it.counts_for(player_id) and it.starts <= now)
  claim result.still_to_play == max(0, required - result.played)

  // Nobody is told that they've finished before they've played enough.
  claim result.still_to_play > 0 or evenings.count(it => it.starts <= now) >= required

  played = evenings.count(it => it.counts_for(player_id) and it.starts <= now)
  booked = evenings.count(it => it.counts_for(player_id) and it.starts > now)
  Entrant { owed, times_waited, .. } = entrant(player_id, evenings, required)
  Standing { played, booked, still_to_play: max(0, required - played), owed, times_waited }
}

// A seat that's booked isn't owed any more, so this doesn't change as time passes.
pub fn entrant(player_id: Str, evenings: [Evening], required: Size) -> Entrant {
  claim result.player_id == player_id
  claim result.owed == max(0, required - evenings.count(it => it.counts_for(player_id)))
  claim result.times_waited == evenings.count(it => it.kept_waiting(player_id))

  Entrant {
    player_id,
    owed: max(0, required - evenings.count(it => it.counts_for(player_id))),
    times_waited: evenings.count(it => it.kept_waiting(player_id)),
  }
}

// Who has shared a table, or is about to.
pub fn meetings_at(evenings: [Evening]) -> Meetings {
  var meetings = Meetings()
  for evening in evenings {
    for table in evening.tables() {
      meetings.add_table(table.filter(id => not evening.no_shows.has(id)))
    }
  }

  meetings
}
