// A seating that's waiting for the secretary to confirm it.
import ./evening { Evening }
import ./mixing
import ./seating
import ./seating { Entrant, Seating }
import ./standing

// All that decides who sits. A proposal is out of date once any of it changes.
pub data Basis { revision: Int, table_limit: Size, entrants: List<Entrant> }

pub fn Basis.player_ids(self) -> List<Text> { @entrants.map(entrant => entrant.player_id) }

fn Basis.arranged(self, places: Map<Text, Int>) -> Seating {
  claim result.fits(@player_ids(), @table_limit) and result.follows_queue(@entrants)
  claim is_permutation(result.everyone(), @entrants)

  seating.arrange(@entrants, @table_limit, places)
}

// `season` is every evening of this one's season. Only those that start before it count, whether or
// not they've begun.
pub fn basis_for(evening: Evening, season: [Evening], required: Size) -> Basis {
  spec earlier = season.filter(other => other.starts < evening.starts)
  claim result.player_ids() == evening.sign_ups and result.revision == evening.revision
  claim result.table_limit == evening.notice.table_limit
  claim every it in result.entrants {
    it.owed == max(0, required - earlier.count(other => other.counts_for(it.player_id)))
      and it.times_waited == earlier.count(other => other.kept_waiting(it.player_id))
  }

  so_far = season.filter(other => other.starts < evening.starts)
  Basis {
    revision: evening.revision,
    table_limit: evening.notice.table_limit,
    entrants: evening.sign_ups.map(id => standing.entrant(id, so_far, required)),
  }
}

// Each new proposal has a new `version`, by which a secretary says which one they're confirming.
pub data Proposal { version: Text, basis: Basis, seating: Seating }
  where @seating.fits(@basis.player_ids(), @basis.table_limit)
    and @seating.everyone().all(entrant => @basis.entrants.has(entrant))

pub fn propose(basis: Basis, season: [Evening], earlier_tables: [List<Text>]) -> Seating {
  claim result.fits(basis.player_ids(), basis.table_limit)
  claim is_permutation(result.everyone(), basis.entrants)
  claim result.follows_queue(basis.entrants)

  in_queue_order = basis.arranged(Map())
  places = mixing.mix(in_queue_order.player_ids(), standing.meetings_at(season), earlier_tables)
  basis.arranged(places)
}

// Whatever happens at evenings that don't start before this one, its proposal stays up to date, and
// a new one has the same players waiting, in the same order. Everyone else sits.
pub proof fn later_evenings_cost_nobody_a_seat(
  evening: Evening,
  season: [Evening],
  changed: [Evening],
  required: Size,
) {
  require season.filter(it => it.starts < evening.starts)
    == changed.filter(it => it.starts < evening.starts)

  spec basis = basis_for(evening, season, required)
  claim basis_for(evening, changed, required) == basis
  claim if propose(basis, season, evening.earlier_tables) returns first {
    if propose(basis, changed, evening.earlier_tables) returns second {
      first.waiting == second.waiting
    }
  }
}

// Returns the seating with two players at each other's tables, or none unless both have seats.
pub fn Proposal.swapped(self, first: Str, second: Str) -> Seating? {
  claim if result is some(swapped) {
    swapped.fits(@basis.player_ids(), @basis.table_limit) and swapped.follows_queue(@basis.entrants)
  }

  var places = Map<Text, Int>()
  for number, table in @seating.player_ids() {
    for id in table { places[id] = number }
  }

  (first_table, second_table) = (try places.get(first), try places.get(second))
  places[first] = second_table
  places[second] = first_table
  @basis.arranged(places)
}
