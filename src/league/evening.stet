// An evening, and the ways in which it changes.
import time
import ./seating
import ./seating { Seating }

pub type Venue = Text
  where not it.is_blank() and it.char_count() <= 100, "Say where, in up to 100 characters."

pub type Note = Text where it.char_count() <= 500, "Keep the note to 500 characters."
pub type TableLimit = Int where 1 <= it <= 100, "Choose from 1 to 100 tables."

// What the secretary posts. The date and the time are in the season's time zone.
pub data Notice {
  date: time.Date,
  time: time.TimeOfDay,
  venue: Venue,
  table_limit: TableLimit,
  note: Note,
}

pub type Stage = open | seated(Seating) | canceled

pub data Evening {
  season_id: Text,
  notice: Notice,
  starts: Moment,
  stage: Stage = :open,
  sign_ups: List<Text> = [],              // players' ids, with the earliest first
  revision: Int = 0,                      // This goes up each time that the sign-ups change.
  no_shows: List<Text> = [],              // those who had a seat and didn't come
  earlier_tables: List<List<Text>> = [],  // from the last seating, if that has been taken back
}

pub type Timing = coming | under_way | over

// For this long after the start, the secretary can still change a seating for latecomers.
pub const length = 12h

pub fn Evening.timing(self, now: Moment) -> Timing {
  if now < @starts { :coming } else if now < @starts + length { :under_way } else { :over }
}

// Sorts evenings by how near to now they start, before or after. Of two that are equally near, the
// later comes first.
pub fn Evening.distance_from(self, now: Moment) -> (Duration, Bool) {
  has_begun = @starts <= now
  (if has_begun { now - @starts } else { @starts - now }, has_begun)
}

// An evening that was never seated isn't final. A withdrawal may have undone its seating at the
// last minute, and those who played mustn't lose the evening because the secretary didn't notice.
pub fn Evening.is_final(self, now: Moment) -> Bool {
  claim result == (@stage is :seated(_) and now >= @starts + 12h)

  @stage is :seated(_) and @timing(now) is :over
}

pub fn Evening.seating(self) -> read Seating? {
  if @stage is :seated(confirmed) { confirmed } else { none }
}

// The ids of the players at each table. There are none until a seating is confirmed.
pub fn Evening.tables(self) -> List<List<Text>> { @seating()?.player_ids() else [] }

pub fn Evening.table_numbers(self) -> List<Int> {
  confirmed = @seating() else return []
  List.filled_by(confirmed.tables.size, index => index + 1)
}

// The ids of the players at one table, or none of them if there's no such table.
pub fn Evening.seated_at(self, number: Int) -> List<Text> {
  // The rules and the code both call this and `came_to`, so only their claims would notice a
  // mistake.
  claim every id: Text {
    result.has(id)
      == (@stage is :seated(confirmed)
        and 1 <= number <= confirmed.tables.size
        and confirmed.tables[number - 1].any(it => it.player_id == id))
  }

  :seated(confirmed) = @stage else return []
  if not (1 <= number <= confirmed.tables.size) { return [] }
  confirmed.tables[number - 1].map(it => it.player_id)
}

pub fn Evening.came_to(self, number: Int) -> List<Text> {
  claim every id: Text {
    result.has(id) == (@seated_at(number).has(id) and not @no_shows.has(id))
  }

  // Nobody gets a result from an evening that doesn't count for them.
  claim every id in result { @counts_for(id) }

  @seated_at(number).filter(id => not @no_shows.has(id))
}

pub fn Evening.has_enough_at(self, number: Int) -> Bool { @came_to(number).size >= 3 }

pub fn Evening.has_seat(self, player_id: Text) -> Bool {
  @seating()?.table_of(player_id) is not none
}

// Whether it had a seating that has lapsed, or that went when it was reopened or canceled.
pub fn Evening.seating_was_taken_back(self) -> Bool { not @earlier_tables.is_empty() }

// Whether the player sat in the seating that has been taken back.
pub fn Evening.had_seat(self, player_id: Text) -> Bool {
  @earlier_tables.any(table => table.has(player_id))
}

// Whether this is one of the player's required evenings.
pub fn Evening.counts_for(self, player_id: Text) -> Bool {
  claim result
    == (@stage is :seated(confirmed)
      and (any table in confirmed.tables {
        any entrant in table { entrant.player_id == player_id }
      })
      and not @no_shows.has(player_id))

  @has_seat(player_id) and not @no_shows.has(player_id)
}

// Whether the player is expected at this evening, to sit or to wait.
pub fn Evening.expects(self, player_id: Text, now: Moment) -> Bool {
  is_no_show = @stage is :seated(_) and @no_shows.has(player_id)
  @sign_ups.has(player_id)
    and not is_no_show
    and @stage is not :canceled
    and @timing(now) is not :over
}

pub fn Evening.kept_waiting(self, player_id: Text) -> Bool {
  claim result
    == (@stage is :seated(confirmed)
      and any entrant in confirmed.waiting { entrant.player_id == player_id })

  @seating()?.place_in_line(player_id) is not none
}

pub fn Evening.has_fitting_seating(self) -> Bool {
  // The rule and the code both call this, so only its claims would notice a mistake in it.
  claim if @stage is :seated(confirmed) { result == confirmed.fits(@sign_ups, @notice.table_limit) }

  confirmed = @seating() else return true
  confirmed.fits(@sign_ups, @notice.table_limit)
}

// All that a sign-up or a withdrawal has to leave alone.
pub spec fn Evening.has_details_of(self, other: Evening) -> Bool {
  @season_id == other.season_id and @notice == other.notice and @starts == other.starts
}

pub fn Evening.with_sign_up(self, player_id: Text) -> Evening {
  claim result.sign_ups.has(player_id)
  claim result.sign_ups.filter(id => id != player_id) == @sign_ups.filter(id => id != player_id)

  // Nobody jumps the queue, or loses their place in it by signing up again.
  claim if @sign_ups.has(player_id) {
    result == self
  } else {
    result.sign_ups == @sign_ups + [player_id]
  }

  claim result.has_details_of(self) and (result.stage is :canceled) == (@stage is :canceled)
  claim result.no_shows == @no_shows

  if @sign_ups.has(player_id) { return self }
  Evening { ..@reopened(), sign_ups: @sign_ups + [player_id], revision: @revision + 1 }
}

// What a withdrawal does to the tables.
pub type Vacancy = no_chair | taken_by(player_id: Text) | table_plays_on | seating_lapses

// What `without_sign_up` would do, as its claims show.
pub fn Evening.vacancy(self, player_id: Text) -> Vacancy {
  claim (result is :seating_lapses) == (@stage is :seated(it) and it.depends_on(player_id))

  if not @has_seat(player_id) { return :no_chair }
  if @seating()?.stand_in_for(player_id) is some(next) { return :taken_by(next.player_id) }
  if @seating()?.depends_on(player_id) == true { :seating_lapses } else { :table_plays_on }
}

// A seating stands if it's still fair without them, which it is unless a table is left with two.
pub fn Evening.without_sign_up(self, player_id: Text) -> Evening {
  claim result.sign_ups == @sign_ups.filter(id => id != player_id)
  claim @sign_ups.has(player_id) or result == self
  claim result.has_details_of(self) and (result.stage is :canceled) == (@stage is :canceled)

  // Their mark as a no-show goes with their seat, and nobody else's changes.
  claim if @sign_ups.has(player_id) {
    result.no_shows
      == if @stage is :seated(_) { @no_shows.filter(id => id != player_id) } else { @no_shows }
  }

  // It lapses just when `vacancy` says so. If they had a seat, that takes a waiting list that's in
  // order.
  claim if @stage is :seated(confirmed)
      and confirmed.fits(@sign_ups, @notice.table_limit)
      and (not @has_seat(player_id)
        or (confirmed.has_most_owed_first() and @sign_ups.all_distinct(id => id))) {
    if @vacancy(player_id) is :seating_lapses {
      result.stage is :open and result.earlier_tables == confirmed.player_ids()
    } else {
      result.stage is :seated(_)
    }
  }

  // If it stands, `Seating.without` claims that nobody is moved and that nobody jumps the queue.
  claim if result.stage is :seated(left) and @sign_ups.has(player_id) {
    @stage is :seated(confirmed)
      and left == confirmed.without(player_id)
      and result.has_fitting_seating()
  }

  if not @sign_ups.has(player_id) { return self }
  sign_ups = @sign_ups.filter(id => id != player_id)
  left = Evening { ..self, sign_ups, revision: @revision + 1 }
  :seated(confirmed) = @stage else return left
  proof seating.after_withdrawal(confirmed, @sign_ups, @notice.table_limit, player_id)
  unmarked = Evening { ..left, no_shows: @no_shows.filter(id => id != player_id) }
  rest = confirmed.without(player_id)
  if not rest.fits(sign_ups, @notice.table_limit) { return unmarked.reopened() }
  Evening { ..unmarked, stage: :seated(rest) }
}

// Takes back the seating, if there is one.
pub fn Evening.reopened(self) -> Evening {
  if @stage is not :seated(_) { return self }
  Evening { ..self, stage: :open, earlier_tables: @tables() }
}

// A no-show who is given a seat again stays one, until the secretary says that they've come.
pub fn Evening.seated_by(self, confirmed: Seating) -> Evening {
  no_shows = @no_shows.filter(id => confirmed.table_of(id) is not none)
  Evening { ..self, stage: :seated(confirmed), no_shows, earlier_tables: [] }
}
