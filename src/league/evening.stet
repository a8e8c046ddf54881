// An evening, and the ways in which it changes.
import time

pub type Venue = Text
  where not it.is_blank() and it.char_count() <= 100, "Say where, in up to 100 characters."

pub type Note = Text where it.char_count() <= 500, "Keep the note to 500 characters."
pub type TableLimit = Int where 1 <= it <= 100, "Choose from 1 to 100 tables."

// What the secretary posts. The date and the time are in the season's time zone.
pub data Notice {
  date: time.Date,
  time: time.TimeOfDay,
  venue: Venue,
  table_limit: TableLimit,
  note: Note,
}

pub type Stage = open | canceled

pub data Evening {
  season_id: Text,
  notice: Notice,
  starts: Moment,
  stage: Stage = :open,
  sign_ups: List<Text> = [],  // players' ids, with the earliest first
  revision: Int = 0,          // This goes up each time that the sign-ups change.
}

pub type Timing = coming | under_way | over

// For this long after the start, the secretary can still deal with latecomers.
pub const length = 12h

pub fn Evening.timing(self, now: Moment) -> Timing {
  if now < @starts { :coming } else if now < @starts + length { :under_way } else { :over }
}

pub fn Evening.with_sign_up(self, player_id: Text) -> Evening {
  claim result.sign_ups.has(player_id)
  claim result.sign_ups.filter(id => id != player_id) == @sign_ups.filter(id => id != player_id)

  if @sign_ups.has(player_id) { return self }
  Evening { ..self, sign_ups: @sign_ups + [player_id], revision: @revision + 1 }
}

pub fn Evening.without_sign_up(self, player_id: Text) -> Evening {
  claim result.sign_ups == @sign_ups.filter(id => id != player_id)

  if not @sign_ups.has(player_id) { return self }
  Evening { ..self, sign_ups: @sign_ups.filter(id => id != player_id), revision: @revision + 1 }
}
