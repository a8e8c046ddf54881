// An evening, and the ways in which it changes.
import time

pub type Venue = Text
  where not it.is_blank() and it.char_count() <= 100, "Say where, in up to 100 characters."

pub type Note = Text where it.char_count() <= 500, "Keep the note to 500 characters."
pub type TableLimit = Int where 1 <= it <= 100, "Choose from 1 to 100 tables."

// What the secretary posts. The date and the time are in the season's time zone.
pub data Notice {
  date: time.Date,
  time: time.TimeOfDay,
  venue: Venue,
  table_limit: TableLimit,
  note: Note,
}

pub type Stage = open | canceled

pub data Evening { season_id: Text, notice: Notice, starts: Moment, stage: Stage = :open }

pub type Timing = coming | under_way | over

// For this long after the start, the secretary can still deal with latecomers.
pub const length = 12h

pub fn Evening.timing(self, now: Moment) -> Timing {
  if now < @starts { :coming } else if now < @starts + length { :under_way } else { :over }
}
