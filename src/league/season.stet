// A season: the days that it runs, and how many evenings each player has to play in it.
import time

pub type SeasonName = Text
  where not it.is_blank() and it.char_count() <= 60, "Enter a name of up to 60 characters."

pub type RequiredEvenings = Int where 1 <= it <= 366, "Choose a number from 1 to 366."

pub data Season {
  name: SeasonName,
  first_day: time.Date,
  last_day: time.Date,
  required_evenings: RequiredEvenings,
  time_zone: Text,  // such as Europe/Berlin, which says when each of its evenings begins
}

pub fn Season.includes(self, day: time.Date) -> Bool { @first_day <= day <= @last_day }

pub fn Season.overlaps(self, other: Season) -> Bool {
  // The rule and the code both call this, so only its claim would notice a mistake in it.
  claim every day: time.Date {
    if @includes(day) and other.includes(day) { result }
  }

  @first_day <= other.last_day and other.first_day <= @last_day
}
