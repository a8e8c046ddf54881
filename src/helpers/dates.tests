// The seasons, notices and times that tests use. The league plays in Berlin.
import time
import server/scenarios { wait }
import ../evenings { Notice }
import ../seasons { SeasonDetails }

pub fn day(text: Str) -> time.Date { time.Date.parse(text) else panic("that isn't a date") }

pub fn o_clock(hour: Int) -> time.TimeOfDay {
  time.TimeOfDay.of(hour, 0, 0) else panic("that isn't an hour")
}

// Waits until Berlin's clocks show this, as in "03-02T19:00". Summer time isn't allowed for.
// A scene starts on Monday 2027-03-01, just after 10:00 there.
pub fn wait_until(day_and_time: Str) {
  moment = time.parse("2027-{day_and_time}:00+01:00") else panic("that isn't a time")
  if moment < Clock.now() { panic("that time has passed") }
  wait(moment - Clock.now())
}

pub fn spring(required_evenings: Int = 3) -> SeasonDetails {
  SeasonDetails {
    name: "Spring",
    first_day: day("2027-03-01"),
    last_day: day("2027-06-30"),
    required_evenings,
    time_zone: "Europe/Berlin",
  }
}

pub fn running(name: Str, first: Str, last: Str) -> SeasonDetails {
  SeasonDetails { ..spring(), name: Text(name), first_day: day(first), last_day: day(last) }
}

// An evening at 19:00.
pub fn notice_for(date: Str, table_limit: Int = 2) -> Notice {
  Notice { date: day(date), time: o_clock(19), venue: "Ratskeller", table_limit, note: "" }
}
