// The seasons, which the secretary sets up.
import calls { Edit, Seen }
import time
import tzdata
import zone { Zone }
import server/backend { Now, Staff, Tx, User }
import ./access
import ./access { Viewer }
import ./league/season { RequiredEvenings, Season, SeasonName }
import ./state { State }

pub data SeasonDetails {
  name: SeasonName,
  first_day: time.Date,
  last_day: time.Date,
  required_evenings: RequiredEvenings,
  time_zone: Text,
}

fn SeasonDetails.new(saved: Season) -> SeasonDetails {
  Season { name, first_day, last_day, required_evenings, time_zone } = saved
  SeasonDetails { name, first_day, last_day, required_evenings, time_zone }
}

pub fn SeasonDetails.to_season(self) -> Season {
  SeasonDetails { name, first_day, last_day, required_evenings, time_zone } = self
  Season { name, first_day, last_day, required_evenings, time_zone }
}

pub data ListedSeason { key id: Text, details: SeasonDetails }

fn ListedSeason.new(id: Str, saved: Season) -> ListedSeason {
  ListedSeason { id, details: SeasonDetails(saved) }
}

// `chosen` is none until there's a season. `all` has the newest first.
pub data SeasonChoice { chosen: ListedSeason?, all: List<ListedSeason> }

// Gives the season that has this id, or with none, the current one.
export query choose(user: User, db: State, now: Now, id: Text?) -> SeasonChoice {
  viewer = access.viewer(db, user)
  all = in_order(db, viewer).reversed()
  wanted = id else return SeasonChoice { chosen: current(db, viewer, now), all }
  SeasonChoice { chosen: ListedSeason(wanted, saved_season(db, wanted)), all }
}

// Between two seasons this is the coming one, and after them all it's the last.
pub fn current(db: State, viewer: Viewer, now: Moment) -> ListedSeason? {
  all = in_order(db, viewer)
  unfinished = all.first_where(it => {
    load_zone(it.details.time_zone).to_local(now).date <= it.details.last_day
  })

  copy (unfinished else try all.last())
}

fn in_order(db: State, _viewer: Viewer) -> List<ListedSeason> {
  all = db.seasons.all().map(row => ListedSeason(row.key(), row.value()))
  all.sorted_by(it => it.details.first_day)
}

export mutation add(_: Staff, edit db: State, edit tx: Tx, details: SeasonDetails) -> Text {
  id = tx.new_id()
  check_season(db, id, details.to_season())
  db.seasons.insert(id, details.to_season())
  id
}

export mutation update(
  _: Staff,
  edit db: State,
  id: Text,
  change: Edit<SeasonDetails>,
) -> SeasonDetails {
  edited = change.over(SeasonDetails(saved_season(db, id)))
  check_season(db, id, edited.to_season())
  check_keeps_evenings(db, id, edited.to_season())
  db.seasons.put(id, edited.to_season())
  edited
}

export mutation remove(_: Staff, edit db: State, seen: Seen<ListedSeason>) {
  id = seen.value.id
  seen.check_unchanged(ListedSeason(id, saved_season(db, id)))
  if not db.evenings_in(id).is_empty() {
    fail calls.invalid("A season that has evenings can't be deleted.")
  }

  db.seasons.remove(id)
}

fn check_season(db: State, id: Str, wanted: Season) {
  if wanted.last_day < wanted.first_day {
    fail calls.invalid("A season can't end before it begins.", field: "last_day")
  }

  if tzdata.load(wanted.time_zone) is none {
    fail calls.invalid("Enter a time zone such as Europe/Berlin.", field: "time_zone")
  }

  if db.season_overlapping(id, wanted) is some(other) {
    fail calls.invalid("Those dates overlap with {other.name}.")
  }
}

fn check_keeps_evenings(db: State, id: Str, wanted: Season) {
  posted = db.evenings_in(id)
  if posted.first_where(it => not wanted.includes(it.notice.date)) is some(stranded) {
    fail calls.invalid("Those dates leave out the evening on {stranded.notice.date}.")
  }

  if not posted.is_empty() and wanted.time_zone != saved_season(db, id).time_zone {
    fail calls.invalid("The time zone can't change once evenings are posted.", field: "time_zone")
  }
}

pub fn saved_season(db: State, id: Str) -> Season {
  db.seasons.get(id) else fail calls.not_found("That season has been deleted.")
}

pub fn load_zone(name: Str) -> Zone {
  tzdata.load(name) else panic("a season's zone is checked before it's saved")
}
