// The evenings, as members see them.
import server/backend { Now, User }
import ./access
import ./access { Viewer }
import ./evenings
import ./league/evening
import ./league/evening { Evening, Notice }
import ./state { State }

pub type Timing = evening.Timing
pub type Status = open | canceled

pub data ListedEvening { key id: Text, notice: Notice, timing: Timing, status: Status }

// Gives every evening that isn't over, with the soonest first.
export query coming(user: User, db: State, now: Now) -> List<ListedEvening> {
  viewer = access.viewer(db, user)
  ids = db.evenings.all_by(it => it.starts).after(now - evening.length).keys()
  ids.map(id => listed(viewer, id, evenings.saved_evening(db, id), now))
}

// Gives a season's evenings that are over, with the latest first.
export query past(user: User, db: State, now: Now, season_id: Text) -> List<ListedEvening> {
  viewer = access.viewer(db, user)
  var rows = db.evenings.all_with_key(it => it.season, season_id).to_list()
  rows.retain(((_, saved)) => saved.timing(now) is :over)
  rows.sort_by(((_, saved)) => saved.starts)
  rows.reversed().map(((id, saved)) => listed(viewer, id, saved, now))
}

export query one(user: User, db: State, now: Now, id: Text) -> ListedEvening {
  viewer = access.viewer(db, user)
  listed(viewer, id, evenings.saved_evening(db, id), now)
}

fn listed(_viewer: Viewer, id: Str, saved: Evening, now: Moment) -> ListedEvening {
  status: Status = match saved.stage {
    :open => :open
    :canceled => :canceled
  }

  ListedEvening { id, notice: saved.notice, timing: saved.timing(now), status }
}
