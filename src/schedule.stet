// The evenings, as members see them.
import json { Json }
import server/backend { Now, User }
import ./access
import ./access { SignUpChange, Viewer }
import ./charts
import ./charts { Chart }
import ./evenings
import ./league/evening
import ./league/evening { Evening, Notice }
import ./league/seating
import ./players
import ./state { State }

pub type Timing = evening.Timing
pub type Status = open | seated | canceled

// Where the viewer stands at an evening.
pub type Place = not_signed_up | signed_up | at_table(Int) | waiting(Int) | no_show

// What the viewer may do about their own sign-up, with their id on the roster.
pub type Offer = nothing | sign_up(Text) | withdraw(Text)

pub data ListedEvening {
  key id: Text,
  notice: Notice,
  timing: Timing,
  is_final: Bool,
  status: Status,
  seating_was_taken_back: Bool,
  sign_up_count: Int,
  seats: Int,  // how many of those can be seated
  place: Place,
  opponents: List<Text>,  // the names of the others at the viewer's table
  offer: Offer,
}

// A page from an earlier release still asks for the field by its old name.
pub ListedEvening is Json { seating_was_taken_back as "has_lapsed" }

// `owed` and `would_wait` say what a seating would go by if it were proposed now.
pub data SignUp { key player_id: Text, name: Text, owed: Int, would_wait: Bool }

pub data EveningPage {
  listed: ListedEvening,
  sign_ups: List<SignUp>,
  chart: Chart?,  // once a seating is confirmed
  may_sign_up_others: Bool,
  may_withdraw_others: Bool,
}

// Gives every evening that isn't over, with the soonest first.
export query coming(user: User, db: State, now: Now) -> List<ListedEvening> {
  viewer = access.viewer(db, user)
  db.evenings_not_over(now).map(((id, saved)) => listed(db, viewer, id, saved, now))
}

// Gives the evening that the viewer's home page sends them to.
export query next(user: User, db: State, now: Now) -> ListedEvening? {
  viewer = access.viewer(db, user)
  (id, saved) = try nearest_evening(db, try viewer.player_id, now)
  listed(db, viewer, id, saved, now)
}

fn nearest_evening(db: State, player_id: Text, now: Now) -> (Text, Evening)? {
  // It's one that they're expected at,
  claim if result is some((id, chosen)) {
    db.evenings.row(id) == chosen and chosen.expects(player_id, now)
  }

  // and no other such evening starts nearer to now, or as near and later.
  claim every id: Text {
    if db.evenings.row(id) is some(other) and other.expects(player_id, now) {
      result is some((_, chosen))
        and not is_nearer(other.starts.micros(), chosen.starts.micros(), now.micros())
    }
  }

  own = db.evenings_not_over(now).filter(((_, it)) => it.expects(player_id, now))

  // The index leaves out none of them.
  prove every id: Text {
    if db.evenings.row(id) is some(other) and other.expects(player_id, now) {
      any row in own { row.1.starts == other.starts }
    }
  }

  nearest = try own.min_by(((_, it)) => it.distance_from(now))
  prove every row in own {
    not is_nearer(row.1.starts.micros(), nearest.1.starts.micros(), now.micros())
  }

  copy nearest
}

// Of two starts, the later is the nearer from halfway between them.
spec fn is_nearer(start: Int, other: Int, now: Int) -> Bool {
  if 2 * now >= start + other { start > other } else { start < other }
}

// Gives a season's evenings that are over, with the latest first.
export query past(user: User, db: State, now: Now, season_id: Text) -> List<ListedEvening> {
  viewer = access.viewer(db, user)
  var rows = db.evenings_by_start(season_id)
  rows.retain(((_, saved)) => saved.timing(now) is :over)
  rows.reversed().map(((id, saved)) => listed(db, viewer, id, saved, now))
}

export query one(user: User, db: State, now: Now, id: Text) -> EveningPage {
  viewer = access.viewer(db, user)
  saved = evenings.saved_evening(db, id)
  EveningPage {
    listed: listed(db, viewer, id, saved, now),
    sign_ups: sign_ups_of(db, viewer, saved),
    chart: saved.seating().map(confirmed => charts.chart(db, viewer, saved, confirmed)),
    may_sign_up_others: access.may_change_others(viewer, saved, :add, now),
    may_withdraw_others: access.may_change_others(viewer, saved, :withdraw, now),
  }
}

fn sign_ups_of(db: State, _viewer: Viewer, saved: Evening) -> List<SignUp> {
  basis = db.basis_for(saved)
  forecast = seating.arrange(basis.entrants, basis.table_limit, Map())
  basis.entrants.map(entrant => SignUp {
    player_id: entrant.player_id,
    name: players.player_name(db, entrant.player_id),
    owed: entrant.owed,
    would_wait: not forecast.tables.is_empty() and forecast.waiting.has(entrant),
  })
}

fn listed(db: State, viewer: Viewer, id: Str, saved: Evening, now: Moment) -> ListedEvening {
  ListedEvening {
    id,
    notice: saved.notice,
    timing: saved.timing(now),
    is_final: saved.is_final(now),
    status: match saved.stage {
      :open => :open
      :seated(_) => :seated
      :canceled => :canceled
    },
    seating_was_taken_back: saved.seating_was_taken_back(),
    sign_up_count: saved.sign_ups.size,
    seats: seating.seats_for(saved.sign_ups.size, saved.notice.table_limit),
    place: place_of(viewer, saved),
    opponents: opponents_of(db, viewer, saved),
    offer: offer_to(db, viewer, saved, now),
  }
}

fn place_of(viewer: Viewer, saved: Evening) -> Place {
  // Someone who has a seat is shown that table, unless they've been marked as a no-show.
  claim if viewer.player_id is some(id) and saved.counts_for(id) { result is :at_table(_) }
  claim if result is :at_table(number) {
    saved.stage is :seated(confirmed)
      and 1 <= number <= confirmed.tables.size
      and confirmed.tables[number - 1].any(it => viewer.player_id == it.player_id)
  }

  player_id = viewer.player_id else return :not_signed_up
  if saved.stage is :seated(_) and saved.no_shows.has(player_id) { return :no_show }
  if saved.seating()?.table_of(player_id) is some(number) { return :at_table(number) }
  if saved.seating()?.place_in_line(player_id) is some(number) { return :waiting(number) }
  if saved.sign_ups.has(player_id) { :signed_up } else { :not_signed_up }
}

fn opponents_of(db: State, viewer: Viewer, saved: Evening) -> List<Text> {
  player_id = viewer.player_id else return []
  tables = saved.tables()
  own_table = tables.first_where(table => table.has(player_id)) else return []
  own_table.filter(id => id != player_id).map(id => players.player_name(db, id))
}

fn offer_to(db: State, viewer: Viewer, saved: Evening, now: Moment) -> Offer {
  player_id = viewer.player_id else return :nothing
  change: SignUpChange = if saved.sign_ups.has(player_id) { :withdraw } else { :add }
  if access.sign_up_refusal(viewer, saved, player_id, change, now) is not none { return :nothing }
  if change is :withdraw { return :withdraw(player_id) }
  if db.players.get(player_id)?.is_active == true { :sign_up(player_id) } else { :nothing }
}
