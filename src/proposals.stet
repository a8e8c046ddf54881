// Proposing a seating and confirming it, which the secretary does.
import calls { Seen }
import server/backend { Staff, Tx, User }
import ./access
import ./access { Viewer }
import ./charts
import ./charts { Chart }
import ./evenings
import ./league/evening { Evening }
import ./league/proposal
import ./league/proposal { Basis, Proposal }
import ./league/seating { Seating }
import ./letters
import ./players
import ./sheets
import ./state { State }

// `changes` says what has happened since it was proposed. With any, it can't be confirmed.
pub data ShownProposal { version: Text, chart: Chart, changes: List<Text> }

export query current(staff: Staff, db: State, evening_id: Text) -> ShownProposal? {
  // The chart and the version are the same proposal's.
  claim if succeeds and result is some(shown) {
    db.saved_proposal(evening_id) is some(draft)
      and shown.version == draft.version
      and shown.chart.shows(db, draft.seating)
  }

  viewer = access.viewer(db, User.of_staff(staff))
  saved = evenings.saved_evening(db, evening_id)
  draft = try access.proposal(db, viewer, evening_id)
  ShownProposal {
    version: draft.version,
    chart: charts.chart(db, viewer, saved, draft.seating),
    changes: changes_between(db, draft.basis, db.basis_for(saved)),
  }
}

// Replaces any earlier proposal.
export mutation propose(_: Staff, edit db: State, edit tx: Tx, evening_id: Text) {
  saved = open_evening(db, evening_id, tx.now)
  if saved.sign_ups.size < 3 {
    fail calls.invalid("It takes three sign-ups to fill a table.")
  }

  basis = db.basis_for(saved)
  seating = proposal.propose(basis, db.evenings_in(saved.season_id), saved.earlier_tables)
  save(edit db, edit tx, evening_id, basis, seating)
}

// The secretary may know of a reason to keep two players apart. This can't change who sits.
export mutation swap(
  staff: Staff,
  edit db: State,
  edit tx: Tx,
  evening_id: Text,
  version: Seen<Text>,
  first_id: Text,
  second_id: Text,
) {
  viewer = access.viewer(db, User.of_staff(staff))
  draft = up_to_date(db, viewer, evening_id, open_evening(db, evening_id, tx.now), version)
  seating = draft.swapped(first_id, second_id)
    else fail calls.invalid("Only players who have seats can be swapped.")

  save(edit db, edit tx, evening_id, draft.basis, seating)
}

// `may_be_final` says that the secretary has been told that it can't be taken back, and has agreed.
export mutation confirm(
  staff: Staff,
  edit db: State,
  edit tx: Tx,
  evening_id: Text,
  version: Seen<Text>,
  may_be_final: Bool = false,
) {
  // What's confirmed is the proposal that has the version that the secretary was shown.
  claim if succeeds {
    (old db).saved_proposal(evening_id) is some(draft)
      and draft.version == version.value
      and db.evenings.row(evening_id)?.stage == :seated(draft.seating)
  }

  // Nobody is left with a seating that they can't change, unless they've agreed to that.
  claim if succeeds and not may_be_final { db.evenings.row(evening_id)?.is_final(tx.now) == false }

  viewer = access.viewer(db, User.of_staff(staff))
  saved = open_evening(db, evening_id, tx.now)
  draft = up_to_date(db, viewer, evening_id, saved, version)
  if saved.timing(tx.now) is :over and not may_be_final {
    fail calls.invalid("That evening is over, so its seating couldn't be changed afterward.")
      .with_code("would_be_final")
  }

  db.evenings.put(evening_id, saved.seated_by(draft.seating))
  db.remove_proposal(evening_id)
  letters.tell_players(db, edit tx, evening_id, saved)
}

// Takes back a confirmed seating, so that members can sign up again.
// `tables` has the ids of the players at each table.
export mutation reopen(
  _: Staff,
  edit db: State,
  edit tx: Tx,
  evening_id: Text,
  tables: Seen<List<List<Text>>>,
) {
  saved = evenings.changeable(db, evening_id, tx.now)
  if saved.stage is not :seated(_) { return }
  sheets.check_none(db, evening_id)
  tables.check_unchanged(saved.tables(), "The seating has changed since you saw it, so look again.")
  reopened = saved.reopened()
  letters.tell_unseated(db, edit tx, evening_id, saved, reopened)
  db.evenings.put(evening_id, reopened)
}

// Every proposal is saved here, under a version that nobody has seen yet.
fn save(edit db: State, edit tx: Tx, evening_id: Str, basis: Basis, seating: Seating) {
  claim before State.put_proposal(_, _, draft) {
    last Tx.new_id(_) returned id and draft.version == id
  }

  db.put_proposal(evening_id, Proposal { version: tx.new_id(), basis, seating })
}

fn open_evening(db: State, id: Str, now: Moment) -> Evening {
  saved = evenings.changeable(db, id, now)
  match saved.stage {
    :open => saved
    :seated(_) => fail calls.invalid("A seating has already been confirmed.")
    :canceled => fail calls.invalid("That evening has been canceled.")
  }
}

// Returns the evening's proposal, if it's the one that the secretary saw and still applies.
fn up_to_date(db: State, viewer: Viewer, id: Str, saved: Evening, version: Seen<Text>) -> Proposal {
  draft = access.proposal(db, viewer, id) else fail calls.invalid("No seating has been proposed.")
  basis = db.basis_for(saved)
  if draft.basis != basis {
    changes = changes_between(db, draft.basis, basis).join(" ")
    fail calls.invalid("This seating is out of date. {changes} Propose a new one.")
  }

  version.check_unchanged(
    draft.version,
    "The proposal has changed since you saw it, so look again.",
  )
  draft
}

fn changes_between(db: State, then: Basis, now: Basis) -> List<Text> {
  (old_ids, new_ids) = (then.player_ids(), now.player_ids())
  var changes = List<Text>()
  for id in old_ids.filter(id => not new_ids.has(id)) {
    changes.push("{players.player_name(db, id)} has withdrawn.")
  }

  for id in new_ids.filter(id => not old_ids.has(id)) {
    changes.push("{players.player_name(db, id)} has signed up.")
  }

  if changes.is_empty() and then.revision != now.revision {
    changes.push("The sign-ups have changed and changed back.")
  }

  if then.table_limit != now.table_limit { changes.push("The number of tables has changed.") }
  if changes.is_empty() and then != now {
    changes.push("What these players owe, or how often they've waited, has changed.")
  }

  changes
}
