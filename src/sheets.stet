// The tables' score sheets. A member hands in their own table's, and a secretary accepts it.
import calls { Seen }
import fields
import time
import server/backend { Now, Staff, Tx, User }
import ../share/scoring
import ../share/scoring { Entry, Line }
import ./access
import ./access { Viewer }
import ./evenings
import ./league/evening { Evening }
import ./players
import ./seasons
import ./state { Sheet, State }

// All that saving, accepting or removing a table's sheet depends on.
pub data TableState { sheet_version: Text?, seated: List<Text>, came: List<Text> }

pub type SheetStatus = too_few_came | missing | handed_in | accepted

pub data SheetPlayer { key id: Text, name: Text }

pub data ShownLine {
  key player_id: Text,
  name: Text,
  points: Int,
  won: Int,
  lost: Int,
  result: Int,
}

pub ShownLine is fields.Fields

pub data TableSheet {
  key number: Int,
  state: TableState,
  status: SheetStatus,
  players: List<SheetPlayer>,  // those who came
  lines: List<ShownLine>,      // This is empty unless there's a sheet that the viewer may see.
  may_save: Bool,
}

// Gives each table, once a seated evening has begun.
export query of_evening(user: User, db: State, now: Now, evening_id: Text) -> List<TableSheet> {
  viewer = access.viewer(db, user)
  saved = evenings.saved_evening(db, evening_id)
  if saved.timing(now) is :coming { return [] }
  saved.table_numbers().map(number => table_sheet(db, viewer, evening_id, saved, number, now))
}

// Counts an evening's tables that have no sheet, and those whose sheet isn't accepted yet.
pub data Unscored { key evening_id: Text, date: time.Date, missing: Int, handed_in: Int }

// Gives the current season's evenings where a table could have an accepted sheet and hasn't, with
// the earliest first.
export query outstanding(staff: Staff, db: State, now: Now) -> List<Unscored> {
  viewer = access.viewer(db, User.of_staff(staff))
  current = seasons.current(db, viewer, now) else return []
  var rows = db.evenings_by_start(current.id)
  rows.retain(((_, saved)) => saved.timing(now) is not :coming)
  rows.filter_map(((id, saved)) => unscored(db, id, saved))
}

fn unscored(db: State, evening_id: Text, saved: Evening) -> Unscored? {
  statuses = saved.table_numbers()
    .map(number => status_of(saved, number, db.sheets.get((evening_id, number))))
  missing = statuses.count(it => it is :missing)
  handed_in = statuses.count(it => it is :handed_in)
  if missing + handed_in == 0 { return none }
  Unscored { evening_id, date: saved.notice.date, missing, handed_in }
}

// Replaces any sheet that the table has.
export mutation save(
  user: User,
  edit db: State,
  edit tx: Tx,
  evening_id: Text,
  number: Int,
  seen: Seen<TableState>,
  entries: List<Entry>,
) {
  claim if succeeds { is_as_seen(old db, evening_id, number, seen.value) }
  claim if succeeds {
    db.sheets.differs_only_at((old db).sheets, (evening_id, number))
  }

  // Nobody is given figures that weren't sent for them.
  claim if succeeds {
    db.sheets.row((evening_id, number)) is some(kept) and every line in kept.saved_lines() {
      any entry in entries { line.is_from(entry) }
    }
  }

  viewer = access.viewer(db, user)
  saved = evenings.saved_evening(db, evening_id)
  sheet = db.sheets.get((evening_id, number))
  if access.sheet_refusal(viewer, saved, number, sheet, tx.now) is some(reason) {
    fail calls.forbidden(reason)
  }

  check_seen(seen, saved, number, sheet)
  lines = lines_for(db, saved.came_to(number), entries)
  db.sheets.put((evening_id, number), Sheet(tx.new_id(), lines, viewer.is_secretary))
}

export mutation accept(
  _: Staff,
  edit db: State,
  edit tx: Tx,
  evening_id: Text,
  number: Int,
  seen: Seen<TableState>,
) {
  claim if succeeds { is_as_seen(old db, evening_id, number, seen.value) }
  claim if succeeds {
    db.sheets.differs_only_at((old db).sheets, (evening_id, number))
  }

  claim if succeeds {
    db.sheets.row((evening_id, number)) is some(kept)
      and kept.is_accepted
      and (old db).sheets.row((evening_id, number))?.lines == kept.lines
  }

  sheet = seen_sheet(db, evening_id, number, seen)
  db.sheets.put((evening_id, number), Sheet { ..sheet, version: tx.new_id(), is_accepted: true })
}

export mutation remove(
  _: Staff,
  edit db: State,
  evening_id: Text,
  number: Int,
  seen: Seen<TableState>,
) {
  claim if succeeds { is_as_seen(old db, evening_id, number, seen.value) }
  claim if succeeds {
    db.sheets.differs_only_at((old db).sheets, (evening_id, number))
  }

  _ = seen_sheet(db, evening_id, number, seen)
  db.sheets.remove((evening_id, number))
}

// Whatever would change who is at an evening's tables, or move its start, asks this first.
pub fn check_none(db: State, evening_id: Text) {
  if not db.scored_tables(evening_id).is_empty() { fail in_the_way() }
}

pub fn in_the_way() -> calls.CallError { calls.invalid("Remove the score sheets first.") }

// Returns the table's sheet, if it's the one that the secretary saw.
fn seen_sheet(db: State, evening_id: Text, number: Int, seen: Seen<TableState>) -> Sheet {
  sheet = db.sheets.get((evening_id, number))
  check_seen(seen, evenings.saved_evening(db, evening_id), number, sheet)
  sheet else fail calls.invalid("That table has no sheet.")
}

spec fn is_as_seen(db: State, evening_id: Text, number: Int, seen: TableState) -> Bool {
  db.evenings.row(evening_id) is some(saved)
    and seen.sheet_version == db.sheets.row((evening_id, number))?.version
    and seen.seated == saved.seated_at(number)
    and seen.came == saved.came_to(number)
}

fn table_state(saved: Evening, number: Int, sheet: Sheet?) -> TableState {
  TableState {
    sheet_version: sheet?.version,
    seated: saved.seated_at(number),
    came: saved.came_to(number),
  }
}

fn check_seen(seen: Seen<TableState>, saved: Evening, number: Int, sheet: Sheet?) {
  seen.check_unchanged(
    table_state(saved, number, sheet),
    "This table's sheet or players have changed since you saw them, so look again.",
  )
}

// Returns a line for each of those who came, in the order of their seats.
fn lines_for(db: State, came: [Text], entries: [Entry]) -> List<Line> {
  claim if succeeds { result.map(it => it.player_id) == came }
  claim if succeeds {
    every line in result {
      any entry in entries { line.is_from(entry) }
    }
  }

  if entries.first_where(it => not came.has(it.player_id)) is some(extra) {
    fail calls.invalid("{players.player_name(db, extra.player_id)} didn't play at this table.")
  }

  came.map(id => line_for(db, id, entries))
}

fn line_for(db: State, player_id: Text, entries: [Entry]) -> Line {
  claim if succeeds {
    result.player_id == player_id and any entry in entries { result.is_from(entry) }
  }

  name = players.player_name(db, player_id)
  theirs = entries.filter(it => it.player_id == player_id)
  if theirs.is_empty() { fail calls.invalid("{name} has no line.") }
  if theirs.size > 1 { fail calls.invalid("{name} has more than one line.") }
  theirs[0].to_line() catch fault { fail calls.invalid("{name}: {fault.advice}") }
}

fn table_sheet(
  db: State,
  viewer: Viewer,
  evening_id: Text,
  saved: Evening,
  number: Int,
  now: Moment,
) -> TableSheet {
  sheet = db.sheets.get((evening_id, number))
  TableSheet {
    number,
    state: table_state(saved, number, sheet),
    status: status_of(saved, number, sheet),
    players: saved.came_to(number).map(id => SheetPlayer { id, name: players.player_name(db, id) }),
    lines: shown_lines(db, access.sheet_lines(db, viewer, evening_id, number)),
    may_save: access.sheet_refusal(viewer, saved, number, sheet, now) is none,
  }
}

fn status_of(saved: Evening, number: Int, sheet: Sheet?) -> SheetStatus {
  match sheet?.is_accepted {
    some(true) => :accepted
    some(false) => :handed_in
    none if saved.has_enough_at(number) => :missing
    none => :too_few_came
  }
}

fn shown_lines(db: State, lines: [Line]) -> List<ShownLine> {
  List.filled_by(lines.size, at => {
    Line { player_id, points, won, lost } = lines[at]
    name = players.player_name(db, player_id)
    ShownLine { player_id, name, points, won, lost, result: scoring.result_at(lines, at) }
  })
}
