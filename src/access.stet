// Who may see and do what. Queries and mutations don't test the user themselves. An export that's
// only for secretaries takes `Staff`, and any other begins by asking here for a Viewer.
import calls
import server/backend { User }
import server/private_rows
import ../share/scoring { Line }
import ./league/evening { Evening }
import ./league/proposal { Proposal }
import ./roles { Role }
import ./state { Sheet, State }

pub fn is_secretary(user: User) -> Bool { user.role >= Role.secretary.rank() }
pub fn is_admin(user: User) -> Bool { user.role >= Role.admin.rank() }

// Someone who may see the league. Only this module can make one, so whatever takes a Viewer can't
// be shown to a newcomer. A secretary needn't be a player.
pub check Viewer { pub readonly player_id: Text?, pub readonly is_secretary: Bool }

pub fn viewer(db: State, user: User) -> Viewer {
  // Nobody is taken for a secretary, or for another player.
  claim if succeeds { result.is_secretary == (user.role > Role.member.rank()) }
  claim if succeeds and result.player_id is some(id) { db.players.row(id)?.account_id == user.id }

  player_id = db.player_of(user.id)?.0
  if player_id is none and not is_secretary(user) { fail not_let_in() }
  Viewer { player_id, is_secretary: is_secretary(user) }
}

pub fn not_let_in() -> calls.CallError {
  calls.forbidden("The secretary hasn't let you in yet.").with_code("newcomer")
}

// The only way for a query or a mutation to look inside a proposal, or to tell that there is one.
pub fn proposal(db: State, viewer: Viewer, evening_id: Str) -> Proposal? {
  claim if result is not none { viewer.is_secretary }
  claim if viewer.is_secretary { result == db.saved_proposal(evening_id) }

  if not viewer.is_secretary { return none }
  stored = try db.sealed_proposal(evening_id)
  copy (try stored.read(private_rows.read_as(state.secretaries)))
}

// The lines of a table's sheet, which are empty unless it has one that the viewer may see.
pub fn sheet_lines(db: State, viewer: Viewer, evening_id: Text, number: Int) -> List<Line> {
  claim if not result.is_empty() {
    db.sheets.row((evening_id, number)) is some(sheet)
      and result == sheet.saved_lines()
      and (sheet.is_accepted
        or viewer.is_secretary
        or (db.evenings.row(evening_id) is some(saved)
          and saved.seated_at(number).any(id => viewer.player_id == id)))
  }

  sheet = db.sheets.get((evening_id, number)) else return []
  may_see = sheet.is_accepted or viewer.is_secretary or sits_at(db, viewer, evening_id, number)
  if may_see { unsealed(sheet) } else { [] }
}

// The ranking is the same for everyone, so it only asks for these.
pub fn accepted_lines(_viewer: Viewer, sheet: Sheet) -> List<Line> {
  claim if sheet.is_accepted { result == sheet.saved_lines() } else { result.is_empty() }

  if sheet.is_accepted { unsealed(sheet) } else { [] }
}

fn sits_at(db: State, viewer: Viewer, evening_id: Text, number: Int) -> Bool {
  viewer.player_id is some(id) and db.evenings.get(evening_id)?.seated_at(number).has(id) == true
}

fn unsealed(sheet: Sheet) -> List<Line> {
  copy (sheet.lines.read(private_rows.read_as(sheet.lines.owner))
    else panic("its owner can read it"))
}

// Returns why the viewer may not save a sheet for this table, or none if they may.
pub fn sheet_refusal(
  viewer: Viewer,
  saved: Evening,
  number: Int,
  sheet: Sheet?,
  now: Moment,
) -> Str? {
  if saved.timing(now) is :coming { return "That evening hasn't begun." }
  if not saved.has_enough_at(number) {
    return "Only a table where three or four came can have a sheet."
  }

  if viewer.is_secretary { return none }
  if not saved.came_to(number).any(id => viewer.player_id == id) {
    return "You can only hand in the sheet of a table that you played at."
  }

  if sheet?.is_accepted == true {
    return "That sheet has been accepted, so speak to the secretary."
  }

  if saved.timing(now) is :over {
    return "That evening is over, so give the sheet to the secretary."
  }

  none
}

pub type SignUpChange = add | withdraw

// Returns why the viewer may not sign this player up or off, or none if they may. The screens ask
// this too, so they offer only what the server would allow.
pub fn sign_up_refusal(
  viewer: Viewer,
  saved: Evening,
  player_id: Str,
  change: SignUpChange,
  now: Moment,
) -> Str? {
  // A member can always sign up for an open evening, or withdraw, until it begins.
  claim if viewer.player_id == player_id
      and now < saved.starts
      and (saved.stage is :open or change is :withdraw) {
    result is none
  }

  if not viewer.is_secretary and viewer.player_id != player_id {
    return "You can only sign up or withdraw yourself."
  }

  evening_refusal(viewer, saved, change, now)
}

pub fn check_sign_up(
  viewer: Viewer,
  saved: Evening,
  player_id: Str,
  change: SignUpChange,
  now: Moment,
) {
  if sign_up_refusal(viewer, saved, player_id, change, now) is some(reason) {
    fail calls.forbidden(reason)
  }
}

pub fn may_change_others(
  viewer: Viewer,
  saved: Evening,
  change: SignUpChange,
  now: Moment,
) -> Bool {
  viewer.is_secretary and evening_refusal(viewer, saved, change, now) is none
}

fn evening_refusal(viewer: Viewer, saved: Evening, change: SignUpChange, now: Moment) -> Str? {
  if saved.is_final(now) { return "That evening is over." }
  if saved.timing(now) is not :coming and not viewer.is_secretary {
    return "This evening has begun, so speak to the secretary."
  }

  match (change, saved.stage) {
    (:add, :canceled) => "That evening has been canceled."
    (:add, :seated(_)) =>
      "Sign-ups closed when the seating was confirmed. The secretary can reopen them."
    else => none
  }
}
