// Who may see and do what. Queries and mutations don't test the user themselves. An export that's
// only for secretaries takes `Staff`, and any other begins by asking here for a Viewer.
import calls
import server/backend { User }
import ./roles { Role }
import ./state { State }

pub fn is_secretary(user: User) -> Bool { user.role >= Role.secretary.rank() }
pub fn is_admin(user: User) -> Bool { user.role >= Role.admin.rank() }

// Someone who may see the league. Only this module can make one, so whatever takes a Viewer can't
// be shown to a newcomer. A secretary needn't be a player.
pub check Viewer { pub readonly player_id: Text?, pub readonly is_secretary: Bool }

pub fn viewer(db: State, user: User) -> Viewer {
  player_id = db.player_of(user.id)?.0
  if player_id is none and not is_secretary(user) {
    fail calls.forbidden("The secretary hasn't let you in yet.").with_code("newcomer")
  }

  Viewer { player_id, is_secretary: is_secretary(user) }
}
