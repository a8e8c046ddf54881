// Who may see and do what. Queries and mutations don't test the user themselves. An export that's
// only for secretaries takes `Staff`, and any other asks here.
import server/backend { User }
import ./roles { Role }

pub fn is_secretary(user: User) -> Bool { user.role >= Role.secretary.rank() }
pub fn is_admin(user: User) -> Bool { user.role >= Role.admin.rank() }
