// Joining, signing in, and a user's own account.
import calls
import server/backend { Password, Session, User }
import ./access
import ./account_mail
import ./state { database, State }

pub type UserName = state.UserName

// Someone goes by the name that they joined with until they have one on the roster.
pub fn account_name(db: State, account_id: Str) -> Text {
  if db.player_of(account_id) is some((_, player)) { return player.name }
  db.names.get(account_id) else ""
}

pub data Me { id: Text, name: Text, player_id: Text?, is_secretary: Bool, is_admin: Bool }

export query me(user: User, db: State) -> Me {
  Me {
    id: user.id,
    name: account_name(db, user.id),
    player_id: db.player_of(user.id)?.0,
    is_secretary: access.is_secretary(user),
    is_admin: access.is_admin(user),
  }
}

// The page calls this twice: the first call mails a code, and the second brings it. Without that, a
// stranger could take someone's address, and be given their records by staff who go by it. Their
// name is saved in the transaction that adds them.
export mutation join(
  edit session: Session,
  name: UserName,
  email: Text,
  password: Password,
  code: Text?,
) by anyone {
  safe to repeat

  account_mail.check_can_send()
  backend.sign_up_with_code(edit session, email, password, code, database, (draft, user) => {
    draft.state.names.insert(user.id, name)
  })
}

export mutation sign_in(edit session: Session, email: Text, password: Password) by anyone {
  safe to repeat

  backend.sign_in(edit session, email, password, database)
}

export mutation change_password(
  edit session: Session,
  user: User,
  old_password: Password,
  new_password: Password,
) {
  backend.change_password(edit session, user, old_password, new_password, database, (_, _) => {})
}
