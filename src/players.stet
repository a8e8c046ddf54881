// The roster, which the secretary keeps.
import calls
import unicode
import server/backend { Staff, Tx }
import ./state { Player, State }

pub type UserName = state.UserName

pub data RosterEntry { key id: Text, name: UserName }

export query roster(_: Staff, db: State) -> List<RosterEntry> {
  db.players.all_by(it => it.name).map(row => RosterEntry { id: row.key(), name: row.value().name })
}

// Adds a player who has no account, and returns their id.
export mutation add(_: Staff, edit db: State, edit tx: Tx, name: UserName) -> Text {
  if find_by_name(db, name) is not none { fail name_is_taken() }
  id = tx.new_id()
  db.players.insert(id, Player { name })
  id
}

fn find_by_name(db: State, name: Str) -> (Text, Player)? {
  db.players.find(it => it.name, unicode.name_key(name))
}

fn name_is_taken() -> calls.CallError {
  calls.invalid("Another player has that name. Add something to tell them apart.", field: "name")
}
