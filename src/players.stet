// The roster, which the secretary keeps. An account is let in by giving it a place on the roster.
import calls { Edit, Seen }
import fields
import unicode
import server/backend { Staff, Tx }
import server/members { Member }
import ./account
import ./letters
import ./roles
import ./roles { Role }
import ./sign_ups
import ./state { database, Player, State }

pub type UserName = state.UserName

// For a player who has no account, `email` is "" and `role` is a member's.
pub data RosterEntry { key id: Text, name: UserName, email: Text, role: Role, is_active: Bool }
pub RosterEntry is fields.Fields

pub data Newcomer { key account_id: Text, name: Text, email: Text }
pub data Roster { players: List<RosterEntry>, newcomers: List<Newcomer> }

export query roster(_: Staff) -> Roster {
  roster_of(database.state(), database.members().list().items)
}

fn roster_of(db: State, accounts: [Member]) -> Roster {
  by_id = Map.of(accounts, member => (member.id, email_and_role(member)))
  players = db.players.all_by(it => it.name).map(row => {
    Player { name, account_id, is_active, .. } = row.value()
    (email, role) = by_id.get(account_id else "") else ("", :member)
    RosterEntry { id: row.key(), name, email, role, is_active }
  })

  newcomers = accounts
    .filter(member => member.role < Role.secretary.rank() and not member.disabled)
    .filter(member => db.player_of(member.id) is none)
    .map(member => Newcomer {
      account_id: member.id,
      name: account.account_name(db, member.id),
      email: member.name,
    })

  Roster { players, newcomers }
}

fn email_and_role(member: Member) -> (Text, Role) { (member.name, roles.with_rank(member.role)) }

// Adds a player who has no account, and returns their id.
export mutation add(_: Staff, edit db: State, edit tx: Tx, name: UserName) -> Text {
  if find_by_name(db, name) is not none { fail name_is_taken() }
  id = tx.new_id()
  db.players.insert(id, Player { name })
  id
}

export mutation let_in(_: Staff, edit db: State, edit tx: Tx, account_id: Text, name: UserName) {
  if tx.members.get(account_id) is none { fail calls.not_found("That account has been removed.") }
  enroll(edit db, edit tx, account_id, name)
}

// If a player of this name has been playing without an account, the account takes over their
// record. Otherwise it's a new player's.
pub fn enroll(edit db: State, edit tx: Tx, account_id: Str, name: UserName) {
  if db.player_of(account_id) is some((_, player)) {
    fail calls.invalid("They're already on the roster, as {player.name}.")
  }

  (id, player) = find_by_name(db, name) else (tx.new_id(), Player { name })
  if player.account_id is not none { fail name_is_taken() }
  db.players.put(id, Player { ..player, account_id: Text(account_id), link_id: tx.new_id() })
  letters.tell_linked(db, edit tx, id)
}

pub fn is_enrolled_as(db: State, account_id: Str, name: Str) -> Bool {
  find_by_name(db, name) is some((_, player)) and player.account_id == account_id
}

// The player keeps their record, and the account its role, so only a member's is a newcomer's
// again. `seen` has the account's address and role.
export mutation unlink(_: Staff, edit db: State, edit tx: Tx, id: Text, seen: Seen<(Text, Role)>) {
  account_id = saved_player(db, id).account_id else return
  seen.check_unchanged(
    tx.members.get(account_id).map(member => email_and_role(member)) else ("", :member),
    "They have another account or role now, so look again.",
  )
  letters.tell_unlinked(db, edit tx, id)
  detach_account(edit db, id)
}

pub fn detach_account(edit db: State, id: Str) {
  db.players.put(id, Player { ..saved_player(db, id), account_id: none })
}

export mutation rename(_: Staff, edit db: State, id: Text, name: Edit<UserName>) -> UserName {
  player = saved_player(db, id)
  new_name = name.over(player.name)
  if namesakes(db, new_name).any(((other_id, _)) => other_id != id) { fail name_is_taken() }
  db.players.put(id, Player { ..player, name: new_name })
  new_name
}

// A player who has retired keeps their record, and can't be signed up.
export mutation set_active(_: Staff, edit db: State, edit tx: Tx, id: Text, is_active: Bool) {
  db.players.put(id, Player { ..saved_player(db, id), is_active })
  if not is_active { sign_ups.withdraw_from_all(edit db, edit tx, id) }
}

pub fn saved_player(db: State, id: Str) -> Player {
  db.players.get(id) else fail calls.not_found("That player isn't on the roster.")
}

pub fn player_name(db: State, player_id: Str) -> Text { saved_player(db, player_id).name }

// A roster from an earlier release may have two whose names read the same, so the closer is
// preferred.
fn find_by_name(db: State, name: Str) -> (Text, Player)? {
  if db.players.find(it => it.name, unicode.name_key(name)) is some(closest) { return closest }
  copy (try namesakes(db, name).first())
}

fn namesakes(db: State, name: Str) -> List<(Text, Player)> {
  key = state.reading_key(name)
  db.players.all().to_list().filter(((_, player)) => state.reading_key(player.name) == key)
}

fn name_is_taken() -> calls.CallError {
  calls.invalid("Another player has that name. Add something to tell them apart.", field: "name")
}
