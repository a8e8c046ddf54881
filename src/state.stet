// What the server saves, and the rules that it follows. Rows are held in memory, and each change is
// synced to a log on disk before the reply is sent.
import unicode
import server/members
import server/private_rows { Private }
import server/saved_state
import server/store
import ./league/evening { Evening }
import ./league/proposal
import ./league/proposal { Basis, Proposal }
import ./roles { Role }
import ./league/season { Season }

// A form shows the message that follows each `where`.
pub type UserName = Text
  where not it.is_blank() and it.char_count() <= 100, "Enter a name of up to 100 characters."

// Someone on the league's roster. A player who has no account is signed up by the secretary.
pub data Player { name: UserName, account_id: Text? = none, is_active: Bool = true }

pub data PlayerIndexes { name: store.Index<Text>, account: store.Index<Text> }

pub PlayerIndexes is store.Indexes<Text, Player> {
  fn add_keys(edit self, _id: Text, player: Player) {
    // A seating shows only names, so no two players share one.
    @name.add_unique(unicode.name_key(player.name))
    if player.account_id is some(account_id) { @account.add_unique(account_id) }
  }
}

pub data EveningIndexes { season: store.Index<Text>, starts: store.Index<Moment> }

pub EveningIndexes is store.Indexes<Text, Evening> {
  fn add_keys(edit self, _id: Text, saved: Evening) {
    @season.add(saved.season_id)
    @starts.add(saved.starts)
  }
}

pub type State {
  pub names: store.Table<Text, UserName> = store.Table(),  // by account id
  pub players: store.Table<Text, Player, store.InMemory, PlayerIndexes> = store.Table(),
  pub seasons: store.Table<Text, Season> = store.Table(),
  pub evenings: store.Table<Text, Evening, store.InMemory, EveningIndexes> = store.Table(),
  pub proposals: store.Table<Text, Private<Proposal>> = store.Table(),  // by evening id
}

pub State is store.Tables

// Returns the player whose account this is, and their id.
pub fn State.player_of(self, account_id: Str) -> (Text, Player)? {
  @players.find(it => it.account, account_id)
}

// Returns a season, other than the one that has this id, that shares a day with `wanted`.
pub fn State.season_overlapping(self, id: Str, wanted: Season) -> Season? {
  all = @seasons.all().to_list()
  copy (try all.first_where(((other_id, other)) => other_id != id and other.overlaps(wanted))).1
}

pub fn State.evenings_in(self, season_id: Str) -> List<Evening> {
  @evenings.all_with_key(it => it.season, season_id).values()
}

pub fn State.basis_for(self, saved: Evening) -> Basis {
  its_season = @seasons.get(saved.season_id) else panic("an evening's season exists")
  proposal.basis_for(saved, @evenings_in(saved.season_id), its_season.required_evenings)
}

// The owner of every proposal. Members mustn't count on a table that may never be confirmed.
pub const secretaries = "secretaries"

pub fn State.put_proposal(edit self, evening_id: Str, take draft: Proposal) {
  @proposals.put(evening_id, Private(secretaries, draft))
}

pub const database = saved_state.Database<State>.new()

// Users sign in with an email address that they've shown is theirs. Their session is in a cookie.
pub const store_options: saved_state.Options = saved_state.Options {
  members: members.Options {
    token_transport: :cookie,
    names: :confirmed_emails,
    top_role: Role.admin.rank(),  // so that an admin who leaves can be removed by another
  },
}

pub State is saved_state.Stored {
  keeps_members = true
  keeps_jobs = true
  staff_role = Role.secretary.rank()  // The lowest rank for an export that takes `Staff`.

  // This runs after every change, whichever mutation, job or sign-up made it. If a rule is broken,
  // nothing is saved.
  fn rules(before: State, after: State, edit tx: saved_state.Tx) {
    // A new table won't compile until it's listed here.
    State { names, players, seasons, evenings, proposals } = after
    is_secretary = tx.role >= Role.secretary.rank()

    only_own_name = names.all_changes(before.names, (id, _, _) => id == tx.user_id)
    tx.guard_rule("only a secretary sets someone else's name", only_own_name or is_secretary)

    roster_is_same = players.all_changes(before.players, (_, _, _) => false)
    kept_roster =
      tx.keeps_rule("only a secretary changes the roster", roster_is_same or is_secretary)
    proved require kept_roster

    seasons_are_same = seasons.all_changes(before.seasons, (_, _, _) => false)
    kept_seasons =
      tx.keeps_rule("only a secretary changes a season", seasons_are_same or is_secretary)
    proved require kept_seasons

    only_own_sign_up = evenings.all_changes(before.evenings, (_, was, saved) => {
      is_own_sign_up(before.player_of(tx.user_id)?.0, was, saved, tx.now)
    })

    kept_evenings = tx.keeps_rule(
      "all that a member changes is their own sign-up, before the evening begins",
      only_own_sign_up or is_secretary,
    )
    proved require kept_evenings

    proposals_are_same = proposals.all_changes(before.proposals, (_, _, _) => false)
    kept_proposals =
      tx.keeps_rule("only a secretary changes a proposal", proposals_are_same or is_secretary)
    proved require kept_proposals

    only_up_to_date = evenings.all_changes(before.evenings, (id, was, saved) => {
      before.is_seated_as_proposed(id, was, saved)
    })

    kept_up_to_date = tx.keeps_rule(
      "a seating is only confirmed from a proposal that's up to date",
      only_up_to_date,
    )
    proved require kept_up_to_date

    past_is_fixed = evenings.all_changes(before.evenings, (_, was, saved) => {
      is_record_kept(was, saved, tx.now)
    })

    kept_past = tx.keeps_rule("only the no-shows change once an evening is over", past_is_fixed)
    proved require kept_past
  }

  // These run after every change too, and a new release tests them on the rows that it starts with.
  fn invariants(before: State, after: State, edit checks: saved_state.Checks) {
    are_apart = after.seasons.all_changes(before.seasons, (id, _, saved) => {
      after.season_overlapping(id, saved else return true) is none
    })

    checks.guard_rule("no two seasons share a day", are_apart)

    // This can be broken by saving an evening, or by changing its season.
    are_in_season = after.evenings.all_new_values(
      before.evenings,
      it => (it.season_id, it.notice.date),
      ((season_id, date)) => after.seasons.get(season_id)?.includes(date) == true,
    )
      and after.seasons.all_changes(before.seasons, (id, _, saved) => {
        after.evenings_in(id).all(it => saved?.includes(it.notice.date) == true)
      })

    checks.guard_rule("an evening is on one of its season's days", are_in_season)

    are_listed_once = after.evenings.all_new_values(
      before.evenings,
      it => it.sign_ups,
      ids => Set.of(ids).size == ids.size and ids.all(id => after.players.has(id)),
    )
    checks.guard_rule("each sign-up is a different player's", are_listed_once)

    are_fair = after.evenings.all_changes(before.evenings, (_, _, saved) => {
      saved?.has_fitting_seating() != false
    })

    checks.guard_rule("a seating is a fair one, of just those who have signed up", are_fair)
  }
}

fn is_own_sign_up(player_id: Text?, before: Evening?, after: Evening?, now: Moment) -> Bool {
  (some(id), some(was), some(saved)) = (player_id, before, after) else return false
  now < was.starts and (saved == was.with_sign_up(id) or saved == was.without_sign_up(id))
}

fn is_record_kept(before: Evening?, after: Evening?, now: Moment) -> Bool {
  was = before else return true
  was.timing(now) is not :over
    or (after is some(saved) and saved == Evening { ..was, no_shows: saved.no_shows })
}

// Whether an evening's tables are as they were, or else those of a proposal that nothing has
// overtaken. `self` is the State before the change.
fn State.is_seated_as_proposed(self, id: Str, before: Evening?, after: Evening?) -> Bool {
  saved = after else return true
  confirmed = saved.seating() else return true
  was = before else return false
  if was.seating() is some(earlier) and earlier.tables == confirmed.tables { return true }

  stored = @proposals.get(id) else return false
  draft = stored.read(private_rows.read_as(secretaries)) else return false
  draft.seating == confirmed
    and draft.basis.revision == saved.revision
    and draft.basis.player_ids() == saved.sign_ups
    and draft.basis == @basis_for(was)
}
