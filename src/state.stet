// What the server saves. Rows are held in memory, and each change is synced to a log on disk before
// the reply is sent. rules.stet has the rules that every change has to follow.
part rules
part rules/evenings, rules/proposals, rules/roster, rules/seatings, rules/sheets, rules/sign_ups

import unicode
import server/members
import server/private_rows { Private }
import server/saved_state
import server/store
import ../share/scoring { Line }
import ./league/evening
import ./league/evening { Evening }
import ./league/proposal
import ./league/proposal { Basis, Proposal }
import ./league/season { Season }
import ./league/seating { Entrant }
import ./roles { Role }

// A form shows the message that follows each `where`.
pub type UserName = Text
  where not it.is_blank() and it.char_count() <= 100, "Enter a name of up to 100 characters."

// Someone on the league's roster. A player who has no account is signed up by the secretary.
// `link_id` is new each time that an account is given this record.
pub data Player {
  name: UserName,
  account_id: Text? = none,
  link_id: Text = "",
  is_active: Bool = true,
}

// Names that a reader would take for the same have the same key. A page draws any run of spaces as
// one, and a name that's pasted in may have characters that don't show.
pub fn reading_key(name: Str) -> Text {
  var visible = ""
  for character in name.chars {
    if not unicode.is_default_ignorable(character) { visible.push_char(character) }
  }

  unicode.name_key(unicode.words(visible).join(" "))
}

pub data PlayerIndexes { name: store.Index<Text>, account: store.Index<Text> }

pub PlayerIndexes is store.Indexes<Text, Player> {
  fn add_keys(edit self, _id: Text, player: Player) {
    // A seating shows only names, so no two players share one.
    @name.add_unique(unicode.name_key(player.name))
    if player.account_id is some(account_id) { @account.add_unique(account_id) }
  }
}

pub data EveningIndexes { season: store.Index<Text>, starts: store.Index<Moment> }

pub EveningIndexes is store.Indexes<Text, Evening> {
  fn add_keys(edit self, _id: Text, saved: Evening) {
    @season.add(saved.season_id)
    @starts.add(saved.starts)
  }
}

// A table's score sheet. Each change gives it a new version, and only access.stet can read its
// lines.
pub data Sheet { version: Text, lines: Private<List<Line>>, is_accepted: Bool }

pub fn Sheet.new(version: Text, take lines: List<Line>, is_accepted: Bool) -> Sheet {
  Sheet { version, lines: Private(secretaries, lines), is_accepted }
}

// Only a claim can call this, so it shows nobody anything.
pub spec fn Sheet.saved_lines(self) -> [Line] {
  @lines.read(private_rows.read_as(@lines.owner)) else []
}

pub type State {
  pub names: store.Table<Text, UserName> = store.Table(),  // by account id
  pub players: store.Table<Text, Player, store.InMemory, PlayerIndexes> = store.Table(),
  pub seasons: store.Table<Text, Season> = store.Table(),
  pub evenings: store.Table<Text, Evening, store.InMemory, EveningIndexes> = store.Table(),
  proposals: store.Table<Text, Private<Proposal>> = store.Table(),  // by evening id
  pub sheets: store.Table<(Text, Int), Sheet> = store.Table(),  // by evening id and table number
}

pub State is store.Tables

// Returns the player whose account this is, and their id.
pub fn State.player_of(self, account_id: Str) -> (Text, Player)? {
  claim if result is some((id, player)) {
    @players.row(id) == player and player.account_id == account_id
  }

  @players.find(it => it.account, account_id)
}

// Returns a season, other than the one that has this id, that shares a day with `wanted`.
pub fn State.season_overlapping(self, id: Str, wanted: Season) -> Season? {
  claim (result is none) == every other_id: Text {
    if @seasons.row(other_id) is some(other) { other_id == id or not other.overlaps(wanted) }
  }

  all = @seasons.all().to_list()
  copy (try all.first_where(((other_id, other)) => other_id != id and other.overlaps(wanted))).1
}

// Whether an evening that isn't canceled, other than the one that has this id, starts at this
// moment. It may be another season's.
pub fn State.is_start_taken(self, id: Str, starts: Moment) -> Bool {
  // The rule and the code both call this, so only its claim would notice a mistake in it.
  claim result == any other_id: Text {
    @evenings.row(other_id) is some(other)
      and other_id != id
      and other.starts == starts
      and other.stage is not :canceled
  }

  rows = @evenings.all_with_key(it => it.starts, starts).to_list()
  rows.any(((other_id, other)) => other_id != id and other.stage is not :canceled)
}

// The numbers of an evening's tables that have a sheet, accepted or not.
pub fn State.scored_tables(self, evening_id: Text) -> List<Int> {
  // The rule and the code both call this, so only its claim would notice a sheet that it missed.
  claim every number: Int {
    if @sheets.row((evening_id, number)) is not none { result.has(number) }
  }

  @sheets.all().under(evening_id).keys().map(key => key.1)
}

// With their ids, and the soonest first.
pub fn State.evenings_not_over(self, now: Moment) -> List<(Text, Evening)> {
  @evenings.all_by(it => it.starts).after(now - evening.length).to_list()
}

// A season's evenings with their ids, and the earliest first.
pub fn State.evenings_by_start(self, season_id: Str) -> List<(Text, Evening)> {
  var rows = @evenings.all_with_key(it => it.season, season_id).to_list()
  rows.sort_by(((_, saved)) => saved.starts)
  rows
}

pub fn State.evenings_in(self, season_id: Str) -> List<Evening> {
  claim result == @evenings.entries().map(row => row.1).filter(it => it.season_id == season_id)

  rows = @evenings.all_with_key(it => it.season, season_id).to_list()

  // The index gives the same rows as a filter of the whole table, and both are in order of id.
  spec wanted = @evenings.entries().filter(row => row.1.season_id == season_id)
  prove every row in rows {
    identical(@evenings.row(row.0), some(row.1)) and row.1.season_id == season_id
  }

  prove every row in wanted {
    identical(@evenings.row(row.0), some(row.1)) and row.1.season_id == season_id
  }

  prove @evenings.entries().strictly_sorted((a, b) => a.0 < b.0)
  prove wanted.strictly_sorted((a, b) => a.0 < b.0)
  prove rows.strictly_sorted((a, b) => a.0 < b.0)
  proof same_members_sorted(rows, wanted, (a, b) => a.0 < b.0)
  rows.map(row => row.1)
}

// Whether an entrant's figures are what the season's saved evenings before this one add up to.
pub spec fn State.bears_out(self, saved: Evening, entrant: Entrant) -> Bool {
  its_season = @seasons.row(saved.season_id) else return false
  all = @evenings.entries().map(row => row.1).filter(it => it.season_id == saved.season_id)
  earlier = all.filter(it => it.starts < saved.starts)
  counted = earlier.count(it => it.counts_for(entrant.player_id))
  entrant.owed == max(0, its_season.required_evenings - counted)
    and entrant.times_waited == earlier.count(it => it.kept_waiting(entrant.player_id))
}

pub fn State.basis_for(self, saved: Evening) -> Basis {
  claim result.player_ids() == saved.sign_ups and result.revision == saved.revision
  claim result.table_limit == saved.notice.table_limit
  claim every it in result.entrants { @bears_out(saved, it) }

  its_season = @seasons.get(saved.season_id) else panic("an evening's season exists")
  proposal.basis_for(saved, @evenings_in(saved.season_id), its_season.required_evenings)
}

// The owner of every proposal and every sheet's lines. Members mustn't count on a table that may
// never be confirmed, or on figures that may never be accepted.
pub const secretaries = "secretaries"

// Only a claim can call this, so it shows nobody anything.
pub spec fn State.saved_proposal(self, evening_id: Str) -> Proposal? {
  (try @proposals.row(evening_id)).read(private_rows.read_as(secretaries))
}

pub fn State.sealed_proposal(self, evening_id: Str) -> Private<Proposal>? {
  @proposals.get(evening_id)
}

pub fn State.remove_proposal(edit self, evening_id: Str) { @proposals.remove(evening_id) }

pub fn State.put_proposal(edit self, evening_id: Str, take draft: Proposal) {
  @proposals.put(evening_id, Private(secretaries, draft))
}

pub const database = saved_state.Database<State>.new()

// Users sign in with an email address that they've shown is theirs. Their session is in a cookie.
pub const store_options: saved_state.Options = saved_state.Options {
  members: members.Options {
    token_transport: :cookie,
    names: :confirmed_emails,
    top_role: Role.admin.rank(),  // so that an admin who leaves can be removed by another
  },
}
