// The league that a scene plays in, and its evenings. People go by their names, and a list of them
// is written as "ann bo cy". The first admin is "secretary", and does whatever names nobody else.
import calls { Edit, Seen }
import test_tabs { BrowserTab }
import server/scenarios { TestClient }
import ../../share/scoring { Entry }
import ../account { joined, signed_in }
import ../charts { Seat }
import ../evenings { Notice }
import ../people { invited }
import ../players
import ../proposals
import ../rankings
import ../roles { Role }
import ../schedule { EveningPage }
import ../seasons
import ../sheets { TableSheet, TableState }
import ../sign_ups
import ./dates { notice_for, spring }

// Returns someone who has joined and been let in, and their id on the roster.
pub fn member(name: Str) -> (TestClient, Text) {
  (client, secretary) = (joined(name), signed_in("admin"))
  secretary.send(Server.players.let_in(client.send(Server.account.me()).id, name))
  (copy client, player_id_of(client) else panic("they've been let in"))
}

pub fn player_id_of(client: TestClient) -> Text? { client.send(Server.account.me()).player_id }

// What it takes to unlink their account.
pub fn account_seen(name: Str, role: Role = :member) -> Seen<(Text, Role)> {
  Seen.of(("{name}@example.com", role))
}

pub fn each_name(names: Str) -> List<Text> { names.words().list().map(name => Text(name)) }

pub data League {
  secretary: TestClient,
  season_id: Text,  // the spring season's
  clients: Map<Text, TestClient>,
  player_ids: Map<Text, Text>,
}

// Starts the spring season. All are on the roster, apart from the newcomers and the first admin.
pub fn League.new(
  members: Str = "",
  no_account: Str = "",
  secretaries: Str = "",
  newcomers: Str = "",
  required: Int = 3,
) -> League {
  secretary = signed_in("admin")
  season_id = secretary.send(Server.seasons.add(spring(required)))
  var league = League { secretary, season_id, clients: Map(), player_ids: Map() }
  for name in each_name(members) {
    (client, id) = member(name)
    league.clients[name] = client
    league.player_ids[name] = id
  }

  for name in each_name(secretaries) {
    (client, _) = invited(name, :secretary)
    league.player_ids[name] = player_id_of(client) else panic("an invitation enrolls them")
    league.clients[name] = client
  }

  for name in each_name(newcomers) { league.clients[name] = joined(name) }
  league.add_players(no_account)
  league
}

// The league that's on the server already, with a client for each of these members.
pub fn League.as_saved(members: Str = "") -> League {
  secretary = signed_in("admin")
  roster = secretary.send(Server.players.roster()).players
  League {
    secretary,
    season_id: secretary.send(Server.seasons.choose(none)).all[0].id,
    clients: Map.of(each_name(members), name => (name, signed_in(name))),
    player_ids: Map.of(roster, it => (Text(it.name), it.id)),
  }
}

// Adds players who have no accounts.
pub fn League.add_players(edit self, names: Str) {
  for name in each_name(names) {
    @player_ids[name] = @secretary.send(Server.players.add(name))
  }
}

pub fn League.client(self, name: Str) -> TestClient {
  if name == "secretary" { return @secretary }
  copy (@clients.get(name) else panic("they have no account"))
}

pub fn League.id_of(self, name: Str) -> Text {
  copy (@player_ids.get(name) else panic("they aren't on the roster"))
}

// The season's ranking, as in "1 ann 880, 1 bo 880, 3 di 100".
pub fn League.ranking(self, viewer: Str) -> Text {
  rows = @client(viewer).send(Server.rankings.of_season(@season_id))
  rows.map(it => "{it.place} {it.name} {it.total}").join(", ")
}

pub fn League.account_id_of(self, name: Str) -> Text { @client(name).send(Server.account.me()).id }

pub fn League.let_in(self, account: Str, roster_name: Str) {
  @secretary.send(Server.players.let_in(@account_id_of(account), Text(roster_name)))
}

pub fn League.unlink(self, account: Str, roster_name: Str) {
  @secretary.send(Server.players.unlink(@id_of(roster_name), account_seen(account)))
}

pub fn League.retire(self, name: Str) {
  @secretary.send(Server.players.set_active(@id_of(name), false))
}

// Posts an evening, and signs these players up in this order.
pub fn League.post(self, date: Str, names: Str = "", tables: Int = 2) -> Night {
  @post_notice(notice_for(date, tables), names)
}

pub fn League.post_notice(self, notice: Notice, names: Str = "") -> Night {
  night = Night { league: self, id: @secretary.send(Server.evenings.post(notice)) }
  night.sign_up(names)
  night
}

// The same as `post`, and then confirms a seating.
pub fn League.seat(self, date: Str, names: Str, tables: Int = 2) -> Night {
  night = @post(date, names, tables)
  night.seat()
  night
}

// An evening that has been posted.
pub data Night { league: League, id: Text }

pub fn Night.client(self, name: Str) -> TestClient { @league.client(name) }
pub fn Night.id_of(self, name: Str) -> Text { @league.id_of(name) }

pub fn Night.open_tab(self, name: Str) -> BrowserTab { @client(name).open_tab("/evenings/{@id}") }

pub fn Night.page(self, viewer: Str = "secretary") -> EveningPage {
  @client(viewer).send(Server.schedule.one(@id))
}

pub fn Night.signed_up(self, viewer: Str = "secretary") -> Text {
  @page(viewer).sign_ups.map(entry => entry.name).join(" ")
}

// The confirmed seating, as in "A B C | D E F + G", where G waits.
pub fn Night.seating(self, viewer: Str = "secretary") -> Text {
  chart = @page(viewer).chart else return "none"
  tables = chart.tables.map(table => names_in(table.seats)).join(" | ")
  if chart.waiting.is_empty() { tables } else { "{tables} + {names_in(chart.waiting)}" }
}

fn names_in(seats: [Seat]) -> Text { seats.map(seat => seat.name).join(" ") }

pub fn Night.sign_up(self, names: Str, by: Str = "secretary") {
  for name in each_name(names) { @client(by).send(Server.sign_ups.add(@id, @id_of(name))) }
}

pub fn Night.withdraw(self, names: Str, by: Str = "secretary") {
  for name in each_name(names) {
    @client(by).send(Server.sign_ups.withdraw(@id, @id_of(name)))
  }
}

// Each withdraws themselves, in turn.
pub fn Night.drop_out(self, names: Str) {
  for name in each_name(names) { @withdraw(name, by: name) }
}

pub fn Night.mark(self, name: Str, is_no_show: Bool = true, by: Str = "secretary") {
  @client(by).send(Server.evenings.set_no_show(@id, @id_of(name), is_no_show))
}

// Proposes a seating, and returns what it takes to confirm it.
pub fn Night.propose(self, by: Str = "secretary") -> Seen<Text> {
  @client(by).send(Server.proposals.propose(@id))
  Seen.of(@client(by).send(Server.proposals.current(@id))?.version else panic("just proposed"))
}

pub fn Night.swap(self, proposal: Seen<Text>, first: Str, second: Str, by: Str = "secretary") {
  @client(by).send(Server.proposals.swap(@id, proposal, @id_of(first), @id_of(second)))
}

pub fn Night.confirm(self, proposal: Seen<Text>, by: Str = "secretary") {
  @client(by).send(Server.proposals.confirm(@id, proposal))
}

// Proposes a seating and confirms it.
pub fn Night.seat(self, by: Str = "secretary") { @confirm(@propose(by), by) }

// What it takes to reopen the evening as it's seated now.
pub fn Night.tables_seen(self) -> Seen<List<List<Text>>> {
  tables = @page().chart?.tables else []
  Seen.of(tables.map(table => table.seats.map(seat => seat.player_id)))
}

pub fn Night.reopen(self, by: Str = "secretary") {
  @client(by).send(Server.proposals.reopen(@id, @tables_seen()))
}

pub fn Night.notice(self) -> Notice { @page().listed.notice }

pub fn Night.update(self, notice: Notice) {
  _ = @league.secretary.send(Server.evenings.update(@id, Edit.of(@notice(), notice)))
}

pub fn Night.cancel(self) {
  @league.secretary.send(Server.evenings.cancel(@id, Seen.of(@notice())))
}

pub fn Night.restore(self) { @league.secretary.send(Server.evenings.restore(@id)) }

pub fn Night.delete(self) {
  @league.secretary.send(Server.evenings.remove(@id, Seen.of(@notice())))
}

// Each line has points/won/lost.
pub const the_sheet = "ann 412/9/1, bo 188/7/3, cy -46/3/4, di 0/0/0"

// Reads lines as `the_sheet` has them.
pub fn Night.entries(self, sheet: Str) -> List<Entry> {
  sheet.split(',').list().map(line => {
    (name, some(figures)) = line.trim().cut(' ') else panic("a line has figures")
    [points, won, lost] =
      figures.split('/').list().filter_map(it => it.to_int()) else panic("three")
    Entry { player_id: @id_of(name), points, won, lost }
  })
}

pub fn Night.sheet(self, viewer: Str = "secretary", number: Int = 1) -> TableSheet {
  copy @client(viewer).send(Server.sheets.of_evening(@id))[number - 1]
}

// What it takes to save, accept or remove this table's sheet as it is now.
pub fn Night.sheet_seen(self, number: Int = 1) -> Seen<TableState> {
  Seen.of(@sheet(number: number).state)
}

pub fn Night.save_sheet(self, by: Str, sheet: Str, number: Int = 1) {
  @client(by).send(Server.sheets.save(@id, number, @sheet_seen(number), @entries(sheet)))
}

pub fn Night.accept_sheet(self, by: Str = "secretary") {
  @client(by).send(Server.sheets.accept(@id, 1, @sheet_seen()))
}

pub fn Night.remove_sheet(self, by: Str = "secretary") {
  @client(by).send(Server.sheets.remove(@id, 1, @sheet_seen()))
}

pub fn Night.results(self, viewer: Str = "secretary", number: Int = 1) -> Text {
  @sheet(viewer, number).lines.map(it => "{it.name} {it.result}").join(", ")
}
