// Runs generated seasons on the server and on a plain model, which is written from README.md and
// NOTES.md, and shares no code with the server. It's told who sits with whom in a new seating,
// which src/league tests.
import calls { Seen }
import server/scenarios { wait }
import ../share/scoring { Entry }
import ./charts { Chart }
import ./evenings { Notice }
import ./helpers/dates { notice_for }
import ./helpers/leagues { League, Night }
import ./main { play }
import ./players
import ./proposals
import ./rankings
import ./schedule
import ./sheets { TableState }
import ./standings { Standing }

type Which = Int where 0 <= it <= 3  // of the four evenings
type Day = Int where 0 <= it <= 5    // after March 1
type Who = Int where 0 <= it <= 6
type TableCount = Int where 1 <= it <= 2
type Luck = Int where 0 <= it <= 3  // This picks a sheet's figures, from few enough that many tie.

type Step =
  | sign_up(Who)
  | withdraw(Who)
  | propose
  | confirm(may_be_final: Bool)
  | propose_and_confirm
  | reopen
  | cancel
  | restore
  | set_tables(TableCount)
  | move(Day)
  | set_no_show(Who, Bool)
  | set_active(Who, Bool)
  | hand_in(TableCount, Luck)  // by player 0, who is a member
  | save_sheet(TableCount, Luck)
  | accept_sheet(TableCount)
  | remove_sheet(TableCount)
  | wait_half_a_day

// The sign-ups' count of changes, the number of tables, and the queue's figures.
type Grounds = (Int, Int, List<(Int, (Int, Int))>)

data ModelSheet { players: List<Int>, luck: Luck, is_accepted: Bool }

data ModelNight {
  starts_at_hour: Int,
  sign_ups: List<Int>,
  tables: Int = 1,
  changes: Int = 0,
  is_canceled: Bool = false,
  proposed_on: Grounds? = none,
  sitting: List<Int> = [],  // This is empty until it's seated.
  waiting: List<Int> = [],
  no_shows: List<Int> = [],
  groups: List<List<Int>> = [],          // who is at each table
  sheets: Map<Int, ModelSheet> = Map(),  // by table number
}

data Model { nights: List<ModelNight>, hour: Int = 0, retired: List<Int> = [] }

fn ModelNight.is_seated(self) -> Bool { not @sitting.is_empty() }
fn ModelNight.counts(self, who: Int) -> Bool { @sitting.has(who) and not @no_shows.has(who) }

fn ModelNight.take_back(edit self) { (@sitting, @waiting, @groups) = ([], [], []) }

fn ModelNight.withdraw(edit self, who: Int) {
  if not @sign_ups.has(who) { return }
  @sign_ups.retain(it => it != who)
  @waiting.retain(it => it != who)
  @changes += 1
  if not @sitting.has(who) { return }

  @sitting.retain(it => it != who)
  @no_shows.retain(it => it != who)
  table = @groups.find_where(group => group.has(who)) else panic("they sit somewhere")
  chair = @groups[table].find(who) else panic("it's their table")
  if not @waiting.is_empty() {
    next = @waiting.remove(0)
    @groups[table][chair] = next
    @sitting.push(next)
  } else if @groups[table].size == 4 {
    _ = @groups[table].remove(chair)
  } else {
    @take_back()
  }
}

fn ModelNight.came(self, table: Int) -> List<Int> {
  group = @groups.get(table - 1) else return []
  group.filter(who => not @no_shows.has(who))
}

// A player's points, games won and games lost.
fn line_of(who: Int, luck: Luck) -> (Int, Int, Int) {
  [(0, 0, 0), (120, 2, 0), (-300, 1, 3), (45, 3, 1)][(who + luck) % 4]
}

fn ModelSheet.result_of(self, who: Int) -> Int {
  (points, won, lost) = line_of(who, @luck)
  var sum = points + 50 * won - 50 * lost
  for other in @players {
    if other != who {
      sum += line_of(other, @luck).2 * if @players.size == 3 { 40 } else { 30 }
    }
  }

  sum
}

// A player's results by date, each with whether it's dropped.
fn Model.results_of(self, who: Int) -> List<(Int, Bool)> {
  var results = List<(Int, Bool)>()
  for night in @nights.sorted_by(it => it.starts_at_hour) {
    for _, sheet in night.sheets {
      if sheet.is_accepted and sheet.players.has(who) {
        results.push((sheet.result_of(who), false))
      }
    }
  }

  // Three of the four evenings are required.
  if results.size == 4 {
    var worst = 0
    for i in 1..4 {
      if results[i].0 <= results[worst].0 { worst = i }
    }

    results[worst].1 = true
  }

  results
}

fn Model.total(self, who: Int) -> Int { @results_of(who).filter(it => not it.1).sum(it => it.0) }

// Each row has the place, the name, the total and the number of results.
fn Model.ranking(self) -> List<Text> {
  ranked = List
    .filled_by(7, who => Int(who))
    .filter(who => not @results_of(who).is_empty())
    .sorted_by(who => (-@total(who), who))
  var rows = List<Text>(), place = 1
  for i, who in ranked {
    if i > 0 and @total(who) != @total(ranked[i - 1]) { place = i + 1 }
    rows.push("{place} {who} {@total(who)} {@results_of(who).size}")
  }

  rows
}

fn Model.can_have_sheet(self, night: ModelNight, table: Int) -> Bool {
  night.starts_at_hour <= @hour and night.came(table).size >= 3
}

// Tries every number of tables of three and of four.
fn most_seats(players: Int, tables: Int) -> Int {
  var most = 0
  for fours in 0..=tables {
    for threes in 0..=tables - fours {
      if 4 * fours + 3 * threes <= players { most = max(most, 4 * fours + 3 * threes) }
    }
  }

  most
}

fn Model.owed(self, who: Int) -> Int { max(0, 3 - @nights.count(it => it.counts(who))) }
fn Model.waited(self, who: Int) -> Int { @nights.count(it => it.waiting.has(who)) }

// What they owe at this evening, and how often they've waited before it.
fn Model.figures(self, night: ModelNight, who: Int) -> (Int, Int) {
  so_far = Model { nights: @nights.filter(it => it.starts_at_hour < night.starts_at_hour) }
  (so_far.owed(who), so_far.waited(who))
}

fn Model.grounds(self, night: ModelNight) -> Grounds {
  (night.changes, night.tables, night.sign_ups.map(who => (who, @figures(night, who))))
}

fn Model.queue(self, night: ModelNight) -> List<Int> {
  var left = copy night.sign_ups, line = List<Int>()
  while not left.is_empty() {
    var next = 0
    for i, who in left {
      if @figures(night, who) > @figures(night, left[next]) { next = i }
    }

    line.push(left.remove(next))
  }

  line
}

fn Model.is_taken(self, number: Which, hour: Int) -> Bool {
  for other, night in @nights {
    if other != number and not night.is_canceled and night.starts_at_hour == hour { return true }
  }

  false
}

// The evening on a player's home page.
fn Model.next_for(self, who: Int) -> Int? {
  var best: Int? = none, best_gap = 0
  for number, night in @nights {
    if night.is_canceled or @hour >= night.starts_at_hour + 12 { continue }
    if not night.sign_ups.has(who) or (night.is_seated() and night.no_shows.has(who)) { continue }
    gap = night.starts_at_hour - @hour
    if best is none or gap.abs() < best_gap.abs() or (gap > 0 and gap == -best_gap) {
      (best, best_gap) = (number, gap)
    }
  }

  best
}

// Returns whether the step is allowed.
fn Model.take_step(edit self, number: Which, step: Step) -> Bool {
  var night = copy @nights[number]
  is_final = night.is_seated() and @hour >= night.starts_at_hour + 12
  is_open = not night.is_seated() and not night.is_canceled
  is_about_sheet = step is (:save_sheet(_, _) | :accept_sheet(_) | :remove_sheet(_))
  if is_final
      and not is_about_sheet
      and step is not (:set_no_show(_, _) | :set_active(_, _) | :wait_half_a_day) {
    return false
  }

  is_fixed_by_sheet = night.sheets.any((table, _) => match step {
    :reopen | :cancel => true
    :move(day) => 9 + 24 * day != night.starts_at_hour
    :withdraw(who) => night.sitting.has(who)
    :set_no_show(who, mark) => night.groups[table - 1].has(who) and night.no_shows.has(who) != mark
    else => false
  })

  if is_fixed_by_sheet { return false }

  match step {
    :sign_up(who) => {
      if not is_open or @retired.has(who) { return false }
      if not night.sign_ups.has(who) {
        night.sign_ups.push(who)
        night.changes += 1
      }
    }
    :withdraw(who) => night.withdraw(who)
    :propose => {
      if not is_open or night.sign_ups.size < 3 { return false }
      night.proposed_on = @grounds(night)
    }
    :confirm(may_be_final) => {
      if not is_open or night.proposed_on != @grounds(night) { return false }
      if @hour >= night.starts_at_hour + 12 and not may_be_final { return false }
      (line, seats) = (@queue(night), most_seats(night.sign_ups.size, night.tables))
      (night.sitting, night.waiting) = (line[..seats].list(), line[seats..].list())
      night.no_shows.retain(who => line[..seats].has(who))
      night.proposed_on = none
    }
    :propose_and_confirm =>
      return @take_step(number, :propose) and @take_step(number, :confirm(true))
    :reopen => night.take_back()
    :cancel => {
      night.take_back()
      (night.is_canceled, night.proposed_on) = (true, none)
    }
    :restore => {
      if @is_taken(number, night.starts_at_hour) { return false }
      night.is_canceled = false
    }
    :set_tables(tables) => {
      seats = most_seats(night.sign_ups.size, tables)
      if night.is_seated() and seats != night.sitting.size { return false }
      night.tables = tables
    }
    :move(day) => {
      hour = 9 + 24 * day
      if hour == night.starts_at_hour { return true }
      if hour <= @hour or night.sign_ups.any(who => @retired.has(who)) { return false }
      if @is_taken(number, hour) { return false }
      (night.starts_at_hour, night.no_shows) = (hour, [])
    }
    :set_no_show(who, is_no_show) => {
      if @hour < night.starts_at_hour or not night.sitting.has(who) { return false }
      night.no_shows.retain(it => it != who)
      if is_no_show { night.no_shows.push(who) }
    }
    :set_active(who, true) => @retired.retain(it => it != who)
    :set_active(who, false) => {
      @retired.push(who)
      for edit other in @nights {
        if @hour < other.starts_at_hour { other.withdraw(who) }
      }

      return true
    }
    :hand_in(table, luck) => {
      if not @can_have_sheet(night, table) or not night.came(table).has(0) { return false }
      if night.sheets.get(table)?.is_accepted == true { return false }
      night.sheets[table] = ModelSheet { players: night.came(table), luck, is_accepted: false }
    }
    :save_sheet(table, luck) => {
      if not @can_have_sheet(night, table) { return false }
      night.sheets[table] = ModelSheet { players: night.came(table), luck, is_accepted: true }
    }
    :accept_sheet(table) => {
      edit sheet = night.sheets.get(table) else return false
      sheet.is_accepted = true
    }
    :remove_sheet(table) => if night.sheets.swap_remove(table) is none { return false }
    :wait_half_a_day => @hour += 12
  }

  @nights[number] = night
  true
}

// The rest of this file runs the real league, where each player is named by their number.

fn take_step(night: Night, step: Step) {
  (secretary, id) = (night.client("secretary"), night.id)
  match step {
    :sign_up(who) => night.sign_up("{who}")
    :withdraw(who) => night.withdraw("{who}")
    :propose => _ = night.propose()
    :confirm(may_be_final) => confirm_current(night, may_be_final)
    :propose_and_confirm => secretary.send(Server.proposals.confirm(id, night.propose(), true))
    :reopen => night.reopen()
    :cancel => night.cancel()
    :restore => night.restore()
    :set_tables(tables) => night.update(Notice { ..night.notice(), table_limit: tables })
    :move(day) => night.update(notice_for("2027-03-0{day + 1}", night.notice().table_limit))
    :set_no_show(who, is_no_show) => night.mark("{who}", is_no_show)
    :set_active(who, is_active) =>
      secretary.send(Server.players.set_active(night.id_of("{who}"), is_active))
    :hand_in(table, luck) => save_sheet(night, "0", table, luck)
    :save_sheet(table, luck) => save_sheet(night, "secretary", table, luck)
    :accept_sheet(table) =>
      secretary.send(Server.sheets.accept(id, table, table_seen(night, table)))
    :remove_sheet(table) =>
      secretary.send(Server.sheets.remove(id, table, table_seen(night, table)))
    :wait_half_a_day => wait(12h)
  }
}

// These send their call even if there's no such proposal or table, for the server to refuse.
fn confirm_current(night: Night, may_be_final: Bool) {
  secretary = night.client("secretary")
  version = secretary.send(Server.proposals.current(night.id))?.version else ""
  secretary.send(Server.proposals.confirm(night.id, Seen.of(version), may_be_final))
}

fn save_sheet(night: Night, by: Str, table: Int, luck: Luck) {
  seen = table_seen(night, table)
  entries = seen.value.came.map(player_id => {
    (points, won, lost) = line_of(who_is(night.league, player_id), luck)
    Entry { player_id, points, won, lost }
  })

  night.client(by).send(Server.sheets.save(night.id, table, seen, entries))
}

fn table_seen(night: Night, table: Int) -> Seen<TableState> {
  all = night.client("secretary").send(Server.sheets.of_evening(night.id))
  Seen.of(all.get(table - 1)?.state else TableState { sheet_version: none, seated: [], came: [] })
}

fn who_is(league: League, player_id: Text) -> Int {
  for who in 0..7 {
    if league.id_of("{who}") == player_id { return who }
  }

  panic("they're a player")
}

fn groups_at(night: Night) -> List<List<Int>> {
  night.tables_seen().value.map(ids => ids.map(id => who_is(night.league, id)))
}

fn expect_scores_to_match(league: League, nights: [Night], model: Model) {
  player_0 = league.client("0")
  rows = player_0.send(Server.rankings.of_season(league.season_id))
  expect rows.map(it => "{it.place} {it.name} {it.total} {it.result_count}") == model.ranking()
  for row in rows {
    results = player_0.send(Server.rankings.results(league.season_id, row.player_id))
    expect results.map(it => (it.value, it.is_dropped))
      == model.results_of(who_is(league, row.player_id))
  }

  listed_ids = league.secretary.send(Server.sheets.outstanding()).map(it => it.evening_id)
  for number, night in model.nights {
    expect listed_ids.has(nights[number].id) == [1, 2].any(table => {
      model.can_have_sheet(night, table) and night.sheets.get(table)?.is_accepted != true
    })

    for shown in player_0.send(Server.sheets.of_evening(nights[number].id)) {
      var expected = List<Text>()
      if night.sheets.get(shown.number) is some(sheet)
          and (sheet.is_accepted or night.groups[shown.number - 1].has(0)) {
        expected = night.came(shown.number).map(who => "{who} {sheet.result_of(who)}")
      }

      expect shown.lines.map(it => "{it.name} {it.result}") == expected
    }
  }
}

fn named(players: [Int]) -> List<Text> { players.map(who => "{who}") }

fn expect_to_match(league: League, nights: [Night], model: Model) {
  for number, night in model.nights {
    page = nights[number].page()
    chart = page.chart else Chart { tables: [], waiting: [] }
    expect page.sign_ups.map(it => it.name) == named(night.sign_ups)
    expect page.sign_ups.map(it => it.owed)
      == night.sign_ups.map(who => model.figures(night, who).0)
    expect chart.tables.flat_map(it => it.seats).map(it => it.name).sorted()
      == named(night.sitting.sorted())
    expect chart.waiting.map(it => it.name) == named(night.waiting)
    expect (page.listed.status is :canceled) == night.is_canceled
  }

  expect league.client("0").send(Server.schedule.next())?.id
    == model.next_for(0).map(it => nights[it].id)

  for row in league.secretary.send(Server.standings.of_season(league.season_id)) {
    who = row.name.to_int() else panic("each name is a number")
    played = model.nights.count(it => it.counts(who) and it.starts_at_hour <= model.hour)
    booked = model.nights.count(it => it.counts(who)) - played
    expect row.standing == Standing {
      played,
      booked,
      still_to_play: max(0, 3 - played),
      owed: model.owed(who),
      times_waited: model.waited(who),
    }
  }
}

// There are four evenings of one table, a day apart, and six of the seven players have signed up
// for each. The first begins nine hours into the scene.
fn compare(steps: [(Which, Step)]) {
  play(() => {
    league = League(members: "0", no_account: "1 2 3 4 5 6")
    nights =
      List.filled_by(4, number => league.post("2027-03-0{number + 1}", "0 1 2 3 4 5", tables: 1))
    var model = Model {
      nights: List.filled_by(4, number => ModelNight {
        starts_at_hour: 9 + 24 * number,
        sign_ups: [0, 1, 2, 3, 4, 5],
      }),
    }

    for (number, step) in steps {
      if model.take_step(number, step) {
        take_step(nights[number], step)
      } else {
        // A broken rule would be a 500, and not one of these.
        expect take_step(nights[number], step) fails e and e.kind is (:invalid | :forbidden)
      }

      expect_to_match(league, nights, model)
      if model.nights[number].groups.is_empty() {
        model.nights[number].groups = groups_at(nights[number])
      }

      for i, night in model.nights { expect groups_at(nights[i]) == night.groups }
      expect_scores_to_match(league, nights, model)
    }
  })
}

type Steps = List<(Which, Step)> where it.size <= 24

// Little can happen until an evening is seated, so some of them are to begin with.
test "the server agrees with a plain model of a season" (seated: [Bool; 4], steps: Steps)
    with scenarios {
  set_time_limit(5m)
  var all = List<(Which, Step)>()
  for number in 0..4 {
    if seated[number] { all.push((number, :propose_and_confirm)) }
  }

  compare(all + steps)
}

// Every evening is seated and has a sheet to begin with. The last is under way, at two tables, and
// every step is tried there as well.
test "the server agrees with the model about the sheets and the ranking" (
  luck: [Luck; 4],
  steps: Steps,
) with scenarios {
  set_time_limit(5m)
  var all: List<(Which, Step)> = [(2, :set_tables(2)), (3, :set_tables(2)), (3, :sign_up(6))]
  for number in 0..4 {
    if number > 0 { all.push((number, :wait_half_a_day)) }
    all.push((number, :propose_and_confirm))
    all.push((number, :wait_half_a_day))
    all.push((number, :save_sheet(1, luck[number])))
  }

  all.push((3, :hand_in(2, luck[0])))
  for (number, step) in steps {
    all.push((number, step))
    if step is not :wait_half_a_day { all.push((3, step)) }
  }

  all.push((3, :save_sheet(2, luck[1])))
  compare(all)
}

// Generated steps seldom get this far.
test "the server agrees with the model through no-shows, a reopening and a late seating"
    with scenarios {
  compare([
    (0, :propose_and_confirm),
    (1, :propose),
    (0, :wait_half_a_day),
    (0, :set_no_show(0, true)),
    (0, :set_no_show(1, true)),
    (1, :confirm(false)),
    (0, :reopen),
    (0, :withdraw(2)),
    (0, :sign_up(6)),
    (0, :propose_and_confirm),
    (1, :propose_and_confirm),
    (2, :propose_and_confirm),
    (3, :set_tables(2)),
    (3, :propose_and_confirm),
    (0, :wait_half_a_day),
    (0, :set_no_show(0, false)),
    (0, :reopen),
    (0, :set_active(5, false)),
    (0, :wait_half_a_day),
    (0, :wait_half_a_day),
    (1, :propose_and_confirm),
    (1, :withdraw(0)),
    (2, :cancel),
    (2, :restore),
    (2, :propose_and_confirm),
    (3, :propose_and_confirm),
  ])
}

test "the server agrees with the model as players drop out, until a table would have two"
    with scenarios {
  compare([
    (0, :propose_and_confirm),
    (1, :propose_and_confirm),
    (2, :set_tables(2)),
    (2, :sign_up(6)),
    (2, :propose_and_confirm),
    (3, :propose),
    (0, :wait_half_a_day),
    (0, :set_no_show(0, true)),
    (0, :set_no_show(1, true)),
    (0, :set_active(4, false)),
    (0, :withdraw(1)),
    (3, :confirm(false)),
    (0, :save_sheet(1, 0)),
    (0, :withdraw(2)),
    (0, :remove_sheet(1)),
    (0, :withdraw(4)),
    (0, :withdraw(2)),
    (0, :sign_up(1)),
    (0, :withdraw(0)),
    (0, :sign_up(0)),
    (0, :propose_and_confirm),
    (0, :set_active(3, false)),
  ])
}

test "the server agrees with the model as evenings are moved past and onto each other"
    with scenarios {
  compare([
    (0, :propose_and_confirm),
    (1, :propose),
    (0, :move(1)),
    (0, :move(4)),
    (1, :confirm(false)),
    (1, :propose_and_confirm),
    (2, :cancel),
    (2, :move(3)),
    (3, :move(2)),
    (2, :restore),
    (2, :set_tables(2)),
    (2, :move(3)),
    (2, :restore),
    (2, :propose_and_confirm),
  ])
}
