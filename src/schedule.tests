// Runs generated seasons on the server and on a plain model, which is written from NOTES.md and
// shares no code with it. It leaves out who sits with whom, which src/league tests.
import calls { Edit, Seen }
import server/scenarios { TestClient, wait }
import ./evenings { notice_for, open_league, posted }
import ./main { play }
import ./proposals { tables_seen }
import ./seasons
import ./sign_ups { add_players, sign_up_all }
import ./standings

type Night = Int where 0 <= it <= 3
type Day = Int where 0 <= it <= 5  // after March 1
type Who = Int where 0 <= it <= 6
type TableCount = Int where 1 <= it <= 2

type Step =
  | sign_up(Who)
  | withdraw(Who)
  | propose
  | confirm
  | propose_and_confirm
  | reopen
  | cancel
  | restore
  | set_tables(TableCount)
  | move(Day)
  | set_no_show(Who, Bool)
  | set_active(Who, Bool)
  | wait_half_a_day

// The sign-ups' count of changes, the number of tables, and the queue's figures.
type Grounds = (Int, Int, List<(Int, (Int, Int))>)

data ModelNight {
  starts_at_hour: Int,
  sign_ups: List<Int>,
  tables: Int = 1,
  changes: Int = 0,
  is_canceled: Bool = false,
  proposed_on: Grounds? = none,
  sitting: List<Int> = [],  // This is empty until it's seated.
  waiting: List<Int> = [],
  no_shows: List<Int> = [],
}

data Model { nights: List<ModelNight>, hour: Int = 0, retired: List<Int> = [] }

fn ModelNight.is_seated(self) -> Bool { not @sitting.is_empty() }
fn ModelNight.counts(self, who: Int) -> Bool { @sitting.has(who) and not @no_shows.has(who) }

fn ModelNight.take_back(edit self) { (@sitting, @waiting) = ([], []) }

fn ModelNight.withdraw(edit self, who: Int) {
  if not @sign_ups.has(who) { return }
  @sign_ups.retain(it => it != who)
  @waiting.retain(it => it != who)
  @changes += 1
  if @sitting.has(who) { @take_back() }
}

// Tries every number of tables of three and of four.
fn most_seats(players: Int, tables: Int) -> Int {
  var most = 0
  for fours in 0..=tables {
    for threes in 0..=tables - fours {
      if 4 * fours + 3 * threes <= players { most = max(most, 4 * fours + 3 * threes) }
    }
  }

  most
}

fn Model.owed(self, who: Int) -> Int { max(0, 3 - @nights.count(it => it.counts(who))) }
fn Model.waited(self, who: Int) -> Int { @nights.count(it => it.waiting.has(who)) }

// What they owe at this evening, and how often they've waited before it.
fn Model.figures(self, night: ModelNight, who: Int) -> (Int, Int) {
  so_far = Model { nights: @nights.filter(it => it.starts_at_hour < night.starts_at_hour) }
  (so_far.owed(who), so_far.waited(who))
}

fn Model.grounds(self, night: ModelNight) -> Grounds {
  (night.changes, night.tables, night.sign_ups.map(who => (who, @figures(night, who))))
}

fn Model.queue(self, night: ModelNight) -> List<Int> {
  var left = copy night.sign_ups, line = List<Int>()
  while not left.is_empty() {
    var next = 0
    for i, who in left {
      if @figures(night, who) > @figures(night, left[next]) { next = i }
    }

    line.push(left.remove(next))
  }

  line
}

fn Model.is_taken(self, number: Night, hour: Int) -> Bool {
  for other, night in @nights {
    if other != number and not night.is_canceled and night.starts_at_hour == hour { return true }
  }

  false
}

// Returns whether the step is allowed.
fn Model.take_step(edit self, number: Night, step: Step) -> Bool {
  var night = copy @nights[number]
  is_final = night.is_seated() and @hour >= night.starts_at_hour + 12
  is_open = not night.is_seated() and not night.is_canceled
  if is_final and step is not (:set_no_show(_, _) | :set_active(_, _) | :wait_half_a_day) {
    return false
  }

  match step {
    :sign_up(who) => {
      if not is_open or @retired.has(who) { return false }
      if not night.sign_ups.has(who) {
        night.sign_ups.push(who)
        night.changes += 1
      }
    }
    :withdraw(who) => night.withdraw(who)
    :propose => {
      if not is_open or night.sign_ups.size < 3 { return false }
      night.proposed_on = @grounds(night)
    }
    :confirm => {
      if not is_open or night.proposed_on != @grounds(night) { return false }
      (line, seats) = (@queue(night), most_seats(night.sign_ups.size, night.tables))
      (night.sitting, night.waiting) = (line[..seats].list(), line[seats..].list())
      night.no_shows.retain(who => line[..seats].has(who))
      night.proposed_on = none
    }
    :propose_and_confirm => return @take_step(number, :propose) and @take_step(number, :confirm)
    :reopen => night.take_back()
    :cancel => {
      night.take_back()
      (night.is_canceled, night.proposed_on) = (true, none)
    }
    :restore => {
      if @is_taken(number, night.starts_at_hour) { return false }
      night.is_canceled = false
    }
    :set_tables(tables) => {
      seats = most_seats(night.sign_ups.size, tables)
      if night.is_seated() and seats != night.sitting.size { return false }
      night.tables = tables
    }
    :move(day) => {
      hour = 9 + 24 * day
      if hour == night.starts_at_hour { return true }
      if hour <= @hour or night.sign_ups.any(who => @retired.has(who)) { return false }
      if @is_taken(number, hour) { return false }
      (night.starts_at_hour, night.no_shows) = (hour, [])
    }
    :set_no_show(who, is_no_show) => {
      if @hour < night.starts_at_hour or not night.sitting.has(who) { return false }
      night.no_shows.retain(it => it != who)
      if is_no_show { night.no_shows.push(who) }
    }
    :set_active(who, true) => @retired.retain(it => it != who)
    :set_active(who, false) => {
      @retired.push(who)
      for edit other in @nights {
        if @hour < other.starts_at_hour { other.withdraw(who) }
      }

      return true
    }
    :wait_half_a_day => @hour += 12
  }

  @nights[number] = night
  true
}

// The real league. Each player is named by their number.
data League { secretary: TestClient, season_id: Text, nights: List<Text>, players: List<Text> }

fn League.take_step(self, number: Night, step: Step) {
  (client, id) = (@secretary, @nights[number])
  notice = client.send(Server.schedule.one(id)).listed.notice
  match step {
    :sign_up(who) => client.send(Server.sign_ups.add(id, @players[who]))
    :withdraw(who) => client.send(Server.sign_ups.withdraw(id, @players[who]))
    :propose => client.send(Server.proposals.propose(id))
    :confirm => @confirm(id)
    :propose_and_confirm => {
      client.send(Server.proposals.propose(id))
      @confirm(id)
    }
    :reopen => client.send(Server.proposals.reopen(id, tables_seen(client, id)))
    :cancel => client.send(Server.evenings.cancel(id, Seen.of(notice)))
    :restore => client.send(Server.evenings.restore(id))
    :set_tables(tables) => _ = client.send(Server.evenings.update(id, Edit.of(notice, Notice {
      ..notice,
      table_limit: tables,
    })))
    :move(day) => {
      moved = notice_for("2027-03-0{day + 1}", notice.table_limit)
      _ = client.send(Server.evenings.update(id, Edit.of(notice, moved)))
    }
    :set_no_show(who, is_no_show) =>
      client.send(Server.evenings.set_no_show(id, @players[who], is_no_show))
    :set_active(who, is_active) => client.send(Server.players.set_active(@players[who], is_active))
    :wait_half_a_day => wait(12h)
  }
}

fn League.confirm(self, id: Str) {
  version = @secretary.send(Server.proposals.current(id))?.version else ""
  @secretary.send(Server.proposals.confirm(id, Seen.of(version)))
}

fn named(players: [Int]) -> List<Text> { players.map(who => "{who}") }

fn League.expect_to_match(self, model: Model) {
  for number, night in model.nights {
    page = @secretary.send(Server.schedule.one(@nights[number]))
    chart = page.chart else Chart { tables: [], waiting: [] }
    expect page.sign_ups.map(it => it.name) == named(night.sign_ups)
    expect page.sign_ups.map(it => it.owed)
      == night.sign_ups.map(who => model.figures(night, who).0)
    expect chart.tables.flat_map(it => it.seats).map(it => it.name).sorted()
      == named(night.sitting.sorted())
    expect chart.waiting.map(it => it.name) == named(night.waiting)
    expect (page.listed.status is :canceled) == night.is_canceled
  }

  for row in @secretary.send(Server.standings.of_season(@season_id)) {
    who = row.name.to_int() else panic("each name is a number")
    played = model.nights.count(it => it.counts(who) and it.starts_at_hour <= model.hour)
    booked = model.nights.count(it => it.counts(who)) - played
    expect row.standing == standings.Standing {
      played,
      booked,
      still_to_play: max(0, 3 - played),
      owed: model.owed(who),
      times_waited: model.waited(who),
    }
  }
}

// There are four evenings of one table, a day apart, and six of the seven players have signed up
// for each. The first begins nine hours into the scene.
fn compare(steps: [(Night, Step)]) {
  play(() => {
    secretary = open_league()
    players = add_players(secretary, "0 1 2 3 4 5 6")
    nights = List.filled_by(4, number => posted(secretary, "2027-03-0{number + 1}", 1))
    for id in nights { sign_up_all(secretary, id, players[..6]) }
    season_id = secretary.send(Server.seasons.choose(none)).all[0].id
    league = League { secretary, season_id, nights, players }
    var model = Model {
      nights: List.filled_by(4, number => ModelNight {
        starts_at_hour: 9 + 24 * number,
        sign_ups: [0, 1, 2, 3, 4, 5],
      }),
    }

    for (number, step) in steps {
      if model.take_step(number, step) {
        league.take_step(number, step)
      } else {
        // A broken rule would be a 500, and not one of these.
        expect league.take_step(number, step) fails e and e.kind is (:invalid | :forbidden)
      }

      league.expect_to_match(model)
    }
  })
}

type Steps = List<(Night, Step)> where it.size <= 24

// Little can happen until an evening is seated, so some of them are to begin with.
test "the server agrees with a plain model of a season" (seated: [Bool; 4], steps: Steps)
    with scenarios {
  set_time_limit(5m)
  var all = List<(Night, Step)>()
  for number in 0..4 {
    if seated[number] { all.push((number, :propose_and_confirm)) }
  }

  compare(all + steps)
}

// Generated steps seldom get this far.
test "the server agrees with the model through no-shows, a lapse and a late seating"
    with scenarios {
  compare([
    (0, :propose_and_confirm),
    (1, :propose),
    (0, :wait_half_a_day),
    (0, :set_no_show(0, true)),
    (0, :set_no_show(1, true)),
    (1, :confirm),
    (0, :withdraw(2)),
    (0, :sign_up(6)),
    (0, :propose_and_confirm),
    (1, :propose_and_confirm),
    (2, :propose_and_confirm),
    (3, :set_tables(2)),
    (3, :propose_and_confirm),
    (0, :wait_half_a_day),
    (0, :set_no_show(0, false)),
    (0, :reopen),
    (0, :set_active(5, false)),
    (0, :wait_half_a_day),
    (0, :wait_half_a_day),
    (1, :propose_and_confirm),
    (1, :withdraw(0)),
    (2, :cancel),
    (2, :restore),
    (2, :propose_and_confirm),
    (3, :propose_and_confirm),
  ])
}

test "the server agrees with the model as evenings are moved past and onto each other"
    with scenarios {
  compare([
    (0, :propose_and_confirm),
    (1, :propose),
    (0, :move(1)),
    (0, :move(4)),
    (1, :confirm),
    (1, :propose_and_confirm),
    (2, :cancel),
    (2, :move(3)),
    (3, :move(2)),
    (2, :restore),
    (2, :set_tables(2)),
    (2, :move(3)),
    (2, :restore),
    (2, :propose_and_confirm),
  ])
}
