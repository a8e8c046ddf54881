// These tests break each rule in rules.stet and rules/ on purpose. The mutations never do, so
// nothing else would notice if a rule were weakened or removed.

import ./league/seating { Entrant, Seating, owing, split }
import ./helpers/dates { notice_for, running, spring }

// The players' accounts have their names. Three have signed up for Sunday, which has a proposal.
pub fn sample() -> State {
  var league = State {}
  for name in ["ann", "bo", "di", "ed"] {
    league.players.insert(name, Player { name, account_id: name })
  }

  league.seasons.insert("spring", spring().to_season())
  league.evenings.insert("friday", friday())
  league.evenings.insert("sunday", sunday())
  league.put_proposal("sunday", proposal_for(league.basis_for(sunday())))
  league
}

const start = Moment.epoch() + 24h

fn friday() -> Evening {
  Evening { season_id: "spring", notice: notice_for("2027-03-05"), starts: start }
}

fn sunday() -> Evening {
  Evening { ..friday(), sign_ups: ["ann", "bo", "di"], revision: 3 }
}

fn proposal_for(basis: Basis) -> Proposal {
  Proposal { version: "1", basis, seating: split(basis.entrants, [3]) }
}

fn with_sunday_seated() -> (State, Evening) {
  var league = sample()
  confirmed = sunday().seated_by(proposal_for(league.basis_for(sunday())).seating)
  league.evenings.put("sunday", confirmed)
  (league, confirmed)
}

// Returns whether the rules let this account make this edit. The account "sec" is a secretary's.
fn is_allowed(user_id: Str, now: Moment = start - 1h, make_edit: fn(edit State)) -> Bool {
  is_allowed_from(sample(), user_id, now, make_edit)
}

fn is_allowed_from(before: State, user_id: Str, now: Moment, make_edit: fn(edit State)) -> Bool {
  role = if user_id == "sec" { Role.secretary } else { Role.member }
  var after = copy before, tx = saved_state.fake_tx(user_id, now, role.rank())
  make_edit(edit after)
  saved_state.run_rules(before, after, edit tx)
  tx.broken_rule is none
}

test "only a secretary sets someone else's name" {
  expect is_allowed(each("ann", "sec"), league => league.names.put("ann", "Ann"))
  expect not is_allowed("bo", league => league.names.put("ann", "Ann"))
}

test "only a secretary changes the roster" {
  cy = Player { name: "Cy", account_id: "cy" }
  expect is_allowed("sec", league => league.players.put("cy", cy))
  expect not is_allowed(each("ann", "cy"), league => league.players.put("cy", cy))
  expect not is_allowed("ann", league => league.players.remove("bo"))
}

test "a player isn't given a name that reads like another's" {
  (twin, id) = (Player { name: "A\u{ad}nn" }, each("bo", "new"))
  expect not is_allowed("sec", league => league.players.put(id, twin))
  expect is_allowed("sec", league => league.players.put("ann", twin))

  // Two that are saved already can still be changed in other ways.
  var before = sample()
  before.players.put("twin", twin)
  expect is_allowed_from(before, "sec", start, league => retire(edit league, "twin"))
}

test "unlinking an account or giving it a record changes no evening or proposal" {
  relinked = Player { name: "ed", account_id: each(none, some(Text("new"))) }
  expect is_allowed("sec", league => league.players.put("ed", relinked))
  takes_off_ann = each(true, false)
  expect not is_allowed("sec", league => {
    league.players.put("ed", relinked)
    if takes_off_ann {
      league.evenings.put("sunday", sunday().without_sign_up("ann"))
    } else {
      league.remove_proposal("sunday")
    }
  })
}

test "only a secretary changes a season" {
  expect is_allowed("sec", league => league.seasons.put("spring", spring(9).to_season()))
  expect not is_allowed("ann", league => league.seasons.put("spring", spring(9).to_season()))
}

test "no two seasons share a day" {
  summer = running("Summer", "2027-06-30", "2027-09-01").to_season()
  expect not is_allowed("sec", league => league.seasons.put("summer", summer))
}

test "only a secretary changes an evening" {
  canceled = Evening { ..friday(), stage: :canceled }
  expect is_allowed("sec", league => league.evenings.put(each("friday", "new"), canceled))
  expect not is_allowed("ann", league => league.evenings.put(each("friday", "new"), canceled))
  expect not is_allowed("ann", league => league.evenings.remove("friday"))
}

test "only the no-shows change once a seated evening is over" {
  (before, confirmed) = with_sunday_seated()
  (missed, reopened) = (Evening { ..confirmed, no_shows: ["ann"] }, confirmed.reopened())
  (late, over) = (start + 11h, start + 12h)
  expect is_allowed_from(before, "sec", over, league => league.evenings.put("sunday", missed))
  expect is_allowed_from(before, "sec", late, league => league.evenings.put("sunday", reopened))
  expect not is_allowed_from(before, "sec", over, league => league.evenings.put("sunday", reopened))
  expect not is_allowed_from(before, "sec", over, league => league.evenings.remove("sunday"))
}

test "an evening is on one of its season's days" {
  in_july = Evening { ..friday(), notice: notice_for("2027-07-02") }
  expect not is_allowed("sec", league => league.evenings.put("friday", in_july))
  expect not is_allowed("sec", league => league.seasons.remove("spring"))
}

test "a member changes only their own sign-up, before the evening begins" {
  with_ann = friday().with_sign_up("ann")
  expect is_allowed(each("ann", "sec"), league => league.evenings.put("friday", with_ann))
  expect not is_allowed(each("bo", "mal"), league => league.evenings.put("friday", with_ann))
  expect not is_allowed("ann", start, league => league.evenings.put("friday", with_ann))
}

test "each sign-up is a different player's" {
  wrong = Evening { ..friday(), sign_ups: ["ann", each("ann", "nobody")], revision: 1 }
  expect not is_allowed("sec", league => league.evenings.put("friday", wrong))
}

test "sign-ups stay in the order that they were made" {
  for (order, expected) in [
    ("ann bo di ed", true),
    ("ann di", true),
    ("bo ann di", false),
    ("di ann", false),
    ("ann bo ed di", false),
  ] {
    changed = Evening {
      ..sunday(),
      sign_ups: order.split(' ').list().map(id => Text(id)),
      revision: 4,
    }

    expect is_allowed("sec", league => league.evenings.put("sunday", changed)) == expected
  }
}

test "only a secretary changes a proposal" {
  expect is_allowed("sec", league => league.proposals.remove("sunday"))
  expect not is_allowed("ann", league => league.proposals.remove("sunday"))
}

// Whether the secretary may seat Sunday as it was proposed, after this has happened.
fn may_confirm_after(happen: fn(edit State)) -> Bool {
  var before = sample()
  proposed = proposal_for(before.basis_for(sunday())).seating
  happen(edit before)
  is_allowed_from(before, "sec", start - 1h, league => {
    _ = league.evenings.update("sunday", saved => { saved.stage = :seated(proposed) })
  })
}

test "a seating is only confirmed from a proposal that's up to date" {
  expect may_confirm_after(_ => {})
  expect not may_confirm_after(league => league.proposals.remove("sunday"))
  there_and_back = sunday().with_sign_up("ed").without_sign_up("ed")
  expect not may_confirm_after(league => league.evenings.put("sunday", there_and_back))
  expect not may_confirm_after(league => league.seasons.put("spring", spring(9).to_season()))

  another = sunday().seated_by(split(sample().basis_for(sunday()).entrants.reversed(), [3]))
  expect not is_allowed("sec", league => league.evenings.put("sunday", another))

  // Its figures are those of the time that it was proposed for.
  put_off = Evening { ..with_sunday_seated().1, starts: start + 24h }
  expect not is_allowed("sec", league => league.evenings.put("sunday", put_off))
}

test "each change of the sign-ups is counted" {
  uncounted = each(Evening { ..sunday(), sign_ups: ["ann"] }, Evening { ..sunday(), revision: 2 })
  expect not is_allowed("sec", league => league.evenings.put("sunday", uncounted))
}

test "a seating is a fair one, of just those who have signed up" {
  (before, confirmed) = with_sunday_seated()
  sign_ups =
    each(["ann", "bo"].list(), ["ann", "bo", "ed"].list(), ["ann", "bo", "di", "ed"].list())
  wrong = Evening { ..confirmed, sign_ups: sign_ups.map(id => Text(id)), revision: 4 }
  expect is_allowed_from(before, "sec", start, league => league.evenings.put("sunday", Evening {
    ..confirmed,
    revision: 4,
  }))

  expect not is_allowed_from(before, "sec", start, league => league.evenings.put("sunday", wrong))
}

// Sunday has been seated on its one table, and ed and flo are waiting, in that order.
fn with_waiting_list() -> (State, Evening) {
  var league = sample()
  for name in ["flo", "gus"] {
    league.players.insert(name, Player { name, account_id: name })
  }

  full = Evening {
    ..sunday(),
    notice: notice_for("2027-03-07", 1),
    sign_ups: ["ann", "bo", "di", "gus", "ed", "flo"],
  }

  confirmed = full.seated_by(split(league.basis_for(full).entrants, [4]))
  league.evenings.put("sunday", confirmed)
  (league, confirmed)
}

// Whether the secretary may make this edit to that seating.
fn may_edit_seating(make_edit: fn(edit Seating)) -> Bool {
  (before, confirmed) = with_waiting_list()
  var edited = confirmed
  if edit edited.stage is :seated(its_seating) { make_edit(edit its_seating) }
  is_allowed_from(before, "sec", start - 1h, league => league.evenings.put("sunday", edited))
}

test "a confirmed seating keeps its tables, its waiting list's order and its figures" {
  expect may_edit_seating(_ => {})
  expect not may_edit_seating(it => it.tables[0].reverse())
  expect not may_edit_seating(it => it.waiting.reverse())
  expect not may_edit_seating(it => { it.waiting[1].owed = 0 })
  expect not may_edit_seating(it => { it.waiting[1].times_waited = 1 })

  (before, confirmed) = with_waiting_list()
  left = confirmed.without_sign_up(each("ed", "flo"))
  expect left.seating()?.waiting.size == 1
  expect is_allowed_from(before, "sec", start - 1h, league => league.evenings.put("sunday", left))
}

// Sunday has two tables, and its players' ids are letters. In "abcd efg+hi", h and i are waiting.
fn sunday_as(layout: Str, revision: Int) -> Evening {
  (seats, line) = layout.cut('+')
  confirmed = Seating {
    tables: seats.split(' ').list().map(table => entrants_of(table)),
    waiting: entrants_of(line else ""),
  }

  sign_ups = confirmed.everyone().map(it => it.player_id).sorted()
  Evening { ..sunday(), stage: :seated(confirmed), sign_ups, revision }
}

fn entrants_of(letters: Str) -> List<Entrant> {
  letters.bytes.map(letter => Entrant { player_id: "{Char(letter)}", owed: 1, times_waited: 0 })
}

test "a chair goes to the first on the waiting list, and nobody else is moved" {
  for (from, to, expected) in [
    ("abcd efgh+ij", "aicd efgh+j", true),
    ("abcd efgh+ij", "ajcd efgh+i", false),
    ("abcd efgh+ij", "acdi efgh+j", false),
    ("abcd efgh+ij", "aecd ifgh+j", false),
    ("abcd efgh+ij", "abci efgh+d", false),
    ("abcd efgh+i", "acd efgh+i", false),
    ("abcd efgh", "acd efgh", true),
    ("abcd efgh", "efgh acd", false),
    ("abcd efgh", "aecd fgh", false),
    ("abcd efg", "abcd ef", false),
    ("abcd efg", "abc def", false),
  ] {
    var before = sample()
    before.evenings.put("sunday", sunday_as(from, 3))
    expect is_allowed_from(before, "sec", start, it => it.evenings.put("sunday", sunday_as(to, 4)))
      == expected
  }
}

test "an evening changes its season only while it isn't seated" {
  (seated, confirmed) = with_sunday_seated()
  summer = running("Summer", "2027-07-01", "2027-09-01").to_season()
  for (before, saved, expected) in [
    (sample(), sunday(), true),
    (sample(), copy confirmed, false),
    (seated, confirmed, false),
  ] {
    moved = Evening { ..saved, season_id: "summer", notice: notice_for("2027-07-02") }
    went_through = is_allowed_from(before, "sec", start - 1h, league => {
      league.seasons.put("summer", summer)
      league.evenings.put("sunday", moved)
    })

    expect went_through == expected
  }
}

// Whether a secretary may propose a table for the first four of `order`, with the rest waiting.
// These all owe the same, and e has waited before, so the queue is e, a, b, c, d, f.
fn may_propose(order: Str) -> Bool {
  var entrants = owing([2, 2, 2, 2, 2, 2])
  entrants[4].times_waited = 1
  basis = Basis { revision: 0, table_limit: 1, entrants }
  proposed = split(order.bytes.map(letter => copy entrants[letter - 'a']), [4])
  is_allowed("sec", league => {
    league.put_proposal("friday", Proposal { version: "2", basis, seating: proposed })
  })
}

test "a proposal seats the front of the queue, and the rest wait in its order" {
  expect may_propose(each("eabcdf", "cbaedf"))
  expect not may_propose(each("abcdef", "eabdcf", "eabcfd"))
}

test "what a player owes is counted from that season's earlier seated evenings, and no other" {
  var league = with_waiting_list().0
  played = league.evenings.get("sunday") else panic("it's there")
  league.evenings.put("monday", Evening { ..played, no_shows: ["ann"] })
  league.evenings.put("in summer", Evening { ..played, season_id: "summer" })
  next = Evening { ..friday(), starts: start + 1ms, sign_ups: ["ed", "ann", "bo"] }
  league.evenings.put("at the same time", Evening { ..played, starts: next.starts })
  league.evenings.put("later", Evening { ..played, starts: next.starts + 1ms })
  entrants = league.basis_for(next).entrants
  expect entrants.map(it => "{it.player_id} {it.owed} {it.times_waited}")
    == ["ed 3 2", "ann 2 0", "bo 1 0"]
}

test "a no-show is marked only once they've missed a seat" {
  (before, confirmed) = with_waiting_list()
  for (player_id, now, expected) in [
    ("ann", start, true),
    ("ann", start - 1ms, false),
    ("ed", start, false),
    ("nobody", start, false),
  ] {
    marked = Evening { ..confirmed, no_shows: [player_id] }
    expect is_allowed_from(before, "sec", now, league => league.evenings.put("sunday", marked))
      == expected
  }

  unseated = Evening { ..sunday(), no_shows: ["ann"] }
  expect not is_allowed(
    "sec",
    start,
    league => league.evenings.put(each("sunday", "new"), unseated),
  )
}

test "a mark outlasts reopening, but not putting the evening off" {
  (league, confirmed) = with_sunday_seated()
  var before = league
  marked = Evening { ..confirmed, no_shows: ["ann"] }
  before.evenings.put("sunday", marked)
  (reopened, put_off) = (marked.reopened(), Evening { ..marked, starts: start + 24h })
  expect is_allowed_from(before, "sec", start, it => it.evenings.put("sunday", reopened))
  expect not is_allowed_from(before, "sec", start, it => it.evenings.put("sunday", put_off))
}

test "an evening isn't seated again with a mark for someone who now has no seat" {
  var before = sample()
  reopened = Evening { ..sunday(), no_shows: ["ann", "ed"] }
  before.evenings.put("sunday", reopened)
  confirmed = reopened.seated_by(proposal_for(before.basis_for(reopened)).seating)
  expect confirmed.no_shows == ["ann"]
  expect is_allowed_from(before, "sec", start, it => it.evenings.put("sunday", confirmed))
  with_both = Evening { ..confirmed, no_shows: reopened.no_shows }
  expect not is_allowed_from(before, "sec", start, it => it.evenings.put("sunday", with_both))
}

test "a proposal that changes gets a later version" {
  basis = sample().basis_for(sunday())
  other_seats = split(basis.entrants.reversed(), [3])
  for (version, expected) in [("2", true), ("1", false), ("0", false)] {
    changed = Proposal { version, basis, seating: other_seats }
    expect is_allowed("sec", league => league.put_proposal("sunday", changed)) == expected
  }
}

test "only an open evening takes a sign-up" {
  var before = sample()
  closed = each(with_sunday_seated().1, Evening { ..sunday(), stage: :canceled })
  before.evenings.put("sunday", closed)
  with_ed = closed.with_sign_up("ed")
  expect not is_allowed_from(before, each("ed", "sec"), start - 1h, league => {
    league.evenings.put("sunday", with_ed)
  })

  expect not is_allowed("sec", league => league.evenings.put("new", sunday()))
}

fn retire(edit league: State, name: Str) {
  _ = league.players.update(name, player => { player.is_active = false })
}

test "a player who has retired isn't signed up, or carried along when an evening is put off" {
  var before = sample()
  retire(edit before, "ann")
  (with_ann, with_bo) = (friday().with_sign_up("ann"), friday().with_sign_up("bo"))
  (renumbered, put_off) =
    (Evening { ..sunday(), revision: 4 }, Evening { ..sunday(), starts: start + 24h })
  expect is_allowed_from(before, "sec", start, league => league.evenings.put("friday", with_bo))
  expect not is_allowed_from(
    before,
    "sec",
    start,
    league => league.evenings.put("friday", with_ann),
  )
  expect is_allowed_from(before, "sec", start, league => league.evenings.put("sunday", renumbered))
  expect not is_allowed_from(before, "sec", start, league => league.evenings.put("sunday", put_off))
}

test "a player who retires is off every evening that hasn't begun" {
  expect is_allowed("sec", league => retire(edit league, "ed"))
  expect is_allowed("sec", start, league => retire(edit league, "ann"))
  expect not is_allowed("sec", league => retire(edit league, "ann"))
}

test "a player is never removed" {
  expect not is_allowed("sec", league => league.players.remove(each("ann", "ed")))
}

test "an evening is canceled before it's deleted" {
  var before = sample()
  before.evenings.put("friday", Evening { ..friday(), stage: :canceled })
  expect is_allowed_from(before, "sec", start, league => league.evenings.remove("friday"))
  expect not is_allowed("sec", league => league.evenings.remove("friday"))
}

test "no change makes two evenings that aren't canceled start at the same moment" {
  later = Evening { ..friday(), starts: start + 1ms }
  canceled = Evening { ..friday(), stage: :canceled }
  var before = sample()
  before.evenings.put("later", later)
  before.evenings.put("canceled", canceled)
  before.evenings.put("called off", Evening { ..canceled, starts: start + 2ms })
  before.seasons.put("summer", running("Summer", "2027-07-01", "2027-09-01").to_season())
  for (id, saved, expected) in [
    ("new", friday(), false),
    ("new", Evening { ..later, season_id: "summer", notice: notice_for("2027-07-02") }, false),
    ("later", friday(), false),
    ("canceled", friday(), false),
    ("new", canceled, true),
    ("new", Evening { ..friday(), starts: start + 2ms }, true),
    // Friday and Sunday start together already, and can still be changed in other ways.
    ("friday", friday().with_sign_up("ann"), true),
  ] {
    expect is_allowed_from(before, "sec", start - 1h, it => it.evenings.put(id, saved)) == expected
  }
}

fn sheet_of(names: Str, version: Str = "2", is_accepted: Bool = false) -> Sheet {
  lines = names.split(' ').list().map(name => Line { player_id: name, points: 0, won: 0, lost: 0 })
  Sheet(version, lines, is_accepted)
}

// As `with_waiting_list`, where the table has a sheet.
fn with_sheet(is_accepted: Bool) -> (State, Evening) {
  var (league, confirmed) = with_waiting_list()
  league.sheets.put(("sunday", 1), sheet_of("ann bo di gus", "1", is_accepted))
  (league, confirmed)
}

fn may_save(before: State, user_id: Str, sheet: Sheet, now: Moment = start) -> Bool {
  is_allowed_from(before, user_id, now, league => league.sheets.put(("sunday", 1), sheet))
}

test "a member only hands in their own table's sheet, until it's accepted or the evening is over" {
  (before, sheet) = (each(with_waiting_list().0, with_sheet(false).0), sheet_of("ann bo di gus"))
  expect may_save(before, "ann", sheet) and may_save(before, "sec", sheet, start + 12h)
  expect not may_save(before, each("ed", "mal"), sheet)
  expect not may_save(before, "ann", sheet, start + 12h)
  expect not may_save(before, "ann", Sheet { ..sheet, is_accepted: true })
  expect not may_save(with_sheet(true).0, "ann", sheet)
    and may_save(with_sheet(true).0, "sec", sheet)
}

test "only a secretary removes a sheet" {
  (before, user_id) = (with_sheet(each(false, true)).0, each("ann", "sec"))
  expect is_allowed_from(before, user_id, start, it => it.sheets.remove(("sunday", 1)))
    == (user_id == "sec")
}

test "a sheet has a line for each of three or more who came to its table, and no other" {
  var (before, confirmed) = with_waiting_list()
  whole = sheet_of("ann bo di gus")
  expect may_save(before, "sec", whole) and not may_save(before, "sec", whole, start - 1ms)
  for names in ["ann bo di", "ann bo di ed", "ann bo di ann", "ann bo di gus ed"] {
    expect not may_save(before, "sec", sheet_of(names))
  }

  for (id, number) in [("sunday", 2), ("friday", 1), ("never", 1)] {
    expect not is_allowed_from(before, "sec", start, it => it.sheets.put((id, number), whole))
  }

  before.evenings.put("sunday", Evening { ..confirmed, no_shows: ["gus"] })
  expect may_save(before, "sec", sheet_of("ann bo di")) and not may_save(before, "sec", whole)
  expect not may_save(before, "gus", sheet_of("ann bo di"))
  before.evenings.put("sunday", Evening { ..confirmed, no_shows: ["gus", "di"] })
  expect not may_save(before, "sec", sheet_of("ann bo"))
}

test "a table that has a sheet keeps its players, its no-shows and its start" {
  ((before, confirmed), unscored) = (with_sheet(each(false, true)), with_waiting_list().0)
  for (saved, expected) in [
    (confirmed.reopened(), false),
    (confirmed.without_sign_up("bo"), false),
    (Evening { ..confirmed, stage: :canceled }, false),
    (Evening { ..confirmed, starts: start + 24h }, false),
    (Evening { ..confirmed, no_shows: ["bo"] }, false),
    (confirmed.without_sign_up("ed"), true),
  ] {
    expect is_allowed_from(unscored, "sec", start, it => it.evenings.put("sunday", saved))
    expect is_allowed_from(before, "sec", start, it => it.evenings.put("sunday", saved)) == expected
  }
}

test "a change to a sheet changes no evening, proposal, season or player" {
  (before, confirmed) = with_sheet(true)
  other_change = each(0..4)
  expect not is_allowed_from(before, "sec", start, league => {
    league.sheets.remove(("sunday", 1))
    match other_change {
      0 => league.evenings.put("sunday", confirmed.without_sign_up("ed"))
      1 => league.proposals.remove("sunday")
      2 => league.seasons.put("spring", spring(9).to_season())
      else => retire(edit league, "ed")
    }
  })
}

test "a sheet that changes gets a later version" {
  for (version, expected) in [("2", true), ("1", false), ("0", false)] {
    expect may_save(with_sheet(false).0, "sec", sheet_of("ann bo di gus", version, true))
      == expected
  }
}
