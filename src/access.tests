import calls { Edit, Seen }
import server/access_test { Customer }
import server/scenarios { TestClient, anonymous, checkpoint }
import server/two_worlds
import ./account { joined, mailed_code, signed_in }
import ./evenings
import ./helpers/dates { notice_for, spring, wait_until }
import ./helpers/leagues { League, each_name, member, the_sheet }
import ./helpers/scenes { march_2_under_way }
import ./main { play }
import ./people { invited }
import ./proposals
import ./rankings
import ./reset
import ./schedule
import ./seasons
import ./sheets
import ./sign_ups

// This fails if a user can see or change what's another's, or use what's only for staff. It finds
// each export by itself. What the app is meant to share is listed here.
test "each route keeps users apart" with scenarios {
  set_time_limit(5m)
  access_test.run(play_in_season, set_up_users, [
    :shared("/_calls/account/join"),
    :shared("/_calls/rankings/*"),
    :shared("/_calls/reset/*"),
    :shared("/_calls/schedule/*"),
    :shared("/_calls/seasons/choose"),
    :shared("/_calls/sheets/of_evening"),
    :shared("/_calls/standings/*"),
    :shared_input("/_calls/sign_ups/*", "evening_id"),
    :shared_table("evenings"),
  ])
}

// The test above lets a `:shared` route send anything. This one plays a scene twice, changing only
// a secret, and fails if any route then sends an outsider something different.
test "only a secretary can tell what a member's email address is" with scenarios {
  set_time_limit(5m)
  two_worlds.run(play, worlds => {
    (admin, (bo, _)) = (signed_in("admin"), invited("bo"))
    _ = worlds.secretly_either(
      owner: admin,
      outsiders: [bo, anonymous()],
      () => admin.post_call(Server.people.invite("Ann", "ann@example.com", :member)),
      () => admin.post_call(Server.people.invite("Ann", "amy@example.com", :member)),
    )

    notice = notice_for("2027-03-05")
    for outsider in [bo, anonymous()] {
      _ = outsider.post_call(Server.seasons.add(spring()))
      _ = outsider.post_call(Server.evenings.post(notice))
      _ = outsider.post_call(Server.evenings.update("a guess", Edit.of(notice, notice)))
      _ = outsider.post_call(Server.evenings.cancel("a guess", Seen.of(notice)))
      _ = outsider.post_call(Server.evenings.remove("a guess", Seen.of(notice)))
    }
  })
}

test "a member can't tell that a seating has been proposed" with scenarios {
  set_time_limit(5m)
  two_worlds.run(play, worlds => {
    night = League(members: "ann", no_account: "A B C D").post("2027-03-05", "A B C D ann")
    (admin, ann) = (night.client("secretary"), night.client("ann"))
    _ = worlds.secretly(
      owner: admin,
      outsiders: [ann],
      () => admin.post_call(Server.proposals.propose(night.id)),
    )

    guess = Seen.of(Text("a guess"))
    expect night.confirm(guess, by: "ann") fails e and e.kind is :forbidden
    expect night.swap(guess, "ann", "ann", by: "ann") fails e and e.kind is :forbidden
    use_reset_link(ann, admin, "cy")
  })
}

test "nobody outside its table can tell what's on a sheet that isn't accepted" with scenarios {
  set_time_limit(5m)
  two_worlds.run(play, worlds => {
    night = march_2_under_way()
    (ann, ed, seen) = (night.client("ann"), night.client("ed"), night.sheet_seen())
    other_sheet = "ann -7/1/2, bo 0/0/0, cy 900/12/0, di 33/2/1"
    _ = worlds.secretly_either(
      owner: ann,
      outsiders: [ed],
      () => ann.post_call(Server.sheets.save(night.id, 1, seen, night.entries(the_sheet))),
      () => ann.post_call(Server.sheets.save(night.id, 1, seen, night.entries(other_sheet))),
    )

    _ = ed.post_call(Server.sheets.save(night.id, 1, night.sheet_seen(), night.entries(the_sheet)))
    season_id = ed.send(Server.seasons.choose(none)).all[0].id
    for player_id in [night.id_of("ann"), night.id_of("ed")] {
      _ = ed.post_call(Server.rankings.results(season_id, player_id))
      _ = ed.post_call(Server.sign_ups.vacancy(night.id, player_id))
    }

    use_reset_link(ed, night.client("secretary"), "flo")
  })
}

test "a newcomer can't tell who plays, or when" with scenarios {
  set_time_limit(5m)
  two_worlds.run(play, worlds => {
    var league = League(newcomers: "mal")
    (admin, mal) = (copy league.secretary, league.client("mal"))
    _ = worlds.secretly(owner: admin, outsiders: [mal, anonymous()], () => {
      league.add_players("A B C")
      night = league.seat("2027-03-05", "A B C")
      admin.post_call(Server.proposals.reopen(night.id, night.tables_seen()))
    })

    guess = Seen.of(Text("a guess"))
    for i, outsider in [mal, anonymous()] {
      _ = outsider.post_call(Server.proposals.swap("a guess", guess, "A", "B"))
      use_reset_link(outsider, admin, "spare-{i}")
    }
  })
}

// The link is for a spare account, since using one signs its owner out.
fn use_reset_link(outsider: TestClient, admin: TestClient, spare: Str) {
  since = checkpoint()
  admin.send(Server.people.invite(spare, "{spare}@example.com", :member))
  outsider.send(Server.reset.set_password(mailed_code(spare, since), "a-password"))
}

// List what a lower role may use after `except`, so that a route that's added later is refused too.
const only_for_admins = """
  /_calls/people/* except /_calls/people/list /_calls/people/invite /_calls/people/withdraw
  /_calls/people/set_disabled
  """

const only_for_members = """
  /_calls/* except /_calls/account/* /_calls/reset/* /_calls/session /_calls/sign_out
  """

// This is called for each of two users, on one server. If the test can't make an export work, it
// prints a line to add here, and a release waits for that.
fn set_up_users(name: Str) -> Customer {
  (signed_out, newcomer) = (joined("old-{name}"), joined("new-{name}"))
  expect signed_out.post("/_calls/sign_out", "").status() == 204
  ((clerk, _), (leaver, leaver_id)) =
    (invited("clerk-{name}", :secretary), invited("left-{name}", :secretary))
  _ = invited(name)
  var league = League.as_saved(members: name)
  others = "one-{name} two-{name}"
  league.add_players(others)
  (admin, user) = (league.secretary, league.client(name))
  hand_in_sheet(league, name, others)

  // No two evenings start together, so each user's is on a day of its own.
  night = league.post("2027-06-{10 + admin.send(Server.schedule.coming()).size}")
  night.drop_out(name)
  night.sign_up(name, by: name)
  night.sign_up(others)
  night.swap(night.propose(), name, "one-{name}")
  _ = member("late-{name}")  // Letting someone in works only once, so it comes last.
  Customer {
    people: [user],
    staff: [copy admin, copy clerk],  // They may see every user's data.
    staff_only: [
      "/_calls/people/*", "/_calls/players/*", "/_calls/proposals/*", "/_calls/evenings/*",
      "/_calls/seasons/add", "/_calls/seasons/update", "/_calls/seasons/remove",
      "/_calls/sheets/accept", "/_calls/sheets/remove", "/_calls/sheets/outstanding",
    ],
    refused: [
      (signed_out, "/_calls/account/me"),
      (newcomer, only_for_members),
      (clerk, only_for_admins),
    ],
    leavers: [(leaver, admin.new_call(Server.people.set_disabled(leaver_id, true)))],
  }
}

// Leaves a sheet of the user's waiting, after one that was accepted and removed.
fn hand_in_sheet(league: League, name: Str, others: Str) {
  is_first_user = league.secretary.send(Server.schedule.coming()).is_empty()
  date = if is_first_user { "03-01" } else { "03-02" }
  night = league.seat("2027-{date}", "{others} {name}")
  wait_until("{date}T22:00")
  sheet = each_name("{others} {name}").map(it => "{it} 0/0/0").join(", ")
  night.save_sheet(name, sheet)
  night.accept_sheet()
  night.remove_sheet()
  night.save_sheet(name, sheet)
}

fn play_in_season(scene: fn()) {
  play(() => {
    _ = League()
    scene()
  })
}
