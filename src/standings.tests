import calls
import test_tabs { BrowserTab, css }
import time
import server/scenarios { TestClient, wait }
import ./account { joined }
import ./evenings { Notice, open_league, posted }
import ./main { play }
import ./players
import ./proposals { proposed, seated }
import ./seasons
import ./sign_ups { add_players, sign_up_all }
import ./helpers/dates { notice_for, running, spring, wait_until }
import ./helpers/leagues { member }
import ./helpers/screens { column }

// Three evenings are required, and it's now March 4. Returns the secretary and Ann.
// - March 2 had B, C, D and Ann, and E waited.
// - March 3 had B, C and E.
// - March 5 will have F, G and H at table 1, and I, E and Ann at table 2.
// - C and J have retired, and J never played.
// - March 6 has been canceled, and March 12 is open. Ann has signed up for both.
fn mid_season() -> (TestClient, TestClient) {
  (secretary, (ann, ann_id)) = (open_league(), member("ann"))
  [b, c, d, e, f, g, h, i, j] =
    add_players(secretary, "B C D E F G H I J") else panic("that's nine")
  _ = seated(secretary, "2027-03-02", [b, c, d, ann_id, e])
  _ = seated(secretary, "2027-03-03", [b, c, e])
  canceled = seated(secretary, "2027-03-06", [ann_id, f, g])
  secretary.send(Server.evenings.cancel(canceled, calls.Seen.of(notice_for("2027-03-06"))))
  _ = seated(secretary, "2027-03-05", [ann_id, e, f, g, h, i])
  sign_up_all(secretary, posted(secretary, "2027-03-12"), [ann_id])
  wait(72h)
  for retiring in [c, j] { secretary.send(Server.players.set_active(retiring, false)) }
  (secretary, ann)
}

fn card(tab: BrowserTab, label: Str) -> Text {
  tab.texts(css("[aria-label='{label}'] p")).join(" / ")
}

test "the standings show what each player has played, booked and waited" with scenarios, test_tabs {
  play(() => {
    tab = mid_season().1.open_tab("/season")
    expect column(tab, 1).join(", ") == "ann (you), B, C (retired), D, E, F, G, H, I"
    expect column(tab, 3).join(" ") == "2 1 1 2 2 3 3 3 3"
    expect column(tab, 4).join(" ") == "1 2 2 1 1 0 0 0 0"
    expect column(tab, 5).join(" ") == "1 0 0 0 1 1 1 1 1"
    expect column(tab, 6).join(" ") == "0 0 0 0 1 0 0 0 0"
    expect column(tab, 7).join(" ") == "– 1 1 1 1 0 0 0 1"
    expect tab.count(css("tbody .played")) == 7 and tab.count(css("tbody .booked")) == 6
    expect tab.texts(css(".evenings a")) == ["Wednesday, Mar 3", "Tuesday, Mar 2"]
    expect tab.texts(css(".evenings .status")) == ["Played", "You played at table 1"]
  })
}

test "a member sees their next table, and what they still have to play" with scenarios, test_tabs {
  play(() => {
    (secretary, ann) = mid_season()
    tab = ann.open_tab("/")
    expect card(tab, "Your next evening") == "Your next evening / Table 2 / With I and E"
    expect card(tab, "Your season")
      == "Spring / 2 evenings still to play / 1 of 3 played · 1 booked · 1 owed"
    expect [".played", ".booked", "i"].map(piece => tab.count(css(".pieces {piece}"))).list()
      == [1, 1, 3]
    expect not secretary.open_tab("/").is_visible("Your next evening")
  })
}

test "once an evening is played, the next one takes its place" with scenarios, test_tabs {
  play(() => {
    ann = mid_season().1
    wait(48h)
    tab = ann.open_tab("/")
    expect card(tab, "Your next evening").contains("You're signed up")
    expect tab.is_visible("Friday, Mar 12 · 7:00 PM · Ratskeller")
      and tab.is_visible("1 evening still to play")
  })
}

// On March 2, Ann has table 1 at 14:00 and table 2 at 19:00, and she's signed up for March 9.
// Returns the secretary, Ann and the 19:00 evening's id.
fn two_on_one_day() -> (TestClient, TestClient, Text) {
  (secretary, (ann, ann_id)) = (open_league(required: 8), member("ann"))
  two = time.TimeOfDay.of(14, 0, 0) else panic("that's a time")
  early = secretary.send(Server.evenings.post(Notice { ..notice_for("2027-03-02"), time: two }))
  sign_up_all(secretary, early, add_players(secretary, "B C") + [ann_id])
  secretary.send(Server.proposals.confirm(early, proposed(secretary, early)))
  late = seated(secretary, "2027-03-02", add_players(secretary, "D E F G H") + [ann_id])
  sign_up_all(secretary, posted(secretary, "2027-03-09"), [ann_id])
  (secretary, ann, late)
}

test "on a day with two evenings, the card gives the nearer, and a page that's left open follows"
    with scenarios, test_tabs {
  set_time_limit(3m)
  play(() => {
    (_, ann, late) = two_on_one_day()
    tab = ann.open_tab("/")
    for moment in ["03-02T13:00", "03-02T16:20", "03-02T16:29"] {
      wait_until(moment)
      expect card(tab, "Your next evening") == "Your next evening / Table 1 / With B and C"
    }

    for moment in ["03-02T16:35", "03-02T16:40", "03-02T18:45", "03-02T19:30", "03-03T06:00"] {
      wait_until(moment)
      expect card(tab, "Your next evening") == "Your next evening / Table 2 / With G and H"
      expect tab.attribute(css(".next a"), "href") == "/evenings/{late}"
    }

    wait_until("03-03T07:30")
    expect tab.texts(css(".next a")) == ["Tuesday, Mar 9 · 7:00 PM · Ratskeller"]
  })
}

test "the card passes over a nearer evening that's canceled" with scenarios, test_tabs {
  play(() => {
    (secretary, ann, late) = two_on_one_day()
    secretary.send(Server.evenings.cancel(late, calls.Seen.of(notice_for("2027-03-02"))))
    wait_until("03-02T18:45")
    expect card(ann.open_tab("/"), "Your next evening")
      == "Your next evening / Table 1 / With B and C"
  })
}

test "each season starts afresh" with scenarios, test_tabs {
  play(() => {
    (secretary, (ann, ann_id)) = (open_league(), member("ann"))
    spring_id = secretary.send(Server.seasons.choose(none)).all[0].id
    shorter = calls.Edit.of(spring(), running("Spring", "2027-03-01", "2027-03-02"))
    _ = secretary.send(Server.seasons.update(spring_id, shorter))
    _ = secretary.send(Server.seasons.add(running("Summer", "2027-03-03", "2027-09-01")))
    three = add_players(secretary, "B C") + [ann_id]
    _ = seated(secretary, "2027-03-02", three)
    summer_evening = seated(secretary, "2027-03-05", three)
    wait(48h)
    tab = ann.open_tab("/")
    expect card(tab, "Your season")
      .starts_with("Summer / 3 evenings still to play / 0 of 3 played · 1 booked")
    expect tab.is_visible("You owe more evenings than are open for sign-ups so far, which is 0.")
    tab.visit("/evenings/{summer_evening}")
    expect tab.is_visible("All fresh opponents") and tab.is_visible("You · Owed 3")
    expect joined("mal").send(Server.standings.of_season(spring_id)) fails e
      and e.kind is :forbidden
  })
}

test "an evening stops counting for a no-show, until the mark is taken off"
    with scenarios, test_tabs {
  play(() => {
    (secretary, (ann, ann_id)) = (open_league(), member("ann"))
    five = [ann_id] + add_players(secretary, "B C D E")
    id = seated(secretary, "2027-03-01", five)
    expect secretary.send(Server.evenings.set_no_show(id, ann_id, true)) fails e
      and e.message == "That evening hasn't begun."
    wait(48h)
    expect secretary.send(Server.evenings.set_no_show(id, five[4], true)) fails e
      and e.message == "They didn't have a seat."
    expect ann.send(Server.evenings.set_no_show(id, five[1], true)) fails e and e.kind is :forbidden

    desk = secretary.open_tab("/evenings/{id}")
    desk.click("ann didn't come")
    expect desk.texts(css(".no-show b")) == ["ann"]
    tab = ann.open_tab("/season")
    expect column(tab, 3).join(" ") == "3 2 2 2 3" and tab.is_visible("You didn't come")
    desk.click("ann didn't come")
    tab.reload()
    expect column(tab, 3).join(" ") == "2 2 2 2 3"
    tab.click("Monday, Mar 1")
    expect not tab.is_visible("ann didn't come")
  })
}

test "a player isn't done until their last required evening has begun" with scenarios, test_tabs {
  play(() => {
    (secretary, (ann, ann_id)) = (open_league(), member("ann"))
    three = add_players(secretary, "B C") + [ann_id]
    for date in ["01", "02", "04"] { _ = seated(secretary, "2027-03-{date}", three) }
    wait(48h)
    tab = ann.open_tab("/")
    expect tab.is_visible("1 evening still to play")
    tab.click("Season")
    expect column(tab, 3) == ["1", "1", "1"]
    tab.close()

    wait(48h)
    later = ann.open_tab("/")
    expect later.is_visible("All required evenings played")
    later.click("Season")
    expect column(later, 3) == ["Done", "Done", "Done"]
  })
}

test "the evenings are in order, and only those still to come count as open"
    with scenarios, test_tabs {
  play(() => {
    (secretary, (ann, _)) = (open_league(), member("ann"))
    for date in ["19", "01", "05"] { _ = posted(secretary, "2027-03-{date}") }
    wait(10h)
    tab = ann.open_tab("/")
    expect tab.texts(css(".evenings a")) == ["Monday, Mar 1", "Friday, Mar 5", "Friday, Mar 19"]
    expect tab.texts(css(".evenings .status"))
      == ["Not seated yet", "Open for sign-ups", "Open for sign-ups"]
    expect tab.is_visible("You owe more evenings than are open for sign-ups so far, which is 2.")
  })
}
