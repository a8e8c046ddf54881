import tasks
import test_tabs { css }
import server/scenarios { kill, start }
import ./helpers/dates { notice_for, wait_until }
import ./helpers/leagues { League, Night }
import ./main { play }
import ./sign_ups
import ./standings

test "five regulars take turns to wait, even when their evenings are seated in advance"
    with scenarios {
  play(() => {
    league = League(no_account: "A B C D E")
    seatings = ["03-05", "03-12", "03-19", "03-26", "04-02"].map(
      date => league.seat("2027-{date}", "A B C D E").seating()
    )
    expect seatings.join(", ") == "A B C D + E, E A B C + D, D E A B + C, C D E A + B, B C D E + A"
  })
}

// The proposal, with what each player owes, as in "A8 B8 C7 D7 + E7", where E waits.
fn proposed_figures(night: Night) -> Text {
  chart =
    night.client("secretary").send(Server.proposals.current(night.id))?.chart else return "none"
  sitting = chart.tables.flat_map(it => it.seats).map(it => "{it.name}{it.owed}").sorted()
  "{sitting.join(" ")} + {chart.waiting.map(it => "{it.name}{it.owed}").join(" ")}"
}

// Eight evenings are required, and A to F have signed up for March 2 and 9, which have one table.
fn two_tuesdays() -> (Night, Night) {
  league = League(no_account: "A B C D E F", required: 8)
  first = league.post("2027-03-02", "A B C D E F", tables: 1)
  (first, league.post("2027-03-09", "A B C D E F", tables: 1))
}

test "a later evening costs nobody their seat at an earlier one, even once it's been played"
    with scenarios, test_tabs {
  play(() => {
    league = League(no_account: "A B C D E F", required: 8)
    night = league.seat("2027-03-02", "A B C D E F", tables: 1)
    _ = league.seat("2027-03-09", "A B C", tables: 1)
    night.reopen()
    night.withdraw("D")
    is_over = each(false, true)
    if is_over { wait_until("03-10T10:00") }
    desk = night.open_tab("secretary")
    desk.click("Propose a seating")
    expect proposed_figures(night) == "A8 B8 C8 E8 + F8"
    expect desk.texts(css(".sign-ups small")) == List.filled(5, Text("Owes 8"))
    expect desk.texts(css(".sign-ups li:has(.badge) b")) == ["F"]
    desk.click("Confirm seating")
    if is_over { desk.click("Confirm for good") }
    expect night.seating() == "A B C E + F"
  })
}

test "an earlier evening counts before it has begun, and stops counting if it's moved later"
    with scenarios {
  play(() => {
    (first, second) = two_tuesdays()
    first.seat()
    seen = second.propose()
    expect proposed_figures(second) == "A7 B7 E8 F8 + C7 D7"

    first.update(notice_for("2027-03-16", 1))
    expect first.seating() == "A B C D + E F"
    expect second.confirm(seen) fails e
      and e.message.starts_with("This seating is out of date. What these players owe")
    _ = second.propose()
    expect proposed_figures(second) == "A8 B8 C8 D8 + E8 F8"
  })
}

test "seating a later evening leaves an earlier one's proposal up to date" with scenarios {
  play(() => {
    (first, second) = two_tuesdays()
    seen = first.propose()
    second.seat()
    expect second.seating() == "A B C D + E F"
    first.confirm(seen)
    expect first.seating() == "A B C D + E F"
    page = first.page()
    expect page.chart?.tables[0].seats.all(it => it.owed == 8) == true
    expect page.sign_ups.all(it => it.owed == 8)

    league = first.league
    of_a = league.secretary.send(Server.standings.of_season(league.season_id))[0].standing
    expect (of_a.booked, of_a.owed) == (2, 6)
  })
}

test "a second evening splits up the first one's tables" with scenarios {
  play(() => {
    nine = "A B C D E F G H I"
    league = League(no_account: nine)
    expect league.seat("2027-03-05", nine, tables: 3).seating() == "A B C | D E F | G H I"
    second = league.seat("2027-03-12", nine, tables: 3).seating()
    tables = second.split('|').list()
    expect tables.size == 3
    for table in tables {
      expect ["ABC", "DEF", "GHI"].all(earlier => earlier.bytes.count(name => table.has(name)) == 1)
    }
  })
}

test "a seating can't be confirmed once the sign-ups have changed" with scenarios {
  play(() => {
    night = League(members: "ann", no_account: "A B C").post("2027-03-05", "A B C")

    without_ann = night.propose()
    night.sign_up("ann", by: "ann")
    expect night.confirm(without_ann) fails e
      and e.message == "This seating is out of date. ann has signed up. Propose a new one."

    with_ann = night.propose()
    night.drop_out("ann")
    expect night.confirm(with_ann) fails e and e.message.contains("ann has withdrawn.")
    night.sign_up("ann", by: "ann")
    expect night.confirm(with_ann) fails e and e.message.contains("changed and changed back")
    expect night.seating("ann") == "none"

    night.seat()
    expect night.seating("ann") == "A B C ann"
  })
}

test "a seating can't be confirmed once the tables, or what players owe, have changed"
    with scenarios {
  play(() => {
    league = League(no_account: "A B C D E F")
    night = league.post("2027-03-12", "A B C D E F")
    on_two_tables = night.propose()
    night.update(notice_for("2027-03-12", 1))
    expect night.confirm(on_two_tables) fails e
      and e.message.contains("The number of tables has changed.")

    all_equal = night.propose()
    _ = league.seat("2027-03-05", "A B C")
    expect night.confirm(all_equal) fails e and e.message.contains("What these players owe")
    night.seat()
    expect night.seating() == "D E F A + B C"
  })
}

test "a secretary can't confirm another's newer proposal unseen" with scenarios {
  play(() => {
    night = League(no_account: "A B C D", secretaries: "bo").post("2027-03-05", "A B C")
    seen = night.propose()
    night.sign_up("D", by: "bo")
    newer = night.propose(by: "bo")
    expect night.confirm(seen) fails e
      and e.message == "The proposal has changed since you saw it, so look again."
    night.confirm(newer, by: "bo")
    expect night.confirm(newer) fails e and e.message == "A seating has already been confirmed."
  })
}

test "of a sign-up and a confirmation at the same moment, just one goes through" with scenarios {
  play(() => {
    night = League(members: "ann", no_account: "A B C").post("2027-03-05", "A B C")
    racing = [
      night.client("secretary").new_call(Server.proposals.confirm(night.id, night.propose())),
      night.client("ann").new_call(Server.sign_ups.add(night.id, night.id_of("ann"))),
    ]
    simulate(only: [], () => {
      went_through = tasks.map_index(2, i => racing[i].send().status() == 200)
      expect went_through[0] != went_through[1]
      expect night.seating("ann") == if went_through[0] { "A B C" } else { "none" }
      expect night.signed_up("ann") == if went_through[0] { "A B C" } else { "A B C ann" }
    })
  })
}

test "a swap at the same moment as a confirmation is never confirmed unseen" with scenarios {
  play(() => {
    night = League(no_account: "A B C D E F", secretaries: "bo").post("2027-03-05", "A B C D E F")
    seen = night.propose()
    swapping = Server.proposals.swap(night.id, seen, night.id_of("A"), night.id_of("F"))
    racing = [
      night.client("secretary").new_call(Server.proposals.confirm(night.id, seen)),
      night.client("bo").new_call(swapping),
    ]
    simulate(only: [], () => {
      went_through = tasks.map_index(2, i => racing[i].send().status() == 200)
      expect went_through[0] != went_through[1]
      expect night.seating() == if went_through[0] { "A B C | D E F" } else { "none" }
    })
  })
}

test "a version isn't used again after its proposal has gone, or after a restart" with scenarios {
  play(() => {
    night = League(no_account: "A B C").post("2027-03-05", "A B C")
    seen = night.propose()
    night.confirm(seen)
    night.reopen()
    kill()
    start([])
    _ = night.propose()
    expect night.confirm(seen) fails e
      and e.message == "The proposal has changed since you saw it, so look again."
  })
}

test "a proposal lasts through a restart, and a confirmation through a crash" with scenarios {
  play(() => {
    night = League(no_account: "A B C D E").post("2027-03-05", "A B C D E")
    confirming = Server.proposals.confirm(night.id, night.propose())
    kill()
    start([])
    same_call = night.client("secretary").with_header("idempotency-key", "confirming")
    _ = simulate(() => same_call.post_call(confirming))
    same_call.send(confirming)
    expect night.seating() == "A B C D + E"
  })
}

test "a confirmed evening takes no sign-up or change of tables until it's reopened" with scenarios {
  play(() => {
    night = League(members: "ann", no_account: "A B C D E F").seat("2027-03-05", "A B C D E F")
    for by in ["ann", "secretary"] {
      expect night.sign_up("ann", by) fails e
        and e.message
          == "Sign-ups closed when the seating was confirmed. The secretary can reopen them."
    }

    expect night.update(notice_for("2027-03-05", 1)) fails e
      and e.message == "That would change who sits, so reopen the sign-ups first."
    night.update(notice_for("2027-03-06", 3))
    expect night.seating("ann") == "A B C | D E F"
    night.reopen()
    night.sign_up("ann", by: "ann")
    expect night.seating("ann") == "none"
  })
}

test "nobody seats two players, or an evening that's canceled" with scenarios {
  play(() => {
    night = League(no_account: "A B C").post("2027-03-01", "A B")
    expect night.propose() fails e and e.message == "It takes three sign-ups to fill a table."
    night.sign_up("A B C")
    seen = night.propose()
    night.cancel()
    expect night.confirm(seen) fails e and e.message == "That evening has been canceled."
  })
}

test "a member can't see, make, confirm or take back a seating" with scenarios {
  play(() => {
    night = League(members: "ann", no_account: "A B C").post("2027-03-05", "A B C")
    (ann, seen) = (night.client("ann"), night.propose())
    expect ann.send(Server.proposals.current(night.id)) fails e and e.kind is :forbidden
    expect ann.send(Server.proposals.propose(night.id)) fails e and e.kind is :forbidden
    expect night.confirm(seen, by: "ann") fails e and e.kind is :forbidden
    expect night.reopen(by: "ann") fails e and e.kind is :forbidden
  })
}

test "a swap can't seat someone who is waiting, and has to be seen before it's confirmed"
    with scenarios {
  play(() => {
    nine = "A B C D E F G H I"
    night = League(no_account: nine).post("2027-03-05", nine)
    seen = night.propose()
    expect night.swap(seen, "A", "I") fails e
      and e.message == "Only players who have seats can be swapped."
    night.swap(seen, "A", "H")
    expect night.confirm(seen) fails e and e.message.contains("changed since you saw it")
  })
}

test "an evening whose seating lapsed unnoticed can be seated afterward, and is then final"
    with scenarios, test_tabs {
  play(() => {
    night = League(members: "ann", no_account: "A B C D E").seat("2027-03-01", "A B C D E ann")
    night.drop_out("ann")
    wait_until("03-03T10:00")
    expect night.sign_up("ann", by: "ann") fails e and e.kind is :forbidden
    desk = night.open_tab("secretary")
    for step in ["Propose a seating", "Confirm seating", "Confirm for good"] { desk.click(step) }
    expect night.seating("ann") == "A B C D + E" and not desk.is_visible("Manage")

    is_over = "That evening is over."
    expect night.reopen() fails e and e.message == is_over
    expect night.cancel() fails e and e.message == is_over
    expect night.update(notice_for("2027-03-09")) fails e and e.message == is_over
  })
}
