import calls { Edit }
import tasks
import test_tabs { css }
import server/scenarios { TestClient, kill, start, wait }
import ./account { signed_in }
import ./charts { Seat }
import ./evenings { open_league, posted }
import ./main { play, play_from }
import ./people { invited }
import ./schedule
import ./seasons
import ./sign_ups { add_players, sign_up_all, signed_up }
import ./standings
import ./helpers/dates { notice_for }
import ./helpers/leagues { member }

// Proposes a seating, and returns what it takes to confirm it.
pub fn proposed(secretary: TestClient, id: Str) -> Seen<Text> {
  secretary.send(Server.proposals.propose(id))
  Seen.of(secretary.send(Server.proposals.current(id))?.version else panic("just proposed"))
}

// Posts an evening, signs these players up and confirms its seating.
pub fn seated(secretary: TestClient, date: Str, player_ids: [Text], tables: Int = 2) -> Text {
  id = posted(secretary, date, tables)
  sign_up_all(secretary, id, player_ids)
  secretary.send(Server.proposals.confirm(id, proposed(secretary, id)))
  id
}

// What it takes to reopen the evening as it's seated now.
pub fn tables_seen(secretary: TestClient, id: Str) -> Seen<List<List<Text>>> {
  tables = secretary.send(Server.schedule.one(id)).chart?.tables else []
  Seen.of(tables.map(table => table.seats.map(seat => seat.player_id)))
}

// The confirmed seating, as in "A B C | D E F + G", where G waits.
pub fn confirmed(client: TestClient, id: Str) -> Text {
  chart = client.send(Server.schedule.one(id)).chart else return "none"
  tables = chart.tables.map(table => names(table.seats)).join(" | ")
  if chart.waiting.is_empty() { tables } else { "{tables} + {names(chart.waiting)}" }
}

fn names(seats: [Seat]) -> Text { seats.map(seat => seat.name).join(" ") }

test "five regulars take turns to wait, even when their evenings are seated in advance"
    with scenarios {
  play(() => {
    secretary = open_league()
    five = add_players(secretary, "A B C D E")
    seatings = ["03-05", "03-12", "03-19", "03-26", "04-02"].map(
      date => confirmed(secretary, seated(secretary, "2027-{date}", five))
    )
    expect seatings.join(", ") == "A B C D + E, E A B C + D, D E A B + C, C D E A + B, B C D E + A"
  })
}

// The proposal, with what each player owes, as in "A8 B8 C7 D7 + E7", where E waits.
fn proposed_figures(secretary: TestClient, id: Str) -> Text {
  chart = secretary.send(Server.proposals.current(id))?.chart else return "none"
  sitting = chart.tables.flat_map(it => it.seats).map(it => "{it.name}{it.owed}").sorted()
  "{sitting.join(" ")} + {chart.waiting.map(it => "{it.name}{it.owed}").join(" ")}"
}

// Eight evenings are required, and A to F have signed up for March 2 and 9, which have one table.
fn two_tuesdays() -> (TestClient, Text, Text) {
  secretary = open_league(required: 8)
  six = add_players(secretary, "A B C D E F")
  (first, second) = (posted(secretary, "2027-03-02", 1), posted(secretary, "2027-03-09", 1))
  sign_up_all(secretary, first, six)
  sign_up_all(secretary, second, six)
  (secretary, first, second)
}

test "a later evening costs nobody their seat at an earlier one, even once it's been played"
    with scenarios, test_tabs {
  play(() => {
    secretary = open_league(required: 8)
    six = add_players(secretary, "A B C D E F")
    id = seated(secretary, "2027-03-02", six, 1)
    _ = seated(secretary, "2027-03-09", six[..3], 1)
    secretary.send(Server.proposals.reopen(id, tables_seen(secretary, id)))
    secretary.send(Server.sign_ups.withdraw(id, six[3]))
    is_over = each(false, true)
    if is_over { wait(24h * 9) }
    desk = secretary.open_tab("/evenings/{id}")
    desk.click("Propose a seating")
    expect proposed_figures(secretary, id) == "A8 B8 C8 E8 + F8"
    expect desk.texts(css(".sign-ups small")) == List.filled(5, Text("Owes 8"))
    expect desk.texts(css(".sign-ups li:has(.badge) b")) == ["F"]
    desk.click("Confirm seating")
    if is_over { desk.click("Confirm for good") }
    expect confirmed(secretary, id) == "A B C E + F"
  })
}

test "an earlier evening counts before it has begun, and stops counting if it's moved later"
    with scenarios {
  play(() => {
    (secretary, first, second) = two_tuesdays()
    secretary.send(Server.proposals.confirm(first, proposed(secretary, first)))
    seen = proposed(secretary, second)
    expect proposed_figures(secretary, second) == "A7 B7 E8 F8 + C7 D7"

    put_off = Edit.of(notice_for("2027-03-02", 1), notice_for("2027-03-16", 1))
    _ = secretary.send(Server.evenings.update(first, put_off))
    expect confirmed(secretary, first) == "A B C D + E F"
    expect secretary.send(Server.proposals.confirm(second, seen)) fails e
      and e.message.starts_with("This seating is out of date. What these players owe")
    _ = proposed(secretary, second)
    expect proposed_figures(secretary, second) == "A8 B8 C8 D8 + E8 F8"
  })
}

test "seating a later evening leaves an earlier one's proposal up to date" with scenarios {
  play(() => {
    (secretary, first, second) = two_tuesdays()
    seen = proposed(secretary, first)
    secretary.send(Server.proposals.confirm(second, proposed(secretary, second)))
    expect confirmed(secretary, second) == "A B C D + E F"
    secretary.send(Server.proposals.confirm(first, seen))
    expect confirmed(secretary, first) == "A B C D + E F"
    page = secretary.send(Server.schedule.one(first))
    expect page.chart?.tables[0].seats.all(it => it.owed == 8) == true
    expect page.sign_ups.all(it => it.owed == 8)

    season_id = secretary.send(Server.seasons.choose(none)).all[0].id
    of_a = secretary.send(Server.standings.of_season(season_id))[0].standing
    expect (of_a.booked, of_a.owed) == (2, 6)
  })
}

test "a second evening splits up the first one's tables" with scenarios {
  play(() => {
    secretary = open_league()
    nine = add_players(secretary, "A B C D E F G H I")
    expect confirmed(secretary, seated(secretary, "2027-03-05", nine, 3)) == "A B C | D E F | G H I"
    tables = confirmed(secretary, seated(secretary, "2027-03-12", nine, 3))
      .split('|')
      .list()
      .map(it => Text(it))
    expect tables.size == 3
    for table in tables {
      expect ["ABC", "DEF", "GHI"].all(earlier => earlier.bytes.count(name => table.has(name)) == 1)
    }
  })
}

test "a seating can't be confirmed once the sign-ups have changed" with scenarios {
  play(() => {
    (secretary, (ann, ann_id)) = (open_league(), member("ann"))
    id = posted(secretary, "2027-03-05")
    sign_up_all(secretary, id, add_players(secretary, "A B C"))

    without_ann = proposed(secretary, id)
    ann.send(Server.sign_ups.add(id, ann_id))
    expect secretary.send(Server.proposals.confirm(id, without_ann)) fails e
      and e.message == "This seating is out of date. ann has signed up. Propose a new one."

    with_ann = proposed(secretary, id)
    ann.send(Server.sign_ups.withdraw(id, ann_id))
    expect secretary.send(Server.proposals.confirm(id, with_ann)) fails e
      and e.message.contains("ann has withdrawn.")
    ann.send(Server.sign_ups.add(id, ann_id))
    expect secretary.send(Server.proposals.confirm(id, with_ann)) fails e
      and e.message.contains("changed and changed back")
    expect confirmed(ann, id) == "none"

    secretary.send(Server.proposals.confirm(id, proposed(secretary, id)))
    expect confirmed(ann, id) == "A B C ann"
  })
}

test "a seating can't be confirmed once the tables, or what players owe, have changed"
    with scenarios {
  play(() => {
    secretary = open_league()
    (id, six) = (posted(secretary, "2027-03-12"), add_players(secretary, "A B C D E F"))
    sign_up_all(secretary, id, six)
    on_two_tables = proposed(secretary, id)
    one_table = Edit.of(notice_for("2027-03-12"), notice_for("2027-03-12", 1))
    _ = secretary.send(Server.evenings.update(id, one_table))
    expect secretary.send(Server.proposals.confirm(id, on_two_tables)) fails e
      and e.message.contains("The number of tables has changed.")

    all_equal = proposed(secretary, id)
    _ = seated(secretary, "2027-03-05", six[..3])
    expect secretary.send(Server.proposals.confirm(id, all_equal)) fails e
      and e.message.contains("What these players owe")
    secretary.send(Server.proposals.confirm(id, proposed(secretary, id)))
    expect confirmed(secretary, id) == "D E F A + B C"
  })
}

test "a secretary can't confirm another's newer proposal unseen" with scenarios {
  play(() => {
    (first, (second, _)) = (open_league(), invited("bo", :secretary))
    (id, four) = (posted(first, "2027-03-05"), add_players(first, "A B C D"))
    sign_up_all(first, id, four[..3])
    seen = proposed(first, id)
    sign_up_all(second, id, four[3..])
    newer = proposed(second, id)
    expect first.send(Server.proposals.confirm(id, seen)) fails e
      and e.message == "The proposal has changed since you saw it, so look again."
    second.send(Server.proposals.confirm(id, newer))
    expect first.send(Server.proposals.confirm(id, newer)) fails e
      and e.message == "A seating has already been confirmed."
  })
}

test "of a sign-up and a confirmation at the same moment, just one goes through" with scenarios {
  play(() => {
    (secretary, (ann, ann_id)) = (open_league(), member("ann"))
    id = posted(secretary, "2027-03-05")
    sign_up_all(secretary, id, add_players(secretary, "A B C"))
    racing = [
      secretary.new_call(Server.proposals.confirm(id, proposed(secretary, id))),
      ann.new_call(Server.sign_ups.add(id, ann_id)),
    ]
    simulate(only: [], () => {
      went_through = tasks.map_index(2, i => racing[i].send().status() == 200)
      expect went_through[0] != went_through[1]
      expect confirmed(ann, id) == if went_through[0] { "A B C" } else { "none" }
      expect signed_up(ann, id) == if went_through[0] { "A B C" } else { "A B C ann" }
    })
  })
}

test "a swap at the same moment as a confirmation is never confirmed unseen" with scenarios {
  play(() => {
    (first, (second, _)) = (open_league(), invited("bo", :secretary))
    (id, six) = (posted(first, "2027-03-05"), add_players(first, "A B C D E F"))
    sign_up_all(first, id, six)
    seen = proposed(first, id)
    racing = [
      first.new_call(Server.proposals.confirm(id, seen)),
      second.new_call(Server.proposals.swap(id, seen, six[0], six[5])),
    ]
    simulate(only: [], () => {
      went_through = tasks.map_index(2, i => racing[i].send().status() == 200)
      expect went_through[0] != went_through[1]
      expect confirmed(first, id) == if went_through[0] { "A B C | D E F" } else { "none" }
    })
  })
}

test "a version isn't used again after its proposal has gone, or after a restart" with scenarios {
  play(() => {
    secretary = open_league()
    id = posted(secretary, "2027-03-05")
    sign_up_all(secretary, id, add_players(secretary, "A B C"))
    seen = proposed(secretary, id)
    secretary.send(Server.proposals.confirm(id, seen))
    secretary.send(Server.proposals.reopen(id, tables_seen(secretary, id)))
    kill()
    start([])
    _ = proposed(secretary, id)
    expect secretary.send(Server.proposals.confirm(id, seen)) fails e
      and e.message == "The proposal has changed since you saw it, so look again."
  })
}

test "a proposal lasts through a restart, and a confirmation through a crash" with scenarios {
  play(() => {
    secretary = open_league()
    id = posted(secretary, "2027-03-05")
    sign_up_all(secretary, id, add_players(secretary, "A B C D E"))
    confirming = Server.proposals.confirm(id, proposed(secretary, id))
    kill()
    start([])
    same_call = secretary.with_header("idempotency-key", "confirming")
    _ = simulate(() => same_call.post_call(confirming))
    same_call.send(confirming)
    expect confirmed(secretary, id) == "A B C D + E"
  })
}

test "a confirmed evening takes no sign-up or change of tables until it's reopened" with scenarios {
  play(() => {
    (secretary, (ann, ann_id)) = (open_league(), member("ann"))
    id = seated(secretary, "2027-03-05", add_players(secretary, "A B C D E F"))
    for client in [copy ann, copy secretary] {
      expect client.send(Server.sign_ups.add(id, ann_id)) fails e
        and e.message
          == "Sign-ups closed when the seating was confirmed. The secretary can reopen them."
    }

    one_table = Edit.of(notice_for("2027-03-05"), notice_for("2027-03-05", 1))
    expect secretary.send(Server.evenings.update(id, one_table)) fails e
      and e.message == "That would change who sits, so reopen the sign-ups first."
    _ = secretary.send(
      Server.evenings.update(id, Edit.of(notice_for("2027-03-05"), notice_for("2027-03-06", 3)))
    )
    expect confirmed(ann, id) == "A B C | D E F"
    secretary.send(Server.proposals.reopen(id, tables_seen(secretary, id)))
    ann.send(Server.sign_ups.add(id, ann_id))
    expect confirmed(ann, id) == "none"
  })
}

test "nobody seats two players, or an evening that's canceled" with scenarios {
  play(() => {
    secretary = open_league()
    (id, three) = (posted(secretary, "2027-03-01"), add_players(secretary, "A B C"))
    sign_up_all(secretary, id, three[..2])
    expect proposed(secretary, id) fails e
      and e.message == "It takes three sign-ups to fill a table."
    sign_up_all(secretary, id, three)
    seen = proposed(secretary, id)
    secretary.send(Server.evenings.cancel(id, Seen.of(notice_for("2027-03-01"))))
    expect secretary.send(Server.proposals.confirm(id, seen)) fails e
      and e.message == "That evening has been canceled."
  })
}

test "a member can't see, make, confirm or take back a seating" with scenarios {
  play(() => {
    (secretary, (ann, _)) = (open_league(), member("ann"))
    id = posted(secretary, "2027-03-05")
    sign_up_all(secretary, id, add_players(secretary, "A B C"))
    seen = proposed(secretary, id)
    expect ann.send(Server.proposals.current(id)) fails e and e.kind is :forbidden
    for call in [
      Server.proposals.propose(id),
      Server.proposals.confirm(id, seen),
      Server.proposals.reopen(id, tables_seen(secretary, id)),
    ] {
      expect ann.send(call) fails e and e.kind is :forbidden
    }
  })
}

test "a swap can't seat someone who is waiting, and has to be seen before it's confirmed"
    with scenarios {
  play(() => {
    secretary = open_league()
    (id, nine) = (posted(secretary, "2027-03-05"), add_players(secretary, "A B C D E F G H I"))
    sign_up_all(secretary, id, nine)
    seen = proposed(secretary, id)
    expect secretary.send(Server.proposals.swap(id, seen, nine[0], nine[8])) fails e
      and e.message == "Only players who have seats can be swapped."
    secretary.send(Server.proposals.swap(id, seen, nine[0], nine[7]))
    expect secretary.send(Server.proposals.confirm(id, seen)) fails e
      and e.message.contains("changed since you saw it")
  })
}

test "an evening whose seating lapsed unnoticed can be seated afterward, and is then final"
    with scenarios, test_tabs {
  play(() => {
    (secretary, (ann, ann_id)) = (open_league(), member("ann"))
    id = seated(secretary, "2027-03-01", add_players(secretary, "A B C D E") + [ann_id])
    ann.send(Server.sign_ups.withdraw(id, ann_id))
    wait(48h)
    expect ann.send(Server.sign_ups.add(id, ann_id)) fails e and e.kind is :forbidden
    desk = secretary.open_tab("/evenings/{id}")
    for step in ["Propose a seating", "Confirm seating", "Confirm for good"] { desk.click(step) }
    expect confirmed(ann, id) == "A B C D + E" and not desk.is_visible("Manage")

    notice = notice_for("2027-03-01")
    for call in [
      Server.proposals.reopen(id, tables_seen(secretary, id)),
      Server.evenings.cancel(id, Seen.of(notice)),
    ] {
      expect secretary.send(call) fails e and e.message == "That evening is over."
    }

    expect secretary.send(
      Server.evenings.update(id, Edit.of(notice, notice_for("2027-03-09")))
    ) fails e and e.message == "That evening is over."
  })
}

// The last release before stand-ins saved these in a scene. March 2 was seated with Ann, Bo, Cy and
// Di at its one table and Ed waiting, and then Bo withdrew.
const old_log: [u8] = embed "before_stand_ins/state.0"
const old_snapshot: [u8] = embed "before_stand_ins/state.1"

test "a seating that lapsed under the last release still needs confirming" with scenarios {
  play_from([("data/state.0", old_log), ("data/state.1", old_snapshot)], () => {
    wait(30h)  // Every scene sends the same idempotency keys, so the saved ones have to expire.
    secretary = signed_in("admin")
    listed = secretary.send(Server.schedule.coming())[0]
    expect listed.has_lapsed and confirmed(secretary, listed.id) == "none"

    cy = secretary.send(Server.schedule.one(listed.id)).sign_ups[1]
    secretary.send(Server.sign_ups.withdraw(listed.id, cy.player_id))
    expect confirmed(secretary, listed.id) == "none"
    secretary.send(Server.proposals.confirm(listed.id, proposed(secretary, listed.id)))
    expect confirmed(secretary, listed.id) == "ann di ed"
  })
}
