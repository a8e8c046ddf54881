// The seating, through the page.
import test_tabs { BrowserTab, css, role }
import server/scenarios { becomes_true, wait }
import ./evenings { open_league, posted }
import ./main { play }
import ./people { invited }
import ./proposals { confirmed, proposed, seated, tables_seen }
import ./sheets { Night, league_of, the_sheet }
import ./sign_ups { add_players, sign_up_all }
import ./helpers/dates { wait_until }
import ./helpers/leagues { member }

pub fn at_table(tab: BrowserTab, number: Int) -> Text {
  tab.texts(css("[aria-label='Table {number}'] li b")).join(" ")
}

test "the secretary proposes a seating, and a member sees it once it's confirmed"
    with scenarios, test_tabs {
  play(() => {
    (secretary, (ann, ann_id)) = (open_league(), member("ann"))
    (id, others) = (posted(secretary, "2027-03-12"), add_players(secretary, "A B C D"))
    _ = seated(secretary, "2027-03-05", others[..3])
    sign_up_all(secretary, id, others + [ann_id])
    (desk, tab) = (secretary.open_tab("/evenings/{id}"), ann.open_tab("/evenings/{id}"))
    expect tab.texts(css(".sign-ups small")) == ["Owes 2", "Owes 2", "Owes 2", "Owes 3", "Owes 3"]
    expect tab.texts(css(".sign-ups li:has(.badge) b")) == ["C"]

    expect not tab.is_visible("Withdraw A") and not tab.is_visible("Sign someone up")

    desk.click("Propose a seating")
    expect desk.is_visible("4 seated · 1 waiting · 1 repeat pairing")
    tab.reload()
    expect tab.count(css(".seats")) == 0 and not tab.is_visible("Propose a seating")

    desk.click("Confirm seating")
    expect becomes_true(15s, () => at_table(tab, 1) == "D ann A B")
    expect tab.texts(css(".seats small")) == ["Owed 3", "You · Owed 3", "Owed 2", "Owed 2"]
    expect tab.is_visible("Met before: A & B") and tab.texts(css(".waiting li b")) == ["C"]
    expect tab.is_visible("You're at table 1")
  })
}

test "each member is told their own table, or their place on the waiting list"
    with scenarios, test_tabs {
  play(() => {
    (secretary, (ann, ann_id), (bo, bo_id)) = (open_league(), member("ann"), member("bo"))
    id = seated(
      secretary,
      "2027-03-05",
      add_players(secretary, "A B C D E F G") + [ann_id] + add_players(secretary, "H") + [bo_id],
    )
    tab = ann.open_tab("/evenings/{id}")
    expect at_table(tab, 1) == "A B C D" and at_table(tab, 2) == "E F G ann"
    expect tab.texts(css(".repeats")) == ["All fresh opponents", "All fresh opponents"]
    expect tab.is_visible("You're at table 2")
    home = bo.open_tab("/")
    expect home.is_visible("You're no. 2 on the waiting list")
      and home.is_visible("No. 2 on the waiting list")
  })
}

test "a proposal says why it's out of date, and can't be confirmed" with scenarios, test_tabs {
  play(() => {
    (secretary, (ann, ann_id)) = (open_league(), member("ann"))
    id = posted(secretary, "2027-03-05")
    sign_up_all(secretary, id, add_players(secretary, "A B C D E"))
    desk = secretary.open_tab("/evenings/{id}")
    desk.click("Propose a seating")
    ann.send(Server.sign_ups.add(id, ann_id))
    expect becomes_true(15s, () => desk.is_visible("ann has signed up."))
    expect desk.is_disabled("Confirm seating")
    desk.click("Propose again")
    desk.click("Confirm seating")
    expect confirmed(ann, id) == "A B C | D E ann"
  })
}

test "a screen that missed a withdrawal is told of it when Confirm is pressed"
    with scenarios, test_tabs {
  play(() => {
    (secretary, (ann, ann_id)) = (open_league(), member("ann"))
    id = posted(secretary, "2027-03-05")
    sign_up_all(secretary, id, add_players(secretary, "A B C") + [ann_id])
    desk = secretary.open_tab("/evenings/{id}")
    desk.click("Propose a seating")
    desk.set_network(:late_request(1s), only: "/_calls/proposals/confirm")
    desk.click("Confirm seating")
    ann.send(Server.sign_ups.withdraw(id, ann_id))
    refusal = "This seating is out of date. ann has withdrawn. Propose a new one."
    expect becomes_true(15s, () => desk.is_visible(refusal))
    expect confirmed(ann, id) == "none"
  })
}

test "a pair's earlier evenings are counted, and later ones aren't" with scenarios, test_tabs {
  play(() => {
    secretary = open_league()
    three = add_players(secretary, "A B C")
    ids = ["05", "12", "19"].map(day => seated(secretary, "2027-03-{day}", three))
    expect ids
        .map(id => secretary.open_tab("/evenings/{id}").texts(css(".repeats")).join(""))
        .list()
      == [
        "All fresh opponents",
        "Met before: A & B, A & C, B & C",
        "Met before: A & B (2×), A & C (2×), B & C (2×)",
      ]
  })
}

test "the secretary swaps two players, and confirms what they then see" with scenarios, test_tabs {
  play(() => {
    secretary = open_league()
    (id, seven) = (posted(secretary, "2027-03-12"), add_players(secretary, "A B C D E F G"))
    sign_up_all(secretary, id, seven)
    desk = secretary.open_tab("/evenings/{id}")
    desk.click("Propose a seating")
    for _ in 0..2 { desk.click("Swap A") }
    desk.click("Swap B")
    expect desk.is_visible("Now choose who swaps with B.")
    desk.click("Swap F")
    expect at_table(desk, 1) == "A C D F" and at_table(desk, 2) == "B E G"
    desk.click("Confirm seating")
    expect confirmed(secretary, id) == "A C D F | B E G"
  })
}

test "a swap that arrives just before Confirm is pressed stops that press"
    with scenarios, test_tabs {
  play(() => {
    (secretary, (other, _)) = (open_league(), invited("bo", :secretary))
    (id, six) = (posted(secretary, "2027-03-05"), add_players(secretary, "A B C D E F"))
    sign_up_all(secretary, id, six)
    seen = proposed(other, id)
    desk = secretary.open_tab("/evenings/{id}")
    expect at_table(desk, 1) == "A B C"
    other.send(Server.proposals.swap(id, seen, six[0], six[5]))
    expect becomes_true(15s, () => at_table(desk, 1) == "B C F")
    desk.click("Confirm seating")
    expect confirmed(secretary, id) == "none"
    desk.click("Confirm seating")
    expect confirmed(secretary, id) == "B C F | A D E"
  })
}

test "a member gives up their seat, and the first in line gets it with nobody else moved"
    with scenarios, test_tabs {
  play(() => {
    (secretary, (ann, ann_id)) = (open_league(), member("ann"))
    id = seated(secretary, "2027-03-05", [ann_id] + add_players(secretary, "A B C D E F G H I"))
    expect confirmed(ann, id) == "ann A B C | D E F G + H I"
    tab = ann.open_tab("/")
    for step in ["Withdraw from Friday, Mar 5", "Keep it"] { tab.click(step) }
    expect tab.is_visible("Table 1")
    for step in ["Withdraw from Friday, Mar 5", "Give it up"] { tab.click(step) }
    expect tab.is_visible("Seating confirmed") and confirmed(ann, id) == "H A B C | D E F G + I"

    desk = secretary.open_tab("/evenings/{id}")
    desk.click("Withdraw I")
    expect confirmed(ann, id) == "H A B C | D E F G"
  })
}

test "the secretary reopens an evening at the door, for a latecomer" with scenarios, test_tabs {
  play(() => {
    secretary = open_league()
    id = seated(secretary, "2027-03-01", add_players(secretary, "A B C D E F"))
    _ = add_players(secretary, "Uwe")
    wait(9h + 10m)
    desk = secretary.open_tab("/evenings/{id}")
    for step in ["Manage", "Reopen sign-ups", "Reopen"] { desk.click(step) }
    desk.type("Sign someone up", "Uwe")
    for step in [role(:option, "Uwe"), "Propose a seating", "Confirm seating"] { desk.click(step) }
    expect confirmed(secretary, id) == "A B C Uwe | D E F"
  })
}

test "Reopen doesn't take back a seating that was confirmed while it was asking"
    with scenarios, test_tabs {
  play(() => {
    (secretary, (other, _)) = (open_league(), invited("bo", :secretary))
    id = seated(secretary, "2027-03-05", add_players(secretary, "A B C"))
    desk = secretary.open_tab("/evenings/{id}")
    for step in ["Manage", "Reopen sign-ups"] { desk.click(step) }
    other.send(Server.proposals.reopen(id, tables_seen(other, id)))
    sign_up_all(other, id, add_players(other, "Uwe"))
    other.send(Server.proposals.confirm(id, proposed(other, id)))
    wait(each(0s, 15s))  // The screen may have heard of it, or not.
    desk.click("Reopen")
    expect confirmed(secretary, id) == "A B C Uwe"
    wait(15s)
    for step in ["Manage", "Reopen sign-ups", "Reopen"] { desk.click(step) }
    expect confirmed(secretary, id) == "none"
  })
}

const is_it_final = "Confirm this seating for good?"

// Eight have signed up for March 2, which has two tables and hasn't been seated.
fn unseated_march_2() -> Night {
  names = "ann bo cy di ed flo gus hal"
  league = league_of(names)
  id = posted(league.client("secretary"), "2027-03-02")
  sign_up_all(league.client("secretary"), id, names.split(' ').list().map(it => league.id_of(it)))
  Night { ..league, id }
}

test "a seating for an evening that's over is asked about, and can be put right first"
    with scenarios, test_tabs {
  play(() => {
    night = unseated_march_2()
    secretary = night.client("secretary")
    wait_until("03-03T10:00")
    desk = secretary.open_tab("/evenings/{night.id}")
    for step in ["Propose a seating", "Confirm seating"] { desk.click(step) }
    expect confirmed(secretary, night.id) == "none" and desk.is_visible(is_it_final)
    expect desk.is_visible(
      "This evening is over, so its seating can't be changed afterward. The tables have to be those that were played, or their score sheets can't be entered."
    )

    desk.click("Keep the proposal")
    expect confirmed(secretary, night.id) == "none" and at_table(desk, 1) == "ann bo cy di"
    for step in ["Swap di", "Swap flo", "Confirm seating", "Confirm for good"] { desk.click(step) }
    expect confirmed(secretary, night.id) == "ann bo cy flo | di ed gus hal"
    night.save("secretary", the_sheet.replace("di", "flo"))
    expect night.results() == "ann 1022, bo 538, cy 24, flo 240"
  })
}

test "Confirm asks nothing during the evening, but does on a page that's left open until it's over"
    with scenarios, test_tabs {
  play(() => {
    night = unseated_march_2()
    wait_until("03-02T20:00")
    desk = night.client("secretary").open_tab("/evenings/{night.id}")
    desk.click("Propose a seating")
    is_left_open = each(false, true)
    if is_left_open { wait_until("03-03T07:30") }
    desk.click("Confirm seating")
    expect desk.is_visible(is_it_final) == is_left_open
    expect (confirmed(night.client("secretary"), night.id) == "none") == is_left_open
  })
}

// The evening is over at 07:00. A screen can't know when its press will reach the server.
test "whenever Confirm is pressed, it asks just if the seating would be final"
    with scenarios, test_tabs {
  set_time_limit(3m)
  play(() => {
    secretary = open_league()
    id = posted(secretary, "2027-03-01")
    sign_up_all(secretary, id, add_players(secretary, "A B C"))
    _ = proposed(secretary, id)
    wait_until("03-02T06:59")
    desk = secretary.open_tab("/evenings/{id}")
    pressed_after = each(0s, 58s, 59s, 61s)
    delay = 1.5s  // After two seconds, the page would send it again.
    wait(pressed_after)
    desk.set_network(:late_request(delay), only: "/_calls/proposals/confirm")
    desk.click("Confirm seating")
    wait(15s)
    is_over = pressed_after + delay > 1m
    expect desk.is_visible(is_it_final) == is_over
    expect confirmed(secretary, id) == if is_over { "none" } else { "A B C" }
  })
}

test "agreeing to a final seating doesn't confirm a swap that was made while it was asking"
    with scenarios, test_tabs {
  play(() => {
    (secretary, (other, _)) = (open_league(), invited("bo", :secretary))
    (id, six) = (posted(secretary, "2027-03-01"), add_players(secretary, "A B C D E F"))
    sign_up_all(secretary, id, six)
    wait_until("03-02T10:00")
    seen = proposed(other, id)
    desk = secretary.open_tab("/evenings/{id}")
    desk.click("Confirm seating")
    other.send(Server.proposals.swap(id, seen, six[0], six[5]))
    wait(each(0s, 15s))  // The screen may have heard of it, or not.
    desk.click("Confirm for good")
    expect confirmed(secretary, id) == "none"
    wait(15s)
    for step in ["Confirm seating", "Confirm for good"] { desk.click(step) }
    expect confirmed(secretary, id) == "B C F | A D E"
  })
}
