// The secretary's buttons on an evening's page: Propose, Swap, Confirm and Reopen.
import test_tabs { css, role }
import server/scenarios { becomes_true, wait }
import ./helpers/dates { wait_until }
import ./helpers/leagues { League, Night, the_sheet }
import ./helpers/screens { at_table }
import ./main { play }

test "the secretary proposes a seating, and a member sees it once it's confirmed"
    with scenarios, test_tabs {
  play(() => {
    league = League(members: "ann", no_account: "A B C D")
    night = league.post("2027-03-12", "A B C D ann")
    _ = league.seat("2027-03-05", "A B C")
    (desk, tab) = (night.open_tab("secretary"), night.open_tab("ann"))
    expect tab.texts(css(".sign-ups small")) == ["Owes 2", "Owes 2", "Owes 2", "Owes 3", "Owes 3"]
    expect tab.texts(css(".sign-ups li:has(.badge) b")) == ["C"]

    expect not tab.is_visible("Withdraw A") and not tab.is_visible("Sign someone up")

    desk.click("Propose a seating")
    expect desk.is_visible("4 seated · 1 waiting · 1 repeat pairing")
    tab.reload()
    expect tab.count(css(".seats")) == 0 and not tab.is_visible("Propose a seating")

    desk.click("Confirm seating")
    expect becomes_true(15s, () => at_table(tab, 1) == "D ann A B")
    expect tab.texts(css(".seats small")) == ["Owed 3", "You · Owed 3", "Owed 2", "Owed 2"]
    expect tab.is_visible("Met before: A & B") and tab.texts(css(".waiting li b")) == ["C"]
    expect tab.is_visible("You're at table 1")
  })
}

test "a proposal says why it's out of date, and can't be confirmed" with scenarios, test_tabs {
  play(() => {
    night = League(members: "ann", no_account: "A B C D E").post("2027-03-05", "A B C D E")
    desk = night.open_tab("secretary")
    desk.click("Propose a seating")
    night.sign_up("ann", by: "ann")
    expect becomes_true(15s, () => desk.is_visible("ann has signed up."))
    expect desk.is_disabled("Confirm seating")
    desk.click("Propose again")
    desk.click("Confirm seating")
    expect night.seating("ann") == "A B C | D E ann"
  })
}

test "a screen that missed a withdrawal is told of it when Confirm is pressed"
    with scenarios, test_tabs {
  play(() => {
    night = League(members: "ann", no_account: "A B C").post("2027-03-05", "A B C ann")
    desk = night.open_tab("secretary")
    desk.click("Propose a seating")
    desk.set_network(:late_request(1s), only: "/_calls/proposals/confirm")
    desk.click("Confirm seating")
    night.drop_out("ann")
    refusal = "This seating is out of date. ann has withdrawn. Propose a new one."
    expect becomes_true(15s, () => desk.is_visible(refusal))
    expect night.seating("ann") == "none"
  })
}

test "the secretary swaps two players, and confirms what they then see" with scenarios, test_tabs {
  play(() => {
    night = League(no_account: "A B C D E F G").post("2027-03-12", "A B C D E F G")
    desk = night.open_tab("secretary")
    desk.click("Propose a seating")
    for _ in 0..2 { desk.click("Swap A") }
    desk.click("Swap B")
    expect desk.is_visible("Now choose who swaps with B.")
    desk.click("Swap F")
    expect at_table(desk, 1) == "A C D F" and at_table(desk, 2) == "B E G"
    desk.click("Confirm seating")
    expect night.seating() == "A C D F | B E G"
  })
}

test "a swap that arrives just before Confirm is pressed stops that press"
    with scenarios, test_tabs {
  play(() => {
    night = League(no_account: "A B C D E F", secretaries: "bo").post("2027-03-05", "A B C D E F")
    seen = night.propose(by: "bo")
    desk = night.open_tab("secretary")
    expect at_table(desk, 1) == "A B C"
    night.swap(seen, "A", "F", by: "bo")
    expect becomes_true(15s, () => at_table(desk, 1) == "B C F")
    desk.click("Confirm seating")
    expect night.seating() == "none"
    desk.click("Confirm seating")
    expect night.seating() == "B C F | A D E"
  })
}

test "the secretary reopens an evening at the door, for a latecomer" with scenarios, test_tabs {
  play(() => {
    night = League(no_account: "A B C D E F Uwe").seat("2027-03-01", "A B C D E F")
    wait_until("03-01T19:10")
    desk = night.open_tab("secretary")
    for step in ["Manage", "Reopen sign-ups", "Reopen"] { desk.click(step) }
    desk.type("Sign someone up", "Uwe")
    for step in [role(:option, "Uwe"), "Propose a seating", "Confirm seating"] { desk.click(step) }
    expect night.seating() == "A B C Uwe | D E F"
  })
}

test "Reopen doesn't take back a seating that was confirmed while it was asking"
    with scenarios, test_tabs {
  play(() => {
    night = League(no_account: "A B C Uwe", secretaries: "bo").seat("2027-03-05", "A B C")
    desk = night.open_tab("secretary")
    for step in ["Manage", "Reopen sign-ups"] { desk.click(step) }
    night.reopen(by: "bo")
    night.sign_up("Uwe", by: "bo")
    night.seat(by: "bo")
    wait(each(0s, 15s))  // The screen may have heard of it, or not.
    desk.click("Reopen")
    expect night.seating() == "A B C Uwe"
    wait(15s)
    for step in ["Manage", "Reopen sign-ups", "Reopen"] { desk.click(step) }
    expect night.seating() == "none"
  })
}

const is_it_final = "Confirm this seating for good?"

// Eight have signed up for March 2, which has two tables and hasn't been seated.
fn unseated_march_2() -> Night {
  names = "ann bo cy di ed flo gus hal"
  League(members: names, required: 8).post("2027-03-02", names)
}

test "a seating for an evening that's over is asked about, and can be put right first"
    with scenarios, test_tabs {
  play(() => {
    night = unseated_march_2()
    wait_until("03-03T10:00")
    desk = night.open_tab("secretary")
    for step in ["Propose a seating", "Confirm seating"] { desk.click(step) }
    expect night.seating() == "none" and desk.is_visible(is_it_final)
    expect desk.is_visible(
      "This evening is over, so its seating can't be changed afterward. The tables have to be those that were played, or their score sheets can't be entered."
    )

    desk.click("Keep the proposal")
    expect night.seating() == "none" and at_table(desk, 1) == "ann bo cy di"
    for step in ["Swap di", "Swap flo", "Confirm seating", "Confirm for good"] { desk.click(step) }
    expect night.seating() == "ann bo cy flo | di ed gus hal"
    night.save_sheet("secretary", the_sheet.replace("di", "flo"))
    expect night.results() == "ann 1022, bo 538, cy 24, flo 240"
  })
}

test "Confirm asks nothing during the evening, but does on a page that's left open until it's over"
    with scenarios, test_tabs {
  play(() => {
    night = unseated_march_2()
    wait_until("03-02T20:00")
    desk = night.open_tab("secretary")
    desk.click("Propose a seating")
    is_left_open = each(false, true)
    if is_left_open { wait_until("03-03T07:30") }
    desk.click("Confirm seating")
    expect desk.is_visible(is_it_final) == is_left_open
    expect (night.seating() == "none") == is_left_open
  })
}

// The evening is over at 07:00. A screen can't know when its press will reach the server.
test "whenever Confirm is pressed, it asks just if the seating would be final"
    with scenarios, test_tabs {
  set_time_limit(3m)
  play(() => {
    night = League(no_account: "A B C").post("2027-03-01", "A B C")
    _ = night.propose()
    wait_until("03-02T06:59")
    desk = night.open_tab("secretary")
    pressed_after = each(0s, 58s, 59s, 61s)
    delay = 1.5s  // After two seconds, the page would send it again.
    wait(pressed_after)
    desk.set_network(:late_request(delay), only: "/_calls/proposals/confirm")
    desk.click("Confirm seating")
    wait(15s)
    is_over = pressed_after + delay > 1m
    expect desk.is_visible(is_it_final) == is_over
    expect night.seating() == if is_over { "none" } else { "A B C" }
  })
}

test "agreeing to a final seating doesn't confirm a swap that was made while it was asking"
    with scenarios, test_tabs {
  play(() => {
    night = League(no_account: "A B C D E F", secretaries: "bo").post("2027-03-01", "A B C D E F")
    wait_until("03-02T10:00")
    seen = night.propose(by: "bo")
    desk = night.open_tab("secretary")
    desk.click("Confirm seating")
    night.swap(seen, "A", "F", by: "bo")
    wait(each(0s, 15s))  // The screen may have heard of it, or not.
    desk.click("Confirm for good")
    expect night.seating() == "none"
    wait(15s)
    for step in ["Confirm seating", "Confirm for good"] { desk.click(step) }
    expect night.seating() == "B C F | A D E"
  })
}
