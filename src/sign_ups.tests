import tasks
import test_tabs { css, role }
import server/scenarios { becomes_true, checkpoint, kill, start, wait }
import ./helpers/dates { notice_for, wait_until }
import ./helpers/leagues { League, Night, each_name, the_sheet }
import ./helpers/mailbox { all_news, being_redone, each_told, mail_gone, needs_new_seating }
import ./helpers/scenes { march_2, march_2_under_way }
import ./main { play }
import ./proposals
import ./standings { Standing }

test "a member signs up and withdraws, and the secretary sees it happen" with scenarios, test_tabs {
  play(() => {
    night = League(members: "ann").post("2027-03-05")
    (desk, tab) = (night.open_tab("secretary"), night.client("ann").open_tab("/"))
    tab.click("Sign up for Friday, Mar 5")
    expect tab.is_visible("You're signed up")
    expect becomes_true(15s, () => desk.texts(css(".sign-ups b")) == ["ann"])
    tab.click("Withdraw from Friday, Mar 5")
    expect not tab.is_visible("You're signed up")
    expect becomes_true(15s, () => desk.is_visible("Nobody has signed up yet."))
  })
}

test "the secretary signs others up, and is told what that means for the tables"
    with scenarios, test_tabs {
  play(() => {
    night = League(no_account: "Uwe Gerda Otto Ilse Karl Rita").post("2027-03-05")
    tab = night.open_tab("secretary")
    for (name, outlook) in [
      ("Uwe", "1 signed up, and a table takes three."),
      ("Otto", "2 signed up, and a table takes three."),
      ("Gerda", "3 signed up, with seats for all."),
      ("Ilse", "4 signed up, with seats for all."),
      ("Karl", "5 signed up, so 1 would wait."),
      ("Rita", "6 signed up, with seats for all."),
    ] {
      tab.type("Sign someone up", name)
      tab.click(role(:option, name))
      expect tab.is_visible(outlook)
      expect tab.texts(css(".sign-ups li:has(.badge) b")).join(" ")
        == if name == "Karl" { "Karl" } else { "" }
    }

    tab.click("Withdraw Otto")
    expect tab.texts(css(".sign-ups b")) == ["Uwe", "Gerda", "Ilse", "Karl", "Rita"]
  })
}

test "a newcomer waits, and sees the evenings as soon as they're let in" with scenarios, test_tabs {
  play(() => {
    league = League(newcomers: "bo")
    _ = league.post("2027-03-05")
    tab = league.client("bo").open_tab("/")
    expect tab.is_visible("You're almost in") and not tab.is_visible("Friday, Mar 5")
    league.let_in("bo", "Bo")
    expect becomes_true(15s, () => tab.is_visible("Sign up for Friday, Mar 5"))
  })
}

test "nobody but a secretary signs someone else up or off" with scenarios {
  play(() => {
    night = League(members: "ann bo", newcomers: "mal").post("2027-03-05")
    night.sign_up("ann", by: "ann")
    for other in ["bo", "mal"] {
      expect night.withdraw("ann", by: other) fails e and e.kind is :forbidden
    }

    expect night.sign_up("bo", by: "ann") fails e
      and e.message == "You can only sign up or withdraw yourself."
    expect night.signed_up("ann") == "ann"
  })
}

test "once an evening begins, only the secretary changes its sign-ups" with scenarios, test_tabs {
  play(() => {
    night = League(members: "ann", no_account: "Uwe Otto").post("2027-03-01")
    wait_until("03-01T18:58")
    tab = night.client("ann").open_tab("/")
    wait(100s)

    // The button is pressed in time, but the call only gets through after the start.
    tab.set_network(:offline)
    tab.click("Sign up for Monday, Mar 1")
    wait(21s)
    tab.set_network(:ok)
    expect becomes_true(
      1m,
      () => tab.is_visible("This evening has begun, so speak to the secretary."),
    )
    night.sign_up("ann")
    expect night.drop_out("ann") fails e and e.kind is :forbidden
    expect night.page("ann").listed.offer is :nothing
    night.sign_up("Uwe Otto")
    night.seat()
    wait_until("03-02T07:00")
    expect night.withdraw("ann") fails e and e.message == "That evening is over."
  })
}

test "a canceled evening takes no sign-ups, and keeps those that it had" with scenarios {
  play(() => {
    night = League(members: "ann", no_account: "Uwe").post("2027-03-05", "Uwe")
    night.cancel()
    expect night.sign_up("ann", by: "ann") fails e
      and e.message == "That evening has been canceled."
    night.restore()
    expect night.signed_up("ann") == "Uwe"
  })
}

test "retiring takes a player off the evenings that haven't begun" with scenarios {
  play(() => {
    league = League(members: "ann")
    (tonight, friday) = (league.post("2027-03-01"), league.post("2027-03-05"))
    tonight.sign_up("ann", by: "ann")
    friday.sign_up("ann", by: "ann")
    wait_until("03-01T20:00")
    league.retire("ann")
    expect tonight.signed_up("ann") == "ann" and friday.signed_up("ann") == ""
    expect friday.page("ann").listed.offer is :nothing
    expect friday.sign_up("ann", by: "ann") fails e
      and e.message == "ann has retired from the league."
  })
}

test "an evening isn't put off with a player on it who has retired since it began" with scenarios {
  play(() => {
    night = League(no_account: "Uwe Otto").post("2027-03-01", "Uwe Otto")
    wait_until("03-01T20:00")
    night.league.retire("Uwe")
    expect night.update(notice_for("2027-03-08")) fails e
      and e.message == "Uwe has retired from the league, so withdraw them first."
    night.withdraw("Uwe")
    night.update(notice_for("2027-03-08"))
    expect night.signed_up() == "Otto"
  })
}

test "members who all sign up at once, and twice, are each listed once" with scenarios {
  play(() => {
    night = League(members: "ann bo cy").post("2027-03-05")
    names = each_name("ann bo cy ann bo cy")
    _ = tasks.map_index(6, i => {
      night.client(names[i]).post_call(Server.sign_ups.add(night.id, night.id_of(names[i])))
    })

    kill()
    start([])
    expect each_name(night.signed_up("ann")).sorted() == ["ann", "bo", "cy"]
  })
}

test "a sign-up is saved once, whatever the network does" with scenarios, test_tabs {
  play(() => {
    night = League(members: "ann").post("2027-03-05")
    tab = night.client("ann").open_tab("/")
    tab.set_network(each(:lost_request(1), :lost_reply(1), :repeat(5s)))
    tab.click("Sign up for Friday, Mar 5")
    wait(45s)
    expect night.signed_up("ann") == "ann" and tab.is_visible("You're signed up")
  })
}

const the_ten = "ann bo cy di ed flo gus hal ida jo"
const everyone = "admin {the_ten}"

// March 2 hasn't begun. It has two tables of four, Ida and then Jo are waiting, and all have been
// mailed.
fn ten_on_march_2(secretaries: Str = "") -> Night {
  night =
    League(members: the_ten, secretaries: secretaries, required: 8).seat("2027-03-02", the_ten)
  expect night.seating() == "ann bo cy di | ed flo gus hal + ida jo"
  wait(1m)
  night
}

fn standing_of(night: Night, name: Str) -> Standing {
  night.client(name).send(Server.standings.mine())?.standing else panic("they're a player")
}

test "the first in line takes a chair that's given up, and is the only one mailed"
    with scenarios, test_tabs {
  play(() => {
    (night, since) = (ten_on_march_2(), checkpoint())
    tab = night.client("bo").open_tab("/")
    tab.click("Withdraw from Tuesday, Mar 2")
    expect tab.is_visible("ida will take the chair, and sign-ups stay closed.")
    tab.click("Give it up")
    expect not tab.is_visible("Sign up for Tuesday, Mar 2")
    night.drop_out("bo")  // The second time changes nothing.
    expect night.seating() == "ann ida cy di | ed flo gus hal + jo"
    expect all_news(everyone, since) == ["ida: You're at table 1."]

    ida = standing_of(night, "ida")
    expect (ida.booked, ida.owed, ida.times_waited) == (1, 7, 0)
    expect standing_of(night, "jo").times_waited == 1 and standing_of(night, "bo").owed == 8
    expect night.sign_up("bo", by: "bo") fails e and e.message.starts_with("Sign-ups closed")
  })
}

test "a member gives up their seat, and the first in line gets it with nobody else moved"
    with scenarios, test_tabs {
  play(() => {
    nine = "A B C D E F G H I"
    night = League(members: "ann", no_account: nine).seat("2027-03-05", "ann {nine}")
    expect night.seating("ann") == "ann A B C | D E F G + H I"
    tab = night.client("ann").open_tab("/")
    for step in ["Withdraw from Friday, Mar 5", "Keep it"] { tab.click(step) }
    expect tab.is_visible("Table 1")
    for step in ["Withdraw from Friday, Mar 5", "Give it up"] { tab.click(step) }
    expect tab.is_visible("Seating confirmed") and night.seating("ann") == "H A B C | D E F G + I"

    desk = night.open_tab("secretary")
    desk.click("Withdraw I")
    expect night.seating("ann") == "H A B C | D E F G"
  })
}

test "a stand-in's chair is passed on too, until nobody is waiting" with scenarios {
  play(() => {
    (night, since) = (ten_on_march_2(), checkpoint())
    night.drop_out("bo ida ed")
    expect night.seating() == "ann jo cy di | flo gus hal"
    expect all_news("jo", since) == ["jo: You're at table 1."]
  })
}

test "with nobody waiting a table plays on under its number, and nobody is mailed" with scenarios {
  play(() => {
    (night, since) = (ten_on_march_2(), checkpoint())
    night.drop_out("ida jo ann")
    expect night.seating() == "bo cy di | ed flo gus hal"
    expect all_news(everyone, since).is_empty()
  })
}

test "a seating lapses rather than leave a table of two" with scenarios {
  play(() => {
    (night, since) = (ten_on_march_2(), checkpoint())
    night.drop_out("ida jo ann bo")
    expect night.seating() == "none"
    expect all_news(everyone, since)
      == each_told("admin", needs_new_seating) + each_told("cy di ed flo gus hal", being_redone)
  })
}

test "a retiring player's chair is passed on, and no secretary is mailed" with scenarios {
  play(() => {
    (night, since) = (ten_on_march_2(secretaries: "kim"), checkpoint())
    night.league.retire("hal")
    expect night.seating() == "ann bo cy di | ed flo gus ida + jo"
    expect all_news("{everyone} kim", since)
      == ["hal: You're no longer signed up for this evening.", "ida: You're at table 2."]
  })
}

test "the secretary puts in a stand-in for a no-show, and the evening counts for them"
    with scenarios {
  play(() => {
    night = ten_on_march_2()
    wait_until("03-02T20:00")
    night.mark("di")
    night.withdraw("di")
    expect night.seating() == "ann bo cy ida | ed flo gus hal + jo"
    chart = night.page("ida").chart else panic("it stands")
    expect not chart.tables.any(table => table.seats.any(seat => seat.is_no_show))

    night.save_sheet("ida", "ann 412/9/1, bo 188/7/3, cy -46/3/4, ida 0/0/0")
    expect night.results() == "ann 1022, bo 538, cy 24, ida 240"
    expect ["ida", "di"].map(name => standing_of(night, name).still_to_play) == [7, 8]
  })
}

test "a chair that's passed on puts a later evening's proposal out of date" with scenarios {
  play(() => {
    night = ten_on_march_2()
    march_9 = night.league.post("2027-03-09", "ann cy ida")
    seen = march_9.propose()
    night.drop_out("bo")
    expect march_9.confirm(seen) fails e and e.message.starts_with("This seating is out of date.")

    _ = march_9.propose()
    proposal = night.client("secretary").send(Server.proposals.current(march_9.id))
    seats = proposal?.chart.tables[0].seats else []
    expect seats.map(it => "{it.name} {it.owed}").sorted() == ["ann 7", "cy 7", "ida 7"]
  })
}

test "reopening treats a stand-in as someone who had a seat" with scenarios {
  play(() => {
    night = ten_on_march_2()
    night.drop_out("bo")
    since = mail_gone()
    night.reopen()
    expect all_news(everyone, since) == each_told("ann cy di ed flo gus hal ida", being_redone)
    night.seat()
    expect night.seating() == "ann cy di ida | ed flo gus hal + jo"
  })
}

test "two who give up their chairs at once each get a different stand-in" with scenarios {
  play(() => {
    six = "ann bo cy di ed flo"
    night = League(members: six, required: 8).seat("2027-03-02", six, tables: 1)
    racing = ["ann", "bo"].map(name => {
      night.client(name).new_call(Server.sign_ups.withdraw(night.id, night.id_of(name)))
    })

    simulate(only: [], () => {
      expect tasks.map_index(2, i => racing[i].send().status()) == [200, 200]
      expect night.seating() is ("ed flo cy di" | "flo ed cy di")
    })
  })
}

test "the secretary is told what each withdrawal would do, and that's what it does"
    with scenarios, test_tabs {
  play(() => {
    night = march_2()
    desk = night.open_tab("secretary")
    for (name, warning, seating) in [
      ("bo", "ed will take the chair", "ann ed cy di"),
      ("ann", "the other three will play on", "ed cy di"),
      ("cy", "The seating will lapse", "none"),
    ] {
      desk.click("Withdraw {name}")
      expect desk.texts(css("dialog"))[0].contains(warning)
      desk.click("Give it up")
      expect night.seating() == seating
    }

    expect desk.is_visible("Needs a new seating")
  })
}

test "the page asks again if someone else would take the chair by the time that it's answered"
    with scenarios, test_tabs {
  play(() => {
    night = ten_on_march_2()
    tab = night.open_tab("bo")
    tab.click("Withdraw from Tuesday, Mar 2")
    night.drop_out("ida")
    wait(each(0s, 15s))  // The screen may have heard of it, or not.
    tab.click("Give it up")
    expect tab.is_visible("jo will take the chair, and sign-ups stay closed.")
    expect night.seating() == "ann bo cy di | ed flo gus hal + jo"
    tab.click("Give it up")
    expect night.seating() == "ann jo cy di | ed flo gus hal"
  })
}

test "someone who has just been given a chair is asked before they give it up"
    with scenarios, test_tabs {
  play(() => {
    night = ten_on_march_2()
    tab = night.client("ida").open_tab("/")
    expect tab.is_visible("If a seat comes free, it goes to the first on the list.")
    night.drop_out("bo")
    for step in ["Withdraw from Tuesday, Mar 2", "Keep it"] { tab.click(step) }
    expect becomes_true(15s, () => tab.is_visible("Table 1"))
  })
}

test "no stand-in is named for a withdrawal that would be refused" with scenarios, test_tabs {
  play(() => {
    night = march_2_under_way()
    expect night.client("ann").send(Server.sign_ups.vacancy(night.id, night.id_of("bo"))) fails e
      and e.kind is :forbidden
    night.save_sheet("ann", the_sheet)
    desk = night.open_tab("secretary")
    desk.click("Withdraw bo")
    expect desk.screen().contains("Remove the score sheets first.")
    expect not desk.is_visible("Give it up") and night.seating() == "ann bo cy di + ed"
  })
}
