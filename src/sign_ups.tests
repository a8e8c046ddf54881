import tasks
import test_tabs { css, role }
import server/scenarios { TestClient, becomes_true, checkpoint, kill, start, wait }
import ./account { joined }
import ./evenings { open_league, posted }
import ./letters { all_news }
import ./main { play }
import ./people { invited }
import ./players
import ./proposals { confirmed, proposed, tables_seen }
import ./schedule
import ./sheets { Night, league_of, league_of_five, march_2, the_sheet }
import ./standings { Standing }
import ./helpers/dates { notice_for }
import ./helpers/leagues { member }

// Adds players who have no accounts, and returns their ids.
pub fn add_players(secretary: TestClient, names: Str) -> List<Text> {
  names.split(' ').list().map(name => secretary.send(Server.players.add(Text(name))))
}

pub fn sign_up_all(secretary: TestClient, evening_id: Str, player_ids: [Text]) {
  for id in player_ids { secretary.send(Server.sign_ups.add(evening_id, id)) }
}

pub fn signed_up(client: TestClient, evening_id: Str) -> Text {
  client.send(Server.schedule.one(evening_id)).sign_ups.map(entry => entry.name).join(" ")
}

test "a member signs up and withdraws, and the secretary sees it happen" with scenarios, test_tabs {
  play(() => {
    secretary = open_league()
    id = posted(secretary, "2027-03-05")
    (desk, tab) = (secretary.open_tab("/evenings/{id}"), member("ann").0.open_tab("/"))
    tab.click("Sign up for Friday, Mar 5")
    expect tab.is_visible("You're signed up")
    expect becomes_true(15s, () => desk.texts(css(".sign-ups b")) == ["ann"])
    tab.click("Withdraw from Friday, Mar 5")
    expect not tab.is_visible("You're signed up")
    expect becomes_true(15s, () => desk.is_visible("Nobody has signed up yet."))
  })
}

test "the secretary signs others up, and is told what that means for the tables"
    with scenarios, test_tabs {
  play(() => {
    secretary = open_league()
    (id, _) =
      (posted(secretary, "2027-03-05"), add_players(secretary, "Uwe Gerda Otto Ilse Karl Rita"))
    tab = secretary.open_tab("/evenings/{id}")
    for (name, outlook) in [
      ("Uwe", "1 signed up, and a table takes three."),
      ("Otto", "2 signed up, and a table takes three."),
      ("Gerda", "3 signed up, with seats for all."),
      ("Ilse", "4 signed up, with seats for all."),
      ("Karl", "5 signed up, so 1 would wait."),
      ("Rita", "6 signed up, with seats for all."),
    ] {
      tab.type("Sign someone up", name)
      tab.click(role(:option, name))
      expect tab.is_visible(outlook)
      expect tab.texts(css(".sign-ups li:has(.badge) b")).join(" ")
        == if name == "Karl" { "Karl" } else { "" }
    }

    tab.click("Withdraw Otto")
    expect tab.texts(css(".sign-ups b")) == ["Uwe", "Gerda", "Ilse", "Karl", "Rita"]
  })
}

test "a newcomer waits, and sees the evenings as soon as they're let in" with scenarios, test_tabs {
  play(() => {
    (secretary, bo) = (open_league(), joined("bo"))
    _ = posted(secretary, "2027-03-05")
    tab = bo.open_tab("/")
    expect tab.is_visible("You're almost in") and not tab.is_visible("Friday, Mar 5")
    secretary.send(Server.players.let_in(bo.send(Server.account.me()).id, "Bo"))
    expect becomes_true(15s, () => tab.is_visible("Sign up for Friday, Mar 5"))
  })
}

test "nobody but a secretary signs someone else up or off" with scenarios {
  play(() => {
    (id, (ann, ann_id), (bo, bo_id)) =
      (posted(open_league(), "2027-03-05"), member("ann"), member("bo"))
    ann.send(Server.sign_ups.add(id, ann_id))
    for other in [bo, joined("mal")] {
      expect other.send(Server.sign_ups.withdraw(id, ann_id)) fails e and e.kind is :forbidden
    }

    expect ann.send(Server.sign_ups.add(id, bo_id)) fails e
      and e.message == "You can only sign up or withdraw yourself."
    expect signed_up(ann, id) == "ann"
  })
}

test "once an evening begins, only the secretary changes its sign-ups" with scenarios, test_tabs {
  play(() => {
    (secretary, (ann, ann_id)) = (open_league(), member("ann"))
    id = posted(secretary, "2027-03-01")
    wait(8h + 58m)
    tab = ann.open_tab("/")
    wait(100s)

    // The button is pressed in time, but the call only gets through after the start.
    tab.set_network(:offline)
    tab.click("Sign up for Monday, Mar 1")
    wait(21s)
    tab.set_network(:ok)
    expect becomes_true(
      1m,
      () => tab.is_visible("This evening has begun, so speak to the secretary."),
    )
    secretary.send(Server.sign_ups.add(id, ann_id))
    expect ann.send(Server.sign_ups.withdraw(id, ann_id)) fails e and e.kind is :forbidden
    expect ann.send(Server.schedule.one(id)).listed.offer is :nothing
    sign_up_all(secretary, id, add_players(secretary, "Uwe Otto"))
    secretary.send(Server.proposals.confirm(id, proposed(secretary, id)))
    wait(12h)
    expect secretary.send(Server.sign_ups.withdraw(id, ann_id)) fails e
      and e.message == "That evening is over."
  })
}

test "a canceled evening takes no sign-ups, and keeps those that it had" with scenarios {
  play(() => {
    (secretary, (ann, ann_id)) = (open_league(), member("ann"))
    id = posted(secretary, "2027-03-05")
    sign_up_all(secretary, id, add_players(secretary, "Uwe"))
    secretary.send(Server.evenings.cancel(id, calls.Seen.of(notice_for("2027-03-05"))))
    expect ann.send(Server.sign_ups.add(id, ann_id)) fails e
      and e.message == "That evening has been canceled."
    secretary.send(Server.evenings.restore(id))
    expect signed_up(ann, id) == "Uwe"
  })
}

test "retiring takes a player off the evenings that haven't begun" with scenarios {
  play(() => {
    (secretary, (ann, ann_id)) = (open_league(), member("ann"))
    (tonight, friday) = (posted(secretary, "2027-03-01"), posted(secretary, "2027-03-05"))
    for id in [copy tonight, copy friday] { ann.send(Server.sign_ups.add(id, ann_id)) }
    wait(10h)
    secretary.send(Server.players.set_active(ann_id, false))
    expect signed_up(ann, tonight) == "ann" and signed_up(ann, friday) == ""
    expect ann.send(Server.schedule.one(friday)).listed.offer is :nothing
    expect ann.send(Server.sign_ups.add(friday, ann_id)) fails e
      and e.message == "ann has retired from the league."
  })
}

test "an evening isn't put off with a player on it who has retired since it began" with scenarios {
  play(() => {
    secretary = open_league()
    (id, two) = (posted(secretary, "2027-03-01"), add_players(secretary, "Uwe Otto"))
    sign_up_all(secretary, id, two)
    wait(10h)
    secretary.send(Server.players.set_active(two[0], false))
    put_off = calls.Edit.of(notice_for("2027-03-01"), notice_for("2027-03-08"))
    expect secretary.send(Server.evenings.update(id, put_off)) fails e
      and e.message == "Uwe has retired from the league, so withdraw them first."
    secretary.send(Server.sign_ups.withdraw(id, two[0]))
    _ = secretary.send(Server.evenings.update(id, put_off))
    expect signed_up(secretary, id) == "Otto"
  })
}

test "members who all sign up at once, and twice, are each listed once" with scenarios {
  play(() => {
    id = posted(open_league(), "2027-03-05")
    members = ["ann", "bo", "cy"].map(name => member(name))
    _ = tasks.map_index(
      6,
      i => members[i % 3].0.post_call(Server.sign_ups.add(id, members[i % 3].1)),
    )
    kill()
    start([])
    expect signed_up(members[0].0, id).split(' ').list().sorted().join(" ") == "ann bo cy"
  })
}

test "a sign-up is saved once, whatever the network does" with scenarios, test_tabs {
  play(() => {
    (id, (ann, _)) = (posted(open_league(), "2027-03-05"), member("ann"))
    tab = ann.open_tab("/")
    tab.set_network(each(:lost_request(1), :lost_reply(1), :repeat(5s)))
    tab.click("Sign up for Friday, Mar 5")
    wait(45s)
    expect signed_up(ann, id) == "ann" and tab.is_visible("You're signed up")
  })
}

const the_ten = "ann bo cy di ed flo gus hal ida jo"
const everyone = "admin {the_ten}"

// March 2 hasn't begun. It has two tables of four, Ida and then Jo are waiting, and all have been
// mailed.
fn ten_on_march_2() -> Night {
  night = league_of(the_ten).seat("2027-03-02", the_ten, tables: 2)
  expect seating_of(night) == "ann bo cy di | ed flo gus hal + ida jo"
  wait(1m)
  night
}

fn seating_of(night: Night) -> Text { confirmed(night.client("secretary"), night.id) }

// Each withdraws themselves, in turn.
fn drop_out(night: Night, names: Str) {
  for name in names.split(' ') {
    night.client(name).send(Server.sign_ups.withdraw(night.id, night.id_of(name)))
  }
}

fn standing_of(night: Night, name: Str) -> Standing {
  night.client(name).send(Server.standings.mine())?.standing else panic("they're a player")
}

test "the first in line takes a chair that's given up, and is the only one mailed"
    with scenarios, test_tabs {
  play(() => {
    (night, since) = (ten_on_march_2(), checkpoint())
    tab = night.client("bo").open_tab("/")
    tab.click("Withdraw from Tuesday, Mar 2")
    expect tab.is_visible("ida will take the chair, and sign-ups stay closed.")
    tab.click("Give it up")
    expect not tab.is_visible("Sign up for Tuesday, Mar 2")
    drop_out(night, "bo")  // The second time changes nothing.
    expect seating_of(night) == "ann ida cy di | ed flo gus hal + jo"
    expect all_news(everyone, since) == ["ida: You're at table 1."]

    ida = standing_of(night, "ida")
    expect (ida.booked, ida.owed, ida.times_waited) == (1, 7, 0)
    expect standing_of(night, "jo").times_waited == 1 and standing_of(night, "bo").owed == 8
    expect night.client("bo").send(Server.sign_ups.add(night.id, night.id_of("bo"))) fails e
      and e.message.starts_with("Sign-ups closed")
  })
}

test "a stand-in's chair is passed on too, until nobody is waiting" with scenarios {
  play(() => {
    (night, since) = (ten_on_march_2(), checkpoint())
    drop_out(night, "bo ida ed")
    expect seating_of(night) == "ann jo cy di | flo gus hal"
    expect all_news("jo", since) == ["jo: You're at table 1."]
  })
}

test "with nobody waiting a table plays on under its number, and nobody is mailed" with scenarios {
  play(() => {
    (night, since) = (ten_on_march_2(), checkpoint())
    drop_out(night, "ida jo ann")
    expect seating_of(night) == "bo cy di | ed flo gus hal"
    expect all_news(everyone, since).is_empty()
  })
}

test "a seating lapses rather than leave a table of two" with scenarios {
  play(() => {
    (night, since) = (ten_on_march_2(), checkpoint())
    drop_out(night, "ida jo ann bo")
    expect seating_of(night) == "none"
    expect all_news(everyone, since)
      == [Text("admin: A player has given up their seat, so this evening needs a new seating.")]
        + being_redone("cy di ed flo gus hal")
  })
}

fn being_redone(names: Str) -> List<Text> {
  names.split(' ')
    .list()
    .map(name => "{name}: The tables are being redone. You're still signed up.")
}

test "a retiring player's chair is passed on, and no secretary is mailed" with scenarios {
  play(() => {
    (night, _) = (ten_on_march_2(), invited("kim", :secretary))
    since = checkpoint()
    night.client("secretary").send(Server.players.set_active(night.id_of("hal"), false))
    expect seating_of(night) == "ann bo cy di | ed flo gus ida + jo"
    expect all_news("{everyone} kim", since)
      == ["hal: You're no longer signed up for this evening.", "ida: You're at table 2."]
  })
}

test "the secretary puts in a stand-in for a no-show, and the evening counts for them"
    with scenarios {
  play(() => {
    night = ten_on_march_2()
    wait(34h)
    night.mark("di")
    night.client("secretary").send(Server.sign_ups.withdraw(night.id, night.id_of("di")))
    expect seating_of(night) == "ann bo cy ida | ed flo gus hal + jo"
    chart = night.client("ida").send(Server.schedule.one(night.id)).chart else panic("it stands")
    expect not chart.tables.any(table => table.seats.any(seat => seat.is_no_show))

    night.save("ida", "ann 412/9/1, bo 188/7/3, cy -46/3/4, ida 0/0/0")
    expect night.results() == "ann 1022, bo 538, cy 24, ida 240"
    expect ["ida", "di"].map(name => standing_of(night, name).still_to_play) == [7, 8]
  })
}

test "a chair that's passed on puts a later evening's proposal out of date" with scenarios {
  play(() => {
    night = ten_on_march_2()
    secretary = night.client("secretary")
    march_9 = posted(secretary, "2027-03-09")
    sign_up_all(secretary, march_9, ["ann", "cy", "ida"].map(name => night.id_of(name)))
    seen = proposed(secretary, march_9)
    drop_out(night, "bo")
    expect secretary.send(Server.proposals.confirm(march_9, seen)) fails e
      and e.message.starts_with("This seating is out of date.")

    _ = proposed(secretary, march_9)
    seats = secretary.send(Server.proposals.current(march_9))?.chart.tables[0].seats else []
    expect seats.map(it => "{it.name} {it.owed}").sorted() == ["ann 7", "cy 7", "ida 7"]
  })
}

test "reopening treats a stand-in as someone who had a seat" with scenarios {
  play(() => {
    night = ten_on_march_2()
    drop_out(night, "bo")
    wait(1m)
    (secretary, since) = (night.client("secretary"), checkpoint())
    secretary.send(Server.proposals.reopen(night.id, tables_seen(secretary, night.id)))
    expect all_news(everyone, since) == being_redone("ann cy di ed flo gus hal ida")
    secretary.send(Server.proposals.confirm(night.id, proposed(secretary, night.id)))
    expect seating_of(night) == "ann cy di ida | ed flo gus hal + jo"
  })
}

test "two who give up their chairs at once each get a different stand-in" with scenarios {
  play(() => {
    night = league_of("ann bo cy di ed flo").seat("2027-03-02", "ann bo cy di ed flo")
    racing = ["ann", "bo"].map(name => {
      night.client(name).new_call(Server.sign_ups.withdraw(night.id, night.id_of(name)))
    })

    simulate(only: [], () => {
      expect tasks.map_index(2, i => racing[i].send().status()) == [200, 200]
      expect seating_of(night) is ("ed flo cy di" | "flo ed cy di")
    })
  })
}

test "the secretary is told what each withdrawal would do, and that's what it does"
    with scenarios, test_tabs {
  play(() => {
    night = league_of_five().seat("2027-03-02", "ann bo cy di ed")
    desk = night.open_tab("secretary")
    for (name, warning, seating) in [
      ("bo", "ed will take the chair", "ann ed cy di"),
      ("ann", "the other three will play on", "ed cy di"),
      ("cy", "The seating will lapse", "none"),
    ] {
      desk.click("Withdraw {name}")
      expect desk.texts(css("dialog"))[0].contains(warning)
      desk.click("Give it up")
      expect seating_of(night) == seating
    }

    expect desk.is_visible("Needs a new seating")
  })
}

test "the page asks again if someone else would take the chair by the time that it's answered"
    with scenarios, test_tabs {
  play(() => {
    night = ten_on_march_2()
    tab = night.open_tab("bo")
    tab.click("Withdraw from Tuesday, Mar 2")
    drop_out(night, "ida")
    wait(each(0s, 15s))  // The screen may have heard of it, or not.
    tab.click("Give it up")
    expect tab.is_visible("jo will take the chair, and sign-ups stay closed.")
    expect seating_of(night) == "ann bo cy di | ed flo gus hal + jo"
    tab.click("Give it up")
    expect seating_of(night) == "ann jo cy di | ed flo gus hal"
  })
}

test "someone who has just been given a chair is asked before they give it up"
    with scenarios, test_tabs {
  play(() => {
    night = ten_on_march_2()
    tab = night.client("ida").open_tab("/")
    expect tab.is_visible("If a seat comes free, it goes to the first on the list.")
    drop_out(night, "bo")
    for step in ["Withdraw from Tuesday, Mar 2", "Keep it"] { tab.click(step) }
    expect becomes_true(15s, () => tab.is_visible("Table 1"))
  })
}

test "no stand-in is named for a withdrawal that would be refused" with scenarios, test_tabs {
  play(() => {
    night = march_2()
    expect night.client("ann").send(Server.sign_ups.vacancy(night.id, night.id_of("bo"))) fails e
      and e.kind is :forbidden
    night.save("ann", the_sheet)
    desk = night.open_tab("secretary")
    desk.click("Withdraw bo")
    expect desk.screen().contains("Remove the score sheets first.")
    expect not desk.is_visible("Give it up") and seating_of(night) == "ann bo cy di + ed"
  })
}
