// Who is mailed, and what they're told. letters_linking.tests has the accounts that change records,
// and letters_generated.tests has the generated runs.
import test_tabs
import server/scenarios { checkpoint, kill, set_peer, start, wait }
import ./account { signed_in }
import ./helpers/dates { notice_for, o_clock, wait_until }
import ./helpers/leagues { League, each_name }
import ./helpers/mailbox {
  all_news, at_first_table, being_redone, each_told, is_canceled, last_mail, mail_gone,
  needs_new_seating, news, no_longer_on, relay_restored,
}
import ./helpers/scenes { march_2, the_five }
import ./main { play }
import ./people
import ./players
import ./sign_ups

test "those who signed up are mailed their place once it's confirmed" with scenarios {
  play(() => {
    (league, since) = (League(members: "ann bo cy", no_account: "A B C D E F G"), checkpoint())
    night = league.post("2027-03-05", "A B C D E F G ann bo")
    seen = night.propose()
    expect news("ann", since).is_empty()
    night.confirm(seen)
    expect all_news("ann bo cy", since)
      == ["ann: You're at table 2.", "bo: You're no. 1 on the waiting list."]
    expect last_mail("bo", since).contains("Friday, March 5 at 19:00, Ratskeller")
  })
}

test "the secretary is mailed when a seating lapses, but not while it stands" with scenarios {
  play(() => {
    league = League(members: "ann bo cy di", no_account: "A B")
    (night, since) = (league.seat("2027-03-05", "A B ann bo cy di", tables: 1), checkpoint())

    // Di gives up a place in line, Cy takes Ann's chair, and then there's nobody to take his.
    night.drop_out("di ann cy")
    expect news("admin", since).is_empty()
    night.drop_out("bo")
    expect news("admin", since) == [needs_new_seating]
  })
}

test "the other secretaries are mailed for each seating that lapses when a player retires"
    with scenarios {
  play(() => {
    league = League(members: "cy", no_account: "A B C D E", secretaries: "bo")
    _ = league.seat("2027-03-05", "A B C D E")
    for day in ["12", "13"] { _ = league.seat("2027-03-{day}", "A B C") }
    _ = league.post("2027-03-19", "A B C D E")
    since = checkpoint()
    league.retire("E")
    expect news("bo", since).is_empty()
    league.retire("A")
    expect all_news("admin bo cy", since) == each_told("bo bo", needs_new_seating)
  })
}

test "those who lose a seat are mailed, and so is a player whom someone else withdraws"
    with scenarios {
  play(() => {
    league = League(members: the_five, no_account: "A", required: 8)
    (night, since) = (league.seat("2027-03-02", "A {the_five}"), mail_gone())
    night.drop_out("ann")  // This would leave a table of two.
    expect all_news(the_five, since) == each_told("bo cy di ed", being_redone)

    // The second time, there's nothing to withdraw him from.
    later = checkpoint()
    night.withdraw("bo bo")
    expect all_news("{the_five} admin", later) == each_told("bo", no_longer_on)
  })
}

test "reopening an evening is mailed to those who had a seat, and not to those who waited"
    with scenarios {
  play(() => {
    night = League(members: "ann bo", no_account: "A B C").seat("2027-03-05", "A B C ann bo")
    since = mail_gone()
    night.reopen()
    expect all_news("ann bo", since) == each_told("ann", being_redone)
  })
}

test "a player who is retired is mailed for each evening that they're taken off" with scenarios {
  play(() => {
    league = League(members: "ann bo", no_account: "A B C")
    for day in ["01", "19"] { _ = league.post("2027-03-{day}", "ann") }
    _ = league.seat("2027-03-05", "A B C bo ann")  // She waits at this one,
    _ = league.seat("2027-03-12", "C bo ann")      // and has a seat at this.
    _ = league.post("2027-03-26")
    wait_until("03-01T20:00")
    since = checkpoint()
    league.retire("ann")
    expect news("ann", since) == List.filled(3, no_longer_on)
      and news("bo", since) == [being_redone]
    for day in ["5", "12", "19"] {
      expect since.outgoing_calls("MAIL ann@example.com")
        .any(it => it.body.contains("March {day} "))
    }
  })
}

test "a secretary who withdraws or retires themselves isn't mailed" with scenarios {
  play(() => {
    night = League(no_account: "A B", secretaries: "bo").seat("2027-03-05", "A B bo")
    (bo, id, since) = (night.client("bo"), night.id_of("bo"), mail_gone())
    bo.send(each(Server.sign_ups.withdraw(night.id, id), Server.players.set_active(id, false)))
    expect news("bo", since).is_empty()
  })
}

test "a player who is signed up again while their mail is held up isn't told that they're off"
    with scenarios {
  play(() => {
    (league, before) = (League(members: "ann bo cy", required: 8), checkpoint())
    night = league.seat("2027-03-02", "ann bo cy", tables: 1)
    expect all_news("ann bo cy", before) == each_told("ann bo cy", at_first_table)
    set_peer("smtp", :down)
    night.withdraw("ann")
    night.sign_up("ann")
    is_seated_again = each(true, false)
    if is_seated_again { night.seat() }

    since = relay_restored()
    for name in ["ann", "bo", "cy"] {
      told = news(name, since)
      expect not told.has(no_longer_on)
      expect told.last() == if is_seated_again { at_first_table } else { being_redone }
    }
  })
}

test "players are mailed if an evening is moved, canceled or put back on" with scenarios {
  play(() => {
    (night, since) = (League(members: "ann").post("2027-03-05", "ann"), checkpoint())
    night.update(notice_for("2027-03-05", 3))
    expect news("ann", since).is_empty()
    night.update(notice_for("2027-03-06"))
    expect news("ann", since).size == 1
    night.cancel()
    expect news("ann", since)[1] == is_canceled
    night.restore()
    expect news("ann", since)[2].starts_with("You're signed up for this evening.")
    night.update(Notice { ..night.notice(), venue: "Town hall" })
    expect news("ann", since).size == 4 and last_mail("ann", since).contains("Town hall")
  })
}

test "a mail about a move says so, and gives the old and the new day, time and place"
    with scenarios {
  play(() => {
    league = League(members: "ann", no_account: "A B", required: 8)
    (night, since) = (league.seat("2027-03-02", "A B ann", tables: 1), mail_gone())
    night.update(Notice { ..notice_for("2027-03-03", 1), time: o_clock(20), venue: "Linde" })
    expect news("ann", since) == [at_first_table]
    expect last_mail("ann", since).contains("""
      This evening has moved.
      Before: Tuesday, March 2 at 19:00, Ratskeller
      Now: Wednesday, March 3 at 20:00, Linde
      """)
  })
}

test "a mail that's held up says how things stand when it's sent" with scenarios {
  play(() => {
    league = League(members: "ann bo", no_account: "A B C")
    set_peer("smtp", :down)
    league.seat("2027-03-05", "ann A B C bo").drop_out("ann")

    // This one lapses, and is seated again.
    other = league.seat("2027-03-12", "ann A B")
    other.drop_out("ann")
    other.sign_up("C")
    other.seat()
    kill()
    start([])

    // Bo was waiting when the first of his two was queued.
    expect all_news("ann bo admin", relay_restored()) == each_told("bo bo", at_first_table)
  })
}

test "a mail isn't sent once its evening is over or deleted, or to a disabled account"
    with scenarios {
  play(() => {
    league = League(members: "ann bo", no_account: "A")
    set_peer("smtp", :down)
    deleted = league.seat("2027-03-01", "A ann bo")
    deleted.cancel()
    for day in ["01", "12"] { _ = league.seat("2027-03-{day}", "A ann bo") }
    league.secretary.send(Server.people.set_disabled(league.account_id_of("bo"), true))
    wait_until("03-02T07:10")
    deleted.delete()
    since = relay_restored()
    expect news("ann", since).size == 1 and news("bo", since).is_empty()
    expect last_mail("ann", since).contains("March 12")
  })
}

test "a secretary who is demoted while their mail is held up isn't sent it" with scenarios {
  play(() => {
    league = League(no_account: "A B C", newcomers: "bo")
    bo_id = league.account_id_of("bo")
    league.secretary.send(Server.people.set_role(bo_id, :secretary))
    night = league.seat("2027-03-05", "A B C")
    set_peer("smtp", :down)
    night.withdraw("A")
    wait(1m)
    league.secretary.send(Server.people.set_role(bo_id, :member))
    expect news("bo", relay_restored()).is_empty()
  })
}

test "players hear that an evening is canceled, even if the secretary goes on to delete it"
    with scenarios {
  play(() => {
    (league, since) = (League(members: "ann", no_account: "A B"), checkpoint())
    night = league.seat("2027-03-05", "A B ann")
    expect news("ann", since) == [at_first_table]
    set_peer("smtp", :down)
    night.cancel()
    expect night.delete() fails e
      and e.message == "Its players are still being mailed that it's canceled, so try again later."
    expect news("ann", relay_restored()) == [is_canceled]
    night.delete()
  })
}

test "a newer mail waits until the relay has taken the one before, so it can't overtake it"
    with scenarios {
  play(() => {
    (league, since) = (League(members: "ann", no_account: "A B"), checkpoint())
    set_peer("smtp", :slow(20s))
    night = league.seat("2027-03-05", "A B ann")
    wait(1s)
    set_peer("smtp", :ok)
    night.cancel()
    expect news("ann", since) == [at_first_table]
    wait(1m)
    expect news("ann", since) == [at_first_table, is_canceled]
  })
}

test "a stand-in whose account is disabled gets the chair, and no mail then or later"
    with scenarios, test_tabs {
  play(() => {
    (night, since) = (march_2(), mail_gone())
    (secretary, account_id) = (night.client("secretary"), night.league.account_id_of("ed"))
    secretary.send(Server.people.set_disabled(account_id, true))
    night.drop_out("bo")
    expect night.seating() == "ann ed cy di" and all_news("admin {the_five}", since).is_empty()

    wait(1h)
    secretary.send(Server.people.set_disabled(account_id, false))
    wait(2h)
    expect all_news("admin {the_five}", since).is_empty()
    expect signed_in("ed").open_tab("/").is_visible("Table 1")
  })
}

test "a canceled evening's move isn't mailed until it's back on, but a withdrawal from it is"
    with scenarios, test_tabs {
  play(() => {
    (night, everyone) = (march_2(), "admin {the_five}")
    var since = mail_gone()
    night.cancel()
    expect all_news(everyone, since) == each_told(the_five, is_canceled)

    since = checkpoint()
    night.update(notice_for("2027-03-04", 1))
    expect all_news(everyone, since).is_empty()
    night.withdraw("bo")
    expect all_news(everyone, since) == each_told("bo", no_longer_on)

    since = checkpoint()
    night.restore()
    expect all_news(everyone, since) == each_told(
      "ann cy di ed",
      "You're signed up for this evening. Please note its time and place.",
    )
    for name in each_name("ann cy di ed") {
      expect last_mail(name, since).contains("Thursday, March 4 at 19:00, Ratskeller")
    }

    expect night.open_tab("ann").is_visible("Needs a new seating")
  })
}

test "a secretary who plays is mailed about a lapse both as a secretary and as a player"
    with scenarios {
  play(() => {
    league = League(members: "ann bo", secretaries: "kim", required: 8)
    (night, since) = (league.seat("2027-03-02", "ann bo kim", tables: 1), mail_gone())
    if each(true, false) {
      night.withdraw("kim")
      expect news("kim", since) == [needs_new_seating, no_longer_on]
      expect all_news("admin ann bo", since) == each_told("ann bo", being_redone)
    } else {
      night.drop_out("ann")
      expect news("kim", since) == [needs_new_seating, being_redone]
      expect all_news("admin ann bo", since)
        == each_told("admin", needs_new_seating) + each_told("bo", being_redone)
    }
  })
}

test "a letter that an earlier release queued reads as it did, and is saved in the same way" {
  letter = Letter { topic: :own_place, evening_id: "e", account_id: "a" }
  for (saved, expected) in [
    (`{"topic":"own_place","evening_id":"e","account_id":"a"}`, letter),
    (
      `{"topic":"unlinked","evening_id":"e","account_id":"a","seated_link":"l"}`,
      Letter { ..letter, topic: :unlinked, takes_back_table_of: "l" },
    ),
    (
      `{"topic":{"taken_off":"p"},"evening_id":"e","account_id":"a","seated_link":""}`,
      Letter { ..letter, topic: :taken_off("p"), takes_back_table_of: "" },
    ),
  ] {
    expect json.decode<Letter>(saved) == expected and json.encode(expected) == saved
  }
}
