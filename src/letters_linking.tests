// The mail to an account that's unlinked, or is given a record.
import calls { Seen }
import tasks
import server/scenarios { checkpoint, set_peer, wait }
import ./evenings { Notice }
import ./helpers/dates { notice_for, wait_until }
import ./helpers/leagues { League, Night, account_seen }
import ./helpers/mailbox { all_news, at_first_table, mail_gone, news, no_longer_on, relay_restored }
import ./helpers/scenes { mix_up }
import ./main { play }
import ./people
import ./players
import ./proposals
import ./sign_ups

fn give_hans_his_own_record(night: Night) {
  night.league.unlink("hans", "HansM")
  night.league.let_in("hans", "HansB")
}

// The same with the mail going between the steps. Returns the mail that he gets from them.
fn news_of_correction(night: Night) -> List<Text> {
  since = mail_gone()
  night.league.unlink("hans", "HansM")
  wait(10s)
  night.league.let_in("hans", "HansB")
  news("hans", since)
}

test "an account that changes records is told that it's off one table, and then its own"
    with scenarios {
  play(() => {
    (since, night) = (checkpoint(), mix_up("HansM A ann HansB B C"))
    expect news("hans", since).last() == at_first_table
    later = checkpoint()
    expect news_of_correction(night) == [no_longer_on, "You're at table 2."]
    expect night.seating() == "HansM A ann | HansB B C"
    expect all_news("ann admin", later).is_empty()
  })
}

test "an account is told nothing of an evening that its new record isn't on, or that's over"
    with scenarios {
  play(() => {
    is_over = each(false, true)
    night = mix_up(if is_over { "HansM A ann HansB B C" } else { "HansM A ann" })
    if is_over { wait_until("03-03T07:01") }
    expect news_of_correction(night) == if is_over { [] } else { [no_longer_on] }
  })
}

test "an account is told its new record's place in line" with scenarios {
  play(() => {
    expect news_of_correction(mix_up("HansM A B C HansB", tables: 1))
      == [no_longer_on, "You're no. 1 on the waiting list."]
  })
}

test "a table is taken back even if the account changes records while that mail is held up"
    with scenarios {
  play(() => {
    night = mix_up("HansM A B C")
    wait(10s)
    set_peer("smtp", :down)
    night.client("secretary").send(
      each(
        Server.sign_ups.withdraw(night.id, night.id_of("HansM")),
        Server.proposals.reopen(night.id, night.tables_seen()),
        Server.evenings.cancel(night.id, Seen.of(night.notice())),
      )
    )

    wait(1m)
    give_hans_his_own_record(night)
    expect news("hans", relay_restored()) == [no_longer_on]
  })
}

test "an invitation to a record is followed by its table, and deleting it sends nothing"
    with scenarios {
  play(() => {
    league = League(no_account: "Gerda A B", required: 8)
    _ = (league.seat("2027-03-02", "Gerda A B"), league.post("2027-03-09", "Gerda A B"))
    (secretary, since) = (league.secretary, checkpoint())
    secretary.send(Server.people.invite("Gerda", "gerda@example.com", :member))
    expect news("gerda", since).size == 2  // One is the invitation.
    expect since.outgoing_calls("MAIL gerda@example.com")
        .count(it => it.body.starts_with("{at_first_table}\n\nTuesday, March 2 "))
      == 1

    later = checkpoint()
    secretary.send(Server.people.invite("Gerda", "gerda@example.com", :member))
    expect news("gerda", later).size == 1
    invitees = secretary.send(Server.people.list()).filter(person => person.is_invited)
    secretary.send(Server.people.withdraw(invitees[0].id))
    expect news("gerda", later).size == 1
  })
}

test "a secretary who takes a record, or unlinks themselves, is mailed too" with scenarios {
  play(() => {
    (league, since) = (League(no_account: "Gerda A B", required: 8), checkpoint())
    _ = league.seat("2027-03-02", "Gerda A B")
    league.let_in("secretary", "Gerda")
    expect news("admin", since) == [at_first_table]
    league.secretary.send(
      Server.players.unlink(league.id_of("Gerda"), account_seen("admin", :admin))
    )
    expect news("admin", since) == [at_first_table, no_longer_on]
  })
}

test "a table is taken back even if its player is withdrawn later, before the account changes"
    with scenarios {
  play(() => {
    night = mix_up("A B C D E HansM")
    wait(10s)
    set_peer("smtp", :down)
    night.reopen()
    is_waiting_by_then = each(false, true)
    if is_waiting_by_then {
      night.update(notice_for("2027-03-02", 1))
      night.seat()
    }

    night.withdraw("HansM")
    wait(20m)
    give_hans_his_own_record(night)
    expect news("hans", relay_restored()) == [no_longer_on]
  })
}

test "an account that's still unlinked gets none of the mail that was held up for its player"
    with scenarios {
  play(() => {
    night = mix_up("HansM A B C")
    wait(10s)
    set_peer("smtp", :down)
    change = each("move", "reopen", "cancel")
    match change {
      "move" => night.update(Notice { ..night.notice(), venue: "Linde" })
      "reopen" => night.reopen()
      else => night.cancel()
    }

    // Only after a move has he still a seat, which the unlinking itself takes back.
    night.league.unlink("hans", "HansM")
    expect news("hans", relay_restored()) == if change == "move" { [no_longer_on] } else { [] }
  })
}

test "if a seating is confirmed just as an account changes, its last mail is still true"
    with scenarios {
  play(() => {
    night = mix_up("HansM A ann HansB B C")
    secretary = night.client("secretary")
    night.reopen()
    is_let_in = each(false, true)
    if is_let_in { night.league.unlink("hans", "HansM") }
    racing = [
      secretary.new_call(Server.proposals.confirm(night.id, night.propose())),
      secretary.new_call(
        if is_let_in {
          Server.players.let_in(night.league.account_id_of("hans"), "HansB")
        } else {
          Server.players.unlink(night.id_of("HansM"), account_seen("hans"))
        }
      ),
    ]

    since = mail_gone()
    simulate(only: [], () => {
      expect tasks.map_index(2, i => racing[i].send().status()) == [200, 200]
      told = news("hans", since)
      if is_let_in {
        expect told == ["You're at table 2."]
      } else {
        expect told.is_empty() or told.last() == no_longer_on
      }
    })
  })
}

test "that a player is off an evening is only mailed to an account that's still theirs"
    with scenarios {
  play(() => {
    league = League(members: "ann", no_account: "Uwe")
    night = league.post("2027-03-05", "Uwe ann")
    set_peer("smtp", :down)
    night.withdraw("ann")
    wait(1m)
    name: Text? = each(none, some("Uwe"), some("Gerda"), some("ann"))
    league.unlink("ann", "ann")
    if name is some(new_name) { league.let_in("ann", new_name) }
    expect news("ann", relay_restored()) == if name == "ann" { [no_longer_on] } else { [] }
  })
}
