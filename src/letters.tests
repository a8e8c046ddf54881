import calls { Edit, Seen }
import tasks
import time
import server/scenarios { TestClient, checkpoint, kill, last_as_reply, set_peer, start, wait }
import ./account { joined }
import ./evenings { Notice, open_league, posted }
import ./helpers/dates { notice_for, o_clock, wait_until }
import ./helpers/leagues { League, account_seen, member }
import ./helpers/mailbox {
  all_news, at_first_table, being_redone, each_told, is_canceled, last_mail, mail_gone,
  needs_new_seating, news, no_longer_on, relay_restored,
}
import ./helpers/scenes { the_five }
import ./main { play }
import ./people
import ./players
import ./proposals { confirmed, proposed, seated, tables_seen }
import ./schedule { Place }
import ./sign_ups { add_players, sign_up_all, signed_up }

test "those who signed up are mailed their place once it's confirmed" with scenarios {
  play(() => {
    (league, since) = (League(members: "ann bo cy", no_account: "A B C D E F G"), checkpoint())
    night = league.post("2027-03-05", "A B C D E F G ann bo")
    seen = night.propose()
    expect news("ann", since).is_empty()
    night.confirm(seen)
    expect all_news("ann bo cy", since)
      == ["ann: You're at table 2.", "bo: You're no. 1 on the waiting list."]
    expect last_mail("bo", since).contains("Friday, March 5 at 19:00, Ratskeller")
  })
}

test "the secretary is mailed when a seating lapses, but not while it stands" with scenarios {
  play(() => {
    league = League(members: "ann bo cy di", no_account: "A B")
    (night, since) = (league.seat("2027-03-05", "A B ann bo cy di", tables: 1), checkpoint())

    // Di gives up a place in line, Cy takes Ann's chair, and then there's nobody to take his.
    night.drop_out("di ann cy")
    expect news("admin", since).is_empty()
    night.drop_out("bo")
    expect news("admin", since) == [needs_new_seating]
  })
}

test "the other secretaries are mailed for each seating that lapses when a player retires"
    with scenarios {
  play(() => {
    league = League(members: "cy", no_account: "A B C D E", secretaries: "bo")
    _ = league.seat("2027-03-05", "A B C D E")
    for day in ["12", "13"] { _ = league.seat("2027-03-{day}", "A B C") }
    _ = league.post("2027-03-19", "A B C D E")
    since = checkpoint()
    league.retire("E")
    expect news("bo", since).is_empty()
    league.retire("A")
    expect all_news("admin bo cy", since) == each_told("bo bo", needs_new_seating)
  })
}

test "those who lose a seat are mailed, and so is a player whom someone else withdraws"
    with scenarios {
  play(() => {
    league = League(members: the_five, no_account: "A", required: 8)
    (night, since) = (league.seat("2027-03-02", "A {the_five}"), mail_gone())
    night.drop_out("ann")  // This would leave a table of two.
    expect all_news(the_five, since) == each_told("bo cy di ed", being_redone)

    // The second time, there's nothing to withdraw him from.
    later = checkpoint()
    night.withdraw("bo bo")
    expect all_news("{the_five} admin", later) == each_told("bo", no_longer_on)
  })
}

test "reopening an evening is mailed to those who had a seat, and not to those who waited"
    with scenarios {
  play(() => {
    night = League(members: "ann bo", no_account: "A B C").seat("2027-03-05", "A B C ann bo")
    since = mail_gone()
    night.reopen()
    expect all_news("ann bo", since) == each_told("ann", being_redone)
  })
}

test "a player who is retired is mailed for each evening that they're taken off" with scenarios {
  play(() => {
    league = League(members: "ann bo", no_account: "A B C")
    for day in ["01", "19"] { _ = league.post("2027-03-{day}", "ann") }
    _ = league.seat("2027-03-05", "A B C bo ann")  // She waits at this one,
    _ = league.seat("2027-03-12", "C bo ann")      // and has a seat at this.
    _ = league.post("2027-03-26")
    wait_until("03-01T20:00")
    since = checkpoint()
    league.retire("ann")
    expect news("ann", since) == List.filled(3, no_longer_on)
      and news("bo", since) == [being_redone]
    for day in ["5", "12", "19"] {
      expect since.outgoing_calls("MAIL ann@example.com")
        .any(it => it.body.contains("March {day} "))
    }
  })
}

test "a secretary who withdraws or retires themselves isn't mailed" with scenarios {
  play(() => {
    night = League(no_account: "A B", secretaries: "bo").seat("2027-03-05", "A B bo")
    (bo, id, since) = (night.client("bo"), night.id_of("bo"), mail_gone())
    bo.send(each(Server.sign_ups.withdraw(night.id, id), Server.players.set_active(id, false)))
    expect news("bo", since).is_empty()
  })
}

test "a player who is signed up again while their mail is held up isn't told that they're off"
    with scenarios {
  play(() => {
    (league, before) = (League(members: "ann bo cy", required: 8), checkpoint())
    night = league.seat("2027-03-02", "ann bo cy", tables: 1)
    expect all_news("ann bo cy", before) == each_told("ann bo cy", at_first_table)
    set_peer("smtp", :down)
    night.withdraw("ann")
    night.sign_up("ann")
    is_seated_again = each(true, false)
    if is_seated_again { night.seat() }

    since = relay_restored()
    for name in ["ann", "bo", "cy"] {
      told = news(name, since)
      expect not told.has(no_longer_on)
      expect told.last() == if is_seated_again { at_first_table } else { being_redone }
    }
  })
}

test "that a player is off an evening is only mailed to an account that's still theirs"
    with scenarios {
  play(() => {
    league = League(members: "ann", no_account: "Uwe")
    night = league.post("2027-03-05", "Uwe ann")
    set_peer("smtp", :down)
    night.withdraw("ann")
    wait(1m)
    name: Text? = each(none, some("Uwe"), some("Gerda"), some("ann"))
    league.unlink("ann", "ann")
    if name is some(new_name) { league.let_in("ann", new_name) }
    expect news("ann", relay_restored()) == if name == "ann" { [no_longer_on] } else { [] }
  })
}

test "players are mailed if an evening is moved, canceled or put back on" with scenarios {
  play(() => {
    (night, since) = (League(members: "ann").post("2027-03-05", "ann"), checkpoint())
    night.update(notice_for("2027-03-05", 3))
    expect news("ann", since).is_empty()
    night.update(notice_for("2027-03-06"))
    expect news("ann", since).size == 1
    night.cancel()
    expect news("ann", since)[1] == is_canceled
    night.restore()
    expect news("ann", since)[2].starts_with("You're signed up for this evening.")
    night.update(Notice { ..night.notice(), venue: "Town hall" })
    expect news("ann", since).size == 4 and last_mail("ann", since).contains("Town hall")
  })
}

test "a mail about a move says so, and gives the old and the new day, time and place"
    with scenarios {
  play(() => {
    league = League(members: "ann", no_account: "A B", required: 8)
    (night, since) = (league.seat("2027-03-02", "A B ann", tables: 1), mail_gone())
    night.update(Notice { ..notice_for("2027-03-03", 1), time: o_clock(20), venue: "Linde" })
    expect news("ann", since) == [at_first_table]
    expect last_mail("ann", since).contains("""
      This evening has moved.
      Before: Tuesday, March 2 at 19:00, Ratskeller
      Now: Wednesday, March 3 at 20:00, Linde
      """)
  })
}

test "a mail that's held up says how things stand when it's sent" with scenarios {
  play(() => {
    league = League(members: "ann bo", no_account: "A B C")
    set_peer("smtp", :down)
    league.seat("2027-03-05", "ann A B C bo").drop_out("ann")

    // This one lapses, and is seated again.
    other = league.seat("2027-03-12", "ann A B")
    other.drop_out("ann")
    other.sign_up("C")
    other.seat()
    kill()
    start([])

    // Bo was waiting when the first of his two was queued.
    expect all_news("ann bo admin", relay_restored()) == each_told("bo bo", at_first_table)
  })
}

test "a mail isn't sent once its evening is over or deleted, or to a disabled account"
    with scenarios {
  play(() => {
    league = League(members: "ann bo", no_account: "A")
    set_peer("smtp", :down)
    deleted = league.seat("2027-03-01", "A ann bo")
    deleted.cancel()
    for day in ["01", "12"] { _ = league.seat("2027-03-{day}", "A ann bo") }
    league.secretary.send(Server.people.set_disabled(league.account_id_of("bo"), true))
    wait_until("03-02T07:10")
    deleted.delete()
    since = relay_restored()
    expect news("ann", since).size == 1 and news("bo", since).is_empty()
    expect last_mail("ann", since).contains("March 12")
  })
}

test "a secretary who is demoted while their mail is held up isn't sent it" with scenarios {
  play(() => {
    league = League(no_account: "A B C", newcomers: "bo")
    bo_id = league.account_id_of("bo")
    league.secretary.send(Server.people.set_role(bo_id, :secretary))
    night = league.seat("2027-03-05", "A B C")
    set_peer("smtp", :down)
    night.withdraw("A")
    wait(1m)
    league.secretary.send(Server.people.set_role(bo_id, :member))
    expect news("bo", relay_restored()).is_empty()
  })
}

test "players hear that an evening is canceled, even if the secretary goes on to delete it"
    with scenarios {
  play(() => {
    (league, since) = (League(members: "ann", no_account: "A B"), checkpoint())
    night = league.seat("2027-03-05", "A B ann")
    expect news("ann", since) == [at_first_table]
    set_peer("smtp", :down)
    night.cancel()
    expect night.delete() fails e
      and e.message == "Its players are still being mailed that it's canceled, so try again later."
    expect news("ann", relay_restored()) == [is_canceled]
    night.delete()
  })
}

test "a newer mail waits until the relay has taken the one before, so it can't overtake it"
    with scenarios {
  play(() => {
    (league, since) = (League(members: "ann", no_account: "A B"), checkpoint())
    set_peer("smtp", :slow(20s))
    night = league.seat("2027-03-05", "A B ann")
    wait(1s)
    set_peer("smtp", :ok)
    night.cancel()
    expect news("ann", since) == [at_first_table]
    wait(1m)
    expect news("ann", since) == [at_first_table, is_canceled]
  })
}

type Event = confirm | reopen | move | cancel | restore | delete | relay(is_up: Bool) | pause

// Returns whether it went through.
fn happen(secretary: TestClient, id: Str, edit notice: Notice, event: Event) -> Bool {
  {
    match event {
      :confirm => secretary.send(Server.proposals.confirm(id, proposed(secretary, id)))
      :reopen => secretary.send(Server.proposals.reopen(id, tables_seen(secretary, id)))
      :move => {
        moved = Notice { ..notice, venue: "Hall {notice.venue}" }
        notice = secretary.send(Server.evenings.update(id, Edit.of(notice, moved)))
      }
      :cancel => secretary.send(Server.evenings.cancel(id, Seen.of(notice)))
      :restore => secretary.send(Server.evenings.restore(id))
      :delete => secretary.send(Server.evenings.remove(id, Seen.of(notice)))
      :relay(is_up) => set_peer("smtp", if is_up { :ok } else { :down }, optional: true)
      :pause => wait(20m)
    }
  } catch refusal {
    expect refusal.kind is (:invalid | :not_found)
    return false
  }

  true
}

fn expect_true_last_mail(events: [Event]) {
  play(() => {
    (secretary, (_, ann_id), since) = (open_league(), member("ann"), checkpoint())
    id = seated(secretary, "2027-03-05", add_players(secretary, "A B") + [ann_id])
    expect news("ann", since) == ["You're at table 1."]
    var notice = notice_for("2027-03-05"), is_on = true
    for event in events {
      went_through = happen(secretary, id, edit notice, event)
      if went_through and event is (:cancel | :restore) { is_on = event is :restore }
    }

    _ = relay_restored()
    last = last_as_reply(since.outgoing_calls("MAIL ann@example.com")).body
    expect last.contains("canceled") != is_on
    if is_on { expect last.contains("19:00, {notice.venue}\n") }
  })
}

// Each beginning is one that drawn events seldom reach.
test "whatever is held up, a player's last mail says whether to come, and where" (
  events: [Event; 6],
) with scenarios {
  set_time_limit(3m)
  beginning: List<Event> = each([], [:relay(false)], [:relay(false), :cancel])
  expect_true_last_mail(beginning + events.list())
}

test "after several quick moves, the last mail has the last venue" with scenarios {
  expect_true_last_mail([:pause, :move, :move, :move, :move, :confirm])
}

// Only the number of tables can change without moving the evening.
data Plan { is_saturday: Bool, is_late: Bool, is_at_linde: Bool, has_spare_table: Bool }

fn Plan.notice(self) -> Notice {
  Notice {
    ..notice_for(
      if @is_saturday { "2027-03-06" } else { "2027-03-05" },
      if @has_spare_table { 2 } else { 1 },
    ),
    time: time.TimeOfDay.of(if @is_late { 20 } else { 19 }, 0, 0) else panic("that's a time"),
    venue: if @is_at_linde { "Linde" } else { "Ratskeller" },
  }
}

fn Plan.in_words(self) -> Text {
  day = if @is_saturday { "Saturday, March 6" } else { "Friday, March 5" }
  "{day} at {if @is_late { 20 } else { 19 }}:00, {@notice().venue}"
}

fn expect_each_move_mailed(plans: [Plan], is_held_up: Bool = false) {
  play(() => {
    (secretary, (_, ann_id), since) = (open_league(), member("ann"), checkpoint())
    id = secretary.send(Server.evenings.post(plans[0].notice()))
    sign_up_all(secretary, id, [ann_id])
    if is_held_up { set_peer("smtp", :down, optional: true) }
    var expected = List<Text>()
    for i in 1..plans.size {
      _ = secretary.send(
        Server.evenings.update(id, Edit.of(plans[i - 1].notice(), plans[i].notice()))
      )
      wait(10s)
      before = plans[i - 1].in_words()
      if before == plans[i].in_words() { continue }
      now = plans[if is_held_up { plans.size - 1 } else { i }].in_words()
      how = if before == now { "moved, and moved back" } else { "moved" }
      expected.push("This evening has {how}. / Before: {before} / Now: {now}")
    }

    _ = relay_restored()
    sent = since.outgoing_calls("MAIL ann@example.com").map(it => {
      it.body.lines()[2..].filter(line => not line.starts_with("https:")).join(" / ")
    })

    expect sent.sorted() == expected.sorted()
  })
}

test "each move is mailed with where the evening was before it, and where it is as that's sent" (
  plans: [Plan; 4],
) with scenarios {
  set_time_limit(3m)
  expect_each_move_mailed(plans, is_held_up: each(false, true))
}

test "a mail about a move that's been undone while it was held up says so" with scenarios {
  friday = Plan { is_saturday: false, is_late: false, is_at_linde: false, has_spare_table: false }
  expect_each_move_mailed([friday, Plan { ..friday, is_saturday: true }, friday], is_held_up: true)
}

type Who = Int where 0 <= it <= 2
type Turnover = nobody | withdrawn(Who) | retired(Who) | signed_up(Who) | withdraws_self(Who)

// Ann and Bo begin at table 1. Cy is either waiting, or at a table of three that can't spare him.
fn expect_no_stale_table(steps: [(Turnover, Event)], is_cy_waiting: Bool) {
  play(() => {
    names: List<Text> = ["ann", "bo", "cy"]
    (secretary, three, since) = (open_league(), names.map(name => member(name)), checkpoint())
    ids = three.map(it => it.1)
    (first, others) = (add_players(secretary, "A B") + ids[..2], add_players(secretary, "C D E F"))
    rest = if is_cy_waiting { others + ids[2..] } else { ids[2..] + others[..2] }
    id = seated(secretary, "2027-03-05", first + rest)
    wait(10s)
    var notice = notice_for("2027-03-05"), left_by_choice = [false; 3]
    for (turnover, event) in steps {
      {
        match turnover {
          :nobody => {}
          :withdrawn(who) => secretary.send(Server.sign_ups.withdraw(id, ids[who]))
          :retired(who) => secretary.send(Server.players.set_active(ids[who], false))
          :signed_up(who) => secretary.send(Server.sign_ups.add(id, ids[who]))
          :withdraws_self(who) => {
            if signed_up(secretary, id).contains(names[who]) { left_by_choice[who] = true }
            three[who].0.send(Server.sign_ups.withdraw(id, ids[who]))
          }
        }
      } catch refusal {
        expect refusal.kind is (:invalid | :forbidden | :not_found)
      }

      if happen(secretary, id, edit notice, event) and event is :confirm {
        for who, name in names {
          if signed_up(secretary, id).contains(name) { left_by_choice[who] = false }
        }
      }
    }

    _ = relay_restored()
    for who, name in names {
      if left_by_choice[who] { continue }
      last = news(name, since).last() else panic("each was mailed the first seating")
      place = three[who].0.send(Server.schedule.coming()).first()?.place else :not_signed_up
      if place is :at_table(number) {
        expect last == "You're at table {number}."
      } else {
        expect not last.contains("at table")
      }
    }
  })
}

test "whatever is held up, a player's last mail gives their table, and no other" (
  steps: [(Turnover, Event); 3],
) with scenarios {
  set_time_limit(3m)
  beginning: List<(Turnover, Event)> = each([], [(:nobody, :relay(false))])
  expect_no_stale_table(beginning + steps.list(), is_cy_waiting: each(false, true))
}

data MixUp { secretary: TestClient, evening_id: Text, account_id: Text, ids: Map<Text, Text> }

// The account hans has been let in as HansM by mistake, and March 2 is confirmed for these players.
// Ann has an account too. The rest have none. `ids` has each player's, by name.
fn mix_up(names: Str, tables: Int = 2) -> MixUp {
  (secretary, account_id) = (open_league(8), joined("hans").send(Server.account.me()).id)
  _ = (member("ann"), add_players(secretary, "HansM HansB HansW HansA A B C D E"))
  secretary.send(Server.players.let_in(account_id, "HansM"))
  ids = Map.of(secretary.send(Server.players.roster()).players, it => (Text(it.name), it.id))
  evening_id = seated(secretary, "2027-03-02", names.split(' ').list().map(it => ids[it]), tables)
  MixUp { secretary, evening_id, account_id, ids }
}

fn MixUp.unlink(self, name: Str = "HansM") {
  @secretary.send(Server.players.unlink(@ids[name], account_seen("hans")))
}

fn MixUp.let_in(self, name: Str) {
  @secretary.send(Server.players.let_in(@account_id, Text(name)))
}

// Gives hans the right record, with the mail going between the steps, and returns all his mail.
fn MixUp.put_right(self) -> List<Text> {
  wait(10s)
  since = checkpoint()
  @unlink()
  wait(10s)
  @let_in("HansB")
  news("hans", since)
}

test "an account that changes records is told that it's off one table, and then its own"
    with scenarios {
  play(() => {
    (since, night) = (checkpoint(), mix_up("HansM A ann HansB B C"))
    expect news("hans", since).last() == at_first_table
    later = checkpoint()
    expect night.put_right() == [no_longer_on, "You're at table 2."]
    expect confirmed(night.secretary, night.evening_id) == "HansM A ann | HansB B C"
    expect all_news("ann admin", later).is_empty()
  })
}

test "an account is told nothing of an evening that its new record isn't on, or that's over"
    with scenarios {
  play(() => {
    is_over = each(false, true)
    night = mix_up(if is_over { "HansM A ann HansB B C" } else { "HansM A ann" })
    if is_over { wait_until("03-03T07:01") }
    expect night.put_right() == if is_over { [] } else { [no_longer_on] }
  })
}

test "an account is told its new record's place in line" with scenarios {
  play(() => {
    expect mix_up("HansM A B C HansB", tables: 1).put_right()
      == [no_longer_on, "You're no. 1 on the waiting list."]
  })
}

test "a table is taken back even if the account changes records while that mail is held up"
    with scenarios {
  play(() => {
    night = mix_up("HansM A B C")
    (secretary, id) = (night.secretary, night.evening_id)
    wait(10s)
    set_peer("smtp", :down)
    secretary.send(
      each(
        Server.sign_ups.withdraw(id, night.ids["HansM"]),
        Server.proposals.reopen(id, tables_seen(secretary, id)),
        Server.evenings.cancel(id, Seen.of(notice_for("2027-03-02"))),
      )
    )

    wait(1m)
    night.unlink()
    night.let_in("HansB")
    expect news("hans", relay_restored()) == [no_longer_on]
  })
}

test "an invitation to a record is followed by its table, and deleting it sends nothing"
    with scenarios {
  play(() => {
    secretary = open_league(8)
    three = add_players(secretary, "Gerda A B")
    _ = seated(secretary, "2027-03-02", three)
    sign_up_all(secretary, posted(secretary, "2027-03-09"), three)
    since = checkpoint()
    secretary.send(Server.people.invite("Gerda", "gerda@example.com", :member))
    expect news("gerda", since).size == 2  // One is the invitation.
    expect since.outgoing_calls("MAIL gerda@example.com")
        .count(it => it.body.starts_with("{at_first_table}\n\nTuesday, March 2 "))
      == 1

    later = checkpoint()
    secretary.send(Server.people.invite("Gerda", "gerda@example.com", :member))
    expect news("gerda", later).size == 1
    invitees = secretary.send(Server.people.list()).filter(person => person.is_invited)
    secretary.send(Server.people.withdraw(invitees[0].id))
    expect news("gerda", later).size == 1
  })
}

test "a secretary who takes a record, or unlinks themselves, is mailed too" with scenarios {
  play(() => {
    secretary = open_league(8)
    (three, since) = (add_players(secretary, "Gerda A B"), checkpoint())
    _ = seated(secretary, "2027-03-02", three)
    secretary.send(Server.players.let_in(secretary.send(Server.account.me()).id, "Gerda"))
    expect news("admin", since) == [at_first_table]
    secretary.send(Server.players.unlink(three[0], account_seen("admin", :admin)))
    expect news("admin", since) == [at_first_table, no_longer_on]
  })
}

// They begin at table 1, at table 2, on the waiting list and not signed up.
table Record | roster_name: Str {
  first      | "HansM"
  second     | "HansB"
  waiting    | "HansW"
  absent     | "HansA"
}

type RosterStep = nobody | unlinked | let_in_as(Record) | withdrawn(Record) | signed_up(Record)

fn MixUp.place_of(self, record: Record?) -> Place {
  name = (record else return :not_signed_up).roster_name
  page = @secretary.send(Server.schedule.one(@evening_id)) catch _ { return :not_signed_up }
  chart = page.chart else return :not_signed_up
  for table in chart.tables {
    if table.seats.any(it => it.name == name) { return :at_table(table.number) }
  }

  :waiting((chart.waiting.find_where(it => it.name == name) else return :not_signed_up) + 1)
}

fn expect_mail_to_follow_record(steps: [(RosterStep, Event)]) {
  play(() => {
    (since, night) = (checkpoint(), mix_up("HansM A B ann HansB C D E HansW"))
    (secretary, id) = (night.secretary, night.evening_id)
    wait(10s)
    var notice = notice_for("2027-03-02"), own: Record? = :first
    var was_held_up = false, may_have_missed_one = false
    for (step, event) in steps {
      before = checkpoint()
      var expected = List<Text>()
      if step is (:unlinked | :let_in_as(_)) and own is some(record) {
        has_seat = night.place_of(record) is :at_table(_)
        if has_seat { expected.push(no_longer_on) }
        if step is :unlinked and was_held_up and not has_seat { may_have_missed_one = true }
        night.unlink(record.roster_name)
        own = none
        if not was_held_up { wait(10s) }
      }

      {
        match step {
          :nobody | :unlinked => {}
          :let_in_as(record) => {
            night.let_in(record.roster_name)
            own = record
            match night.place_of(record) {
              :at_table(number) => expected.push("You're at table {number}.")
              :waiting(number) => expected.push("You're no. {number} on the waiting list.")
              else => {}
            }
          }
          :withdrawn(record) =>
            secretary.send(Server.sign_ups.withdraw(id, night.ids[record.roster_name]))
          :signed_up(record) =>
            secretary.send(Server.sign_ups.add(id, night.ids[record.roster_name]))
        }
      } catch refusal {
        expect refusal.kind is (:forbidden | :not_found)
      }

      if step is (:unlinked | :let_in_as(_)) and not was_held_up {
        expect news("hans", before) == expected and all_news("ann admin", before).is_empty()
      }

      _ = happen(secretary, id, edit notice, event)
      was_held_up = was_held_up or event is :relay(false)

      // Letters are retried after whole seconds. One that's tried in the moment between unlinking
      // and letting in is missed, as NOTES.md allows, so the steps keep off that beat.
      wait(10.15s)
    }

    _ = relay_restored()
    last = news("hans", since).last() else panic("he was mailed the first seating")
    if night.place_of(own) is :at_table(number) {
      expect last == "You're at table {number}."
    } else {
      expect may_have_missed_one or not last.contains("at table")
    }
  })
}

test "whichever records an account has had, its last mail gives its table, and no other" (
  steps: [(RosterStep, Event); 4],
) with scenarios {
  set_time_limit(3m)
  beginning: List<(RosterStep, Event)> = each([], [(:nobody, :relay(false))])
  expect_mail_to_follow_record(beginning + steps.list())
}

test "a table is taken back even if the account changes records and changes back" with scenarios {
  expect_mail_to_follow_record([
    (:nobody, :relay(false)),
    (:nobody, :reopen),
    (:let_in_as(:absent), :move),
    (:withdrawn(:first), :move),
    (:let_in_as(:first), :move),
  ])
}

test "a table is taken back even if its player is withdrawn later, before the account changes"
    with scenarios {
  play(() => {
    night = mix_up("A B C D E HansM")
    (secretary, id) = (night.secretary, night.evening_id)
    wait(10s)
    set_peer("smtp", :down)
    secretary.send(Server.proposals.reopen(id, tables_seen(secretary, id)))
    is_waiting_by_then = each(false, true)
    if is_waiting_by_then {
      one_table = Edit.of(notice_for("2027-03-02"), notice_for("2027-03-02", 1))
      _ = secretary.send(Server.evenings.update(id, one_table))
      secretary.send(Server.proposals.confirm(id, proposed(secretary, id)))
    }

    secretary.send(Server.sign_ups.withdraw(id, night.ids["HansM"]))
    wait(20m)
    night.unlink()
    night.let_in("HansB")
    expect news("hans", relay_restored()) == [no_longer_on]
  })
}

test "an account that's still unlinked gets none of the mail that was held up for its player"
    with scenarios {
  play(() => {
    night = mix_up("HansM A B C")
    (secretary, id) = (night.secretary, night.evening_id)
    wait(10s)
    set_peer("smtp", :down)
    var notice = notice_for("2027-03-02")
    event: Event = each(:move, :reopen, :cancel)
    expect happen(secretary, id, edit notice, event)
    night.unlink()
    expect news("hans", relay_restored()) == if event is :move { [no_longer_on] } else { [] }
  })
}

test "if a seating is confirmed just as an account changes, its last mail is still true"
    with scenarios {
  play(() => {
    night = mix_up("HansM A ann HansB B C")
    (secretary, id) = (night.secretary, night.evening_id)
    secretary.send(Server.proposals.reopen(id, tables_seen(secretary, id)))
    is_let_in = each(false, true)
    if is_let_in { night.unlink() }
    racing = [
      secretary.new_call(Server.proposals.confirm(id, proposed(secretary, id))),
      secretary.new_call(
        if is_let_in {
          Server.players.let_in(night.account_id, "HansB")
        } else {
          Server.players.unlink(night.ids["HansM"], account_seen("hans"))
        }
      ),
    ]

    wait(10s)
    since = checkpoint()
    simulate(only: [], () => {
      expect tasks.map_index(2, i => racing[i].send().status()) == [200, 200]
      told = news("hans", since)
      if is_let_in {
        expect told == ["You're at table 2."]
      } else {
        expect told.is_empty() or told.last() == no_longer_on
      }
    })
  })
}
