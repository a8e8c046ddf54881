// Four generated runs of the mail, most with the relay going down and coming back. Each has its
// steps, what it expects, and any run that it seldom reaches by itself.
import calls { Edit, Seen }
import server/scenarios { checkpoint, set_peer, wait }
import ./evenings { Notice }
import ./helpers/dates { notice_for, o_clock }
import ./helpers/leagues { League, Night, each_name }
import ./helpers/mailbox { all_news, at_first_table, last_mail, news, no_longer_on, relay_restored }
import ./helpers/scenes { mix_up }
import ./main { play }
import ./schedule { Place }

type Event = confirm | reopen | move | cancel | restore | delete | relay(is_up: Bool) | pause

// Returns whether it went through. The notice is kept here, since the evening may be deleted.
fn happen(night: Night, edit notice: Notice, event: Event) -> Bool {
  (secretary, id) = (night.client("secretary"), night.id)
  {
    match event {
      :confirm => night.seat()
      :reopen => night.reopen()
      :move => {
        moved = Notice { ..notice, venue: "Hall {notice.venue}" }
        notice = secretary.send(Server.evenings.update(id, Edit.of(notice, moved)))
      }
      :cancel => secretary.send(Server.evenings.cancel(id, Seen.of(notice)))
      :restore => night.restore()
      :delete => secretary.send(Server.evenings.remove(id, Seen.of(notice)))
      :relay(is_up) => set_peer("smtp", if is_up { :ok } else { :down }, optional: true)
      :pause => wait(20m)
    }
  } catch refusal {
    expect refusal.kind is (:invalid | :not_found)
    return false
  }

  true
}

fn expect_true_last_mail(events: [Event]) {
  play(() => {
    (league, since) = (League(members: "ann", no_account: "A B"), checkpoint())
    night = league.seat("2027-03-05", "A B ann")
    expect news("ann", since) == [at_first_table]
    var notice = notice_for("2027-03-05"), is_on = true
    for event in events {
      went_through = happen(night, edit notice, event)
      if went_through and event is (:cancel | :restore) { is_on = event is :restore }
    }

    _ = relay_restored()
    last = last_mail("ann", since)
    expect last.contains("canceled") != is_on
    if is_on { expect last.contains("19:00, {notice.venue}\n") }
  })
}

// Each beginning is one that drawn events seldom reach.
test "whatever is held up, a player's last mail says whether to come, and where" (
  events: [Event; 6],
) with scenarios {
  set_time_limit(6m)
  beginning: List<Event> = each([], [:relay(false)], [:relay(false), :cancel])
  expect_true_last_mail(beginning + events.list())
}

test "after several quick moves, the last mail has the last venue" with scenarios {
  expect_true_last_mail([:pause, :move, :move, :move, :move, :confirm])
}

// Only the number of tables can change without moving the evening.
data Plan { is_saturday: Bool, is_late: Bool, is_at_linde: Bool, has_spare_table: Bool }

fn Plan.notice(self) -> Notice {
  Notice {
    ..notice_for(
      if @is_saturday { "2027-03-06" } else { "2027-03-05" },
      if @has_spare_table { 2 } else { 1 },
    ),
    time: o_clock(if @is_late { 20 } else { 19 }),
    venue: if @is_at_linde { "Linde" } else { "Ratskeller" },
  }
}

fn Plan.in_words(self) -> Text {
  day = if @is_saturday { "Saturday, March 6" } else { "Friday, March 5" }
  "{day} at {if @is_late { 20 } else { 19 }}:00, {@notice().venue}"
}

fn expect_each_move_mailed(plans: [Plan], is_held_up: Bool = false) {
  play(() => {
    (league, since) = (League(members: "ann"), checkpoint())
    night = league.post_notice(plans[0].notice(), "ann")
    if is_held_up { set_peer("smtp", :down, optional: true) }
    var expected = List<Text>()
    for i in 1..plans.size {
      night.update(plans[i].notice())
      wait(10s)
      before = plans[i - 1].in_words()
      if before == plans[i].in_words() { continue }
      now = plans[if is_held_up { plans.size - 1 } else { i }].in_words()
      how = if before == now { "moved, and moved back" } else { "moved" }
      expected.push("This evening has {how}. / Before: {before} / Now: {now}")
    }

    _ = relay_restored()
    sent = since.outgoing_calls("MAIL ann@example.com").map(it => {
      it.body.lines()[2..].filter(line => not line.starts_with("https:")).join(" / ")
    })

    expect sent.sorted() == expected.sorted()
  })
}

test "each move is mailed with where the evening was before it, and where it is as that's sent" (
  plans: [Plan; 4],
) with scenarios {
  set_time_limit(6m)
  expect_each_move_mailed(plans, is_held_up: each(false, true))
}

test "a mail about a move that's been undone while it was held up says so" with scenarios {
  friday = Plan { is_saturday: false, is_late: false, is_at_linde: false, has_spare_table: false }
  expect_each_move_mailed([friday, Plan { ..friday, is_saturday: true }, friday], is_held_up: true)
}

type Who = Int where 0 <= it <= 2
type Turnover = nobody | withdrawn(Who) | retired(Who) | signed_up(Who) | withdraws_self(Who)

// Ann and Bo begin at table 1. Cy is either waiting, or at a table of three that can't spare him.
fn expect_no_stale_table(steps: [(Turnover, Event)], is_cy_waiting: Bool) {
  play(() => {
    (league, since) = (League(members: "ann bo cy", no_account: "A B C D E F"), checkpoint())
    names = each_name("ann bo cy")
    rest = if is_cy_waiting { "C D E F cy" } else { "cy C D" }
    night = league.seat("2027-03-05", "A B ann bo {rest}")
    wait(10s)
    var notice = notice_for("2027-03-05"), left_by_choice = [false; 3]
    for (turnover, event) in steps {
      {
        match turnover {
          :nobody => {}
          :withdrawn(who) => night.withdraw(names[who])
          :retired(who) => league.retire(names[who])
          :signed_up(who) => night.sign_up(names[who])
          :withdraws_self(who) => {
            if night.signed_up().contains(names[who]) { left_by_choice[who] = true }
            night.drop_out(names[who])
          }
        }
      } catch refusal {
        expect refusal.kind is (:invalid | :forbidden | :not_found)
      }

      if happen(night, edit notice, event) and event is :confirm {
        for who, name in names {
          if night.signed_up().contains(name) { left_by_choice[who] = false }
        }
      }
    }

    _ = relay_restored()
    for who, name in names {
      if left_by_choice[who] { continue }
      last = news(name, since).last() else panic("each was mailed the first seating")
      place = league.client(name).send(Server.schedule.coming()).first()?.place else :not_signed_up
      if place is :at_table(number) {
        expect last == "You're at table {number}."
      } else {
        expect not last.contains("at table")
      }
    }
  })
}

test "whatever is held up, a player's last mail gives their table, and no other" (
  steps: [(Turnover, Event); 3],
) with scenarios {
  set_time_limit(6m)
  beginning: List<(Turnover, Event)> = each([], [(:nobody, :relay(false))])
  expect_no_stale_table(beginning + steps.list(), is_cy_waiting: each(false, true))
}

// They begin at table 1, at table 2, on the waiting list and not signed up.
table Record | roster_name: Str {
  first      | "HansM"
  second     | "HansB"
  waiting    | "HansW"
  absent     | "HansA"
}

type RosterStep = nobody | unlinked | let_in_as(Record) | withdrawn(Record) | signed_up(Record)

fn place_of(night: Night, record: Record?) -> Place {
  name = (record else return :not_signed_up).roster_name
  page = night.page() catch _ { return :not_signed_up }
  chart = page.chart else return :not_signed_up
  for table in chart.tables {
    if table.seats.any(it => it.name == name) { return :at_table(table.number) }
  }

  :waiting((chart.waiting.find_where(it => it.name == name) else return :not_signed_up) + 1)
}

fn expect_mail_to_follow_record(steps: [(RosterStep, Event)]) {
  play(() => {
    (since, night) = (checkpoint(), mix_up("HansM A B ann HansB C D E HansW"))
    wait(10s)
    var notice = notice_for("2027-03-02"), own: Record? = :first
    var was_held_up = false, may_have_missed_one = false
    for (step, event) in steps {
      before = checkpoint()
      var expected = List<Text>()
      if step is (:unlinked | :let_in_as(_)) and own is some(record) {
        has_seat = place_of(night, record) is :at_table(_)
        if has_seat { expected.push(no_longer_on) }
        if step is :unlinked and was_held_up and not has_seat { may_have_missed_one = true }
        night.league.unlink("hans", record.roster_name)
        own = none
        if not was_held_up { wait(10s) }
      }

      {
        match step {
          :nobody | :unlinked => {}
          :let_in_as(record) => {
            night.league.let_in("hans", record.roster_name)
            own = record
            match place_of(night, record) {
              :at_table(number) => expected.push("You're at table {number}.")
              :waiting(number) => expected.push("You're no. {number} on the waiting list.")
              else => {}
            }
          }
          :withdrawn(record) => night.withdraw(record.roster_name)
          :signed_up(record) => night.sign_up(record.roster_name)
        }
      } catch refusal {
        expect refusal.kind is (:forbidden | :not_found)
      }

      if step is (:unlinked | :let_in_as(_)) and not was_held_up {
        expect news("hans", before) == expected and all_news("ann admin", before).is_empty()
      }

      _ = happen(night, edit notice, event)
      was_held_up = was_held_up or event is :relay(false)

      // Letters are retried after whole seconds. One that's tried in the moment between unlinking
      // and letting in is missed, as NOTES.md allows, so the steps keep off that beat.
      wait(10.15s)
    }

    _ = relay_restored()
    last = news("hans", since).last() else panic("he was mailed the first seating")
    if place_of(night, own) is :at_table(number) {
      expect last == "You're at table {number}."
    } else {
      expect may_have_missed_one or not last.contains("at table")
    }
  })
}

test "whichever records an account has had, its last mail gives its table, and no other" (
  steps: [(RosterStep, Event); 4],
) with scenarios {
  set_time_limit(6m)
  beginning: List<(RosterStep, Event)> = each([], [(:nobody, :relay(false))])
  expect_mail_to_follow_record(beginning + steps.list())
}

test "a table is taken back even if the account changes records and changes back" with scenarios {
  expect_mail_to_follow_record([
    (:nobody, :relay(false)),
    (:nobody, :reopen),
    (:let_in_as(:absent), :move),
    (:withdrawn(:first), :move),
    (:let_in_as(:first), :move),
  ])
}
