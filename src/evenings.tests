import tasks
import test_tabs { css }
import time
import server/scenarios { wait }
import ./helpers/dates { day, notice_for, o_clock, running, spring, wait_until }
import ./helpers/leagues { League }
import ./helpers/scenes { march_2 }
import ./league/evening { Timing }
import ./main { play }
import ./schedule
import ./seasons { SeasonDetails }

test "the secretary posts an evening, and is offered the week after" with scenarios, test_tabs {
  play(() => {
    tab = League().secretary.open_tab("/")
    expect tab.is_visible("No evenings are coming up.")
    tab.click("Post an evening")
    tab.type("Date", "2027-07-01")
    tab.type("Time", "19:30")
    tab.type("Venue", "Ratskeller")
    tab.type("Tables", "3")
    tab.click("Post evening")
    expect tab.is_visible("No season includes that day.")
    tab.type("Date", "2027-03-05")
    tab.click("Post evening")

    tab.click("Post an evening")
    tab.type("Tables", "1")
    tab.click("Post evening")
    expect tab.texts(css(".evenings a")) == ["Friday, Mar 5", "Friday, Mar 12"]
    expect tab.has_text(css("li", showing: "Mar 5"), "7:30 PM · Ratskeller · 3 tables")
    expect tab.has_text(css("li", showing: "Mar 12"), "7:30 PM · Ratskeller · 1 table")
  })
}

test "the secretary moves, cancels, restores and deletes an evening" with scenarios, test_tabs {
  play(() => {
    night = League().post("2027-03-05")
    tab = night.open_tab("secretary")
    tab.click("Manage")
    tab.click("Edit evening")
    tab.type("Date", "2027-03-06")
    tab.type("Note for the members", "Upstairs this time.")
    tab.click("Save")
    expect tab.texts(css("h1")) == ["Saturday, Mar 6"] and tab.is_visible("Upstairs this time.")

    for step in ["Manage", "Cancel evening", "Cancel the evening"] { tab.click(step) }
    expect tab.is_visible("Canceled")
    for step in ["Manage", "Put it back on"] { tab.click(step) }
    expect tab.is_visible("Open for sign-ups")
    expect night.delete() fails e
      and e.message == "Only an evening that's been canceled can be deleted."

    for step in ["Manage", "Cancel evening", "Cancel the evening"] { tab.click(step) }
    for step in ["Manage", "Delete evening", "Delete it"] { tab.click(step) }
    expect tab.is_visible("No evenings are coming up.")
  })
}

const is_taken = "Another evening starts then."

test "an evening isn't posted, moved or put back on at the time that another starts"
    with scenarios {
  play(() => {
    league = League(required: 8)
    (earlier, later) = (league.post("2027-03-02", tables: 1), league.post("2027-03-09", tables: 1))
    ninth = later.notice()
    again = Notice { ..ninth, venue: each("Ratskeller", "Linde") }
    expect league.post_notice(again) fails e and e.message == is_taken
    expect earlier.update(ninth) fails e and e.message == is_taken
    _ = league.post_notice(Notice { ..ninth, time: o_clock(14) })

    later.cancel()
    _ = league.post_notice(again)
    expect later.restore() fails e and e.message == is_taken
  })
}

test "the secretary is shown that another evening starts then" with scenarios, test_tabs {
  play(() => {
    league = League()
    night = league.post("2027-03-09")
    night.cancel()
    _ = league.post("2027-03-09")
    tab = night.open_tab("secretary")
    for step in ["Manage", "Put it back on"] { tab.click(step) }
    expect tab.is_visible(is_taken) and tab.is_visible("Canceled")

    home = league.secretary.open_tab("/")
    home.click("Post an evening")
    home.type("Date", "2027-03-09")
    home.click("Post evening")
    expect home.is_visible(is_taken)

    // The message is at the date, but another time will do.
    home.type("Time", "14:00")
    home.click("Post evening")
    expect home.count(css(".evenings a")) == 3 and not home.is_visible(is_taken)
  })
}

test "of two evenings that are posted at once for one time, just one goes through" with scenarios {
  play(() => {
    secretary = League().secretary
    racing =
      List.filled_by(2, _ => secretary.new_call(Server.evenings.post(notice_for("2027-03-09"))))
    simulate(only: [], () => {
      expect tasks.map_index(2, i => racing[i].send().status()).sorted() == [200, 400]
      expect secretary.send(Server.schedule.coming()).size == 1
    })
  })
}

test "Delete doesn't remove an evening that was given a new date while it was asking"
    with scenarios, test_tabs {
  play(() => {
    night = League().post("2027-03-05")
    night.cancel()
    tab = night.open_tab("secretary")
    for step in ["Manage", "Delete evening"] { tab.click(step) }
    night.update(notice_for("2027-03-12"))
    wait(each(0s, 15s))  // The screen may have heard of it, or not.
    tab.click("Delete it")
    expect night.client("secretary").send(Server.schedule.coming()).size == 1
  })
}

test "an evening begins by the season's clock, and is over twelve hours later"
    with scenarios, test_tabs {
  play(() => {
    league = League()
    (secretary, night) = (league.secretary, league.post("2027-03-01"))
    wait_until("03-01T18:58")
    expect night.page().listed.timing is :coming
    wait_until("03-01T19:01")
    expect secretary.send(Server.schedule.coming()).map(it => it.timing) == [Timing.under_way]
    expect league.post("2027-03-01") fails e and e.message == "That time has already passed."
    night.update(notice_for("2027-03-01", 3))

    wait_until("03-02T07:01")
    expect secretary.send(Server.schedule.coming()).is_empty()
    tab = secretary.open_tab("/season")
    expect tab.texts(css(".evenings a")) == ["Monday, Mar 1"] and tab.is_visible("Never seated")
  })
}

// Berlin skips from 02:00 to 03:00 on March 28, and has 02:30 twice on October 31.
test "an evening begins at the right moment on the days that the clocks change" {
  (date, local_time, expected) = each(
    ("2027-03-27", "19:00", "2027-03-27T18:00:00Z"),
    ("2027-03-28", "02:30", "2027-03-28T01:30:00Z"),
    ("2027-03-28", "19:00", "2027-03-28T17:00:00Z"),
    ("2027-10-31", "02:30", "2027-10-31T00:30:00Z"),
    ("2027-10-31", "19:00", "2027-10-31T18:00:00Z"),
  )

  notice = Notice {
    ..notice_for(date),
    time: time.TimeOfDay.parse(local_time) else panic("that's a time"),
  }

  expect start_of(notice, spring().to_season()) == time.parse(expected)
}

test "a season can't be changed in a way that strands its evenings" with scenarios {
  play(() => {
    secretary = League().post("2027-03-05").client("secretary")
    listed = secretary.send(Server.seasons.choose(none)).chosen else panic("there's one")
    shorter = SeasonDetails { ..spring(), last_day: day("2027-03-04") }
    expect secretary.send(Server.seasons.update(listed.id, Edit.of(spring(), shorter))) fails e
      and e.message == "Those dates leave out the evening on 2027-03-05."
    abroad = SeasonDetails { ..spring(), time_zone: "Asia/Tokyo" }
    expect secretary.send(Server.seasons.update(listed.id, Edit.of(spring(), abroad))) fails e
      and e.message == "The time zone can't change once evenings are posted."
    expect secretary.send(Server.seasons.remove(Seen.of(listed))) fails e
      and e.message == "A season that has evenings can't be deleted."
  })
}

test "no-shows are kept when an evening is edited, and cleared when it's put off" with scenarios {
  play(() => {
    night = League(no_account: "A B C").seat("2027-03-01", "A B C")
    wait_until("03-01T20:00")
    night.mark("B")
    for (edited, no_shows) in [(notice_for("2027-03-01", 3), "B"), (notice_for("2027-03-08"), "")] {
      night.update(edited)
      chart = night.page().chart else panic("it's still seated")
      expect chart.tables[0].seats.filter(it => it.is_no_show).map(it => it.name).join("")
        == no_shows
    }
  })
}

test "a seated evening has to be reopened before it moves to another season" with scenarios {
  play(() => {
    night = League(no_account: "A B C").seat("2027-03-05", "A B C")
    secretary = night.client("secretary")
    _ = secretary.send(Server.seasons.add(running("Summer", "2027-07-01", "2027-09-01")))
    moving =
      Server.evenings.update(night.id, Edit.of(notice_for("2027-03-05"), notice_for("2027-07-02")))
    expect secretary.send(moving) fails e
      and e.message == "That would change who sits, so reopen the sign-ups first."
    night.reopen()
    expect secretary.send(moving) == notice_for("2027-07-02")
  })
}

test "a member can't manage an evening, and a newcomer can't see one" with scenarios, test_tabs {
  play(() => {
    night = League(members: "ann", newcomers: "mal").post("2027-03-05")
    ann = night.client("ann")
    tab = ann.open_tab("/")
    expect not tab.is_visible("Post an evening")
    tab.click("Friday, Mar 5")
    expect not tab.is_visible("Manage")
    notice = notice_for("2027-03-05")
    expect ann.send(Server.evenings.post(notice)) fails e and e.kind is :forbidden
    expect ann.send(Server.evenings.cancel(night.id, Seen.of(notice))) fails e
      and e.kind is :forbidden
    expect night.page("mal") fails e and e.kind is :forbidden
  })
}

test "once an evening is over, its page says that a player waited, or that it was never seated"
    with scenarios, test_tabs {
  play(() => {
    night = march_2()
    march_4 = night.league.post("2027-03-04")
    wait_until("03-05T09:00")
    expect night.open_tab("ed").is_visible("You were on the waiting list")
    tab = march_4.open_tab("ed")
    expect tab.is_visible("Never seated")
    expect tab.is_visible(
      "This evening won't count for anyone unless the secretary confirms a seating."
    )
  })
}
