// The home page's two cards, and its list of the coming evenings.
import test_tabs { css }
import server/scenarios
import ./evenings { Notice }
import ./helpers/dates { notice_for, o_clock, wait_until }
import ./helpers/leagues { League, Night }
import ./helpers/scenes { mid_season }
import ./helpers/screens { card }
import ./main { play }

test "a member sees their next table, and what they still have to play" with scenarios, test_tabs {
  play(() => {
    league = mid_season()
    tab = league.client("ann").open_tab("/")
    expect card(tab, "Your next evening") == "Your next evening / Table 2 / With I and E"
    expect card(tab, "Your season")
      == "Spring / 2 evenings still to play / 1 of 3 played · 1 booked · 1 owed"
    expect [".played", ".booked", "i"].map(piece => tab.count(css(".pieces {piece}"))).list()
      == [1, 1, 3]
    expect not league.secretary.open_tab("/").is_visible("Your next evening")
  })
}

test "once an evening is played, the next one takes its place" with scenarios, test_tabs {
  play(() => {
    ann = mid_season().client("ann")
    wait_until("03-06T10:00")
    tab = ann.open_tab("/")
    expect card(tab, "Your next evening").contains("You're signed up")
    expect tab.is_visible("Friday, Mar 12 · 7:00 PM · Ratskeller")
      and tab.is_visible("1 evening still to play")
  })
}

// On March 2, Ann has table 1 at 14:00 and table 2 at 19:00, and she's signed up for March 9.
// Returns the one at 19:00.
fn later_of_two_on_one_day() -> Night {
  league = League(members: "ann", no_account: "B C D E F G H", required: 8)
  league.post_notice(Notice { ..notice_for("2027-03-02"), time: o_clock(14) }, "B C ann").seat()
  late = league.seat("2027-03-02", "D E F G H ann")
  _ = league.post("2027-03-09", "ann")
  late
}

test "on a day with two evenings, the card gives the nearer, and a page that's left open follows"
    with scenarios, test_tabs {
  set_time_limit(3m)
  play(() => {
    late = later_of_two_on_one_day()
    tab = late.client("ann").open_tab("/")
    for moment in ["03-02T13:00", "03-02T16:20", "03-02T16:29"] {
      wait_until(moment)
      expect card(tab, "Your next evening") == "Your next evening / Table 1 / With B and C"
    }

    for moment in ["03-02T16:35", "03-02T16:40", "03-02T18:45", "03-02T19:30", "03-03T06:00"] {
      wait_until(moment)
      expect card(tab, "Your next evening") == "Your next evening / Table 2 / With G and H"
      expect tab.attribute(css(".next a"), "href") == "/evenings/{late.id}"
    }

    wait_until("03-03T07:30")
    expect tab.texts(css(".next a")) == ["Tuesday, Mar 9 · 7:00 PM · Ratskeller"]
  })
}

test "the card passes over a nearer evening that's canceled" with scenarios, test_tabs {
  play(() => {
    late = later_of_two_on_one_day()
    late.cancel()
    wait_until("03-02T18:45")
    expect card(late.client("ann").open_tab("/"), "Your next evening")
      == "Your next evening / Table 1 / With B and C"
  })
}

test "the evenings are in order, and only those still to come count as open"
    with scenarios, test_tabs {
  play(() => {
    league = League(members: "ann")
    for date in ["19", "01", "05"] { _ = league.post("2027-03-{date}") }
    wait_until("03-01T20:00")
    tab = league.client("ann").open_tab("/")
    expect tab.texts(css(".evenings a")) == ["Monday, Mar 1", "Friday, Mar 5", "Friday, Mar 19"]
    expect tab.texts(css(".evenings .status"))
      == ["Not seated yet", "Open for sign-ups", "Open for sign-ups"]
    expect tab.is_visible("You owe more evenings than are open for sign-ups so far, which is 2.")
  })
}
