import calls { Edit }
import test_tabs { css }
import server/scenarios
import ./helpers/dates { running, spring, wait_until }
import ./helpers/leagues { League }
import ./helpers/scenes { mid_season }
import ./helpers/screens { card, column }
import ./main { play }

test "the standings show what each player has played, booked and waited" with scenarios, test_tabs {
  play(() => {
    tab = mid_season().client("ann").open_tab("/season")
    expect column(tab, 1).join(", ") == "ann (you), B, C (retired), D, E, F, G, H, I"
    expect column(tab, 3).join(" ") == "2 1 1 2 2 3 3 3 3"
    expect column(tab, 4).join(" ") == "1 2 2 1 1 0 0 0 0"
    expect column(tab, 5).join(" ") == "1 0 0 0 1 1 1 1 1"
    expect column(tab, 6).join(" ") == "0 0 0 0 1 0 0 0 0"
    expect column(tab, 7).join(" ") == "– 1 1 1 1 0 0 0 1"
    expect tab.count(css("tbody .played")) == 7 and tab.count(css("tbody .booked")) == 6
    expect tab.texts(css(".evenings a")) == ["Wednesday, Mar 3", "Tuesday, Mar 2"]
    expect tab.texts(css(".evenings .status")) == ["Played", "You played at table 1"]
  })
}

test "each season starts afresh" with scenarios, test_tabs {
  play(() => {
    league = League(members: "ann", no_account: "B C", newcomers: "mal")
    (secretary, spring_id) = (league.secretary, league.season_id)
    shorter = Edit.of(spring(), running("Spring", "2027-03-01", "2027-03-02"))
    _ = secretary.send(Server.seasons.update(spring_id, shorter))
    _ = secretary.send(Server.seasons.add(running("Summer", "2027-03-03", "2027-09-01")))
    _ = league.seat("2027-03-02", "B C ann")
    summer_evening = league.seat("2027-03-05", "B C ann")
    wait_until("03-03T10:00")
    tab = league.client("ann").open_tab("/")
    expect card(tab, "Your season")
      .starts_with("Summer / 3 evenings still to play / 0 of 3 played · 1 booked")
    expect tab.is_visible("You owe more evenings than are open for sign-ups so far, which is 0.")
    tab.visit("/evenings/{summer_evening.id}")
    expect tab.is_visible("All fresh opponents") and tab.is_visible("You · Owed 3")
    expect league.client("mal").send(Server.standings.of_season(spring_id)) fails e
      and e.kind is :forbidden
  })
}

test "an evening stops counting for a no-show, until the mark is taken off"
    with scenarios, test_tabs {
  play(() => {
    night = League(members: "ann", no_account: "B C D E").seat("2027-03-01", "ann B C D E")
    expect night.mark("ann") fails e and e.message == "That evening hasn't begun."
    wait_until("03-03T10:00")
    expect night.mark("E") fails e and e.message == "They didn't have a seat."
    expect night.mark("B", by: "ann") fails e and e.kind is :forbidden

    desk = night.open_tab("secretary")
    desk.click("ann didn't come")
    expect desk.texts(css(".no-show b")) == ["ann"]
    tab = night.client("ann").open_tab("/season")
    expect column(tab, 3).join(" ") == "3 2 2 2 3" and tab.is_visible("You didn't come")
    desk.click("ann didn't come")
    tab.reload()
    expect column(tab, 3).join(" ") == "2 2 2 2 3"
    tab.click("Monday, Mar 1")
    expect not tab.is_visible("ann didn't come")
  })
}

test "a player isn't done until their last required evening has begun" with scenarios, test_tabs {
  play(() => {
    league = League(members: "ann", no_account: "B C")
    ann = league.client("ann")
    for date in ["01", "02", "04"] { _ = league.seat("2027-03-{date}", "B C ann") }
    wait_until("03-03T10:00")
    tab = ann.open_tab("/")
    expect tab.is_visible("1 evening still to play")
    tab.click("Season")
    expect column(tab, 3) == ["1", "1", "1"]
    tab.close()

    wait_until("03-05T10:00")
    later = ann.open_tab("/")
    expect later.is_visible("All required evenings played")
    later.click("Season")
    expect column(later, 3) == ["Done", "Done", "Done"]
  })
}
