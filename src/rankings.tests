import calls { Edit }
import test_tabs { css }
import server/scenarios { checkpoint }
import ./helpers/dates { running, spring, wait_until }
import ./helpers/leagues { League, the_sheet }
import ./helpers/mailbox { at_first_table, news }
import ./helpers/scenes { march_2_under_way, the_five }
import ./main { play }
import ./standings

// A result that's dropped is in parentheses.
fn results_of(league: League, name: Str) -> Text {
  rows = league.client(name).send(Server.rankings.results(league.season_id, league.id_of(name)))
  rows.map(it => if it.is_dropped { "({it.value})" } else { "{it.value}" }).join(" ")
}

fn still_to_play(league: League) -> List<Int> {
  rows = league.client("ed").send(Server.standings.of_season(league.season_id))
  rows.map(it => it.standing.still_to_play)
}

// Two evenings are required, and three have an accepted sheet. They weren't posted in order.
fn three_sheets() -> League {
  league = League(members: the_five, required: 2)
  third = league.seat("2027-03-16", "bo ann di", tables: 1)
  first = league.seat("2027-03-02", "cy bo ann", tables: 1)
  second = league.seat("2027-03-09", "ann bo cy", tables: 1)
  wait_until("03-18T10:00")
  first.save_sheet("secretary", "ann 300/4/0, bo 200/4/0, cy 100/2/0")
  second.save_sheet("secretary", "ann 100/2/0, bo 200/4/0, cy -240/0/2")
  third.save_sheet("secretary", "ann 180/4/0, bo 100/2/0, di 50/1/0")
  league
}

test "a sheet is ranked from when it's accepted until it's removed, and changes nothing that's owed"
    with scenarios {
  play(() => {
    night = march_2_under_way()
    league = night.league
    expect still_to_play(league) == [7, 7, 7, 7, 8]
    night.save_sheet("ann", the_sheet)
    for viewer in ["bo", "ed", "secretary"] { expect league.ranking(viewer) == "" }
    expect results_of(league, "ann") == "" and still_to_play(league) == [7, 7, 7, 7, 8]

    night.accept_sheet()
    expect league.ranking("ed") == "1 ann 1022, 2 bo 538, 3 di 240, 4 cy 24"
    expect league.client("di").send(Server.standings.mine())?.ranked?.place == 3
    expect league.client("ed").send(Server.standings.mine()) is some(mine) and mine.ranked is none
    expect still_to_play(league) == [7, 7, 7, 7, 8]

    night.remove_sheet()
    expect league.ranking("ed") == "" and still_to_play(league) == [7, 7, 7, 7, 8]
  })
}

test "a late sheet counts at once, and so does a correction, and a retired player keeps their place"
    with scenarios {
  play(() => {
    night = march_2_under_way()
    league = night.league
    wait_until("03-03T07:00")
    expect night.save_sheet("ann", the_sheet) fails e
      and e.message == "That evening is over, so give the sheet to the secretary."
    night.save_sheet("secretary", the_sheet)
    expect league.ranking("ed") == "1 ann 1022, 2 bo 538, 3 di 240, 4 cy 24"
    wait_until("03-10T07:00")
    night.save_sheet("secretary", the_sheet.replace("412", "421"))
    league.retire("ann")
    expect league.ranking("ed") == "1 ann 1031, 2 bo 538, 3 di 240, 4 cy 24"
  })
}

test "a total has as many of the best results as the season requires, and none of another season's"
    with scenarios {
  play(() => {
    league = three_sheets()
    expect league.ranking("ed") == "1 ann 880, 1 bo 880, 3 di 100, 4 cy -140"
    expect results_of(league, "ann") == "500 (280) 380"
      and results_of(league, "bo") == "400 480 (200)"
    expect results_of(league, "cy") == "200 -340"

    secretary = league.secretary
    _ = secretary.send(Server.seasons.update(league.season_id, Edit.of(spring(2), spring(3))))
    expect league.ranking("ed") == "1 ann 1160, 2 bo 1080, 3 di 100, 4 cy -140"
    expect results_of(league, "ann") == "500 280 380"
    summer_id = secretary.send(Server.seasons.add(running("Summer", "2027-07-01", "2027-09-01")))
    expect secretary.send(Server.rankings.of_season(summer_id)).is_empty()
  })
}

test "equal totals are listed by name, whatever its capitals" with scenarios {
  play(() => {
    league = three_sheets()
    renaming = Edit<players.UserName>.of("ann", "Zoe")
    _ = league.secretary.send(Server.players.rename(league.id_of("ann"), renaming))
    expect league.ranking("ed") == "1 bo 880, 1 Zoe 880, 3 di 100, 4 cy -140"
  })
}

test "the Season page opens with the ranking, and each row with its results"
    with scenarios, test_tabs {
  play(() => {
    league = three_sheets()
    league.retire("bo")
    expect league.client("ed").open_tab("/").is_visible("No place in the ranking yet")
    tab = league.client("cy").open_tab("/")
    tab.click("Place 4 · Total -140")
    expect tab.texts(css("h2")) == ["Ranking", "Progress", "Past evenings"]
    expect tab.texts(css(".ranking tbody tr > *")).join(" ")
      == "1 ann 880 3 1 bo (retired) 880 3 3 di 100 1 4 cy (you) -140 2"
    expect tab.count(css(".ranking tbody tr:has(.opens svg)")) == 4

    tab.click("Results of ann")
    expect tab.texts(css("dialog tbody tr > *"))
      == ["Mar 2, 2027", "500", "Mar 9, 2027", "Dropped 280", "Mar 16, 2027", "380"]
    for step in ["Close", "Results of bo"] { tab.click(step) }
    expect tab.texts(css("dialog tr:has(del) > *")) == ["Mar 16, 2027", "Dropped 200"]
  })
}

test "a past season keeps its ranking, and the next ranks nobody" with scenarios, test_tabs {
  play(() => {
    league = three_sheets()
    secretary = league.secretary
    shorter = Edit.of(spring(2), running("Spring", "2027-03-01", "2027-03-16"))
    _ = secretary.send(Server.seasons.update(league.season_id, shorter))
    _ = secretary.send(Server.seasons.add(running("Summer", "2027-03-17", "2027-09-01")))
    tab = league.client("ann").open_tab("/")
    tab.click("No place in the ranking yet")
    expect tab.is_visible("Nobody is ranked until a score sheet is accepted.")
    for step in ["All seasons", "Spring"] { tab.click(step) }
    expect tab.texts(css(".ranking td.sum")) == ["1,160", "1,080", "100", "-140"]
  })
}

test "players who retire on the night can still stand in, hand in a sheet and be ranked"
    with scenarios, test_tabs {
  play(() => {
    (night, since) = (march_2_under_way(), checkpoint())
    for name in ["ann", "ed"] { night.league.retire(name) }
    night.withdraw("di")
    expect night.seating() == "ann bo cy ed" and news("ed", since) == [at_first_table]

    night.save_sheet("ann", the_sheet.replace("di", "ed"))
    night.accept_sheet()
    tab = night.client("secretary").open_tab("/season")
    expect tab.texts(css(".ranking tbody tr > *")).join(" ")
      == "1 ann (retired) 1,022 1 2 bo 538 1 3 ed (retired) 240 1 4 cy 24 1"
  })
}
