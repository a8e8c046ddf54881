import calls { Edit }
import test_tabs { css }
import server/scenarios { wait }
import ./account { signed_in }
import ./main { play, play_from }
import ./proposals { confirmed }
import ./seasons
import ./sheets { Night, league_of_five, march_2, the_sheet }
import ./standings
import ./helpers/dates { running, spring }

fn spring_id(night: Night) -> Text {
  night.client("secretary").send(Server.seasons.choose(none)).all.last()?.id
    else panic("there is one")
}

fn ranked(night: Night, viewer: Str = "ed") -> Text {
  rows = night.client(viewer).send(Server.rankings.of_season(spring_id(night)))
  rows.map(it => "{it.place} {it.name} {it.total}").join(", ")
}

// A result that's dropped is in parentheses.
fn results_of(night: Night, name: Str) -> Text {
  rows = night.client(name).send(Server.rankings.results(spring_id(night), night.id_of(name)))
  rows.map(it => if it.is_dropped { "({it.value})" } else { "{it.value}" }).join(" ")
}

fn still_to_play(night: Night) -> List<Int> {
  rows = night.client("ed").send(Server.standings.of_season(spring_id(night)))
  rows.map(it => it.standing.still_to_play)
}

// Two evenings are required, and three have an accepted sheet. They weren't posted in order.
fn three_sheets() -> Night {
  league = league_of_five(required: 2)
  third = league.seat("2027-03-16", "bo ann di")
  first = league.seat("2027-03-02", "cy bo ann")
  second = league.seat("2027-03-09", "ann bo cy")
  wait(24h * 17)
  first.save("secretary", "ann 300/4/0, bo 200/4/0, cy 100/2/0")
  second.save("secretary", "ann 100/2/0, bo 200/4/0, cy -240/0/2")
  third.save("secretary", "ann 180/4/0, bo 100/2/0, di 50/1/0")
  third
}

test "a sheet is ranked from when it's accepted until it's removed, and changes nothing that's owed"
    with scenarios {
  play(() => {
    night = march_2()
    expect still_to_play(night) == [7, 7, 7, 7, 8]
    night.save("ann", the_sheet)
    for viewer in ["bo", "ed", "secretary"] { expect ranked(night, viewer) == "" }
    expect results_of(night, "ann") == "" and still_to_play(night) == [7, 7, 7, 7, 8]

    night.accept()
    expect ranked(night) == "1 ann 1022, 2 bo 538, 3 di 240, 4 cy 24"
    expect night.client("di").send(Server.standings.mine())?.ranked?.place == 3
    expect night.client("ed").send(Server.standings.mine()) is some(mine) and mine.ranked is none
    expect still_to_play(night) == [7, 7, 7, 7, 8]

    night.remove()
    expect ranked(night) == "" and still_to_play(night) == [7, 7, 7, 7, 8]
  })
}

test "a late sheet counts at once, and so does a correction, and a retired player keeps their place"
    with scenarios {
  play(() => {
    night = march_2()
    wait(11h)
    expect night.save("ann", the_sheet) fails e
      and e.message == "That evening is over, so give the sheet to the secretary."
    night.save("secretary", the_sheet)
    expect ranked(night) == "1 ann 1022, 2 bo 538, 3 di 240, 4 cy 24"
    wait(168h)
    night.save("secretary", the_sheet.replace("412", "421"))
    night.client("secretary").send(Server.players.set_active(night.id_of("ann"), false))
    expect ranked(night) == "1 ann 1031, 2 bo 538, 3 di 240, 4 cy 24"
  })
}

test "a total has as many of the best results as the season requires, and none of another season's"
    with scenarios {
  play(() => {
    night = three_sheets()
    expect ranked(night) == "1 ann 880, 1 bo 880, 3 di 100, 4 cy -140"
    expect results_of(night, "ann") == "500 (280) 380"
      and results_of(night, "bo") == "400 480 (200)"
    expect results_of(night, "cy") == "200 -340"

    secretary = night.client("secretary")
    _ = secretary.send(Server.seasons.update(spring_id(night), Edit.of(spring(2), spring(3))))
    expect ranked(night) == "1 ann 1160, 2 bo 1080, 3 di 100, 4 cy -140"
    expect results_of(night, "ann") == "500 280 380"
    summer_id = secretary.send(Server.seasons.add(running("Summer", "2027-07-01", "2027-09-01")))
    expect secretary.send(Server.rankings.of_season(summer_id)).is_empty()
  })
}

test "equal totals are listed by name, whatever its capitals" with scenarios {
  play(() => {
    night = three_sheets()
    renaming = Edit<players.UserName>.of("ann", "Zoe")
    _ = night.client("secretary").send(Server.players.rename(night.id_of("ann"), renaming))
    expect ranked(night) == "1 bo 880, 1 Zoe 880, 3 di 100, 4 cy -140"
  })
}

test "the Season page opens with the ranking, and each row with its results"
    with scenarios, test_tabs {
  play(() => {
    night = three_sheets()
    night.client("secretary").send(Server.players.set_active(night.id_of("bo"), false))
    expect night.client("ed").open_tab("/").is_visible("No place in the ranking yet")
    tab = night.client("cy").open_tab("/")
    tab.click("Place 4 · Total -140")
    expect tab.texts(css("h2")) == ["Ranking", "Progress", "Past evenings"]
    expect tab.texts(css(".ranking tbody tr > *")).join(" ")
      == "1 ann 880 3 1 bo (retired) 880 3 3 di 100 1 4 cy (you) -140 2"
    expect tab.count(css(".ranking tbody tr:has(.opens svg)")) == 4

    tab.click("Results of ann")
    expect tab.texts(css("dialog tbody tr > *"))
      == ["Mar 2, 2027", "500", "Mar 9, 2027", "Dropped 280", "Mar 16, 2027", "380"]
    for step in ["Close", "Results of bo"] { tab.click(step) }
    expect tab.texts(css("dialog tr:has(del) > *")) == ["Mar 16, 2027", "Dropped 200"]
  })
}

test "a past season keeps its ranking, and the next ranks nobody" with scenarios, test_tabs {
  play(() => {
    night = three_sheets()
    secretary = night.client("secretary")
    shorter = Edit.of(spring(2), running("Spring", "2027-03-01", "2027-03-16"))
    _ = secretary.send(Server.seasons.update(spring_id(night), shorter))
    _ = secretary.send(Server.seasons.add(running("Summer", "2027-03-17", "2027-09-01")))
    tab = night.client("ann").open_tab("/")
    tab.click("No place in the ranking yet")
    expect tab.is_visible("Nobody is ranked until a score sheet is accepted.")
    for step in ["All seasons", "Spring"] { tab.click(step) }
    expect tab.texts(css(".ranking td.sum")) == ["1,160", "1,080", "100", "-140"]
  })
}

// The last release before scores saved these in a scene: `march_2`, and then a week's wait.
const old_snapshot: [u8] = embed "before_scores/state.0"
const old_log: [u8] = embed "before_scores/state.1"

test "data from before there were scores opens as it was, and can be given its sheets"
    with scenarios {
  play_from([("data/state.0", old_snapshot), ("data/state.1", old_log)], () => {
    wait(24h * 30)
    secretary = signed_in("admin")
    roster = secretary.send(Server.players.roster()).players
    var night = Night {
      id: secretary.send(Server.sheets.outstanding())[0].evening_id,
      clients: Map(),
      player_ids: Map.of(roster, it => (Text(it.name), it.id)),
    }

    night.clients["secretary"] = secretary
    night.clients["ed"] = signed_in("ed")
    expect confirmed(secretary, night.id) == "ann bo cy di + ed"
    expect still_to_play(night) == [7, 7, 7, 7, 8] and ranked(night) == ""
    night.save("secretary", the_sheet)
    expect ranked(night) == "1 ann 1022, 2 bo 538, 3 di 240, 4 cy 24"
  })
}
