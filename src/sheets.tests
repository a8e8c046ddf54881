import calls { Edit }
import tasks
import test_tabs { BrowserTab, css }
import server/scenarios { becomes_true, checkpoint, kill, start, wait }
import ./evenings { Notice }
import ./helpers/dates { notice_for, running, spring, wait_until }
import ./helpers/leagues { League, Night, the_sheet }
import ./helpers/scenes { march_2_under_way, the_five }
import ./main { play }
import ./proposals

const the_results = "ann 1022, bo 538, cy 24, di 240"
const without_di = "ann 412/9/1, bo 188/7/3, cy -46/3/4"
const remove_first = "Remove the score sheets first."
const look_again = "This table's sheet or players have changed since you saw them, so look again."

// It's 20:00 on March 2, with Ann, Bo and Cy at table 1, and Di, Ed and Flo at table 2.
fn two_tables() -> Night {
  league = League(members: the_five, no_account: "flo", required: 8)
  night = league.seat("2027-03-02", "{the_five} flo")
  wait_until("03-02T20:00")
  night
}

test "a sheet that's refused saves nothing" with scenarios {
  play(() => {
    night = march_2_under_way()
    expect night.save_sheet("ed", the_sheet) fails e and e.kind is :forbidden
    for (sheet, message) in [
      ("{without_di}", "di has no line."),
      ("{the_sheet}, ed 0/0/0", "ed didn't play at this table."),
      ("{the_sheet}, ann 412/9/1", "ann has more than one line."),
      ("{without_di}, ann 412/9/1", "ann has more than one line."),
      ("{without_di}, di 48/0/0", "di: Points above zero need a game won."),
      ("{without_di}, di -48/1/0", "di: Points below zero need a game lost."),
      ("{without_di}, di 10000/1/0", "di: Points must be a whole number from -9,999 to 9,999."),
      ("{without_di}, di 48/100/0", "di: Games won must be a whole number from 0 to 99."),
    ] {
      for by in ["ann", "secretary"] {
        expect night.save_sheet(by, sheet) fails e and e.message == message
      }
    }

    (secretary, entries) = (night.client("secretary"), night.entries(the_sheet))
    for number in [Int.min_value(), 0, 2, Int.max_value()] {
      expect secretary.send(
        Server.sheets.save(night.id, number, night.sheet_seen(), entries)
      ) fails e and e.kind is :forbidden
    }

    march_9 = night.league.seat("2027-03-09", "ann bo cy di", tables: 1)
    expect secretary.send(Server.sheets.save(march_9.id, 1, night.sheet_seen(), entries)) fails e
      and e.message == "That evening hasn't begun."
    expect secretary.send(Server.sheets.of_evening(march_9.id)).is_empty()
    wait_until("03-09T20:00")
    expect night.sheet().status is :missing and march_9.sheet().status is :missing
  })
}

test "a member hands in only their own table's sheet, until it's accepted or the evening is over"
    with scenarios {
  play(() => {
    (night, second) = (two_tables(), "flo 0/0/0, ed -20/0/1, di 30/1/0")
    expect night.save_sheet("ann", second, number: 2) fails e and e.kind is :forbidden
    night.save_sheet("di", second, number: 2)
    expect night.results("ed", 2) == "di 120, ed -70, flo 40" and night.results("ann", 2) == ""

    night.save_sheet("secretary", without_di)
    expect night.results("ed") == "ann 1092, bo 588, cy 64"
    expect night.save_sheet("ann", without_di) fails e and e.kind is :forbidden

    wait_until("03-03T06:50")
    night.save_sheet("ed", second, number: 2)
    wait_until("03-03T07:00")
    expect night.save_sheet("ed", second, number: 2) fails e and e.kind is :forbidden
    night.save_sheet("secretary", second, number: 2)
    expect night.sheet(number: 2).status is :accepted
  })
}

test "only its table and the secretaries see a sheet's figures until it's accepted" with scenarios {
  play(() => {
    night = march_2_under_way()
    night.save_sheet("ann", the_sheet)
    expect night.results("bo") == the_results and night.results("secretary") == the_results
    expect night.results("ed") == "" and night.sheet("ed").status is :handed_in
    expect night.accept_sheet("ann") fails e and e.kind is :forbidden
    expect night.remove_sheet("ann") fails e and e.kind is :forbidden

    night.accept_sheet()
    kill()
    start([])
    expect night.results("ed") == the_results
    expect night.save_sheet("ann", the_sheet) fails e
      and e.message == "That sheet has been accepted, so speak to the secretary."
  })
}

test "sheets send no mail" with scenarios {
  play(() => {
    night = march_2_under_way()
    since = checkpoint()
    night.save_sheet("ann", the_sheet)
    night.accept_sheet()
    night.save_sheet("secretary", the_sheet)
    expect night.withdraw("bo") fails e and e.message == remove_first
    night.remove_sheet()
    wait(1h)
    for name in ["admin", "ann", "bo", "cy", "di", "ed"] {
      expect since.outgoing_calls("MAIL {name}@example.com").is_empty()
    }
  })
}

test "a sheet that has changed isn't saved over, accepted or removed unseen" with scenarios {
  play(() => {
    night = march_2_under_way()
    (secretary, no_sheet) = (night.client("secretary"), night.sheet_seen())
    expect night.accept_sheet() fails e and e.message == "That table has no sheet."
    night.save_sheet("ann", the_sheet)
    anns = night.sheet_seen()
    night.save_sheet("bo", the_sheet.replace("188/7/3", "188/7/2"))
    for seen in [no_sheet, anns] {
      for call in [
        Server.sheets.accept(night.id, 1, seen),
        Server.sheets.remove(night.id, 1, seen),
        Server.sheets.save(night.id, 1, seen, night.entries(the_sheet)),
      ] {
        expect secretary.send(call) fails e and e.message == look_again
      }
    }

    unaccepted = night.sheet_seen()
    night.accept_sheet()
    expect secretary.send(Server.sheets.remove(night.id, 1, unaccepted)) fails e
      and e.message == look_again
    expect night.results("ed") == "ann 992, bo 588, cy -6, di 210"
  })
}

test "of two members who replace a sheet as it's being accepted, only one of the three gets through"
    with scenarios {
  play(() => {
    night = march_2_under_way()
    night.save_sheet("ann", the_sheet)
    racing = [
      night.client("secretary").new_call(Server.sheets.accept(night.id, 1, night.sheet_seen())),
      night.client("bo").new_call(
        Server.sheets.save(
          night.id,
          1,
          night.sheet_seen(),
          night.entries(the_sheet.replace("412", "1")),
        )
      ),
      night.client("cy").new_call(
        Server.sheets.save(
          night.id,
          1,
          night.sheet_seen(),
          night.entries(the_sheet.replace("412", "2")),
        )
      ),
    ]
    simulate(only: [], () => {
      went_through = tasks.map_index(3, i => racing[i].send().status() == 200)
      expect went_through.count(it => it) == 1
      sheet = night.sheet()
      expect (sheet.status is :accepted) == went_through[0]
      expect [412, 1, 2].find(sheet.lines[0].points) == went_through.find(true)
    })
  })
}

test "a no-show has no line, and their mark stays while the table has a sheet" with scenarios {
  play(() => {
    night = march_2_under_way()
    night.mark("di")
    expect night.save_sheet("ann", the_sheet) fails e
      and e.message == "di didn't play at this table."
    expect night.save_sheet("di", without_di) fails e and e.kind is :forbidden
    night.save_sheet("ann", without_di)
    expect night.results("di") == "ann 1092, bo 588, cy 64"
    expect night.mark("cy") fails e and e.message == remove_first

    night.save_sheet("secretary", without_di)
    expect night.results() == "ann 1092, bo 588, cy 64"
    expect night.mark("di", false) fails e and e.message == remove_first
    night.mark("di")  // This changes nothing.

    night.remove_sheet()
    night.mark("cy")
    expect night.save_sheet("secretary", "ann 412/9/1, bo 188/7/3") fails e and e.kind is :forbidden
    expect night.sheet().status is :too_few_came
    expect night.client("secretary").send(Server.sheets.outstanding()).is_empty()
  })
}

test "a sheet fixes its evening's seating and its start, until it's removed" with scenarios {
  play(() => {
    night = march_2_under_way()
    night.save_sheet(each("ann", "secretary"), the_sheet)
    expect night.reopen() fails e and e.message == remove_first
    expect night.cancel() fails e and e.message == remove_first
    expect night.withdraw("bo") fails e and e.message == remove_first
    expect night.update(notice_for("2027-03-03", 1)) fails e and e.message == remove_first

    night.withdraw("ed")
    night.update(Notice { ..night.notice(), note: "Hi" })
    night.league.retire("bo")
    expect night.results() == the_results
    night.remove_sheet()
    night.reopen()
    expect night.client("secretary").send(Server.sheets.of_evening(night.id)).is_empty()
  })
}

test "one table's sheet fixes another's seats, but not its no-shows" with scenarios {
  play(() => {
    night = two_tables()
    night.save_sheet("ann", without_di)
    (secretary, seen) = (night.client("secretary"), night.sheet_seen())
    expect night.withdraw("ed") fails e and e.message == remove_first
    night.mark("ed")
    secretary.send(Server.sheets.accept(night.id, 1, seen))
  })
}

test "a sheet is refused if its table's players have changed since they were seen" with scenarios {
  play(() => {
    night = march_2_under_way()
    (secretary, seen) = (night.client("secretary"), night.sheet_seen())
    if each(true, false) { night.mark("di") } else { night.withdraw("di ed") }

    expect secretary.send(Server.sheets.save(night.id, 1, seen, night.entries(without_di))) fails e
      and e.message == look_again
    night.save_sheet("secretary", without_di)
  })
}

test "a sheet and a change to its table that come at once don't both go through" with scenarios {
  play(() => {
    night = march_2_under_way()
    secretary = night.client("secretary")
    change = if each(true, false) {
      Server.evenings.set_no_show(night.id, night.id_of("di"), true)
    } else {
      Server.proposals.reopen(night.id, night.tables_seen())
    }

    saving = Server.sheets.save(night.id, 1, night.sheet_seen(), night.entries(the_sheet))
    racing = [night.client("ann").new_call(saving), secretary.new_call(change)]
    simulate(only: [], () => {
      statuses = tasks.map_index(2, i => racing[i].send().status()).sorted()
      expect statuses[0] == 200 and 400 <= statuses[1] < 500
    })
  })
}

test "the secretary's home page lists an evening until each of its tables has an accepted sheet"
    with scenarios, test_tabs {
  play(() => {
    night = two_tables()
    for date in ["09", "04", "03"] {
      _ = night.league.seat("2027-03-{date}", "ann bo cy", tables: 1)
    }

    night.save_sheet("ann", without_di)
    wait_until("03-04T20:00")
    desk = night.client("secretary").open_tab("/")
    expect desk.texts(css(".outstanding a"))
      == ["Tuesday, Mar 2", "Wednesday, Mar 3", "Thursday, Mar 4"]
    expect desk.texts(css(".outstanding li:first-child .badge")) == ["1 to accept", "1 missing"]
    expect not night.client("ann").open_tab("/").is_visible("Score sheets to do")

    night.save_sheet("secretary", "di 0/0/0, ed 0/0/0, flo 0/0/0", number: 2)
    desk.reload()
    expect desk.texts(css(".outstanding li:first-child .badge")) == ["1 to accept"]
    night.accept_sheet()
    desk.reload()
    expect desk.texts(css(".outstanding a")) == ["Wednesday, Mar 3", "Thursday, Mar 4"]
  })
}

test "only the current season's evenings are listed as lacking a sheet" with scenarios {
  play(() => {
    league = march_2_under_way().league
    secretary = league.secretary
    shorter = Edit.of(spring(8), running("Spring", "2027-03-01", "2027-03-02"))
    _ = secretary.send(Server.seasons.update(league.season_id, shorter))
    wait_until("03-03T20:00")
    expect secretary.send(Server.sheets.outstanding()).size == 1
    _ = secretary.send(Server.seasons.add(running("Summer", "2027-03-03", "2027-09-01")))
    expect secretary.send(Server.sheets.outstanding()).is_empty()
  })
}

fn shown(tab: BrowserTab) -> Text {
  tab.texts(css(".score-sheets tbody tr > *")).chunks(5).map(cells => cells.join(" ")).join(" | ")
}

const the_sheet_shown = "ann 412 9 1 1,022 | bo 188 7 3 538 | cy -46 3 4 24 | di 0 0 0 240"

test "the evening's page shows a sheet to everyone once it's accepted, and until it's removed"
    with scenarios, test_tabs {
  play(() => {
    night = march_2_under_way()
    night.save_sheet("ann", the_sheet)
    (desk, bo, ed) = (night.open_tab("secretary"), night.open_tab("bo"), night.open_tab("ed"))
    expect shown(desk) == the_sheet_shown and shown(bo) == the_sheet_shown
    expect shown(ed) == "" and ed.is_visible("Not accepted yet")
    expect not bo.is_visible("Accept sheet for table 1")

    desk.click("Accept sheet for table 1")
    expect becomes_true(15s, () => shown(ed) == the_sheet_shown)
    for step in ["Manage", "Reopen sign-ups", "Reopen"] { desk.click(step) }
    expect desk.screen().contains(remove_first)

    for step in ["Remove sheet for table 1", "Remove it"] { desk.click(step) }
    expect becomes_true(15s, () => shown(ed) == "" and ed.is_visible("No sheet yet"))
  })
}

test "Accept is stopped once if the sheet was replaced while it was open"
    with scenarios, test_tabs {
  play(() => {
    night = march_2_under_way()
    night.save_sheet("ann", the_sheet)
    desk = night.open_tab("secretary")
    night.save_sheet("bo", the_sheet.replace("188/7/3", "188/7/2"))
    wait(each(0s, 15s))  // The screen may have heard of it, or not.
    desk.click("Accept sheet for table 1")
    expect night.sheet().status is :handed_in
    expect shown(desk) == "ann 412 9 1 992 | bo 188 7 2 588 | cy -46 3 4 -6 | di 0 0 0 210"
    wait(2s)
    desk.click("Accept sheet for table 1")
    expect night.sheet().status is :accepted
  })
}

fn type_sheet(tab: BrowserTab, sheet: Str) {
  for line in sheet.split(',') {
    (name, some(figures)) = line.trim().cut(' ') else panic("a line has figures")
    for i, figure in figures.split('/').list() {
      tab.type("{["Points", "Won", "Lost"][i]}, {name}", figure)
    }
  }
}

test "the form names whose line is wrong, keeps what was typed, and shows the results before saving"
    with scenarios, test_tabs {
  play(() => {
    night = march_2_under_way()
    expect not night.open_tab("ed").is_visible("Enter sheet for table 1")
    tab = night.open_tab("ann")
    tab.click("Enter sheet for table 1")
    type_sheet(tab, "ann 412/9/1, bo 188/7/3, cy 46/3/4, di 48/0/")
    tab.click("Minus points for cy")
    tab.click("Hand in")
    expect tab.is_visible("di: Games lost must be a whole number from 0 to 99.")
    tab.type("Lost, di", "0")
    tab.click("Hand in")
    expect tab.is_visible("di: Points above zero need a game won.")
    expect tab.value("Points, di") == "48" and tab.value("Points, cy") == "-46"

    tab.type("Points, di", "0")
    expect tab.texts(css("output")) == ["Result 1,022", "Result 538", "Result 24", "Result 240"]
    expect night.sheet().status is :missing
    tab.set_network(each(:ok, :lost_reply(1)))
    tab.click("Hand in")
    expect becomes_true(15s, () => not tab.is_visible("Hand in") and shown(tab) == the_sheet_shown)

    tab.click("Correct sheet for table 1")
    tab.type("Lost, bo", "2")
    tab.click("Hand in")
    expect night.results() == "ann 992, bo 588, cy -6, di 210"
    night.accept_sheet()
    expect becomes_true(15s, () => not tab.is_visible("Correct sheet for table 1"))
  })
}

test "a form that another sheet has overtaken shows that sheet before it replaces it"
    with scenarios, test_tabs {
  play(() => {
    night = march_2_under_way()
    desk = night.open_tab("secretary")
    desk.click("Enter sheet for table 1")
    type_sheet(desk, the_sheet)
    night.save_sheet("bo", the_sheet.replace("188/7/3", "188/7/2"))
    wait(each(0s, 15s))  // The screen may have heard of it, or not.
    desk.click("Save and accept")
    expect night.sheet().status is :handed_in
    expect desk.texts(css("dialog td.sum")) == ["992", "588", "-6", "210"]
    wait(2s)
    desk.click("Save and accept")
    expect night.results("ed") == the_results
  })
}

test "a form keeps the others' figures when someone is marked as a no-show"
    with scenarios, test_tabs {
  play(() => {
    night = march_2_under_way()
    tab = night.open_tab("cy")
    tab.click("Enter sheet for table 1")
    type_sheet(tab, the_sheet)
    night.mark("ann")
    wait(each(0s, 15s))
    tab.click("Hand in")
    expect night.sheet().status is :missing and not tab.is_visible("Points, ann")
    wait(2s)
    tab.click("Hand in")
    expect night.results() == "bo 548, cy 24, di 280"
  })
}
