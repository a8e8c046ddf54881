// Stores that earlier releases saved have to open as they are. Every scene sends the same
// idempotency keys, so each of these first waits for the saved ones to expire.
import server/scenarios
import ./helpers/dates { wait_until }
import ./helpers/leagues { League, Night, the_sheet }
import ./main { play_from }
import ./schedule
import ./sheets
import ./standings

// The release before scores saved these in a scene: `march_2_under_way`, and then a week's wait.
const before_scores_0: [u8] = embed "before_scores/state.0"
const before_scores_1: [u8] = embed "before_scores/state.1"

test "data from before there were scores opens as it was, and can be given its sheets"
    with scenarios {
  play_from([("data/state.0", before_scores_0), ("data/state.1", before_scores_1)], () => {
    wait_until("03-31T10:00")
    league = League.as_saved(members: "ed")
    night = Night { league, id: league.secretary.send(Server.sheets.outstanding())[0].evening_id }
    expect night.seating() == "ann bo cy di + ed"
    standings = league.client("ed").send(Server.standings.of_season(league.season_id))
    expect standings.map(it => it.standing.still_to_play) == [7, 7, 7, 7, 8]
    expect league.ranking("ed") == ""
    night.save_sheet("secretary", the_sheet)
    expect league.ranking("ed") == "1 ann 1022, 2 bo 538, 3 di 240, 4 cy 24"
  })
}

// The release before stand-ins saved these in a scene: `march_2`, and then Bo's withdrawal.
const before_stand_ins_0: [u8] = embed "before_stand_ins/state.0"
const before_stand_ins_1: [u8] = embed "before_stand_ins/state.1"

test "a seating that lapsed before there were stand-ins still needs confirming" with scenarios {
  play_from([("data/state.0", before_stand_ins_0), ("data/state.1", before_stand_ins_1)], () => {
    wait_until("03-02T16:00")
    league = League.as_saved()
    listed = league.secretary.send(Server.schedule.coming())[0]
    night = Night { league, id: listed.id }
    expect listed.seating_was_taken_back and night.seating() == "none"

    night.withdraw("cy")
    expect night.seating() == "none"
    night.seat()
    expect night.seating() == "ann di ed"
  })
}
