// Stores that earlier releases saved have to open as they are.
import server/scenarios
import ./account { signed_in }
import ./helpers/dates { wait_until }
import ./helpers/leagues { League, Night, each_name, the_sheet }
import ./main { play_from }
import ./players
import ./schedule
import ./seasons
import ./sheets
import ./standings

// Waits until this time, which has to be late enough for the store's idempotency keys to have
// expired, since every scene sends the same ones. These members are then signed in.
fn saved_league(day_and_time: Str, members: Str = "") -> League {
  wait_until(day_and_time)
  secretary = signed_in("admin")
  roster = secretary.send(Server.players.roster()).players
  League {
    secretary,
    season_id: secretary.send(Server.seasons.choose(none)).all[0].id,
    clients: Map.of(each_name(members), name => (name, signed_in(name))),
    player_ids: Map.of(roster, it => (Text(it.name), it.id)),
  }
}

// The release before scores saved these in a scene: `march_2_under_way`, and then a week's wait.
const before_scores_0: [u8] = embed "before_scores/state.0"
const before_scores_1: [u8] = embed "before_scores/state.1"

test "data from before there were scores opens as it was, and can be given its sheets"
    with scenarios {
  play_from([("data/state.0", before_scores_0), ("data/state.1", before_scores_1)], () => {
    league = saved_league("03-31T10:00", members: "ed")
    night = Night { league, id: league.secretary.send(Server.sheets.outstanding())[0].evening_id }
    expect night.seating() == "ann bo cy di + ed"
    standings = league.client("ed").send(Server.standings.of_season(league.season_id))
    expect standings.map(it => it.standing.still_to_play) == [7, 7, 7, 7, 8]
    expect league.ranking("ed") == ""
    night.save_sheet("secretary", the_sheet)
    expect league.ranking("ed") == "1 ann 1022, 2 bo 538, 3 di 240, 4 cy 24"
  })
}

// The release before stand-ins saved these in a scene: `march_2`, and then Bo's withdrawal.
const before_stand_ins_0: [u8] = embed "before_stand_ins/state.0"
const before_stand_ins_1: [u8] = embed "before_stand_ins/state.1"

test "a seating that lapsed before there were stand-ins still needs confirming" with scenarios {
  play_from([("data/state.0", before_stand_ins_0), ("data/state.1", before_stand_ins_1)], () => {
    league = saved_league("03-02T16:00")
    listed = league.secretary.send(Server.schedule.coming())[0]
    night = Night { league, id: listed.id }
    expect listed.has_lapsed and night.seating() == "none"

    night.withdraw("cy")
    expect night.seating() == "none"
    night.seat()
    expect night.seating() == "ann di ed"
  })
}
