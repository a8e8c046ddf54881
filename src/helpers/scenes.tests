// The beginnings that several files' scenes share.
import ./dates { wait_until }
import ./leagues { League, Night }

pub const the_five = "ann bo cy di ed"

// Eight evenings are required. March 2 is confirmed with Ann, Bo, Cy and Di at its one table and
// Ed waiting, and hasn't begun. All five have accounts.
pub fn march_2() -> Night {
  League(members: the_five, required: 8).seat("2027-03-02", the_five, tables: 1)
}

// The same, an hour after it began.
pub fn march_2_under_way() -> Night {
  night = march_2()
  wait_until("03-02T20:00")
  night
}

// Three evenings are required, and it's now March 4. Only Ann has an account.
// - March 2 had B, C, D and Ann, and E waited.
// - March 3 had B, C and E.
// - March 5 will have F, G and H at table 1, and I, E and Ann at table 2.
// - C and J have retired, and J never played.
// - March 6 has been canceled, and March 12 is open. Ann has signed up for both.
pub fn mid_season() -> League {
  league = League(members: "ann", no_account: "B C D E F G H I J")
  _ = league.seat("2027-03-02", "B C D ann E")
  _ = league.seat("2027-03-03", "B C E")
  league.seat("2027-03-06", "ann F G").cancel()
  _ = league.seat("2027-03-05", "ann E F G H I")
  _ = league.post("2027-03-12", "ann")
  wait_until("03-04T10:00")
  for name in ["C", "J"] { league.retire(name) }
  league
}

// The account hans has been let in as HansM by mistake, and March 2 is confirmed for these players.
// Ann has an account too, and the rest have none.
pub fn mix_up(names: Str, tables: Int = 2) -> Night {
  no_account = "HansM HansB HansW HansA A B C D E"
  league = League(members: "ann", no_account: no_account, newcomers: "hans", required: 8)
  league.let_in("hans", "HansM")
  league.seat("2027-03-02", names, tables)
}
