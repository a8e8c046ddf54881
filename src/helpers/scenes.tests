// The beginnings that several files' scenes share.
import ./dates { wait_until }
import ./leagues { League, Night }

pub const the_five = "ann bo cy di ed"

// Eight evenings are required. March 2 is confirmed with Ann, Bo, Cy and Di at its one table and
// Ed waiting, and hasn't begun. All five have accounts.
pub fn march_2() -> Night {
  League(members: the_five, required: 8).seat("2027-03-02", the_five, tables: 1)
}

// The same, an hour after it began.
pub fn march_2_under_way() -> Night {
  night = march_2()
  wait_until("03-02T20:00")
  night
}
