// How the page draws a confirmed seating.
import test_tabs { css }
import server/scenarios
import ./helpers/leagues { League }
import ./helpers/screens { at_table }
import ./main { play }

test "each member is told their own table, or their place on the waiting list"
    with scenarios, test_tabs {
  play(() => {
    league = League(members: "ann bo", no_account: "A B C D E F G H")
    tab = league.seat("2027-03-05", "A B C D E F G ann H bo").open_tab("ann")
    expect at_table(tab, 1) == "A B C D" and at_table(tab, 2) == "E F G ann"
    expect tab.texts(css(".repeats")) == ["All fresh opponents", "All fresh opponents"]
    expect tab.is_visible("You're at table 2")
    home = league.client("bo").open_tab("/")
    expect home.is_visible("You're no. 2 on the waiting list")
      and home.is_visible("No. 2 on the waiting list")
  })
}

test "a pair's earlier evenings are counted, and later ones aren't" with scenarios, test_tabs {
  play(() => {
    league = League(no_account: "A B C")
    nights = ["05", "12", "19"].map(day => league.seat("2027-03-{day}", "A B C"))
    expect nights.map(night => night.open_tab("secretary").texts(css(".repeats")).join("")).list()
      == [
        "All fresh opponents",
        "Met before: A & B, A & C, B & C",
        "Met before: A & B (2×), A & C (2×), B & C (2×)",
      ]
  })
}
