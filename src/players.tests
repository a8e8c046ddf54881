import test_tabs { css }
import server/scenarios
import ./account { joined, signed_in }
import ./main { play }

test "the secretary adds players, but not two of one name" with scenarios, test_tabs {
  play(() => {
    tab = signed_in("admin").open_tab("/players")
    for name in ["Uwe", "Gerda", " uwe"] {
      tab.type("Name", name)
      tab.click("Add player")
    }

    expect tab.is_visible("Another player has that name. Add something to tell them apart.")
    expect tab.texts(css(".list li")) == ["Gerda", "Uwe"]
  })
}

test "only a secretary reads or changes the roster" with scenarios {
  play(() => {
    ann = joined("ann")
    expect ann.send(Server.players.roster()) fails e and e.kind is :forbidden
    expect ann.send(Server.players.add("Uwe")) fails e and e.kind is :forbidden
  })
}
