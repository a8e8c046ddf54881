import test_tabs { BrowserTab, css, role }
import server/scenarios { TestClient, checkpoint }
import ./account { joined, signed_in }
import ./main { play }
import ./people { invited }

// Returns someone who has joined and been let in, and their id on the roster.
pub fn member(name: Str) -> (TestClient, Text) {
  (client, secretary) = (joined(name), signed_in("admin"))
  secretary.send(Server.players.let_in(client.send(Server.account.me()).id, name))
  (copy client, player_id_of(client) else panic("they've been let in"))
}

pub fn player_id_of(client: TestClient) -> Text? { client.send(Server.account.me()).player_id }

// The text of each cell in one column of the table that's on the screen. The first column is 1.
pub fn column(tab: BrowserTab, number: Int) -> List<Text> {
  tab.texts(css("tbody tr > :nth-child({number})"))
}

test "the secretary adds players, but not two of one name" with scenarios, test_tabs {
  play(() => {
    tab = signed_in("admin").open_tab("/players")
    for name in ["Uwe", "Gerda", " uwe"] {
      tab.click("Add a player")
      tab.type("Name", name)
      tab.click("Add player")
    }

    expect tab.is_visible("Another player has that name. Add something to tell them apart.")
    tab.click("Cancel")
    expect column(tab, 1) == ["Gerda", "Uwe"] and column(tab, 2) == ["No account", "No account"]
  })
}

test "the secretary renames, retires and unlinks a player" with scenarios, test_tabs {
  play(() => {
    _ = (member("ann"), member("bo"))
    tab = signed_in("admin").open_tab("/players")
    tab.click("Change bo")
    tab.click("Rename")
    tab.type("Name", "Ann")
    tab.click("Save")
    expect tab.is_visible("Another player has that name. Add something to tell them apart.")
    tab.type("Name", "Bodo")
    tab.click("Save")
    tab.click("Change Bodo")
    tab.click("Retire")
    tab.click("Retire them")
    expect column(tab, 3) == ["Playing", "Retired"] and tab.is_visible("1 player in the league")
    tab.click("Change ann")
    tab.click("Unlink account")
    tab.click("Unlink")
    expect column(tab, 2) == ["No account", "bo@example.com"] and tab.is_visible("Let ann in")
  })
}

test "a newcomer can take over the record of a player who had no account"
    with scenarios, test_tabs {
  play(() => {
    (secretary, uwe) = (signed_in("admin"), joined("uwe"))
    id = secretary.send(Server.players.add("Uwe Lorenz"))
    tab = secretary.open_tab("/")
    tab.click("1 newcomer is waiting to be let in.")
    tab.click("Let uwe in")
    tab.type(role(:field), "Uwe Lorenz")
    tab.click(role(:button, "Put on the roster"))
    expect player_id_of(uwe) == id and uwe.send(Server.account.me()).name == "Uwe Lorenz"
    expect not tab.is_visible("Waiting to be let in")
  })
}

test "a newcomer can't be given a member's record, or be let in twice" with scenarios {
  play(() => {
    (secretary, _, mal) = (signed_in("admin"), member("ann"), joined("mal"))
    account_id = mal.send(Server.account.me()).id
    expect secretary.send(Server.players.let_in(account_id, "Ann")) fails e
      and e.message.contains("Another player has that name")
    secretary.send(Server.players.let_in(account_id, "Mal"))
    expect secretary.send(Server.players.let_in(account_id, "Malte")) fails e
      and e.message == "They're already on the roster, as Mal."
  })
}

test "an invitation puts someone on the roster, and withdrawing it keeps their record"
    with scenarios {
  play(() => {
    secretary = signed_in("admin")
    for _ in 0..2 {
      secretary.send(Server.people.invite("Uwe", "uwe@example.com", :member))
    }

    expect secretary.send(Server.players.roster()).players.map(it => it.email)
      == ["uwe@example.com"]
    invitee = secretary.send(Server.people.list()).filter(person => person.is_invited)
    secretary.send(Server.people.withdraw(invitee[0].id))
    expect secretary.send(Server.players.roster()).players.map(it => it.email) == [""]
    secretary.send(Server.people.invite("Uwe", "uwe@example.org", :member))
    expect secretary.send(Server.players.roster()).players.map(it => it.email)
      == ["uwe@example.org"]
  })
}

test "inviting an address again under another name says whose record it has" with scenarios {
  play(() => {
    secretary = signed_in("admin")
    secretary.send(Server.people.invite("Uwe", "gerda@example.com", :member))
    expect secretary.send(Server.people.invite("Gerda", "gerda@example.com", :member)) fails e
      and e.message == "They're already on the roster, as Uwe."
  })
}

test "only a secretary reads or changes the roster" with scenarios {
  play(() => {
    ((ann, id), mal) = (member("ann"), joined("mal"))
    for user in [ann, copy mal] {
      expect user.send(Server.players.roster()) fails e and e.kind is :forbidden
      expect user.send(Server.players.add("Uwe")) fails e and e.kind is :forbidden
      expect user.send(Server.players.set_active(id, false)) fails e and e.kind is :forbidden
      letting_in = Server.players.let_in(mal.send(Server.account.me()).id, "Mal")
      expect user.send(letting_in) fails e and e.kind is :forbidden
    }
  })
}

test "the first admin puts themselves on the roster" with scenarios, test_tabs {
  play(() => {
    tab = signed_in("admin").open_tab("/players")
    tab.click("I play too")
    tab.type(role(:field), "Gerda")
    tab.click(role(:button, "Put on the roster"))
    expect column(tab, 1) == ["Gerda"] and not tab.is_visible("I play too")
  })
}
