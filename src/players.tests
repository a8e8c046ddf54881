import test_tabs { css, role }
import server/scenarios { TestClient, wait }
import ./account { joined, signed_in }
import ./helpers/leagues { League, account_seen, member, player_id_of, the_sheet }
import ./helpers/mailbox { all_news, at_first_table, mail_gone, news }
import ./helpers/scenes { march_2, march_2_under_way, the_five }
import ./helpers/screens { column }
import ./main { play }
import ./people { invited }
import ./schedule
import ./state { sample }

test "the secretary adds players, but not two of one name" with scenarios, test_tabs {
  play(() => {
    tab = signed_in("admin").open_tab("/players")
    for name in ["Uwe", "Gerda", " uwe"] {
      tab.click("Add a player")
      tab.type("Name", name)
      tab.click("Add player")
    }

    expect tab.is_visible("Another player has that name. Add something to tell them apart.")
    tab.click("Cancel")
    expect column(tab, 1) == ["Gerda", "Uwe"] and column(tab, 2) == ["No account", "No account"]
  })
}

test "the secretary renames, retires and unlinks a player" with scenarios, test_tabs {
  play(() => {
    _ = (member("ann"), member("bo"))
    tab = signed_in("admin").open_tab("/players")
    tab.click("Change bo")
    tab.click("Rename")
    tab.type("Name", "Ann")
    tab.click("Save")
    expect tab.is_visible("Another player has that name. Add something to tell them apart.")
    tab.type("Name", "Bodo")
    tab.click("Save")
    tab.click("Change Bodo")
    tab.click("Retire")
    expect tab.screen().contains("Where they have a seat, the first on the waiting list takes it.")
    tab.click("Retire them")
    expect column(tab, 3) == ["Playing", "Retired"] and tab.is_visible("1 player in the league")
    tab.click("Change ann")
    tab.click("Unlink account")
    tab.click("Unlink")
    expect column(tab, 2) == ["No account", "bo@example.com"] and tab.is_visible("Let ann in")
  })
}

test "the question before unlinking says that a secretary stays one, and that a member waits"
    with scenarios, test_tabs {
  play(() => {
    ((bo, _), _) = (invited("bo", :secretary), member("cy"))
    tab = signed_in("admin").open_tab("/players")
    for step in ["Change bo", "Unlink account"] { tab.click(step) }
    expect not tab.screen().contains("waits to be let in")
    expect tab.is_visible(
      "bo keeps their record. bo@example.com stays a secretary, and keeps that role and their access. Roles are changed under Accounts."
    )

    tab.click("Unlink")
    expect player_id_of(bo) is none and bo.send(Server.account.me()).is_secretary
    for step in ["Change cy", "Unlink account"] { tab.click(step) }
    expect tab.is_visible("cy keeps their record, and cy@example.com waits to be let in again.")
    tab.click("Unlink")
    expect tab.texts(css(".newcomers small")) == ["cy@example.com"]
  })
}

test "what the question before unlinking promises comes true, even if the role changes meanwhile"
    with scenarios, test_tabs {
  set_time_limit(5m)
  play(() => {
    (at_first, by_the_answer) = (each(Role.all), each(Role.all))
    ((bo, account_id), admin) = (invited("bo", at_first), signed_in("admin"))
    tab = admin.open_tab("/players")
    for step in ["Change bo", "Unlink account"] { tab.click(step) }
    var question = tab.screen()
    admin.send(Server.people.set_role(account_id, by_the_answer))
    tab.click("Unlink")
    if by_the_answer != at_first and player_id_of(bo) is not none {
      wait(15s)
      for step in ["Change bo", "Unlink account"] { tab.click(step) }
      question = tab.screen()
      tab.click("Unlink")
    }

    me = bo.send(Server.account.me())
    has_access = bo.post_call(Server.schedule.coming()).status() == 200
    expect me.player_id is none
    expect question.contains("waits to be let in again") == tab.is_visible("Let bo in")
    expect question.contains("keeps that role and their access") == has_access
    expect question.contains("stays a secretary") == (me.is_secretary and not me.is_admin)
    expect question.contains("stays an admin") == me.is_admin
  })
}

test "Unlink doesn't cut off an account that was let in while it was asking"
    with scenarios, test_tabs {
  play(() => {
    (secretary, (_, id), ann) = (signed_in("admin"), member("mal"), joined("ann"))
    tab = secretary.open_tab("/players")
    for step in ["Change mal", "Unlink account"] { tab.click(step) }
    secretary.send(Server.players.unlink(id, account_seen("mal")))
    secretary.send(Server.players.let_in(ann.send(Server.account.me()).id, "mal"))
    wait(each(0s, 15s))  // The screen may have heard of it, or not.
    tab.click("Unlink")
    expect player_id_of(ann) == id
  })
}

test "a newcomer can take over the record of a player who had no account"
    with scenarios, test_tabs {
  play(() => {
    (secretary, uwe) = (signed_in("admin"), joined("uwe"))
    id = secretary.send(Server.players.add("Uwe Lorenz"))
    tab = secretary.open_tab("/")
    tab.click("1 newcomer is waiting to be let in.")
    tab.click("Let uwe in")
    tab.type(role(:field), "Uwe Lorenz")
    tab.click(role(:button, "Put on the roster"))
    expect player_id_of(uwe) == id and uwe.send(Server.account.me()).name == "Uwe Lorenz"
    expect not tab.is_visible("Waiting to be let in")
  })
}

test "a stray space in a newcomer's name doesn't cost them their record" with scenarios {
  play(() => {
    (secretary, uwe) = (signed_in("admin"), joined("uwe"))
    id = secretary.send(Server.players.add("Uwe Lorenz"))
    secretary.send(Server.players.let_in(uwe.send(Server.account.me()).id, "Uwe  Lorenz"))
    expect player_id_of(uwe) == id
  })
}

test "a newcomer can't be given a member's record, or be let in twice" with scenarios {
  play(() => {
    (secretary, _, mal) = (signed_in("admin"), member("ann"), joined("mal"))
    account_id = mal.send(Server.account.me()).id
    expect secretary.send(Server.players.let_in(account_id, "Ann")) fails e
      and e.message.contains("Another player has that name")
    secretary.send(Server.players.let_in(account_id, "Mal"))
    expect secretary.send(Server.players.let_in(account_id, "Malte")) fails e
      and e.message == "They're already on the roster, as Mal."
  })
}

test "an invitation puts someone on the roster, and withdrawing it keeps their record"
    with scenarios {
  play(() => {
    secretary = signed_in("admin")
    for _ in 0..2 {
      secretary.send(Server.people.invite("Uwe", "uwe@example.com", :member))
    }

    expect secretary.send(Server.players.roster()).players.map(it => it.email)
      == ["uwe@example.com"]
    invitee = secretary.send(Server.people.list()).filter(person => person.is_invited)
    secretary.send(Server.people.withdraw(invitee[0].id))
    expect secretary.send(Server.players.roster()).players.map(it => it.email) == [""]
    secretary.send(Server.people.invite("Uwe", "uwe@example.org", :member))
    expect secretary.send(Server.players.roster()).players.map(it => it.email)
      == ["uwe@example.org"]
  })
}

test "inviting an address again under another name says whose record it has" with scenarios {
  play(() => {
    secretary = signed_in("admin")
    secretary.send(Server.people.invite("Uwe", "gerda@example.com", :member))
    expect secretary.send(Server.people.invite("Gerda", "gerda@example.com", :member)) fails e
      and e.message == "They're already on the roster, as Uwe."
  })
}

test "only a secretary reads or changes the roster" with scenarios {
  play(() => {
    ((ann, id), mal) = (member("ann"), joined("mal"))
    for user in [ann, copy mal] {
      expect user.send(Server.players.roster()) fails e and e.kind is :forbidden
      expect user.send(Server.players.add("Uwe")) fails e and e.kind is :forbidden
      expect user.send(Server.players.set_active(id, false)) fails e and e.kind is :forbidden
      letting_in = Server.players.let_in(mal.send(Server.account.me()).id, "Mal")
      expect user.send(letting_in) fails e and e.kind is :forbidden
    }
  })
}

test "the first admin puts themselves on the roster" with scenarios, test_tabs {
  play(() => {
    tab = signed_in("admin").open_tab("/players")
    tab.click("I play too")
    tab.type(role(:field), "Gerda")
    tab.click(role(:button, "Put on the roster"))
    expect column(tab, 1) == ["Gerda"] and not tab.is_visible("I play too")
  })
}

test "a player who is brought back can sign up again, and gets no old place back"
    with scenarios, test_tabs {
  play(() => {
    night = march_2()
    march_9 = night.league.post("2027-03-09", "bo")
    desk = night.client("secretary").open_tab("/players")
    for step in ["Change bo", "Retire", "Retire them"] { desk.click(step) }
    (home, signing_up) = (night.client("bo").open_tab("/"), "Sign up for Tuesday, Mar 9")
    expect home.is_visible("Tuesday, Mar 9") and not home.is_visible(signing_up)

    since = mail_gone()
    for step in ["Change bo", "Bring back"] { desk.click(step) }
    expect column(desk, 3) == List.filled(5, Text("Playing"))
    expect all_news("admin {the_five}", since).is_empty() and march_9.signed_up() == ""
    home.click(signing_up)
    expect march_9.signed_up() == "bo" and night.seating() == "ann ed cy di"
  })
}

test "a newcomer isn't offered to be let in while their account is disabled"
    with scenarios, test_tabs {
  play(() => {
    desk = League(newcomers: "mal", required: 8).secretary.open_tab("/")
    reminder = "1 newcomer is waiting to be let in."
    expect desk.is_visible(reminder)
    for step in ["Accounts", "Disable mal@example.com", "Evenings"] { desk.click(step) }
    expect desk.is_visible("No evenings are coming up.") and not desk.is_visible(reminder)
    desk.click("Players")
    expect desk.is_visible("Add a player") and not desk.is_visible("Let mal in")

    for step in ["Accounts", "Enable mal@example.com", "Players"] { desk.click(step) }
    expect desk.is_visible("Let mal in")
    expect signed_in("mal").open_tab("/").is_visible("You're almost in")
  })
}

test "a record keeps its spelling and its results when another account takes it over"
    with scenarios, test_tabs {
  play(() => {
    night = march_2_under_way()
    night.save_sheet("secretary", the_sheet)
    night.league.unlink("ann", "ann")
    expect night.client("ann").open_tab("/").is_visible("You're almost in")
    expect night.league.ranking("ed").starts_with("1 ann 1022,")

    (anna, since) = (joined("anna"), mail_gone())
    night.client("secretary").send(Server.players.let_in(anna.send(Server.account.me()).id, "ANN"))
    expect news("anna", since) == [at_first_table]
    expect anna.send(Server.account.me()).name == "ann"
    home = anna.open_tab("/")
    expect home.is_visible("7 evenings still to play") and home.is_visible("Place 1 · Total 1,022")
  })
}

const names: List<Text> = ["Uwe Lorenz", "Gerda Voß", "Otto Jürgens"]

// A reader would take each spelling of a name for the same one.
type Spelling =
  | usual
  | capitals
  | padded
  | two_spaces
  | no_break
  | tab
  | zero_width
  | soft_hyphen
  | decomposed

type Person = Int where 0 <= it <= 2
data Name { person: Person, spelling: Spelling }

fn Name.typed(self) -> Text {
  name = names[@person]
  match @spelling {
    :usual => name
    :capitals => unicode.upper(name)
    :padded => " {name} "
    :two_spaces => name.replace(" ", "  ")
    :no_break => name.replace(" ", "\u{a0}")
    :tab => name.replace(" ", "\t")
    :zero_width => "\u{200e}{name} \u{200b}"
    :soft_hyphen => name.replace("r", "r\u{ad}")
    :decomposed => unicode.nfd(name)
  }
}

type Row = Int where 0 <= it <= 2
type Address = Int where 0 <= it <= 1

// Every way in which a player gets a name, or an account gets a record.
type Naming = add(Name) | rename(Row, Name) | let_in(Name) | invite(Address, Name)

// A plain model of one line of the roster. `email` is "" for a player who has no account.
data Line { name: Name, email: Text = "" }

// Returns whether the step is allowed.
fn model_naming(edit lines: List<Line>, step: Naming) -> Bool {
  match step {
    :add(name) => {
      if lines.any(it => it.name.person == name.person) { return false }
      lines.push(Line { name })
      true
    }
    :rename(row, name) => {
      if lines.find_where(it => it.name.person == name.person) is some(other) and other != row {
        return false
      }

      lines[row].name = name
      true
    }
    :let_in(name) => lines.all(it => it.email != "new@example.com")
      and model_linking(edit lines, "new@example.com", name)
    :invite(address, name) => model_linking(edit lines, "{address}@example.com", name)
  }
}

// An account gets the record that has the name, unless either belongs to another.
fn model_linking(edit lines: List<Line>, email: Text, name: Name) -> Bool {
  if lines.first_where(it => it.email == email) is some(own) {
    return own.name.person == name.person
  }

  if lines.any(it => it.name.person == name.person and not it.email.is_empty()) { return false }
  row = lines.find_where(it => it.name.person == name.person) else {
    lines.push(Line { name, email })
    return true
  }

  lines[row].email = email
  true
}

// The roster, with the oldest record first.
fn records(secretary: TestClient) -> List<RosterEntry> {
  secretary.send(Server.players.roster()).players.sorted_by(it => it.id[..])
}

fn send_naming(secretary: TestClient, newcomer_id: Str, step: Naming) {
  match step {
    :add(name) => _ = secretary.send(Server.players.add(name.typed()))
    :rename(row, name) => {
      entry = copy records(secretary)[row]
      _ = secretary.send(Server.players.rename(entry.id, Edit.of(entry.name, name.typed())))
    }
    :let_in(name) => secretary.send(Server.players.let_in(newcomer_id, name.typed()))
    :invite(address, name) =>
      secretary.send(Server.people.invite(name.typed(), "{address}@example.com", :member))
  }
}

test "each name has one record, and an account gets the one that's named" (steps: [Naming; 12])
    with scenarios {
  set_time_limit(3m)
  play(() => {
    (secretary, newcomer_id) = (signed_in("admin"), joined("new").send(Server.account.me()).id)
    var lines = List<Line>()
    for step in steps {
      if step is :rename(row, _) and row >= lines.size { continue }
      if model_naming(edit lines, step) {
        send_naming(secretary, newcomer_id, step)
      } else {
        expect send_naming(secretary, newcomer_id, step) fails e and e.kind is :invalid
      }

      expect records(secretary).map(it => "{it.name} {it.email}")
        == lines.map(it => "{it.name.typed()} {it.email}")
    }
  })
}

test "of two saved names that read the same, each finds its own record" {
  var league = sample()
  for name in ["Uwe Lorenz", "Uwe  Lorenz"] { league.players.insert(name, Player { name }) }
  name = each("Uwe Lorenz", "Uwe  Lorenz")
  expect find_by_name(league, name)?.0 == name
}
