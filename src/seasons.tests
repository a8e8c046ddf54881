import test_tabs { css }
import server/scenarios { TestClient, wait }
import ./account { joined, signed_in }
import ./main { play }
import ./helpers/dates { running, spring }
import ./helpers/leagues { member }

fn current_name(client: TestClient) -> Text {
  client.send(Server.seasons.choose(none)).chosen?.details.name else "none"
}

test "the secretary starts a season, corrects it and deletes it" with scenarios, test_tabs {
  play(() => {
    tab = signed_in("admin").open_tab("/season")
    tab.click("New season")
    tab.type("Name", "Spring")
    tab.type("First day", "2027-03-01")
    tab.type("Last day", "2027-02-01")
    tab.type("Evenings required", "6")
    tab.click("Start season")
    expect tab.is_visible("A season can't end before it begins.")
    tab.type("Last day", "2027-06-30")
    tab.click("Start season")
    expect tab.is_visible("Mar 1, 2027 to Jun 30, 2027 · 6 evenings required")

    tab.click("Edit season")
    tab.type("Evenings required", "1")
    tab.type("Time zone", "Altenburg")
    tab.click("Save")
    expect tab.is_visible("Enter a time zone such as Europe/Berlin.")
    tab.type("Time zone", "Europe/Berlin")
    tab.click("Save")
    expect tab.is_visible("Mar 1, 2027 to Jun 30, 2027 · 1 evening required")

    tab.click("Edit season")
    tab.click("Delete season")
    tab.click("Delete")
    expect tab.is_visible("No season has been set up yet.")
  })
}

test "two seasons can't share a day" with scenarios {
  play(() => {
    secretary = signed_in("admin")
    _ = secretary.send(Server.seasons.add(spring()))
    expect secretary.send(Server.seasons.add(running("Summer", "2027-06-30", "2027-09-01"))) fails e
      and e.message == "Those dates overlap with Spring."
    _ = secretary.send(Server.seasons.add(running("Summer", "2027-07-01", "2027-09-01")))
  })
}

test "the current season is the one that's running, or else the next, or else the last"
    with scenarios {
  play(() => {
    secretary = signed_in("admin")
    for added in [
      running("Winter", "2026-11-01", "2027-02-28"),
      running("Autumn", "2027-09-01", "2027-11-30"),
      running("Today", "2027-03-01", "2027-03-01"),
    ] {
      _ = secretary.send(Server.seasons.add(added))
      expect current_name(secretary) == added.name
    }
  })
}

test "a member reads every season and changes none, and a newcomer sees none"
    with scenarios, test_tabs {
  play(() => {
    (secretary, (ann, _)) = (signed_in("admin"), member("ann"))
    id = secretary.send(Server.seasons.add(spring()))
    _ = secretary.send(Server.seasons.add(running("Winter", "2026-11-01", "2027-02-28")))
    tab = ann.open_tab("/season")
    expect tab.texts(css("h1")) == ["Spring"] and not tab.is_visible("Edit season")
    tab.click("All seasons")
    tab.click("Winter")
    expect tab.texts(css("h1")) == ["Winter"]

    expect ann.send(Server.seasons.update(id, Edit.of(spring(), spring(1)))) fails e
      and e.kind is :forbidden
    expect joined("mal").send(Server.seasons.choose(id)) fails e and e.kind is :forbidden
  })
}
