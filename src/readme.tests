// README.md's worked example, step by step.
import test_tabs { css, open_tab, role }
import server/scenarios
import ./account { sign_in_by_form }
import ./helpers/screens { at_table }
import ./main { play }

test "the worked example seats four of five sign-ups, and the page says what README.md does"
    with scenarios, test_tabs {
  set_time_limit(3m)
  play(() => {
    (tab, five) = (open_tab("/"), ["Ann", "Bo", "Cy", "Di", "Ed"])
    sign_in_by_form(tab, "admin", "a-password")
    for step in ["Season", "New season"] { tab.click(step) }
    tab.type("Name", "Spring")
    tab.type("First day", "2027-03-01")
    tab.type("Last day", "2027-06-01")
    tab.type("Evenings required", "8")
    for step in ["Start season", "Players"] { tab.click(step) }
    for name in five {
      tab.click("Add a player")
      tab.type("Name", name)
      tab.click("Add player")
    }

    for step in ["Evenings", "Post an evening"] { tab.click(step) }
    tab.type("Date", "2027-03-02")
    tab.type("Time", "19:00")
    tab.type("Venue", "Ratskeller")
    tab.type("Tables", "2")
    for step in ["Post evening", "Tuesday, Mar 2"] { tab.click(step) }
    for name in five {
      tab.type("Sign someone up", name)
      tab.click(role(:option, name))
    }

    expect tab.is_visible("5 signed up, so 1 would wait.")
    tab.click("Propose a seating")
    expect tab.is_visible("4 seated · 1 waiting · 0 repeat pairings")
    tab.click("Confirm seating")
    expect tab.is_visible("The seating is confirmed, and members can see it.")
    expect tab.is_visible("Seating confirmed") and tab.is_visible("All fresh opponents")
    expect at_table(tab, 1) == "Ann Bo Cy Di" and tab.texts(css(".waiting li b")) == ["Ed"]
    expect tab.texts(css(".seats small")) == List.filled(4, Text("Owed 8"))
  })
}
