// What the page puts on paper. These run in Chromium.
import test_tabs { css }
import server/scenarios
import ./account
import ./helpers/leagues { the_sheet }
import ./helpers/scenes { march_2_under_way }
import ./main { play }
import ./people

test "the printed Season page has its tables' headings, and no buttons that only act"
    with scenarios, test_tabs {
  play(() => {
    night = march_2_under_way()
    night.save_sheet("secretary", the_sheet)
    (tab, desk) =
      (night.client("ann").open_tab("/season"), night.client("secretary").open_tab("/season"))
    expect desk.is_visible("Edit season") and desk.is_visible("New season")
    for printed in [tab, desk] {
      printed.resize(780, 1100)
      printed.set_printing(true)
    }

    expect tab.texts(css(".standings thead th"))
      == ["Player", "Progress", "Still to play", "Played", "Booked", "Waited", "At your table"]
    expect tab.texts(css(".ranking thead th")) == ["Place", "Player", "Total", "Results"]
    expect tab.texts(css(".ranking tbody .wrap")) == ["ann (you)", "bo", "di", "cy"]
    expect not desk.is_visible("Edit season") and not desk.is_visible("New season")
  })
}

// A button that a table needs is a heading that sorts, or a name that opens its row.
test "every table is printed as it reads on the screen, and no other button is"
    with scenarios, test_tabs {
  set_time_limit(3m)
  play(() => {
    night = march_2_under_way()
    night.save_sheet("secretary", the_sheet)

    // A secretary who plays has every column and every button.
    ann = night.client("ann")
    night.client("secretary").send(Server.people.set_role(ann.send(Server.account.me()).id, :admin))
    desk = ann.open_tab("/")
    for address in ["/season", "/players", "/evenings/{night.id}", "/", "/people", "/account"] {
      desk.visit(address)
      desk.resize(1100, 1400)  // On a narrow screen the rows are cards, but never on paper.
      on_screen = desk.texts(css("th, td"))
      desk.set_printing(true)
      for width in [600, 718, 780, 1100] {
        desk.resize(width, 1400)
        expect desk.texts(css("th, td")) == on_screen
        expect desk.texts(css("button")) == desk.texts(css("th button, .row-link"))
        if on_screen.is_empty() { continue }
        expect desk.bounding_boxes(css("th, td")).all(box => box.x + box.width <= F64(width))
      }

      desk.set_printing(false)
    }
  })
}
