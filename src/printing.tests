// What the page puts on paper. These run in Chromium.
import test_tabs { css }
import server/scenarios
import ./main { play }
import ./sheets { march_2, the_sheet }

test "the printed Season page has its tables' headings, and no buttons that only act"
    with scenarios, test_tabs {
  play(() => {
    night = march_2()
    night.save("secretary", the_sheet)
    (tab, desk) =
      (night.client("ann").open_tab("/season"), night.client("secretary").open_tab("/season"))
    expect desk.is_visible("Edit season") and desk.is_visible("New season")
    for printed in [tab, desk] {
      printed.resize(780, 1100)
      printed.set_printing(true)
    }

    expect tab.texts(css(".standings thead th"))
      == ["Player", "Progress", "Still to play", "Played", "Booked", "Waited", "At your table"]
    expect tab.texts(css(".ranking thead th")) == ["Place", "Player", "Total", "Results"]
    expect tab.texts(css(".ranking tbody .wrap")) == ["ann (you)", "bo", "di", "cy"]
    expect not desk.is_visible("Edit season") and not desk.is_visible("New season")
  })
}
