import test_tabs { css }
import server/scenarios
import ./main { play }
import ./people { invited }

with scenarios

test "an estimator starts a bid, and an executive sees it listed" with test_tabs {
  play(() => {
    tab = invited("ann", :estimator).0.open_tab("/")
    expect tab.is_visible("No bids yet")
    tab.click("New bid")
    tab.type("Project", "Library")
    tab.type("Client", "City of Alder")
    tab.type("Bid due", "2027-03-01T14:00")
    tab.click("Start bid")

    boss = invited("eve", :executive).0.open_tab("/")
    expect boss.texts(css("tbody tr")) == ["Library City of Alder Mar 1, 2027, 2:00 PM"]
    expect not boss.is_visible("New bid")
  })
}
