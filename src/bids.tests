import test_tabs { BrowserTab, css, wait }
import time
import server/scenarios
import ./main { play }
import ./people { invited }
import ./workbench { empty_bid }

with scenarios

// It's due five hours into a scene.
pub fn library() -> Details {
  due = time.parse("2027-03-01T14:00:00Z") else panic("that's a time")
  Details { project: "Library", client: "City of Alder", due }
}

test "an estimator starts a bid, and an executive sees it listed" with test_tabs {
  play(() => {
    tab = invited("ann", :estimator).0.open_tab("/")
    expect tab.is_visible("No bids yet")
    tab.click("New bid")
    tab.type("Project", "Library")
    tab.type("Client", "City of Alder")
    tab.type("Bid due", "2027-03-01T14:00")
    tab.click("Start bid")

    boss = invited("eve", :executive).0.open_tab("/")
    expect boss.texts(css("tbody tr")) == [
      "Library City of Alder Mar 1, 2027, 2:00 PM 4 h 59 min left In progress No work listed $0 $0 0%",
    ]
    expect not boss.is_visible("New bid")
  })
}

test "an archived bid can't be changed until it's restored" {
  play(() => {
    (ann, _) = invited("ann", :estimator)
    id = ann.send(Server.bids.start(library()))
    renaming =
      Server.bids.update(id, Edit.of(library(), Details { ..library(), project: "School" }))
    ann.send(Server.bids.set_archived(id, true))
    expect ann.send(renaming) fails e and e.message.contains("This bid is archived")
    ann.send(Server.bids.set_archived(id, false))
    expect ann.send(renaming).project == "School"
  })
}

test "the deadline counts down, and an estimator can move it" with test_tabs {
  play(() => {
    tab = empty_bid().open("work")
    expect tab.texts(css(".due")) == ["Mar 1, 2027, 2:00 PM 4 h 59 min left"]
    move_deadline(tab, "2027-03-01T09:02")
    expect tab.texts(css(".due")) == ["Mar 1, 2027, 9:02 AM 1 min left"]
    wait(2m + 1s)
    expect tab.is_visible("Past due")
    move_deadline(tab, "2027-03-04T15:00")
    expect tab.texts(css(".due")) == ["Mar 4, 2027, 3:00 PM 3 days left"]
  })
}

fn move_deadline(tab: BrowserTab, to: Str) {
  tab.click("More for this bid")
  tab.click("Edit the details")
  tab.type("Bid due", to)
  tab.click("Save")
}

test "an archived bid leaves the list, offers no changes, and can be restored" with test_tabs {
  play(() => {
    tab = empty_bid().open("work")
    tab.click("More for this bid")
    tab.click("Archive")
    expect not tab.is_visible("Add to the list")
    tab.click("Bids")
    expect not tab.is_visible("Library")
    tab.click("Archived")
    tab.click("Library")
    tab.click("Restore")
    tab.click("Bids")
    expect tab.is_visible("Library")
  })
}
