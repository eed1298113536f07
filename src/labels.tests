import calls { Seen }
import test_tabs { BrowserTab, css }
import server/scenarios
import ./main { play }
import ./workbench { Workbench, empty_bid }

with scenarios

// Three trades list Permits, and two list Cleanup. Acme's quote is chosen.
fn bid_with_namesakes() -> Workbench {
  ann = empty_bid()
  ann.add_items("Concrete", "Slab\nPermits\nCleanup")
  ann.add_items("Roofing", "Permits\nCleanup")
  ann.add_items("Electrical", "Permits")
  ann.add_quote("Acme", 90_000, ["Slab", "Concrete/Permits", "Concrete/Cleanup", "Roofing/Cleanup"])
  ann.choose("Acme")
  ann
}

fn spreadsheet_of(tab: BrowserTab) -> List<Text> {
  tab.click("More for this bid")
  tab.click("Download a spreadsheet")
  tab.downloads()[0].text().lines().map(line => Text(line))
}

test "the sign-off, the spreadsheet, the history and a swap say whose permits they mean"
    with test_tabs {
  play(() => {
    ann = bid_with_namesakes()
    covers = "Slab, Permits (Concrete), Cleanup (Concrete), Cleanup (Roofing)"
    tab = ann.open("sign_off")
    expect tab.texts(css(".ledger tbody tr")) == ["Acme {covers} $90,000"]
    expect tab.is_visible("Not covered: Permits (Roofing), Permits (Electrical)")
    expect spreadsheet_of(tab)[1..4] == [
      "Acme,\"{covers}\",,90000.00",
      "Not covered,Permits (Roofing),,",
      "Not covered,Permits (Electrical),,",
    ]

    ann.allow("Roofing/Permits", 500)
    expect ann.last_event() == "ann allowed $500 for “Permits (Roofing)”"
    ann.add_quote("Brook", 400, ["Roofing/Permits"])
    expect ann.open("grid").texts(css(".saving p"))
      == ["Brook would save $100 in place of the allowance for Permits (Roofing)."]
  })
}
