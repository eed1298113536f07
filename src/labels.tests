import calls { Seen }
import test_tabs { BrowserTab, css }
import server/scenarios
import ./main { play }
import ./sheet { Work }
import ./workbench { Workbench, bid_with_quotes, empty_bid, spreadsheet }
import ./overlaps
import ./history

with scenarios

// Three trades list Permits, and two list Cleanup. Acme's quote is chosen.
fn bid_with_namesakes() -> Workbench {
  ann = empty_bid()
  ann.add_items("Concrete", "Slab\nPermits\nCleanup")
  ann.add_items("Roofing", "Permits\nCleanup")
  ann.add_items("Electrical", "Permits")
  ann.add_quote("Acme", 90_000, ["Slab", "Concrete/Permits", "Concrete/Cleanup", "Roofing/Cleanup"])
  ann.choose("Acme")
  ann
}

test "the sign-off, the spreadsheet, the history and a swap say whose permits they mean"
    with test_tabs {
  play(() => {
    ann = bid_with_namesakes()
    covers = "Slab, Permits (Concrete), Cleanup (Concrete), Cleanup (Roofing)"
    tab = ann.open("sign_off")
    expect tab.texts(css(".ledger tbody tr")) == ["Acme {covers} $90,000"]
    expect tab.is_visible("Not covered: Permits (Roofing), Permits (Electrical)")
    expect spreadsheet(tab)[1..4] == [
      "Acme,\"{covers}\",,90000.00",
      "Not covered,Permits (Roofing),,",
      "Not covered,Permits (Electrical),,",
    ]

    ann.allow("Roofing/Permits", 500)
    expect ann.last_event() == "ann allowed $500 for “Permits (Roofing)”"
    ann.add_quote("Brook", 400, ["Roofing/Permits"])
    expect ann.open("grid").texts(css(".saving p"))
      == ["Brook would save $100 in place of the allowance for Permits (Roofing)."]
  })
}

fn labels_for(work: [(Str, Str)]) -> List<Text> {
  items =
    List.filled_by(work.size, id => Item { id, work: Work { trade: work[id].0, name: work[id].1 } })
  items.map(item => label_of(Sheet { items }, item))
}

test "names are matched as they look, and each item keeps its own spelling" {
  expect labels_for([
    ("Steel", "Shop drawings"),
    ("Steel", "Deck"),
    ("Roofing", "SHOP\u{a0} draw\u{ad}ings"),
  ]) == ["Shop drawings (Steel)", "Deck", "SHOP\u{a0} draw\u{ad}ings (Roofing)"]
  expect labels_for([("Steel", "Dry pipe"), ("Roofing", "Drypipe")]) == ["Dry pipe", "Drypipe"]
}

test "an older sheet's twins in one trade aren't taken for two trades" {
  expect labels_for([("Site work", "Top soil"), ("Site  work", "Top  soil")])
    == ["Top soil", "Top  soil"]
}

test "a new namesake changes no old line of the history, and doesn't stop an acknowledgment" {
  play(() => {
    ann = bid_with_quotes()
    ann.allow("Flashing", 8_000)
    acknowledging = Server.overlaps.acknowledge(ann.id, Seen.of(ann.item("Slab")), "")
    ann.add_items("Masonry", "Slab\nFlashing")
    ann.client.send(acknowledging)
    expect history.story(ann.client, ann.id)[..3] == [
      "ann acknowledged the overlap on “Slab (Concrete)”",
      "ann added to Masonry: Slab, Flashing",
      "ann allowed $8,000 for “Flashing”",
    ]
  })
}

// ## Everywhere

// Each trade has only Permits. It's acknowledged in Concrete, an open overlap in Steel, an
// allowance in Roofing that Crest could replace, and a gap in Electrical.
fn bid_of_permits() -> Workbench {
  ann = empty_bid()
  for trade in ["Concrete", "Steel", "Roofing", "Electrical"] { ann.add_items(trade, "Permits") }
  ann.allow("Roofing/Permits", 500)
  ann.add_quote("Acme", 900, ["Concrete/Permits", "Steel/Permits"])
  ann.add_quote("Brook", 800, ["Concrete/Permits", "Steel/Permits"])
  ann.add_quote("Crest", 400, ["Roofing/Permits"])
  ann.choose("Acme")
  ann.choose("Brook")
  ann.acknowledge("Concrete/Permits")
  ann
}

fn times_bare(text: Str) -> Int { text.replace("Permits (", "").split_text("Permits").size - 1 }

// Only a row that's under its trade, or beside it, may say just "Permits".
fn expect_trades_are_shown(tab: BrowserTab) {
  with_trade = css(".item-name, .scope .choice, [aria-label='Required work'] tbody tr")
  expect times_bare(tab.texts(css("body"))[0]) == tab.count(with_trade)
  for name in ["aria-label", "data-tip"] {
    expect tab.count(css("[{name}*='Permits']:not([{name}*='Permits ('])")) == 0
  }
}

test "no tab, dialog or spreadsheet has a shared name without its trade" with test_tabs {
  set_time_limit(2m)
  play(() => {
    ann = bid_of_permits()
    for reader in [copy ann, ann.colleague("eve", :executive)] {
      for name in ["grid", "quotes", "work", "sign_off"] {
        expect_trades_are_shown(reader.open(name))
      }
    }

    expect times_bare(spreadsheet(ann.open("grid")).join("\n")) == 0
    for (name, button) in [
      ("grid", "Why the overlap on Permits (Concrete) stays"),
      ("grid", "Review the overlap on Permits (Steel)"),
      ("grid", "Edit the allowance for Permits (Roofing)"),
      ("grid", "Add an allowance for Permits (Electrical)"),
      ("grid", "Swap in Crest"),
      ("quotes", "Edit Acme’s quote"),
      ("work", "Edit Permits (Steel)"),
      ("work", "Remove Permits (Steel)"),
    ] {
      tab = ann.open(name)
      tab.click(button)
      expect tab.count(css("dialog")) == 1
      expect_trades_are_shown(tab)
    }
  })
}

test "each refusal and new line of the history has the trade, as things stood before the change" {
  play(() => {
    ann = bid_of_permits()
    expect ann.allow("Steel/Permits", 5) fails e
      and e.message == "Someone has just covered “Permits (Steel)”, so it needs no allowance."
    expect ann.acknowledge("Roofing/Permits") fails e
      and e.message == "“Permits (Roofing)” has no overlap to acknowledge."
    expect ann.reopen("Electrical/Permits") fails e
      and e.message == "“Permits (Electrical)” has no acknowledged overlap."

    ann.reopen("Concrete/Permits")
    ann.reguess("Roofing/Permits", 600)
    ann.reguess("Roofing/Permits", 600, "The city's fees")
    ann.swap_in("Crest")
    ann.set_includes("Brook", ["Concrete/Permits", "Roofing/Permits"])
    ann.set_includes("Crest", ["Concrete/Permits"])
    ann.allow("Electrical/Permits", 70)
    ann.remove_allowance("Electrical/Permits")
    ann.allow("Electrical/Permits", 80)
    for trade in ["Electrical", "Steel", "Roofing"] { ann.remove_item("{trade}/Permits") }
    ann.acknowledge("Permits")

    lines = history.story(ann.client, ann.id).reversed()
    expect lines.filter(line => line.contains("Permits")) == [
      "ann added to Concrete: Permits",
      "ann added to Steel: Permits",
      "ann added to Roofing: Permits",
      "ann added to Electrical: Permits",
      "ann allowed $500 for “Permits (Roofing)”",
      "ann acknowledged the overlap on “Permits (Concrete)”: Credit to come",
      "ann reopened the overlap on “Permits (Concrete)”",
      "ann changed the allowance for “Permits (Roofing)” from $500 to $600",
      "ann changed the basis of the allowance for “Permits (Roofing)”",
      "ann chose Crest’s quote of $400 in place of the allowance for Permits (Roofing)",
      "ann edited Brook’s quote: “Permits (Steel)” is out, “Permits (Roofing)” is in",
      "ann edited Crest’s quote: “Permits (Concrete)” is in, “Permits (Roofing)” is out",
      "ann allowed $70 for “Permits (Electrical)”",
      "ann removed the allowance of $70 for “Permits (Electrical)”",
      "ann allowed $80 for “Permits (Electrical)”",
      "ann removed “Permits (Electrical)” and its allowance of $80",
      "ann removed “Permits (Steel)”",
      "ann removed “Permits (Roofing)”",
      "ann acknowledged the overlap on “Permits”: Credit to come",
    ]
  })
}
