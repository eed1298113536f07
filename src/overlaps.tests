import test_tabs { css }
import server/scenarios
import ./main { play }
import ./workbench {
  Workbench, acknowledged_bid, bid_with_quotes, concrete_bid, figures, finished_bid,
}
import ../share/money

with scenarios

test "acknowledging an overlap leaves the total alone, and can be taken back" {
  play(() => {
    ann = bid_with_quotes()
    ann.acknowledge("Slab")
    summary = ann.review().summary
    expect (summary.total, summary.overlaps, summary.acknowledged) == (140_000.50, 0, 1)
    expect ann.item("Slab").acknowledgment?.person == "ann"

    ann.reopen("Slab")
    expect ann.item("Slab").coverage is :overlap
  })
}

test "only an open overlap can be acknowledged, and only as it was seen" {
  play(() => {
    ann = bid_with_quotes()
    expect ann.acknowledge(each("Footings", "Flashing")) fails e
      and e.message.contains("has no overlap")
    seen = ann.item("Slab")
    ann.reprice("Brook", 90_000)
    expect ann.client.send(Server.overlaps.acknowledge(ann.id, Seen.of(seen), "")) fails e
      and e.code == "changed_elsewhere"
  })
}

test "a new price reopens an overlap, and the old price has its acknowledgment still" {
  play(() => {
    ann = finished_bid()
    expect ann.review().summary.status is :ready
    ann.reprice("Brook", 45_000)
    expect ann.review().summary.status is :in_progress and ann.item("Slab").acknowledgment is none
    ann.reprice("Brook", 40_000.50)
    expect ann.review().summary.status is :ready
  })
}

test "a company's old name brings back the acknowledgment, but not the signature" {
  play(() => {
    ann = concrete_bid()
    ann.colleague("eve", :executive).sign()
    ann.edit_quote("Brook", offer => offer.company = "Brook Paving")
    expect ann.last_event() == "ann edited Brook’s quote: it's from Brook Paving"
    expect ann.review().signing is :canceled(_) and ann.item("Curbs").coverage is :overlap

    ann.edit_quote("Brook Paving", offer => offer.company = "Brook")
    expect ann.item("Curbs").coverage is :acknowledged
    expect ann.review().summary.status is :ready and ann.review().signing is :canceled(_)
  })
}

// ## When a quote gains or loses an item

fn total_and_coverage(reader: Workbench, name: Str) -> (money.Money, estimate.Coverage) {
  (reader.review().summary.total, reader.item(name).coverage)
}

test "cutting a quote down reopens its overlap, and undoing that doesn't settle it" {
  play(() => {
    ann = acknowledged_bid()
    eve = ann.colleague("eve", :executive)
    ann.set_includes("Brook", ["Footings"])
    ann.allow("Rebar", 25_000)
    expect total_and_coverage(ann, "Footings") == (155_000, :overlap)
    expect eve.sign() fails e and e.message.contains("every overlap is acknowledged")

    ann.remove_allowance("Rebar")
    ann.set_includes("Brook", ["Footings", "Rebar"])
    expect total_and_coverage(ann, "Footings") == (130_000, :overlap)
    ann.acknowledge("Footings")
    eve.sign()
    expect ann.last_event() == "eve signed for $130,000"
  })
}

test "an acknowledgment outlasts new notes and a new name, but not another item's removal" {
  play(() => {
    ann = acknowledged_bid()
    ann.edit_quote("Brook", offer => offer.notes = "No pump.")
    ann.rename_item("Footings", "Strip footings")
    expect total_and_coverage(ann, "Strip footings") == (130_000, :acknowledged)
    ann.remove_item("Rebar")
    expect total_and_coverage(ann, "Strip footings") == (130_000, :overlap)
  })
}

test "cutting down a quote that's set aside leaves the signature, but not the acknowledgment" {
  play(() => {
    ann = acknowledged_bid()
    ann.choose("Brook", is_chosen: false)
    ann.allow("Rebar", 25_000)
    ann.colleague("eve", :executive).sign()
    expect ann.last_event() == "eve signed for $125,000"
    ann.set_includes("Brook", ["Footings"])
    expect ann.review().summary.status is :signed

    ann.choose("Brook")
    expect ann.review().signing is :canceled(_)
    expect total_and_coverage(ann, "Footings") == (155_000, :overlap)
  })
}

// ## Through the page

test "an estimator acknowledges an overlap, and an executive can read why" with test_tabs {
  play(() => {
    ann = bid_with_quotes()
    tab = ann.open("grid")
    tab.click("Review the overlap on Slab")
    expect tab.texts(css(".charges li")) == ["Acme $100,000", "Brook $40,000.50"]
    tab.type("Why it can stay", "Brook will give a credit.")
    tab.click("Acknowledge")
    expect figures(tab) == ["$140,000.50", "$0", "2", "0"]

    office = ann.colleague("eve", :executive).open("grid")
    office.click("Why the overlap on Slab stays")
    expect office.is_visible("Acknowledged by ann: Brook will give a credit.")
    expect not office.is_visible("Reopen")

    tab.click("Why the overlap on Slab stays")
    tab.click("Reopen")
    expect figures(tab)[3] == "1"
  })
}

test "an allowance that a quote has made needless is removed from its overlap" with test_tabs {
  play(() => {
    ann = bid_with_quotes()
    ann.allow("Membrane", 65_000)
    tab = ann.open("grid")
    tab.click("Choose Crest")
    tab.click("Review the overlap on Membrane")
    expect tab.texts(css(".charges li")) == ["Crest $70,000", "Our allowance $65,000"]
    tab.click("Remove allowance")
    expect figures(tab) == ["$210,000.50", "$0", "1", "1"] and not tab.is_visible("Acknowledge")
  })
}

test "a price that changes while the overlap is being read isn't acknowledged unseen"
    with test_tabs {
  play(() => {
    ann = bid_with_quotes()
    tab = ann.open("grid")
    tab.click("Review the overlap on Slab")
    ann.colleague("bo", :estimator).reprice("Brook", 90_000)
    tab.click("Acknowledge")
    expect ann.item("Slab").coverage is :overlap and tab.has_text(css("body"), "changed since")
    expect tab.texts(css(".charges li")) == ["Acme $100,000", "Brook $90,000"]
    tab.click("Acknowledge")
    expect ann.item("Slab").coverage is :acknowledged
  })
}

// With no delay, the press is sent before the screen has heard of the removal.
test "an overlap isn't acknowledged from a screen that hadn't shown an item's removal"
    with test_tabs {
  delay = each(0s, 5s)
  play(() => {
    ann = acknowledged_bid()
    bo = ann.colleague("bo", :estimator)
    tab = ann.open("grid")
    tab.click("Why the overlap on Footings stays")
    tab.click("Reopen")
    tab.click("Review the overlap on Footings")
    bo.remove_item("Rebar")
    test_tabs.wait(delay)
    tab.click("Acknowledge")
    expect ann.item("Footings").coverage is :overlap and tab.has_text(css("body"), "changed since")
    expect tab.texts(css(".item-name")) == ["Slab", "Footings"]
    tab.click("Acknowledge")
    expect total_and_coverage(ann, "Footings") == (130_000, :acknowledged)
  })
}
