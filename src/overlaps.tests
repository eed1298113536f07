import test_tabs { css }
import server/scenarios
import ./main { play }
import ./workbench { bid_with_quotes, figures, finished_bid }

with scenarios

test "acknowledging an overlap leaves the total alone, and can be taken back" {
  play(() => {
    ann = bid_with_quotes()
    ann.acknowledge("Slab")
    summary = ann.review().summary
    expect (summary.total, summary.overlaps, summary.acknowledged) == (140_000.50, 0, 1)
    expect ann.item("Slab").acknowledgment?.person == "ann"

    ann.client.send(Server.overlaps.reopen(ann.id, Seen.of(ann.item("Slab"))))
    expect ann.item("Slab").coverage is :overlap
  })
}

test "only an open overlap can be acknowledged, and only as it was seen" {
  play(() => {
    ann = bid_with_quotes()
    expect ann.acknowledge(each("Footings", "Flashing")) fails e
      and e.message.contains("has no overlap")
    seen = ann.item("Slab")
    ann.reprice("Brook", 90_000)
    expect ann.client.send(Server.overlaps.acknowledge(ann.id, Seen.of(seen), "")) fails e
      and e.code == "changed_elsewhere"
  })
}

test "a new price reopens an overlap, and the old price has its acknowledgment still" {
  play(() => {
    ann = finished_bid()
    expect ann.review().summary.status is :ready
    ann.reprice("Brook", 45_000)
    expect ann.review().summary.status is :in_progress and ann.item("Slab").acknowledgment is none
    ann.reprice("Brook", 40_000.50)
    expect ann.review().summary.status is :ready
  })
}

// ## Through the page

test "an estimator acknowledges an overlap, and an executive can read why" with test_tabs {
  play(() => {
    ann = bid_with_quotes()
    tab = ann.open("grid")
    tab.click("Review the overlap on Slab")
    expect tab.texts(css(".charges li")) == ["Acme $100,000", "Brook $40,000.50"]
    tab.type("Why it can stay", "Brook will give a credit.")
    tab.click("Acknowledge")
    expect figures(tab) == ["$140,000.50", "$0", "2", "0"]

    office = ann.colleague("eve", :executive).open("grid")
    office.click("Why the overlap on Slab stays")
    expect office.is_visible("Acknowledged by ann: Brook will give a credit.")
    expect not office.is_visible("Reopen")

    tab.click("Why the overlap on Slab stays")
    tab.click("Reopen")
    expect figures(tab)[3] == "1"
  })
}

test "an allowance that a quote has made needless is removed from its overlap" with test_tabs {
  play(() => {
    ann = bid_with_quotes()
    ann.allow("Membrane", 65_000)
    tab = ann.open("grid")
    tab.click("Choose Crest")
    tab.click("Review the overlap on Membrane")
    expect tab.texts(css(".charges li")) == ["Crest $70,000", "Our allowance $65,000"]
    tab.click("Remove allowance")
    expect figures(tab) == ["$210,000.50", "$0", "1", "1"] and not tab.is_visible("Acknowledge")
  })
}

test "a price that changes while the overlap is being read isn't acknowledged unseen"
    with test_tabs {
  play(() => {
    ann = bid_with_quotes()
    tab = ann.open("grid")
    tab.click("Review the overlap on Slab")
    ann.colleague("bo", :estimator).reprice("Brook", 90_000)
    tab.click("Acknowledge")
    expect ann.item("Slab").coverage is :overlap and tab.has_text(css("body"), "changed since")
    expect tab.texts(css(".charges li")) == ["Acme $100,000", "Brook $90,000"]
    tab.click("Acknowledge")
    expect ann.item("Slab").coverage is :acknowledged
  })
}
