import server/scenarios
import ./main { play }
import ./workbench { bid_with_quotes, finished_bid }

with scenarios

test "acknowledging an overlap leaves the total alone, and can be taken back" {
  play(() => {
    ann = bid_with_quotes()
    ann.acknowledge("Slab")
    summary = ann.review().summary
    expect (summary.total, summary.overlaps, summary.acknowledged) == (140_000.50, 0, 1)
    expect ann.item("Slab").acknowledgment?.person == "ann"

    ann.client.send(Server.overlaps.reopen(ann.id, Seen.of(ann.item("Slab"))))
    expect ann.item("Slab").coverage is :overlap
  })
}

test "only an open overlap can be acknowledged, and only as it was seen" {
  play(() => {
    ann = bid_with_quotes()
    expect ann.acknowledge(each("Footings", "Flashing")) fails e
      and e.message.contains("has no overlap")
    seen = ann.item("Slab")
    ann.reprice("Brook", 90_000)
    expect ann.client.send(Server.overlaps.acknowledge(ann.id, Seen.of(seen), "")) fails e
      and e.code == "changed_elsewhere"
  })
}

test "a new price reopens an overlap, and the old price has its acknowledgment still" {
  play(() => {
    ann = finished_bid()
    expect ann.review().summary.status is :ready
    ann.reprice("Brook", 45_000)
    expect ann.review().summary.status is :in_progress and ann.item("Slab").acknowledgment is none
    ann.reprice("Brook", 40_000.50)
    expect ann.review().summary.status is :ready
  })
}
