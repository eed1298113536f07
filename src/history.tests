import calls { Edit }
import test_tabs { becomes_true, css }
import server/scenarios { TestClient }
import ./bid { Details }
import ./bids { library }
import ./main { play }
import ./people { invited }
import ./workbench { empty_bid, finished_bid }

with scenarios

// A bid's history as sentences, newest first.
pub fn story(reader: TestClient, bid_id: Str, count: u16 = 50) -> List<Text> {
  entries = reader.send(Server.history.latest(bid_id, count)).newest_first
  entries.map(entry => "{entry.person} {entry.text}")
}

test "the history says who did what, and leaves out a save that changed nothing" {
  play(() => {
    ((ann, _), (eve, _)) = (invited("ann", :estimator), invited("eve", :executive))
    id = ann.send(Server.bids.start(none, library()))
    renamed = Details { ..library(), project: "School", due: library().due + 1h }
    _ = ann.send(Server.bids.update(id, Edit.of(library(), renamed)))
    _ = ann.send(Server.bids.update(id, Edit.of(renamed, renamed)))
    eve.send(Server.history.add_note(id, " Call me. "))

    expect story(eve, id) == [
      "eve Call me.",
      "ann renamed “Library” to “School” and moved the deadline later",
      "ann started the bid",
    ]
    expect story(eve, id, count: 1) == ["eve Call me."]
    expect eve.send(Server.history.latest(id, 2)).has_more
    expect not eve.send(Server.history.latest(id, 3)).has_more
  })
}

test "a viewer can't read the history of a bid that isn't signed, or add to it" {
  play(() => {
    id = invited("ann", :estimator).0.send(Server.bids.start(none, library()))
    (vic, _) = invited("vic", :viewer)
    expect vic.send(Server.history.latest(id, 50)) fails e and e.kind is :not_found
    expect vic.send(Server.history.add_note(id, "Hello")) fails e and e.kind is :forbidden
  })
}

test "an executive leaves a note, and an estimator's open page shows it" with test_tabs {
  play(() => {
    ann = empty_bid()
    for number in 1..=49 { ann.add_items("Concrete", "Pour {number}") }
    (desk, office) = (ann.open("history"), ann.colleague("eve", :executive).open("history"))
    office.type("Note", "Who has the roof?")
    office.click("Add note")
    expect becomes_true(5s, () => desk.is_visible("eve left a note: Who has the roof?"))
    expect desk.count(css(".history li")) == 50 and not desk.is_visible("ann started the bid")
    desk.click("Show earlier changes")
    expect desk.texts(css(".history p")).last() == "ann started the bid"
  })
}

test "the history shows how far each change moved the total" with test_tabs {
  play(() => {
    ann = finished_bid()
    expect ann.open("history").texts(css(".movement")) == [
      "+$8,000 to $218,000.50",
      "+$70,000 to $210,000.50",
      "+$40,000.50 to $140,000.50",
      "+$100,000 to $100,000",
    ]

    // The oldest entry of a page is measured from the one before it too.
    expect ann.client.send(Server.history.latest(ann.id, 2)).newest_first[1].difference == 8_000
  })
}
