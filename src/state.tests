// These tests break each of the store's rules on purpose. The mutations never do, so nothing else
// would notice if a rule were weakened or removed.
import ../share/pricing { lump_sum }
import ./bid { ready_bid, signature_of, signed_bid }
import ./estimate { item, quote }
import ./markup_amounts { markup }
import ./sheet { Offer, Quote, Work }

// Returns the rule that Ann would break, in this role, by making this edit to a State that has one
// bid. It's "" if she'd break none.
fn broken_by(role: Role, saved: Bid, make_edit: fn(edit State)) -> Text {
  var before = State {}
  before.bids.put("1", Private("1", saved))
  record(edit before, "first", "bo")
  var after = copy before, tx = saved_state.fake_tx("ann", Moment.epoch(), role.rank())
  make_edit(edit after)
  saved_state.run_rules(before, after, edit tx)
  tx.broken_rule.map(rule => "{rule.text()}") else ""
}

// The same, for replacing that bid and recording it.
fn broken_by_saving(role: Role, was: Bid, now: Bid) -> Text {
  event = Event {
    ..note_by("ann"),
    kind: bid_rules.kind_of_change(was, now),
    total: now.estimate().total(),
  }

  broken_by_recording(role, was, now, event)
}

fn broken_by_recording(role: Role, was: Bid, now: Bid, event: Event) -> Text {
  broken_by(role, was, db => {
    db.bids.put("1", Private("1", now))
    db.history.put(("1", "second"), Private("1", event))
  })
}

fn note_by(by: Str) -> Event {
  Event { kind: :note, by, at: Moment.epoch(), text: "did something", total: 1_050 }
}

fn record(edit db: State, id: Str, by: Str) { db.history.put(("1", id), Private("1", note_by(by))) }

// Swaps the chosen quote for one at the same price, and leaves the signature and the revision.
fn swapped(was: Bid) -> Bid {
  var sheet = copy was.sheet
  for edit quote in sheet.quotes { quote.is_chosen = not quote.is_chosen }
  Bid { ..was, sheet }
}

fn revised(was: Bid) -> Bid { was.revised(was.details, swapped(was).sheet) }

test "only an admin can set someone else's name" {
  expect broken_by(:viewer, ready_bid(), db => db.names.put("ann", "Ann")) == ""
  expect broken_by(:admin, ready_bid(), db => db.names.put("bo", "Bo")) == ""
  expect broken_by(:executive, ready_bid(), db => db.names.put("bo", "Bo"))
    == "only an admin can set someone else's name"
}

test "only an estimator changes a bid, and nobody deletes one" {
  rule = "only an estimator changes a bid"
  was = ready_bid()
  expect broken_by_saving(each(:estimator, :admin), was, revised(was)) == ""
  expect broken_by_saving(each(:viewer, :executive), was, revised(was)) == rule
  expect broken_by_saving(:executive, was, Bid { ..was, is_archived: true }) == rule
  expect broken_by(:executive, was, db => db.bids.put("2", Private("2", was))) == rule
  expect broken_by(:admin, was, db => db.bids.remove("1")) == rule
}

test "only an executive signs or withdraws a signature, and only in their own name" {
  rule = "only an executive signs, in their own name"
  by_ann = Bid { ..ready_bid(), signature: signature_of("ann") }
  expect broken_by_saving(:executive, ready_bid(), by_ann) == ""
  expect broken_by_saving(each(:viewer, :estimator, :admin), ready_bid(), by_ann) == rule
  expect broken_by_saving(:executive, ready_bid(), signed_bid()) == rule
  expect broken_by_saving(:executive, signed_bid(), signed_bid().unsigned()) == ""
  expect broken_by_saving(:estimator, signed_bid(), signed_bid().unsigned()) == rule
}

test "a change to the terms cancels the signature, and makes a new revision" {
  rule = "a change to the terms cancels the signature"
  expect broken_by_saving(:estimator, signed_bid(), revised(signed_bid())) == ""
  expect broken_by_saving(:estimator, signed_bid(), Bid { ..swapped(signed_bid()), revision: 2 })
    == rule
  expect broken_by_saving(:estimator, ready_bid(), swapped(ready_bid())) == rule
  expect broken_by_saving(:estimator, ready_bid(), Bid { ..ready_bid(), revision: 0 }) == rule
}

test "a signature isn't replaced, and isn't withdrawn without a new revision" {
  rule = "a revision is signed at most once"
  by_ann = Bid { ..ready_bid(), signature: signature_of("ann"), revision: each(1, 2) }
  expect broken_by_saving(:executive, signed_bid(), by_ann) == rule
  expect broken_by_saving(:executive, signed_bid(), ready_bid()) == rule
  expect broken_by_saving(:executive, signed_bid(), Bid { ..ready_bid(), revision: 2 }) == ""
}

test "an archived bid can only be restored" {
  archived = Bid { ..ready_bid(), is_archived: true }
  expect broken_by_saving(:estimator, archived, ready_bid()) == ""
  expect broken_by_saving(:estimator, archived, revised(archived))
    == "an archived bid doesn't change"
}

test "every change to a bid is in its history" {
  expect broken_by(
    :estimator,
    ready_bid(),
    db => db.bids.put("1", Private("1", revised(ready_bid()))),
  ) == "every change to a bid is in its history"
}

test "people only add to the history, in their own name" {
  rule = "people only add to the history, in their own name"
  expect broken_by(:executive, ready_bid(), db => record(edit db, "second", "ann")) == ""
  expect broken_by(:admin, ready_bid(), db => record(edit db, "second", "bo")) == rule
  expect broken_by(:admin, ready_bid(), db => record(edit db, "first", "ann")) == rule
  expect broken_by(:admin, ready_bid(), db => db.history.remove(("1", "first"))) == rule
}

test "a line of history has the one kind that fits its change" {
  by_ann = Bid { ..ready_bid(), signature: signature_of("ann") }
  cases: List<(Role, Bid, Bid, EventKind)> = [
    (:estimator, ready_bid(), revised(ready_bid()), :change),
    (:estimator, signed_bid(), Bid { ..signed_bid(), is_archived: true }, :change),
    (:estimator, signed_bid(), revised(signed_bid()), :cancellation),
    (:executive, ready_bid(), by_ann, :signature),
    (:executive, signed_bid(), signed_bid().unsigned(), :withdrawal),
    (:executive, signed_bid(), signed_bid(), :note),
  ]

  for (role, was, now, right_kind) in cases {
    for kind in EventKind.all {
      expect broken_by_recording(role, was, now, Event { ..note_by("ann"), kind })
        == (if kind == right_kind { "" } else { "the history says what kind of change it was" })
    }
  }
}

test "a line of history has its own bid's new total, and the time of the change" {
  rule = "the history has the new total and the time"
  was = ready_bid()
  var sheet = copy was.sheet
  sheet.quotes[0].offer.price = 900
  (now, event) =
    (was.revised(was.details, sheet), Event { ..note_by("ann"), kind: :change, total: 950 })
  expect broken_by_recording(:estimator, was, now, event) == ""
  expect broken_by_recording(:estimator, was, now, Event { ..event, total: each(900, 1_050) })
    == rule
  expect broken_by_recording(:estimator, was, now, Event { ..event, at: event.at + 1s }) == rule
}

test "a line of history belongs to a bid" {
  (bid_id, owner) = each(("2", "2"), ("1", "2"))
  stray = Private(owner, note_by("ann"))
  expect broken_by(:estimator, ready_bid(), db => db.history.put((bid_id, "second"), stray))
    == "the history says what kind of change it was"
}

test "no note is from a viewer, or on an archived bid" {
  rule = "no note is from a viewer, or on an archived bid"
  archived = Bid { ..ready_bid(), is_archived: true }
  expect broken_by(:viewer, signed_bid(), db => record(edit db, "second", "ann")) == rule
  expect broken_by(:admin, archived, db => record(edit db, "second", "ann")) == rule
}

// `ready_bid` has items 1 and 2, and quotes 3 and 4. Here 5 to 9 have been used and removed.
fn broken_by_editing(change: fn(edit Sheet)) -> Text {
  was = Bid { ..ready_bid(), sheet: Sheet { ..ready_bid().sheet, next_id: 10 } }
  var sheet = copy was.sheet
  change(edit sheet)
  broken_by_saving(:estimator, was, was.revised(was.details, sheet))
}

test "an id is never used again" {
  rule = "an id is never used again"
  expect broken_by_editing(sheet => sheet.items.push(item(9))) == rule
  expect broken_by_editing(sheet => sheet.quotes.push(quote(9, 1, [1]))) == rule
  expect broken_by_editing(sheet => sheet.markups.push(markup(9, lump_sum(1)))) == rule
  expect broken_by_editing(sheet => sheet.next_id = 9) == rule
}

test "a sheet's ids are distinct, and none is still to be given out" {
  rule = "a sheet's ids are distinct"
  expect broken_by_editing(sheet => sheet.items[1].id = 1) == rule
  expect broken_by_editing(sheet => sheet.quotes[1].id = 3) == rule
  expect broken_by_editing(sheet => sheet.items.push(item(10))) == rule
  expect broken_by_markups([markup(10, lump_sum(1)), markup(10, :of_total(1))]) == rule
  expect broken_by_editing(sheet => {
    id = sheet.new_id()
    sheet.items.push(item(id))
    sheet.quotes.push(quote(id, 1, [1]))
  }) == rule
}

test "a quote includes at least one item, each of them listed and given once" {
  wrong: List<List<Int>> = [[], [9], [1, 3], [1, 1], [2, 1]]
  for item_ids in wrong {
    expect broken_by_editing(sheet => set_items(edit sheet.quotes[1], item_ids))
      == "a quote includes listed work"
  }

  expect broken_by_editing(sheet => _ = sheet.items.remove(0)) == "a quote includes listed work"
  expect broken_by_editing(sheet => set_items(edit sheet.quotes[1], [1, 2])) == ""
}

fn set_items(edit changed: Quote, item_ids: List<Int>) {
  changed = changed.with_offer(Offer { ..changed.offer, item_ids })
}

test "a quote's items don't change without a new scope revision, which never comes down" {
  rule = "a change to a quote's items raises its scope revision"
  at = each(0, 1)
  expect broken_by_editing(sheet => sheet.quotes[at].offer.item_ids = [1, 2]) == rule
  expect broken_by_editing(sheet => sheet.quotes[at].scope_revision -= 1) == rule
  expect broken_by_editing(sheet => sheet.quotes[at].offer.notes = "No crane.") == ""
}

test "a trade lists an item once, in any capitals, and another trade may list it too" {
  expect broken_by_editing(sheet => sheet.items[1].work = Work {
    trade: "CONCRETE",
    name: "item 1",
  }) == "a trade lists an item once"

  expect broken_by_editing(sheet => sheet.items[1].work = Work { trade: "Steel", name: "Item 1" })
    == ""
}

test "a sheet has up to 500 items and 200 quotes" {
  (items, quotes) = each((500, 200), (501, 200), (500, 201))
  broken = broken_by_editing(sheet => {
    for i in 2..items { sheet.items.push(item(1_000 + i)) }
    for i in 2..quotes { sheet.quotes.push(quote(2_000 + i, 1, [1])) }
    sheet.next_id = 3_000
  })

  expect broken == (if items + quotes == 700 { "" } else { "a sheet is within its limits" })
}

fn broken_by_markups(markups: List<sheet.Markup>) -> Text {
  broken_by_editing(sheet => sheet = Sheet { ..sheet, markups, next_id: 100 })
}

// A save that's over these limits panics as its total is worked out, before it reaches the rule.
test "a sheet has up to 20 markups, whose rates come to at most 75%" {
  sheets = [
    Sheet { markups: List.filled_by(20, i => markup(i, :of_subtotal(3.75))) },
    Sheet { markups: List.filled_by(21, i => markup(i, lump_sum(1))) },
    Sheet { markups: [markup(1, :of_subtotal(5)), markup(2, :of_total(70.001))] },
  ]
  expect sheets.map(shape.is_within_limits) == [true, false, false]
}

test "no two markups share a name, and the percents of the total come last" {
  var fee = markup(10, :of_subtotal(5))
  bond = markup(11, :of_total(1))
  expect broken_by_markups([fee, bond]) == ""
  expect broken_by_markups([bond, fee]) == "the percents of the total come last"
  fee.rule.name = "MARKUP  11"
  expect broken_by_markups([fee, bond]) == "no two markups share a name"
}
