// These tests break each rule in `State.rules` on purpose. The mutations never do, so nothing else
// would notice if a rule were weakened or removed.
import ./bid { ready_bid, signature_of, signed_bid }

// Returns the rule that Ann would break, in this role, by making this edit to a State that has one
// bid. It's "" if she'd break none.
fn broken_by(role: Role, saved: Bid, make_edit: fn(edit State)) -> Text {
  var before = State {}
  before.bids.put("1", Private("1", saved))
  record(edit before, "first", "bo")
  var after = copy before, tx = saved_state.fake_tx("ann", Moment.epoch(), role.rank())
  make_edit(edit after)
  saved_state.run_rules(before, after, edit tx)
  tx.broken_rule.map(rule => "{rule.text()}") else ""
}

// The same, for replacing that bid and recording it.
fn broken_by_saving(role: Role, was: Bid, now: Bid) -> Text {
  broken_by(role, was, db => {
    db.bids.put("1", Private("1", now))
    record(edit db, "second", "ann")
  })
}

fn record(edit db: State, id: Str, by: Str) {
  event = Event { kind: :change, by, at: Moment.epoch(), text: "did something", total: 0 }
  db.history.put(("1", id), Private("1", event))
}

// Swaps the chosen quote for one at the same price, and leaves the signature and the revision.
fn swapped(was: Bid) -> Bid {
  var sheet = copy was.sheet
  for edit quote in sheet.quotes { quote.is_chosen = not quote.is_chosen }
  Bid { ..was, sheet }
}

fn revised(was: Bid) -> Bid { was.revised(was.details, swapped(was).sheet) }

test "only an admin can set someone else's name" {
  expect broken_by(:viewer, ready_bid(), db => db.names.put("ann", "Ann")) == ""
  expect broken_by(:admin, ready_bid(), db => db.names.put("bo", "Bo")) == ""
  expect broken_by(:executive, ready_bid(), db => db.names.put("bo", "Bo"))
    == "only an admin can set someone else's name"
}

test "only an estimator changes a bid, and nobody deletes one" {
  rule = "only an estimator changes a bid"
  was = ready_bid()
  expect broken_by_saving(each(:estimator, :admin), was, revised(was)) == ""
  expect broken_by_saving(each(:viewer, :executive), was, revised(was)) == rule
  expect broken_by_saving(:executive, was, Bid { ..was, is_archived: true }) == rule
  expect broken_by(:executive, was, db => db.bids.put("2", Private("2", was))) == rule
  expect broken_by(:admin, was, db => db.bids.remove("1")) == rule
}

test "only an executive signs or withdraws a signature, and only in their own name" {
  rule = "only an executive signs, in their own name"
  by_ann = Bid { ..ready_bid(), signature: signature_of("ann") }
  expect broken_by_saving(:executive, ready_bid(), by_ann) == ""
  expect broken_by_saving(each(:viewer, :estimator, :admin), ready_bid(), by_ann) == rule
  expect broken_by_saving(:executive, ready_bid(), signed_bid()) == rule
  expect broken_by_saving(:executive, signed_bid(), signed_bid().unsigned()) == ""
  expect broken_by_saving(:estimator, signed_bid(), signed_bid().unsigned()) == rule
}

test "a change to the terms cancels the signature, and makes a new revision" {
  rule = "a change to the terms cancels the signature"
  expect broken_by_saving(:estimator, signed_bid(), revised(signed_bid())) == ""
  expect broken_by_saving(:estimator, signed_bid(), Bid { ..swapped(signed_bid()), revision: 2 })
    == rule
  expect broken_by_saving(:estimator, ready_bid(), swapped(ready_bid())) == rule
  expect broken_by_saving(:estimator, ready_bid(), Bid { ..ready_bid(), revision: 0 }) == rule
}

test "a signature isn't replaced, and isn't withdrawn without a new revision" {
  rule = "a revision is signed at most once"
  by_ann = Bid { ..ready_bid(), signature: signature_of("ann"), revision: each(1, 2) }
  expect broken_by_saving(:executive, signed_bid(), by_ann) == rule
  expect broken_by_saving(:executive, signed_bid(), ready_bid()) == rule
  expect broken_by_saving(:executive, signed_bid(), Bid { ..ready_bid(), revision: 2 }) == ""
}

test "an archived bid can only be restored" {
  archived = Bid { ..ready_bid(), is_archived: true }
  expect broken_by_saving(:estimator, archived, ready_bid()) == ""
  expect broken_by_saving(:estimator, archived, revised(archived))
    == "an archived bid doesn't change"
}

test "every change to a bid is in its history" {
  expect broken_by(
    :estimator,
    ready_bid(),
    db => db.bids.put("1", Private("1", revised(ready_bid()))),
  ) == "every change to a bid is in its history"
}

test "people only add to the history, in their own name" {
  rule = "people only add to the history, in their own name"
  expect broken_by(:executive, ready_bid(), db => record(edit db, "second", "ann")) == ""
  expect broken_by(:admin, ready_bid(), db => record(edit db, "second", "bo")) == rule
  expect broken_by(:admin, ready_bid(), db => record(edit db, "first", "ann")) == rule
  expect broken_by(:admin, ready_bid(), db => db.history.remove(("1", "first"))) == rule
}
