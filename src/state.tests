// These tests break each rule in `State.rules` on purpose. The mutations never do, so nothing else
// would notice if a rule were weakened or removed.
import ./bid { Details }

// Returns whether the rules let Ann, in this role, make this edit.
fn is_allowed(role: Role, make_edit: fn(edit State)) -> Bool {
  before = State {}
  var after = copy before, tx = saved_state.fake_tx("ann", Moment.epoch(), role.rank())
  make_edit(edit after)
  saved_state.run_rules(before, after, edit tx)
  tx.broken_rule is none
}

test "only an admin can set someone else's name" {
  expect is_allowed(:viewer, db => db.names.put("ann", "Ann"))
  expect not is_allowed(:executive, db => db.names.put("bo", "Bo"))
  expect is_allowed(:admin, db => db.names.put("bo", "Bo"))
}

test "only an estimator changes a bid" {
  library = Bid { details: Details { project: "Library", client: "City", due: Moment.epoch() } }
  expect is_allowed(each(:estimator, :admin), db => db.bids.put("1", Private("1", library)))
  expect not is_allowed(each(:viewer, :executive), db => db.bids.put("1", Private("1", library)))
}
