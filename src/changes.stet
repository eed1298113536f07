// Saves a change to a bid together with its line in the history.
import calls { CallError }
import server/backend { Tx, User }
import server/private_rows { Private }
import ./access
import ./bid { Bid, Details }
import ./shape
import ./sheet { Sheet }
import ./state { Event, EventKind, State }

// Returns the new bid's id.
pub fn start(edit db: State, edit tx: Tx, new_bid: Bid, text: Str) -> Text {
  id = tx.new_id()
  if db.bids.has(id) { panic("an id is never given out twice") }
  save(edit db, edit tx, id, new_bid, :change, text)
  id
}

// `text` follows the person's name, as in "Ann started the bid".
pub fn save(edit db: State, edit tx: Tx, id: Str, now: Bid, kind: EventKind, text: Str) {
  db.bids.put(id, Private(id, now))
  record(edit db, edit tx, id, now, kind, text)
}

pub fn record(edit db: State, edit tx: Tx, id: Str, now: Bid, kind: EventKind, text: Str) {
  event = Event { kind, by: tx.user_id, at: tx.now, text, total: now.estimate().total() }
  db.history.insert((id, tx.new_id()), Private(id, event))
}

// Saves an edit, unless it changes nothing.
pub fn revise(
  edit db: State,
  edit tx: Tx,
  id: Str,
  was: Bid,
  details: Details,
  sheet: Sheet,
  text: Str,
) {
  proved require shape.keeps_shape(was.sheet, sheet)

  now = was.revised(details, sheet)
  if now == was { return }
  kind: EventKind = if now.signature == was.signature { :change } else { :cancellation }
  save(edit db, edit tx, id, now, kind, text)
}

// Has an estimator edit a bid's sheet. `change` returns the words for the history.
pub fn edit_sheet(
  user: User,
  edit db: State,
  edit tx: Tx,
  id: Str,
  change: fn(edit Sheet) -> Text fails CallError,
) {
  edit_sheet_with_reply(user, edit db, edit tx, id, sheet => ((), change(edit sheet)))
}

// The same, for a mutation that has to send its form the value as it's saved. `change` returns that
// reply, and then the words for the history.
pub fn edit_sheet_with_reply<T: Owned>(
  user: User,
  edit db: State,
  edit tx: Tx,
  id: Str,
  change: fn(edit Sheet) -> (T, Text) fails CallError,
) -> T {
  saved = access.bid_to(:estimate, db, user, id)
  var sheet = copy saved.sheet
  (reply, text) = change(edit sheet)
  revise(edit db, edit tx, id, saved, saved.details, sheet, text)
  reply
}
