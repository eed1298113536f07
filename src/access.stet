// Who may see and do what. Queries and mutations get their rows from these functions, and don't
// test the user themselves.
import calls
import server/backend { User }
import server/private_rows { Private }
import ./bid { Bid }
import ./roles { Action }
import ./state { Event, EventKind, State }

pub fn may(user: User, action: Action) -> Bool { roles.with_rank(user.role).may(action) }

pub fn permit(user: User, action: Action) {
  if not may(user, action) { fail calls.forbidden(refusal(action)) }
}

table refusal(action: Action) -> Str {
  :see_unsigned => "Viewers can only see a bid once it's signed."
  :estimate     => "Only an estimator can change a bid."
  :comment      => "Viewers can't leave notes."
  :sign         => "Only an executive can sign a bid or withdraw a signature."
  :manage       => "Only an admin can do that."
}

// Returns none if the user may not see this bid.
pub fn open(user: User, stored: Private<Bid>) -> Bid? {
  // A viewer is never handed a bid that isn't signed.
  claim if result is some(found) and user.role < 1 { found.signature is not none }

  saved = try stored.read(private_rows.read_as(stored.owner))
  if saved.signature is not none or may(user, :see_unsigned) { saved } else { none }
}

// A bid that's hidden gets the same answer as one that doesn't exist.
pub fn bid(db: State, user: User, id: Str) -> Bid {
  if db.bids.get(id) is some(stored) and open(user, stored) is some(saved) { return saved }
  fail calls.not_found("There's no such bid, or it can't be shown to you until it's signed.")
}

// Returns a bid that the user may do `action` to. Otherwise the page shows why they may not.
pub fn bid_to(action: Action, db: State, user: User, id: Str) -> Bid {
  permit(user, action)
  saved = bid(db, user, id)
  if saved.is_archived {
    fail calls.forbidden("This bid is archived. An estimator has to restore it first.")
  }

  saved
}

// Up to `count` events of these kinds, with their ids, newest first.
pub fn latest_events(
  db: State,
  user: User,
  bid_id: Str,
  count: Int,
  kinds: [EventKind],
) -> List<(Text, Event)> {
  // Only someone who may see a bid gets its history.
  claim if succeeds { bid(db: _, user: user, id: bid_id) returned _ }

  _ = bid(db, user, bid_id)
  reader = private_rows.read_as(bid_id)
  var found = List<(Text, Event)>()
  for row in db.history.all().under(bid_id).reversed() {
    if found.size >= count { break }
    stored = row.value()
    event = stored.read(reader) else panic("an event belongs to its bid")
    if kinds.has(event.kind) { found.push((row.key().1, event)) }
  }

  found
}
