// Proves that a viewer can't read a bid that isn't signed. Nothing calls this code.
import server/backend { User }
import server/private_rows { Private }
import ./bid { Bid }
import ./history
import ./review
import ./state { State }

type Outcome<T, E> = replied(T) | refused(E)

fn outcome<T, E>(ask: fn() -> T fails E) -> Outcome<T, E> {
  :replied(ask() catch refusal { return :refused(refusal) })
}

// A viewer who asks for such a bid, or for its history, gets just what an empty server would say.
pub fn unsigned_bid_seems_not_to_exist(
  edit db: State,
  user: User,
  id: Text,
  hidden: Bid,
  count: u16,
) -> ProofOnly<Bool> fails nothing {
  claim result

  if user.role >= 1 or hidden.signature is not none { return proof_only(true) }
  db.bids.put(id, Private(id, hidden))
  empty = State {}
  bid_here = outcome(() => review.of_bid(user, db, id))
  bid_there = outcome(() => review.of_bid(user, empty, id))
  history_here = outcome(() => history.latest(user, db, id, count))
  history_there = outcome(() => history.latest(user, empty, id, count))
  proof_only(identical(bid_here, bid_there) and identical(history_here, history_there))
}
