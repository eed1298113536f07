// An executive signs a bid, or withdraws the signature.
import calls { CallError, Seen }
import server/backend { Tx, User }
import ../share/money { dollars }
import ./access
import ./bid { Bid, Signature, Unsignable }
import ./changes
import ./review { Proposal }
import ./state { State }

export mutation sign(user: User, edit db: State, edit tx: Tx, bid_id: Text, seen: Seen<Proposal>) {
  saved = access.bid_to(:sign, db, user, bid_id)
  Proposal { revision, total } = seen.value
  signed = saved.signed(revision, Signature { by: user.id, at: tx.now, total }) catch reason {
    fail refusal(saved, reason)
  }

  changes.save(edit db, edit tx, bid_id, signed, :signature, "signed for {dollars(total)}")
}

// The code tells the page that the person now knows of the change, so their next press goes
// through.
fn refusal(saved: Bid, reason: Unsignable) -> CallError {
  total = dollars(saved.estimate().total())
  match reason {
    :outdated => calls.invalid(
      "The bid changed after you saw it, so it wasn't signed. It now comes to {total}."
    ).with_code("changed_elsewhere")
    :already_signed => calls.invalid("This bid has already been signed.")
    :not_ready => calls.invalid(
      "A bid can't be signed until its work is listed, every item is covered and every overlap is acknowledged."
    )
  }
}

export mutation withdraw(
  user: User,
  edit db: State,
  edit tx: Tx,
  bid_id: Text,
  seen: Seen<Proposal>,
) {
  saved = access.bid_to(:sign, db, user, bid_id)
  if saved.signature is none { fail calls.invalid("This bid isn't signed any more.") }
  seen.check_unchanged(Proposal(saved))
  changes.save(edit db, edit tx, bid_id, saved.unsigned(), :withdrawal, "withdrew the signature")
}
