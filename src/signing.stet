// An executive signs a bid, or withdraws the signature.
import calls { CallError, Seen }
import server/backend { Tx, User }
import ../share/money { dollars }
import ./access
import ./bid { Bid, Signature, Unsignable }
import ./changes
import ./review { Proposal }
import ./roles
import ./state { State }

export mutation sign(user: User, edit db: State, edit tx: Tx, bid_id: Text, seen: Seen<Proposal>) {
  // An executive can sign just when the bid is finished, and is still the one that they saw.
  claim succeeds
    == (roles.with_rank(user.role) is :executive
      and (old db).bid(bid_id) is some(was)
      and was.revision == seen.value.revision
      and was.estimate().total() == seen.value.total
      and was.estimate().is_ready()
      and was.signature is none
      and not was.is_archived)

  // What's saved is that same bid, with their signature for the total that they saw.
  claim if succeeds {
    (old db).bid(bid_id) is some(was)
      and db.bid(bid_id)
        == Bid { ..was, signature: Signature { by: user.id, at: tx.now, total: seen.value.total } }
  }

  saved = access.bid_to(:sign, db, user, bid_id)
  Proposal { revision, total } = seen.value
  signed = saved.signed(revision, Signature { by: user.id, at: tx.now, total }) catch reason {
    fail refusal(saved, reason)
  }

  changes.save(edit db, edit tx, bid_id, signed, :signature, "signed for {dollars(total)}")
}

// The code tells the page that the person now knows of the change, so their next press goes
// through.
fn refusal(saved: Bid, reason: Unsignable) -> CallError {
  total = dollars(saved.estimate().total())
  match reason {
    :outdated => calls.invalid(
      "The bid changed after you saw it, so it wasn't signed. It now comes to {total}."
    ).with_code("changed_elsewhere")
    :already_signed => calls.invalid("This bid has already been signed.")
    :not_ready => calls.invalid(
      "A bid can't be signed until its work is listed, every item is covered, every overlap is acknowledged and every lump sum is priced."
    )
  }
}

export mutation withdraw(
  user: User,
  edit db: State,
  edit tx: Tx,
  bid_id: Text,
  seen: Seen<Proposal>,
) {
  // An executive can withdraw just the signature that they saw.
  claim succeeds
    == (roles.with_rank(user.role) is :executive
      and (old db).bid(bid_id) is some(was)
      and was.revision == seen.value.revision
      and was.signature?.total == seen.value.total
      and not was.is_archived)
  claim if succeeds {
    (old db).bid(bid_id) is some(was)
      and db.bid(bid_id) is some(now)
      and now.revision > was.revision
      and now == Bid { ..was, signature: none, revision: now.revision }
  }

  saved = access.bid_to(:sign, db, user, bid_id)
  if saved.signature is none { fail calls.invalid("This bid isn't signed any more.") }
  seen.check_unchanged(Proposal(saved))
  changes.save(edit db, edit tx, bid_id, saved.unsigned(), :withdrawal, "withdrew the signature")
}
