// Who may see and do what. Queries and mutations get their rows from these functions, and don't
// test the user themselves.
import calls
import server/backend { User }
import server/private_rows { Private }
import ./bid { Bid }
import ./roles { Action }
import ./state { State }

pub fn may(user: User, action: Action) -> Bool { roles.with_rank(user.role).may(action) }

pub fn permit(user: User, action: Action) {
  if not may(user, action) { fail calls.forbidden(refusal(action)) }
}

table refusal(action: Action) -> Str {
  :see_unsigned => "Viewers can only see a bid once it's signed."
  :estimate     => "Only an estimator can change a bid."
  :comment      => "Viewers can't leave notes."
  :sign         => "Only an executive can sign a bid or withdraw a signature."
  :manage       => "Only an admin can do that."
}

// Returns none if the user may not see this bid.
pub fn open(user: User, stored: Private<Bid>) -> Bid? {
  if may(user, :see_unsigned) { stored.read(private_rows.read_as(stored.owner)) } else { none }
}

// Every bid that the user may see, with its id.
pub fn all_bids(db: State, user: User) -> List<(Text, Bid)> {
  db.bids.all().to_list().filter_map(((id, stored)) => (copy id, try open(user, stored)))
}
