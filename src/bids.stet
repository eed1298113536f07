// Listing bids, and starting one.
import fields
import server/backend { Tx, User }
import server/private_rows { Private }
import ./access
import ./bid { Bid, Details }
import ./state { State }

pub data ListedBid { key id: Text, project: Text, client: Text, due: Moment }
pub ListedBid is fields.Fields

export query list(user: User, db: State) -> List<ListedBid> {
  access.all_bids(db, user).map(((id, saved)) => {
    Details { project, client, due } = saved.details
    ListedBid { id, project, client, due }
  })
}

// Returns the new bid's id.
export mutation start(user: User, edit db: State, edit tx: Tx, details: Details) -> Text {
  access.permit(user, :estimate)
  id = tx.new_id()
  db.bids.insert(id, Private(id, Bid { details }))
  id
}
