// Listing bids, and starting, renaming or archiving one.
import calls { Edit }
import fields
import server/backend { Tx, User }
import ./access
import ./bid { Bid, Details }
import ./changes
import ./state { State }

pub data ListedBid { key id: Text, project: Text, client: Text, due: Moment }
pub ListedBid is fields.Fields

export query list(user: User, db: State) -> List<ListedBid> {
  access.all_bids(db, user).map(((id, saved)) => {
    Details { project, client, due } = saved.details
    ListedBid { id, project, client, due }
  })
}

// Returns the new bid's id.
export mutation start(user: User, edit db: State, edit tx: Tx, details: Details) -> Text {
  access.permit(user, :estimate)
  id = tx.new_id()
  if db.bids.has(id) { panic("an id is never given out twice") }
  changes.save(edit db, edit tx, id, Bid { details }, :change, "started the bid")
  id
}

export mutation update(
  user: User,
  edit db: State,
  edit tx: Tx,
  bid_id: Text,
  change: Edit<Details>,
) -> Details {
  saved = access.bid_to(:estimate, db, user, bid_id)
  details = change.over(saved.details)
  text = describe_update(saved.details, details)
  changes.revise(edit db, edit tx, bid_id, saved, details, saved.sheet, text)
  details
}

fn describe_update(was: Details, now: Details) -> Text {
  var parts = List<Text>()
  if now.project != was.project { parts.push("renamed “{was.project}” to “{now.project}”") }
  if now.client != was.client {
    parts.push("changed the client from {was.client} to {now.client}")
  }

  if now.due > was.due { parts.push("moved the deadline later") }
  if now.due < was.due { parts.push("moved the deadline earlier") }
  parts.join(" and ")
}

export mutation set_archived(
  user: User,
  edit db: State,
  edit tx: Tx,
  bid_id: Text,
  is_archived: Bool,
) {
  access.permit(user, :estimate)
  saved = access.bid(db, user, bid_id)
  if saved.is_archived == is_archived { return }
  text = if is_archived { "archived the bid" } else { "restored the bid" }
  changes.save(edit db, edit tx, bid_id, Bid { ..saved, is_archived }, :change, text)
}
