// Listing bids, and starting, renaming or archiving one.
import calls { Edit }
import fields
import server/backend { Tx, User }
import ./access
import ./bid { Bid, Details }
import ./changes
import ./review { Summary }
import ./state { State }

pub data ListedBid { key id: Text, project: Text, client: Text, due: Moment, summary: Summary }
pub ListedBid is fields.Fields

export query list(user: User, db: State, is_archived: Bool = false) -> List<ListedBid> {
  wanted = access.all_bids(db, user).filter(((_, saved)) => saved.is_archived == is_archived)
  wanted.map(((id, saved)) => {
    Details { project, client, due } = saved.details
    ListedBid { id, project, client, due, summary: Summary(saved) }
  })
}

// Returns the new bid's id.
export mutation start(user: User, edit db: State, edit tx: Tx, details: Details) -> Text {
  access.permit(user, :estimate)
  changes.start(edit db, edit tx, Bid { details }, "started the bid")
}

export mutation update(
  user: User,
  edit db: State,
  edit tx: Tx,
  bid_id: Text,
  change: Edit<Details>,
) -> Details {
  saved = access.bid_to(:estimate, db, user, bid_id)
  details = change.over(saved.details)
  text = describe_update(saved.details, details)
  changes.revise(edit db, edit tx, bid_id, saved, details, saved.sheet, text)
  details
}

fn describe_update(was: Details, now: Details) -> Text {
  var parts = List<Text>()
  if now.project != was.project { parts.push("renamed “{was.project}” to “{now.project}”") }
  if now.client != was.client {
    parts.push("changed the client from {was.client} to {now.client}")
  }

  if now.due > was.due { parts.push("moved the deadline later") }
  if now.due < was.due { parts.push("moved the deadline earlier") }
  parts.join(" and ")
}

export mutation set_archived(
  user: User,
  edit db: State,
  edit tx: Tx,
  bid_id: Text,
  is_archived: Bool,
) {
  access.permit(user, :estimate)
  saved = access.bid(db, user, bid_id)
  if saved.is_archived == is_archived { return }
  text = if is_archived { "archived the bid" } else { "restored the bid" }
  changes.save(edit db, edit tx, bid_id, Bid { ..saved, is_archived }, :change, text)
}
