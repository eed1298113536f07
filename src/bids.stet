// Listing bids, and starting, renaming or archiving one.
import calls { Edit }
import fields
import server/backend { Tx, User }
import ../share/pricing { lump_sum }
import ./access
import ./bid { Bid, Details }
import ./changes
import ./review { Summary }
import ./shape
import ./sheet { Item, Markup, MarkupRule, Sheet }
import ./state { State }

pub data ListedBid { key id: Text, project: Text, client: Text, due: Moment, summary: Summary }
pub ListedBid is fields.Fields

export query list(user: User, db: State, is_archived: Bool = false) -> List<ListedBid> {
  // A viewer's list has only signed bids.
  claim if succeeds and user.role < 1 {
    every row in result { row.summary.status is :signed }
  }

  // Bids are opened one at a time, since years of them wouldn't fit in a request's memory.
  db.bids.all().keys().filter_map(id => {
    saved = try access.open(user, try db.bids.get(id))
    if saved.is_archived != is_archived { return none }
    Details { project, client, due } = saved.details
    ListedBid { id, project, client, due, summary: Summary(saved) }
  })
}

// Whether the user's list of archived bids has any. This stops at the first, and adds nothing up.
export query has_archived(user: User, db: State) -> Bool {
  for id in db.bids.all().keys() {
    if db.bids.get(id) is some(stored) and access.open(user, stored)?.is_archived == true {
      return true
    }
  }

  false
}

// Returns the new bid's id. `work_from` is the id of a bid whose work and markups it starts with.
export mutation start(
  user: User,
  edit db: State,
  edit tx: Tx,
  work_from: Text?,
  details: Details,
) -> Text {
  access.permit(user, :estimate)
  var sheet = Sheet {}, text = "started the bid"
  if work_from is some(id) {
    sheet = work_of(access.bid(db, user, id).sheet)

    // This doesn't name the other bid, which a viewer may not be allowed to know of.
    taken = if sheet.markups.is_empty() { "the work" } else { "the work and the markups" }
    text.add(" with {taken} of an earlier one")
  }

  changes.start(edit db, edit tx, Bid { details, sheet }, text)
}

// A new sheet with the same work and markups, and no prices or lump sums.
fn work_of(earlier: Sheet) -> Sheet {
  claim if shape.is_well_formed(earlier) { shape.is_well_formed(result) }

  items = List.filled_by(earlier.items.size, i => Item { id: i + 1, work: earlier.items[i].work })
  markups = List.filled_by(earlier.markups.size, i => Markup {
    id: items.size + i + 1,
    rule: without_sum(earlier.markups[i].rule),
  })

  Sheet { items, markups, next_id: earlier.items.size + earlier.markups.size + 1 }
}

fn without_sum(rule: MarkupRule) -> MarkupRule {
  if rule.pricing is :lump_sum(_) { MarkupRule { ..rule, pricing: lump_sum(none) } } else { rule }
}

export mutation update(
  user: User,
  edit db: State,
  edit tx: Tx,
  bid_id: Text,
  change: Edit<Details>,
) -> Details {
  saved = access.bid_to(:estimate, db, user, bid_id)
  details = change.over(saved.details)
  text = describe_update(saved.details, details)
  changes.revise(edit db, edit tx, bid_id, saved, details, saved.sheet, text)
  details
}

fn describe_update(was: Details, now: Details) -> Text {
  var parts = List<Text>()
  if now.project != was.project { parts.push("renamed “{was.project}” to “{now.project}”") }
  if now.client != was.client {
    parts.push("changed the client from {was.client} to {now.client}")
  }

  if now.due > was.due { parts.push("moved the deadline later") }
  if now.due < was.due { parts.push("moved the deadline earlier") }
  parts.join(" and ")
}

export mutation set_archived(
  user: User,
  edit db: State,
  edit tx: Tx,
  bid_id: Text,
  is_archived: Bool,
) {
  access.permit(user, :estimate)
  saved = access.bid(db, user, bid_id)
  if saved.is_archived == is_archived { return }
  text = if is_archived { "archived the bid" } else { "restored the bid" }
  changes.save(edit db, edit tx, bid_id, Bid { ..saved, is_archived }, :change, text)
}
