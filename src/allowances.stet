// Filling a gap with the estimators' own guess.
import calls { Edit, Seen }
import server/backend { Tx, User }
import ../share/money { dollars }
import ./as_seen
import ./changes
import ./estimate { Estimate }
import ./labels { label_of }
import ./review { ShownItem }
import ./sheet { Allowance }
import ./state { State }

export mutation add(
  user: User,
  edit db: State,
  edit tx: Tx,
  bid_id: Text,
  item_id: Int,
  allowance: Allowance,
) {
  changes.edit_sheet(user, edit db, edit tx, bid_id, sheet => {
    label = label_of(sheet, sheet.item(item_id))
    if Estimate(sheet).coverage(sheet.item(item_id)) is not :gap {
      fail calls.invalid("Someone has just covered “{label}”, so it needs no allowance.")
    }

    sheet.item(item_id).allowance = allowance
    "allowed {dollars(allowance.amount)} for “{label}”"
  })
}

export mutation update(
  user: User,
  edit db: State,
  edit tx: Tx,
  bid_id: Text,
  item_id: Int,
  change: Edit<Allowance>,
) -> Allowance {
  changes.edit_sheet_with_reply(user, edit db, edit tx, bid_id, sheet => {
    label = label_of(sheet, sheet.item(item_id))
    edit item = sheet.item(item_id)
    was = copy (item.allowance else fail calls.not_found("Someone has removed that allowance."))
    now = change.over(was)
    item.allowance = now
    (now, describe_update(label, was, now))
  })
}

export mutation remove(
  user: User,
  edit db: State,
  edit tx: Tx,
  bid_id: Text,
  seen: Seen<ShownItem>,
) {
  changes.edit_sheet(user, edit db, edit tx, bid_id, sheet => {
    item = as_seen.item_for_removal(sheet, seen)
    allowance = item.allowance else fail calls.not_found("That item has no allowance.")
    sheet.item(item.id).allowance = none
    "removed the allowance of {dollars(allowance.amount)} for “{label_of(sheet, item)}”"
  })
}

fn describe_update(label: Str, was: Allowance, now: Allowance) -> Text {
  if now.amount == was.amount { return "changed the basis of the allowance for “{label}”" }
  "changed the allowance for “{label}” from {dollars(was.amount)} to {dollars(now.amount)}"
}
