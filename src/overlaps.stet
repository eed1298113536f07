// Acknowledging that an item is priced more than once.
import calls { Seen }
import server/backend { Tx, User }
import ./account
import ./as_seen
import ./changes
import ./estimate { Estimate }
import ./labels { label_of }
import ./review { ShownItem }
import ./shape
import ./sheet { Acknowledgment, Item, Remark, Sheet }
import ./state { State }

export mutation acknowledge(
  user: User,
  edit db: State,
  edit tx: Tx,
  bid_id: Text,
  seen: Seen<ShownItem>,
  reason: Remark,
) {
  person = account.name_of(db, user.id)
  changes.edit_sheet(user, edit db, edit tx, bid_id, sheet => {
    acknowledge_seen(edit sheet, seen, reason, person)
  })
}

// Returns the words for the history.
fn acknowledge_seen(edit sheet: Sheet, seen: Seen<ShownItem>, reason: Remark, person: Str) -> Text {
  claim if succeeds { shape.keeps_shape(old sheet, sheet) }

  item = as_seen.item(sheet, seen)
  settle(edit sheet, item.id, reason.trim(), person)
  because = if reason.is_blank() { "" } else { ": {reason.trim()}" }
  "acknowledged the overlap on “{label_of(sheet, item)}”{because}"
}

fn settle(edit sheet: Sheet, id: Int, reason: Remark, person: Str) {
  // Any open overlap can be acknowledged. That settles it, and changes no part of the total.
  claim succeeds
    == ((old sheet).items.first_where(it => it.id == id) is some(item)
      and Estimate(old sheet).coverage(item) is :overlap)
  claim if succeeds {
    any item in sheet.items {
      item.id == id and Estimate(sheet).coverage(item) is :acknowledged
    }
  }

  claim Estimate(sheet).cost() == Estimate(old sheet).cost()
    and identical(sheet.markups, (old sheet).markups)
  claim shape.keeps_shape(old sheet, sheet)

  estimate = Estimate(sheet)
  if estimate.coverage(sheet.item(id)) is not :overlap {
    fail calls.invalid("“{label_of(sheet, sheet.item(id))}” has no overlap to acknowledge.")
  }

  edit item = sheet.item(id)
  item.acknowledgment = Acknowledgment { charges: estimate.charges(item), reason, person }
}

export mutation reopen(
  user: User,
  edit db: State,
  edit tx: Tx,
  bid_id: Text,
  seen: Seen<ShownItem>,
) {
  changes.edit_sheet(user, edit db, edit tx, bid_id, sheet => {
    item = as_seen.item(sheet, seen)
    if Estimate(sheet).coverage(item) is not :acknowledged {
      fail calls.invalid("“{label_of(sheet, item)}” has no acknowledged overlap.")
    }

    sheet.item(item.id).acknowledgment = none
    "reopened the overlap on “{label_of(sheet, item)}”"
  })
}

// ## What's proved

// However many edits lead from `was` to `now`, an acknowledgment that holds at both ends has quotes
// whose prices and items are what they were.
pub proof fn acknowledgment_is_for_the_same_work(was: Sheet, now: Sheet, given: Item, kept: Item) {
  require shape.is_well_formed(was) and shape.keeps_shape(was, now)
  require Estimate(was).coverage(given) is :acknowledged
  require Estimate(now).coverage(kept) is :acknowledged
    and kept.acknowledgment == given.acknowledgment

  claim every quote in now.quotes {
    if quote.is_chosen and quote.offer.item_ids.has(kept.id) {
      any earlier in was.quotes {
        earlier.id == quote.id
          and earlier.offer.price == quote.offer.price
          and earlier.offer.item_ids == quote.offer.item_ids
      }
    }
  }

  estimate.acknowledgment_is_for_these_prices(now, kept)
  estimate.acknowledgment_lists_no_other_price(was, given)
}
