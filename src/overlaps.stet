// Acknowledging that an item is priced more than once.
import calls { Seen }
import server/backend { Tx, User }
import ./account
import ./as_seen
import ./changes
import ./estimate { Estimate }
import ./labels { label_of }
import ./review { ShownItem }
import ./shape
import ./sheet { Acknowledgment, Item, Remark, Sheet }
import ./state { State }

export mutation acknowledge(
  user: User,
  edit db: State,
  edit tx: Tx,
  bid_id: Text,
  seen: Seen<ShownItem>,
  reason: Remark,
) {
  person = account.name_of(db, user.id)
  changes.edit_sheet(user, edit db, edit tx, bid_id, sheet => {
    acknowledge_seen(edit sheet, seen, reason, person)
  })
}

// Returns the words for the history.
fn acknowledge_seen(edit sheet: Sheet, seen: Seen<ShownItem>, reason: Remark, person: Str) -> Text {
  claim if succeeds { shape.keeps_shape(old sheet, sheet) }

  item = as_seen.item(sheet, seen)
  settle(edit sheet, item.id, reason.trim(), person)
  because = if reason.is_blank() { "" } else { ": {reason.trim()}" }
  "acknowledged the overlap on “{label_of(sheet, item)}”{because}"
}

fn settle(edit sheet: Sheet, id: Int, reason: Remark, person: Str) {
  // Any open overlap can be acknowledged. That settles it, and changes no part of the total.
  claim succeeds
    == ((old sheet).items.first_where(it => it.id == id) is some(item)
      and Estimate(old sheet).coverage(item) is :overlap)
  claim if succeeds {
    any item in sheet.items {
      item.id == id and Estimate(sheet).coverage(item) is :acknowledged
    }
  }

  claim Estimate(sheet).cost() == Estimate(old sheet).cost()
    and identical(sheet.markups, (old sheet).markups)
  claim shape.keeps_shape(old sheet, sheet)

  estimate = Estimate(sheet)
  if estimate.coverage(sheet.item(id)) is not :overlap {
    fail calls.invalid("“{label_of(sheet, sheet.item(id))}” has no overlap to acknowledge.")
  }

  edit item = sheet.item(id)
  item.acknowledgment = Acknowledgment { charges: estimate.charges(item), reason, person }
}

export mutation reopen(
  user: User,
  edit db: State,
  edit tx: Tx,
  bid_id: Text,
  seen: Seen<ShownItem>,
) {
  changes.edit_sheet(user, edit db, edit tx, bid_id, sheet => {
    item = as_seen.item(sheet, seen)
    if Estimate(sheet).coverage(item) is not :acknowledged {
      fail calls.invalid("“{label_of(sheet, item)}” has no acknowledged overlap.")
    }

    sheet.item(item.id).acknowledgment = none
    "reopened the overlap on “{label_of(sheet, item)}”"
  })
}

// ## What's proved

// However many edits lead from `was` to `now`, an acknowledgment that holds at both ends has quotes
// whose prices and items are what they were.
pub proof fn acknowledgment_is_for_the_same_work(was: Sheet, now: Sheet, given: Item, kept: Item) {
  require shape.is_well_formed(was) and shape.keeps_shape(was, now)
  require Estimate(was).coverage(given) is :acknowledged
  require Estimate(now).coverage(kept) is :acknowledged
    and kept.acknowledgment == given.acknowledgment

  claim every quote in now.quotes {
    if quote.is_chosen and quote.offer.item_ids.has(kept.id) {
      any earlier in was.quotes {
        earlier.id == quote.id
          and earlier.offer.price == quote.offer.price
          and earlier.offer.item_ids == quote.offer.item_ids
      }
    }
  }

  acknowledgment_is_for_these_prices(now, kept)
  acknowledgment_lists_no_other_price(was, given)
}

// ## Steps for that proof
// These add no rule. Both follow from `estimate.present_prices_settle_an_overlap`, but find a quote
// by its id, since two sheets may have it in different positions.

// An acknowledgment doesn't stretch to a quote, a price or a scope that its author didn't see.
proof fn acknowledgment_is_for_these_prices(sheet: Sheet, item: Item) {
  claim if Estimate(sheet).coverage(item) is :acknowledged {
    item.acknowledgment is some(seen)
      and (every quote in sheet.quotes {
        if quote.is_chosen and quote.offer.item_ids.has(item.id) {
          any listed in seen.charges.quotes {
            listed.id == quote.id
              and listed.price == quote.offer.price
              and listed.scope_revision == quote.scope_revision
          }
        }
      })
      and seen.charges.allowance == item.allowance?.amount
  }
}

// Nor does it hold once a quote that it lists has left the overlap, even if others are still in it.
proof fn acknowledgment_lists_no_other_price(sheet: Sheet, item: Item) {
  claim if Estimate(sheet).coverage(item) is :acknowledged and item.acknowledgment is some(seen) {
    every listed in seen.charges.quotes {
      any quote in sheet.quotes {
        quote.id == listed.id
          and quote.offer.price == listed.price
          and quote.scope_revision == listed.scope_revision
          and quote.is_chosen
          and quote.offer.item_ids.has(item.id)
      }
    }
  }
}
