// The list of required work.
import calls { Edit, Seen }
import unicode
import server/backend { Tx, User }
import ../share/money { dollars }
import ../share/wording { listing }
import ./changes
import ./estimate { Estimate }
import ./review { ShownItem }
import ./sheet { Item, Name, Sheet, Work, is_same_name, max_items, tidy }
import ./state { State }

// `lines` has an item on each line, so that a list can be pasted in.
export mutation add(
  user: User,
  edit db: State,
  edit tx: Tx,
  bid_id: Text,
  trade: Name,
  lines: Text,
) {
  changes.edit_sheet(user, edit db, edit tx, bid_id, sheet => {
    names = lines.lines().map(line => Text(unicode.trim(line))).filter(name => not name.is_empty())
    if names.is_empty() {
      fail calls.invalid("Enter at least one item.", field: "lines")
    }

    if sheet.items.size + names.size > max_items {
      fail calls.invalid("A bid can list up to {max_items} items.")
    }

    for name in names {
      id = sheet.new_id()
      place(edit sheet, Item { id, work: checked_work(sheet, id, trade, name) })
    }

    "added to {tidy(trade)}: {listing(names)}"
  })
}

export mutation update(
  user: User,
  edit db: State,
  edit tx: Tx,
  bid_id: Text,
  id: Int,
  change: Edit<Work>,
) -> Work {
  var saved: Work? = none
  changes.edit_sheet(user, edit db, edit tx, bid_id, sheet => {
    was = copy sheet.item(id)
    typed = change.over(was.work)
    work = checked_work(sheet, id, typed.trade, typed.name)
    if work.trade == was.work.trade {
      sheet.item(id).work = work
    } else {
      sheet.items.retain(item => item.id != id)
      place(edit sheet, Item { ..was, work })
    }

    saved = work
    "changed “{was.work.name}” ({was.work.trade}) to “{work.name}” ({work.trade})"
  })

  saved else panic("the edit has run")
}

export mutation remove(
  user: User,
  edit db: State,
  edit tx: Tx,
  bid_id: Text,
  seen: Seen<ShownItem>,
) {
  changes.edit_sheet(user, edit db, edit tx, bid_id, sheet => {
    item = review.unchanged_item(sheet, seen)

    // A chosen quote with no items would be in the total, and nowhere on the grid.
    if sheet.quotes.first_where(quote => quote.offer.item_ids == [item.id]) is some(quote) {
      fail calls.invalid(
        "That's all that {quote.offer.company} quoted for. Edit or remove their quote first."
      )
    }

    sheet.items.retain(other => other.id != item.id)
    for edit quote in sheet.quotes { quote.offer.item_ids.retain(id => id != item.id) }
    match item.allowance {
      some(guess) => "removed “{item.work.name}” and its allowance of {dollars(guess.amount)}"
      none => "removed “{item.work.name}”"
    }
  })
}

// Spells the trade as its other items do. Work that's listed twice could be priced twice with no
// overlap to show for it, so that's refused.
fn checked_work(sheet: Sheet, id: Int, trade: Str, name: Str) -> Work {
  work = Work { trade: tidy(trade), name: tidy(name) }
  others = sheet.items.filter(item => item.id != id and is_same_name(item.work.trade, work.trade))
  if others.first_where(item => is_same_name(item.work.name, work.name)) is some(twin) {
    fail calls.invalid("“{twin.work.name}” is already listed under {twin.work.trade}.")
  }

  Work { ..work, trade: others.first()?.work.trade else work.trade }
}

// Each trade's items stay together, in the order that they were added.
fn place(edit sheet: Sheet, take item: Item) {
  last_of_trade = sheet.items.find_last_where(other => other.work.trade == item.work.trade)
  sheet.items.insert(last_of_trade.map(at => at + 1) else sheet.items.size, item)
}
