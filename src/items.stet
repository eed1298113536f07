// The list of required work.
import calls { Edit, Seen }
import unicode
import server/backend { Tx, User }
import ../share/money { dollars }
import ../share/wording { listing }
import ./as_seen
import ./changes
import ./labels { label_of }
import ./review { ShownItem }
import ./shape { is_listed, keeps_shape, work_key }
import ./sheet { Item, Name, Quote, Sheet, Work, is_same_name, max_items, name_key, tidy }
import ./state { State }

// `lines` has an item on each line, so that a list can be pasted in.
export mutation add(
  user: User,
  edit db: State,
  edit tx: Tx,
  bid_id: Text,
  trade: Name,
  lines: Text,
) {
  changes.edit_sheet(user, edit db, edit tx, bid_id, sheet => {
    names = lines.lines().map(line => Text(unicode.trim(line))).filter(name => not name.is_empty())
    if names.is_empty() {
      fail calls.invalid("Enter at least one item.", field: "lines")
    }

    if sheet.items.size + names.size > max_items {
      fail calls.invalid("A bid can list up to {max_items} items.")
    }

    spec was = sheet
    for done, name in names {
      invariant sheet.items.size == was.items.size + done and keeps_shape(was, sheet)

      add_item(edit sheet, trade, name)
    }

    "added to {tidy(trade)}: {listing(names)}"
  })
}

export mutation update(
  user: User,
  edit db: State,
  edit tx: Tx,
  bid_id: Text,
  id: Int,
  change: Edit<Work>,
) -> Work {
  changes.edit_sheet_with_reply(user, edit db, edit tx, bid_id, sheet => {
    was = copy sheet.item(id)
    typed = change.over(was.work)
    work = checked_work(sheet, id, typed.trade, typed.name)
    set_work(edit sheet, id, work)
    text = "changed “{was.work.name}” ({was.work.trade}) to “{work.name}” ({work.trade})"
    (work, text)
  })
}

export mutation remove(
  user: User,
  edit db: State,
  edit tx: Tx,
  bid_id: Text,
  seen: Seen<ShownItem>,
) {
  changes.edit_sheet(user, edit db, edit tx, bid_id, sheet => {
    item = as_seen.item_for_removal(sheet, seen)

    // A chosen quote with no items would be in the total, and nowhere on the grid.
    if sheet.quotes.first_where(quote => quote.offer.item_ids == [item.id]) is some(quote) {
      fail calls.invalid(
        "That's all that {quote.offer.company} quoted for. Edit or remove their quote first."
      )
    }

    label = label_of(sheet, item)
    remove_item(edit sheet, item.id)
    match item.allowance {
      some(guess) => "removed “{label}” and its allowance of {dollars(guess.amount)}"
      none => "removed “{label}”"
    }
  })
}

fn add_item(edit sheet: Sheet, trade: Str, name: Str) {
  proved require sheet.items.size < max_items
  claim if succeeds {
    keeps_shape(old sheet, sheet) and sheet.items.size == (old sheet).items.size + 1
  }

  id = sheet.new_id()
  place(edit sheet, Item { id, work: checked_work(sheet, id, trade, name) })
}

fn set_work(edit sheet: Sheet, id: Int, work: Work) {
  claim if has_no_twin(old sheet, id, work) { keeps_shape(old sheet, sheet) }

  was = copy sheet.item(id)
  if work.trade == was.work.trade {
    sheet.item(id).work = work
  } else {
    sheet.items.retain(item => item.id != id)
    place(edit sheet, Item { ..was, work })
    prove every item in (old sheet).items { is_listed(sheet.items, item.id) }
  }
}

fn remove_item(edit sheet: Sheet, id: Int) {
  claim if every quote in (old sheet).quotes { quote.offer.item_ids != [id] } {
    keeps_shape(old sheet, sheet)
  }

  sheet.items.retain(item => item.id != id)
  sheet.quotes = sheet.quotes.map(quote => without_item(quote, id))
}

fn without_item(quote: Quote, id: Int) -> Quote {
  spec was = quote.offer.item_ids
  claim result.id == quote.id and shape.follows_scope(quote, result)
  claim every other in result.offer.item_ids { other != id and was.has(other) }
  claim if was.all_distinct(it => it) { result.offer.item_ids.all_distinct(it => it) }
  claim if was.all_distinct(it => it) and was.size > 0 and was != [id] {
    result.offer.item_ids.size > 0
  }

  var left = copy quote.offer
  left.item_ids.retain(other => other != id)
  quote.with_offer(left)
}

spec fn has_no_twin(sheet: Sheet, id: Int, work: Work) -> Bool {
  every item in sheet.items { item.id == id or work_key(item.work) != work_key(work) }
}

// Spells the trade as its other items do. Work that's listed twice could be priced twice with no
// overlap to show for it, so that's refused.
fn checked_work(sheet: Sheet, id: Int, trade: Str, name: Str) -> Work {
  claim if succeeds { has_no_twin(sheet, id, result) }

  work = Work { trade: tidy(trade), name: tidy(name) }
  others = sheet.items.filter(item => item.id != id and is_same_name(item.work.trade, work.trade))
  key = name_key(work.name)
  if others.first_where(item => name_key(item.work.name) == key) is some(twin) {
    fail calls.invalid("“{twin.work.name}” is already listed under {twin.work.trade}.")
  }

  Work { ..work, trade: others.first()?.work.trade else work.trade }
}

// Each trade's items stay together, in the order that they were added.
fn place(edit sheet: Sheet, take item: Item) {
  last_of_trade = sheet.items.find_last_where(other => other.work.trade == item.work.trade)
  sheet.items.insert(last_of_trade.map(at => at + 1) else sheet.items.size, item)
}
