// Entering subcontractors' quotes, and choosing which to use.
import calls { Edit, Seen }
import server/backend { Tx, User }
import ../share/money { Price, dollars }
import ../share/ticks { with_ticks }
import ../share/wording { listing, possessive }
import ./as_seen
import ./changes
import ./labels { label_among, namesakes_in }
import ./shape
import ./sheet { Name, Offer, Quote, Remark, Sheet, is_same_name, max_quotes, tidy }
import ./state { State }
import ./swap { Swap }

export mutation add(user: User, edit db: State, edit tx: Tx, bid_id: Text, offer: Offer) {
  changes.edit_sheet(user, edit db, edit tx, bid_id, sheet => {
    if sheet.quotes.size >= max_quotes {
      fail calls.invalid("A bid can have up to {max_quotes} quotes.")
    }

    id = sheet.new_id()
    quote = Quote { id, offer: checked_offer(sheet, id, offer) }
    sheet.quotes.push(quote)
    "entered {describe(quote.offer)}, for {quote.offer.item_ids.size.with_noun("item", "items")}"
  })
}

// An offer as an edit sends it. The quote's items become `item_ids` with the `ticks` made on them,
// so an edit can change them in either way:
// - The form leaves `item_ids` as they're saved, and sends the person's own `ticks`. It would take
//   a list of ids as one part, and so keep just one person's version of it.
// - Any other caller may send the whole new list as `item_ids`, and leave `ticks` out.
pub data OfferEdit {
  company: Name,
  price: Price,
  item_ids: List<Int>,
  notes: Remark,
  ticks: Map<Int, Bool> = Map(),
}

pub fn OfferEdit.new(offer: Offer) -> OfferEdit {
  Offer { company, price, item_ids, notes } = offer
  OfferEdit { company, price, item_ids, notes }
}

fn OfferEdit.offer(self) -> Offer {
  Offer { company: @company, price: @price, item_ids: with_ticks(@item_ids, @ticks), notes: @notes }
}

export mutation update(
  user: User,
  edit db: State,
  edit tx: Tx,
  bid_id: Text,
  id: Int,
  change: Edit<OfferEdit>,
) -> OfferEdit {
  changes.edit_sheet_with_reply(user, edit db, edit tx, bid_id, sheet => {
    was = copy sheet.quote(id).offer
    offer = set_offer(edit sheet, id, change.over(OfferEdit(was)).offer())
    text = "edited {possessive(was.company)} quote: {describe_update(sheet, was, offer)}"
    (OfferEdit(offer), text)
  })
}

// This takes the quote that the person saw, so nobody chooses a price that has just been changed,
// or sets aside what a colleague has just chosen.
export mutation set_chosen(
  user: User,
  edit db: State,
  edit tx: Tx,
  bid_id: Text,
  seen: Seen<Quote>,
  is_chosen: Bool,
) {
  changes.edit_sheet(user, edit db, edit tx, bid_id, sheet => {
    quote = as_seen.quote(sheet, seen)
    sheet.quote(quote.id).is_chosen = is_chosen
    "{if is_chosen { "chose" } else { "set aside" }} {describe(quote.offer)}"
  })
}

// Chooses a quote in place of what it covers, in one change.
export mutation swap_in(user: User, edit db: State, edit tx: Tx, bid_id: Text, seen: Seen<Swap>) {
  changes.edit_sheet(user, edit db, edit tx, bid_id, sheet => make_swap(edit sheet, seen))
}

// Returns the words for the history.
fn make_swap(edit sheet: Sheet, seen: Seen<Swap>) -> Text {
  claim if succeeds { shape.keeps_shape(old sheet, sheet) }

  newcomer = copy sheet.quote(seen.value.quote_id)
  current = swap.swap_for(sheet, newcomer, namesakes_in(sheet))
    else fail calls.invalid("The bid has changed, and that quote no longer replaces anything.")
  seen.check_unchanged(current)
  sheet = swap.swapped_in(sheet, newcomer)
  "chose {describe(newcomer.offer)} in place of {current.replaces.join(" and ")}"
}

export mutation remove(user: User, edit db: State, edit tx: Tx, bid_id: Text, seen: Seen<Quote>) {
  changes.edit_sheet(user, edit db, edit tx, bid_id, sheet => {
    quote = as_seen.quote(sheet, seen)
    sheet.quotes.retain(other => other.id != quote.id)
    "removed {describe(quote.offer)}"
  })
}

// Returns the offer as it's saved.
fn set_offer(edit sheet: Sheet, id: Int, typed: Offer) -> Offer {
  claim if succeeds { shape.keeps_shape(old sheet, sheet) }

  offer = checked_offer(sheet, id, typed)
  edit quote = sheet.quote(id)
  quote = quote.with_offer(offer)
  offer
}

// Lists the offer's items once each and in a fixed order, so that equal offers compare as equal.
// An item that was removed while the form was open is left out, as it is from any other quote.
fn checked_offer(sheet: Sheet, id: Int, typed: Offer) -> Offer {
  claim if succeeds and sheet.items.all_distinct(item => item.id) {
    shape.includes_listed(sheet.items, result.item_ids)
  }

  ticked = Set.of(typed.item_ids)
  item_ids = sheet.items.map(item => item.id).filter(item_id => ticked.has(item_id)).sorted()
  if item_ids.is_empty() {
    fail calls.invalid("Tick at least one item that the quote includes.")
  }

  offer = Offer { ..typed, company: tidy(typed.company), item_ids }

  // Removing an item can leave two quotes the same, and each must still take its own notes.
  same = sheet.quotes.filter(quote => is_same_offer(quote.offer, offer))
  if not same.is_empty() and not same.any(quote => quote.id == id) {
    fail calls.invalid("That quote has already been entered.")
  }

  offer
}

fn is_same_offer(a: Offer, b: Offer) -> Bool {
  a.price == b.price and a.item_ids == b.item_ids and is_same_name(a.company, b.company)
}

pub fn describe(offer: Offer) -> Text {
  "{possessive(offer.company)} quote of {dollars(offer.price)}"
}

fn describe_update(sheet: Sheet, was: Offer, now: Offer) -> Text {
  var parts = List<Text>()
  if now.company != was.company { parts.push("it's from {now.company}") }
  if now.price != was.price {
    parts.push("{dollars(was.price)} became {dollars(now.price)}")
  }

  namesakes = namesakes_in(sheet)
  for item in sheet.items {
    match (was.item_ids.has(item.id), now.item_ids.has(item.id)) {
      (false, true) => parts.push("“{label_among(namesakes, item)}” is in")
      (true, false) => parts.push("“{label_among(namesakes, item)}” is out")
      else => {}
    }
  }

  if now.notes != was.notes { parts.push("its notes changed") }
  listing(parts)
}
