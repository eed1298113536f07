// Compares a quote that isn't chosen with what the bid uses now, like for like. A cheap quote may
// only be cheap because it leaves work out, so a swap replaces just what the quote fully covers.
import ../share/money { Money }
import ./estimate { Estimate, coverage_of_every_item, times_priced }
import ./labels { label_among }
import ./markup_amounts { sum_on }
import ./shape
import ./sheet { Item, Offer, Quote, Sheet }

// The sheet with this quote chosen, in place of the quotes and allowances that it fully covers.
pub fn swapped_in(sheet: Sheet, newcomer: Quote) -> Sheet {
  claim shape.keeps_shape(sheet, result)

  covered = Set.of(newcomer.offer.item_ids)
  Sheet {
    ..copy sheet,
    items: sheet.items.map(item => Item {
      ..item,
      allowance: if covered.has(item.id) { none } else { item.allowance },
    }),
    quotes: sheet.quotes.map(quote => Quote {
      ..quote,
      is_chosen: quote.id == newcomer.id
        or (quote.is_chosen and not quote.offer.item_ids.all(id => covered.has(id))),
    }),
  }
}

spec fn is_covered(sheet: Sheet, item: Item) -> Bool {
  item.allowance is not none
    or any quote in sheet.quotes { quote.is_chosen and quote.offer.item_ids.has(item.id) }
}

pub proof fn a_swap_opens_no_gap(sheet: Sheet, newcomer: Quote, at: Int) {
  require sheet.quotes.has(newcomer) and 0 <= at < sheet.items.size

  spec after = swapped_in(sheet, newcomer)
  claim after.items.size == sheet.items.size and after.items[at].work == sheet.items[at].work
  claim if is_covered(sheet, sheet.items[at]) { is_covered(after, after.items[at]) }
}

// What a swap would do. `replaces` names what would leave the bid, and `difference` is how far the
// cost would move. `fills` and `doubles` count the gaps that it closes and the overlaps that it
// makes.
pub data Swap {
  key quote_id: Int,
  offer: Offer,
  replaces: List<Text>,
  difference: Money,
  fills: Int,
  doubles: Int,
}

// Returns none if the quote is chosen already, or would replace nothing.
pub fn swap_for(sheet: Sheet, newcomer: Quote, namesakes: Set<Int>) -> Swap? {
  claim if result is some(found) { found.offer == newcomer.offer }
  claim if result is some(found) {
    Estimate(sheet).cost() + found.difference == Estimate(swapped_in(sheet, newcomer)).cost()
  }

  if newcomer.is_chosen { return none }
  after = swapped_in(sheet, newcomer)
  replaces = dropped(sheet, after, namesakes)
  if replaces.is_empty() { return none }

  (was, now) = (Estimate(sheet), Estimate(after))
  (was_quoted, still_quoted) = (quoted_items(was, newcomer), quoted_items(now, newcomer))
  covered = Set.of(newcomer.offer.item_ids)
  Swap {
    quote_id: newcomer.id,
    offer: newcomer.offer,
    replaces,
    difference: now.cost() - was.cost(),
    fills: sheet.items.count(
      item => covered.has(item.id) and item.allowance is none and not was_quoted.has(item.id)
    ),
    doubles: newcomer.offer.item_ids.count(id => still_quoted.has(id)),
  }
}

// The bid total that a swap would leave, with the markups worked out afresh.
pub fn total_after(estimate: Estimate, swap: Swap) -> Money {
  cost = estimate.cost() + swap.difference
  cost + sum_on(cost, estimate.markups)
}

pub proof fn a_swap_leaves_the_total_shown(sheet: Sheet, newcomer: Quote, namesakes: Set<Int>) {
  claim if swap_for(sheet, newcomer, namesakes) returns some(found)
      and total_after(Estimate(sheet), found) returns shown
      and Estimate(swapped_in(sheet, newcomer)).total() returns left {
    shown == left
  }
}

fn dropped(before: Sheet, after: Sheet, namesakes: Set<Int>) -> List<Text> {
  var names = List<Text>()
  for i, quote in before.quotes {
    if quote.is_chosen and not after.quotes[i].is_chosen { names.push(quote.offer.company) }
  }

  for i, item in before.items {
    if item.allowance != after.items[i].allowance {
      names.push("the allowance for {label_among(namesakes, item)}")
    }
  }

  names
}

// The ids of the items that the chosen quotes include, leaving one quote out.
fn quoted_items(estimate: Estimate, left_out: Quote) -> Set<Int> {
  Set.of(
    estimate.quotes
      .filter(quote => quote.id != left_out.id)
      .flat_map(quote => copy quote.offer.item_ids)
  )
}

// ## Savings

// The swaps to announce, best first, so that a late low quote isn't missed.
pub fn best_savings(sheet: Sheet, swaps: [Swap]) -> List<Swap> {
  claim every saving in result { swaps.has(saving) and is_saving(sheet, saving) }
  claim result.size == min(3, swaps.count(swap => is_saving(sheet, swap)))
  claim every swap in swaps {
    if is_saving(sheet, swap) and not result.has(swap) {
      every saving in result { saving.difference <= swap.difference }
    }
  }

  needless = Needless(sheet)
  var savings = List<Swap>()
  for done, swap in swaps {
    invariant savings == swaps[..done].filter(it => is_saving(sheet, it))

    if swap.difference < 0 and not needless.is_replaced_by(swap.offer) { savings.push(swap) }
  }

  savings.sort_by(swap => swap.difference)
  savings.truncate(3)
  savings
}

// The chosen quotes, and the items' allowances, that could each go without opening a gap.
data Needless { quotes: List<Quote>, allowances: List<Item> }

fn Needless.new(sheet: Sheet) -> Needless {
  claim result.quotes == sheet.quotes.filter(quote => is_needless_quote(sheet, quote))
  claim result.allowances == sheet.items.filter(item => has_needless_allowance(sheet, item))

  proof coverage_of_every_item(sheet)
  estimate = Estimate(sheet)
  single = sheet.items.filter(item => estimate.coverage(item) is not :overlap | :acknowledged)
  needed = Set.of(single.map(item => item.id))
  prove every item in sheet.items { times_priced(sheet, item) > 1 or needed.has(item.id) }
  prove every id: Int {
    if needed.has(id) {
      any item in sheet.items { item.id == id and times_priced(sheet, item) <= 1 }
    }
  }

  prove every quote in sheet.quotes {
    is_needless_quote(sheet, quote)
      == (quote.is_chosen and every id in quote.offer.item_ids { not needed.has(id) })
  }

  Needless {
    quotes: sheet.quotes.filter(
      it => it.is_chosen and not it.offer.item_ids.any(id => needed.has(id))
    ),
    allowances: sheet.items.filter(
      it => it.allowance is not none and estimate.coverage(it) is not :allowance
    ),
  }
}

fn Needless.is_replaced_by(self, offer: Offer) -> Bool {
  claim result
    == ((any quote in @quotes {
      every id in quote.offer.item_ids { offer.item_ids.has(id) }
    }) or any item in @allowances { offer.item_ids.has(item.id) })

  covered = Set.of(offer.item_ids)
  @quotes.any(quote => quote.offer.item_ids.all(id => covered.has(id)))
    or @allowances.any(item => covered.has(item.id))
}

// A chosen quote or an allowance is needless if it could go, by itself, without opening a gap.
spec fn is_needless_quote(sheet: Sheet, quote: Quote) -> Bool {
  quote.is_chosen and every item in sheet.items {
    if quote.offer.item_ids.has(item.id) { times_priced(sheet, item) > 1 }
  }
}

spec fn has_needless_allowance(sheet: Sheet, item: Item) -> Bool {
  item.allowance is not none and times_priced(sheet, item) > 1
}

pub spec fn is_saving(sheet: Sheet, swap: Swap) -> Bool {
  swap.difference < 0
    and (every quote in sheet.quotes {
      if is_needless_quote(sheet, quote) {
        any id in quote.offer.item_ids { not swap.offer.item_ids.has(id) }
      }
    })
    and (every item in sheet.items {
      if has_needless_allowance(sheet, item) { not swap.offer.item_ids.has(item.id) }
    })
}

// Whatever could just be dropped is still in the total after the swap, so none of its money is part
// of the saving.
pub proof fn a_saving_counts_nothing_needless(sheet: Sheet, newcomer: Quote, swap: Swap) {
  require swap.offer == newcomer.offer and is_saving(sheet, swap)

  spec after = swapped_in(sheet, newcomer)
  claim every i, quote in sheet.quotes {
    if is_needless_quote(sheet, quote) { after.quotes[i] == quote }
  }

  claim every i, item in sheet.items {
    if has_needless_allowance(sheet, item) { after.items[i] == item }
  }
}
