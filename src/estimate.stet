// Works out a sheet's total, and where it has gaps and overlaps.
import ../share/charges { Charges, QuotedPrice }
import ../share/money { Money }
import ../share/pricing { lump_sum }
import ./markup_amounts { MarkupLine, lines_on, sum_on }
import ./sheet { Item, Markup, Quote, Sheet }

// The part of a sheet that counts, which is all of it but the quotes that aren't chosen.
pub data Estimate { items: List<Item>, quotes: List<Quote>, markups: List<Markup> }

pub fn Estimate.new(sheet: Sheet) -> Estimate {
  Estimate {
    items: sheet.items,
    quotes: sheet.quotes.filter(quote => quote.is_chosen),
    markups: sheet.markups,
  }
}

// ## The total

pub fn Estimate.quoted(self) -> Money { @quotes.sum(quote => Money(quote.offer.price)) }

pub fn Estimate.guesswork(self) -> Money { @items.sum(guessed) }

pub fn Estimate.cost(self) -> Money { @quoted() + @guesswork() }

pub fn Estimate.markup_lines(self) -> List<MarkupLine> { lines_on(@cost(), @markups) }

pub fn Estimate.markup_sum(self) -> Money { sum_on(@cost(), @markups) }

pub fn Estimate.total(self) -> Money { @cost() + @markup_sum() }

fn guessed(item: Item) -> Money { item.allowance?.amount else 0 }

// ## Gaps and overlaps

pub type Coverage = gap | quoted | allowance | overlap | acknowledged

pub fn Estimate.charges(self, item: Item) -> Charges {
  quotes = @quotes.filter(quote => quote.offer.item_ids.has(item.id)).map(quote => QuotedPrice {
    id: quote.id,
    company: quote.offer.company,
    price: quote.offer.price,
    scope_revision: quote.scope_revision,
  })

  Charges { quotes, allowance: item.allowance?.amount }
}

pub fn Estimate.coverage(self, item: Item) -> Coverage {
  charges = @charges(item)
  match (charges.quotes.size, charges.allowance) {
    (0, none) => :gap
    (0, some(_)) => :allowance
    (1, none) => :quoted
    else => if item.acknowledgment?.charges == charges { :acknowledged } else { :overlap }
  }
}

// How many items have this coverage.
pub fn Estimate.count(self, coverage: Coverage) -> Int {
  @items.count(item => @coverage(item) == coverage)
}

pub fn Estimate.is_ready(self) -> Bool {
  not @items.is_empty()
    and @items.all(item => @coverage(item) is not :gap | :overlap)
    and not @markups.any(markup => markup.rule.pricing.is_blank())
}

// ## What's proved
// These are stated of the whole sheet, and do their own counting and adding.

pub spec fn times_priced(sheet: Sheet, item: Item) -> Int {
  sheet.quotes.count(quote => quote.is_chosen and quote.offer.item_ids.has(item.id))
    + (if item.allowance is none { 0 } else { 1 })
}

pub proof fn cost_has_whole_prices(sheet: Sheet) {
  spec quotes = sheet.quotes.sum(quote => if quote.is_chosen { quote.offer.price.units } else { 0 })
  spec allowances =
    sheet.items.sum(item => if item.allowance is some(guess) { guess.amount.units } else { 0 })
  claim Estimate(sheet).cost().units == quotes + allowances
  claim Estimate(sheet).guesswork().units == allowances
}

// The cost is never less than the builder would owe any one of the subcontractors whom they chose.
pub proof fn cost_pays_each_quote(sheet: Sheet) {
  claim every quote in sheet.quotes {
    if quote.is_chosen { quote.offer.price <= Estimate(sheet).cost() }
  }

  claim 0 <= Estimate(sheet).guesswork() <= Estimate(sheet).cost()
}

pub proof fn total_is_at_least_the_cost(sheet: Sheet) {
  claim if Estimate(sheet).total() returns total { Estimate(sheet).cost() <= total }
}

// A bid with no markups comes to its cost. No markup can cover an item, or end an acknowledgment.
pub proof fn markups_only_add_to_the_total(sheet: Sheet, item: Item) {
  spec bare = Estimate(Sheet { ..sheet, markups: [] })
  claim if bare.total() returns total { total == Estimate(sheet).cost() }
  claim bare.coverage(item) == Estimate(sheet).coverage(item)
}

pub proof fn coverage_counts_prices(sheet: Sheet, item: Item) {
  spec coverage = Estimate(sheet).coverage(item)
  claim (coverage is :gap) == (times_priced(sheet, item) == 0)
  claim (coverage is :overlap | :acknowledged) == (times_priced(sheet, item) > 1)
  claim (coverage is :allowance) == (times_priced(sheet, item) == 1 and item.allowance is not none)

  prove Estimate(sheet).charges(item).quotes.size
    == sheet.quotes.count(quote => quote.is_chosen and quote.offer.item_ids.has(item.id))
}

// Whether the item's acknowledgment lists just what prices it now, in the sheet's order.
pub spec fn has_present_acknowledgment(sheet: Sheet, item: Item) -> Bool {
  seen = item.acknowledgment else return false
  pricing = sheet.quotes.filter(it => it.is_chosen).filter(it => it.offer.item_ids.has(item.id))
  seen.charges.allowance == item.allowance?.amount
    and seen.charges.quotes.size == pricing.size
    and every i, listed in seen.charges.quotes {
      listed.id == pricing[i].id
        and listed.company == pricing[i].offer.company
        and listed.price == pricing[i].offer.price
        and listed.scope_revision == pricing[i].scope_revision
    }
}

// This is the rule for when an acknowledgment holds.
pub proof fn present_prices_settle_an_overlap(sheet: Sheet, item: Item) {
  claim (Estimate(sheet).coverage(item) is :acknowledged)
    == (times_priced(sheet, item) > 1 and has_present_acknowledgment(sheet, item))

  coverage_counts_prices(sheet, item)
}

pub proof fn coverage_of_every_item(sheet: Sheet) {
  claim every item in sheet.items { has_right_coverage(sheet, item) }

  prove every item in sheet.items { has_right_coverage(sheet, item) } by {
    coverage_counts_prices(sheet, item)
  }
}

spec fn has_right_coverage(sheet: Sheet, item: Item) -> Bool {
  (coverage, times) = (Estimate(sheet).coverage(item), times_priced(sheet, item))
  (coverage is :gap) == (times == 0)
    and (coverage is :overlap | :acknowledged) == (times > 1)
    and (coverage is :acknowledged) == (times > 1 and has_present_acknowledgment(sheet, item))
}

pub proof fn ready_means_nothing_is_missed(sheet: Sheet) {
  claim Estimate(sheet).is_ready()
    == (sheet.items.size > 0
      and (every markup in sheet.markups { markup.rule.pricing != lump_sum(none) })
      and every item in sheet.items {
        times_priced(sheet, item) == 1
          or (times_priced(sheet, item) > 1 and Estimate(sheet).coverage(item) is :acknowledged)
      })

  coverage_of_every_item(sheet)
}
