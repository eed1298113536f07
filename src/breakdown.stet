// Breaks a sheet's cost down by trade.
import ../share/money { Money }
import ../share/wording { listing }
import ./estimate { Estimate }
import ./sheet { Item, Quote }

// `guesswork` is part of the subtotal, and `shared` isn't. That's the whole price of the chosen
// quotes that include this trade along with another.
pub data TradeCost { subtotal: Money = 0, guesswork: Money = 0, shared: Money = 0 }

// A chosen quote for several trades. Its price can't be split, so it's in no trade's subtotal.
pub data SharedQuote { key id: Int, company: Text, price: Money, trades: Text }

// `trades` goes by the trade's name.
pub data Breakdown { trades: Map<Text, TradeCost>, shared_quotes: List<SharedQuote> }

pub fn Breakdown.new(estimate: Estimate) -> Breakdown {
  // No money is lost between the trades, and none is counted twice.
  claim result.listed_cents() == estimate.cost().units

  // Each listed trade has its own figures, and there are no others.
  claim every trade: Text { result.trades.has(trade) == is_listed(estimate.items, trade) }
  claim every trade: Text {
    has_right_cost(result.trades, trade, estimate.items, estimate.quotes)
  }

  var trades = Map<Text, TradeCost>(), shared_quotes = List<SharedQuote>()
  for done, item in estimate.items {
    invariant trades.values().sum(it => it.subtotal.units) == estimate.items[..done].sum(allowed)
    invariant every trade: Text {
      trades.has(trade) == is_listed(estimate.items[..done], trade)
    }

    invariant every trade: Text { has_right_cost(trades, trade, estimate.items[..done], []) }

    edit cost = trades.get_or_insert(item.work.trade, TradeCost {})
    if item.allowance is some(guess) {
      cost.subtotal += guess.amount
      cost.guesswork += guess.amount
    }
  }

  for done, quote in estimate.quotes {
    invariant trades.values().sum(it => it.subtotal.units) + shared_quotes.sum(it => it.price.units)
      == estimate.items.sum(allowed) + estimate.quotes[..done].sum(it => it.offer.price.units)
    invariant every trade: Text { trades.has(trade) == is_listed(estimate.items, trade) }
    invariant every trade: Text {
      has_right_cost(trades, trade, estimate.items, estimate.quotes[..done])
    }

    (names, price) = (trades_in(quote, estimate.items), Money(quote.offer.price))
    prove every trade: Text {
      cents = if names.has(trade) { price.units } else { 0 }
      own_price(quote, estimate.items, trade) == (if names.size == 1 { cents } else { 0 })
        and shared_price(quote, estimate.items, trade) == (if names.size == 1 { 0 } else { cents })
    }

    if names.size == 1 {
      trades[names[0]].subtotal += price
    } else {
      add_shared(edit trades, names, price)
      shared_quotes.push(SharedQuote {
        id: quote.id,
        company: quote.offer.company,
        price,
        trades: listing(names),
      })
    }
  }

  Breakdown { trades, shared_quotes }
}

fn add_shared(edit trades: Map<Text, TradeCost>, names: [Text], price: Money) {
  proved require names.all_distinct(it => it)
  claim trades.values().sum(it => it.subtotal.units)
    == (old trades).values().sum(it => it.subtotal.units)
  claim every trade: Text {
    has_added(old trades, trades, trade, if names.has(trade) { price.units } else { 0 })
  }

  spec was = trades
  for done, name in names {
    invariant trades.values().sum(it => it.subtotal.units)
      == was.values().sum(it => it.subtotal.units)
    invariant every trade: Text {
      has_added(was, trades, trade, if names[..done].has(trade) { price.units } else { 0 })
    }

    trades[name].shared += price
  }
}

// Each trade that the quote includes an item of, once, in the grid's order.
fn trades_in(quote: Quote, items: [Item]) -> List<Text> {
  claim result.all_distinct(it => it)
  claim every trade: Text { result.has(trade) == has_work_in(quote, items, trade) }
  claim every trade in result { has_work_outside(quote, items, trade) == (result.size > 1) }

  included = Set.of(quote.offer.item_ids)
  var names = Set<Text>()
  for done, item in items {
    invariant every trade: Text { names.has(trade) == has_work_in(quote, items[..done], trade) }

    if included.has(item.id) { names.add(item.work.trade) }
  }

  prove every item in items {
    if included.has(item.id) { names.has(item.work.trade) }
  }

  names.into_list()
}

// ## What's proved
// Amounts are in cents here.

pub spec fn Breakdown.listed_cents(self) -> Int {
  @trades.values().sum(it => it.subtotal.units) + @shared_quotes.sum(it => it.price.units)
}

spec fn allowed(item: Item) -> Int { item.allowance?.amount.units else 0 }

spec fn is_listed(items: [Item], trade: Text) -> Bool {
  any item in items { item.work.trade == trade }
}

spec fn has_work_in(quote: Quote, items: [Item], trade: Text) -> Bool {
  any item in items {
    quote.offer.item_ids.has(item.id) and item.work.trade == trade
  }
}

spec fn has_work_outside(quote: Quote, items: [Item], trade: Text) -> Bool {
  any item in items {
    quote.offer.item_ids.has(item.id) and item.work.trade != trade
  }
}

spec fn own_price(quote: Quote, items: [Item], trade: Text) -> Int {
  opaque

  is_own = has_work_in(quote, items, trade) and not has_work_outside(quote, items, trade)
  if is_own { quote.offer.price.units } else { 0 }
}

spec fn shared_price(quote: Quote, items: [Item], trade: Text) -> Int {
  opaque

  is_shared = has_work_in(quote, items, trade) and has_work_outside(quote, items, trade)
  if is_shared { quote.offer.price.units } else { 0 }
}

spec fn has_right_cost(
  trades: Map<Text, TradeCost>,
  trade: Text,
  items: [Item],
  chosen: [Quote],
) -> Bool {
  cost = trades.get(trade) else TradeCost {}
  guesswork = items.sum(item => if item.work.trade == trade { allowed(item) } else { 0 })
  cost.guesswork.units == guesswork
    and cost.subtotal.units == guesswork + chosen.sum(quote => own_price(quote, items, trade))
    and cost.shared.units == chosen.sum(quote => shared_price(quote, items, trade))
}

spec fn has_added(
  was: Map<Text, TradeCost>,
  now: Map<Text, TradeCost>,
  trade: Text,
  cents: Int,
) -> Bool {
  (before, after) = (was.get(trade) else TradeCost {}, now.get(trade) else TradeCost {})
  now.has(trade) == was.has(trade)
    and after.subtotal == before.subtotal
    and after.guesswork == before.guesswork
    and after.shared.units == before.shared.units + cents
}

// Nobody takes a trade for cheaper than it is: each chosen quote with work in it is either in its
// subtotal or in what's said to come on top.
pub proof fn no_trade_hides_a_quote(estimate: Estimate, trade: Text, at: Int) {
  require 0 <= at < estimate.quotes.size

  claim if Breakdown(estimate) returns parts
      and has_work_in(estimate.quotes[at], estimate.items, trade) {
    parts.trades.get(trade) is some(cost)
      and max(cost.subtotal, cost.shared) >= estimate.quotes[at].offer.price
  }
}
