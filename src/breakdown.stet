// Breaks a sheet's cost down by trade.
import ../share/money { Money }
import ../share/wording { listing }
import ./estimate { Estimate }
import ./sheet { Item, Quote }

// `guesswork` is part of the subtotal, and `shared` isn't. That's the whole price of the chosen
// quotes that include this trade along with another.
pub data TradeCost { subtotal: Money = 0, guesswork: Money = 0, shared: Money = 0 }

// A chosen quote for several trades. Its price can't be split, so it's in no trade's subtotal.
pub data SharedQuote { key id: Int, company: Text, price: Money, trades: Text }

// `trades` goes by the trade's name.
pub data Breakdown { trades: Map<Text, TradeCost>, shared_quotes: List<SharedQuote> }

pub fn Breakdown.new(estimate: Estimate) -> Breakdown {
  var trades = Map<Text, TradeCost>(), shared_quotes = List<SharedQuote>()
  for item in estimate.items {
    edit cost = trades.get_or_insert(item.work.trade, TradeCost {})
    if item.allowance is some(guess) {
      cost.subtotal += guess.amount
      cost.guesswork += guess.amount
    }
  }

  for quote in estimate.quotes {
    (names, price) = (trades_in(quote, estimate.items), Money(quote.offer.price))
    if names.size == 1 {
      trades[names[0]].subtotal += price
    } else {
      for name in names { trades[name].shared += price }
      shared_quotes.push(SharedQuote {
        id: quote.id,
        company: quote.offer.company,
        price,
        trades: listing(names),
      })
    }
  }

  Breakdown { trades, shared_quotes }
}

// Each trade that the quote includes an item of, once, in the grid's order.
fn trades_in(quote: Quote, items: [Item]) -> List<Text> {
  included = Set.of(quote.offer.item_ids)
  var names = Set<Text>()
  for item in items {
    if included.has(item.id) { names.add(item.work.trade) }
  }

  names.into_list()
}
