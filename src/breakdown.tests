import ../share/money { Price }
import ./estimate { item, quote }
import ./sheet { Name, Sheet, Work }

fn item_in(trade: Name, id: Int, allowance: Price? = none) -> Item {
  Item { ..item(id, allowance: allowance), work: Work { trade, name: "Item {id}" } }
}

fn three_trades() -> List<Item> {
  [
    item_in("Steel", 1),
    item_in("Steel", 2, allowance: 50.25),
    item_in("Concrete", 3, allowance: 7),
    item_in("Roofing", 4),
  ]
}

test "a subtotal has each chosen quote once and in full, and an allowance even under a quote" {
  quotes = [quote(5, 1_000, [1, 2]), quote(6, 300, [2]), quote(7, 9, [3, 4], is_chosen: false)]
  parts = Breakdown(Estimate(Sheet { items: three_trades(), quotes }))
  expect parts.trades.keys() == ["Steel", "Concrete", "Roofing"] and parts.shared_quotes.is_empty()
  expect parts.trades.values() == [
    TradeCost { subtotal: 1_350.25, guesswork: 50.25 },
    TradeCost { subtotal: 7, guesswork: 7 },
    TradeCost {},
  ]
}

test "a quote for several trades is in no subtotal, and each of those trades knows of it" {
  quotes = [quote(5, 1_000, [1, 2, 4]), quote(6, 300, [3, 4]), quote(7, 9, [1])]
  parts = Breakdown(Estimate(Sheet { items: three_trades(), quotes }))
  expect parts.trades.values() == [
    TradeCost { subtotal: 59.25, guesswork: 50.25, shared: 1_000 },
    TradeCost { subtotal: 7, guesswork: 7, shared: 300 },
    TradeCost { shared: 1_300 },
  ]
  expect parts.shared_quotes == [
    SharedQuote { id: 5, company: "Company 5", price: 1_000, trades: "Steel, Roofing" },
    SharedQuote { id: 6, company: "Company 6", price: 300, trades: "Concrete, Roofing" },
  ]
}

test "an older sheet's trades that differ in spacing stay apart, as they do on the grid" {
  items = [item_in("Site work", 1, allowance: 1), item_in("Site  work", 2, allowance: 2)]
  expect Breakdown(Estimate(Sheet { items })).trades.values().map(it => it.subtotal) == [1, 2]
}
