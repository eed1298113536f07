// What prices one item.
import ./money { Price }

// All the ways in which one item is priced. A quote's price is for everything that it includes,
// and `scope_revision` says which version of that it was.
pub data Charges { quotes: List<QuotedPrice>, allowance: Price? }
pub data QuotedPrice { key id: Int, company: Text, price: Price, scope_revision: Int = 0 }

// The part of these that a removal rests on, for both the page and the server. With the scope
// revisions in it, removing one of a quote's items would stop the removal of the next.
pub fn Charges.without_scopes(self) -> Charges {
  Charges { ..self, quotes: @quotes.map(quote => QuotedPrice { ..quote, scope_revision: 0 }) }
}
