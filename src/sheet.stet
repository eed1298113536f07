// A bid sheet has the required work, the quotes that have come in for it, and the markups.
import calls { CallError }
import unicode
import ../share/charges { Charges }
import ../share/money { Price }
import ../share/pricing { Percent, Pricing }

// A form shows the message that follows each `where`.
pub type Name = Text
  where not it.is_blank() and it.char_count() <= 120, "Enter a name of up to 120 characters."

pub type Remark = Text where it.char_count() <= 1_000, "Keep this to 1,000 characters."

pub data Work { trade: Name, name: Name }

// An estimator's own guess at an item's price. `basis` says how they arrived at it.
pub data Allowance { amount: Price, basis: Remark }

// Someone's word that an item may stay priced by all of these charges. `person` is their name.
pub data Acknowledgment { charges: Charges, reason: Remark, person: Text }

pub data Item {
  id: Int,
  work: Work,
  allowance: Allowance? = none,
  acknowledgment: Acknowledgment? = none,
}

// What a subcontractor has offered. There's one price for all of the items, and it can't be split.
pub data Offer { company: Name, price: Price, item_ids: List<Int> = [], notes: Remark = "" }

// `scope_revision` goes up whenever the quote gains or loses an item, and never comes back down. So
// an earlier acknowledgment stops matching it for good, and no item has to be edited for that,
// which would cancel a signature.
pub data Quote { id: Int, offer: Offer, is_chosen: Bool = false, scope_revision: Int = 0 }

pub fn Quote.with_offer(self, offer: Offer) -> Quote {
  if offer.item_ids == @offer.item_ids { return Quote { ..self, offer } }
  Quote { ..self, offer, scope_revision: @scope_revision + 1 }
}

pub data MarkupRule { name: Name, pricing: Pricing }

// Something that the builder adds to the cost, such as a fee or a bond. It covers no item.
pub data Markup { id: Int, rule: MarkupRule }

pub fn Markup.is_of_total(self) -> Bool { @rule.pricing is :of_total(_) }

pub fn Markup.rate(self) -> Percent {
  match @rule.pricing {
    :lump_sum(_) => 0
    :of_subtotal(rate) | :of_total(rate) => rate
  }
}

// A bid is saved and sent whole, so its size needs limits.
pub const max_items = 500
pub const max_quotes = 200
pub const max_markups = 20

// The most that a bid's rates may come to together.
pub const max_rates: Percent = 75

pub data Sheet {
  items: List<Item> = [],
  quotes: List<Quote> = [],
  markups: List<Markup> = [],
  next_id: Int = 1,
}

// An id is never used again, so a late call can't land on another item or quote.
pub fn Sheet.new_id(edit self) -> Int {
  @next_id += 1
  @next_id - 1
}

pub fn Sheet.item(self, id: Int) -> edit Item fails CallError {
  @items.first_where(item => item.id == id)
    else fail calls.not_found("Someone has removed that item from the required work.")
}

pub fn Sheet.quote(self, id: Int) -> edit Quote fails CallError {
  @quotes.first_where(quote => quote.id == id)
    else fail calls.not_found("Someone has removed that quote.")
}

// Stray spaces would make one name look like two.
pub fn tidy(name: Str) -> Name {
  Name.of(unicode.trim(name)) else fail calls.invalid("Each name needs 1 to 120 characters.")
}

// Names that look alike have one key, whatever their capitals, spacing and invisible characters.
pub fn name_key(name: Str) -> Text {
  visible = unicode.split_where(name, unicode.is_default_ignorable).join("")
  unicode.name_key(unicode.words(visible).join(" "))
}

pub fn is_same_name(a: Str, b: Str) -> Bool { a == b or name_key(a) == name_key(b) }
