// Groups a bid's items by their trade.
import ../../share/money { dollars }
import ../../share/wording { item_label }
import ../../src/breakdown { TradeCost }
import ../../src/review { Review, ShownItem }
import ../../src/sheet { Offer }

pub data Trade { key name: Text, items: List<ShownItem> }

// The trades are in the order that they were first listed.
pub fn trades_of(items: [ShownItem]) -> List<Trade> {
  var groups = Map<Text, List<ShownItem>>()
  for item in items { groups.get_or_insert(item.work.trade, []).push(item) }
  groups.map((name, grouped) => Trade { name, items: grouped })
}

// A subtotal leaves out the quotes for several trades, so this goes wherever it's shown.
pub fn shared_note(cost: TradeCost) -> Text? {
  if cost.shared == 0 { return none }
  "Plus part of {dollars(cost.shared)} quoted across trades"
}

pub fn included(offer: Offer, items: [ShownItem]) -> List<ShownItem> {
  items.filter(item => offer.item_ids.has(item.id))
}

// Write an item with this wherever its trade isn't shown with it.
pub fn label_of(bid: Review, item: ShownItem) -> Text {
  item_label(item.work.name, item.work.trade, bid.namesakes.has(item.id))
}
