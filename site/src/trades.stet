// Groups a bid's items by their trade.
import ../../src/review { ShownItem }
import ../../src/sheet { Offer }

pub data Trade { key name: Text, items: List<ShownItem> }

// The trades are in the order that they were first listed.
pub fn trades_of(items: [ShownItem]) -> List<Trade> {
  var groups = Map<Text, List<ShownItem>>()
  for item in items { groups.get_or_insert(item.work.trade, []).push(item) }
  groups.map((name, grouped) => Trade { name, items: grouped })
}

pub fn included(offer: Offer, items: [ShownItem]) -> List<ShownItem> {
  items.filter(item => offer.item_ids.has(item.id))
}
