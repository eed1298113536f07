// How an item is written where its trade isn't shown with it.
import ../share/wording { item_label }
import ./sheet { Item, Sheet, is_same_name, name_key }

// The ids of the items whose name another trade lists too.
pub fn namesakes_in(sheet: Sheet) -> Set<Int> {
  var by_name = Map<Text, List<Item>>(), ids = Set<Int>()
  for item in sheet.items {
    by_name.get_or_insert(name_key(item.work.name), []).push(item)
  }

  for _, items in by_name {
    if items.any(item => not is_same_name(item.work.trade, items[0].work.trade)) {
      for item in items { ids.add(item.id) }
    }
  }

  ids
}

// Finding the namesakes reads every name, so to write many items, find them once.
pub fn label_among(namesakes: Set<Int>, item: Item) -> Text {
  item_label(item.work.name, item.work.trade, namesakes.has(item.id))
}

pub fn label_of(sheet: Sheet, item: Item) -> Text { label_among(namesakes_in(sheet), item) }
