// The shape that every saved sheet has. The store tests it on each save, and on older rows at a
// start.
import unicode
import ./sheet { Sheet, max_items, max_quotes }

pub fn is_within_limits(sheet: Sheet) -> Bool {
  sheet.items.size <= max_items and sheet.quotes.size <= max_quotes
}

pub fn has_distinct_ids(sheet: Sheet) -> Bool {
  ids = sheet.items.map(item => item.id) + sheet.quotes.map(quote => quote.id)
  are_distinct(ids) and ids.all(id => id < sheet.next_id)
}

// A chosen quote with no listed item would be in the total, and nowhere on the grid.
pub fn quotes_include_listed_work(sheet: Sheet) -> Bool {
  listed = Set.of(sheet.items.map(item => item.id))
  sheet.quotes.all(quote => {
    ids = quote.offer.item_ids
    not ids.is_empty() and is_rising(ids) and ids.all(id => listed.has(id))
  })
}

// Work that's listed twice could be priced twice, with no overlap to show for it.
pub fn lists_work_once(sheet: Sheet) -> Bool {
  are_distinct(
    sheet.items.map(item => (unicode.name_key(item.work.trade), unicode.name_key(item.work.name)))
  )
}

// Each item or quote either was one before, or has an id that had never been given out.
pub fn reuses_no_id(was: Sheet, now: Sheet) -> Bool {
  items = Set.of(was.items.map(item => item.id))
  quotes = Set.of(was.quotes.map(quote => quote.id))
  now.next_id >= was.next_id
    and now.items.all(item => item.id >= was.next_id or items.has(item.id))
    and now.quotes.all(quote => quote.id >= was.next_id or quotes.has(quote.id))
}

fn are_distinct<T: Key + Copy + Owned>(keys: [T]) -> Bool { Set.of(keys).size == keys.size }

fn is_rising(ids: [Int]) -> Bool {
  for i in 1..ids.size {
    if ids[i - 1] >= ids[i] { return false }
  }

  true
}
