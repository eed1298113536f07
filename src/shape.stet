// The shape that every saved sheet has. The store tests it on each save, and on older rows at a
// start.
import unicode
import ../share/money { Money }
import ./estimate { Estimate }
import ./sheet {
  Item, Markup, Quote, Sheet, Work, max_items, max_markups, max_quotes, max_rates, name_key,
}

pub fn is_within_limits(sheet: Sheet) -> Bool {
  sheet.items.size <= max_items
    and sheet.quotes.size <= max_quotes
    and sheet.markups.size <= max_markups
    and sheet.markups.sum(markup => markup.rate()) <= max_rates
}

pub fn has_distinct_ids(sheet: Sheet) -> Bool {
  ids = sheet.items.map(item => item.id)
    + sheet.quotes.map(quote => quote.id)
    + sheet.markups.map(markup => markup.id)
  are_distinct(ids) and ids.all(id => id < sheet.next_id)
}

// A chosen quote with no listed item would be in the total, and nowhere on the grid.
pub fn quotes_include_listed_work(sheet: Sheet) -> Bool {
  listed = Set.of(sheet.items.map(item => item.id))
  sheet.quotes.all(quote => {
    ids = quote.offer.item_ids
    not ids.is_empty() and is_rising(ids) and ids.all(id => listed.has(id))
  })
}

// Work that's listed twice could be priced twice, with no overlap to show for it. Unlike
// `work_key`, this allows names that differ in their spacing, since older sheets may have those.
pub fn lists_work_once(sheet: Sheet) -> Bool {
  are_distinct(
    sheet.items.map(item => (unicode.name_key(item.work.trade), unicode.name_key(item.work.name)))
  )
}

pub fn names_markups_once(sheet: Sheet) -> Bool {
  are_distinct(sheet.markups.map(markup => name_key(markup.rule.name)))
}

// Each percent of the total is below every line of the other kinds.
pub fn are_in_order(markups: [Markup]) -> Bool {
  first = markups.find_where(markup => markup.is_of_total()) else return true
  markups[first..].all(markup => markup.is_of_total())
}

// Each item, quote or markup either was one before, or has an id that had never been given out.
pub fn reuses_no_id(was: Sheet, now: Sheet) -> Bool {
  items = Set.of(was.items.map(item => item.id))
  quotes = Set.of(was.quotes.map(quote => quote.id))
  markups = Set.of(was.markups.map(markup => markup.id))
  now.next_id >= was.next_id
    and now.items.all(item => item.id >= was.next_id or items.has(item.id))
    and now.quotes.all(quote => quote.id >= was.next_id or quotes.has(quote.id))
    and now.markups.all(markup => markup.id >= was.next_id or markups.has(markup.id))
}

// Otherwise an acknowledgment could outlast a change to one of its quotes' items.
pub fn counts_scope_changes(was: Sheet, now: Sheet) -> Bool {
  now.quotes.all(quote => {
    earlier = was.quotes.first_where(it => it.id == quote.id) else return true
    quote.scope_revision > earlier.scope_revision
      or (quote.scope_revision == earlier.scope_revision
        and quote.offer.item_ids == earlier.offer.item_ids)
  })
}

fn are_distinct<T: Key + Copy + Owned>(keys: [T]) -> Bool { Set.of(keys).size == keys.size }

fn is_rising(ids: [Int]) -> Bool {
  for i in 1..ids.size {
    if ids[i - 1] >= ids[i] { return false }
  }

  true
}

// ## What's proved
// This says it again, sharing no code with the checks above. `changes.revise` has every edit prove
// `keeps_shape`.

pub spec fn is_well_formed(sheet: Sheet) -> Bool {
  Sheet { items, quotes, markups, next_id } = sheet
  items.size <= 500
    and quotes.size <= 200
    and items.all_distinct(item => item.id)
    and quotes.all_distinct(quote => quote.id)
    and items.all_distinct(item => work_key(item.work))
    and (every item in items { item.id < next_id })
    and (every quote in quotes {
      quote.id < next_id
        and not is_listed(items, quote.id)
        and includes_listed(items, quote.offer.item_ids)
    })
    and are_well_formed(markups)
    and (every markup in markups {
      markup.id < next_id
        and not is_listed(items, markup.id)
        and every quote in quotes { quote.id != markup.id }
    })
}

pub spec fn are_well_formed(markups: [Markup]) -> Bool {
  opaque

  markups.size <= 20
    and markups.all_distinct(markup => markup.id)
    and markups.all_distinct(markup => name_key(markup.rule.name))
    and markups.sum(thousandths) <= 75_000
    and has_totals_last(markups)
}

// A markup's rate, in thousandths of a percent.
pub spec fn thousandths(markup: Markup) -> Int {
  if markup.rule.pricing is :of_subtotal(rate) | :of_total(rate) { rate.units } else { 0 }
}

pub spec fn has_totals_last(markups: [Markup]) -> Bool {
  every i, upper in markups {
    every j, lower in markups {
      if i < j and upper.rule.pricing is :of_total(_) { lower.rule.pricing is :of_total(_) }
    }
  }
}

pub spec fn work_key(work: Work) -> (Text, Text) { (name_key(work.trade), name_key(work.name)) }

pub spec fn is_listed(items: [Item], id: Int) -> Bool {
  any item in items { item.id == id }
}

pub spec fn includes_listed(items: [Item], ids: [Int]) -> Bool {
  ids.size > 0 and ids.all_distinct(id => id) and every id in ids { is_listed(items, id) }
}

// A quote's scope revision never comes down, and only stays the same if its items do.
pub spec fn follows_scope(was: Quote, now: Quote) -> Bool {
  now.scope_revision >= was.scope_revision
    and (now.scope_revision > was.scope_revision or now.offer.item_ids == was.offer.item_ids)
}

// A sheet that was well formed still is, no id has been used again, and no quote's items have
// changed unmarked.
pub spec fn keeps_shape(was: Sheet, now: Sheet) -> Bool {
  opaque

  not is_well_formed(was)
    or (is_well_formed(now)
      and now.next_id >= was.next_id
      and (every item in now.items { item.id >= was.next_id or is_listed(was.items, item.id) })
      and (every markup in now.markups {
        markup.id >= was.next_id or any earlier in was.markups { earlier.id == markup.id }
      })
      and (every quote in now.quotes {
        quote.id >= was.next_id
          or any earlier in was.quotes { earlier.id == quote.id and follows_scope(earlier, quote) }
      }))
}

// So what holds for one edit holds for any run of them.
pub proof fn edits_add_up(first: Sheet, second: Sheet, third: Sheet) {
  claim if keeps_shape(first, second) and keeps_shape(second, third) { keeps_shape(first, third) }
}

pub proof fn a_new_sheet_is_well_formed() { claim is_well_formed(Sheet {}) }

// The proofs about totals assume that a sum doesn't overflow. Nothing calls this, which shows that
// the limits rule that out.
pub fn total_within_limits(sheet: Sheet) -> Money {
  require is_within_limits(sheet)
  claim never panics

  estimate = Estimate(sheet)
  prove estimate.markups.sum(thousandths) <= 75_000
  prove 0 <= estimate.quoted() <= 2_000_000_000_000
  prove 0 <= estimate.guesswork() <= 5_000_000_000_000
  estimate.total()
}
