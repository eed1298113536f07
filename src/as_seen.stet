// Checks that what someone has decided on is still as their screen showed it. Each function returns
// the saved item or quote, and refuses the call if that has changed.
//
// A quote's scope revision counts every change to its items, even one that was undone. Only an
// acknowledgment rests on that, so the other checks leave it out of both sides.
import calls { Seen }
import ./estimate { Estimate }
import ./review { ShownItem }
import ./sheet { Item, Quote, Sheet }

// For acknowledging or reopening an overlap.
pub fn item(sheet: Sheet, seen: Seen<ShownItem>) -> Item {
  saved = sheet.item(seen.value.id)
  seen.check_unchanged(ShownItem(Estimate(sheet), saved))
  saved
}

// For removing an item or its allowance.
pub fn item_for_removal(sheet: Sheet, seen: Seen<ShownItem>) -> Item {
  saved = sheet.item(seen.value.id)
  check_part(seen, ShownItem(Estimate(sheet), saved), shown => ShownItem {
    ..shown,
    charges: shown.charges.without_scopes(),
  })

  saved
}

// For choosing a quote, setting it aside or removing it. Its items are still compared, so a change
// to them only passes if it has been undone.
pub fn quote(sheet: Sheet, seen: Seen<Quote>) -> Quote {
  saved = sheet.quote(seen.value.id)
  check_part(seen, saved, shown => Quote { ..shown, scope_revision: 0 })
  saved
}

fn check_part<T: Equal + Copy + Owned>(seen: Seen<T>, current: T, part_of: fn(T) -> T) {
  Seen.of(part_of(seen.value)).check_unchanged(part_of(current))
}
