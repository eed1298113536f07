import ../share/money { Price }
import ./sheet { Acknowledgment, Allowance, Offer, Work }

pub fn item(id: Int, allowance: Price? = none) -> Item {
  Item {
    id,
    work: Work { trade: "Concrete", name: "Item {id}" },
    allowance: allowance.map(amount => Allowance { amount, basis: "" }),
  }
}

pub fn quote(id: Int, price: Price, item_ids: List<Int>, is_chosen: Bool = true) -> Quote {
  Quote { id, offer: Offer { company: "Company {id}", price, item_ids }, is_chosen }
}

// Item 2 is in both chosen quotes, item 4 has an allowance, and only an unchosen quote has item 5.
fn mixed_sheet() -> Sheet {
  Sheet {
    items: [item(1), item(2), item(3), item(4, allowance: 50.25), item(5)],
    quotes: [quote(6, 1_000, [1, 2]), quote(7, 300, [2, 3]), quote(8, 9, [1, 5], is_chosen: false)],
  }
}

fn coverages(sheet: Sheet) -> List<Coverage> { sheet.items.map(it => Estimate(sheet).coverage(it)) }

fn acknowledge(edit sheet: Sheet, at: Int) {
  charges = Estimate(sheet).charges(sheet.items[at])
  sheet.items[at].acknowledgment = Acknowledgment { charges, reason: "", person: "Ann" }
}

test "quotes that overlap count in full, and one that isn't chosen counts for nothing" {
  estimate = Estimate(mixed_sheet())
  expect estimate.total() == 1_350.25 and estimate.guesswork() == 50.25
  expect coverages(mixed_sheet()) == [:quoted, :overlap, :quoted, :allowance, :gap]
}

test "an allowance for an item that's then quoted still counts, and is an overlap" {
  sheet = Sheet { items: [item(1, allowance: 70)], quotes: [quote(2, 100, [1])] }
  expect Estimate(sheet).total() == 170 and coverages(sheet) == [:overlap]
}

test "a sheet is ready once its gaps are filled and its overlaps are acknowledged" {
  var sheet = mixed_sheet()
  acknowledge(edit sheet, 1)
  expect Estimate(sheet).total() == 1_350.25 and not Estimate(sheet).is_ready()
  sheet.items[4] = item(5, allowance: 10)
  expect Estimate(sheet).is_ready()
  expect not Estimate(Sheet {}).is_ready()
}

test "an acknowledgment lapses if a price changes or another quote joins the overlap" {
  var sheet = mixed_sheet()
  acknowledge(edit sheet, 1)
  expect coverages(sheet)[1] is :acknowledged
  match each(1, 2, 3) {
    1 => sheet.quotes[0].offer.price = 1_001
    2 => sheet.quotes.push(quote(9, 5, [2]))
    else => sheet.items[1].allowance = Allowance { amount: 5, basis: "" }
  }

  expect coverages(sheet)[1] is :overlap
}

test "an acknowledgment lapses if one of three quotes leaves the overlap, and can be given again" {
  var sheet = mixed_sheet()
  sheet.quotes.push(quote(9, 5, [2, 5]))
  acknowledge(edit sheet, 1)
  match each(1, 2, 3) {
    1 => sheet.quotes[3].is_chosen = false
    2 => sheet.quotes[3].offer.item_ids = [5]
    else => sheet.quotes.truncate(3)
  }

  expect coverages(sheet)[1] is :overlap
  acknowledge(edit sheet, 1)
  expect coverages(sheet)[1] is :acknowledged
}

test "an acknowledgment can't fill a gap" {
  var sheet = mixed_sheet()
  acknowledge(edit sheet, 4)
  expect coverages(sheet)[4] is :gap
}
