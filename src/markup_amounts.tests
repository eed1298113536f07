import ../share/pricing { Pricing, lump_sum }
import ./estimate { Estimate, item, quote }
import ./sheet { MarkupRule, Sheet }

pub fn markup(id: Int, pricing: Pricing) -> Markup {
  Markup { id, rule: MarkupRule { name: "Markup {id}", pricing } }
}

fn amounts(cost: Money, pricings: [Pricing]) -> List<Money> {
  lines_on(cost, List.filled_by(pricings.size, i => markup(i, pricings[i]))).map(it => it.amount)
}

test "a percent of the subtotal is taken of what's above it, and those of the total share a base" {
  expect amounts(1_000_000, [
    lump_sum(80_000), :of_subtotal(2.5), :of_subtotal(5), :of_total(1), :of_total(0.75),
  ]) == [80_000, 27_000, 55_350, 11_830.53, 8_872.90]
  expect amounts(1_000, [:of_subtotal(10), lump_sum(500), lump_sum(none)]) == [100, 500, 0]
  expect amounts(0, [:of_subtotal(5), :of_total(1)]) == [0, 0]
}

test "half a cent rounds up, before the next line uses it" {
  expect amounts(100.10, [:of_subtotal(5), :of_total(70)]) == [5.01, 245.26]
  expect amounts(100.09, [:of_subtotal(5)]) == [5]
  expect amounts(0.02, [:of_total(20)]) == [0.01]
  expect amounts(0.01, [:of_total(20)]) == [0]
}

test "the highest rate on the highest cost is exact" {
  expect amounts(6_999_999_999_999.99, [:of_total(75)]) == [20_999_999_999_999.97]
}

test "a markup adds to the total but not to the guesswork, and a blank one isn't ready" {
  var sheet = Sheet { items: [item(1), item(2, allowance: 100)], quotes: [quote(3, 900, [1])] }
  sheet.markups.push(markup(4, :of_subtotal(10)))
  expect Estimate(sheet).is_ready()
  sheet.markups.push(markup(5, lump_sum(none)))
  estimate = Estimate(sheet)
  expect (estimate.cost(), estimate.total(), estimate.guesswork()) == (1_000, 1_100, 100)
  expect not estimate.is_ready()
}

// What's really owed for a bond is its rate of the final price, however its line was worked out.
test "a percent of the total is within a cent of its rate of the final price" (
  cents: u32,
  rates: (u16, u16, u16),
) {
  cost = Money.units(cents)
  [fee, bond, tax] =
    [rates.0, rates.1, rates.2].map(it => Percent.units(1 + Int(it) % 25_000))[..] else never
  lines = lines_on(cost, [
    markup(1, :of_subtotal(fee)),
    markup(2, :of_total(bond)),
    markup(3, :of_total(tax)),
  ])
  total = cost + lines.sum(line => line.amount)
  for line in lines[1..] {
    expect (line.amount.units * 100_000 - total.units * line.markup.rate().units).abs() <= 100_000
  }
}
