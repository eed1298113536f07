// Works out what each markup comes to.
import ../share/money { Money }
import ../share/pricing { Percent, Rate }
import ./shape { has_totals_last, thousandths }
import ./sheet { Markup, max_markups, max_rates }

// `subtotal` is the cost plus the lines above this one, apart from any percent of the total.
pub data MarkupLine { markup: Markup, subtotal: Money, amount: Money }

// The percents of the total come last, so by then the subtotal has every line of the other kinds.
pub fn lines_on(cost: Money, markups: [Markup]) -> List<MarkupLine> {
  require is_in_range(cost, markups)
  claim never panics
  claim result.size == markups.size and are_worked_out(cost, markups, result)

  rest = 100 - markups.sum(markup => if markup.is_of_total() { markup.rate() } else { 0 })
  prove rest.units == 100_000 - markups.sum(rate_of_total)
  prove markups.sum(rate_of_total) <= markups.sum(thousandths) <= 75_000
  var lines = List<MarkupLine>(), subtotal = cost
  for done, markup in markups {
    invariant lines.size == done and are_worked_out(cost, markups, lines)
    invariant subtotal.units == cost.units + lines.sum(in_subtotal)
    invariant 0
      <= subtotal.units
      <= cost.units
        + done * 1_000_000_000_000
        + markups[..done].sum(thousandths) * (ceiling / 100_000)

    prove markups[..done].sum(thousandths) <= markups.sum(thousandths)
    prove subtotal.units <= ceiling
    amount: Money = match markup.rule.pricing {
      :lump_sum(sum) => sum.amount else 0
      :of_subtotal(rate) => share(subtotal, rate, 100)
      :of_total(rate) => share(subtotal, rate, rest)
    }

    lines.push(MarkupLine { markup, subtotal, amount })
    if not markup.is_of_total() { subtotal += amount }
  }

  lines
}

pub fn sum_on(cost: Money, markups: [Markup]) -> Money {
  require is_in_range(cost, markups)
  claim never panics
  claim 0 <= result.units <= markups.size * 3 * ceiling

  lines = lines_on(cost, markups)
  prove every line in lines { 0 <= line.amount.units <= 3 * ceiling }
  lines.sum(line => line.amount)
}

// A sheet's limits allow no more than this. The cost is from 200 quotes and 500 allowances.
fn is_in_range(cost: Money, markups: [Markup]) -> Bool {
  0 <= cost <= 7_000_000_000_000
    and markups.size <= max_markups
    and markups.sum(markup => markup.rate()) <= max_rates
}

// `base` × `rate` ÷ `whole`, to the nearest cent.
fn share(base: Money, rate: Rate, whole: Percent) -> Money {
  claim if base >= 0 and whole > 0 {
    result >= 0 and is_nearest(result.units, base.units * rate.units, whole.units)
  }

  base.mul_div(rate.units, whole.units, :half_up) else panic("a sheet's limits keep this in range")
}

// ## What's proved
// Amounts are in cents here, and rates in thousandths of a percent.

spec fn in_subtotal(line: MarkupLine) -> Int {
  if line.markup.rule.pricing is :of_total(_) { 0 } else { line.amount.units }
}

spec fn rate_of_total(markup: Markup) -> Int {
  if markup.rule.pricing is :of_total(rate) { rate.units } else { 0 }
}

// Whether `cents` is the nearest whole number to `top` ÷ `bottom`, with a half going up.
spec fn is_nearest(cents: Int, top: Int, bottom: Int) -> Bool {
  -bottom < 2 * (cents * bottom - top) <= bottom
}

// `above` is the cost plus the lines above, and `others` the cost plus all but the percents of the
// total, whose rates come to `rates`.
spec fn has_right_amount(line: MarkupLine, above: Int, others: Int, rates: Int) -> Bool {
  match line.markup.rule.pricing {
    :lump_sum(sum) => line.amount.units == (sum.amount?.units else 0)
    :of_subtotal(rate) => is_nearest(line.amount.units, above * rate.units, 100_000)
    :of_total(rate) => is_nearest(line.amount.units, others * rate.units, 100_000 - rates)
  }
}

spec fn are_worked_out(cost: Money, markups: [Markup], lines: [MarkupLine]) -> Bool {
  opaque

  lines.size <= markups.size and every i, line in lines {
    line.markup == markups[i]
      and 0 <= line.amount.units <= 3 * ceiling
      and line.subtotal.units == cost.units + lines[..i].sum(in_subtotal)
      and has_right_amount(
        line,
        line.subtotal.units,
        line.subtotal.units,
        markups.sum(rate_of_total),
      )
  }
}

pub proof fn each_line_follows_its_rule(cost: Money, markups: [Markup], at: Int) {
  require is_in_range(cost, markups) and has_totals_last(markups) and 0 <= at < markups.size

  claim if lines_on(cost, markups) returns lines {
    lines.size == markups.size
      and lines[at].markup == markups[at]
      and has_right_amount(
        lines[at],
        cost.units + lines[..at].sum(line => line.amount.units),
        cost.units + lines.sum(in_subtotal),
        markups.sum(rate_of_total),
      )
  }

  if lines_on(cost, markups) returns lines { subtotals_in_order(lines, at) }
}

proof fn subtotals_in_order(lines: [MarkupLine], at: Int) {
  require 0 <= at < lines.size
  require every i, upper in lines {
    every j, lower in lines {
      if i < j and upper.markup.is_of_total() { lower.markup.is_of_total() }
    }
  }

  claim if lines[at].markup.is_of_total() {
    lines[..at].sum(in_subtotal) == lines.sum(in_subtotal)
  } else {
    lines[..at].sum(in_subtotal) == lines[..at].sum(line => line.amount.units)
  }

  if lines[at].markup.is_of_total() {
    prove lines[at..].sum(in_subtotal) == 0
    sum_join(lines[..at], lines[at..], in_subtotal)
  } else {
    sum_same(lines[..at], in_subtotal, line => line.amount.units)
  }
}

// No subtotal passes this, since the cost and the lump sums are under a quarter of it, and the
// rates can add at most three quarters.
const ceiling = 4_000_000_000_000_000
