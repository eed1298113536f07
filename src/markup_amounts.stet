// Works out what each markup comes to.
import ../share/money { Money }
import ../share/pricing { Percent, Rate }
import ./sheet { Markup }

// `subtotal` is the cost plus the lines above this one, apart from any percent of the total.
pub data MarkupLine { markup: Markup, subtotal: Money, amount: Money }

// The percents of the total come last, so by then the subtotal has every line of the other kinds.
pub fn lines_on(cost: Money, markups: [Markup]) -> List<MarkupLine> {
  rest = 100 - markups.filter(markup => markup.is_of_total()).sum(markup => markup.rate())
  var lines = List<MarkupLine>(), subtotal = cost
  for markup in markups {
    amount: Money = match markup.rule.pricing {
      :lump_sum(sum) => sum.amount else 0
      :of_subtotal(rate) => share(subtotal, rate, 100)
      :of_total(rate) => share(subtotal, rate, rest)
    }

    lines.push(MarkupLine { markup, subtotal, amount })
    if not markup.is_of_total() { subtotal += amount }
  }

  lines
}

// `base` × `rate` ÷ `whole`, to the nearest cent.
fn share(base: Money, rate: Rate, whole: Percent) -> Money {
  if whole <= 0 { panic("a bid's rates come to at most 75%") }
  base.mul_div(rate.units, whole.units, :half_up) else panic("a sheet's limits keep this in range")
}
