// How a markup's rate and amount are written, wherever its line is shown.
import ../../share/money { dollars }
import ../../share/pricing { Pricing, pricing_text }
import ../../src/markup_amounts { MarkupLine }

pub fn kind_text(pricing: Pricing) -> Text {
  if pricing is :lump_sum(_) { "Lump sum" } else { pricing_text(pricing) }
}

pub fn amount_text(line: MarkupLine) -> Text {
  if line.markup.rule.pricing.is_blank() { "Not priced" } else { dollars(line.amount) }
}
