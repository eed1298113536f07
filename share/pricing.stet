// The three ways in which a markup is priced.
import ./money { Price, dollars }

pub type Percent = Decimal(3)

// A bid's rates together can't pass 75%, and so no single rate can.
pub type Rate = Percent
  where 0 < it <= 75, "Enter a rate above 0 and up to 75, with up to three decimals."

// A lump sum is none until it's known.
pub type Pricing = lump_sum(Price?) | of_subtotal(Rate) | of_total(Rate)

pub fn rate_text(rate: Percent) -> Text { "{rate.text().without_trailing_zeros()}%" }

expect [rate_text(70), rate_text(0.75), rate_text(0.001)] == ["70%", "0.75%", "0.001%"]

pub fn pricing_text(pricing: Pricing) -> Text {
  match pricing {
    :lump_sum(none) => "a blank lump sum"
    :lump_sum(some(sum)) => "a lump sum of {dollars(sum)}"
    :of_subtotal(rate) => "{rate_text(rate)} of the subtotal"
    :of_total(rate) => "{rate_text(rate)} of the total"
  }
}
