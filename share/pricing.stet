// The three ways in which a markup is priced.
import ./money { Price, dollars }

pub type Percent = Decimal(3)

// A bid's rates together can't pass 75%, and so no single rate can.
pub type Rate = Percent
  where 0 < it <= 75, "Enter a rate above 0 and up to 75, with up to three decimals."

// `amount` is none until it's known. It's in a record, since a form can't edit a case that holds
// just an optional.
pub data LumpSum { amount: Price? }

pub type Pricing = lump_sum(LumpSum) | of_subtotal(Rate) | of_total(Rate)

pub fn lump_sum(amount: Price?) -> Pricing { :lump_sum(LumpSum { amount }) }

pub fn Pricing.is_blank(self) -> Bool { self is :lump_sum(sum) and sum.amount is none }

pub fn rate_text(rate: Percent) -> Text { "{rate.text().without_trailing_zeros()}%" }

expect [rate_text(70), rate_text(0.75), rate_text(0.001)] == ["70%", "0.75%", "0.001%"]

pub fn pricing_text(pricing: Pricing) -> Text {
  match pricing {
    :lump_sum(sum) => sum.amount.map(it => "a lump sum of {dollars(it)}") else "a blank lump sum"
    :of_subtotal(rate) => "{rate_text(rate)} of the subtotal"
    :of_total(rate) => "{rate_text(rate)} of the total"
  }
}
