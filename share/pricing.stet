// The three ways in which a markup is priced.
import ./money { Price }

pub type Percent = Decimal(3)

// A bid's rates together can't pass 75%, and so no single rate can.
pub type Rate = Percent
  where 0 < it <= 75, "Enter a rate above 0 and up to 75, with up to three decimals."

// A lump sum is none until it's known.
pub type Pricing = lump_sum(Price?) | of_subtotal(Rate) | of_total(Rate)
