// Amounts of money, which are exact to the cent.

pub type Money = Decimal(2)

// A price of nothing would hide a gap. The upper limit keeps any total far from overflowing.
pub type Price = Money where 0 < it <= 10_000_000_000, "Enter an amount from $0.01 to $10 billion."

// Writes an amount as in $1,250 or $1,250.50. It never rounds.
pub fn dollars(amount: Money) -> Text {
  sign = if amount < 0 { "−" } else { "" }
  (whole, cents) = (amount.units.abs() / 100, amount.units.abs() % 100)
  fraction = if cents == 0 { "" } else { ".{cents.zero_pad(2)}" }
  "{sign}${whole.with_commas()}{fraction}"
}

expect dollars(0) == "$0"
expect dollars(1_250_000) == "$1,250,000"
expect dollars(1_250.05) == "$1,250.05"
expect dollars(-0.5) == "−$0.50"

// Writes a movement with its sign, as in +$40 or −$15.
pub fn plus_or_minus(difference: Money) -> Text {
  if difference > 0 { "+{dollars(difference)}" } else { dollars(difference) }
}

// Writes a share to a tenth of a percent. It only says 0% or 100% if that's exact.
pub fn percent(part: Money, whole: Money) -> Text {
  if part == 0 { return "0%" }
  if part == whole { return "100%" }
  tenths = Int((i128(part.units) * 2_000 / i128(whole.units) + 1) / 2)
  if tenths < 1 { return "under 0.1%" }
  if tenths > 999 { return "over 99.9%" }
  "{tenths / 10}.{tenths % 10}%"
}

expect percent(0, 0) == "0%"
expect percent(1, 3) == "33.3%"
expect percent(2, 3) == "66.7%"
expect percent(5, 5) == "100%"
expect percent(1, 1_000_000) == "under 0.1%"
expect percent(999_999, 1_000_000) == "over 99.9%"
