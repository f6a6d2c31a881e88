// Amounts of money, in whatever currency Mama shops in.

// This is for totals, which may be larger than any one amount.
pub type Money = Decimal(2)

pub type Amount = Money
  where 0 <= it <= 1_000_000, "Enter an amount from 0 to 1,000,000, with up to two decimals."
