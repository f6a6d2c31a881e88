// Amounts of money, in whatever currency Mama shops in.

// This is for totals, which may be larger than any one amount.
pub type Money = Decimal(2)

pub type Amount = Money
  where 0 <= it <= 1_000_000, "Enter an amount from 0 to 1,000,000, with up to two decimals."

// The most that Mama will spend on all the wishes of a box, and on any one child's.
pub data Limits { budget: Amount? = none, per_child: Amount? = none }

// A blank limit limits nothing.
pub fn is_within(spent: Money, limit: Amount?) -> Bool {
  if limit is some(most) { spent <= most } else { true }
}
