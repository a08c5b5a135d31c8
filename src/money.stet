// Amounts are whole cents, in the shop's one currency.

pub type Price = Int where 0 <= it <= 100_000_000
pub type Cents = Int where it >= 0
