// Amounts are whole cents, in the shop's one currency.

pub type Price = Int where 0 <= it <= 100_000_000
pub type Cents = Int where it >= 0

// The amount as people write it, such as 1,234.50.
pub fn written(cents: Int) -> Text { Amount.units(cents).text().with_commas() }

type Amount = Decimal(2)
