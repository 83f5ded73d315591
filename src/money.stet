// Exact amounts of money, all in one currency.

pub type Money = Decimal(2)
pub type Amount = Money where it >= 0
