// Exact amounts of money, all in one currency.

pub type Money = Decimal(2)
pub type Amount = Money where it >= 0
pub type Percent = Decimal(4) where 0 <= it <= 100

// Rounds to the nearest cent, and half a cent up.
pub fn percent_of(amount: Amount, percent: Percent) -> Amount {
  claim result.units == (amount.units * percent.units + 500_000) / 1_000_000
  claim result <= amount

  amount.mul_div(percent.units, 1_000_000, :half_up) else panic("a part is at most the whole")
}

// `cents` is less than a cent from the exact fraction `weight / whole` of `total`.
pub spec fn is_in_proportion(cents: Int, total: Int, weight: Int, whole: Int) -> Bool {
  whole == 0 or (cents * whole - total * weight).abs() < whole
}

test percent_of {
  200.00, 12.5  => 25.00
  0.01, 50      => 0.01
  0.01, 49.9999 => 0.00
  7.77, 100     => 7.77
}
