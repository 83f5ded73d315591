// Exact amounts of money, all in one currency.

pub type Money = Decimal(2)
pub type Amount = Money where it >= 0
pub type Percent = Decimal(4) where 0 <= it <= 100

// Rounds to the nearest cent, and half a cent up.
pub fn percent_of(amount: Amount, percent: Percent) -> Amount {
  claim result.units == rounded_percent(amount.units, percent)
  claim result <= amount

  amount.mul_div(percent.units, 1_000_000, :half_up) else panic("a part is at most the whole")
}

// Cents times a percentage's units are millionths of a cent. Only claims use these two constants.
// The code has its own numbers, so that one slip can't change both.
const millionths_per_cent = 1_000_000
const half_a_cent = millionths_per_cent / 2

// Half a cent goes up.
pub spec fn nearest_cent(millionths: Int) -> Int {
  (millionths + half_a_cent).floor_div(millionths_per_cent)
}

pub spec fn rounded_percent(cents: Int, percent: Percent) -> Int {
  nearest_cent(cents * percent.units)
}

// `cents` is no further from the exact `millionths` than that many roundings could take it.
pub spec fn is_within_roundings(cents: Int, millionths: Int, roundings: Int) -> Bool {
  (cents * millionths_per_cent - millionths).abs() <= roundings * half_a_cent
}

// `cents` is less than a cent from the exact fraction `weight / whole` of `total`.
pub spec fn is_in_proportion(cents: Int, total: Int, weight: Int, whole: Int) -> Bool {
  whole == 0 or (cents * whole - total * weight).abs() < whole
}

test percent_of {
  200.00, 12.5  => 25.00
  0.01, 50      => 0.01
  0.01, 49.9999 => 0.00
  7.77, 100     => 7.77
}
