import ./helpers { date }

// The home takes 20% of a share of 1,000.00.
fn credit_for(host_rate: Percent, relief: Relief) -> Amount {
  abroad = Terms { share: 1000.00, host_tax: percent_of(1000.00, host_rate), relief }
  charges(300.00, [Terms { share: 500.00 }, abroad])[1].credit
}

test credit_for {
  15, :credit(100) => 150.00
  35, :credit(100) => 200.00
  35, :credit(50)  => 175.00
  35, :credit(0)   => 0.00
  15, :exemption   => 200.00
}

test "one host's excess tax isn't credited against another share" {
  shares = [
    Terms { share: 100.00 },
    Terms { share: 100.00, host_tax: 50.00, relief: :credit(100) },
    Terms { share: 100.00, host_tax: 5.00, relief: :credit(100) },
  ]

  expect charges(60.00, shares) == [
    Charge { home_tax: 20.00, host_tax: 0.00, credit: 0.00 },
    Charge { home_tax: 20.00, host_tax: 50.00, credit: 20.00 },
    Charge { home_tax: 20.00, host_tax: 5.00, credit: 5.00 },
  ]
}

test "splitting a payment doesn't change its home tax" {
  cents = List.filled(3, Terms { share: 0.01 })
  expect charges(0.02, cents).sum(charge => charge.home_tax) == 0.02
}

expect charges(0, [Terms { share: 0 }]) == [Charge { home_tax: 0, host_tax: 0, credit: 0 }]

test "the latest rate that had begun on the pay date applies, in any order" {
  rates = [
    Rate { since: date("2026-07-01"), salary: 22 },
    Rate { since: date("2026-01-01"), salary: 20, bonus: 30 },
  ]

  expect rate_on(rates, date("2025-12-31"), :salary) is none
  expect rate_on(rates, date("2026-06-30"), :salary)?.base == 20
  expect rate_on(rates, date("2026-06-30"), :bonus)?.base == 30
  expect rate_on(rates, date("2026-07-01"), each(PayKind.all))?.base == 22
}
