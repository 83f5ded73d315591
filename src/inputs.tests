import ./samples { sample_case, sample_tables }

expect check(sample_case(), sample_tables()) succeeds

test "a misspelled jurisdiction is refused" {
  var tables = sample_tables(), case = sample_case()
  match each(0..3) {
    0 => case.home = "XX"
    1 => case.payments[0].recorded[0].jurisdiction = "XX"
    else => tables.jurisdictions["NY"].credits["XX"] = :exemption
  }

  expect check(case, tables) fails :unknown_jurisdiction("XX")
}

test "a payment can't be counted twice" {
  var case = sample_case()
  case.payments.push(case.payments[0])
  expect check(case, sample_tables()) fails :repeated_payment("feb")
}

test "recorded shares have to sum to the gross amount" {
  var case = sample_case()
  case.payments[1].recorded[0].share = each(999.99, 1000.01)
  expect check(case, sample_tables()) fails :recorded_shares_differ("mar")
}

test "amounts that could overflow are refused" {
  var case = sample_case()
  if each(true, false) {
    case.employer_already_paid = Money.units(Int.min_value())
  } else {
    for edit payment in case.payments {
      payment.recorded[0].withheld = Money.units(Int.max_value())
    }
  }

  expect check(case, sample_tables()) fails :too_much_money
}
