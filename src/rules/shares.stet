// How each payment has to be split, given which place taxes each workday.
part of rules

// Every payment is there, in order, with shares that sum to its gross amount, and no credit is more
// than the home's tax on its share.
pub spec fn accounts_for(revised: [RevisedPayment], payments: [Payment]) -> Bool {
  revised.size == payments.size and every at, payment in payments {
    revised[at].repeats(payment)
      and revised[at].shares.sum(share => share.amount) == payment.gross
      and revised[at].shares.all(share => share.charge.credit <= share.charge.home_tax)
  }
}

pub spec fn earning_days(payment: Payment, case: Case) -> [Int] {
  covers = case.calendar.covers
  range_list(covers.position(payment.earned.first), covers.position(payment.earned.last) + 1)
}

pub spec fn workdays(payment: Payment, case: Case) -> Int {
  earning_days(payment, case).count(day => case.calendar.is_workday(case.calendar.covers.nth(day)))
}

pub spec fn workdays_taxed_in(name: Str, payment: Payment, tables: Tables, case: Case) -> Int {
  earning_days(payment, case).count(day => is_taxed_in(name, day, tables, case))
}

// The shares divide up the earning period's workdays, each has those that its jurisdiction taxes,
// and each is less than a cent from that fraction of the gross. The pay date has no part in this.
pub spec fn follows_workdays(
  shares: [TaxedShare],
  payment: Payment,
  tables: Tables,
  case: Case,
) -> Bool {
  opaque
  total = workdays(payment, case)
  are_home_then_hosts(shares, case)
    and shares.sum(share => share.workdays) == total
    and every share in shares {
      share.workdays == workdays_taxed_in(share.jurisdiction, payment, tables, case)
        and is_in_proportion(share.amount.units, payment.gross.units, share.workdays, total)
    }
}

// No jurisdiction has two shares, and no host has one without a workday.
pub spec fn are_home_then_hosts(shares: [TaxedShare], case: Case) -> Bool {
  shares.size > 0 and shares[0].jurisdiction == case.home and every at in 1..shares.size {
    shares[at].workdays > 0
      and every earlier in 0..at { shares[earlier].jurisdiction != shares[at].jurisdiction }
  }
}

pub spec fn are_split(revised: [RevisedPayment], tables: Tables, case: Case) -> Bool {
  revised.size == case.payments.size and every at, payment in case.payments {
    follows_workdays(revised[at].shares, payment, tables, case)
  }
}
