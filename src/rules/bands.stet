// What bands have to come to, in each payment's working and over a whole tax year.
part of rules

// The working starts from the year's total, and its parts come to the pay and to its tax.
pub spec fn explains_tax(
  working: Working,
  share: TaxedShare,
  payment: Payment,
  revised: [RevisedPayment],
  tables: Tables,
  case: Case,
) -> Bool {
  name = share.jurisdiction
  cents = if name == case.home { payment.gross.units } else { share.amount.units }
  working.id == payment.id
    and working.jurisdiction == name
    and working.tax_year == tax_year(name, payment.paid_on, tables)
    and working.total_before.units == pay_before(name, payment, revised, tables, case)
    and working.parts.sum(part => part.pay.units) == cents
    and money.nearest_cent(bands.exact_tax_on(working.parts))
      == tax(name, cents, payment, revised, tables, case)
}

pub spec fn shows_working(
  workings: [Working],
  revised: [RevisedPayment],
  tables: Tables,
  case: Case,
) -> Bool {
  opaque
  revised.size == case.payments.size and every at, payment in case.payments {
    every share in revised[at].shares {
      not goes_through_bands(share.jurisdiction, payment, tables)
        or any working in workings { explains_tax(working, share, payment, revised, tables, case) }
    }
  }
}

// The tax that the report gives a jurisdiction on payment `at`, before credits.
pub spec fn tax_in(name: Str, at: Int, revised: [RevisedPayment], case: Case) -> Int {
  taxed = revised.get(at) else return 0
  if name == case.home {
    return taxed.shares.sum(share => share.charge.home_tax.units)
  }

  taxed.shares.sum(share => if share.jurisdiction == name {
    share.charge.host_tax.units
  } else {
    0
  })
}

// The jurisdiction has a share of payment `at`, which was paid in that tax year of its own.
pub spec fn is_in_year(
  name: Str,
  year: Int,
  at: Int,
  revised: [RevisedPayment],
  tables: Tables,
  case: Case,
) -> Bool {
  case.payments.get(at) is some(payment)
    and tax_year(name, payment.paid_on, tables) == year
    and revised.get(at) is some(taxed)
    and taxed.shares.any(share => share.jurisdiction == name)
}

// The jurisdiction's whole tax year goes through one schedule, with no other pay.
pub spec fn is_whole_year(
  name: Str,
  year: Int,
  schedule: Schedule,
  revised: [RevisedPayment],
  tables: Tables,
  case: Case,
) -> Bool {
  (every other in case.other_pay {
    other.jurisdiction != name or tax_year(name, other.paid_on, tables) != year
  })
    and every at, payment in case.payments {
      if is_in_year(name, year, at, revised, tables, case) {
        rate(name, payment, tables) == schedule
      }
    }
}

// The year's tax is the schedule's on its total pay, to within half a cent for each payment.
pub spec fn is_taxed_as_one(
  name: Str,
  year: Int,
  schedule: Schedule,
  revised: [RevisedPayment],
  tables: Tables,
  case: Case,
) -> Bool {
  paid = range_list(0, case.payments.size)
    .filter(at => is_in_year(name, year, at, revised, tables, case))
  charged = paid.sum(at => tax_in(name, at, revised, case))
  exact = schedule.exact_tax(paid.sum(at => pay_in(name, at, revised, case)))
  money.is_within_roundings(charged, exact, paid.size)
}

pub spec fn uses_each_band_once(revised: [RevisedPayment], tables: Tables, case: Case) -> Bool {
  opaque
  every name: Text {
    every year: Int {
      every schedule: Schedule {
        if is_whole_year(name, year, schedule, revised, tables, case) {
          is_taxed_as_one(name, year, schedule, revised, tables, case)
        }
      }
    }
  }
}

// A payment, and the cents that one jurisdiction counts of it.
pub spec data Portion { payment: Payment, cents: Int }

spec fn portions_of(name: Str, revised: [RevisedPayment], case: Case) -> [Portion] {
  range_list(0, case.payments.size)
    .map(at => Portion { payment: case.payments[at], cents: pay_in(name, at, revised, case) })
}

// Given the same shares, a payment has the same tax however the payments and other pay are listed.
pub proof fn order_changes_no_tax(
  name: Str,
  cents: Int,
  payment: Payment,
  tables: Tables,
  case: Case,
  revised: [RevisedPayment],
  shuffled: Case,
  shuffled_revised: [RevisedPayment],
) {
  spec portions = portions_of(name, revised, case)
  spec shuffled_portions = portions_of(name, shuffled_revised, shuffled)

  require is_permutation(portions, shuffled_portions),
    is_permutation(case.other_pay, shuffled.other_pay)

  claim tax(name, cents, payment, revised, tables, case)
    == tax(name, cents, payment, shuffled_revised, tables, shuffled)

  // Each total is made of sums, which don't depend on order.
  total_is_of_portions(name, payment, shuffled_revised, tables, shuffled)
  total_is_of_portions(name, payment, revised, tables, case)
}
