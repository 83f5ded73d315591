// What a report has to say, in terms of just the tables and the case that were supplied. Only
// claims use these. A day is a position in the calendar.
import time { Date }
import ./bands { Schedule, Working }
import ./inputs { Case, Jurisdiction, OtherPay, Payment, Tables }
import ./money { is_in_proportion }
import ./revision { RevisedPayment, TaxedShare }
import ./thresholds { Exposure, Finding, Threshold }
import ./warnings { Warning }
import ./withholding

part rules/findings, rules/shares, rules/warnings
part proofs/rules

// The calendar covers every trip and every earning period.
pub spec fn is_in_calendar(case: Case) -> Bool {
  covers = case.calendar.covers
  (every trip in case.calendar.trips { covers.contains(trip.dates) })
    and every payment in case.payments { covers.contains(payment.earned) }
}

// The tables have every jurisdiction that a payslip or other pay names.
pub spec fn is_in_tables(case: Case, tables: Tables) -> Bool {
  (every other in case.other_pay { tables.jurisdictions.has(other.jurisdiction) })
    and every payment in case.payments {
      every entry in payment.recorded { tables.jurisdictions.has(entry.jurisdiction) }
    }
}

pub spec fn has_distinct_ids(case: Case) -> Bool {
  case.payments.all_distinct(payment => payment.id)
}

pub spec fn rate(name: Str, payment: Payment, tables: Tables) -> Schedule? {
  withholding.rate_on((try tables.jurisdictions.get(name)).rates, payment.paid_on, payment.kind)
}

pub spec fn goes_through_bands(name: Str, payment: Payment, tables: Tables) -> Bool {
  rate(name, payment, tables) is some(schedule) and schedule.bands.size > 0
}

pub spec fn tax_year(name: Str, date: Date, tables: Tables) -> Int? {
  (try tables.jurisdictions.get(name)).tax_year_starts.year_of(date)
}

// Payments count in order of pay date, then salary before bonus, then id.
pub spec fn comes_before(one: Payment, other: Payment) -> Bool {
  if one.paid_on != other.paid_on { return one.paid_on < other.paid_on }
  if one.kind != other.kind { one.kind == :salary } else { one.id < other.id }
}

pub spec fn counts_before(name: Str, one: Payment, other: Payment, tables: Tables) -> Bool {
  tax_year(name, one.paid_on, tables) == tax_year(name, other.paid_on, tables)
    and comes_before(one, other)
}

// The cents that a jurisdiction counts of payment `at`: the home its gross, and a host its share.
pub spec fn pay_in(name: Str, at: Int, revised: [RevisedPayment], case: Case) -> Int {
  payment = case.payments.get(at) else return 0
  if name == case.home { return payment.gross.units }

  split = revised.get(at) else return 0
  split.shares.sum(share => if share.jurisdiction == name { share.amount.units } else { 0 })
}

// What payment `at` adds to the jurisdiction's total before this payment.
pub spec fn earlier_cents(
  name: Str,
  at: Int,
  payment: Payment,
  revised: [RevisedPayment],
  tables: Tables,
  case: Case,
) -> Int {
  other = case.payments.get(at) else return 0
  if counts_before(name, other, payment, tables) { pay_in(name, at, revised, case) } else { 0 }
}

// Other pay counts before that day's payments.
pub spec fn other_cents(name: Str, other: OtherPay, payment: Payment, tables: Tables) -> Int {
  is_counted = other.jurisdiction == name
    and tax_year(name, other.paid_on, tables) == tax_year(name, payment.paid_on, tables)
    and other.paid_on <= payment.paid_on
  if is_counted { other.amount.units } else { 0 }
}

// The jurisdiction's total for the tax year before this payment, in cents.
pub spec fn pay_before(
  name: Str,
  payment: Payment,
  revised: [RevisedPayment],
  tables: Tables,
  case: Case,
) -> Int {
  opaque
  unlisted = case.other_pay.sum(other => other_cents(name, other, payment, tables))
  listed = range_list(0, case.payments.size)
  unlisted + listed.sum(at => earlier_cents(name, at, payment, revised, tables, case))
}

// The jurisdiction's tax on that many cents of the payment, before credits.
pub spec fn tax(
  name: Str,
  cents: Int,
  payment: Payment,
  revised: [RevisedPayment],
  tables: Tables,
  case: Case,
) -> Int {
  opaque
  schedule = rate(name, payment, tables) else return 0
  schedule.added_tax(pay_before(name, payment, revised, tables, case), cents)
}

// The home's tax on a whole payment, in cents. The calendar and the shares have no part in it.
pub spec fn home_tax(payment: Payment, tables: Tables, case: Case) -> Int {
  opaque
  tax(case.home, payment.gross.units, payment, [], tables, case)
}

// The home taxes the whole payment, and each host taxes its share. credit_rules.stet has the rules
// for the hosts' credits.
pub spec fn follows_rates(
  shares: [TaxedShare],
  payment: Payment,
  revised: [RevisedPayment],
  tables: Tables,
  case: Case,
) -> Bool {
  at_home = home_tax(payment, tables, case)
  rate(case.home, payment, tables) is not none
    and shares.sum(share => share.charge.home_tax.units) == at_home
    and every share in shares {
      is_charged(share, payment, revised, tables, case)
        and is_in_proportion(
          share.charge.home_tax.units, at_home, share.amount.units, payment.gross.units,
        )
    }
}

pub spec fn is_charged(
  share: TaxedShare,
  payment: Payment,
  revised: [RevisedPayment],
  tables: Tables,
  case: Case,
) -> Bool {
  host = share.jurisdiction
  if host == case.home {
    return share.charge.host_tax == 0 and share.charge.credit == 0
  }

  rate(host, payment, tables) is not none
    and share.charge.host_tax.units == tax(host, share.amount.units, payment, revised, tables, case)
}

pub spec fn are_taxed(revised: [RevisedPayment], tables: Tables, case: Case) -> Bool {
  revised.size == case.payments.size and every at, payment in case.payments {
    follows_rates(revised[at].shares, payment, revised, tables, case)
  }
}

// The working starts from the year's total, and its parts come to the pay and to its tax.
pub spec fn explains_tax(
  working: Working,
  share: TaxedShare,
  payment: Payment,
  revised: [RevisedPayment],
  tables: Tables,
  case: Case,
) -> Bool {
  name = share.jurisdiction
  cents = if name == case.home { payment.gross.units } else { share.amount.units }
  working.id == payment.id
    and working.jurisdiction == name
    and working.tax_year == tax_year(name, payment.paid_on, tables)
    and working.total_before.units == pay_before(name, payment, revised, tables, case)
    and working.parts.sum(part => part.pay.units) == cents
    and money.nearest_cent(bands.exact_tax_on(working.parts))
      == tax(name, cents, payment, revised, tables, case)
}

pub spec fn shows_working(
  workings: [Working],
  revised: [RevisedPayment],
  tables: Tables,
  case: Case,
) -> Bool {
  opaque
  revised.size == case.payments.size and every at, payment in case.payments {
    every share in revised[at].shares {
      not goes_through_bands(share.jurisdiction, payment, tables)
        or any working in workings { explains_tax(working, share, payment, revised, tables, case) }
    }
  }
}

// The tax that the report gives a jurisdiction on payment `at`, before credits.
pub spec fn tax_in(name: Str, at: Int, revised: [RevisedPayment], case: Case) -> Int {
  taxed = revised.get(at) else return 0
  if name == case.home {
    return taxed.shares.sum(share => share.charge.home_tax.units)
  }

  taxed.shares.sum(share => if share.jurisdiction == name {
    share.charge.host_tax.units
  } else {
    0
  })
}

// The jurisdiction has a share of payment `at`, which was paid in that tax year of its own.
pub spec fn is_in_year(
  name: Str,
  year: Int,
  at: Int,
  revised: [RevisedPayment],
  tables: Tables,
  case: Case,
) -> Bool {
  case.payments.get(at) is some(payment)
    and tax_year(name, payment.paid_on, tables) == year
    and revised.get(at) is some(taxed)
    and taxed.shares.any(share => share.jurisdiction == name)
}

// The jurisdiction's whole tax year goes through one schedule, with no other pay.
pub spec fn is_whole_year(
  name: Str,
  year: Int,
  schedule: Schedule,
  revised: [RevisedPayment],
  tables: Tables,
  case: Case,
) -> Bool {
  (every other in case.other_pay {
    other.jurisdiction != name or tax_year(name, other.paid_on, tables) != year
  })
    and every at, payment in case.payments {
      if is_in_year(name, year, at, revised, tables, case) {
        rate(name, payment, tables) == schedule
      }
    }
}

// The year's tax is the schedule's on its total pay, to within half a cent for each payment.
pub spec fn is_taxed_as_one(
  name: Str,
  year: Int,
  schedule: Schedule,
  revised: [RevisedPayment],
  tables: Tables,
  case: Case,
) -> Bool {
  paid = range_list(0, case.payments.size)
    .filter(at => is_in_year(name, year, at, revised, tables, case))
  charged = paid.sum(at => tax_in(name, at, revised, case))
  exact = schedule.exact_tax(paid.sum(at => pay_in(name, at, revised, case)))
  money.is_within_roundings(charged, exact, paid.size)
}

pub spec fn uses_each_band_once(revised: [RevisedPayment], tables: Tables, case: Case) -> Bool {
  opaque
  every name: Text {
    every year: Int {
      every schedule: Schedule {
        if is_whole_year(name, year, schedule, revised, tables, case) {
          is_taxed_as_one(name, year, schedule, revised, tables, case)
        }
      }
    }
  }
}

// A payment, and the cents that one jurisdiction counts of it.
pub spec data Portion { payment: Payment, cents: Int }

spec fn portions_of(name: Str, revised: [RevisedPayment], case: Case) -> [Portion] {
  range_list(0, case.payments.size)
    .map(at => Portion { payment: case.payments[at], cents: pay_in(name, at, revised, case) })
}

// Given the same shares, a payment has the same tax however the payments and other pay are listed.
pub proof fn order_changes_no_tax(
  name: Str,
  cents: Int,
  payment: Payment,
  tables: Tables,
  case: Case,
  revised: [RevisedPayment],
  shuffled: Case,
  shuffled_revised: [RevisedPayment],
) {
  spec portions = portions_of(name, revised, case)
  spec shuffled_portions = portions_of(name, shuffled_revised, shuffled)

  require is_permutation(portions, shuffled_portions),
    is_permutation(case.other_pay, shuffled.other_pay)

  claim tax(name, cents, payment, revised, tables, case)
    == tax(name, cents, payment, shuffled_revised, tables, shuffled)

  // Each total is made of sums, which don't depend on order.
  total_is_of_portions(name, payment, shuffled_revised, tables, shuffled)
  total_is_of_portions(name, payment, revised, tables, case)
}
