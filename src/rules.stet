// What a report has to say, in terms of just the tables and the case that were supplied. Only
// claims use these. A day is a position in the calendar.
import time { Date }
import ./bands { Schedule, Working }
import ./inputs { Case, Jurisdiction, OtherPay, Payment, Tables }
import ./money { is_in_proportion }
import ./revision { RevisedPayment, TaxedShare }
import ./thresholds { Exposure, Finding, Threshold }
import ./warnings { Warning }
import ./withholding

part proofs/rules

// The calendar covers every trip and every earning period.
pub spec fn is_in_calendar(case: Case) -> Bool {
  covers = case.calendar.covers
  (every trip in case.calendar.trips { covers.contains(trip.dates) })
    and every payment in case.payments { covers.contains(payment.earned) }
}

// The tables have every jurisdiction that a payslip or other pay names.
pub spec fn is_in_tables(case: Case, tables: Tables) -> Bool {
  (every other in case.other_pay { tables.jurisdictions.has(other.jurisdiction) })
    and every payment in case.payments {
      every entry in payment.recorded { tables.jurisdictions.has(entry.jurisdiction) }
    }
}

pub spec fn has_distinct_ids(case: Case) -> Bool {
  case.payments.all_distinct(payment => payment.id)
}

pub spec fn exposure(
  case: Case,
  name: Str,
  host_table: Jurisdiction,
  threshold: Threshold,
) -> Exposure {
  Exposure {
    threshold,
    calendar: case.calendar,
    home: case.home,
    host: name,
    tax_year_starts: host_table.tax_year_starts,
  }
}

// Each threshold of each place that she visited has a finding, and every finding is right.
pub spec fn are_findings(findings: [Finding], tables: Tables, case: Case) -> Bool {
  (every finding in findings { is_finding(finding, tables, case) })
    and every trip in case.calendar.trips {
      trip.jurisdiction == case.home or is_tested(trip.jurisdiction, findings, tables)
    }
}

pub spec fn is_finding(finding: Finding, tables: Tables, case: Case) -> Bool {
  name = finding.jurisdiction
  name != case.home
    and case.calendar.visits(name)
    and tables.jurisdictions.get(name) is some(host_table)
    and host_table.thresholds.has(finding.threshold)
    and exposure(case, name, host_table, finding.threshold).is_reported_by(finding)
}

pub spec fn is_tested(name: Str, findings: [Finding], tables: Tables) -> Bool {
  tables.jurisdictions.get(name) is some(host_table)
    and host_table.thresholds.size > 0
    and every threshold in host_table.thresholds {
      any finding in findings {
        finding.jurisdiction == name and finding.threshold == threshold
      }
    }
}

// Crossing any one of a host's thresholds is enough.
pub spec fn host_taxes(name: Str, day: Int, tables: Tables, case: Case) -> Bool {
  opaque
  tables.jurisdictions.get(name) is some(host_table) and any threshold in host_table.thresholds {
    exposure(case, name, host_table, threshold).taxes(day)
  }
}

// A workday that no host taxes stays at home.
pub spec fn is_taxed_in(name: Str, day: Int, tables: Tables, case: Case) -> Bool {
  opaque
  if name != case.home { return host_taxes(name, day, tables, case) }
  case.calendar.is_workday(case.calendar.covers.nth(day)) and every trip in case.calendar.trips {
    trip.jurisdiction == case.home or not host_taxes(trip.jurisdiction, day, tables, case)
  }
}

pub spec fn asks_for_more_calendar(warned: [Warning]) -> Bool {
  any warning in warned {
    warning is :earlier_history_needed(_) | :later_travel_could_reach_back(_)
  }
}

// Whatever she did before or after the calendar, each host taxes the same days in it.
pub spec fn is_long_enough(case: Case, tables: Tables) -> Bool {
  opaque
  every longer: Case {
    added = longer.calendar.covers.position(case.calendar.covers.first)
    is_longer = longer.home == case.home and longer.calendar.extends(case.calendar, case.home)
    not is_longer or every name: Text {
      name == case.home or every day in 0..case.calendar.covers.size() {
        host_taxes(name, added + day, tables, longer) == host_taxes(name, day, tables, case)
      }
    }
  }
}

pub spec fn is_on_payslips(name: Str, case: Case) -> Bool {
  name != case.home and any payment in case.payments {
    any entry in payment.recorded {
      entry.jurisdiction == name and (entry.share > 0 or entry.withheld > 0)
    }
  }
}

pub spec fn has_salary(date: Date, case: Case) -> Bool {
  any payment in case.payments { payment.kind == :salary and payment.earned.has(date) }
}

// A host that's on the payslips may have been paid for a workday that it doesn't tax.
pub spec fn needs_salary(name: Str, day: Int, tables: Tables, case: Case) -> Bool {
  host_taxes(name, day, tables, case)
    or is_on_payslips(name, case)
      and case.calendar.is_working(name, case.calendar.covers.nth(day), case.home)
}

// Each day that needs a salary is in one's earning period, or within the dates of a warning.
pub spec fn is_paid_or_flagged(name: Str, warned: [Warning], tables: Tables, case: Case) -> Bool {
  covers = case.calendar.covers
  every day in 0..covers.size() {
    not needs_salary(name, day, tables, case)
      or has_salary(covers.nth(day), case)
      or any warning in warned {
        warning is :salary_missing(about)
          and about.jurisdiction == name
          and covers.position(about.first) <= day <= covers.position(about.last)
      }
  }
}

pub spec fn flags_missing_salary(warned: [Warning], tables: Tables, case: Case) -> Bool {
  opaque
  every trip in case.calendar.trips {
    trip.jurisdiction == case.home or is_paid_or_flagged(trip.jurisdiction, warned, tables, case)
  }
}

pub spec fn earning_days(payment: Payment, case: Case) -> [Int] {
  covers = case.calendar.covers
  range_list(covers.position(payment.earned.first), covers.position(payment.earned.last) + 1)
}

pub spec fn workdays(payment: Payment, case: Case) -> Int {
  earning_days(payment, case).count(day => case.calendar.is_workday(case.calendar.covers.nth(day)))
}

pub spec fn is_idle_abroad(payment: Payment, case: Case) -> Bool {
  workdays(payment, case) == 0 and any day in earning_days(payment, case) {
    any trip in case.calendar.trips {
      trip.jurisdiction != case.home and trip.dates.has(case.calendar.covers.nth(day))
    }
  }
}

pub spec fn flags_idle_payments(warned: [Warning], case: Case) -> Bool {
  opaque
  every payment in case.payments {
    not is_idle_abroad(payment, case)
      or any warning in warned { warning is :no_workdays(about) and about.id == payment.id }
  }
}

pub spec fn flags_overwithholding(warned: [Warning], payments: [Payment]) -> Bool {
  opaque
  every payment in payments {
    withheld = payment.recorded.sum(entry => entry.withheld.units)
    withheld <= payment.gross.units or any warning in warned {
      warning is :withheld_more_than_gross(about)
        and about.id == payment.id
        and about.withheld.units == withheld
        and about.gross == payment.gross
    }
  }
}

// The payment goes through the home's bands, and the home has no other pay in that tax year.
pub spec fn relies_on_payslips(payment: Payment, tables: Tables, case: Case) -> Bool {
  year = tax_year(case.home, payment.paid_on, tables)
  goes_through_bands(case.home, payment, tables) and every other in case.other_pay {
    other.jurisdiction != case.home or tax_year(case.home, other.paid_on, tables) != year
  }
}

spec fn days_in_arrears(payment: Payment) -> Int {
  time.epoch_day(payment.paid_on) - time.epoch_day(payment.earned.last)
}

// The delay is the fewest days by which a salary is in arrears, from 0 to 31, or 0 with no salary.
pub spec fn is_delay(delay: Int, case: Case) -> Bool {
  if not any payment in case.payments { payment.kind == :salary } { return delay == 0 }

  0 <= delay <= 31
    and (delay == 0 or every payment in case.payments {
      payment.kind != :salary or days_in_arrears(payment) >= delay
    })
    and (delay == 31 or any payment in case.payments {
      payment.kind == :salary and days_in_arrears(payment) <= delay
    })
}

// Pay for the date would come, after the delay, earlier in the home's tax year than the payment.
pub spec fn is_due_before(
  date: Date,
  delay: Int,
  payment: Payment,
  tables: Tables,
  case: Case,
) -> Bool {
  any due: Date {
    time.epoch_day(due) == time.epoch_day(date) + delay
      and due < payment.paid_on
      and tax_year(case.home, due, tables) == tax_year(case.home, payment.paid_on, tables)
  }
}

// Each such date has a salary, or else the payment's tax year has a warning from no later a day.
pub spec fn is_year_paid_or_flagged(
  payment: Payment,
  delay: Int,
  warned: [Warning],
  tables: Tables,
  case: Case,
) -> Bool {
  year = tax_year(case.home, payment.paid_on, tables)
  every date: Date {
    if is_due_before(date, delay, payment, tables, case) {
      has_salary(date, case) or any warning in warned {
        warning is :year_pay_missing(about) and about.tax_year == year and about.first <= date
      }
    }
  }
}

pub spec fn flags_missing_year_pay(warned: [Warning], tables: Tables, case: Case) -> Bool {
  opaque
  any delay: Int {
    is_delay(delay, case) and every payment in case.payments {
      not relies_on_payslips(payment, tables, case)
        or is_year_paid_or_flagged(payment, delay, warned, tables, case)
    }
  }
}

// If a host is on the payslips, the case says what the employer has paid, or else a warning names
// the first such host.
pub spec fn flags_unknown_employer_payment(warned: [Warning], case: Case) -> Bool {
  opaque
  case.employer_already_paid is not none or every name: Text {
    not is_on_payslips(name, case) or any warning in warned {
      warning is :employer_payment_unknown(about)
        and is_on_payslips(about.jurisdiction, case)
        and about.jurisdiction <= name
    }
  }
}

pub spec fn workdays_taxed_in(name: Str, payment: Payment, tables: Tables, case: Case) -> Int {
  earning_days(payment, case).count(day => is_taxed_in(name, day, tables, case))
}

// The shares divide up the earning period's workdays, each has those that its jurisdiction taxes,
// and each is less than a cent from that fraction of the gross. The pay date has no part in this.
pub spec fn follows_workdays(
  shares: [TaxedShare],
  payment: Payment,
  tables: Tables,
  case: Case,
) -> Bool {
  opaque
  total = workdays(payment, case)
  are_home_then_hosts(shares, case)
    and shares.sum(share => share.workdays) == total
    and every share in shares {
      share.workdays == workdays_taxed_in(share.jurisdiction, payment, tables, case)
        and is_in_proportion(share.amount.units, payment.gross.units, share.workdays, total)
    }
}

// No jurisdiction has two shares, and no host has one without a workday.
pub spec fn are_home_then_hosts(shares: [TaxedShare], case: Case) -> Bool {
  shares.size > 0 and shares[0].jurisdiction == case.home and every at in 1..shares.size {
    shares[at].workdays > 0
      and every earlier in 0..at { shares[earlier].jurisdiction != shares[at].jurisdiction }
  }
}

pub spec fn are_split(revised: [RevisedPayment], tables: Tables, case: Case) -> Bool {
  revised.size == case.payments.size and every at, payment in case.payments {
    follows_workdays(revised[at].shares, payment, tables, case)
  }
}

pub spec fn rate(name: Str, payment: Payment, tables: Tables) -> Schedule? {
  withholding.rate_on((try tables.jurisdictions.get(name)).rates, payment.paid_on, payment.kind)
}

pub spec fn goes_through_bands(name: Str, payment: Payment, tables: Tables) -> Bool {
  rate(name, payment, tables) is some(schedule) and schedule.bands.size > 0
}

pub spec fn tax_year(name: Str, date: Date, tables: Tables) -> Int? {
  (try tables.jurisdictions.get(name)).tax_year_starts.year_of(date)
}

// Payments count in order of pay date, then salary before bonus, then id.
pub spec fn comes_before(one: Payment, other: Payment) -> Bool {
  if one.paid_on != other.paid_on { return one.paid_on < other.paid_on }
  if one.kind != other.kind { one.kind == :salary } else { one.id < other.id }
}

pub spec fn counts_before(name: Str, one: Payment, other: Payment, tables: Tables) -> Bool {
  tax_year(name, one.paid_on, tables) == tax_year(name, other.paid_on, tables)
    and comes_before(one, other)
}

// The cents that a jurisdiction counts of payment `at`: the home its gross, and a host its share.
pub spec fn pay_in(name: Str, at: Int, revised: [RevisedPayment], case: Case) -> Int {
  payment = case.payments.get(at) else return 0
  if name == case.home { return payment.gross.units }

  split = revised.get(at) else return 0
  split.shares.sum(share => if share.jurisdiction == name { share.amount.units } else { 0 })
}

// What payment `at` adds to the jurisdiction's total before this payment.
pub spec fn earlier_cents(
  name: Str,
  at: Int,
  payment: Payment,
  revised: [RevisedPayment],
  tables: Tables,
  case: Case,
) -> Int {
  other = case.payments.get(at) else return 0
  if counts_before(name, other, payment, tables) { pay_in(name, at, revised, case) } else { 0 }
}

// Other pay counts before that day's payments.
pub spec fn other_cents(name: Str, other: OtherPay, payment: Payment, tables: Tables) -> Int {
  is_counted = other.jurisdiction == name
    and tax_year(name, other.paid_on, tables) == tax_year(name, payment.paid_on, tables)
    and other.paid_on <= payment.paid_on
  if is_counted { other.amount.units } else { 0 }
}

// The jurisdiction's total for the tax year before this payment, in cents.
pub spec fn pay_before(
  name: Str,
  payment: Payment,
  revised: [RevisedPayment],
  tables: Tables,
  case: Case,
) -> Int {
  opaque
  unlisted = case.other_pay.sum(other => other_cents(name, other, payment, tables))
  listed = range_list(0, case.payments.size)
  unlisted + listed.sum(at => earlier_cents(name, at, payment, revised, tables, case))
}

// The jurisdiction's tax on that many cents of the payment, before credits.
pub spec fn tax(
  name: Str,
  cents: Int,
  payment: Payment,
  revised: [RevisedPayment],
  tables: Tables,
  case: Case,
) -> Int {
  opaque
  schedule = rate(name, payment, tables) else return 0
  schedule.added_tax(pay_before(name, payment, revised, tables, case), cents)
}

// The home's tax on a whole payment, in cents. The calendar and the shares have no part in it.
pub spec fn home_tax(payment: Payment, tables: Tables, case: Case) -> Int {
  opaque
  tax(case.home, payment.gross.units, payment, [], tables, case)
}

// The home taxes the whole payment, and each host taxes its share. credit_rules.stet has the rules
// for the hosts' credits.
pub spec fn follows_rates(
  shares: [TaxedShare],
  payment: Payment,
  revised: [RevisedPayment],
  tables: Tables,
  case: Case,
) -> Bool {
  at_home = home_tax(payment, tables, case)
  rate(case.home, payment, tables) is not none
    and shares.sum(share => share.charge.home_tax.units) == at_home
    and every share in shares {
      is_charged(share, payment, revised, tables, case)
        and is_in_proportion(
          share.charge.home_tax.units, at_home, share.amount.units, payment.gross.units,
        )
    }
}

pub spec fn is_charged(
  share: TaxedShare,
  payment: Payment,
  revised: [RevisedPayment],
  tables: Tables,
  case: Case,
) -> Bool {
  host = share.jurisdiction
  if host == case.home {
    return share.charge.host_tax == 0 and share.charge.credit == 0
  }

  rate(host, payment, tables) is not none
    and share.charge.host_tax.units == tax(host, share.amount.units, payment, revised, tables, case)
}

pub spec fn are_taxed(revised: [RevisedPayment], tables: Tables, case: Case) -> Bool {
  revised.size == case.payments.size and every at, payment in case.payments {
    follows_rates(revised[at].shares, payment, revised, tables, case)
  }
}

// The working starts from the year's total, and its parts come to the pay and to its tax.
pub spec fn explains_tax(
  working: Working,
  share: TaxedShare,
  payment: Payment,
  revised: [RevisedPayment],
  tables: Tables,
  case: Case,
) -> Bool {
  name = share.jurisdiction
  cents = if name == case.home { payment.gross.units } else { share.amount.units }
  working.id == payment.id
    and working.jurisdiction == name
    and working.tax_year == tax_year(name, payment.paid_on, tables)
    and working.total_before.units == pay_before(name, payment, revised, tables, case)
    and working.parts.sum(part => part.pay.units) == cents
    and money.nearest_cent(bands.exact_tax_on(working.parts))
      == tax(name, cents, payment, revised, tables, case)
}

pub spec fn shows_working(
  workings: [Working],
  revised: [RevisedPayment],
  tables: Tables,
  case: Case,
) -> Bool {
  opaque
  revised.size == case.payments.size and every at, payment in case.payments {
    every share in revised[at].shares {
      not goes_through_bands(share.jurisdiction, payment, tables)
        or any working in workings { explains_tax(working, share, payment, revised, tables, case) }
    }
  }
}

// The tax that the report gives a jurisdiction on payment `at`, before credits.
pub spec fn tax_in(name: Str, at: Int, revised: [RevisedPayment], case: Case) -> Int {
  taxed = revised.get(at) else return 0
  if name == case.home {
    return taxed.shares.sum(share => share.charge.home_tax.units)
  }

  taxed.shares.sum(share => if share.jurisdiction == name {
    share.charge.host_tax.units
  } else {
    0
  })
}

// The jurisdiction has a share of payment `at`, which was paid in that tax year of its own.
pub spec fn is_in_year(
  name: Str,
  year: Int,
  at: Int,
  revised: [RevisedPayment],
  tables: Tables,
  case: Case,
) -> Bool {
  case.payments.get(at) is some(payment)
    and tax_year(name, payment.paid_on, tables) == year
    and revised.get(at) is some(taxed)
    and taxed.shares.any(share => share.jurisdiction == name)
}

// The jurisdiction's whole tax year goes through one schedule, with no other pay.
pub spec fn is_whole_year(
  name: Str,
  year: Int,
  schedule: Schedule,
  revised: [RevisedPayment],
  tables: Tables,
  case: Case,
) -> Bool {
  (every other in case.other_pay {
    other.jurisdiction != name or tax_year(name, other.paid_on, tables) != year
  })
    and every at, payment in case.payments {
      if is_in_year(name, year, at, revised, tables, case) {
        rate(name, payment, tables) == schedule
      }
    }
}

// The year's tax is the schedule's on its total pay, to within half a cent for each payment.
pub spec fn is_taxed_as_one(
  name: Str,
  year: Int,
  schedule: Schedule,
  revised: [RevisedPayment],
  tables: Tables,
  case: Case,
) -> Bool {
  paid = range_list(0, case.payments.size)
    .filter(at => is_in_year(name, year, at, revised, tables, case))
  charged = paid.sum(at => tax_in(name, at, revised, case))
  exact = schedule.exact_tax(paid.sum(at => pay_in(name, at, revised, case)))
  money.is_within_roundings(charged, exact, paid.size)
}

pub spec fn uses_each_band_once(revised: [RevisedPayment], tables: Tables, case: Case) -> Bool {
  opaque
  every name: Text {
    every year: Int {
      every schedule: Schedule {
        if is_whole_year(name, year, schedule, revised, tables, case) {
          is_taxed_as_one(name, year, schedule, revised, tables, case)
        }
      }
    }
  }
}

// A payment, and the cents that one jurisdiction counts of it.
pub spec data Portion { payment: Payment, cents: Int }

spec fn portions_of(name: Str, revised: [RevisedPayment], case: Case) -> [Portion] {
  range_list(0, case.payments.size)
    .map(at => Portion { payment: case.payments[at], cents: pay_in(name, at, revised, case) })
}

// Given the same shares, a payment has the same tax however the payments and other pay are listed.
pub proof fn order_changes_no_tax(
  name: Str,
  cents: Int,
  payment: Payment,
  tables: Tables,
  case: Case,
  revised: [RevisedPayment],
  shuffled: Case,
  shuffled_revised: [RevisedPayment],
) {
  spec portions = portions_of(name, revised, case)
  spec shuffled_portions = portions_of(name, shuffled_revised, shuffled)

  require is_permutation(portions, shuffled_portions),
    is_permutation(case.other_pay, shuffled.other_pay)

  claim tax(name, cents, payment, revised, tables, case)
    == tax(name, cents, payment, shuffled_revised, tables, shuffled)

  // Each total is made of sums, which don't depend on order.
  total_is_of_portions(name, payment, shuffled_revised, tables, shuffled)
  total_is_of_portions(name, payment, revised, tables, case)
}
