// The library's entry point. It reads nothing and changes nothing: the caller supplies the tables
// and a case, and gets a report.

pub module

import json { Json }
import ./src/bands
import ./src/calendar
import ./src/corrections { Cell }
import ./src/dates
import ./src/inputs
import ./src/money
import ./src/policy
import ./src/revised_pay
import ./src/revision
import ./src/rules
import ./src/settlement
import ./src/thresholds
import ./src/warnings
import ./src/windows
import ./src/withholding

// Amounts and dates.
pub type Money = money.Money
pub type Amount = money.Amount
pub type Percent = money.Percent
pub type Period = dates.Period

// The company's tables.
pub type Tables = inputs.Tables
pub type Jurisdiction = inputs.Jurisdiction
pub type Rates = withholding.Rates
pub type Rate = withholding.Rate
pub type Bands = bands.Bands
pub type Band = bands.Band
pub type Relief = withholding.Relief
pub type YearStart = windows.YearStart
pub type Threshold = thresholds.Threshold
pub type Counted = thresholds.Counted
pub type Window = windows.Window
pub type Length = windows.Length
pub type Policy = policy.Policy
pub type Party = policy.Party

// One employee's case.
pub type Case = inputs.Case
pub type Calendar = calendar.Calendar
pub type Trip = calendar.Trip
pub type Weekday = calendar.Weekday
pub type Payment = inputs.Payment
pub type PayKind = withholding.PayKind
pub type Recorded = inputs.Recorded
pub type OtherPay = inputs.OtherPay

// Why a case is refused.
pub type Problem = inputs.Problem
pub type CalendarProblem = calendar.CalendarProblem

// The parts of a report.
pub type Warning = warnings.Warning
pub type EarlierHistory = warnings.EarlierHistory
pub type LaterTravel = warnings.LaterTravel
pub type MissingSalary = warnings.MissingSalary
pub type IdlePayment = warnings.IdlePayment
pub type Overwithheld = warnings.Overwithheld
pub type MissingYearPay = warnings.MissingYearPay
pub type UnknownEmployerPayment = warnings.UnknownEmployerPayment
pub type Finding = thresholds.Finding
pub type RevisedPayment = revised_pay.RevisedPayment
pub type TaxedShare = revised_pay.TaxedShare
pub type Charge = withholding.Charge
pub type Working = bands.Working
pub type BandPart = bands.BandPart
pub type Correction = corrections.Correction
pub type Settlement = settlement.Settlement
pub type Totals = settlement.Totals
pub type Division = policy.Division

pub data Report {
  warnings: List<Warning> = [],    // where the input is too thin to trust the rest
  findings: List<Finding>,         // one for each threshold of each place that she visited
  payments: List<RevisedPayment>,  // in the order that they were given
  bands: List<Working> = [],       // in the order of the payments and their shares
  corrections: List<Correction>,
  settlement: Settlement,
}

pub Report is Json

pub fn correct(tables: Tables, case: Case) -> Report fails Problem uses nothing {
  claim if succeeds { rules.accounts_for(result.payments, case.payments) }
  claim if succeeds {
    result.settlement.borne_by == tables.policy.divide(result.settlement.extra_cost)
  }

  // The claims below see only the calendar's days and the tables' jurisdictions. So a trip, an
  // earning period, a withholding or other pay that's outside them must never get a report.
  claim if succeeds {
    rules.is_in_calendar(case) and rules.is_in_tables(case, tables)
  }

  // No crossed threshold is missed, and none is made up.
  claim if succeeds { rules.are_findings(result.findings, tables, case) }

  // Unless a warning says so, travel outside the calendar can't change who taxes a day in it.
  claim if succeeds and not rules.asks_for_more_calendar(result.warnings) {
    rules.is_long_enough(case, tables)
  }

  // No salary is silently missing for a workday that a host taxes, or may have been paid for.
  claim if succeeds { rules.flags_missing_salary(result.warnings, tables, case) }

  // Pay for time abroad never silently stays at home for want of a workday.
  claim if succeeds { rules.flags_idle_payments(result.warnings, case) }

  // Nobody is silently credited with more withholding than a payment could have had.
  claim if succeeds { rules.flags_overwithholding(result.warnings, case.payments) }

  // The home's bands never silently start from a year with a gap in its salary.
  claim if succeeds { rules.flags_missing_year_pay(result.warnings, tables, case) }

  // Payslips that may have been settled are never silently taken to have cost the employer nothing.
  claim if succeeds { rules.flags_unknown_employer_payment(result.warnings, case) }

  // Pay follows the workdays of its earning period, to the places whose thresholds tax them.
  claim if succeeds { rules.are_split(result.payments, tables, case) }

  // Tax is the tables', and staying at home would have cost the home's tax on all pay.
  claim if succeeds { rules.are_taxed(result.payments, tables, case) }
  claim if succeeds {
    result.settlement.totals.stay_at_home.units
      == case.payments.sum(payment => rules.home_tax(payment, tables, case))
  }

  // Each credit is the home's table's, with its part of a pool if the home pools credits.
  claim if succeeds { rules.are_credited(result.payments, tables, case) }

  // No host tax is credited twice, and no credit lapses while a share has room for it.
  claim if succeeds { rules.credits_each_tax_once(result.payments, tables, case) }

  // Pooling never takes credit away.
  claim if succeeds { rules.lowers_no_credit(result.payments, tables, case) }

  // No band is used twice or skipped, however the year's pay is divided into payments.
  claim if succeeds { rules.uses_each_band_once(result.payments, tables, case) }

  // Payroll can check each figure that came from bands.
  claim if succeeds {
    rules.shows_working(result.bands, result.payments, tables, case)
  }

  // Each correction totals the payments in its jurisdiction and tax year.
  claim if succeeds {
    corrections.are_totals(result.corrections, tables, case, result.payments)
  }

  claim if succeeds {
    every row in result.corrections { row.change == row.due - row.withheld }
  }

  // No credit makes withholding negative.
  claim if succeeds {
    every row in result.corrections { row.due >= 0 }
  }

  // The settlement starts from the corrections, and takes off what the employer has already paid.
  claim if succeeds {
    settled = result.settlement
    settled.totals.withheld == result.corrections.sum(row => row.withheld)
      and settled.totals.due == result.corrections.sum(row => row.due)
      and settled.extra_cost == settled.totals.due - settled.totals.stay_at_home
      and settled.employer_already_paid == (case.employer_already_paid else 0)
      and settled.employer_owes == settled.borne_by.employer - settled.employer_already_paid
  }

  // What the two parties owe is exactly what the jurisdictions are owed.
  claim if succeeds {
    result.settlement.employee_owes + result.settlement.employer_owes
      == result.corrections.sum(row => row.change)
  }

  inputs.check(case, tables)
  revised = revision.revise(tables, case)
  proof rules.no_band_is_reused(revised.payments, tables, case)
  proof rules.credits_do_no_harm(revised.payments, tables, case)
  warned = warnings.find(tables, case, revised.diary, revised.assignment)
  rows = corrections.compare(tables, case, revised.payments)
  prove every row in rows { row.due >= 0 } by {
    cell = Cell { jurisdiction: row.jurisdiction, tax_year: row.tax_year, column: :due }
    corrections.never_negative(cell, tables, case, revised.payments)
  }

  totals = Totals {
    withheld: rows.sum(row => row.withheld),
    due: rows.sum(row => row.due),
    stay_at_home: revised.payments.sum(
      payment => payment.shares.sum(share => share.charge.home_tax)
    ),
  }

  Report {
    warnings: warned,
    findings: revised.findings,
    payments: revised.payments,
    bands: revised.bands,
    corrections: rows,
    settlement: settlement.settle(totals, tables.policy, case.employer_already_paid else 0),
  }
}
