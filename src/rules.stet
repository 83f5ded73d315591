// What a report has to say, in terms of just the tables and the case that were supplied. Only
// claims call these functions. This file has the rules for the input, and rules/ has a file for
// each part of a report. A day is a position in the calendar.
import time { Date }
import ./bands { Schedule, Working }
import ./inputs { Case, Jurisdiction, OtherPay, Payment, Tables }
import ./money { is_in_proportion, rounded_percent }
import ./revised_pay { RevisedPayment, TaxedShare }
import ./thresholds { Exposure, Finding, Threshold }
import ./warnings { Warning }
import ./withholding

part rules/findings, rules/shares, rules/tax, rules/bands, rules/credits, rules/warnings
part rules/proofs/bands, rules/proofs/credits

// The calendar covers every trip and every earning period.
pub spec fn is_in_calendar(case: Case) -> Bool {
  covers = case.calendar.covers
  (every trip in case.calendar.trips { covers.contains(trip.dates) })
    and every payment in case.payments { covers.contains(payment.earned) }
}

// The tables have every jurisdiction that a payslip or other pay names.
pub spec fn is_in_tables(case: Case, tables: Tables) -> Bool {
  (every other in case.other_pay { tables.jurisdictions.has(other.jurisdiction) })
    and every payment in case.payments {
      every entry in payment.recorded { tables.jurisdictions.has(entry.jurisdiction) }
    }
}

pub spec fn has_distinct_ids(case: Case) -> Bool {
  case.payments.all_distinct(payment => payment.id)
}
