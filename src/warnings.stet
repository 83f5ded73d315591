// Says where the input is too thin to trust the answer. The missing facts can't be known here, so
// nothing is refused, and no finding or amount changes.
import json { Json }
import time { Date }
import ./allocation { Assignment }
import ./calendar { Diary, home_place }
import ./crossings { is_assignment, is_diary_of }
import ./dates { Period, Span }
import ./inputs { Case, Jurisdiction, Payment, Problem, Tables }
import ./money { Amount }
import ./rules
import ./thresholds { Exposure }
import ./windows { Window }
import ./withholding

part warnings/short_calendar, warnings/year_pay
part proofs/warnings, warnings/proofs/short_calendar

pub type Warning =
  | earlier_history_needed(EarlierHistory)
  | later_travel_could_reach_back(LaterTravel)
  | salary_missing(MissingSalary)
  | no_workdays(IdlePayment)
  | withheld_more_than_gross(Overwithheld)
  | year_pay_missing(MissingYearPay)
  | employer_payment_unknown(UnknownEmployerPayment)

// A host's untaxed workdays in windows that begin before the calendar, and the earliest first day.
pub data EarlierHistory { jurisdiction: Text, workdays: Size, windows_begin: Date }

// Its untaxed workdays in windows that reach back from after the calendar, and the latest last day.
pub data LaterTravel { jurisdiction: Text, workdays: Size, windows_end: Date }

// The workdays with a host that are in no salary's earning period. Untaxed ones count only if the
// host is on the payslips.
pub data MissingSalary { jurisdiction: Text, workdays: Size, first: Date, last: Date }

// A payment whose earning period has no workdays, though she was with a host for some of it.
pub data IdlePayment { id: Text }

// `withheld` is the total for all jurisdictions. An adjusting payslip can rightly look like this.
pub data Overwithheld { id: Text, withheld: Amount, gross: Amount }

// A tax year in which the home's bands may start too low, and the first day whose salary it lacks.
// With pay in arrears, that day can be before the year.
pub data MissingYearPay { tax_year: Int, first: Date }

// The first host, by name, on the payslips of a case that doesn't say what the employer has borne.
pub data UnknownEmployerPayment { jurisdiction: Text }

pub Warning is Json { tag = :member("kind") }

// Lists the warnings by kind, and then by host name or in the payments' order. The case has passed
// every refusal by now, so the calendar covers its earning periods and its sums don't overflow.
pub fn find(tables: Tables, case: Case, diary: Diary, assignment: Assignment) -> List<Warning>
    fails Problem {
  proved require is_diary_of(diary, case), is_assignment(assignment, diary, tables, case)

  claim if succeeds and not rules.asks_for_more_calendar(result) {
    rules.is_long_enough(case, tables)
  }

  claim if succeeds { rules.flags_missing_salary(result, tables, case) }
  claim if succeeds { rules.flags_idle_payments(result, case) }
  claim if succeeds { rules.flags_overwithholding(result, case.payments) }
  claim if succeeds { rules.flags_missing_year_pay(result, tables, case) }
  claim if succeeds { rules.flags_unknown_employer_payment(result, case) }

  salaried = salaried_days(case)
  on_payslips = hosts_on_payslips(case)
  unpaid = missing_salary(proof_only(tables), case, diary, assignment, salaried, on_payslips)
  spec about_salary = unpaid
  found = short_calendar(tables, case, diary, assignment)
    + unpaid
    + idle_payments(case, diary)
    + overwithheld(case.payments)
    + missing_year_pay(tables, case, salaried)
    + unknown_employer_payment(case, on_payslips)

  // Without this, the proof needs a long search that small edits can break.
  proof salary_stays_flagged(about_salary, found, tables, case)
  found
}

fn missing_salary(
  tables: ProofOnly<Tables>,
  case: Case,
  diary: Diary,
  assignment: Assignment,
  salaried: [Bool],
  on_payslips: Set<Text>,
) -> List<Warning> {
  proved require is_diary_of(diary, case), is_assignment(assignment, diary, tables, case)
  proved require are_salaried_days(salaried, case), are_on_payslips(on_payslips, case)

  claim rules.flags_missing_salary(result, tables, case)

  var found = List<Warning>()
  for place, name in diary.places {
    invariant every done in 1..place {
      rules.is_paid_or_flagged(diary.places[done], found, tables, case)
    }

    if place == home_place { continue }

    // A host that's on the payslips may have tax to give back, for days that it no longer taxes.
    day_places = if on_payslips.has(name) { diary.worked_in } else { assignment.taxed_in }
    unpaid = diary.covers.dates_where(day => day_places[day] == place and not salaried[day])
    if unpaid.min() is some(first) and unpaid.max() is some(last) {
      found.push(:salary_missing(MissingSalary {
        jurisdiction: name,
        workdays: unpaid.size,
        first,
        last,
      }))
    }
  }

  found
}

spec fn are_salaried_days(salaried: [Bool], case: Case) -> Bool {
  salaried.size == case.calendar.covers.size() and every day, is_salaried in salaried {
    is_salaried == rules.has_salary(case.calendar.covers.nth(day), case)
  }
}

// Says for each day whether it's in a salary's earning period.
fn salaried_days(case: Case) -> List<Bool> {
  spec covers = case.calendar.covers

  claim are_salaried_days(result, case)

  var salaried = List.filled(case.calendar.covers.size(), false)
  for at, payment in case.payments {
    invariant salaried.size == covers.size() and every day, is_salaried in salaried {
      is_salaried == any done in case.payments[..at] {
        done.kind == :salary and done.earned.has(covers.nth(day))
      }
    }

    if payment.kind == :salary {
      calendar.mark(edit salaried, earning_span(payment, case), true)
    }
  }

  salaried
}

fn idle_payments(case: Case, diary: Diary) -> List<Warning> {
  proved require is_diary_of(diary, case)

  claim rules.flags_idle_payments(result, case)

  abroad = diary.abroad()
  prove every day, is_away in abroad {
    every trip in case.calendar.trips {
      if trip.jurisdiction != case.home and trip.dates.has(diary.covers.nth(day)) { is_away }
    }
  }

  var found = List<Warning>()
  for at, payment in case.payments {
    invariant every done in case.payments[..at] {
      not rules.is_idle_abroad(done, case) or found.has(:no_workdays(IdlePayment { id: done.id }))
    }

    earned = earning_span(payment, case)
    is_idle = diary.worked_in[earned.start..earned.end].all(place => place is none)
    prove if rules.is_idle_abroad(payment, case) { is_idle }
    if is_idle and abroad[earned.start..earned.end].has(true) {
      found.push(:no_workdays(IdlePayment { id: payment.id }))
    }
  }

  found
}

fn earning_span(payment: Payment, case: Case) -> Span {
  case.calendar.covers.span_of(payment.earned) else panic("such a payment was refused")
}

fn overwithheld(payments: [Payment]) -> List<Warning> {
  claim rules.flags_overwithholding(result, payments)

  var found = List<Warning>()
  for payment in payments {
    withheld = payment.recorded.sum(entry => entry.withheld)
    if withheld > payment.gross {
      found.push(:withheld_more_than_gross(Overwithheld {
        id: payment.id,
        withheld,
        gross: payment.gross,
      }))
    }
  }

  found
}

spec fn are_on_payslips(hosts: Set<Text>, case: Case) -> Bool {
  every name: Text { hosts.has(name) == rules.is_on_payslips(name, case) }
}

fn hosts_on_payslips(case: Case) -> Set<Text> {
  claim are_on_payslips(result, case)

  var hosts = Set<Text>()
  for payment in case.payments {
    for entry in payment.recorded {
      if entry.jurisdiction != case.home and (entry.share > 0 or entry.withheld > 0) {
        hosts.add(entry.jurisdiction)
      }
    }
  }

  hosts
}

fn unknown_employer_payment(case: Case, on_payslips: Set<Text>) -> List<Warning> {
  proved require are_on_payslips(on_payslips, case)

  claim rules.flags_unknown_employer_payment(result, case)

  if case.employer_already_paid is not none { return [] }
  jurisdiction = on_payslips.keys().min() else return []
  [:employer_payment_unknown(UnknownEmployerPayment { jurisdiction })]
}
