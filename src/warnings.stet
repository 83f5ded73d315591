// Says where the input is too thin to trust the answer. The missing facts can't be known here, so
// nothing is refused, and no finding or amount changes.
import json { Json }
import time { Date }
import ./allocation { Assignment }
import ./calendar { Diary, home_place }
import ./dates { Period, Span }
import ./inputs { Case, Jurisdiction, Payment, Problem, Tables }
import ./money { Amount }
import ./revision { is_assignment, is_diary_of }
import ./rules
import ./thresholds { Exposure }
import ./windows { Window }
import ./withholding

part proofs/warnings

pub type Warning =
  | earlier_history_needed(EarlierHistory)
  | later_travel_could_reach_back(LaterTravel)
  | salary_missing(MissingSalary)
  | no_workdays(IdlePayment)
  | withheld_more_than_gross(Overwithheld)
  | year_pay_missing(MissingYearPay)
  | employer_payment_unknown(UnknownEmployerPayment)

// A host's untaxed workdays in windows that begin before the calendar, and the earliest first day.
pub data EarlierHistory { jurisdiction: Text, workdays: Size, windows_begin: Date }

// Its untaxed workdays in windows that reach back from after the calendar, and the latest last day.
pub data LaterTravel { jurisdiction: Text, workdays: Size, windows_end: Date }

// The workdays with a host that are in no salary's earning period. Untaxed ones count only if the
// host is on the payslips.
pub data MissingSalary { jurisdiction: Text, workdays: Size, first: Date, last: Date }

// A payment whose earning period has no workdays, though she was with a host for some of it.
pub data IdlePayment { id: Text }

// `withheld` is the total for all jurisdictions. An adjusting payslip can rightly look like this.
pub data Overwithheld { id: Text, withheld: Amount, gross: Amount }

// A tax year in which the home's bands may start too low, and the first day whose salary it lacks.
// With pay in arrears, that day can be before the year.
pub data MissingYearPay { tax_year: Int, first: Date }

// The first host, by name, on the payslips of a case that doesn't say what the employer has borne.
pub data UnknownEmployerPayment { jurisdiction: Text }

pub Warning is Json { tag = :member("kind") }

// Lists the warnings by kind, and then by host name or in the payments' order. The case has passed
// every refusal by now, so the calendar covers its earning periods and its sums don't overflow.
pub fn find(tables: Tables, case: Case, diary: Diary, assignment: Assignment) -> List<Warning>
    fails Problem {
  proved require is_diary_of(diary, case), is_assignment(assignment, diary, tables, case)

  claim if succeeds and not rules.asks_for_more_calendar(result) {
    rules.is_long_enough(case, tables)
  }

  claim if succeeds { rules.flags_missing_salary(result, tables, case) }
  claim if succeeds { rules.flags_idle_payments(result, case) }
  claim if succeeds { rules.flags_overwithholding(result, case.payments) }
  claim if succeeds { rules.flags_missing_year_pay(result, tables, case) }
  claim if succeeds { rules.flags_unknown_employer_payment(result, case) }

  salaried = salaried_days(case)
  on_payslips = hosts_on_payslips(case)
  short_calendar(tables, case, diary, assignment)
    + missing_salary(proof_only(tables), case, diary, assignment, salaried, on_payslips)
    + idle_payments(case, diary)
    + overwithheld(case.payments)
    + missing_year_pay(tables, case, salaried)
    + unknown_employer_payment(case, on_payslips)
}

fn short_calendar(
  tables: Tables,
  case: Case,
  diary: Diary,
  assignment: Assignment,
) -> List<Warning> {
  proved require is_diary_of(diary, case), is_assignment(assignment, diary, tables, case)

  claim if succeeds and not rules.asks_for_more_calendar(result) {
    rules.is_long_enough(case, tables)
  }

  var earlier = List<Warning>(), later = List<Warning>()
  for place, name in diary.places {
    invariant rules.asks_for_more_calendar(earlier)
      or rules.asks_for_more_calendar(later)
      or every done in 1..place { is_host_decided(diary.places[done], tables, case) }

    if place == home_place { continue }

    host_table = tables.jurisdiction(name)
    untaxed = diary.covers.dates_where(
      day => diary.worked_in[day] == place and assignment.taxed_in[day] != place
    )
    needs = untaxed.map(date => deciding_days(date, host_table))

    // Each untaxed workday has its deciding days in `needs`, so none was overlooked.
    proof if every need in needs { diary.covers.contains(need) } {
      prove every day in 0..diary.covers.size() {
        if case.calendar.is_working(name, diary.covers.nth(day), case.home)
            and not rules.host_taxes(name, day, tables, case) {
          every threshold in host_table.thresholds {
            is_decided_inside(rules.exposure(case, name, host_table, threshold), day)
          }
        }
      } by {
        prove diary.worked_in[day] == place and assignment.taxed_in[day] != place
        prove untaxed.has(diary.covers.nth(day))
        if untaxed.find(diary.covers.nth(day)) is some(at) {
          prove diary.covers.contains(needs[at])
        }
      }
    }

    if earlier_history(name, needs, diary.covers) is some(facts) {
      earlier.push(:earlier_history_needed(facts))
    }

    if later_travel(name, needs, diary.covers) is some(facts) {
      later.push(:later_travel_could_reach_back(facts))
    }
  }

  proof if not rules.asks_for_more_calendar(earlier) and not rules.asks_for_more_calendar(later) {
    decided_hosts_suffice(diary.places, tables, case)
  }

  earlier + later
}

// Returns the days that the host's thresholds would count in deciding whether to tax this one.
fn deciding_days(date: Date, host_table: Jurisdiction) -> Period {
  claim every threshold in host_table.thresholds {
    every other: Date {
      if threshold.looks_at(other, date, host_table.tax_year_starts) { result.has(other) }
    }
  }

  var first = date, last = date
  for threshold in host_table.thresholds {
    invariant time.epoch_day(first) <= time.epoch_day(date) <= time.epoch_day(last)

    windows = threshold.window.around(date, host_table.tax_year_starts)
    first = min(first, windows.first)
    if threshold.reaches_back { last = max(last, windows.last) }
  }

  Period { first, last }
}

// `needs` has the deciding days of each of the host's untaxed workdays.
fn earlier_history(host: Str, needs: [Period], covers: Period) -> EarlierHistory? {
  claim (result is none) == every need in needs { covers.position(need.first) >= 0 }

  firsts = needs.map(need => need.first).filter(first => first < covers.first)
  EarlierHistory { jurisdiction: host, workdays: firsts.size, windows_begin: try firsts.min() }
}

fn later_travel(host: Str, needs: [Period], covers: Period) -> LaterTravel? {
  claim (result is none) == every need in needs { covers.position(need.last) < covers.size() }

  lasts = needs.map(need => need.last).filter(last => last > covers.last)
  LaterTravel { jurisdiction: host, workdays: lasts.size, windows_end: try lasts.max() }
}

fn missing_salary(
  tables: ProofOnly<Tables>,
  case: Case,
  diary: Diary,
  assignment: Assignment,
  salaried: [Bool],
  on_payslips: Set<Text>,
) -> List<Warning> {
  proved require is_diary_of(diary, case), is_assignment(assignment, diary, tables, case)
  proved require are_salaried_days(salaried, case), are_on_payslips(on_payslips, case)

  claim rules.flags_missing_salary(result, tables, case)

  var found = List<Warning>()
  for place, name in diary.places {
    invariant every done in 1..place {
      rules.is_paid_or_flagged(diary.places[done], found, tables, case)
    }

    if place == home_place { continue }

    // A host that's on the payslips may have tax to give back, for days that it no longer taxes.
    day_places = if on_payslips.has(name) { diary.worked_in } else { assignment.taxed_in }
    unpaid = diary.covers.dates_where(day => day_places[day] == place and not salaried[day])
    if unpaid.min() is some(first) and unpaid.max() is some(last) {
      found.push(:salary_missing(MissingSalary {
        jurisdiction: name,
        workdays: unpaid.size,
        first,
        last,
      }))
    }
  }

  found
}

spec fn are_salaried_days(salaried: [Bool], case: Case) -> Bool {
  salaried.size == case.calendar.covers.size() and every day, is_salaried in salaried {
    is_salaried == rules.has_salary(case.calendar.covers.nth(day), case)
  }
}

// Says for each day whether it's in a salary's earning period.
fn salaried_days(case: Case) -> List<Bool> {
  spec covers = case.calendar.covers

  claim are_salaried_days(result, case)

  var salaried = List.filled(case.calendar.covers.size(), false)
  for at, payment in case.payments {
    invariant salaried.size == covers.size() and every day, is_salaried in salaried {
      is_salaried == any done in case.payments[..at] {
        done.kind == :salary and done.earned.has(covers.nth(day))
      }
    }

    if payment.kind == :salary {
      calendar.mark(edit salaried, earning_span(payment, case), true)
    }
  }

  salaried
}

fn idle_payments(case: Case, diary: Diary) -> List<Warning> {
  proved require is_diary_of(diary, case)

  claim rules.flags_idle_payments(result, case)

  abroad = diary.abroad()
  prove every day, is_away in abroad {
    every trip in case.calendar.trips {
      if trip.jurisdiction != case.home and trip.dates.has(diary.covers.nth(day)) { is_away }
    }
  }

  var found = List<Warning>()
  for at, payment in case.payments {
    invariant every done in case.payments[..at] {
      not rules.is_idle_abroad(done, case) or found.has(:no_workdays(IdlePayment { id: done.id }))
    }

    earned = earning_span(payment, case)
    is_idle = diary.worked_in[earned.start..earned.end].all(place => place is none)
    prove if rules.is_idle_abroad(payment, case) { is_idle }
    if is_idle and abroad[earned.start..earned.end].has(true) {
      found.push(:no_workdays(IdlePayment { id: payment.id }))
    }
  }

  found
}

fn earning_span(payment: Payment, case: Case) -> Span {
  case.calendar.covers.span_of(payment.earned) else panic("such a payment was refused")
}

fn overwithheld(payments: [Payment]) -> List<Warning> {
  claim rules.flags_overwithholding(result, payments)

  var found = List<Warning>()
  for payment in payments {
    withheld = payment.recorded.sum(entry => entry.withheld)
    if withheld > payment.gross {
      found.push(:withheld_more_than_gross(Overwithheld {
        id: payment.id,
        withheld,
        gross: payment.gross,
      }))
    }
  }

  found
}

fn missing_year_pay(tables: Tables, case: Case, salaried: [Bool]) -> List<Warning> {
  proved require are_salaried_days(salaried, case)

  claim if succeeds { rules.flags_missing_year_pay(result, tables, case) }

  home_table = tables.jurisdiction(case.home)
  at_home = case.other_pay.filter(other => other.jurisdiction == case.home)
  supplied_years = Set.of(at_home.map(other => home_table.tax_year_starts.year_of(other.paid_on)))

  delay = pay_delay(case)
  var gaps = Map<Int, Date>()
  for at, payment in case.payments {
    invariant every year, first in gaps {
      is_paid_until(time.epoch_day(first) + delay, year, delay, home_table, case)
    }

    invariant every done in case.payments[..at] {
      year = home_table.tax_year_starts.year_of(done.paid_on)
      not rules.relies_on_payslips(done, tables, case)
        or gaps.has(year)
        or is_paid_until(time.epoch_day(done.paid_on), year, delay, home_table, case)
    }

    schedule = withholding.rate_on(home_table.rates, payment.paid_on, payment.kind)
      else panic("such a payment was refused")
    tax_year = home_table.tax_year_starts.year_of(payment.paid_on)
    if schedule.bands.is_empty() or supplied_years.has(tax_year) { continue }

    if first_gap_in_year(payment.paid_on, delay, home_table, case, salaried) is some(first) {
      gaps[tax_year] = first
    }
  }

  found = year_warnings(gaps)
  prove every payment in case.payments {
    not rules.relies_on_payslips(payment, tables, case)
      or rules.is_year_paid_or_flagged(payment, delay, found, tables, case)
  }

  found
}

const max_delay = 31

type Delay = Int where 0 <= it <= max_delay

// Bands go by the day that salary is paid. This is how many days earlier it's taken to be earned.
fn pay_delay(case: Case) -> Delay {
  claim rules.is_delay(result, case)

  salaries = case.payments.filter(payment => payment.kind == :salary)
  fewest = salaries.map(salary => time.days_between(salary.earned.last, salary.paid_on)).min()
  (fewest else 0).clamp(0, max_delay)
}

// Returns the first day without a salary whose pay would have come earlier in the same tax year.
fn first_gap_in_year(
  paid_on: Date,
  delay: Delay,
  home_table: Jurisdiction,
  case: Case,
  salaried: [Bool],
) -> Date? {
  spec tax_year = home_table.tax_year_starts.year_of(paid_on)

  proved require are_salaried_days(salaried, case)

  claim if result is some(first) {
    is_paid_until(time.epoch_day(first) + delay, tax_year, delay, home_table, case)
  } else {
    is_paid_until(time.epoch_day(paid_on), tax_year, delay, home_table, case)
  }

  year = Window.tax_year.around(paid_on, home_table.tax_year_starts)
  first_gap(moved_back(year.first, delay), moved_back(paid_on, delay), case, salaried)
}

// Stops at the first date that there is, since no salary can be supplied for an earlier day.
fn moved_back(date: Date, delay: Delay) -> Date {
  claim time.epoch_day(result)
    == max(time.epoch_day(date) - delay, time.epoch_day(windows.first_date))

  date.plus_days(-delay) else windows.first_date
}

fn year_warnings(gaps: Map<Int, Date>) -> List<Warning> {
  claim every tax_year, first in gaps {
    result.has(:year_pay_missing(MissingYearPay { tax_year, first }))
  }

  var found = List<Warning>()
  for tax_year in gaps.keys().sorted() {
    found.push(:year_pay_missing(MissingYearPay { tax_year, first: gaps[tax_year] }))
  }

  found
}

// Returns the first day from `start`, and before `end`, that has no salary. No day outside the
// calendar has one, since the calendar covers every earning period.
fn first_gap(start: Date, end: Date, case: Case, salaried: [Bool]) -> Date? {
  proved require are_salaried_days(salaried, case)

  claim every date: Date {
    if start <= date < (result else end) { rules.has_salary(date, case) }
  }

  covers = case.calendar.covers
  for day in start.day_number()..end.day_number() {
    invariant every date: Date {
      if time.epoch_day(start) <= time.epoch_day(date) < day { rules.has_salary(date, case) }
    }

    if salaried.get(day - covers.first.day_number()) != true { return Date.from_day_number(day) }
  }

  none
}

spec fn are_on_payslips(hosts: Set<Text>, case: Case) -> Bool {
  every name: Text { hosts.has(name) == rules.is_on_payslips(name, case) }
}

fn hosts_on_payslips(case: Case) -> Set<Text> {
  claim are_on_payslips(result, case)

  var hosts = Set<Text>()
  for payment in case.payments {
    for entry in payment.recorded {
      if entry.jurisdiction != case.home and (entry.share > 0 or entry.withheld > 0) {
        hosts.add(entry.jurisdiction)
      }
    }
  }

  hosts
}

fn unknown_employer_payment(case: Case, on_payslips: Set<Text>) -> List<Warning> {
  proved require are_on_payslips(on_payslips, case)

  claim rules.flags_unknown_employer_payment(result, case)

  if case.employer_already_paid is not none { return [] }
  jurisdiction = on_payslips.keys().min() else return []
  [:employer_payment_unknown(UnknownEmployerPayment { jurisdiction })]
}
