// Warns where the home's bands may start too low, because some of the year's salary is missing.
part of warnings

const max_delay = 31

type Delay = Int where 0 <= it <= max_delay

// Each day has a salary if its pay is due in that tax year of the home's, before day number `end`.
spec fn is_paid_until(
  end: Int,
  year: Int,
  delay: Int,
  home_table: Jurisdiction,
  case: Case,
) -> Bool {
  every date: Date {
    every due: Date {
      if time.epoch_day(due) < end
          and time.epoch_day(due) == time.epoch_day(date) + delay
          and home_table.tax_year_starts.year_of(due) == year {
        rules.has_salary(date, case)
      }
    }
  }
}

fn missing_year_pay(tables: Tables, case: Case, salaried: [Bool]) -> List<Warning> {
  proved require are_salaried_days(salaried, case)

  claim if succeeds { rules.flags_missing_year_pay(result, tables, case) }

  home_table = tables.jurisdiction(case.home)
  at_home = case.other_pay.filter(other => other.jurisdiction == case.home)
  supplied_years = Set.of(at_home.map(other => home_table.tax_year_starts.year_of(other.paid_on)))

  delay = pay_delay(case)
  var gaps = Map<Int, Date>()
  for at, payment in case.payments {
    invariant every year, first in gaps {
      is_paid_until(time.epoch_day(first) + delay, year, delay, home_table, case)
    }

    invariant every done in case.payments[..at] {
      year = home_table.tax_year_starts.year_of(done.paid_on)
      not rules.relies_on_payslips(done, tables, case)
        or gaps.has(year)
        or is_paid_until(time.epoch_day(done.paid_on), year, delay, home_table, case)
    }

    schedule = withholding.rate_on(home_table.rates, payment.paid_on, payment.kind)
      else panic("such a payment was refused")
    tax_year = home_table.tax_year_starts.year_of(payment.paid_on)
    if schedule.bands.is_empty() or supplied_years.has(tax_year) { continue }

    if first_gap_in_year(payment.paid_on, delay, home_table, case, salaried) is some(first) {
      gaps[tax_year] = first
    }
  }

  found = year_warnings(gaps)
  prove every payment in case.payments {
    not rules.relies_on_payslips(payment, tables, case)
      or rules.is_year_paid_or_flagged(payment, delay, found, tables, case)
  }

  found
}

// Bands go by the day that salary is paid. This is how many days earlier it's taken to be earned.
fn pay_delay(case: Case) -> Delay {
  claim rules.is_delay(result, case)

  salaries = case.payments.filter(payment => payment.kind == :salary)
  fewest = salaries.map(salary => time.days_between(salary.earned.last, salary.paid_on)).min()
  (fewest else 0).clamp(0, max_delay)
}

// Returns the first day without a salary whose pay would have come earlier in the same tax year.
fn first_gap_in_year(
  paid_on: Date,
  delay: Delay,
  home_table: Jurisdiction,
  case: Case,
  salaried: [Bool],
) -> Date? {
  spec tax_year = home_table.tax_year_starts.year_of(paid_on)

  proved require are_salaried_days(salaried, case)

  claim if result is some(first) {
    is_paid_until(time.epoch_day(first) + delay, tax_year, delay, home_table, case)
  } else {
    is_paid_until(time.epoch_day(paid_on), tax_year, delay, home_table, case)
  }

  year = Window.tax_year.around(paid_on, home_table.tax_year_starts)
  first_gap(moved_back(year.first, delay), moved_back(paid_on, delay), case, salaried)
}

// Stops at the first date that there is, since no salary can be supplied for an earlier day.
fn moved_back(date: Date, delay: Delay) -> Date {
  claim time.epoch_day(result)
    == max(time.epoch_day(date) - delay, time.epoch_day(windows.first_date))

  date.plus_days(-delay) else windows.first_date
}

// Returns the first day from `start`, and before `end`, that has no salary. No day outside the
// calendar has one, since the calendar covers every earning period.
fn first_gap(start: Date, end: Date, case: Case, salaried: [Bool]) -> Date? {
  proved require are_salaried_days(salaried, case)

  claim every date: Date {
    if start <= date < (result else end) { rules.has_salary(date, case) }
  }

  covers = case.calendar.covers
  for day in start.day_number()..end.day_number() {
    invariant every date: Date {
      if time.epoch_day(start) <= time.epoch_day(date) < day { rules.has_salary(date, case) }
    }

    if salaried.get(day - covers.first.day_number()) != true { return Date.from_day_number(day) }
  }

  none
}

fn year_warnings(gaps: Map<Int, Date>) -> List<Warning> {
  claim every tax_year, first in gaps {
    result.has(:year_pay_missing(MissingYearPay { tax_year, first }))
  }

  var found = List<Warning>()
  for tax_year in gaps.keys().sorted() {
    found.push(:year_pay_missing(MissingYearPay { tax_year, first: gaps[tax_year] }))
  }

  found
}
