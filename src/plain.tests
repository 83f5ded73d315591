// A slow and obvious version of the rules, on dates and names. It shares only types with the code.
import time { Date }
import ./corrections { Correction }
import ./dates { Period }
import ./inputs { Case, Payment, Recorded, Tables }
import ./money { Money }
import ./revision { RevisedPayment, TaxedShare }
import ./thresholds { Finding, Threshold }
import ./warnings { EarlierHistory, IdlePayment, LaterTravel, MissingSalary, Overwithheld, Warning }
import ./windows { Window, YearStart }

fn has(period: Period, date: Date) -> Bool { period.first <= date <= period.last }

fn shifted(date: Date, days: Int) -> Date { Date.from_day_number(date.day_number() + days) }

// Returns none on a day off. Of the trips that share a day, the last one gets its work.
fn work_place(case: Case, date: Date) -> Text? {
  calendar = case.calendar
  is_usual = calendar.workweek.any(weekday => Int(weekday) + 1 == date.weekday())
  is_off = calendar.days_off.any(period => has(period, date))
  if not calendar.extra_workdays.has(date) and (is_off or not is_usual) { return none }

  trips = calendar.trips.filter(trip => has(trip.dates, date))
  trips.max_by(trip => (trip.dates.first, trip.dates.last))?.jurisdiction else case.home
}

fn counted_dates(case: Case, host: Str, threshold: Threshold) -> List<Date> {
  case.calendar.covers.first.through(case.calendar.covers.last).filter(date => {
    match threshold.counts {
      :presence =>
        case.calendar.trips.any(trip => trip.jurisdiction == host and has(trip.dates, date))
      :workdays => work_place(case, date) == host
    }
  })
}

pub fn is_in_window(date: Date, start: Date, window: Window, tax_year: YearStart) -> Bool {
  is_within_months = date >= start
    and (date.year * 12 + date.month - window_months(window), date.day)
      < (start.year * 12 + start.month, start.day)

  match window {
    :calendar_year => start.day_of_year() == 1 and is_within_months
    :tax_year => (start.month, start.day) == (tax_year.month, tax_year.day) and is_within_months
    :rolling_days(length) => 0 <= time.days_between(start, date) < length
    :rolling_months(_) => is_within_months
  }
}

fn window_months(window: Window) -> Int {
  if window is :rolling_months(n) { n } else { 12 }
}

fn longest(window: Window) -> Int {
  if window is :rolling_days(n) { n } else { 31 * window_months(window) }
}

pub data Tested { finding: Finding, taxable: Set<Date> }

// Tries a window from every day, beginning with those that end before the calendar begins.
pub fn test_threshold(tables: Tables, case: Case, host: Str, threshold: Threshold) -> Tested {
  (covers, window) = (case.calendar.covers, threshold.window)
  tax_year = tables.jurisdictions[host].tax_year_starts
  counted = counted_dates(case, host, threshold)
  var counts = Map<Date, Int>(), crossings = List<Date>(), taxable = Set<Date>()
  for start in shifted(covers.first, -longest(window)).through(covers.last) {
    if not is_in_window(max(start, covers.first), start, window, tax_year) { continue }
    inside = counted.filter(date => is_in_window(date, start, window, tax_year))
    counts[start] = inside.size
    over = inside.get(threshold.more_than) else continue
    crossings.push(over)
    taxable.extend(inside.filter(date => threshold.reaches_back or date >= over))
  }

  // A rolling window that starts before the calendar is counted, but is never the one that's named.
  most_days = counts.values().max() else panic("some window meets the calendar")
  busiest = counts.keys().first_where(start => {
    counts[start] == most_days and (start >= covers.first or window is :calendar_year | :tax_year)
  }) else panic("a window that hangs over the start holds no more than one that doesn't")

  days =
    covers.first.through(covers.last).filter(date => is_in_window(date, busiest, window, tax_year))
  finding = Finding {
    jurisdiction: host,
    threshold,
    crossed_on: crossings.min(),
    taxed_from: taxable.keys().filter(date => work_place(case, date) == host).min(),
    most_days,
    busiest_window: Period { first: days[0], last: days[days.size - 1] },
  }

  Tested { finding, taxable }
}

// Returns the jurisdiction that taxes each workday.
pub fn taxed_in(tables: Tables, case: Case) -> Map<Date, Text> {
  var taxed = Map<Date, Text>()
  for date in case.calendar.covers.first.through(case.calendar.covers.last) {
    if work_place(case, date) is not none { taxed[date] = case.home }
  }

  for host, jurisdiction in tables.jurisdictions {
    for threshold in jurisdiction.thresholds {
      for date in test_threshold(tables, case, host, threshold).taxable {
        if work_place(case, date) == host { taxed[date] = host }
      }
    }
  }

  taxed
}

pub fn workdays(taxed: Map<Date, Text>, payment: Payment, jurisdiction: Str) -> Int {
  taxed.count((date, place) => place == jurisdiction and has(payment.earned, date))
}

// Returns the tax on an amount, both in cents.
pub fn tax(cents: Int, tables: Tables, jurisdiction: Str, payment: Payment) -> Int {
  var percent = 0
  for rate in tables.jurisdictions[jurisdiction].rates.sorted_by(rate => rate.since) {
    if rate.since > payment.paid_on { break }
    percent = rate.salary.units
    if payment.kind == :bonus and rate.bonus is some(bonus) { percent = bonus.units }
  }

  (cents * percent + 500_000) / 1_000_000
}

// Goes back to the day on which the date's tax year began.
pub fn tax_year(tables: Tables, jurisdiction: Str, date: Date) -> Int {
  start = tables.jurisdictions[jurisdiction].tax_year_starts
  var first = date
  while (first.month, first.day) != (start.month, start.day) { first = shifted(first, -1) }
  first.year
}

// Adds up each jurisdiction's tax years one at a time, and leaves out those with no entries.
pub fn correction_rows(tables: Tables, case: Case, revised: [RevisedPayment]) -> List<Correction> {
  var rows = List<Correction>()
  for name in tables.jurisdictions.keys().sorted() {
    years = case.payments.map(payment => tax_year(tables, name, payment.paid_on))
    for year in Set.of(years).keys().sorted() {
      var before = List<Recorded>(), shares = List<TaxedShare>()
      for at, payment in case.payments {
        if years[at] != year { continue }
        before.append(payment.recorded.filter(entry => entry.jurisdiction == name))
        shares.extend(revised[at].shares)
      }

      after = shares.filter(share => share.jurisdiction == name)
      if before.is_empty() and after.is_empty() { continue }

      withheld = before.sum(entry => entry.withheld)
      due: Money = if name == case.home {
        shares.sum(share => share.charge.home_tax - share.charge.credit)
      } else {
        after.sum(share => share.charge.host_tax)
      }

      rows.push(Correction {
        jurisdiction: name,
        tax_year: year,
        recorded_pay: before.sum(entry => entry.share),
        corrected_pay: after.sum(share => share.amount),
        withheld,
        due,
        change: due - withheld,
      })
    }
  }

  rows
}

pub fn all_warnings(tables: Tables, case: Case) -> List<Warning> {
  taxed = taxed_in(tables, case)
  hosts = tables.jurisdictions.keys().filter(name => name != case.home).sorted()
  hosts.filter_map(host => earlier_history(tables, case, taxed, host))
    + hosts.filter_map(host => later_travel(tables, case, taxed, host))
    + hosts.filter_map(host => missing_salary(case, taxed, host))
    + case.payments.filter_map(payment => idle_payment(case, payment))
    + case.payments.filter_map(overwithheld)
}

fn untaxed_dates(case: Case, taxed: Map<Date, Text>, host: Str) -> List<Date> {
  taxed.keys().filter(date => work_place(case, date) == host and taxed[date] != host)
}

// Tries a window from every day before the calendar.
fn earlier_history(tables: Tables, case: Case, taxed: Map<Date, Text>, host: Str) -> Warning? {
  (covers, own) = (case.calendar.covers, tables.jurisdictions[host])
  untaxed = untaxed_dates(case, taxed, host)
  var held = Set<Date>(), firsts = List<Date>()
  for threshold in own.thresholds {
    window = threshold.window
    for start in shifted(covers.first, -longest(window)).through(shifted(covers.first, -1)) {
      inside = untaxed.filter(date => is_in_window(date, start, window, own.tax_year_starts))
      held.extend(inside)
      if not inside.is_empty() { firsts.push(start) }
    }
  }

  windows_begin = try firsts.min()
  :earlier_history_needed(EarlierHistory { jurisdiction: host, workdays: held.size, windows_begin })
}

// Tries each window that holds the day after the calendar, and walks to the end of the last one.
fn later_travel(tables: Tables, case: Case, taxed: Map<Date, Text>, host: Str) -> Warning? {
  (after, own) = (shifted(case.calendar.covers.last, 1), tables.jurisdictions[host])
  untaxed = untaxed_dates(case, taxed, host)
  var held = Set<Date>(), last = case.calendar.covers.last
  for threshold in own.thresholds.filter(threshold => threshold.reaches_back) {
    (window, tax_year) = (threshold.window, own.tax_year_starts)
    for start in shifted(after, -longest(window)).through(after) {
      if not is_in_window(after, start, window, tax_year) { continue }
      inside = untaxed.filter(date => is_in_window(date, start, window, tax_year))
      held.extend(inside)
      while not inside.is_empty() and is_in_window(shifted(last, 1), start, window, tax_year) {
        last = shifted(last, 1)
      }
    }
  }

  if held.is_empty() { return none }
  :later_travel_could_reach_back(LaterTravel {
    jurisdiction: host,
    workdays: held.size,
    windows_end: last,
  })
}

fn missing_salary(case: Case, taxed: Map<Date, Text>, host: Str) -> Warning? {
  salaries = case.payments.filter(payment => payment.kind == :salary)
  dates = taxed.keys()
    .filter(date => taxed[date] == host and not salaries.any(salary => has(salary.earned, date)))
  (first, last) = (try dates.first(), try dates.last())
  :salary_missing(MissingSalary { jurisdiction: host, workdays: dates.size, first, last })
}

fn idle_payment(case: Case, payment: Payment) -> Warning? {
  dates = payment.earned.first.through(payment.earned.last)
  away = case.calendar.trips.filter(trip => trip.jurisdiction != case.home)
  if dates.any(date => work_place(case, date) is not none) { return none }
  if not dates.any(date => away.any(trip => has(trip.dates, date))) { return none }
  :no_workdays(IdlePayment { id: payment.id })
}

fn overwithheld(payment: Payment) -> Warning? {
  var left: Money = payment.gross
  for entry in payment.recorded { left -= entry.withheld }
  if left >= 0 { return none }
  :withheld_more_than_gross(Overwithheld {
    id: payment.id,
    withheld: payment.gross - left,
    gross: payment.gross,
  })
}
