// A slow and obvious version of the rules, on dates and names. It shares only types with the code.
import time { Date }
import ./bands { Band, BandPart, Working }
import ./corrections { Correction }
import ./dates { Period }
import ./inputs { Case, Payment, Recorded, Tables }
import ./money { Money }
import ./revised_pay { RevisedPayment, TaxedShare }
import ./thresholds { Finding, Threshold }
import ./warnings { EarlierHistory, IdlePayment, LaterTravel, MissingSalary, Overwithheld, Warning }
import ./warnings { MissingYearPay, UnknownEmployerPayment }
import ./windows { Window, YearStart }

fn has(period: Period, date: Date) -> Bool { period.first <= date <= period.last }

fn shifted(date: Date, days: Int) -> Date { Date.from_day_number(date.day_number() + days) }

// Returns none on a day off. Of the trips to hosts that share a day, the last one gets its work.
fn work_place(case: Case, date: Date) -> Text? {
  calendar = case.calendar
  is_usual = calendar.workweek.any(weekday => Int(weekday) + 1 == date.weekday())
  is_off = calendar.days_off.any(period => has(period, date))
  if not calendar.extra_workdays.has(date) and (is_off or not is_usual) { return none }

  trips = calendar.trips.filter(trip => trip.jurisdiction != case.home and has(trip.dates, date))
  trips.max_by(trip => (trip.dates.first, trip.dates.last))?.jurisdiction else case.home
}

fn counted_dates(case: Case, host: Str, threshold: Threshold) -> List<Date> {
  case.calendar.covers.first.through(case.calendar.covers.last).filter(date => {
    match threshold.counts {
      :presence =>
        case.calendar.trips.any(trip => trip.jurisdiction == host and has(trip.dates, date))
      :workdays => work_place(case, date) == host
    }
  })
}

pub fn is_in_window(date: Date, start: Date, window: Window, tax_year_starts: YearStart) -> Bool {
  is_within_months = date >= start
    and (date.year * 12 + date.month - window_months(window), date.day)
      < (start.year * 12 + start.month, start.day)

  match window {
    :calendar_year => start.day_of_year() == 1 and is_within_months
    :tax_year =>
      (start.month, start.day) == (tax_year_starts.month, tax_year_starts.day) and is_within_months
    :rolling_days(length) => 0 <= time.days_between(start, date) < length
    :rolling_months(_) => is_within_months
  }
}

fn window_months(window: Window) -> Int {
  if window is :rolling_months(n) { n } else { 12 }
}

fn longest(window: Window) -> Int {
  if window is :rolling_days(n) { n } else { 31 * window_months(window) }
}

pub data Tested { finding: Finding, taxable: Set<Date> }

// Tries a window from every day, beginning with those that end before the calendar begins.
pub fn test_threshold(tables: Tables, case: Case, host: Str, threshold: Threshold) -> Tested {
  (covers, window) = (case.calendar.covers, threshold.window)
  tax_year_starts = tables.jurisdictions[host].tax_year_starts
  counted = counted_dates(case, host, threshold)
  var counts = Map<Date, Int>(), crossings = List<Date>(), taxable = Set<Date>()
  for start in shifted(covers.first, -longest(window)).through(covers.last) {
    if not is_in_window(max(start, covers.first), start, window, tax_year_starts) { continue }
    inside = counted.filter(date => is_in_window(date, start, window, tax_year_starts))
    counts[start] = inside.size
    over = inside.get(threshold.more_than) else continue
    crossings.push(over)
    taxable.extend(inside.filter(date => threshold.reaches_back or date >= over))
  }

  // A rolling window that starts before the calendar is counted, but is never the one that's named.
  most_days = counts.values().max() else panic("some window meets the calendar")
  busiest = counts.keys().first_where(start => {
    counts[start] == most_days and (start >= covers.first or window is :calendar_year | :tax_year)
  }) else panic("a window that hangs over the start holds no more than one that doesn't")

  days = covers.first.through(covers.last)
    .filter(date => is_in_window(date, busiest, window, tax_year_starts))
  finding = Finding {
    jurisdiction: host,
    threshold,
    crossed_on: crossings.min(),
    taxed_from: taxable.keys().filter(date => work_place(case, date) == host).min(),
    most_days,
    busiest_window: Period { first: days[0], last: days[days.size - 1] },
  }

  Tested { finding, taxable }
}

// Returns the jurisdiction that taxes each workday.
pub fn taxed_in(tables: Tables, case: Case) -> Map<Date, Text> {
  var taxed = Map<Date, Text>()
  for date in case.calendar.covers.first.through(case.calendar.covers.last) {
    if work_place(case, date) is not none { taxed[date] = case.home }
  }

  for host, jurisdiction in tables.jurisdictions {
    for threshold in jurisdiction.thresholds {
      for date in test_threshold(tables, case, host, threshold).taxable {
        if work_place(case, date) == host { taxed[date] = host }
      }
    }
  }

  taxed
}

pub fn workdays(taxed: Map<Date, Text>, payment: Payment, jurisdiction: Str) -> Int {
  taxed.count((date, place) => place == jurisdiction and has(payment.earned, date))
}

// Lists the percentages that apply to a payment, from a band over 0. A flat rate has just that one.
fn steps(tables: Tables, jurisdiction: Str, payment: Payment) -> List<Band> {
  var found = List<Band>()
  for rate in tables.jurisdictions[jurisdiction].rates.sorted_by(rate => rate.since) {
    if rate.since > payment.paid_on { break }
    found = [Band { over: 0, percent: rate.salary }] + rate.bands
    if payment.kind == :bonus and rate.bonus is some(percent) {
      found = [Band { over: 0, percent }]
    }
  }

  found
}

fn counted_pay(case: Case, jurisdiction: Str, payment: RevisedPayment) -> Money {
  if jurisdiction == case.home { return payment.gross }
  payment.shares.filter(share => share.jurisdiction == jurisdiction).sum(share => share.amount)
}

// Adds up the year afresh for payment `at`, and then sees how much of it each band overlaps.
fn working(tables: Tables, case: Case, revised: [RevisedPayment], at: Int, name: Str) -> Working {
  payment = case.payments[at]
  year = tax_year(tables, name, payment.paid_on)
  var before: Money = 0
  for other in case.other_pay.filter(other => other.jurisdiction == name) {
    if other.paid_on <= payment.paid_on and tax_year(tables, name, other.paid_on) == year {
      before += other.amount
    }
  }

  for other in revised.sorted_by(other => (other.paid_on, other.kind == :bonus, other.id[..])) {
    if other.id == payment.id { break }
    if tax_year(tables, name, other.paid_on) == year { before += counted_pay(case, name, other) }
  }

  after = before + counted_pay(case, name, revised[at])
  all = steps(tables, name, payment)
  var parts = List<BandPart>()
  for step, band in all {
    pay = min(after, all.get(step + 1)?.over else after) - max(before, band.over)
    if pay > 0 { parts.push(BandPart { pay, percent: band.percent }) }
  }

  Working { id: payment.id, jurisdiction: name, tax_year: year, total_before: before, parts }
}

// Returns a jurisdiction's tax on payment `at`, in cents. It reads no tax from `revised`.
pub fn tax(tables: Tables, case: Case, revised: [RevisedPayment], at: Int, name: Str) -> Int {
  parts = working(tables, case, revised, at, name).parts
  (parts.sum(part => part.pay.units * part.percent.units) + 500_000) / 1_000_000
}

// Returns a host's credit on each payment, in cents. It reads no credit from `revised`.
pub fn credits(tables: Tables, case: Case, revised: [RevisedPayment], host: Str) -> List<Int> {
  shares = revised.map(payment => payment.shares.filter(share => share.jurisdiction == host))
  limits = shares.map(own => own.sum(share => share.charge.home_tax.units))
  home_table = tables.jurisdictions[case.home]
  relief = home_table.credits.get(host) else return limits.map(_ => 0)
  :credit(percent) = relief else return limits

  earned = shares.map(own => {
    (own.sum(share => share.charge.host_tax.units) * percent.units + 500_000) / 1_000_000
  })

  var given = List.filled_by(revised.size, at => min(earned[at], limits[at]))
  if not home_table.pools_credits { return given }

  years = revised.map(payment => tax_year(tables, case.home, payment.paid_on))
  in_order = List
    .filled_by(revised.size, at => at)
    .sorted_by(at => (revised[at].paid_on, revised[at].kind == :bonus, revised[at].id[..]))
  for year in Set.of(years) {
    paid = in_order.filter(at => years[at] == year)
    var pool = paid.sum(at => earned[at] - given[at])
    for at in paid.filter(at => given[at] == earned[at]) {
      added = min(pool, limits[at] - given[at])
      given[at] += added
      pool -= added
    }
  }

  given
}

pub fn workings(tables: Tables, case: Case, revised: [RevisedPayment]) -> List<Working> {
  var found = List<Working>()
  for at, payment in case.payments {
    for share in revised[at].shares {
      if steps(tables, share.jurisdiction, payment).size > 1 {
        found.push(working(tables, case, revised, at, share.jurisdiction))
      }
    }
  }

  found
}

// Goes back to the day on which the date's tax year began.
pub fn tax_year(tables: Tables, jurisdiction: Str, date: Date) -> Int {
  start = tables.jurisdictions[jurisdiction].tax_year_starts
  var first = date
  while (first.month, first.day) != (start.month, start.day) { first = shifted(first, -1) }
  first.year
}

// Adds up each jurisdiction's tax years one at a time, and leaves out those with no entries.
pub fn correction_rows(tables: Tables, case: Case, revised: [RevisedPayment]) -> List<Correction> {
  var rows = List<Correction>()
  for name in tables.jurisdictions.keys().sorted() {
    years = case.payments.map(payment => tax_year(tables, name, payment.paid_on))
    for year in Set.of(years).keys().sorted() {
      var before = List<Recorded>(), shares = List<TaxedShare>()
      for at, payment in case.payments {
        if years[at] != year { continue }
        before.append(payment.recorded.filter(entry => entry.jurisdiction == name))
        shares.extend(revised[at].shares)
      }

      after = shares.filter(share => share.jurisdiction == name)
      if before.is_empty() and after.is_empty() { continue }

      withheld = before.sum(entry => entry.withheld)
      due: Money = if name == case.home {
        shares.sum(share => share.charge.home_tax - share.charge.credit)
      } else {
        after.sum(share => share.charge.host_tax)
      }

      rows.push(Correction {
        jurisdiction: name,
        tax_year: year,
        recorded_pay: before.sum(entry => entry.share),
        corrected_pay: after.sum(share => share.amount),
        withheld,
        due,
        change: due - withheld,
      })
    }
  }

  rows
}

pub fn all_warnings(tables: Tables, case: Case) -> List<Warning> {
  taxed = taxed_in(tables, case)
  hosts = tables.jurisdictions.keys().filter(name => name != case.home).sorted()
  hosts.filter_map(host => earlier_history(tables, case, taxed, host))
    + hosts.filter_map(host => later_travel(tables, case, taxed, host))
    + hosts.filter_map(host => missing_salary(case, taxed, host))
    + case.payments.filter_map(payment => idle_payment(case, payment))
    + case.payments.filter_map(overwithheld)
    + missing_year_pay(tables, case)
    + unknown_employer_payment(case, hosts)
}

fn is_on_payslips(case: Case, host: Str) -> Bool {
  entries = case.payments.flat_map(payment => payment.recorded)
  entries.filter(entry => entry.jurisdiction == host).sum(entry => entry.share + entry.withheld) > 0
}

fn untaxed_dates(case: Case, taxed: Map<Date, Text>, host: Str) -> List<Date> {
  taxed.keys().filter(date => work_place(case, date) == host and taxed[date] != host)
}

// Tries a window from every day before the calendar.
fn earlier_history(tables: Tables, case: Case, taxed: Map<Date, Text>, host: Str) -> Warning? {
  (covers, host_table) = (case.calendar.covers, tables.jurisdictions[host])
  untaxed = untaxed_dates(case, taxed, host)
  var held = Set<Date>(), firsts = List<Date>()
  for threshold in host_table.thresholds {
    window = threshold.window
    for start in shifted(covers.first, -longest(window)).through(shifted(covers.first, -1)) {
      inside = untaxed.filter(date => is_in_window(date, start, window, host_table.tax_year_starts))
      held.extend(inside)
      if not inside.is_empty() { firsts.push(start) }
    }
  }

  windows_begin = try firsts.min()
  :earlier_history_needed(EarlierHistory { jurisdiction: host, workdays: held.size, windows_begin })
}

// Tries each window that holds the day after the calendar, and walks to the end of the last one.
fn later_travel(tables: Tables, case: Case, taxed: Map<Date, Text>, host: Str) -> Warning? {
  (after, host_table) = (shifted(case.calendar.covers.last, 1), tables.jurisdictions[host])
  untaxed = untaxed_dates(case, taxed, host)
  var held = Set<Date>(), last = case.calendar.covers.last
  for threshold in host_table.thresholds.filter(threshold => threshold.reaches_back) {
    (window, tax_year_starts) = (threshold.window, host_table.tax_year_starts)
    for start in shifted(after, -longest(window)).through(after) {
      if not is_in_window(after, start, window, tax_year_starts) { continue }
      inside = untaxed.filter(date => is_in_window(date, start, window, tax_year_starts))
      held.extend(inside)
      while not inside.is_empty()
          and is_in_window(shifted(last, 1), start, window, tax_year_starts) {
        last = shifted(last, 1)
      }
    }
  }

  if held.is_empty() { return none }
  :later_travel_could_reach_back(LaterTravel {
    jurisdiction: host,
    workdays: held.size,
    windows_end: last,
  })
}

fn missing_salary(case: Case, taxed: Map<Date, Text>, host: Str) -> Warning? {
  salaries = case.payments.filter(payment => payment.kind == :salary)
  is_recorded = is_on_payslips(case, host)
  dates = taxed.keys()
    .filter(date => taxed[date] == host or is_recorded and work_place(case, date) == host)
    .filter(date => not salaries.any(salary => has(salary.earned, date)))
  (first, last) = (try dates.first(), try dates.last())
  :salary_missing(MissingSalary { jurisdiction: host, workdays: dates.size, first, last })
}

fn idle_payment(case: Case, payment: Payment) -> Warning? {
  dates = payment.earned.first.through(payment.earned.last)
  away = case.calendar.trips.filter(trip => trip.jurisdiction != case.home)
  if dates.any(date => work_place(case, date) is not none) { return none }
  if not dates.any(date => away.any(trip => has(trip.dates, date))) { return none }
  :no_workdays(IdlePayment { id: payment.id })
}

fn overwithheld(payment: Payment) -> Warning? {
  var left: Money = payment.gross
  for entry in payment.recorded { left -= entry.withheld }
  if left >= 0 { return none }
  :withheld_more_than_gross(Overwithheld {
    id: payment.id,
    withheld: payment.gross - left,
    gross: payment.gross,
  })
}

// Counts up for as long as every salary was paid later still.
fn delay(salaries: [Payment]) -> Int {
  if salaries.is_empty() { return 0 }

  var days = 0
  while days < 31 and salaries.all(salary => salary.paid_on > shifted(salary.earned.last, days)) {
    days += 1
  }

  days
}

// Walks back from each pay date to the start of its tax year, and moves each day by the delay.
fn missing_year_pay(tables: Tables, case: Case) -> List<Warning> {
  salaries = case.payments.filter(payment => payment.kind == :salary)
  at_home = case.other_pay.filter(other => other.jurisdiction == case.home)
  start = tables.jurisdictions[case.home].tax_year_starts
  days_back = delay(salaries)
  var gaps = List<MissingYearPay>()
  for payment in case.payments.filter(payment => steps(tables, case.home, payment).size > 1) {
    year = tax_year(tables, case.home, payment.paid_on)
    if at_home.any(other => tax_year(tables, case.home, other.paid_on) == year) { continue }

    var date = payment.paid_on
    while (date.month, date.day) != (start.month, start.day) {
      date = shifted(date, -1)
      moved = shifted(date, -days_back)
      if not salaries.any(salary => has(salary.earned, moved)) {
        gaps.push(MissingYearPay { tax_year: year, first: moved })
      }
    }
  }

  gaps.sort_by(gap => gap.first)
  gaps.dedup_by(gap => gap.tax_year)
  gaps.map(gap => Warning.year_pay_missing(gap))
}

fn unknown_employer_payment(case: Case, hosts: [Text]) -> List<Warning> {
  if case.employer_already_paid is not none { return [] }
  jurisdiction = hosts.first_where(host => is_on_payslips(case, host)) else return []
  [:employer_payment_unknown(UnknownEmployerPayment { jurisdiction })]
}
