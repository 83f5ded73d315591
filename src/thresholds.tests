import ./calendar { Calendar, Trip }
import ./helpers { date, drawn, period, trip }
import ./outcomes { total_in }
import ./samples { example_case, example_tables }
import ./warnings { MissingSalary }
import ../work_location { correct }

// Tests the trips against a limit of four days, in two weeks that begin on Monday, December 22.
fn outcome(
  take trips: List<Trip>,
  window: Window,
  reaches_back: Bool,
  counts: Counted = :presence,
) -> Outcome {
  diary = Diary.new(Calendar { covers: period("2025-12-22", "2026-01-04"), trips }, "NY")
  threshold = Threshold { name: "four days", counts, more_than: 4, window, reaches_back }
  threshold.apply(diary, 1, windows.january_1)
}

test "reaching the limit isn't crossing it" {
  found = outcome([trip("PT", "2025-12-23", "2025-12-26")], :calendar_year, each(true, false))
  expect found.finding.crossed_on is none and found.finding.most_days == 4
  expect drawn(found.taxable) == ".............."
}

test "a crossing reaches back to the window's first day only if the rule says so" {
  trips = [trip("PT", "2025-12-23", "2025-12-28")]
  expect outcome(trips, :calendar_year, true).finding.crossed_on == date("2025-12-27")
  expect drawn(outcome(trips, :calendar_year, true).taxable) == "##########...."
  expect drawn(outcome(trips, :calendar_year, false).taxable) == ".....#####...."
}

test "tax begins on a workday in the place" {
  trips = [trip("PT", "2025-12-23", "2025-12-30")]
  expect outcome(trips, :calendar_year, true).finding.taxed_from == date("2025-12-23")
  expect outcome(trips, :calendar_year, false).finding.taxed_from == date("2025-12-29")
}

test "a stay over New Year crosses a rolling window but no calendar year" {
  trips = [trip("PT", "2025-12-29", "2026-01-03")]
  expect outcome(trips, :calendar_year, true).finding.crossed_on is none

  rolling = outcome(trips, :rolling_days(5), true)
  expect rolling.finding.crossed_on == date("2026-01-02")
  expect rolling.finding.busiest_window == period("2025-12-29", "2026-01-02")
  expect drawn(rolling.taxable) == ".......######."
}

test "a calendar year doesn't reach back to the December of an unbroken stay" {
  var tables = example_tables(), case = example_case()
  tables.jurisdictions["PT"].thresholds[0].window = :calendar_year
  case.calendar.covers = period("2025-01-01", "2026-12-31")
  case.calendar.trips = [trip("PT", "2025-12-01", "2026-03-31")]
  report = correct(tables, case)
  found = report.findings[0]
  expect found.most_days == 90 and found.crossed_on == date("2026-03-02")
  expect found.taxed_from == date("2026-01-05") and total_in("PT", report).due == 3785.60

  (first, last) = (date("2026-01-05"), date("2026-02-27"))
  expect report.warnings
    == [:salary_missing(MissingSalary { jurisdiction: "PT", workdays: 40, first, last })]
}

test "separate trips add up, but only within one window" {
  trips = [trip("PT", "2025-12-22", "2025-12-24"), trip("PT", "2025-12-29", "2025-12-30")]
  expect outcome(trips, :rolling_days(8), true).finding.crossed_on is none
  expect drawn(outcome(trips, :rolling_days(9), true).taxable) == "#########....."
}

test "a weekend counts toward presence and not toward workdays" {
  trips = [trip("PT", "2025-12-25", "2025-12-30")]
  expect outcome(trips, :tax_year, true, :presence).finding.most_days == 6
  expect outcome(trips, :tax_year, true, :workdays).finding.most_days == 4
}

// In four years she spends 100 days in PT, then 92 in one autumn, and then the next summer
// until `last_day`. The tax year begins on April 6.
fn over_183_days(window: Window, last_day: Text) -> Finding {
  trips = [
    trip("PT", "2025-02-01", "2025-05-11"),
    trip("PT", "2027-09-01", "2027-12-01"),
    trip("PT", "2028-06-01", last_day),
  ]

  diary = Diary.new(Calendar { covers: period("2025-01-01", "2028-12-31"), trips }, "NY")
  threshold = Threshold {
    name: "treaty",
    counts: :presence,
    more_than: 183,
    window,
    reaches_back: true,
  }

  threshold.apply(diary, 1, YearStart { month: 4, day: 6 }).finding
}

test "the 184th day is caught by the only 12 months that hold it, and an old trip stays untaxed" {
  expect over_183_days(:rolling_months(12), "2028-08-30").crossed_on is none

  found = over_183_days(:rolling_months(12), "2028-08-31")
  expect found.crossed_on == date("2028-08-31") and found.taxed_from == date("2027-09-01")
  expect found.most_days == 184 and found.busiest_window == period("2027-09-01", "2028-08-31")
}

test "12 months with a leap day hold more than 365 days, a calendar year or a tax year does" {
  expect over_183_days(:rolling_days(365), "2028-08-31").most_days == 183
  expect over_183_days(:calendar_year, "2028-08-31").most_days == 100
  expect over_183_days(:tax_year, "2028-08-31").busiest_window == period("2027-04-06", "2028-04-05")
}
