import ./helpers { date, period }
import ./plain

const april_6 = YearStart { month: 4, day: 6 }

fn listed(window: Window, covers: Period) -> List<Text> {
  window.spans(covers, april_6).map(span => "{covers.dates_of(span)}")
}

test "a calendar year and a tax year turn on their own days" {
  covers = period("2025-12-01", "2026-04-06")
  expect listed(:calendar_year, covers) == ["2025-12-01 to 2025-12-31", "2026-01-01 to 2026-04-06"]
  expect listed(:tax_year, covers) == ["2025-12-01 to 2026-04-05", "2026-04-06 to 2026-04-06"]
}

expect april_6.year_of(date("2026-04-05")) == 2025
expect april_6.year_of(date("2026-04-06")) == 2026

test "a rolling window starts on every day" {
  expect listed(:rolling_days(2), period("2025-12-31", "2026-01-02"))
    == ["2025-12-31 to 2026-01-01", "2026-01-01 to 2026-01-02", "2026-01-02 to 2026-01-02"]
}

fn last_day(first: Text, months: Length) -> Text {
  covers = period(first, "2029-12-31")
  "{covers.dates_of(runs_of_months(covers, months)[0]).last}"
}

test last_day {
  "2026-03-15", 12 => "2027-03-14"
  "2027-03-01", 12 => "2028-02-29"
  "2028-02-29", 12 => "2029-02-28"
  "2026-01-28", 1  => "2026-02-27"
  "2026-01-29", 1  => "2026-02-28"
  "2026-01-31", 1  => "2026-02-28"
}

test "a window may be longer than there are dates" {
  longest = each(Window.rolling_days(Int.max_value()), Window.rolling_months(Int.max_value()))
  expect listed(longest, period("9999-12-30", "9999-12-31"))
    == ["9999-12-30 to 9999-12-31", "9999-12-31 to 9999-12-31"]
}

// Random cases seldom turn on a month's last day, so this tries every start around a leap year.
test "every run of months ends where the plain version's does" {
  window = Window.rolling_months(each(1..=13))
  covers = period("2027-01-01", "2030-12-31")
  for span in window.spans(covers, april_6)[..800] {
    first = covers.date_at(span.start)
    expect plain.is_in_window(covers.date_at(span.end - 1), first, window, april_6)
    expect not plain.is_in_window(covers.date_at(span.end), first, window, april_6)
  }
}

fn days_joined(window: Window, day: Text) -> Text { "{window.around(date(day), april_6)}" }

test days_joined {
  :calendar_year, "2026-04-05"      => "2026-01-01 to 2026-12-31"
  :tax_year, "2026-04-05"           => "2025-04-06 to 2026-04-05"
  :tax_year, "2026-04-06"           => "2026-04-06 to 2027-04-05"
  :rolling_days(1), "2026-04-05"    => "2026-04-05 to 2026-04-05"
  :rolling_days(10), "2026-04-05"   => "2026-03-27 to 2026-04-14"
  :rolling_months(1), "2026-02-28"  => "2026-01-29 to 2026-03-27"
  :rolling_months(1), "2026-03-31"  => "2026-03-01 to 2026-04-30"
  :rolling_months(12), "2028-02-29" => "2027-03-01 to 2029-02-28"
  :tax_year, "0000-04-05"           => "0000-01-01 to 0000-04-05"
  :tax_year, "9999-04-06"           => "9999-04-06 to 9999-12-31"
  :rolling_months(1), "9999-12-01"  => "9999-11-02 to 9999-12-31"
}

test "the windows around a date stop where dates do" {
  longest = each(Window.rolling_days(Int.max_value()), Window.rolling_months(Int.max_value()))
  expect days_joined(longest, each("0000-01-01", "2026-04-05", "9999-12-31"))
    == "0000-01-01 to 9999-12-31"
}
