// The windows of time over which a threshold's days are counted.
import json { Json }
import time { Date }
import ./dates { Period, Span }

// The day on which a tax year begins. Every year has to have it, which rules out February 29.
pub data YearStart { month: time.Month = 1, day: time.Day = 1 }
  where day <= time.days_in_month(2001, month), "not every year has that day"

pub type Length = Int where it >= 1

pub type Window =
  | calendar_year
  | tax_year
  | rolling_days(Length)    // any run of this many days
  | rolling_months(Length)  // any run of this many months, from any day

pub YearStart is Json
pub Window is Json

// Returns the calendar year in which the date's tax year began.
pub fn YearStart.year_of(self, date: Date) -> Int {
  if (date.month, date.day) < (@month, @day) { date.year - 1 } else { date.year }
}

// Lists the windows, in order, each cut off at the ends of `covers`. A rolling window that starts
// before `covers` is left out, since all of its days there are also in the first one that's listed.
pub fn Window.spans(self, covers: Period, tax_year: YearStart) -> List<Span> {
  claim if self is :rolling_days(length) {
    result.size == covers.size() and every day, span in result {
      span.start == day and span.end == min(day + length, covers.size())
    }
  }

  match self {
    :calendar_year => years(covers, YearStart {})
    :tax_year => years(covers, tax_year)
    :rolling_days(length) => runs_of_days(covers.size(), length)
    :rolling_months(length) => runs_of_months(covers, length)
  }
}

fn years(covers: Period, year_start: YearStart) -> List<Span> {
  var spans = List<Span>(), start = 0
  for day in 1..covers.size() {
    date = covers.date_at(day)
    if date.month == year_start.month and date.day == year_start.day {
      spans.push(Span { start, end: day })
      start = day
    }
  }

  spans.push(Span { start, end: covers.size() })
  spans
}

fn runs_of_days(size: Size, length: Length) -> List<Span> {
  List.filled_by(size, start => Span { start, end: start + min(length, size - start) })
}

fn runs_of_months(covers: Period, length: Length) -> List<Span> {
  size = covers.size()
  List.filled_by(size, start => {
    days = days_in_months(covers.date_at(start), length) else size
    Span { start, end: min(start + days, size) }
  })
}

// A run of months ends just before the same day of a later month, or with that month if it has no
// such day. Returns none if that month is after the year 9999.
fn days_in_months(first: Date, months: Length) -> Int? {
  later = try first.plus_months(months)
  time.days_between(first, later) + if later.day < first.day { 1 } else { 0 }
}
