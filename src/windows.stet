// The windows of time over which a threshold's days are counted.
import json { Json }
import time { Date }
import ./dates { Period, Span }

part proofs/windows

// The day on which a tax year begins. Every year has to have it, which rules out February 29.
pub data YearStart { month: time.Month, day: time.Day }
  where day <= time.days_in_month(2001, month), "not every year has that day"

pub const january_1 = YearStart { month: 1, day: 1 }

pub type Length = Int where it >= 1

pub type Window =
  | calendar_year
  | tax_year
  | rolling_days(Length)    // any run of this many days
  | rolling_months(Length)  // any run of this many months, from any day

pub YearStart is Json
pub Window is Json

// Returns the calendar year in which the date's tax year began.
internal fn YearStart.year_of(self, date: Date) -> Int {
  claim (result, @month, @day) <= (Int(date.year), date.month, date.day)
  claim (date.year - 1, date.month, date.day) < (result, @month, @day)

  if (date.month, date.day) < (@month, @day) { date.year - 1 } else { date.year }
}

// Says whether `date` is in the window of `anchor`, which is the year that holds that date, or the
// run that starts on it. Every date has a window, and these are all the windows that a rule
// defines.
internal spec fn Window.has(self, anchor: Date, date: Date, tax_year_starts: YearStart) -> Bool {
  days = time.epoch_day(date) - time.epoch_day(anchor)
  months = (date.year - anchor.year) * 12 + date.month - anchor.month
  match self {
    :calendar_year => date.year == anchor.year
    :tax_year => tax_year_starts.year_of(date) == tax_year_starts.year_of(anchor)
    :rolling_days(length) => 0 <= days < length
    :rolling_months(length) =>
      days >= 0 and (months < length or months == length and date.day < anchor.day)
  }
}

// The span has just those days of `covers` that are in the window of its own first day.
internal spec fn Window.is_span(
  self,
  span: Span,
  covers: Period,
  tax_year_starts: YearStart,
) -> Bool {
  span.end <= covers.size() and every day in 0..covers.size() {
    (span.start <= day < span.end) == @has(covers.nth(span.start), covers.nth(day), tax_year_starts)
  }
}

// The span has every day of `covers` that's in the window of `anchor`.
internal spec fn Window.is_inside(
  self,
  anchor: Date,
  span: Span,
  covers: Period,
  tax_year_starts: YearStart,
) -> Bool {
  every day in 0..covers.size() {
    if @has(anchor, covers.nth(day), tax_year_starts) { span.start <= day < span.end }
  }
}

// Each span is one of the rule's windows, and none is left out, wherever it begins.
internal spec fn Window.is_listed_by(
  self,
  spans: [Span],
  covers: Period,
  tax_year_starts: YearStart,
) -> Bool {
  (every span in spans { @is_span(span, covers, tax_year_starts) }) and every anchor: Date {
    any span in spans { @is_inside(anchor, span, covers, tax_year_starts) }
  }
}

// Lists the windows, in order, each cut off at the ends of `covers`. A rolling window that starts
// before `covers` is left out, since all of its days there are also in the first one that's listed.
internal fn Window.spans(self, covers: Period, tax_year_starts: YearStart) -> List<Span> {
  claim @is_listed_by(result, covers, tax_year_starts) by {
    match self {
      :calendar_year => years_are_listed(self, result, covers, tax_year_starts, january_1)
      :tax_year => years_are_listed(self, result, covers, tax_year_starts, tax_year_starts)
      :rolling_days(_) | :rolling_months(_) =>
        runs_are_listed(self, result, covers, tax_year_starts)
    }
  }

  match self {
    :calendar_year => years(covers, january_1)
    :tax_year => years(covers, tax_year_starts)
    :rolling_days(length) => runs_of_days(covers.size(), length)
    :rolling_months(length) => runs_of_months(covers, length)
  }
}

// Some window holds both dates.
internal spec fn Window.joins(self, date: Date, other: Date, tax_year_starts: YearStart) -> Bool {
  opaque
  any anchor: Date {
    @has(anchor, date, tax_year_starts) and @has(anchor, other, tax_year_starts)
  }
}

pub const first_date = Date { year: 0, month: 1, day: 1 }
const last_date = Date { year: 9999, month: 12, day: 31 }

// Returns the days of all the windows that hold the date, as far as there are dates.
internal fn Window.around(self, date: Date, tax_year_starts: YearStart) -> Period {
  claim every other: Date { result.has(other) == @joins(date, other, tax_year_starts) }

  match self {
    :calendar_year => year_around(date, january_1)
    :tax_year => year_around(date, tax_year_starts)
    :rolling_days(length) => days_around(date, length)
    :rolling_months(length) => months_around(date, length)
  }
}

fn year_around(date: Date, start: YearStart) -> Period {
  claim every other: Date {
    result.has(other) == (start.year_of(other) == start.year_of(date))
  }

  year = start.year_of(date)
  Period {
    first: Date.of(year, start.month, start.day) else first_date,
    last: Date.of(year + 1, start.month, start.day)?.plus_days(-1) else last_date,
  }
}

fn days_around(date: Date, length: Length) -> Period {
  Period {
    first: date.plus_days(1 - length) else first_date,
    last: date.plus_days(length - 1) else last_date,
  }
}

fn months_around(date: Date, length: Length) -> Period {
  Period {
    first: date.plus_months(-length)?.plus_days(1) else first_date,
    last: days_in_months(date, length)
        .map(days => Date.from_day_number(date.day_number() + days - 1))
      else last_date,
  }
}

fn years(covers: Period, year_start: YearStart) -> List<Span> {
  claim every span in result { is_year(span, covers, year_start) }
  claim every day in 0..covers.size() {
    any span in result { span.start <= day < span.end }
  }

  var spans = List<Span>(), start = 0
  for day in 1..covers.size() {
    invariant 0 <= start < day and is_turn(start, covers, year_start)
    invariant year_at(start, covers, year_start) == year_at(day - 1, covers, year_start)
    invariant every span in spans { is_year(span, covers, year_start) }

    proof year_turns(year_start, covers.nth(day - 1), covers.nth(day))
    date = covers.date_at(day)
    if date.month == year_start.month and date.day == year_start.day {
      spans.push(Span { start, end: day })
      start = day
    }
  }

  spans.push(Span { start, end: covers.size() })
  spans
}

fn runs_of_days(size: Size, length: Length) -> List<Span> {
  List.filled_by(size, start => Span { start, end: start + min(length, size - start) })
}

fn runs_of_months(covers: Period, length: Length) -> List<Span> {
  claim result.size == covers.size()
  claim every day, span in result {
    span.start == day and Window.rolling_months(length).is_span(span, covers, january_1)
  }

  size = covers.size()
  List.filled_by(size, start => {
    days = days_in_months(covers.date_at(start), length) else size
    Span { start, end: min(start + days, size) }
  })
}

// A run of months ends just before the same day of a later month, or with that month if it has no
// such day. Returns none if that month is after the year 9999.
fn days_in_months(first: Date, months: Length) -> Int? {
  claim every date: Date {
    Window.rolling_months(months).has(first, date, january_1)
      == (time.epoch_day(first) <= time.epoch_day(date)
        and if result is some(days) { time.epoch_day(date) < time.epoch_day(first) + days })
  }

  later = try first.plus_months(months)
  time.days_between(first, later) + if later.day < first.day { 1 } else { 0 }
}
