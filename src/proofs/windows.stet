// Why the listed spans are the windows that a rule defines.
part of windows

spec fn year_at(day: Int, covers: Period, year_start: YearStart) -> Int {
  year_start.year_of(covers.nth(day))
}

// A year or the calendar begins on this day, or the calendar ends just before it.
spec fn is_turn(day: Int, covers: Period, year_start: YearStart) -> Bool {
  day == 0
    or day == covers.size()
    or year_at(day - 1, covers, year_start) != year_at(day, covers, year_start)
}

spec fn is_year(span: Span, covers: Period, year_start: YearStart) -> Bool {
  span.end <= covers.size()
    and is_turn(span.start, covers, year_start)
    and is_turn(span.end, covers, year_start)
    and year_at(span.start, covers, year_start) == year_at(span.end - 1, covers, year_start)
}

spec fn day_after(date: Date) -> Date {
  if date.day < time.month_length(date.year, date.month) {
    return Date { ..date, day: date.day + 1 }
  }

  if date.month < 12 {
    return Date { year: date.year, month: date.month + 1, day: 1 }
  }

  if date.year < 9999 { Date { year: date.year + 1, month: 1, day: 1 } } else { date }
}

// The year changes on its first day, and on no other.
proof fn year_turns(year_start: YearStart, eve: Date, date: Date) {
  require time.epoch_day(date) == time.epoch_day(eve) + 1

  claim (year_start.year_of(eve) != year_start.year_of(date))
    == (date.month == year_start.month and date.day == year_start.day)

  time.epoch_day_is_monotonic(eve, day_after(eve))
}

// A window from outside the calendar has none of its days that the nearest day's window lacks.
spec fn nearest_day(date: Date, covers: Period) -> Int {
  max(0, min(covers.position(date), covers.size() - 1))
}

proof fn runs_are_listed(
  window: Window,
  spans: [Span],
  covers: Period,
  tax_year_starts: YearStart,
) {
  require spans.size == covers.size()
  require every day, span in spans {
    span.start == day and window.is_span(span, covers, tax_year_starts)
  }

  claim window.is_listed_by(spans, covers, tax_year_starts)

  prove every anchor: Date {
    any span in spans { window.is_inside(anchor, span, covers, tax_year_starts) }
  } by {
    prove window.is_inside(anchor, spans[nearest_day(anchor, covers)], covers, tax_year_starts)
  }
}

proof fn years_are_listed(
  window: Window,
  spans: [Span],
  covers: Period,
  tax_year_starts: YearStart,
  year_start: YearStart,
) {
  require window is :calendar_year and year_start == january_1
    or window is :tax_year and year_start == tax_year_starts
  require every span in spans { is_year(span, covers, year_start) }
  require every day in 0..covers.size() {
    any span in spans { span.start <= day < span.end }
  }

  claim window.is_listed_by(spans, covers, tax_year_starts)

  prove every anchor: Date {
    any span in spans { window.is_inside(anchor, span, covers, tax_year_starts) }
  } by {
    nearest = nearest_day(anchor, covers)
    prove any span in spans { span.start <= nearest < span.end }
  }
}
