// Runs of days, both as dates and as positions in a calendar.
import json { Json }
import time { Date }

// Both ends are included.
pub data Period { first: Date, last: Date }
  where first.day_number() <= last.day_number(), "its last day is before its first"

pub Period is Json

pub Period is Shown {
  fn text(self) -> Text { "{@first} to {@last}" }
}

// Days by their position in a calendar, from `start` up to but not including `end`.
pub data Span { start: Size, end: Size } where start < end

// The number of days in the period.
internal fn Period.size(self) -> Size {
  claim result == time.epoch_day(@last) - time.epoch_day(@first) + 1

  time.days_between(@first, @last) + 1
}

internal spec fn Period.has(self, date: Date) -> Bool {
  time.epoch_day(@first) <= time.epoch_day(date) <= time.epoch_day(@last)
}

internal spec fn Period.contains(self, inner: Period) -> Bool {
  @has(inner.first) and @has(inner.last)
}

internal spec fn Period.position(self, date: Date) -> Int {
  time.epoch_day(date) - time.epoch_day(@first)
}

// The date that's `day` days after the period's first.
internal spec fn Period.nth(self, day: Int) -> Date {
  opaque

  claim if 0 <= day < @size() { time.epoch_day(result) == time.epoch_day(@first) + day }

  proof time.date_round_trip_from_day(time.epoch_day(@first) + day)

  time.date_of_epoch_day(time.epoch_day(@first) + day)
}

// Returns where `inner` lies in this period, or none if any of its days is outside.
internal fn Period.span_of(self, inner: Period) -> Span? {
  claim (result is not none)
    == (@first.day_number() <= inner.first.day_number()
      and inner.last.day_number() <= @last.day_number())
  claim if result is some(span) {
    span.start == inner.first.day_number() - @first.day_number()
      and span.end == inner.last.day_number() - @first.day_number() + 1
  }

  start = time.days_between(@first, inner.first)
  end = start + inner.size()
  if start < 0 or end > @size() { return none }
  Span { start, end }
}

internal fn Period.date_at(self, day: Size) -> Date {
  require day < @size()

  claim result == @nth(day)

  Date.from_day_number(@first.day_number() + day)
}

internal fn Period.dates_of(self, span: Span) -> Period {
  require span.end <= @size()

  Period { first: @date_at(span.start), last: @date_at(span.end - 1) }
}

// Lists the dates whose positions pass the test.
internal fn Period.dates_where(self, is_wanted: pure fn(Size) -> Bool) -> List<Date> {
  claim every day in 0..@size() {
    if is_wanted(day) { result.has(@nth(day)) }
  }

  var wanted = List<Date>()
  for day in 0..@size() {
    if is_wanted(day) { wanted.push(@date_at(day)) }
  }

  wanted
}
