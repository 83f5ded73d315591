// Why counting the diary's days in the listed windows answers for every window of the calendar.
part of thresholds

spec fn stand_for(counted: [Bool], windows: [Span], exposure: Exposure) -> Bool {
  counted.size == exposure.size()
    and (every day, counts in counted { counts == exposure.counts(day) })
    and exposure.threshold.window.is_listed_by(
      windows, exposure.calendar.covers, exposure.tax_year_starts,
    )
}

spec fn is_busiest(busiest: Span, counted: [Bool], windows: [Span]) -> Bool {
  every window in windows {
    days_counted(counted, window.start, window.end)
      <= days_counted(counted, busiest.start, busiest.end)
  }
}

spec fn is_first_over(first: Size?, counted: [Bool], windows: [Span], limit: Int) -> Bool {
  (if first is some(crossing) { crossing < counted.size }) and every day in 0..counted.size {
    (first is some(crossing) and crossing <= day) == any window in windows {
      days_counted(counted, window.start, min(day + 1, window.end)) > limit
    }
  }
}

spec fn Exposure.is_inside(self, anchor: Date, span: Span) -> Bool {
  @threshold.window.is_inside(anchor, span, @calendar.covers, @tax_year_starts)
}

// The listed window that holds all the days of the window of `anchor`.
spec fn Exposure.listed_for(self, anchor: Date, windows: [Span]) -> Span {
  opaque

  claim if @threshold.window.is_listed_by(windows, @calendar.covers, @tax_year_starts) {
    windows.has(result) and @is_inside(anchor, result)
  }

  windows.first_where(span => @is_inside(anchor, span)) else Span { start: 0, end: 1 }
}

proof fn span_counts_same(exposure: Exposure, counted: [Bool], span: Span, end: Int) {
  spec covers = exposure.calendar.covers

  require 0 <= end <= counted.size, counted.size == exposure.size()
  require every day, counts in counted { counts == exposure.counts(day) }
  require exposure.threshold.window.is_span(span, covers, exposure.tax_year_starts)

  claim exposure.count(covers.nth(span.start), end)
    == days_counted(counted, span.start, min(end, span.end))

  if end > 0 { span_counts_same(exposure, counted, span, end - 1) }
}

proof fn span_counts_no_fewer(
  exposure: Exposure,
  counted: [Bool],
  anchor: Date,
  span: Span,
  end: Int,
) {
  require 0 <= end <= counted.size, counted.size == exposure.size()
  require every day, counts in counted { counts == exposure.counts(day) }
  require exposure.is_inside(anchor, span)

  claim exposure.count(anchor, end) <= days_counted(counted, span.start, min(end, span.end))

  if end > 0 {
    span_counts_no_fewer(exposure, counted, anchor, span, end - 1)
  }
}

proof fn busiest_is_peak(
  exposure: Exposure,
  counted: [Bool],
  windows: [Span],
  busiest: Span,
  period: Period,
) {
  spec covers = exposure.calendar.covers
  spec most_days = days_counted(counted, busiest.start, busiest.end)

  require stand_for(counted, windows, exposure),
    windows.has(busiest),
    is_busiest(busiest, counted, windows)
  require period.first == covers.nth(busiest.start), period.last == covers.nth(busiest.end - 1)

  claim exposure.peaks_in(period, most_days)

  span_counts_same(exposure, counted, busiest, counted.size)
  prove every anchor: Date { exposure.count(anchor, counted.size) <= most_days } by {
    span_counts_no_fewer(
      exposure,
      counted,
      anchor,
      exposure.listed_for(anchor, windows),
      counted.size,
    )
  }
}

proof fn first_over_is_crossing(
  exposure: Exposure,
  counted: [Bool],
  windows: [Span],
  first: Size?,
  date: Date?,
) {
  spec limit = exposure.threshold.more_than

  require stand_for(counted, windows, exposure), is_first_over(first, counted, windows, limit)
  require date == first.map(day => exposure.calendar.covers.nth(day))

  claim exposure.is_crossed_on(date)

  prove every day in 0..counted.size {
    (any anchor: Date { exposure.count(anchor, day + 1) > limit }) == any window in windows {
      days_counted(counted, window.start, min(day + 1, window.end)) > limit
    }
  } by {
    counts_agree(exposure, counted, windows, day + 1)
  }
}

// Each listed window counts what its own first day's does, and no other window counts more.
proof fn counts_agree(exposure: Exposure, counted: [Bool], windows: [Span], end: Int) {
  require stand_for(counted, windows, exposure), 0 <= end <= counted.size

  claim every span in windows {
    exposure.count(exposure.calendar.covers.nth(span.start), end)
      == days_counted(counted, span.start, min(end, span.end))
  } by {
    span_counts_same(exposure, counted, span, end)
  }

  claim every anchor: Date {
    span = exposure.listed_for(anchor, windows)
    windows.has(span)
      and exposure.count(anchor, end) <= days_counted(counted, span.start, min(end, span.end))
  } by {
    span_counts_no_fewer(exposure, counted, anchor, exposure.listed_for(anchor, windows), end)
  }
}

proof fn listed_windows_tax(exposure: Exposure, counted: [Bool], windows: [Span], day: Int) {
  spec rule = exposure.threshold
  spec date = exposure.calendar.covers.nth(day)
  spec is_taxable = any window in windows {
    makes_taxable(counted, window, rule.more_than, rule.reaches_back, day)
  }

  require stand_for(counted, windows, exposure), 0 <= day < counted.size

  claim exposure.taxes(day)
    == (exposure.calendar.is_working(exposure.host, date, exposure.home) and is_taxable)

  end = if rule.reaches_back { counted.size } else { day + 1 }
  counts_agree(exposure, counted, windows, end)
  prove every anchor: Date {
    if exposure.window_has(anchor, day) and exposure.count(anchor, end) > rule.more_than {
      is_taxable
    }
  }
}
