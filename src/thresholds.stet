// Finds whether a day threshold was crossed, and which days it lets its jurisdiction tax.
import json { Json }
import time { Date }
import ./calendar { Diary, Place }
import ./dates { Period, Span }
import ./windows { Window, YearStart }

pub type Counted = presence | workdays

// A threshold is crossed when one window holds more than `more_than` of the days that it counts.
// If it reaches back, that whole window is taxable. If not, the window is taxable from the day that
// went over.
pub data Threshold {
  name: Text,
  counts: Counted,
  more_than: Size,
  window: Window,
  reaches_back: Bool,
}

pub data Finding {
  jurisdiction: Text,
  threshold: Threshold,
  crossed_on: Date?,       // the first day that went over the limit
  taxed_from: Date?,       // the first workday there that it made taxable
  most_days: Size,         // the highest count in any window
  busiest_window: Period,  // the first window with that count, as far as the calendar covers it
}

pub Threshold is Json
pub Finding is Json

// `taxable` has an item for each day of the diary.
pub data Outcome { finding: Finding, taxable: List<Bool> }

pub fn Threshold.apply(self, diary: Diary, place: Place, tax_year: YearStart) -> Outcome {
  spec counted = if @counts == :presence {
    diary.present_in(place)
  } else {
    diary.working_in(place)
  }

  spec listed = @window.spans(diary.covers, tax_year)

  claim (result.finding.crossed_on is none) == every window in listed {
    days_counted(counted, window.start, window.end) <= @more_than
  }

  claim result.taxable.size == counted.size
  claim every day in 0..counted.size {
    result.taxable[day] == any window in listed {
      makes_taxable(counted, window, @more_than, @reaches_back, day)
    }
  }

  // Nothing is taxed unless the report says that the threshold was crossed.
  claim if result.taxable.has(true) { result.finding.crossed_on is not none }

  // No run of days is overlooked, even one that hangs over an end of the calendar.
  claim if @window is :rolling_days(length) and result.finding.crossed_on is none {
    every start: Int { days_counted(counted, start, start + length) <= @more_than }
  }

  tally = Tally.new(match @counts {
    :presence => diary.present_in(place)
    :workdays => diary.working_in(place)
  })

  windows = @window.spans(diary.covers, tax_year)
  busiest = windows.max_by(window => (tally.count(window), -window.start))
    else panic("every day is in a window")

  crossed_on = windows.filter_map(window => tally.day_over(window, @more_than)).min()
  proof if @window is :rolling_days(length) and crossed_on is none {
    runs_inside_suffice(tally.counted, windows, length, @more_than)
  }

  taxable = taxable_days(tally, windows, @more_than, @reaches_back)
  taxed_from = first_in_both(taxable, diary.working_in(place))
  finding = Finding {
    jurisdiction: diary.places[place],
    threshold: self,
    crossed_on: crossed_on.map(day => diary.covers.date_at(day)),
    taxed_from: taxed_from.map(day => diary.covers.date_at(day)),
    most_days: tally.count(busiest),
    busiest_window: diary.covers.dates_of(busiest),
  }

  Outcome { finding, taxable }
}

// A run that hangs over an end of the calendar holds no more days than the nearest listed window.
proof fn runs_inside_suffice(counted: [Bool], windows: [Span], length: Int, limit: Size) {
  require length >= 1, windows.size == counted.size
  require every day, span in windows {
    span.start == day and span.end == min(day + length, counted.size)
  }

  require every span in windows { days_counted(counted, span.start, span.end) <= limit }

  claim every start: Int { days_counted(counted, start, start + length) <= limit } by {
    nearest = max(start, 0)
    counts_no_more(counted, start, start + length, nearest, min(nearest + length, counted.size))
    prove if nearest < counted.size {
      days_counted(counted, windows[nearest].start, windows[nearest].end) <= limit
    }
  }
}

proof fn counts_no_more(counted: [Bool], start: Int, end: Int, low: Int, high: Int) {
  require low == max(start, 0), high >= min(end, counted.size)

  claim days_counted(counted, start, end) <= days_counted(counted, low, high)
}

fn first_in_both(a: [Bool], b: [Bool]) -> Size? {
  for day in 0..a.size {
    if a[day] and b[day] { return day }
  }

  none
}

spec fn days_counted(counted: [Bool], start: Int, end: Int) -> Int {
  range_list(start, end).count(day => counted.get(day) == true)
}

// A day is taxable if a window that holds it goes over the limit: by its end if the rule reaches
// back, and otherwise by that day.
spec fn makes_taxable(
  counted: [Bool],
  window: Span,
  limit: Int,
  reaches_back: Bool,
  day: Int,
) -> Bool {
  window.start <= day < window.end
    and days_counted(counted, window.start, if reaches_back { window.end } else { day + 1 }) > limit
}

// Says for each day whether any of the windows makes it taxable.
fn taxable_days(tally: Tally, windows: [Span], limit: Size, reaches_back: Bool) -> List<Bool> {
  require windows.all(window => window.end <= tally.size())

  claim result.size == tally.size()
  claim every day in 0..result.size {
    result[day] == any window in windows {
      makes_taxable(tally.counted, window, limit, reaches_back, day)
    }
  }

  // Rolling windows overlap, so marking the days of each would take quadratic time. This keeps the
  // furthest end of the taxable runs that start on each day, and then makes one pass.
  var ends = List.filled(tally.size(), 0)
  for at, window in windows {
    invariant every day in 0..ends.size {
      (any start in 0..=day { day < ends[start] }) == any done in windows[..at] {
        makes_taxable(tally.counted, done, limit, reaches_back, day)
      }
    }

    if tally.day_over(window, limit) is some(crossing) {
      start = if reaches_back { window.start } else { crossing }
      ends[start] = max(ends[start], window.end)
    }
  }

  var taxable = List<Bool>(), furthest = 0
  for day, end in ends {
    invariant every start in 0..day { ends[start] <= furthest }
    invariant furthest == 0 or any start in 0..day { ends[start] == furthest }

    furthest = max(furthest, end)
    taxable.push(day < furthest)
  }

  taxable
}

// Running totals of the counted days. `before[day]` is how many came before that day.
type Tally { counted: List<Bool>, before: List<Size> }
  claim @before.size == @counted.size + 1
  claim every day in 0..@before.size { @before[day] == days_counted(@counted, 0, day) }

fn Tally.new(take counted: List<Bool>) -> Tally {
  claim result.counted == old counted

  var before: List<Size> = [0]
  for day, counts in counted { before.push(before[day] + Int(counts)) }
  Tally { counted, before }
}

fn Tally.size(self) -> Size { @counted.size }

fn Tally.count(self, window: Span) -> Size {
  claim result == days_counted(@counted, window.start, window.end)

  @before[window.end] - @before[window.start]
}

// Returns the day on which the window's count goes over the limit, or none if it never does.
fn Tally.day_over(self, window: Span, limit: Size) -> Size? {
  claim (result is none) == (days_counted(@counted, window.start, window.end) <= limit)
  claim if result is some(crossing) { window.start <= crossing < window.end }
  claim every day in window.start..window.end {
    (days_counted(@counted, window.start, day + 1) > limit)
      == (result is some(crossing) and crossing <= day)
  }

  if @count(window) <= limit { return none }
  @before.partition_point(total => total - @before[window.start] <= limit) - 1
}
