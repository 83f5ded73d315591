// Finds whether a day threshold was crossed, and which days it lets its jurisdiction tax.
import json { Json }
import time { Date }
import ./calendar { Calendar, Diary, Place, home_place }
import ./dates { Period, Span }
import ./windows { Window, YearStart }

part proofs/thresholds

pub type Counted = presence | workdays

// A threshold is crossed when one window holds more than `more_than` of the days that it counts.
// If it reaches back, that whole window is taxable. If not, the window is taxable from the day that
// went over.
pub data Threshold {
  name: Text,
  counts: Counted,
  more_than: Size,
  window: Window,
  reaches_back: Bool,
}

pub data Finding {
  jurisdiction: Text,
  threshold: Threshold,
  crossed_on: Date?,       // the first day that went over the limit
  taxed_from: Date?,       // the first workday there that it made taxable
  most_days: Size,         // the highest count in any window
  busiest_window: Period,  // the first window with that count, as far as the calendar covers it
}

pub Threshold is Json
pub Finding is Json

// In deciding whether to tax work on `date`, the threshold counts `other`.
internal spec fn Threshold.looks_at(
  self,
  other: Date,
  date: Date,
  tax_year_starts: YearStart,
) -> Bool {
  @window.joins(date, other, tax_year_starts)
    and (@reaches_back or time.epoch_day(other) <= time.epoch_day(date))
}

// One host's threshold, set against the calendar as it was supplied. Its methods say what the
// threshold means, and only claims use them. A day is a position in the calendar.
pub data Exposure {
  threshold: Threshold,
  calendar: Calendar,
  home: Text,
  host: Text,
  tax_year_starts: YearStart,
}

pub spec fn Exposure.size(self) -> Int { @calendar.covers.size() }

pub spec fn Exposure.counts(self, day: Int) -> Bool {
  opaque
  match @threshold.counts {
    :presence => @calendar.is_present(@host, @calendar.covers.nth(day))
    :workdays => @calendar.is_working(@host, @calendar.covers.nth(day), @home)
  }
}

pub spec fn Exposure.window_has(self, anchor: Date, day: Int) -> Bool {
  @threshold.window.has(anchor, @calendar.covers.nth(day), @tax_year_starts)
}

// How many days before `end` count in the window of `anchor`.
pub spec fn Exposure.count(self, anchor: Date, end: Int) -> Int {
  opaque
  range_list(0, end).count(day => @window_has(anchor, day) and @counts(day))
}

// She worked there that day, and some window that holds it goes over the limit: by its end if the
// rule reaches back, and otherwise by that day.
pub spec fn Exposure.taxes(self, day: Int) -> Bool {
  opaque
  @calendar.is_working(@host, @calendar.covers.nth(day), @home) and any anchor: Date {
    @window_has(anchor, day)
      and @count(anchor, if @threshold.reaches_back { @size() } else { day + 1 })
        > @threshold.more_than
  }
}

pub spec fn Exposure.is_reported_by(self, finding: Finding) -> Bool {
  opaque
  finding.jurisdiction == @host
    and finding.threshold == @threshold
    and @is_crossed_on(finding.crossed_on)
    and @is_taxed_from(finding.taxed_from)
    and @peaks_in(finding.busiest_window, finding.most_days)
}

// Some window has gone over by each day from this date on, and none has by any other day.
pub spec fn Exposure.is_crossed_on(self, date: Date?) -> Bool {
  (if date is some(crossing) { @calendar.covers.has(crossing) }) and every day in 0..@size() {
    (date is some(crossing) and @calendar.covers.position(crossing) <= day)
      == any anchor: Date { @count(anchor, day + 1) > @threshold.more_than }
  }
}

pub spec fn Exposure.is_taxed_from(self, date: Date?) -> Bool {
  first = if date is some(from) { @calendar.covers.position(from) } else { @size() }
  (date is none or 0 <= first < @size() and @taxes(first))
    and every day in 0..first { not @taxes(day) }
}

// The period is a window with this count, and no window has a higher one.
pub spec fn Exposure.peaks_in(self, period: Period, most_days: Int) -> Bool {
  @calendar.covers.has(period.first)
    and @calendar.covers.has(period.last)
    and (every day in 0..@size() {
      period.has(@calendar.covers.nth(day)) == @window_has(period.first, day)
    })
    and @count(period.first, @size()) == most_days
    and every anchor: Date { @count(anchor, @size()) <= most_days }
}

// `taxable` has an item for each day of the diary.
pub data Outcome { finding: Finding, taxable: List<Bool> }

// These arguments of `apply` are this exposure's.
pub spec fn Exposure.is_laid_out(
  self,
  threshold: Threshold,
  diary: Diary,
  place: Int,
  tax_year_starts: YearStart,
) -> Bool {
  @threshold == threshold
    and @tax_year_starts == tax_year_starts
    and diary.follows(@calendar)
    and home_place < place < diary.places.size
    and diary.places[home_place] == @home
    and diary.places[place] == @host
}

pub spec fn Exposure.is_met_by(self, outcome: Outcome, diary: Diary, place: Int) -> Bool {
  @is_reported_by(outcome.finding)
    and outcome.taxable.size == diary.worked_in.size
    and every day, worked in diary.worked_in {
      (outcome.taxable[day] and worked == place) == @taxes(day)
    }
}

internal fn Threshold.apply(
  self,
  diary: Diary,
  place: Place,
  tax_year_starts: YearStart,
) -> Outcome {
  // The finding and the taxed workdays are those that the supplied calendar gives, in any window.
  claim every exposure: Exposure {
    if exposure.is_laid_out(self, diary, place, tax_year_starts) {
      exposure.is_met_by(result, diary, place)
    }
  }

  // That speaks only of the days that she worked there. The rest is about all of `taxable`.
  spec counted = if @counts == :presence {
    diary.present_in(place)
  } else {
    diary.working_in(place)
  }

  spec listed = @window.spans(diary.covers, tax_year_starts)
  claim result.taxable.size == counted.size and every day in 0..counted.size {
    result.taxable[day] == any window in listed {
      makes_taxable(counted, window, @more_than, @reaches_back, day)
    }
  }

  // Nothing is taxed unless the report says that the threshold was crossed.
  claim if result.taxable.has(true) { result.finding.crossed_on is not none }

  tally = Tally.new(match @counts {
    :presence => diary.present_in(place)
    :workdays => diary.working_in(place)
  })

  windows = @window.spans(diary.covers, tax_year_starts)
  busiest = windows.max_by(window => (tally.count(window), -window.start))
    else panic("every day is in a window")

  crossed_on = windows.filter_map(window => tally.day_over(window, @more_than)).min()
  taxable = taxable_days(tally, windows, @more_than, @reaches_back)
  taxed_from = first_in_both(taxable, diary.working_in(place))
  finding = Finding {
    jurisdiction: diary.places[place],
    threshold: self,
    crossed_on: crossed_on.map(day => diary.covers.date_at(day)),
    taxed_from: taxed_from.map(day => diary.covers.date_at(day)),
    most_days: tally.count(busiest),
    busiest_window: diary.covers.dates_of(busiest),
  }

  prove windows.has(busiest) and is_busiest(busiest, tally.counted, windows)
  prove is_first_over(crossed_on, tally.counted, windows, @more_than)
  prove every exposure: Exposure {
    if exposure.is_laid_out(self, diary, place, tax_year_starts) {
      exposure.is_met_by(Outcome { finding, taxable }, diary, place)
    }
  } by {
    prove diary.follows_in(place, exposure.calendar)
    busiest_is_peak(exposure, tally.counted, windows, busiest, finding.busiest_window)
    first_over_is_crossing(exposure, tally.counted, windows, crossed_on, finding.crossed_on)
    prove every day, worked in diary.worked_in {
      (taxable[day] and worked == place) == exposure.taxes(day)
    } by {
      listed_windows_tax(exposure, tally.counted, windows, day)
    }

    prove exposure.is_taxed_from(finding.taxed_from)
    prove exposure.is_reported_by(finding)
  }

  Outcome { finding, taxable }
}

fn first_in_both(a: [Bool], b: [Bool]) -> Size? {
  claim if result is some(day) { a.get(day) == true and b.get(day) == true }
  claim every day in 0..(result else a.size) { not (a.get(day) == true and b.get(day) == true) }

  for day in 0..a.size {
    if a[day] and b[day] { return day }
  }

  none
}

spec fn days_counted(counted: [Bool], start: Int, end: Int) -> Int {
  range_list(start, end).count(day => counted.get(day) == true)
}

// A day is taxable if a window that holds it goes over the limit: by its end if the rule reaches
// back, and otherwise by that day.
spec fn makes_taxable(
  counted: [Bool],
  window: Span,
  limit: Int,
  reaches_back: Bool,
  day: Int,
) -> Bool {
  window.start <= day < window.end
    and days_counted(counted, window.start, if reaches_back { window.end } else { day + 1 }) > limit
}

// Says for each day whether any of the windows makes it taxable.
fn taxable_days(tally: Tally, windows: [Span], limit: Size, reaches_back: Bool) -> List<Bool> {
  require windows.all(window => window.end <= tally.size())

  claim result.size == tally.size()
  claim every day in 0..result.size {
    result[day] == any window in windows {
      makes_taxable(tally.counted, window, limit, reaches_back, day)
    }
  }

  // Rolling windows overlap, so marking the days of each would take quadratic time. This keeps the
  // furthest end of the taxable runs that start on each day, and then makes one pass.
  var ends = List.filled(tally.size(), 0)
  for at, window in windows {
    invariant every day in 0..ends.size {
      (any start in 0..=day { day < ends[start] }) == any done in windows[..at] {
        makes_taxable(tally.counted, done, limit, reaches_back, day)
      }
    }

    if tally.day_over(window, limit) is some(crossing) {
      start = if reaches_back { window.start } else { crossing }
      ends[start] = max(ends[start], window.end)
    }
  }

  var taxable = List<Bool>(), furthest = 0
  for day, end in ends {
    invariant every start in 0..day { ends[start] <= furthest }
    invariant furthest == 0 or any start in 0..day { ends[start] == furthest }

    furthest = max(furthest, end)
    taxable.push(day < furthest)
  }

  taxable
}

// Running totals of the counted days. `before[day]` is how many came before that day.
type Tally { counted: List<Bool>, before: List<Size> }
  claim @before.size == @counted.size + 1
  claim every day in 0..@before.size { @before[day] == days_counted(@counted, 0, day) }

fn Tally.new(take counted: List<Bool>) -> Tally {
  claim result.counted == old counted

  var before: List<Size> = [0]
  for day, counts in counted { before.push(before[day] + Int(counts)) }
  Tally { counted, before }
}

fn Tally.size(self) -> Size { @counted.size }

fn Tally.count(self, window: Span) -> Size {
  claim result == days_counted(@counted, window.start, window.end)

  @before[window.end] - @before[window.start]
}

// Returns the day on which the window's count goes over the limit, or none if it never does.
fn Tally.day_over(self, window: Span, limit: Size) -> Size? {
  claim (result is none) == (days_counted(@counted, window.start, window.end) <= limit)
  claim if result is some(crossing) { window.start <= crossing < window.end }
  claim every day in window.start..window.end {
    (days_counted(@counted, window.start, day + 1) > limit)
      == (result is some(crossing) and crossing <= day)
  }

  if @count(window) <= limit { return none }
  @before.partition_point(total => total - @before[window.start] <= limit) - 1
}
