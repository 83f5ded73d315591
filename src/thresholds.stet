// Finds whether a day threshold was crossed, and which days it lets its jurisdiction tax.
import json { Json }
import time { Date }
import ./calendar { Diary, Place }
import ./dates { Period, Span }
import ./windows { Window, YearStart }

pub type Counted = presence | workdays

// A threshold is crossed when one window holds more than `more_than` of the days that it counts.
// If it reaches back, that whole window is taxable. If not, the window is taxable from the day that
// went over.
pub data Threshold {
  name: Text,
  counts: Counted,
  more_than: Size,
  window: Window,
  reaches_back: Bool,
}

pub data Finding {
  jurisdiction: Text,
  threshold: Threshold,
  crossed_on: Date?,       // the first day that went over the limit
  taxed_from: Date?,       // the first workday there that it made taxable
  most_days: Size,         // the highest count in any window
  busiest_window: Period,  // the first window with that count, as far as the calendar covers it
}

pub Threshold is Json
pub Finding is Json

// `taxable` has an item for each day of the diary.
pub data Outcome { finding: Finding, taxable: List<Bool> }

pub fn Threshold.apply(self, diary: Diary, place: Place, tax_year: YearStart) -> Outcome {
  counted = match @counts {
    :presence => diary.present_in(place)
    :workdays => diary.working_in(place)
  }

  tally = Tally.new(counted)
  windows = @window.spans(diary.covers, tax_year)
  busiest = windows.max_by(window => (tally.count(window), -window.start))
    else panic("every day is in a window")

  crossed_on = windows.filter_map(window => tally.day_over(window, @more_than)).min()
  taxable = taxable_days(tally, windows, @more_than, @reaches_back)
  taxed_from = first_in_both(taxable, diary.working_in(place))
  finding = Finding {
    jurisdiction: diary.places[place],
    threshold: self,
    crossed_on: crossed_on.map(day => diary.covers.date_at(day)),
    taxed_from: taxed_from.map(day => diary.covers.date_at(day)),
    most_days: tally.count(busiest),
    busiest_window: diary.covers.dates_of(busiest),
  }

  Outcome { finding, taxable }
}

fn first_in_both(a: [Bool], b: [Bool]) -> Size? {
  for day in 0..a.size {
    if a[day] and b[day] { return day }
  }

  none
}

// Says for each day whether any of the windows makes it taxable.
fn taxable_days(tally: Tally, windows: [Span], limit: Size, reaches_back: Bool) -> List<Bool> {
  // Rolling windows overlap, so marking the days of each would take quadratic time. This keeps the
  // furthest end of the taxable runs that start on each day, and then makes one pass.
  var ends = List.filled(tally.size(), 0)
  for window in windows {
    if tally.day_over(window, limit) is some(crossing) {
      start = if reaches_back { window.start } else { crossing }
      ends[start] = max(ends[start], window.end)
    }
  }

  var taxable = List<Bool>(), furthest = 0
  for day, end in ends {
    furthest = max(furthest, end)
    taxable.push(day < furthest)
  }

  taxable
}

// Running totals of the counted days. `before[day]` is how many came before that day.
type Tally { before: List<Size> }

fn Tally.new(counted: [Bool]) -> Tally {
  var before: List<Size> = [0]
  for day, counts in counted { before.push(before[day] + Int(counts)) }
  Tally { before }
}

fn Tally.size(self) -> Size { @before.size - 1 }

fn Tally.count(self, window: Span) -> Size { @before[window.end] - @before[window.start] }

// Returns the day on which the window's count goes over the limit, or none if it never does.
fn Tally.day_over(self, window: Span, limit: Size) -> Size? {
  if @count(window) <= limit { return none }
  @before.partition_point(total => total - @before[window.start] <= limit) - 1
}
