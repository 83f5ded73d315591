// Warns where travel before or after the calendar could make an untaxed workday taxable.
part of warnings

fn short_calendar(
  tables: Tables,
  case: Case,
  diary: Diary,
  assignment: Assignment,
) -> List<Warning> {
  proved require is_diary_of(diary, case), is_assignment(assignment, diary, tables, case)

  claim if succeeds and not rules.asks_for_more_calendar(result) {
    rules.is_long_enough(case, tables)
  }

  var earlier = List<Warning>(), later = List<Warning>()
  for place, name in diary.places {
    invariant rules.asks_for_more_calendar(earlier)
      or rules.asks_for_more_calendar(later)
      or every done in 1..place { is_host_decided(diary.places[done], tables, case) }

    if place == home_place { continue }

    host_table = tables.jurisdiction(name)
    untaxed = diary.covers.dates_where(
      day => diary.worked_in[day] == place and assignment.taxed_in[day] != place
    )
    needs = untaxed.map(date => deciding_days(date, host_table))

    // Each untaxed workday has its deciding days in `needs`, so none was overlooked.
    proof if every need in needs { diary.covers.contains(need) } {
      prove every day in 0..diary.covers.size() {
        if case.calendar.is_working(name, diary.covers.nth(day), case.home)
            and not rules.host_taxes(name, day, tables, case) {
          every threshold in host_table.thresholds {
            is_decided_inside(rules.exposure(case, name, host_table, threshold), day)
          }
        }
      } by {
        prove diary.worked_in[day] == place and assignment.taxed_in[day] != place
        prove untaxed.has(diary.covers.nth(day))
        if untaxed.find(diary.covers.nth(day)) is some(at) {
          prove diary.covers.contains(needs[at])
        }
      }
    }

    if earlier_history(name, needs, diary.covers) is some(facts) {
      earlier.push(:earlier_history_needed(facts))
    }

    if later_travel(name, needs, diary.covers) is some(facts) {
      later.push(:later_travel_could_reach_back(facts))
    }
  }

  proof if not rules.asks_for_more_calendar(earlier) and not rules.asks_for_more_calendar(later) {
    decided_hosts_suffice(diary.places, tables, case)
  }

  earlier + later
}

// Returns the days that the host's thresholds would count in deciding whether to tax this one.
fn deciding_days(date: Date, host_table: Jurisdiction) -> Period {
  claim every threshold in host_table.thresholds {
    every other: Date {
      if threshold.looks_at(other, date, host_table.tax_year_starts) { result.has(other) }
    }
  }

  var first = date, last = date
  for threshold in host_table.thresholds {
    invariant time.epoch_day(first) <= time.epoch_day(date) <= time.epoch_day(last)

    windows = threshold.window.around(date, host_table.tax_year_starts)
    first = min(first, windows.first)
    if threshold.reaches_back { last = max(last, windows.last) }
  }

  Period { first, last }
}

// `needs` has the deciding days of each of the host's untaxed workdays.
fn earlier_history(host: Str, needs: [Period], covers: Period) -> EarlierHistory? {
  claim (result is none) == every need in needs { covers.position(need.first) >= 0 }

  firsts = needs.map(need => need.first).filter(first => first < covers.first)
  EarlierHistory { jurisdiction: host, workdays: firsts.size, windows_begin: try firsts.min() }
}

fn later_travel(host: Str, needs: [Period], covers: Period) -> LaterTravel? {
  claim (result is none) == every need in needs { covers.position(need.last) < covers.size() }

  lasts = needs.map(need => need.last).filter(last => last > covers.last)
  LaterTravel { jurisdiction: host, workdays: lasts.size, windows_end: try lasts.max() }
}
