// Why a calendar that holds every window of its untaxed workdays is long enough.
part of warnings

// The calendar has every date that the threshold looks at for this day.
spec fn is_decided_inside(exposure: Exposure, day: Int) -> Bool {
  covers = exposure.calendar.covers
  every other: Date {
    if exposure.threshold.looks_at(other, covers.nth(day), exposure.tax_year_starts) {
      covers.has(other)
    }
  }
}

// Each day that she worked with the host is taxed already, or is decided inside the calendar.
spec fn is_host_decided(name: Str, tables: Tables, case: Case) -> Bool {
  opaque
  tables.jurisdictions.get(name) is some(host_table)
    and every day in 0..case.calendar.covers.size() {
      not case.calendar.is_working(name, case.calendar.covers.nth(day), case.home)
        or rules.host_taxes(name, day, tables, case)
        or every threshold in host_table.thresholds {
          is_decided_inside(rules.exposure(case, name, host_table, threshold), day)
        }
    }
}

spec fn is_extension(long: Exposure, short: Exposure, added: Int) -> Bool {
  long.threshold == short.threshold
    and long.home == short.home
    and long.host == short.host
    and long.tax_year_starts == short.tax_year_starts
    and long.calendar.extends(short.calendar, short.home)
    and added == long.calendar.covers.position(short.calendar.covers.first)
}

proof fn days_line_up(long: Exposure, short: Exposure, added: Int, day: Int) {
  require is_extension(long, short, added), 0 <= day < short.size()

  claim long.calendar.covers.nth(added + day) == short.calendar.covers.nth(day)
  claim long.counts(added + day) == short.counts(day)
}

// A longer calendar adds to a window's count, but only if the window has some of the added days.
proof fn counts_grow(long: Exposure, short: Exposure, added: Int, anchor: Date, end: Int) {
  spec short_count = short.count(anchor, max(0, min(end - added, short.size())))

  require is_extension(long, short, added), 0 <= end <= long.size()

  claim long.count(anchor, end) >= short_count
  claim long.count(anchor, end) == short_count or any day in 0..end {
    long.window_has(anchor, day) and not (added <= day < added + short.size())
  }

  if end > 0 { counts_grow(long, short, added, anchor, end - 1) }
  if added < end <= added + short.size() { days_line_up(long, short, added, end - 1 - added) }
}

proof fn threshold_taxes_same(long: Exposure, short: Exposure, added: Int, day: Int) {
  require is_extension(long, short, added), 0 <= day < short.size()

  claim if short.taxes(day) { long.taxes(added + day) }
  claim if long.taxes(added + day) {
    short.calendar.is_working(short.host, short.calendar.covers.nth(day), short.home)
      and (short.taxes(day) or not is_decided_inside(short, day))
  }

  days_line_up(long, short, added, day)
  long_end = if short.threshold.reaches_back { long.size() } else { added + day + 1 }
  short_end = if short.threshold.reaches_back { short.size() } else { day + 1 }
  prove every anchor: Date {
    long.count(anchor, long_end) >= short.count(anchor, short_end)
  } by {
    counts_grow(long, short, added, anchor, long_end)
  }

  prove every anchor: Date {
    if is_decided_inside(short, day) and short.window_has(anchor, day) {
      long.count(anchor, long_end) == short.count(anchor, short_end)
    }
  } by {
    counts_grow(long, short, added, anchor, long_end)
    prove every at in 0..long_end {
      if long.window_has(anchor, at) { added <= at < added + short.size() }
    } by {
      prove short.threshold.looks_at(
        long.calendar.covers.nth(at),
        short.calendar.covers.nth(day),
        short.tax_year_starts,
      )
    }
  }
}

proof fn host_taxes_same(name: Str, day: Int, tables: Tables, case: Case, longer: Case) {
  spec added = longer.calendar.covers.position(case.calendar.covers.first)

  require longer.home == case.home, longer.calendar.extends(case.calendar, case.home)
  require 0 <= day < case.calendar.covers.size()
  require is_host_decided(name, tables, case) or not case.calendar.visits(name)

  claim rules.host_taxes(name, added + day, tables, longer)
    == rules.host_taxes(name, day, tables, case)

  if tables.jurisdictions.get(name) is some(host_table) {
    prove every threshold in host_table.thresholds {
      long = rules.exposure(longer, name, host_table, threshold)
      short = rules.exposure(case, name, host_table, threshold)
      if long.taxes(added + day) {
        rules.host_taxes(name, day, tables, case)
      } else {
        not short.taxes(day)
      }
    } by {
      threshold_taxes_same(
        rules.exposure(longer, name, host_table, threshold),
        rules.exposure(case, name, host_table, threshold),
        added,
        day,
      )
    }
  }
}

proof fn decided_hosts_suffice(places: [Text], tables: Tables, case: Case) {
  require calendar.are_places(places, case.calendar, case.home)
  require every place in 1..places.size { is_host_decided(places[place], tables, case) }

  claim rules.is_long_enough(case, tables)

  prove every longer: Case {
    every name: Text {
      every day in 0..case.calendar.covers.size() {
        if longer.home == case.home
            and longer.calendar.extends(case.calendar, case.home)
            and name != case.home {
          added = longer.calendar.covers.position(case.calendar.covers.first)
          rules.host_taxes(name, added + day, tables, longer)
            == rules.host_taxes(name, day, tables, case)
        }
      }
    }
  } by {
    host_taxes_same(name, day, tables, case, longer)
  }
}
