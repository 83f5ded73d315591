// Says where the input is too thin to trust the answer. The missing facts can't be known here, so
// nothing is refused, and no finding or amount changes.
import json { Json }
import time { Date }
import ./allocation { Assignment }
import ./calendar { Diary, Place, home }
import ./dates { Period }
import ./inputs { Jurisdiction, Problem, Tables }

pub type Warning =
  | earlier_history_needed(EarlierHistory)
  | later_travel_could_reach_back(LaterTravel)

// A host's untaxed workdays in windows that begin before the calendar, and the earliest first day.
pub data EarlierHistory { jurisdiction: Text, workdays: Size, windows_begin: Date }

// Its untaxed workdays in windows that reach back from after the calendar, and the latest last day.
pub data LaterTravel { jurisdiction: Text, workdays: Size, windows_end: Date }

pub Warning is Json { tag = :member("kind") }

// Lists the warnings by kind, and then by host name.
pub fn find(tables: Tables, diary: Diary, assignment: Assignment) -> List<Warning> fails Problem {
  var earlier = List<Warning>(), later = List<Warning>()
  for place, name in diary.places {
    if place == home { continue }

    host = tables.jurisdiction(name)
    needs = untaxed_workdays(place, diary, assignment).map(date => deciding_days(date, host))
    if earlier_history(name, needs, diary.covers) is some(facts) {
      earlier.push(:earlier_history_needed(facts))
    }

    if later_travel(name, needs, diary.covers) is some(facts) {
      later.push(:later_travel_could_reach_back(facts))
    }
  }

  earlier + later
}

fn untaxed_workdays(host: Place, diary: Diary, assignment: Assignment) -> List<Date> {
  var dates = List<Date>()
  for day, worked in diary.worked_in {
    if worked == host and assignment.taxed_in[day] != host { dates.push(diary.covers.date_at(day)) }
  }

  dates
}

// Returns the days that the host's thresholds would count in deciding whether to tax this one.
fn deciding_days(date: Date, host: Jurisdiction) -> Period {
  var first = date, last = date
  for threshold in host.thresholds {
    windows = threshold.window.around(date, host.tax_year_starts)
    first = min(first, windows.first)
    if threshold.reaches_back { last = max(last, windows.last) }
  }

  Period { first, last }
}

// `needs` has the deciding days of each of the host's untaxed workdays.
fn earlier_history(host: Str, needs: [Period], covers: Period) -> EarlierHistory? {
  firsts = needs.map(need => need.first).filter(first => first < covers.first)
  EarlierHistory { jurisdiction: host, workdays: firsts.size, windows_begin: try firsts.min() }
}

fn later_travel(host: Str, needs: [Period], covers: Period) -> LaterTravel? {
  lasts = needs.map(need => need.last).filter(last => last > covers.last)
  LaterTravel { jurisdiction: host, workdays: lasts.size, windows_end: try lasts.max() }
}
