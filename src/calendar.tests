import ./helpers { date, drawn, period, trip }
import ./outcomes { owed, total_in }
import ./samples { example_case, example_tables }
import ../work_location { correct }

// Two weeks, from a Monday to a Sunday.
fn fortnight(take trips: List<Trip>) -> Calendar {
  Calendar { covers: period("2026-03-02", "2026-03-15"), trips }
}

test "a weekend abroad is presence but not work" {
  diary = Diary.new(fortnight([trip("PT", "2026-03-05", "2026-03-10")]), "NY")
  expect diary.places == ["NY", "PT"]
  expect drawn(diary.present_in(1)) == "...######....."
  expect drawn(diary.working_in(1)) == "...##..##....."
  expect drawn(diary.working_in(home_place)) == "###......###.."
}

test "a travel day between two hosts is presence in both, and work in the later one" {
  trips = [trip("PT", "2026-03-02", "2026-03-04"), trip("ES", "2026-03-04", "2026-03-05")]
  diary = Diary.new(fortnight(each(copy trips[..], trips.reversed())), "NY")
  expect diary.places == ["NY", "ES", "PT"]
  expect drawn(diary.present_in(1)) == "..##.........."
  expect drawn(diary.present_in(2)) == "###..........."
  expect drawn(diary.working_in(1)) == "..##.........."
  expect drawn(diary.working_in(2)) == "##............"
}

test "days off and extra workdays override the workweek" {
  calendar = Calendar {
    ..fortnight([]),
    workweek: [:sun, :mon, :tue, :wed],
    days_off: [period("2026-03-08", "2026-03-11")],
    extra_workdays: [date("2026-03-10"), date("2026-03-14")],
  }

  expect drawn(Diary.new(calendar, "NY").working_in(home_place)) == "###.....#...##"
}

test "an extra workday abroad moves pay there, and counts once if it's listed twice" {
  var case = example_case()
  case.calendar.extra_workdays = List.filled(each(1, 2), date("2026-03-21"))
  report = correct(example_tables(), case)
  (march, bonus) = (report.payments[0].shares[1], report.payments[3].shares[1])
  expect march.jurisdiction == "PT" and march.workdays == 13 and march.amount == 4521.74
  expect bonus.jurisdiction == "PT" and bonus.workdays == 49 and bonus.amount == 4666.67
  expect total_in("PT", report).due == 6054.25 and report.findings[1].most_days == 70
  expect report.warnings == []
}

// The code, its claims and the plain version all go by the order of Weekday's cases.
test "each weekday's name means that day" {
  for day, weekday in [Weekday.mon, :tue, :wed, :thu, :fri, :sat, :sun] {
    diary = Diary.new(Calendar { ..fortnight([]), workweek: [weekday] }, "NY")
    expect diary.working_in(home_place).find(true) == day
  }
}

test "a trip to the home jurisdiction is time at home" {
  diary = Diary.new(fortnight([trip("NY", "2026-03-02", "2026-03-04")]), "NY")
  expect diary.places == ["NY"]
  expect drawn(diary.working_in(home_place)) == "#####..#####.."
}

test "trips that share more than a travel day are refused" {
  other = each(
    trip("ES", "2026-03-05", "2026-03-09"),
    trip("ES", "2026-03-04", "2026-03-04"),
    trip("PT", "2026-03-03", "2026-03-06"),
  )

  calendar = fortnight([trip("PT", "2026-03-03", "2026-03-06"), other])
  expect Diary.new(calendar, "NY") fails :overlapping_trips(_, _)
}

test "two day trips on one day are refused" {
  trips = [trip("PT", "2026-03-03", "2026-03-03"), trip("ES", "2026-03-03", "2026-03-03")]
  expect Diary.new(fortnight(trips), "NY") fails :overlapping_trips(_, _)
}

test "dates outside the calendar are refused" {
  calendar = each(
    fortnight([trip("PT", "2026-03-01", "2026-03-06")]),
    Calendar { ..fortnight([]), days_off: [period("2026-03-15", "2026-03-16")] },
    Calendar { ..fortnight([]), extra_workdays: [date("2025-03-07")] },
  )

  expect Diary.new(calendar, "NY") fails :outside_calendar(_)
}

test "a host keeps the work of the day that she flew home" {
  var tables = example_tables(), case = example_case()
  edit threshold = tables.jurisdictions["GB"].thresholds[0]
  threshold.more_than = 29
  threshold.reaches_back = true
  case.calendar.covers.last = date("2027-04-05")
  case.calendar.trips = [
    trip("GB", "2026-04-13", "2026-05-22"),
    trip("US", "2026-05-22", "2026-12-31"),
  ]

  report = correct(tables, case)
  expect report.findings[0].most_days == 30
  expect report.findings[0].crossed_on == date("2026-05-22")
  expect total_in("GB", report).due == 5830.10
  expect owed(report) == (771.49, 2085.96)

  case.calendar.trips[1].dates.first = date("2026-05-21")
  expect correct(tables, case) fails :bad_calendar(:overlapping_trips(_, _))

  case.calendar.trips[1] = trip("US", "2026-05-22", "2027-04-06")
  expect correct(tables, case) fails :bad_calendar(:outside_calendar(_))
}

test "listing the example's time at home leaves its report as it is" {
  var case = example_case()
  case.calendar.trips.push(trip("US", "2026-01-01", "2026-03-16"))
  case.calendar.trips.push(trip("US", "2026-05-27", "2026-12-31"))
  report = correct(example_tables(), case)
  expect report.findings[0].most_days == 3
  expect report == correct(example_tables(), example_case())
}

test "the later of two hosts gets the work of a day that ends at home" {
  var case = example_case()
  case.calendar.trips = [
    trip("PT", "2026-03-16", "2026-05-22"),
    trip("GB", "2026-05-22", "2026-05-22"),
    trip("US", "2026-05-22", "2026-05-31"),
  ]

  report = correct(example_tables(), case)
  expect report.findings[0].most_days == 1
  expect total_in("PT", report).due == 5873.08
}
