import ./helpers { date, drawn, period, trip }

// Two weeks, from a Monday to a Sunday.
fn fortnight(take trips: List<Trip>) -> Calendar {
  Calendar { covers: period("2026-03-02", "2026-03-15"), trips }
}

test "a weekend abroad is presence but not work" {
  diary = Diary.new(fortnight([trip("PT", "2026-03-05", "2026-03-10")]), "NY")
  expect diary.places == ["NY", "PT"]
  expect drawn(diary.present_in(1)) == "...######....."
  expect drawn(diary.working_in(1)) == "...##..##....."
  expect drawn(diary.working_in(home)) == "###......###.."
}

test "a travel day is presence in both places, and work where she arrived" {
  trips = [trip("PT", "2026-03-02", "2026-03-04"), trip("ES", "2026-03-04", "2026-03-05")]
  diary = Diary.new(fortnight(each(copy trips[..], trips.reversed())), "NY")
  expect diary.places == ["NY", "ES", "PT"]
  expect drawn(diary.present_in(1)) == "..##.........."
  expect drawn(diary.present_in(2)) == "###..........."
  expect drawn(diary.working_in(1)) == "..##.........."
  expect drawn(diary.working_in(2)) == "##............"
}

test "days off and extra workdays override the workweek" {
  calendar = Calendar {
    ..fortnight([]),
    workweek: [:sun, :mon, :tue, :wed],
    days_off: [period("2026-03-08", "2026-03-11")],
    extra_workdays: [date("2026-03-10"), date("2026-03-14")],
  }

  expect drawn(Diary.new(calendar, "NY").working_in(home)) == "###.....#...##"
}

// The code, its claims and the plain version all go by the order of Weekday's cases.
test "each weekday's name means that day" {
  for day, weekday in [Weekday.mon, :tue, :wed, :thu, :fri, :sat, :sun] {
    diary = Diary.new(Calendar { ..fortnight([]), workweek: [weekday] }, "NY")
    expect diary.working_in(home).find(true) == day
  }
}

test "a trip to the home jurisdiction is time at home" {
  diary = Diary.new(fortnight([trip("NY", "2026-03-02", "2026-03-04")]), "NY")
  expect diary.places == ["NY"]
  expect drawn(diary.working_in(home)) == "#####..#####.."
}

test "trips that share more than a travel day are refused" {
  other = each(
    trip("ES", "2026-03-05", "2026-03-09"),
    trip("ES", "2026-03-04", "2026-03-04"),
    trip("PT", "2026-03-03", "2026-03-06"),
  )

  calendar = fortnight([trip("PT", "2026-03-03", "2026-03-06"), other])
  expect Diary.new(calendar, "NY") fails :overlapping_trips(_, _)
}

test "two day trips on one day are refused" {
  trips = [trip("PT", "2026-03-03", "2026-03-03"), trip("ES", "2026-03-03", "2026-03-03")]
  expect Diary.new(fortnight(trips), "NY") fails :overlapping_trips(_, _)
}

test "dates outside the calendar are refused" {
  calendar = each(
    fortnight([trip("PT", "2026-03-01", "2026-03-06")]),
    Calendar { ..fortnight([]), days_off: [period("2026-03-15", "2026-03-16")] },
    Calendar { ..fortnight([]), extra_workdays: [date("2025-03-07")] },
  )

  expect Diary.new(calendar, "NY") fails :outside_calendar(_)
}
