// Why a diary says what its calendar does.
part of calendar

spec fn Stay.has(self, day: Int) -> Bool { @span.start <= day < @span.end }

// The position of the last stay that has the day, or -1 if none does.
spec fn last_stay(stays: [Stay], day: Int) -> Int {
  claim -1 <= result < stays.size
  claim if result >= 0 { stays[result].has(day) }
  claim every at in result + 1..stays.size { not stays[at].has(day) }

  last = stays.last() else return -1
  if last.has(day) { stays.size - 1 } else { last_stay(stays[..stays.size - 1], day) }
}

spec fn last_place(stays: [Stay], day: Int) -> Place {
  stays.get(last_stay(stays, day))?.place else home_place
}

spec fn are_in_order(trips: [Trip]) -> Bool {
  every later in 0..trips.size {
    every earlier in 0..later { comes_before(trips[earlier].dates, trips[later].dates) }
  }
}

spec fn are_trips_abroad(trips: [Trip], calendar: Calendar, home: Str) -> Bool {
  (every trip in trips { trip.jurisdiction != home and calendar.trips.has(trip) })
    and every trip in calendar.trips { trip.jurisdiction == home or trips.has(trip) }
}

spec fn are_stays(diary: Diary, trips: [Trip]) -> Bool {
  diary.stays.size == trips.size and every at, stay in diary.stays {
    stay.place < diary.places.size
      and diary.places[stay.place] == trips[at].jurisdiction
      and stay.span.start
        == time.epoch_day(trips[at].dates.first) - time.epoch_day(diary.covers.first)
      and stay.span.end
        == time.epoch_day(trips[at].dates.last) - time.epoch_day(diary.covers.first) + 1
  }
}

proof fn last_trip_works(
  calendar: Calendar,
  trips: [Trip],
  last: Int,
  host: Str,
  date: Date,
  home: Str,
) {
  require are_trips_abroad(trips, calendar, home), are_in_order(trips), -1 <= last < trips.size
  require host != home
  require if last >= 0 { trips[last].dates.has(date) }
  require every at in last + 1..trips.size { not trips[at].dates.has(date) }

  claim calendar.is_working(host, date, home)
    == (calendar.is_workday(date) and last >= 0 and trips[last].jurisdiction == host)
}

proof fn stays_follow_trips(diary: Diary, calendar: Calendar, home: Str, trips: [Trip]) {
  require diary.covers == calendar.covers, are_places(diary.places, calendar, home)
  require are_trips_abroad(trips, calendar, home), are_in_order(trips), are_stays(diary, trips)
  require every day, place in diary.worked_in {
    place
      == if calendar.is_workday(calendar.covers.nth(day)) {
        some(last_place(diary.stays, day))
      } else {
        none
      }
  }

  claim diary.follows(calendar)

  prove every place in 1..diary.places.size {
    every day, worked in diary.worked_in {
      diary.is_present(place, day)
          == calendar.is_present(diary.places[place], calendar.covers.nth(day))
        and (worked == place)
          == calendar.is_working(diary.places[place], calendar.covers.nth(day), home)
    }
  } by {
    date = calendar.covers.nth(day)
    prove every at, stay in diary.stays {
      (stay.span.start <= day < stay.span.end) == trips[at].dates.has(date)
    }

    last = last_stay(diary.stays, day)
    last_trip_works(calendar, trips, last, diary.places[place], date, home)
  }
}
