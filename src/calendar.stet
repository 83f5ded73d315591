// The corrected calendar, and what it says about each day: where she was, and where she worked.
import json { Json }
import time { Date }
import ./dates { Period, Span }

part proofs/calendar

pub type Weekday = mon | tue | wed | thu | fri | sat | sun

// She was at home on each day of `covers` that's in no trip.
pub data Calendar {
  covers: Period,
  trips: List<Trip> = [],
  workweek: List<Weekday> = [:mon, :tue, :wed, :thu, :fri],
  days_off: List<Period> = [],
  extra_workdays: List<Date> = [],  // These are worked even on a weekend or during days off.
}

pub data Trip { jurisdiction: Text, dates: Period }

pub Calendar is Json

internal spec fn Calendar.is_workday(self, date: Date) -> Bool {
  @extra_workdays.has(date)
    or @workweek.has(Weekday.all[date.weekday() - 1])
      and not any period in @days_off { period.has(date) }
}

internal spec fn Calendar.visits(self, name: Str) -> Bool {
  any trip in @trips { trip.jurisdiction == name }
}

internal spec fn Calendar.is_present(self, host: Str, date: Date) -> Bool {
  any trip in @trips { trip.jurisdiction == host and trip.dates.has(date) }
}

// Of the trips to hosts that share a workday, the last one gets its work.
internal spec fn Calendar.is_working(self, host: Str, date: Date, home: Str) -> Bool {
  @is_workday(date) and any trip in @trips {
    trip.jurisdiction == host and trip.dates.has(date) and not any other in @trips {
      other.jurisdiction != home and other.dates.has(date) and comes_before(trip.dates, other.dates)
    }
  }
}

// It covers all of `shorter`, and has her present and at work in the same places on those days.
internal spec fn Calendar.extends(self, shorter: Calendar, home: Str) -> Bool {
  @covers.contains(shorter.covers) and every host: Text {
    every day in 0..shorter.covers.size() {
      date = shorter.covers.nth(day)
      @is_present(host, date) == shorter.is_present(host, date)
        and @is_working(host, date, home) == shorter.is_working(host, date, home)
    }
  }
}

spec fn comes_before(a: Period, b: Period) -> Bool { (a.first, a.last) < (b.first, b.last) }

pub type CalendarProblem = outside_calendar(Period) | overlapping_trips(Period, Period)

pub CalendarProblem is Shown {
  fn text(self) -> Text {
    match self {
      :outside_calendar(period) => "the calendar doesn't cover {period}"
      :overlapping_trips(a, b) => "the trips of {a} and {b} overlap"
    }
  }
}

// A position in a Diary's `places`.
pub type Place = Size

pub const home_place: Place = 0

// A trip to a host. Time at home is never a stay, even if the calendar lists it as a trip.
data Stay { place: Place, span: Span }

// A calendar that has been checked and laid out day by day.
pub type Diary {
  pub readonly covers: Period,
  // The home is first and the rest are sorted, so that the order of the trips changes nothing.
  pub readonly places: List<Text>,
  // One for each day, which is none if she didn't work.
  pub readonly worked_in: List<Place?>,
  stays: List<Stay>,
}
  claim @worked_in.size == @covers.last.day_number() - @covers.first.day_number() + 1

pub spec fn Diary.is_present(self, place: Int, day: Int) -> Bool {
  any stay in @stays {
    stay.place == place and stay.span.start <= day < stay.span.end
  }
}

// The home is first, and each other place that she visited is there once.
pub spec fn are_places(places: [Text], calendar: Calendar, home: Str) -> Bool {
  places.size > 0
    and places[home_place] == home
    and (every trip in calendar.trips { places.has(trip.jurisdiction) })
    and (every place in 1..places.size { calendar.visits(places[place]) })
    and every place in 0..places.size {
      every earlier in 0..place { places[earlier] != places[place] }
    }
}

// The diary says of each day and each host just what the calendar does.
pub spec fn Diary.follows(self, calendar: Calendar) -> Bool {
  @covers == calendar.covers
    and (every day, worked in @worked_in {
      (worked is not none) == calendar.is_workday(@covers.nth(day))
    })
    and every place in 1..@places.size { @follows_in(place, calendar) }
}

pub spec fn Diary.follows_in(self, place: Int, calendar: Calendar) -> Bool {
  host = @places.get(place) else return false
  home = @places[home_place]
  every day, worked in @worked_in {
    @is_present(place, day) == calendar.is_present(host, calendar.covers.nth(day))
      and (worked == place) == calendar.is_working(host, calendar.covers.nth(day), home)
  }
}

pub fn Diary.new(calendar: Calendar, home: Str) -> Diary {
  claim if succeeds { are_places(result.places, calendar, home) }
  claim if succeeds { result.follows(calendar) }
  claim if succeeds {
    every trip in calendar.trips { calendar.covers.contains(trip.dates) }
  }

  // The home never gets the work of a day that she spent any part of with a host.
  claim if succeeds {
    every day, worked in result.worked_in {
      worked != home_place
        or every place in 1..result.places.size { not result.is_present(place, day) }
    }
  }

  places = calendar.places(home)
  trips = calendar.trips_abroad(home)
  stays = trips.map(trip => Stay {
    place: places.find(trip.jurisdiction) else panic("every trip's place was listed"),
    span: calendar.span_of(trip.dates),
  })

  diary = Diary {
    covers: calendar.covers,
    places,
    worked_in: work_places(calendar.workdays(), stays),
    stays,
  }

  proof stays_follow_trips(diary, calendar, home, trips)
  diary
}

fn Calendar.places(self, home: Str) -> List<Text> {
  claim are_places(result, self, home)

  visited = Set.of(@trips.map(trip => trip.jurisdiction)).keys()
  prove every name in visited { @visits(name) }
  prove every name: Text { visited.count_of(name) <= 1 }
  hosts = visited.filter(name => name != home).sorted()
  prove every name in hosts { visited.has(name) and name != home }
  prove every later in 0..hosts.size {
    every earlier in 0..later { hosts[earlier] != hosts[later] }
  }

  var places: List<Text> = [home]
  places.append(hosts)
  places
}

// The stays are in order, so the work of a travel day goes to the last host that she was with.
fn work_places(workdays: [Bool], stays: [Stay]) -> List<Place?> {
  claim result.size == workdays.size
  claim every day, place in result {
    place == if workdays[day] { some(last_place(stays, day)) } else { none }
  }

  var worked_in: List<Place?> = workdays.map(works => if works { home_place } else { none })
  for stay in stays {
    for day in stay.span.start..stay.span.end {
      if worked_in[day] is not none { worked_in[day] = stay.place }
    }
  }

  worked_in
}

// Says for each day whether she spent any part of it with this host.
pub fn Diary.present_in(self, place: Place) -> List<Bool> {
  claim result.size == @worked_in.size
  claim every day, is_there in result { is_there == @is_present(place, day) }

  var present = List.filled(@worked_in.size, false)
  for stay in @stays {
    if stay.place == place { mark(edit present, stay.span, true) }
  }

  present
}

// Says for each day whether she spent any part of it with a host.
pub fn Diary.abroad(self) -> List<Bool> {
  claim result.size == @worked_in.size
  claim every day, is_away in result {
    is_away or every place in 1..@places.size { not @is_present(place, day) }
  }

  var away = List.filled(@worked_in.size, false)
  for stay in @stays { mark(edit away, stay.span, true) }

  away
}

// Says for each day whether she worked in the place.
pub fn Diary.working_in(self, place: Place) -> List<Bool> {
  claim result.size == @worked_in.size
  claim every day, works in result { works == (@worked_in[day] == place) }

  @worked_in.map(day => day == place)
}

// Returns the trips to hosts, in order. A trip home is checked like any other, and then left out.
fn Calendar.trips_abroad(self, home: Str) -> List<Trip> {
  claim if succeeds {
    are_trips_abroad(result, self, home) and are_in_order(result)
  }

  claim if succeeds {
    every trip in @trips { @covers.contains(trip.dates) }
  }

  var trips = trips_in_order(@trips)
  for trip in trips { _ = @span_of(trip.dates) }
  trips.retain(trip => trip.jurisdiction != home)
  trips
}

// One trip may begin on the day that another ends. Two with the same dates can't be put in order.
fn trips_in_order(trips: [Trip]) -> List<Trip> {
  claim if succeeds { is_permutation(result, trips) }
  claim if succeeds { are_in_order(result) }

  sorted = trips.sorted_by(trip => (trip.dates.first, trip.dates.last))
  for at in 1..sorted.size {
    invariant every done in 1..min(at, sorted.size) {
      comes_before(sorted[done - 1].dates, sorted[done].dates)
    }

    (earlier, later) = (sorted[at - 1].dates, sorted[at].dates)
    if later.first < earlier.last or later == earlier {
      fail CalendarProblem.overlapping_trips(earlier, later)
    }
  }

  sorted
}

fn Calendar.workdays(self) -> List<Bool> {
  claim if succeeds {
    result.size == @covers.size()
      and every day in 0..result.size { result[day] == @is_workday(@covers.nth(day)) }
  }

  var works = List.filled_by(@covers.size(), day => {
    @workweek.has(Weekday.all[@covers.date_at(day).weekday() - 1])
  })

  spec usual = works
  for at, period in @days_off {
    invariant every day in 0..works.size {
      works[day] == (usual[day] and not any done in @days_off[..at] { done.has(@covers.nth(day)) })
    }

    mark(edit works, @span_of(period), false)
  }

  spec planned = works
  for at, date in @extra_workdays {
    invariant every day in 0..works.size {
      works[day] == (planned[day] or @extra_workdays[..at].has(@covers.nth(day)))
    }

    mark(edit works, @span_of(Period { first: date, last: date }), true)
  }

  works
}

fn Calendar.span_of(self, period: Period) -> Span {
  @covers.span_of(period) else fail CalendarProblem.outside_calendar(period)
}

pub fn mark(edit days: List<Bool>, span: Span, value: Bool) {
  claim days.size == old days.size
  claim every day in 0..days.size {
    days[day] == if span.start <= day < span.end { value } else { (old days)[day] }
  }

  for day in span.start..span.end { days[day] = value }
}
