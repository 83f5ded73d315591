// The corrected calendar, and what it says about each day: where she was, and where she worked.
import json { Json }
import time { Date }
import ./dates { Period, Span }

pub type Weekday = mon | tue | wed | thu | fri | sat | sun

// She was at home on each day of `covers` that's in no trip.
pub data Calendar {
  covers: Period,
  trips: List<Trip> = [],
  workweek: List<Weekday> = [:mon, :tue, :wed, :thu, :fri],
  days_off: List<Period> = [],
  extra_workdays: List<Date> = [],  // These are worked even on a weekend or during days off.
}

pub data Trip { jurisdiction: Text, dates: Period }

pub Calendar is Json

pub type CalendarProblem = outside_calendar(Period) | overlapping_trips(Period, Period)

pub CalendarProblem is Shown {
  fn text(self) -> Text {
    match self {
      :outside_calendar(period) => "the calendar doesn't cover {period}"
      :overlapping_trips(a, b) => "the trips of {a} and {b} overlap"
    }
  }
}

// A position in a Diary's `places`.
pub type Place = Size

pub const home: Place = 0

data Stay { place: Place, span: Span }

// A calendar that has been checked and laid out day by day.
pub type Diary {
  pub readonly covers: Period,
  // The home is first and the rest are sorted, so that the order of the trips changes nothing.
  pub readonly places: List<Text>,
  // One for each day, which is none if she didn't work.
  pub readonly worked_in: List<Place?>,
  stays: List<Stay>,
}
  claim @worked_in.size == @covers.last.day_number() - @covers.first.day_number() + 1

pub fn Diary.new(calendar: Calendar, home_name: Str) -> Diary {
  hosts = Set.of(calendar.trips.map(trip => trip.jurisdiction)).keys()
  var places: List<Text> = [home_name]
  places.append(hosts.filter(name => name != home_name).sorted())

  stays = trips_in_order(calendar.trips).map(trip => Stay {
    place: places.find(trip.jurisdiction) else panic("every trip's place was listed"),
    span: calendar.span_of(trip.dates),
  })

  // The stays are in order, so the work of a travel day goes to the place that she arrived in.
  var worked_in: List<Place?> = calendar.workdays().map(works => if works { home } else { none })
  for stay in stays {
    for day in stay.span.start..stay.span.end {
      if worked_in[day] is not none { worked_in[day] = stay.place }
    }
  }

  Diary { covers: calendar.covers, places, worked_in, stays }
}

// Says for each day whether she spent any part of it on a trip to the place.
pub fn Diary.present_in(self, place: Place) -> List<Bool> {
  claim result.size == @worked_in.size

  var present = List.filled(@worked_in.size, false)
  for stay in @stays {
    if stay.place == place { mark(edit present, stay.span, true) }
  }

  present
}

// Says for each day whether she worked in the place.
pub fn Diary.working_in(self, place: Place) -> List<Bool> { @worked_in.map(day => day == place) }

// One trip may begin on the day that another ends. Two with the same dates can't be put in order.
fn trips_in_order(trips: [Trip]) -> List<Trip> {
  sorted = trips.sorted_by(trip => (trip.dates.first, trip.dates.last))
  for at in 1..sorted.size {
    (earlier, later) = (sorted[at - 1].dates, sorted[at].dates)
    if later.first < earlier.last or later == earlier {
      fail CalendarProblem.overlapping_trips(earlier, later)
    }
  }

  sorted
}

fn Calendar.workdays(self) -> List<Bool> {
  var works = List.filled_by(@covers.size(), day => {
    @workweek.has(Weekday.all[@covers.date_at(day).weekday() - 1])
  })

  for period in @days_off { mark(edit works, @span_of(period), false) }
  for date in @extra_workdays {
    mark(edit works, @span_of(Period { first: date, last: date }), true)
  }

  works
}

fn Calendar.span_of(self, period: Period) -> Span {
  @covers.span_of(period) else fail CalendarProblem.outside_calendar(period)
}

fn mark(edit days: List<Bool>, span: Span, value: Bool) {
  for day in span.start..span.end { days[day] = value }
}
