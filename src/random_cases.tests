// Valid cases that are small enough for the plain version. Each begins near a New Year.
import random { Rng }
import time { Date }
import ./bands { Band, Bands }
import ./calendar { Calendar, Trip, Weekday }
import ./dates { Period }
import ./helpers { date }
import ./inputs { Case, Jurisdiction, OtherPay, Payment, Recorded, Tables }
import ./money { Amount, Money, Percent }
import ./policy { Policy }
import ./thresholds { Threshold }
import ./windows { Window, YearStart }
import ./withholding { Rate }

pub const names: List<Text> = ["ES", "NY", "PT"]

// A case of weeks is crowded with short trips and windows. One of years holds whole tax years.
pub table Scale | min_days: Int | max_days: Int | trip_days: Int | gap_days: Int {
  weeks         | 1             | 100           | 20             | 10
  years         | 732           | 1500          | 150            | 60
}

pub fn random_inputs(edit rng: Rng, scale: Scale) -> (Tables, Case) {
  (random_tables(edit rng, scale), random_case(edit rng, scale))
}

// The test that calls this runs once for each scale.
pub fn inputs_at_each_scale(seed: u32) -> (Tables, Case) {
  var rng = random.new(seed)
  random_inputs(edit rng, each(Scale.all))
}

// Few of those cases move any credit. In these the home pools, and each host taxes every day.
pub fn random_pooled(edit rng: Rng, scale: Scale) -> (Tables, Case) {
  var (tables, case) = random_inputs(edit rng, scale)
  tables.jurisdictions[case.home].pools_credits = true
  for host in names {
    tables.jurisdictions[host].thresholds[0].more_than = 0
    if flip(edit rng) { tables.jurisdictions[case.home].credits[host] = :credit(100) }
  }

  for at in case.payments.size..24 {
    case.payments.push(payment(edit rng, "{at}", case.calendar.covers, scale))
  }

  (tables, case)
}

fn random_tables(edit rng: Rng, scale: Scale) -> Tables {
  policy = Policy {
    employer_percent: percent(edit rng),
    deductible: amount(edit rng),
    employer_cap: if flip(edit rng) { amount(edit rng) } else { none },
    savings_go_to: if flip(edit rng) { :employee } else { :employer },
  }

  Tables { jurisdictions: Map.of(names, name => (name, jurisdiction(edit rng, scale))), policy }
}

fn random_case(edit rng: Rng, scale: Scale) -> Case {
  first = shifted(date(if flip(edit rng) { "2026-12-10" } else { "2027-12-10" }), rng.below(30))
  days = scale.min_days + rng.below(scale.max_days - scale.min_days + 1)
  covers = Period { first, last: shifted(first, days - 1) }
  calendar = Calendar {
    covers,
    trips: trips(edit rng, covers, scale),
    workweek: Weekday.all.filter(_ => rng.below(4) > 0),
    days_off: List.filled_by(rng.below(2), _ => period_in(edit rng, covers)),
    extra_workdays: List.filled_by(rng.below(3), _ => period_in(edit rng, covers).last),
  }

  Case {
    home: name(edit rng),
    calendar,
    payments: List.filled_by(1 + rng.below(6), at => payment(edit rng, "{at}", covers, scale)),
    employer_already_paid: if flip(edit rng) { amount(edit rng) - amount(edit rng) } else { none },
    other_pay: List.filled_by(rng.below(4), _ => OtherPay {
      jurisdiction: name(edit rng),
      paid_on: pay_date(edit rng, covers, scale),
      amount: amount(edit rng),
    }),
  }
}

fn jurisdiction(edit rng: Rng, scale: Scale) -> Jurisdiction {
  rates = [date("2027-02-01"), date("2020-01-01"), date("2028-01-15")].map(since => Rate {
    since,
    salary: percent(edit rng),
    bonus: if flip(edit rng) { percent(edit rng) } else { none },
    bands: if flip(edit rng) { random_bands(edit rng) } else { [] },
  })

  var made = Jurisdiction {
    rates,
    tax_year_starts: year_start(edit rng, scale),
    thresholds: List.filled_by(1 + rng.below(2), at => threshold(edit rng, "{at}", scale)),
    pools_credits: flip(edit rng),
  }

  for host in names.filter(_ => rng.below(4) > 0) {
    made.credits[host] = if flip(edit rng) { :credit(percent(edit rng)) } else { :exemption }
  }

  made
}

fn random_bands(edit rng: Rng) -> Bands {
  var made = List<Band>(), over: Money = 0
  for _ in 0..1 + rng.below(3) {
    over += amount(edit rng) + 0.01
    made.push(Band { over, percent: percent(edit rng) })
  }

  made
}

fn year_start(edit rng: Rng, scale: Scale) -> YearStart {
  start = shifted(date("2027-01-01"), rng.below(min(scale.max_days, 365)))
  YearStart { month: start.month, day: start.day }
}

fn threshold(edit rng: Rng, take name: Text, scale: Scale) -> Threshold {
  // Half of the long rules are the treaties' usual 183 days in a year.
  (more_than, days, months) = match scale {
    :weeks => (rng.below(16), 1 + rng.below(40), 1 + rng.below(2))
    :years => if flip(edit rng) {
      (183, 365, 12)
    } else {
      (rng.below(300), 1 + rng.below(1100), 1 + rng.below(36))
    }
  }

  window: Window = match rng.below(4) {
    0 => :calendar_year
    1 => :tax_year
    2 => :rolling_days(days)
    else => :rolling_months(months)
  }

  counts = if flip(edit rng) { thresholds.Counted.presence } else { :workdays }
  Threshold { name, counts, more_than, window, reaches_back: flip(edit rng) }
}

fn trips(edit rng: Rng, covers: Period, scale: Scale) -> List<Trip> {
  var made = List<Trip>(), first = covers.first
  loop {
    if flip(edit rng) { first = shifted(first, rng.below(scale.gap_days)) }
    last = min(shifted(first, rng.below(scale.trip_days)), max(first, covers.last))
    dates = Period { first, last }
    if first > covers.last or made.last()?.dates == dates { break }
    made.push(Trip { jurisdiction: name(edit rng), dates })
    first = dates.last
  }

  rng.shuffle(edit made)
  made
}

fn payment(edit rng: Rng, take id: Text, covers: Period, scale: Scale) -> Payment {
  shares = [amount(edit rng), amount(edit rng)]
  Payment {
    id,
    kind: if flip(edit rng) { :salary } else { :bonus },
    paid_on: pay_date(edit rng, covers, scale),
    earned: period_in(edit rng, covers),
    gross: shares[0] + shares[1],
    recorded: shares.map(share => {
      Recorded { jurisdiction: name(edit rng), share, withheld: amount(edit rng) }
    }),
  }
}

// A third fall on one day, where kinds and ids decide the order.
fn pay_date(edit rng: Rng, covers: Period, scale: Scale) -> Date {
  if rng.below(3) == 0 {
    covers.last
  } else {
    shifted(covers.first, rng.below(scale.max_days + 20))
  }
}

fn period_in(edit rng: Rng, covers: Period) -> Period {
  a = shifted(covers.first, rng.below(covers.size()))
  b = shifted(covers.first, rng.below(covers.size()))
  Period { first: min(a, b), last: max(a, b) }
}

// Half are a few cents, where rounding matters most.
fn amount(edit rng: Rng) -> Amount {
  Money.units(if flip(edit rng) { rng.below(5) } else { rng.below(1_000_000) })
}

fn percent(edit rng: Rng) -> Percent { Percent.units(rng.below(1_000_001)) }

fn name(edit rng: Rng) -> Text { names[rng.below(names.size)] }

fn flip(edit rng: Rng) -> Bool { rng.below(2) == 0 }

pub fn shifted(day: Date, days: Int) -> Date { Date.from_day_number(day.day_number() + days) }
