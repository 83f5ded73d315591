// Valid cases that are small enough for the plain version, around a New Year and a February.
import random { Rng }
import time { Date }
import ./calendar { Calendar, Trip, Weekday }
import ./dates { Period }
import ./helpers { date }
import ./inputs { Case, Jurisdiction, Payment, Recorded, Tables }
import ./money { Amount, Money, Percent }
import ./policy { Policy }
import ./thresholds { Threshold }
import ./windows { Window, YearStart }
import ./withholding { Rate }

pub const names: List<Text> = ["ES", "NY", "PT"]

pub fn random_tables(edit rng: Rng) -> Tables {
  policy = Policy {
    employer_percent: percent(edit rng),
    deductible: amount(edit rng),
    employer_cap: if flip(edit rng) { amount(edit rng) } else { none },
    savings_go_to: if flip(edit rng) { :employee } else { :employer },
  }

  Tables { jurisdictions: Map.of(names, name => (name, jurisdiction(edit rng))), policy }
}

pub fn random_case(edit rng: Rng) -> Case {
  first = shifted(date(if flip(edit rng) { "2026-12-10" } else { "2027-12-10" }), rng.below(30))
  covers = Period { first, last: shifted(first, rng.below(100)) }
  calendar = Calendar {
    covers,
    trips: trips(edit rng, covers),
    workweek: Weekday.all.filter(_ => rng.below(4) > 0),
    days_off: List.filled_by(rng.below(2), _ => period_in(edit rng, covers)),
    extra_workdays: List.filled_by(rng.below(3), _ => period_in(edit rng, covers).last),
  }

  Case {
    home: name(edit rng),
    calendar,
    payments: List.filled_by(1 + rng.below(4), at => payment(edit rng, "{at}", covers)),
    employer_already_paid: amount(edit rng) - amount(edit rng),
  }
}

fn jurisdiction(edit rng: Rng) -> Jurisdiction {
  rates = [date("2027-02-01"), date("2020-01-01"), date("2028-01-15")].map(since => Rate {
    since,
    salary: percent(edit rng),
    bonus: if flip(edit rng) { percent(edit rng) } else { none },
  })

  var made = Jurisdiction {
    rates,
    tax_year_starts: YearStart { month: 1 + rng.below(3), day: 1 + rng.below(28) },
    thresholds: List.filled_by(1 + rng.below(2), at => threshold(edit rng, "{at}")),
  }

  for host in names.filter(_ => rng.below(4) > 0) {
    made.credits[host] = if flip(edit rng) { :credit(percent(edit rng)) } else { :exemption }
  }

  made
}

fn threshold(edit rng: Rng, take name: Text) -> Threshold {
  window: Window = match rng.below(4) {
    0 => :calendar_year
    1 => :tax_year
    2 => :rolling_days(1 + rng.below(40))
    else => :rolling_months(1 + rng.below(2))
  }

  counts = if flip(edit rng) { thresholds.Counted.presence } else { :workdays }
  Threshold { name, counts, more_than: rng.below(16), window, reaches_back: flip(edit rng) }
}

fn trips(edit rng: Rng, covers: Period) -> List<Trip> {
  var made = List<Trip>(), first = covers.first
  loop {
    if flip(edit rng) { first = shifted(first, rng.below(10)) }
    dates = Period { first, last: min(shifted(first, rng.below(20)), max(first, covers.last)) }
    if first > covers.last or made.last()?.dates == dates { break }
    made.push(Trip { jurisdiction: name(edit rng), dates })
    first = dates.last
  }

  rng.shuffle(edit made)
  made
}

fn payment(edit rng: Rng, take id: Text, covers: Period) -> Payment {
  shares = [amount(edit rng), amount(edit rng)]
  Payment {
    id,
    kind: if flip(edit rng) { :salary } else { :bonus },
    paid_on: shifted(covers.first, rng.below(120)),
    earned: period_in(edit rng, covers),
    gross: shares[0] + shares[1],
    recorded: shares.map(share => {
      Recorded { jurisdiction: name(edit rng), share, withheld: amount(edit rng) }
    }),
  }
}

fn period_in(edit rng: Rng, covers: Period) -> Period {
  a = shifted(covers.first, rng.below(covers.size()))
  b = shifted(covers.first, rng.below(covers.size()))
  Period { first: min(a, b), last: max(a, b) }
}

// Half are a few cents, where rounding matters most.
fn amount(edit rng: Rng) -> Amount {
  Money.units(if flip(edit rng) { rng.below(5) } else { rng.below(1_000_000) })
}

fn percent(edit rng: Rng) -> Percent { Percent.units(rng.below(1_000_001)) }

fn name(edit rng: Rng) -> Text { names[rng.below(names.size)] }

fn flip(edit rng: Rng) -> Bool { rng.below(2) == 0 }

fn shifted(day: Date, days: Int) -> Date { Date.from_day_number(day.day_number() + days) }
