// Cases that tests can vary. In the sample she lives in NY, and spends March 2026 in PT.
import json
import ./bands { Band, Bands }
import ./calendar { Calendar }
import ./helpers { date, paid_at, period, trip }
import ./inputs { Case, Jurisdiction, Recorded, Tables }
import ./money { Percent }
import ./policy { Policy }
import ./thresholds { Threshold }
import ./withholding { Rate }
import ../work_location { Report, correct }

// NY takes 20% and credits PT's tax. PT takes 30%, from the first day, after 20 days in 12 months.
pub fn sample_tables() -> Tables {
  since = date("2026-01-01")
  threshold = Threshold {
    name: "20 days",
    counts: :presence,
    more_than: 20,
    window: :rolling_months(12),
    reaches_back: true,
  }

  jurisdictions = Map.of_pairs<Text, Jurisdiction>([
    (
      "NY",
      Jurisdiction {
        rates: [Rate { since, salary: 20 }],
        credits: Map.of_pairs([("PT", :credit(100))]),
      },
    ),
    ("PT", Jurisdiction { rates: [Rate { since, salary: 30 }], thresholds: [threshold] }),
  ])

  Tables { jurisdictions, policy: Policy { employer_percent: 100 } }
}

// February has 20 workdays and March has 22.
pub fn sample_case() -> Case {
  both_months = period("2026-02-01", "2026-03-31")
  Case {
    home: "NY",
    calendar: Calendar {
      covers: period("2026-01-01", "2026-12-31"),
      trips: [trip("PT", "2026-03-01", "2026-03-31")],
    },
    payments: [
      paid_at("NY", "feb", period("2026-02-01", "2026-02-28"), date("2026-02-27"), 1000, 200),
      paid_at("NY", "mar", period("2026-03-01", "2026-03-31"), date("2026-03-31"), 1000, 200),
      paid_at("NY", "bonus", both_months, date("2027-01-15"), 4200, 840, :bonus),
    ],
  }
}

const tables_json: Str = embed "../example/tables.json"
const case_json: Str = embed "../example/case.json"

pub fn example_tables() -> Tables { json.decode_strict<Tables>(tables_json) }

pub fn example_case() -> Case { json.decode_strict<Case>(case_json) }

// Updates a case as payroll would after acting on its report.
pub fn record_settlement(edit case: Case, report: Report) {
  case.employer_already_paid = (case.employer_already_paid else 0) + report.settlement.employer_owes
  for at, payment in report.payments {
    var recorded = payment.shares.map(share => Recorded {
      jurisdiction: share.jurisdiction,
      share: share.amount,
      withheld: share.charge.host_tax,
    })

    recorded[0].withheld = payment.shares.sum(share => share.charge.home_tax - share.charge.credit)
    case.payments[at].recorded = recorded
  }
}

pub fn settled_example() -> Case {
  var case = example_case()
  record_settlement(edit case, correct(example_tables(), case))
  case
}

// The example without anything that came before April.
pub fn example_from_april() -> Case {
  var case = example_case()
  case.calendar.covers.first = date("2026-04-01")
  case.calendar.trips[0].dates.first = date("2026-04-01")
  case.calendar.days_off.remove(0)
  case.payments.retain(payment => payment.id == "April" or payment.id == "May")
  case
}

// The example's tables, with this as one jurisdiction's only rate.
pub fn example_with_rate(
  jurisdiction: Str,
  salary: Percent,
  bonus: Percent? = none,
  take bands: Bands = [],
  since: Text = "2026-01-01",
) -> Tables {
  var tables = example_tables()
  tables.jurisdictions[jurisdiction].rates = [Rate { since: date(since), salary, bonus, bands }]
  tables
}

// Has the example's home pool its credits.
pub fn pooled(take tables: Tables) -> Tables {
  tables.jurisdictions["US"].pools_credits = true
  tables
}

pub fn banded_pt() -> Tables {
  bands: Bands = [Band { over: 4000, percent: 25 }, Band { over: 15_000, percent: 45 }]
  example_with_rate("PT", salary: 0, bands: bands)
}

pub fn banded_us() -> Tables {
  bands: Bands = [Band { over: 16_000, percent: 20 }, Band { over: 70_000, percent: 30 }]
  example_with_rate("US", salary: 10, bands: bands)
}

pub fn pooled_allowance() -> Tables {
  pooled(example_with_rate("PT", salary: 0, bands: [Band { over: 4000, percent: 24 }]))
}
