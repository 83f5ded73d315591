import ./helpers { date, period, trip }
import ./samples { sample_case, sample_tables }
import ./withholding { Charge }

fn shares_of(tables: Tables, case: Case) -> List<Text> {
  revise(tables, case).payments.map(payment => {
    payment.shares.map(share => "{share.jurisdiction} {share.amount}").join(", ")
  })
}

test "a crossed threshold moves the salary and the bonus that were earned abroad" {
  expect shares_of(sample_tables(), sample_case())
    == ["NY 1000.00", "NY 0.00, PT 1000.00", "NY 2000.00, PT 2200.00"]

  expect revise(sample_tables(), sample_case()).payments[2].shares.map(share => share.charge) == [
    Charge { home_tax: 400.00, host_tax: 0.00, credit: 0.00 },
    Charge { home_tax: 440.00, host_tax: 660.00, credit: 440.00 },
  ]
}

test "a bonus follows its earning period, whether it's paid before, during or after the trip" {
  var case = sample_case()
  case.payments[2].paid_on = date(each("2026-01-02", "2026-03-16", "2031-06-30"))
  expect shares_of(sample_tables(), case)[2] == "NY 2000.00, PT 2200.00"
}

test "a later trip can reach back to pay from an earlier one" {
  var case = sample_case()
  case.calendar.trips = [trip("PT", "2026-02-02", "2026-02-06")]
  expect shares_of(sample_tables(), case)[0] == "NY 1000.00"

  case.calendar.trips.push(trip("PT", "2026-11-01", "2026-11-16"))
  expect shares_of(sample_tables(), case)[0] == "NY 750.00, PT 250.00"
}

test "crossing any one of a host's thresholds is enough" {
  var tables = sample_tables()
  edit thresholds = tables.jurisdictions["PT"].thresholds
  thresholds.insert(each(0, 1), thresholds[0])
  thresholds[0].more_than = 183
  expect shares_of(tables, sample_case())[1] == "NY 0.00, PT 1000.00"
}

test "a gap in the tables is refused" {
  var tables = sample_tables()
  tables.jurisdictions["PT"].rates[0].since = date("2026-04-01")
  expect revise(tables, sample_case()) fails :no_rate("PT", _)

  tables.jurisdictions["PT"].thresholds = []
  expect revise(tables, sample_case()) fails :no_threshold("PT")

  _ = tables.jurisdictions.swap_remove("PT")
  expect revise(tables, sample_case()) fails :unknown_jurisdiction("PT")
}

test "an earning period that the calendar doesn't cover is refused" {
  var case = sample_case()
  case.payments[2].earned = period("2025-12-31", "2026-03-31")
  expect revise(sample_tables(), case) fails :earned_outside_calendar("bonus")
}
