import random
import ./src/helpers { date, period, trip }
import ./src/inputs { Recorded }
import ./src/money { Money }
import ./src/outcomes { owed }
import ./src/plain
import ./src/random_cases { Scale, inputs_at_each_scale, names, random_inputs, shifted }
import ./src/samples { example_case, example_tables, example_with_rate }
import ./src/samples { record_settlement, sample_case, sample_tables }
import ./src/windows { Window }

test "protection puts the extra cost on the employer" {
  expect correct(sample_tables(), sample_case()).settlement.totals
    == Totals { withheld: 1240.00, due: 1560.00, stay_at_home: 1240.00 }

  expect owed(correct(sample_tables(), sample_case())) == (0.00, 320.00)
}

test "protection doesn't cover home tax that a payslip missed" {
  var case = sample_case()
  case.payments[0].recorded[0].withheld -= 50.00
  expect owed(correct(sample_tables(), case)) == (50.00, 320.00)
}

test "a saving goes to whoever the policy names" {
  var tables = sample_tables()
  tables.jurisdictions["NY"].credits["PT"] = :exemption
  tables.jurisdictions["PT"].rates[0].salary = 10
  expect owed(correct(tables, sample_case())) == (-320.00, 0.00)

  tables.policy.savings_go_to = :employer
  expect owed(correct(tables, sample_case())) == (0.00, -320.00)
}

test "a settled case asks for nothing more, and withdrawing the trip undoes it" {
  var tables = sample_tables(), case = sample_case()
  tables.policy.deductible = 100.00
  expect owed(correct(tables, case)) == (100.00, 220.00)

  record_settlement(edit case, correct(tables, case))
  expect owed(correct(tables, case)) == (0.00, 0.00)
  expect correct(tables, case).corrections.all(row => row.change == 0)

  case.calendar.trips = []
  expect owed(correct(tables, case)) == (-100.00, -220.00)
}

test "the employee bears what's over the employer's cap" {
  var tables = example_tables()
  tables.policy.employer_cap = 500
  report = correct(tables, example_case())
  expect report.settlement.extra_cost == 1291.58 and owed(report) == (791.58, 500.00)
  expect report.warnings == []
}

test "an employer that has taken a saving doesn't get it again" {
  var tables = example_with_rate("PT", salary: 10, bonus: 10), case = example_case()
  tables.jurisdictions["US"].credits["PT"] = :exemption
  tables.policy.savings_go_to = :employer
  report = correct(tables, case)
  expect report.settlement.extra_cost == -2398.86 and owed(report) == (0, -2398.86)
  expect report.warnings == []

  record_settlement(edit case, report)
  expect case.employer_already_paid == -2398.86
  again = correct(tables, case)
  expect owed(again) == (0, 0) and again.warnings == []
}

test "a case with no payments still has findings" {
  report = correct(sample_tables(), Case { ..sample_case(), payments: [] })
  expect report.findings.size == 1 and report.corrections.is_empty()
}

test "the most money that's accepted doesn't overflow when it's taxed twice in full" {
  var tables = sample_tables(), case = sample_case()
  tables.jurisdictions["NY"].credits = Map()
  for _, edit jurisdiction in tables.jurisdictions { jurisdiction.rates[0].salary = 100 }

  most: Money = 10_000_000_000_000_000
  case.payments = [case.payments[1]]
  case.payments[0].gross = most
  case.payments[0].recorded = [Recorded { jurisdiction: "NY", share: most, withheld: 0 }]
  expect owed(correct(tables, case)) == (most, most)

  highest = Band { over: Money.units(Int.max_value()), percent: 0 }
  for _, edit jurisdiction in tables.jurisdictions {
    jurisdiction.rates[0].bands = [Band { over: 0.01, percent: 100 }, highest]
  }

  expect owed(correct(tables, case)) == (most, most)
}

fn refusal(tables: Tables, case: Case) -> Text? {
  _ = correct(tables, case) catch problem { return "{problem}" }
  none
}

// Each fault is added to those before it, and is the one that's then named.
test "of several faults, the one that the earliest stage finds is refused" {
  var tables = example_tables(), case = example_case()
  case.payments[3].earned = period("2026-01-01", "2027-06-30")
  expect correct(tables, case) fails :earned_outside_calendar("H1 bonus")

  case.payments[2].paid_on = date("2025-05-29")
  expect correct(tables, case) fails :no_rate("PT", _)

  tables.jurisdictions["GB"].thresholds = []
  expect correct(tables, case) fails :no_threshold("GB")

  case.calendar.days_off.push(period("2024-01-01", "2024-01-02"))
  expect refusal(tables, case) == "the calendar doesn't cover 2024-01-01 to 2024-01-02"

  case.calendar.trips.push(trip("US", "2027-02-01", "2027-02-02"))
  expect refusal(tables, case) == "the calendar doesn't cover 2027-02-01 to 2027-02-02"

  case.calendar.trips.push(trip("PT", "2027-01-01", "2027-01-02"))
  expect refusal(tables, case) == "the calendar doesn't cover 2027-01-01 to 2027-01-02"

  case.calendar.trips.push(trip("US", "2025-01-01", "2025-01-02"))
  expect refusal(tables, case) == "the calendar doesn't cover 2025-01-01 to 2025-01-02"

  case.calendar.trips.push(trip("US", "2027-02-01", "2027-02-03"))
  expect correct(tables, case) fails :bad_calendar(:overlapping_trips(_, _))

  case.payments[3].id = "May"
  expect correct(tables, case) fails :repeated_payment("May")
}

// The comparisons below would say little if long rules were always crossed, or never.
test "cases of years fall on both sides of 183 days, in each kind of window" {
  var rng = random.new(1), findings = List<Finding>()
  for _ in 0..100 {
    (tables, case) = random_inputs(edit rng, :years)
    findings.append(correct(tables, case).findings)
  }

  for window in [Window.calendar_year, :tax_year, :rolling_days(365), :rolling_months(12)] {
    usual = findings.filter(
      found => found.threshold.window == window and found.threshold.more_than == 183
    )
    expect 0 < usual.count(found => found.crossed_on is none) < usual.size
  }
}

test "random cases get each kind of warning, and go without each" {
  var rng = random.new(1)
  reports = List.filled_by(200, _ => {
    (tables, case) = random_inputs(edit rng, :weeks)
    json.encode(correct(tables, case).warnings)
  })

  kind = each(
    "earlier_history",
    "later_travel",
    "salary_missing",
    "no_workdays",
    "withheld_more",
    "year_pay",
    "employer_payment",
  )
  expect 0 < reports.count(warned => warned.contains(kind)) < reports.size
}

test "findings agree with the plain version" (seed: u32) {
  (tables, case) = inputs_at_each_scale(seed)
  var findings = correct(tables, case).findings.reversed()
  for host in names {
    if host == case.home or not case.calendar.trips.any(trip => trip.jurisdiction == host) {
      continue
    }

    for threshold in tables.jurisdictions[host].thresholds {
      expect findings.pop() == plain.test_threshold(tables, case, host, threshold).finding
    }
  }

  expect findings.is_empty()
}

test "warnings agree with the plain version" (seed: u32) {
  (tables, case) = inputs_at_each_scale(seed)
  expect correct(tables, case).warnings == plain.all_warnings(tables, case)
}

test "shares and their tax agree with the plain version" (seed: u32) {
  (tables, case) = inputs_at_each_scale(seed)
  taxed = plain.taxed_in(tables, case)
  payments = correct(tables, case).payments
  for at, revised in payments {
    payment = case.payments[at]
    gross = payment.gross.units
    workdays = names.sum(name => plain.workdays(taxed, payment, name))
    home_tax = plain.tax(tables, case, payments, at, case.home)
    expect revised.shares.sum(share => share.amount) == payment.gross
    expect revised.shares.sum(share => share.workdays) == workdays
    expect revised.shares.sum(share => share.charge.home_tax.units) == home_tax

    for share in revised.shares {
      (cents, charge) = (share.amount.units, share.charge)
      expect share.workdays == plain.workdays(taxed, payment, share.jurisdiction)
      expect (cents * workdays - gross * share.workdays).abs() < max(workdays, 1)
      expect (charge.home_tax.units * gross - home_tax * cents).abs() < max(gross, 1)
      if share.jurisdiction == case.home {
        expect charge.host_tax == 0 and charge.credit == 0
        continue
      }

      expect charge.host_tax.units == plain.tax(tables, case, payments, at, share.jurisdiction)
      expect charge.credit.units == plain.credits(tables, case, payments, share.jurisdiction)[at]
    }
  }
}

test "the working for bands agrees with the plain version" (seed: u32) {
  (tables, case) = inputs_at_each_scale(seed)
  report = correct(tables, case)
  expect report.bands == plain.workings(tables, case, report.payments)
}

fn untaxed_shares(report: Report) -> List<Text> {
  report.payments
    .flat_map(payment => payment.shares)
    .map(share => "{share.jurisdiction} {share.workdays} {share.amount}")
}

test "bands and other pay change no finding or share" (seed: u32) {
  var (tables, case) = inputs_at_each_scale(seed)
  banded = correct(tables, case)
  for _, edit jurisdiction in tables.jurisdictions {
    jurisdiction.rates = jurisdiction.rates.map(rate => Rate { ..rate, bands: [] })
  }

  flat = correct(tables, case)
  expect flat.findings == banded.findings and untaxed_shares(flat) == untaxed_shares(banded)

  case.other_pay = []
  expect correct(tables, case) == flat
}

test "the corrections account for all pay and tax, and the two parties fund them" (seed: u32) {
  (tables, case) = inputs_at_each_scale(seed)
  report = correct(tables, case)
  shares = report.payments.flat_map(payment => payment.shares)
  recorded = case.payments.flat_map(payment => payment.recorded)
  for name in names {
    rows = report.corrections.filter(row => row.jurisdiction == name)
    before = recorded.filter(entry => entry.jurisdiction == name)
    after = shares.filter(share => share.jurisdiction == name)
    due: Money = if name == case.home {
      shares.sum(share => share.charge.home_tax - share.charge.credit)
    } else {
      after.sum(share => share.charge.host_tax)
    }

    expect rows.sum(row => row.recorded_pay) == before.sum(entry => entry.share)
    expect rows.sum(row => row.corrected_pay) == after.sum(share => share.amount)
    expect rows.sum(row => row.change) == due - before.sum(entry => entry.withheld)
  }

  expect report.corrections.all(row => row.due >= 0)
  expect report.settlement.employee_owes + report.settlement.employer_owes
    == report.corrections.sum(row => row.change)
}

test "each correction has the pay and tax of its own tax year" (seed: u32) {
  (tables, case) = inputs_at_each_scale(seed)
  report = correct(tables, case)
  expect report.corrections == plain.correction_rows(tables, case, report.payments)
}

test "no settled case asks for anything more" (seed: u32) {
  var (tables, case) = inputs_at_each_scale(seed)
  record_settlement(edit case, correct(tables, case))
  expect owed(correct(tables, case)) == (0, 0)
  expect correct(tables, case).corrections
    .all(row => row.change == 0 and row.recorded_pay == row.corrected_pay)
}

test "nobody pays twice without a warning, even if the employer's payment is left out" (seed: u32) {
  var (tables, case) = inputs_at_each_scale(seed)
  record_settlement(edit case, correct(tables, case))
  case.employer_already_paid = none
  expect owed(correct(tables, case)) == (0, 0)
    or correct(tables, case).warnings.any(warning => warning is :employer_payment_unknown(_))
}

test "the stay-at-home tax is what's due with no trips" (seed: u32) {
  var (tables, case) = inputs_at_each_scale(seed)
  traveled = correct(tables, case).settlement
  case.calendar.trips = []
  stayed = correct(tables, case).settlement
  expect stayed.totals.due == traveled.totals.stay_at_home and stayed.extra_cost == 0
}

test "the order of trips, payments and other pay changes no amount" (seed: u32) {
  var rng = random.new(seed)
  var (tables, case) = random_inputs(edit rng, each(Scale.all))
  before = correct(tables, case)
  rng.shuffle(edit case.calendar.trips)
  rng.shuffle(edit case.payments)
  rng.shuffle(edit case.other_pay)
  after = correct(tables, case)
  expect after.payments.sorted_by(payment => payment.id[..]) == before.payments
  expect after.bands.sorted_by(working => working.id[..]) == before.bands
  expect after.corrections == before.corrections and after.settlement == before.settlement
}

// A third of a random case's trips are to her home, and half begin on the day that another ends.
test "trips home change nothing in a report" (seed: u32) {
  var (tables, case) = inputs_at_each_scale(seed)
  listed = correct(tables, case)
  case.calendar.trips.retain(trip => trip.jurisdiction != case.home)
  expect correct(tables, case) == listed
}

// More days abroad never untax a day, so a stay that's longer than any window is the worst case.
test "travel outside the calendar changes no share, unless a warning said so" (seed: u32) {
  (tables, case) = inputs_at_each_scale(seed)
  report = correct(tables, case)
  covers = case.calendar.covers
  for host in names {
    var longer = copy case
    edit calendar = longer.calendar
    calendar.covers = Period {
      first: shifted(covers.first, -1200),
      last: shifted(covers.last, 1200),
    }

    if not report.warnings.any(
      w => w is :earlier_history_needed(about) and about.jurisdiction == host
    ) {
      dates = Period { first: calendar.covers.first, last: shifted(covers.first, -1) }
      calendar.trips.push(Trip { jurisdiction: host, dates })
    }

    if not report.warnings.any(
      w => w is :later_travel_could_reach_back(about) and about.jurisdiction == host
    ) {
      dates = Period { first: shifted(covers.last, 1), last: calendar.covers.last }
      calendar.trips.push(Trip { jurisdiction: host, dates })
    }

    expect correct(tables, longer).payments == report.payments
  }
}

test "a report that was saved without a list of warnings can still be read" {
  report = correct(sample_tables(), sample_case())
  saved = json.encode(report).replace(`"warnings":[],`, "")
  expect not saved.contains("warnings") and json.decode_strict<Report>(saved) == report
}

test "a report that was saved without the working for bands can still be read" {
  report = correct(sample_tables(), sample_case())
  saved = json.encode(report).replace(`"bands":[],`, "")
  expect not saved.contains("bands") and json.decode_strict<Report>(saved) == report
}
