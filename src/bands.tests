import ./helpers { date, other_pay }
import ./inputs { Payment }
import ./outcomes { owed, total_in }
import ./samples { banded_pt, banded_us, example_case, example_tables }
import ./windows { YearStart }
import ./withholding { Rate }
import ../work_location { Report, correct }

const rising: Bands = [Band { over: 4000, percent: 25 }, Band { over: 15_000, percent: 45 }]

fn split(before: Amount, pay: Amount) -> List<(Amount, Percent)> {
  Schedule { base: 0, bands: rising }.parts(before, pay).map(part => (part.pay, part.percent))
}

test split {
  0, 4000       => [(4000, 0)]
  0, 4000.01    => [(4000, 0), (0.01, 25)]
  4000, 11_000  => [(11_000, 25)]
  3999.99, 0.02 => [(0.01, 0), (0.01, 25)]
  1000, 20_000  => [(3000, 0), (11_000, 25), (6000, 45)]
  15_000, 100   => [(100, 45)]
  5000, 0       => []
}

test "the parts' tax is rounded once" {
  cent = BandPart { pay: 0.01, percent: 25 }
  expect tax_on([]) == 0 and tax_on([cent]) == 0
  expect tax_on(List.filled(each(2..6), cent)) == 0.01
}

test "bands have to be above 0 and strictly rising" {
  overs: List<Money> = each([15_000, 4000], [4000, 4000], [0], [-1], [1, 3, 2])
  written = json.encode(overs.map(over => Band { over, percent: 25 }))
  expect json.try_decode<Bands>(written) is none
}

expect json.try_decode<Bands>(json.encode(rising)) == rising

// The example's payments are March, April, May and a bonus, and PT has the second share of each.
fn pt_taxes(report: Report) -> List<Amount> {
  report.payments.map(payment => payment.shares[1].charge.host_tax)
}

fn home_taxes(report: Report) -> List<Money> {
  report.payments.map(payment => payment.shares.sum(share => share.charge.home_tax))
}

test "a host's bands follow its corrected shares, through to the settlement" {
  report = correct(banded_pt(), example_case())
  expect pt_taxes(report) == [90.91, 2000.00, 2215.59, 2073.60]
  expect report.payments[0].shares[1].charge.credit == 90.91
  expect report.corrections.map(row => row.change) == [6380.10, -3923.72]
  expect report.settlement.extra_cost == 2456.38
  expect owed(report) == (691.28, 1765.10)
  expect report.warnings == []

  var case = example_case()
  case.payments.reverse()
  backward = correct(banded_pt(), case)
  expect backward.payments == report.payments.reversed()
  expect backward.bands == report.bands.reversed()
  expect backward.corrections == report.corrections and backward.settlement == report.settlement
}

test "a bonus with its own percentage stays flat, and adds to the total after that day's salary" {
  var tables = banded_pt(), case = example_case()
  tables.jurisdictions["PT"].rates[0].bonus = 30
  case.payments[3].paid_on = date("2026-04-30")
  report = correct(tables, case)
  expect pt_taxes(report) == [90.91, 2000.00, 2742.86, 1382.40] and report.warnings == []
  expect report.bands.map(working => "{working.id} {working.total_before}")
    == ["March 0.00", "April 4363.64", "May 16971.64"]
}

test "equal payslips both count, in the order of their ids' bytes" {
  var tables = example_tables(), case = example_case()
  tables.jurisdictions["PT"].rates[0].bands = [Band { over: 12_000, percent: 45 }]
  case.payments[1].id = "a"
  case.payments.push(Payment { ..case.payments[1], id: "Z" })
  report = correct(tables, case)
  expect pt_taxes(report)[4] == 2072.73 and pt_taxes(report)[1] == 3600.00
  expect total_in("PT", report).due == 10_888.90 and report.warnings == []
}

test "the total starts again with the jurisdiction's own tax year" {
  var tables = banded_pt()
  tables.jurisdictions["PT"].tax_year_starts = YearStart { month: 4, day: 6 }
  report = correct(tables, example_case())
  expect pt_taxes(report) == [90.91, 1000.00, 1523.81, 1892.65] and report.warnings == []
  expect report.bands.map(working => working.tax_year) == [2025, 2026, 2026, 2026]
  expect report.corrections[..2].map(row => "{row.jurisdiction} {row.tax_year} {row.due}")
    == ["PT 2025 90.91", "PT 2026 4416.46"]
}

test "the total carries on into a new rate, even from a flat one" {
  var tables = banded_pt()
  ceiling = Rate {
    since: date("2026-05-01"),
    salary: 10,
    bands: [Band { over: 20_000, percent: 0 }],
  }

  tables.jurisdictions["PT"].rates.push(ceiling)
  report = correct(tables, example_case())
  expect pt_taxes(report) == [90.91, 2000.00, 609.52, 154.11] and report.warnings == []

  tables.jurisdictions["PT"].rates[0].bands = []
  expect pt_taxes(correct(tables, example_case())) == [0.00, 0.00, 609.52, 154.11]
}

test "the home's bands count each whole gross" {
  report = correct(banded_us(), example_case())
  expect home_taxes(report) == [800.00, 800.00, 1600.00, 2400.00]
  expect report.settlement.totals.stay_at_home == 5600.00
}

test "bands that all have the flat rate's percentage change no amount" {
  var tables = example_tables()
  flat = correct(tables, example_case())
  tables.jurisdictions["PT"].rates[0].bands = [
    Band { over: 0.02, percent: 25 },
    Band { over: 0.04, percent: 25 },
  ]
  report = correct(tables, example_case())
  expect pt_taxes(report)[0] == 1090.91
  expect Report { ..report, bands: [] } == flat
}

test "other pay counts in its own year, before that day's payments, and has no correction" {
  var case = example_case()
  case.other_pay = [
    other_pay("PT", "2026-03-31", 4000),
    other_pay("PT", "2025-12-31", 50_000),
    other_pay("PT", "2026-09-16", 50_000),
  ]

  report = correct(banded_pt(), case)
  expect pt_taxes(report) == [1090.91, 2272.73, 2742.86, 2073.60] and report.warnings == []

  in_pt = report.corrections.filter(row => row.jurisdiction == "PT")
  expect in_pt.map(row => "{row.tax_year} {row.corrected_pay} {row.change}")
    == ["2026 23066.88 8180.10"]
}

test "other pay at home raises the cost of staying there, and the limit on a credit" {
  var case = example_case()
  case.other_pay = [other_pay("US", "2026-02-27", 16_000), other_pay("US", "2026-08-31", 24_000)]
  report = correct(banded_us(), case)
  expect home_taxes(report) == [1600.00, 1600.00, 1600.00, 3000.00] and report.warnings == []
  expect report.settlement.totals.stay_at_home == 7800.00
  expect report.payments[3].shares[1].charge.credit == 1152.00
  expect owed(report) == (790.67, 722.67)
}

test "other pay adds to no other jurisdiction's total" {
  (tables, elsewhere) = each((banded_pt(), "US"), (banded_pt(), "GB"), (banded_us(), "PT"))
  var case = example_case()
  case.other_pay = [other_pay(elsewhere, "2026-04-10", 50_000)]
  expect correct(tables, case) == correct(tables, example_case())
}
