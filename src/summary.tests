import ./helpers { period, trip }
import ./inputs { Case, Tables }
import ./samples {
  banded_pt, banded_us, example_case, example_from_april, example_tables, sample_case,
  sample_tables, settled_example,
}
import ../work_location

test "a section with nothing in it says so" {
  var case = Case { ..sample_case(), payments: [] }
  case.calendar.trips = []
  expect text(work_location.correct(sample_tables(), case))
    .starts_with("Thresholds\n  none\n\nPayments\n  none\n\nCorrections\n  none\n\nSettlement\n")
}

test "a threshold that's crossed on a weekend visit taxes nothing" {
  var tables = sample_tables(), case = sample_case()
  edit threshold = tables.jurisdictions["PT"].thresholds[0]
  threshold.more_than = 1
  threshold.window = :rolling_days(7)
  case.calendar.trips = [trip("PT", "2026-03-07", "2026-03-08")]
  printed = text(work_location.correct(tables, case))
  expect printed.contains("more than 1 day present in any 7-day period")
  expect printed.contains("crossed on 2026-03-08, but no workday is taxed")
}

test "a calendar year isn't called a tax year" {
  var tables = sample_tables()
  tables.jurisdictions["PT"].thresholds[0].window = :calendar_year
  expect text(work_location.correct(tables, sample_case()))
    .contains("more than 20 days present in a calendar year")
}

// In a first correction of right payslips, such as the example, several of these amounts are equal.
test "each line of the settlement has its own amount" {
  var tables = sample_tables(), case = sample_case()
  tables.policy.deductible = 100.00
  case.payments[0].recorded[0].withheld -= 50.00
  case.employer_already_paid = 30.00
  expect text(work_location.correct(tables, case)).lines().last_items(9) == [
    "  withholding now due              1,560.00",
    "  had the employee stayed at home  1,240.00",
    "  extra cost                         320.00",
    "    borne by the employee            100.00",
    "    borne by the employer            220.00",
    "  already withheld                 1,190.00",
    "    paid by the employer              30.00",
    "  the employee owes                  180.00",
    "  the employer owes                  190.00",
  ]
}

test "a name can't forge a line or drive the terminal" {
  var tables = sample_tables(), case = sample_case()
  tables.jurisdictions["PT"].thresholds[0].name = "a\nforged\u{1b}"
  case.payments[0].id = "a\nforged\u{1b}"
  printed = text(work_location.correct(tables, case))
  expect not printed.contains("\u{1b}")
  expect not printed.lines().any(line => line.trim().starts_with("forged"))
}

// The lines of the report that come before its findings.
fn opening(case: Case) -> List<Text> {
  printed = text(work_location.correct(example_tables(), case))
  printed.cut_text("Thresholds\n").0.lines().map(line => "{line}")
}

test "a calendar that's too short is pointed out first" {
  expect opening(example_from_april()) == [
    "Warnings",
    "  Earlier travel could make 36 workdays in PT taxable.",
    "    Supply the calendar from 2025-04-02.",
    "  Later travel could make 36 workdays in PT taxable.",
    "    Supply the calendar through 2027-05-21, once that travel is known.",
    "",
  ]
}

test "a missing payslip is pointed out" {
  var case = example_case()
  case.payments.remove(1)
  expect opening(case) == [
    "Warnings",
    "  No salary covers 20 workdays in PT, from 2026-04-01 to 2026-04-30.",
    "    Supply the missing payslips, or check the earning periods.",
    "",
  ]
}

test "pay that stays at home for want of a workday is pointed out" {
  var case = example_case()
  case.calendar.days_off[1] = period("2026-04-01", "2026-04-30")
  expect opening(case) == [
    "Warnings",
    "  Payment April stays at home: the employee was abroad in its period, but had no workdays.",
    "    Check the workweek and the days off.",
    "",
  ]
}

test "withholding above the gross is pointed out" {
  var case = example_case()
  case.payments[0].recorded[0].withheld = 160_000.00
  expect opening(case) == [
    "Warnings",
    "  Payment March has 160,000.00 withheld on a gross of 8,000.00.",
    "    Check its recorded withholding against the payslip.",
    "",
  ]
}

test "a name in a warning can't forge a line or drive the terminal" {
  var case = example_case()
  case.payments[0].id = "a\nforged\u{1b}"
  case.payments[0].recorded[0].withheld = 9000.00
  case.calendar.workweek = []
  lines = opening(case)
  expect lines.count(line => line.contains("forged")) == 2
  expect not lines.any(line => line.contains("\u{1b}") or line.trim().starts_with("forged"))
}

// The lines between the payments and the corrections.
fn band_lines(tables: Tables, case: Case) -> List<Text> {
  sections = text(work_location.correct(tables, case)).split_text("\n\n").map(part => "{part}")
  at = sections.find_where(part => part.starts_with("Payments\n")) else panic("it's always there")
  sections[at + 1].lines().map(line => "{line}")
}

test "the working for bands follows the payments" {
  expect band_lines(banded_pt(), example_case()) == [
    "Bands",
    "  payment   place  tax year  total before       pay  taxed at",
    "  March     PT         2026          0.00  4,000.00        0%",
    "                                             363.64       25%",
    "  April     PT         2026      4,363.64  8,000.00       25%",
    "  May       PT         2026     12,363.64  2,636.36       25%",
    "                                           3,458.88       45%",
    "  H1 bonus  PT         2026     18,458.88  4,608.00       45%",
  ]
}

test "the home's working comes first, and a payment of nothing still has a line" {
  var tables = banded_pt(), case = example_case()
  tables.jurisdictions["US"] = banded_us().jurisdictions["US"]
  tables.jurisdictions["US"].rates[0].salary = 10.0625
  case.payments.truncate(2)
  case.payments[1].gross = 0
  case.payments[1].recorded = []
  expect band_lines(tables, case)[2..] == [
    "  March    US         2026          0.00  8,000.00  10.0625%",
    "  March    PT         2026          0.00  4,000.00        0%",
    "                                            363.64       25%",
    "  April    US         2026      8,000.00      0.00",
    "  April    PT         2026      4,363.64      0.00",
  ]
}

test "a name in the working can't forge a line or drive the terminal" {
  var case = example_case()
  case.payments[0].id = "a\nforged\u{1b}"
  lines = band_lines(banded_pt(), case)
  expect lines.count(line => line.contains("forged")) == 1
  expect not lines.any(line => line.contains("\u{1b}") or line.trim().starts_with("forged"))
}

test "pay that the home's bands may be missing is pointed out" {
  expect text(work_location.correct(banded_us(), example_case())).lines()[..4] == [
    "Warnings",
    "  The home's bands may be missing pay for tax year 2026: no salary covers 2026-01-01.",
    "    Supply the missing payslips, or the home's other pay for that year, even if it's 0.",
    "",
  ]
}

test "a settlement that may have been forgotten is pointed out" {
  expect opening(Case { ..settled_example(), employer_already_paid: none }) == [
    "Warnings",
    "  The payslips already record PT, so the employer may have paid under an earlier correction.",
    "    Supply what the employer has already borne as employer_already_paid, or 0 if nothing.",
    "",
  ]
}
