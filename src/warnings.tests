import ./bands { Band }
import ./calendar { Calendar }
import ./helpers { date, other_pay, paid_at, period, trip }
import ./inputs { Case, Recorded, Tables }
import ./money { Money }
import ./outcomes { owed, total_in }
import ./random_cases { shifted }
import ./samples {
  banded_us, example_case, example_from_april, example_tables, example_with_rate, settled_example,
}
import ./windows { YearStart }
import ../work_location { correct }

fn warned(case: Case) -> List<Warning> { correct(example_tables(), case).warnings }

fn earlier(jurisdiction: Text, workdays: Size, first: Text) -> Warning {
  :earlier_history_needed(EarlierHistory { jurisdiction, workdays, windows_begin: date(first) })
}

fn later(jurisdiction: Text, workdays: Size, last: Text) -> Warning {
  :later_travel_could_reach_back(LaterTravel { jurisdiction, workdays, windows_end: date(last) })
}

expect warned(example_case()) == []

// GB's tax year begins inside the calendar, and its threshold doesn't reach back.
test "a short calendar gets warnings, and is still taken at its word" {
  report = correct(example_tables(), example_from_april())
  expect report.warnings == [earlier("PT", 36, "2025-04-02"), later("PT", 36, "2027-05-21")]
  expect report.findings.all(finding => finding.crossed_on is none)
  expect owed(report) == (0, 0)
}

test "the dates that the warnings ask for are enough, and a day less isn't" {
  var case = example_from_april()
  case.calendar.covers = period("2025-04-02", "2027-05-21")
  expect warned(case) == []

  case.calendar.covers = period("2025-04-03", "2027-05-20")
  expect warned(case) == [earlier("PT", 1, "2025-04-02"), later("PT", 1, "2027-05-21")]
}

test "only the workdays of a tax year that began before the calendar need history" {
  var case = example_case()
  case.calendar.trips = [trip("GB", "2026-04-01", "2026-04-10")]
  expect warned(case) == [earlier("GB", 2, "2025-04-06")]
}

test "no warning asks for a date that the program wouldn't accept" {
  var tables = example_tables(), case = example_from_april()
  tables.jurisdictions["PT"].thresholds[0].window = :rolling_days(Int.max_value())
  expect correct(tables, case).warnings
    == [earlier("PT", 36, "0000-01-01"), later("PT", 36, "9999-12-31")]

  case.payments = []
  case.calendar = Calendar {
    covers: period("0000-01-01", "0000-01-31"),
    trips: [trip("PT", "0000-01-03", "0000-01-03")],
  }

  expect correct(tables, case).warnings == [later("PT", 1, "9999-12-31")]

  case.calendar = Calendar {
    covers: period("9999-12-01", "9999-12-31"),
    trips: [trip("PT", "9999-12-31", "9999-12-31")],
  }

  expect correct(tables, case).warnings == [earlier("PT", 1, "0000-01-01")]
}

fn unpaid(workdays: Size, first: Text, last: Text) -> Warning {
  :salary_missing(MissingSalary {
    jurisdiction: "PT",
    workdays,
    first: date(first),
    last: date(last),
  })
}

test "a bonus doesn't stand in for a missing salary" {
  var case = example_case()
  case.payments.remove(1)
  expect warned(case) == [unpaid(20, "2026-04-01", "2026-04-30")]
  expect total_in("PT", correct(example_tables(), case)).change == 3997.12
}

// GB gets none, since it taxes no workday and isn't on the payslips.
test "a host's gaps in salary make one warning" {
  var case = example_case()
  case.payments = [case.payments[1]]
  expect warned(case) == [unpaid(28, "2026-03-16", "2026-05-22")]
}

test "a host that has to give tax back needs the salary for each day that she worked there" {
  var case = settled_example()
  case.calendar.covers = period("2025-01-01", "2027-12-31")
  case.calendar.trips = [trip("PT", "2026-03-16", "2026-04-24")]
  expect total_in("PT", correct(example_tables(), case)).change == -5997.12
  expect warned(case) == []

  case.payments.remove(1)
  expect total_in("PT", correct(example_tables(), case)).change == -3997.12
  expect warned(case) == [unpaid(16, "2026-04-01", "2026-04-24")]

  var unsettled = Case { ..example_case(), calendar: case.calendar }
  unsettled.payments.remove(1)
  expect warned(unsettled) == []
}

fn idle(id: Text) -> Warning { :no_workdays(IdlePayment { id }) }

test "a month of leave abroad gets a warning, and its pay still stays at home" {
  var case = example_case()
  case.calendar.days_off[1] = period("2026-04-01", "2026-04-30")
  expect warned(case) == [idle("April")]
  expect total_in("PT", correct(example_tables(), case)).change == 3574.72
}

test "an empty workweek gets a warning for each payment, in their order" {
  var case = example_case()
  case.calendar.workweek = []
  expect warned(case) == [idle("March"), idle("April"), idle("May"), idle("H1 bonus")]
}

test "one day with a host is enough for a warning, and a trip home isn't" {
  var case = example_case()
  case.calendar.workweek = []
  case.calendar.trips = [
    trip("GB", "2026-03-31", "2026-03-31"),
    trip("US", "2026-04-10", "2026-04-20"),
  ]
  expect warned(case) == [idle("March"), idle("H1 bonus")]

  case.calendar.trips[0] = trip("GB", "2026-05-01", "2026-05-01")
  expect warned(case) == [idle("May"), idle("H1 bonus")]
}

test "a payment's whole gross may be withheld, in one place or several, but not a cent more" {
  var case = Case { ..example_case(), employer_already_paid: 0 }
  abroad: Amount = each(0.00, 3000.00)
  case.payments[0].recorded[0].withheld = 8000.00 - abroad
  if abroad > 0 {
    case.payments[0].recorded.push(Recorded { jurisdiction: "PT", share: 0, withheld: abroad })
  }

  expect warned(case) == []

  case.payments[0].recorded[0].withheld += 0.01
  expect warned(case)
    == [:withheld_more_than_gross(Overwithheld { id: "March", withheld: 8000.01, gross: 8000.00 })]
}

test "withholding that would overflow is still refused" {
  var case = example_case()
  entry = Recorded { jurisdiction: "US", share: 4000.00, withheld: Money.units(Int.max_value()) }
  case.payments[0].recorded = [entry, entry]
  expect warned(case) fails :too_much_money
}

fn year_gap(tax_year: Int, first: Text) -> Warning {
  :year_pay_missing(MissingYearPay { tax_year, first: date(first) })
}

test "the home's bands need the year's earlier pay, and an entry of 0 says that there was none" {
  var case = example_case()
  report = correct(banded_us(), case)
  expect report.warnings == [year_gap(2026, "2026-01-01")]

  case.other_pay = [other_pay("US", each("2026-01-01", "2026-12-31"), 0)]
  expect correct(banded_us(), case) == work_location.Report { ..report, warnings: [] }
}

test "other pay in another place or year doesn't answer for the home's year" {
  var case = example_case()
  case.other_pay = [other_pay("PT", "2026-01-01", 1), other_pay("US", "2025-12-31", 1)]
  expect correct(banded_us(), case).warnings == [year_gap(2026, "2026-01-01")]
}

test "other pay doesn't stand in for a missing salary" {
  var case = example_case()
  case.payments.remove(1)
  case.other_pay = [other_pay(each("PT", "US"), "2026-04-30", 8000)]
  expect warned(case) == [unpaid(20, "2026-04-01", "2026-04-30")]
}

// Salary covers January to May. The bonus's earning period covers June too, but isn't salary.
test "a gap counts only if it's before the pay date of something that goes through the bands" {
  var tables = banded_us(), case = example_case()
  case.payments[0].earned.first = date("2026-01-01")
  case.payments[3].paid_on = date("2026-06-01")
  expect correct(tables, case).warnings == []

  case.payments[3].paid_on = date("2026-06-02")
  expect correct(tables, case).warnings == [year_gap(2026, "2026-06-01")]

  tables.jurisdictions["US"].rates[0].bonus = 22
  expect correct(tables, case).warnings == []
}

test "each of the home's tax years gets one warning, in order, even outside the calendar" {
  var tables = banded_us(), case = example_case()
  tables.jurisdictions["US"].tax_year_starts = YearStart { month: 4, day: 6 }
  for _, edit jurisdiction in tables.jurisdictions {
    jurisdiction.rates[0].since = date("0000-01-01")
  }

  case.payments[0].paid_on = date("9999-12-31")
  case.payments[1].paid_on = date("2026-07-01")
  case.payments[2].paid_on = date("0000-01-02")
  expect correct(tables, case).warnings
    == [year_gap(-1, "0000-01-01"), year_gap(2026, "2026-06-01"), year_gap(9999, "9999-04-06")]
}

fn home_allowance() -> Tables {
  example_with_rate("US", salary: 0, bands: [Band { over: 8000, percent: 20 }], since: "2025-01-01")
}

// She stays at home, and December to February are each paid on the 5th of the next month.
fn paid_in_arrears() -> Case {
  Case {
    home: "US",
    calendar: Calendar { covers: period("2025-12-01", "2026-12-31") },
    payments: [
      paid_at("US", "dec", period("2025-12-01", "2025-12-31"), date("2026-01-05"), 8000),
      paid_at("US", "jan", period("2026-01-01", "2026-01-31"), date("2026-02-05"), 8000, 1600),
      paid_at("US", "feb", period("2026-02-01", "2026-02-28"), date("2026-03-05"), 8000, 1600),
    ],
  }
}

test "pay in arrears needs no payslip that isn't paid yet" {
  expect owed(correct(home_allowance(), paid_in_arrears())) == (0, 0)
  expect correct(home_allowance(), paid_in_arrears()).warnings == []
}

test "pay in arrears needs last year's payslip that was paid in this one, or its other pay" {
  var case = paid_in_arrears()
  case.payments.remove(0)
  expect owed(correct(home_allowance(), case)) == (-1600.00, 0)
  expect correct(home_allowance(), case).warnings == [year_gap(2026, "2025-12-27")]

  case.other_pay = [other_pay("US", "2026-01-05", 8000)]
  expect owed(correct(home_allowance(), case)) == (0, 0)
  expect correct(home_allowance(), case).warnings == []
}

test "the delay is the shortest of any salary's, from 0 to 31 days" {
  var case = paid_in_arrears()
  back_pay = paid_at("US", "back", period("2026-01-01", "2026-01-31"), date("2026-06-30"), 300, 60)
  case.payments.push(back_pay)
  expect correct(home_allowance(), case).warnings == [year_gap(2026, "2026-03-01")]

  case.payments = [back_pay]
  expect correct(home_allowance(), case).warnings == [year_gap(2026, "2025-12-01")]

  case.payments = [paid_at("US", "jan", back_pay.earned, date("2026-01-30"), 8000)]
  expect correct(home_allowance(), case).warnings == []
}

test "a bonus has no part in the delay, which is 0 with no salary" {
  var case = paid_in_arrears()
  case.payments[0].kind = :bonus
  case.payments[0].paid_on = date("2026-01-02")
  expect correct(home_allowance(), case).warnings == [year_gap(2026, "2025-12-27")]

  case.payments.truncate(1)
  expect correct(home_allowance(), case).warnings == [year_gap(2026, "2026-01-01")]
}

test "the delay asks for no salary before the first date that there is" {
  var tables = home_allowance()
  tables.jurisdictions["US"].rates[0].since = date("0000-01-01")
  var case = Case {
    home: "US",
    calendar: Calendar { covers: period("0000-01-01", "0001-12-31") },
    payments: [paid_at("US", "jan", period("0000-01-01", "0000-01-31"), date("0000-02-05"), 8000)],
  }

  expect correct(tables, case).warnings == []

  case.payments[0].earned.first = date("0000-01-02")
  expect correct(tables, case).warnings == [year_gap(0, "0000-01-01")]

  // All the days before this bonus move back too far, until it's paid a day later.
  bonus = Payment { ..case.payments[0], kind: :bonus, paid_on: date("0000-01-06") }
  december = paid_at("US", "dec", period("0000-12-01", "0000-12-31"), date("0001-01-05"), 8000)
  case.payments = [bonus, december]
  expect correct(tables, case).warnings == []

  case.payments[0].paid_on = date("0000-01-07")
  expect correct(tables, case).warnings == [year_gap(0, "0000-01-01")]
}

test "with any steady delay, a year is warned of just when it lacks a payslip that was paid in it" {
  (delay, length) = (each(0..=31), each(7, 14, 30))
  tables = home_allowance()
  covers = period("2025-10-01", "2026-03-31")
  salaries = List.filled_by(covers.size() / length, at => {
    earned = covers.dates_of(Span { start: at * length, end: (at + 1) * length })
    paid_at("US", "{at}", earned, shifted(earned.last, delay), 8000)
  })

  whole = Case {
    home: "US",
    calendar: Calendar { covers },
    payments: salaries,
    other_pay: [other_pay("US", "2025-01-01", 0)],
  }

  expect correct(tables, whole).warnings == []
  for at, left_out in salaries[..salaries.size - 1] {
    var case = copy whole
    case.payments.remove(at)
    expect correct(tables, case).warnings.size == Int(left_out.paid_on.year == 2026)
  }
}

fn unknown_payment(jurisdiction: Text) -> Warning {
  :employer_payment_unknown(UnknownEmployerPayment { jurisdiction })
}

test "a settled case has to say what the employer paid, and even 0 will do" {
  var case = settled_example()
  expect owed(correct(example_tables(), case)) == (0, 0)
  expect warned(case) == []

  case.employer_already_paid = none
  expect owed(correct(example_tables(), case)) == (-833.26, 833.26)
  expect warned(case) == [unknown_payment("PT")]

  case.employer_already_paid = 0
  expect owed(correct(example_tables(), case)) == (-833.26, 833.26)
  expect warned(case) == []
}

test "a cent puts a host on the payslips, and only the first by name gets the warning" {
  var case = example_case()
  case.payments[0].recorded.push(Recorded { jurisdiction: "PT", share: 0, withheld: 0 })
  expect warned(case) == []

  case.payments[0].recorded[1].withheld = 0.01
  expect warned(case) == [unknown_payment("PT")]

  (share, withheld): (Amount, Amount) = each((0.00, 0.01), (0.01, 0.00))
  case.payments[2].recorded[0].share -= share
  case.payments[2].recorded.push(Recorded { jurisdiction: "GB", share, withheld })
  expect warned(case) == [unknown_payment("GB")]

  case.calendar.trips = []
  expect warned(case) == [unknown_payment("GB")]
}
