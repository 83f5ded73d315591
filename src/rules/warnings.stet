// When a report has to warn. The kinds are in the order in which it lists them.
part of rules

pub spec fn asks_for_more_calendar(warned: [Warning]) -> Bool {
  any warning in warned {
    warning is :earlier_history_needed(_) | :later_travel_could_reach_back(_)
  }
}

// Whatever she did before or after the calendar, each host taxes the same days in it.
pub spec fn is_long_enough(case: Case, tables: Tables) -> Bool {
  opaque
  every longer: Case {
    added = longer.calendar.covers.position(case.calendar.covers.first)
    is_longer = longer.home == case.home and longer.calendar.extends(case.calendar, case.home)
    not is_longer or every name: Text {
      name == case.home or every day in 0..case.calendar.covers.size() {
        host_taxes(name, added + day, tables, longer) == host_taxes(name, day, tables, case)
      }
    }
  }
}

pub spec fn is_on_payslips(name: Str, case: Case) -> Bool {
  name != case.home and any payment in case.payments {
    any entry in payment.recorded {
      entry.jurisdiction == name and (entry.share > 0 or entry.withheld > 0)
    }
  }
}

pub spec fn has_salary(date: Date, case: Case) -> Bool {
  any payment in case.payments { payment.kind == :salary and payment.earned.has(date) }
}

// A host that's on the payslips may have been paid for a workday that it doesn't tax.
pub spec fn needs_salary(name: Str, day: Int, tables: Tables, case: Case) -> Bool {
  host_taxes(name, day, tables, case)
    or is_on_payslips(name, case)
      and case.calendar.is_working(name, case.calendar.covers.nth(day), case.home)
}

// Each day that needs a salary is in one's earning period, or within the dates of a warning.
pub spec fn is_paid_or_flagged(name: Str, warned: [Warning], tables: Tables, case: Case) -> Bool {
  covers = case.calendar.covers
  every day in 0..covers.size() {
    not needs_salary(name, day, tables, case)
      or has_salary(covers.nth(day), case)
      or any warning in warned {
        warning is :salary_missing(about)
          and about.jurisdiction == name
          and covers.position(about.first) <= day <= covers.position(about.last)
      }
  }
}

pub spec fn flags_missing_salary(warned: [Warning], tables: Tables, case: Case) -> Bool {
  opaque
  every trip in case.calendar.trips {
    trip.jurisdiction == case.home or is_paid_or_flagged(trip.jurisdiction, warned, tables, case)
  }
}

pub spec fn is_idle_abroad(payment: Payment, case: Case) -> Bool {
  workdays(payment, case) == 0 and any day in earning_days(payment, case) {
    any trip in case.calendar.trips {
      trip.jurisdiction != case.home and trip.dates.has(case.calendar.covers.nth(day))
    }
  }
}

pub spec fn flags_idle_payments(warned: [Warning], case: Case) -> Bool {
  opaque
  every payment in case.payments {
    not is_idle_abroad(payment, case)
      or any warning in warned { warning is :no_workdays(about) and about.id == payment.id }
  }
}

pub spec fn flags_overwithholding(warned: [Warning], payments: [Payment]) -> Bool {
  opaque
  every payment in payments {
    withheld = payment.recorded.sum(entry => entry.withheld.units)
    withheld <= payment.gross.units or any warning in warned {
      warning is :withheld_more_than_gross(about)
        and about.id == payment.id
        and about.withheld.units == withheld
        and about.gross == payment.gross
    }
  }
}

// The payment goes through the home's bands, and the home has no other pay in that tax year.
pub spec fn relies_on_payslips(payment: Payment, tables: Tables, case: Case) -> Bool {
  year = tax_year(case.home, payment.paid_on, tables)
  goes_through_bands(case.home, payment, tables) and every other in case.other_pay {
    other.jurisdiction != case.home or tax_year(case.home, other.paid_on, tables) != year
  }
}

spec fn days_in_arrears(payment: Payment) -> Int {
  time.epoch_day(payment.paid_on) - time.epoch_day(payment.earned.last)
}

// The delay is the fewest days by which a salary is in arrears, from 0 to 31, or 0 with no salary.
pub spec fn is_delay(delay: Int, case: Case) -> Bool {
  if not any payment in case.payments { payment.kind == :salary } { return delay == 0 }

  0 <= delay <= 31
    and (delay == 0 or every payment in case.payments {
      payment.kind != :salary or days_in_arrears(payment) >= delay
    })
    and (delay == 31 or any payment in case.payments {
      payment.kind == :salary and days_in_arrears(payment) <= delay
    })
}

// Pay for the date would come, after the delay, earlier in the home's tax year than the payment.
pub spec fn is_due_before(
  date: Date,
  delay: Int,
  payment: Payment,
  tables: Tables,
  case: Case,
) -> Bool {
  any due: Date {
    time.epoch_day(due) == time.epoch_day(date) + delay
      and due < payment.paid_on
      and tax_year(case.home, due, tables) == tax_year(case.home, payment.paid_on, tables)
  }
}

// Each such date has a salary, or else the payment's tax year has a warning from no later a day.
pub spec fn is_year_paid_or_flagged(
  payment: Payment,
  delay: Int,
  warned: [Warning],
  tables: Tables,
  case: Case,
) -> Bool {
  year = tax_year(case.home, payment.paid_on, tables)
  every date: Date {
    if is_due_before(date, delay, payment, tables, case) {
      has_salary(date, case) or any warning in warned {
        warning is :year_pay_missing(about) and about.tax_year == year and about.first <= date
      }
    }
  }
}

pub spec fn flags_missing_year_pay(warned: [Warning], tables: Tables, case: Case) -> Bool {
  opaque
  any delay: Int {
    is_delay(delay, case) and every payment in case.payments {
      not relies_on_payslips(payment, tables, case)
        or is_year_paid_or_flagged(payment, delay, warned, tables, case)
    }
  }
}

// If a host is on the payslips, the case says what the employer has paid, or else a warning names
// the first such host.
pub spec fn flags_unknown_employer_payment(warned: [Warning], case: Case) -> Bool {
  opaque
  case.employer_already_paid is not none or every name: Text {
    not is_on_payslips(name, case) or any warning in warned {
      warning is :employer_payment_unknown(about)
        and is_on_payslips(about.jurisdiction, case)
        and about.jurisdiction <= name
    }
  }
}
