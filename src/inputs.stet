// What the payroll team supplies, and the reasons for refusing it.
import json { Json }
import time { Date }
import ./calendar { Calendar, CalendarProblem }
import ./dates { Period }
import ./money { Amount, Money }
import ./policy { Policy }
import ./rules
import ./thresholds { Threshold }
import ./windows { YearStart }
import ./withholding { PayKind, Rates, Relief }

// The company's own tables, which serve for any employee.
pub data Tables { jurisdictions: Map<Text, Jurisdiction>, policy: Policy }

pub data Jurisdiction {
  rates: Rates,
  tax_year_starts: YearStart = windows.january_1,
  thresholds: List<Threshold> = [],    // for visitors. Crossing any one is enough.
  credits: Map<Text, Relief> = Map(),  // for residents, by host. A host that's left out earns none.
  pools_credits: Bool = false,         // for residents, over each of its own tax years
}

// One employee's corrected calendar, and what she has been paid.
pub data Case {
  home: Text,
  calendar: Calendar,
  payments: List<Payment>,
  // What the employer has borne of these payments' tax, under earlier corrections. If it's left
  // out it counts as 0, which may be wrong once a host is on the payslips.
  employer_already_paid: Money? = none,
  other_pay: List<OtherPay> = [],
}

// The salary or a bonus from one payslip.
pub data Payment {
  id: Text,
  kind: PayKind,
  paid_on: Date,
  earned: Period,
  gross: Amount,
  recorded: List<Recorded>,
}

// What payroll has assigned to one jurisdiction so far, and withheld for it.
pub data Recorded { jurisdiction: Text, share: Amount, withheld: Amount }

// Pay that the case doesn't list. It uses up one jurisdiction's bands, and is never taxed here.
pub data OtherPay { jurisdiction: Text, paid_on: Date, amount: Amount }

pub Tables is Json
pub Case is Json { null_is_none = false }

pub type Problem =
  | bad_calendar(CalendarProblem)
  | unknown_jurisdiction(Text)
  | no_threshold(jurisdiction: Text)
  | no_rate(jurisdiction: Text, paid_on: Date)
  | repeated_payment(id: Text)
  | recorded_shares_differ(id: Text)
  | earned_outside_calendar(id: Text)
  | too_much_money

pub Problem is Shown {
  fn text(self) -> Text {
    match self {
      :bad_calendar(problem) => "{problem}"
      :unknown_jurisdiction(name) => "the tables have no jurisdiction {name}"
      :no_threshold(name) => "{name} was visited, but the tables have no threshold for it"
      :no_rate(name, paid_on) => "the tables have no rate for {name} on {paid_on}"
      :repeated_payment(id) => "payment {id} is listed twice"
      :recorded_shares_differ(id) => "payment {id}'s recorded shares don't sum to its gross amount"
      :earned_outside_calendar(id) => "the calendar doesn't cover payment {id}'s earning period"
      :too_much_money => "the amounts add up to more than {max_total.text().with_commas()}"
    }
  }
}

// No result is more than four times the sum of a case's amounts, so up to here none overflows.
const max_total: Money = 10_000_000_000_000_000

internal fn Tables.jurisdiction(self, name: Str) -> read Jurisdiction {
  @jurisdictions.get(name) else fail Problem.unknown_jurisdiction(name)
}

// Refuses mistakes that would otherwise give a believable but wrong answer.
pub fn check(case: Case, tables: Tables) fails Problem {
  claim if succeeds {
    rules.is_in_tables(case, tables) and rules.has_distinct_ids(case)
  }

  // A misspelled host would silently lose its credit.
  for host, _ in tables.jurisdiction(case.home).credits { _ = tables.jurisdiction(host) }

  var ids = Set<Text>(), total = i128((case.employer_already_paid else 0).units).abs()
  for payment in case.payments {
    if ids.has(payment.id) { fail Problem.repeated_payment(payment.id) }
    ids.add(payment.id)

    var unassigned = i128(payment.gross.units)
    for recorded in payment.recorded {
      _ = tables.jurisdiction(recorded.jurisdiction)
      unassigned -= recorded.share.units
      total += recorded.withheld.units
    }

    if unassigned != 0 { fail Problem.recorded_shares_differ(payment.id) }
    total += payment.gross.units
  }

  for other in case.other_pay {
    _ = tables.jurisdiction(other.jurisdiction)
    total += other.amount.units
  }

  if total > max_total.units { fail Problem.too_much_money }
}
