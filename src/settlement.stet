// Says who has to pay for the corrections.
import json { Json }
import ./money { Money }
import ./policy { Division, Policy }

// Withholding over all of a case's payments.
pub data Totals {
  withheld: Money,      // by the payslips
  due: Money,           // by the corrected calendar
  stay_at_home: Money,  // had she never left
}

// An amount that's owed is negative if that party gets money back.
pub data Settlement {
  totals: Totals,
  extra_cost: Money,
  borne_by: Division,
  employer_already_paid: Money,
  employee_owes: Money,
  employer_owes: Money,
}

pub Settlement is Json

pub fn settle(totals: Totals, policy: Policy, employer_already_paid: Money) -> Settlement {
  claim result.totals == totals and result.extra_cost == totals.due - totals.stay_at_home
  claim result.borne_by == policy.divide(result.extra_cost)

  // Between them they fund the corrections exactly, and what the employer has paid is deducted.
  claim result.employee_owes + result.employer_owes == totals.due - totals.withheld
  claim result.employer_already_paid == employer_already_paid
  claim result.employer_owes == result.borne_by.employer - employer_already_paid

  extra_cost = totals.due - totals.stay_at_home
  borne_by = policy.divide(extra_cost)
  paid_by_employee = totals.withheld - employer_already_paid
  Settlement {
    totals,
    extra_cost,
    borne_by,
    employer_already_paid,
    employee_owes: totals.stay_at_home + borne_by.employee - paid_by_employee,
    employer_owes: borne_by.employer - employer_already_paid,
  }
}

// Once the corrections have been remitted and the employer has paid its part, nobody owes anything.
pub proof fn nobody_pays_twice(totals: Totals, policy: Policy, already_paid: Money, paid: Money) {
  require paid == already_paid + settle(totals, policy, already_paid).employer_owes

  spec again = settle(Totals { ..totals, withheld: totals.due }, policy, paid)
  claim again.employee_owes == 0 and again.employer_owes == 0
}
