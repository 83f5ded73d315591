// Reads from a report the amounts that tests compare.
import ./money { Money }
import ../work_location { Report }

// What the employee owes, and then the employer.
pub fn owed(report: Report) -> (Money, Money) {
  (report.settlement.employee_owes, report.settlement.employer_owes)
}

pub data AllYears { due: Money, change: Money }

// Adds up one jurisdiction's corrections.
pub fn total_in(jurisdiction: Str, report: Report) -> AllYears {
  rows = report.corrections.filter(row => row.jurisdiction == jurisdiction)
  AllYears { due: rows.sum(row => row.due), change: rows.sum(row => row.change) }
}
