const protection = Policy { employer_percent: 100 }
const equalization = Policy { employer_percent: 100, savings_go_to: :employer }
const sharing = Policy { employer_percent: 50, deductible: 100.00, employer_cap: 400.00 }

fn parts(policy: Policy, extra_cost: Money) -> (Money, Money) {
  division = policy.divide(extra_cost)
  (division.employee, division.employer)
}

test parts {
  protection, 250.00    => (0.00, 250.00)
  protection, -250.00   => (-250.00, 0.00)
  equalization, 250.00  => (0.00, 250.00)
  equalization, -250.00 => (0.00, -250.00)
  sharing, 0.00         => (0.00, 0.00)
  sharing, 100.00       => (100.00, 0.00)
  sharing, 100.01       => (100.00, 0.01)
  sharing, 300.00       => (200.00, 100.00)
  sharing, 2000.00      => (1600.00, 400.00)
}
