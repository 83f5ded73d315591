// Divides the extra cost of working away between the employee and the employer.
import json { Json }
import ./money { Amount, Money, Percent, percent_of, rounded_percent }

pub type Party = employee | employer

// The employee bears the extra cost up to `deductible`. The employer bears `employer_percent` of
// the rest, up to `employer_cap`, and the employee bears what's left.
//
// Tax protection is 100% with savings to the employee, and tax equalization is 100% with savings to
// the employer.
pub data Policy {
  employer_percent: Percent,
  deductible: Amount = 0,
  employer_cap: Amount? = none,
  savings_go_to: Party = :employee,
}

// A part is negative if that party keeps a saving.
pub data Division { employee: Money, employer: Money }

pub Policy is Json
pub Division is Json

// `extra_cost` is negative if the travel lowered her withholding.
pub fn Policy.divide(self, extra_cost: Money) -> Division {
  claim result.employee + result.employer == extra_cost

  // Nobody profits from a cost, or pays for a saving.
  claim if extra_cost >= 0 { result.employee >= 0 and result.employer >= 0 }
  claim if extra_cost < 0 {
    result.employer == if @savings_go_to == :employer { extra_cost } else { 0 }
  }

  // The employer pays its percentage of what's over the deductible, unless the cap stops it.
  spec promised = rounded_percent(max(extra_cost.units - @deductible.units, 0), @employer_percent)
  claim if extra_cost >= 0 {
    result.employer.units
      == if @employer_cap is some(cap) { min(promised, cap.units) } else { promised }
  }

  // Full protection means that travel never costs her anything.
  claim if @employer_percent == 100 and @deductible == 0 and @employer_cap is none {
    result.employee <= 0
  }

  employer = @employer_part(extra_cost)
  Division { employee: extra_cost - employer, employer }
}

fn Policy.employer_part(self, extra_cost: Money) -> Money {
  if extra_cost < 0 {
    return match @savings_go_to {
      :employee => 0
      :employer => extra_cost
    }
  }

  if extra_cost <= @deductible { return 0 }
  covered = percent_of(extra_cost - @deductible, @employer_percent)
  if @employer_cap is some(cap) { min(covered, cap) } else { covered }
}
