// Compares the revised payments with the payslips, for each jurisdiction and tax year.
import json { Json }
import time { Date }
import ./inputs { Case, Payment, Problem, Tables }
import ./money { Money }
import ./revision { RevisedPayment }

pub data Correction {
  jurisdiction: Text,
  tax_year: Int,  // the calendar year in which it began
  recorded_pay: Money = 0,
  corrected_pay: Money = 0,
  withheld: Money = 0,
  due: Money = 0,
  change: Money = 0,  // what to remit, or if it's negative, to reclaim
}

pub Correction is Json

// A payment counts in the tax year of its pay date. The result is sorted by jurisdiction and year.
pub fn compare(tables: Tables, case: Case, revised: [RevisedPayment]) -> List<Correction> {
  claim if succeeds {
    every row in result { row.change == row.due - row.withheld }
  }

  var ledger = Ledger {}
  for payment in case.payments { ledger.add_recorded(payment, tables) }
  for payment in revised { ledger.add_revised(payment, case.home, tables) }

  ledger.rows.values()
    .map(row => Correction { ..row, change: row.due - row.withheld })
    .sorted_by(row => (row.jurisdiction[..], row.tax_year))
}

type Ledger { rows: Map<(Text, Int), Correction> = Map() }

fn Ledger.add_recorded(edit self, payment: Payment, tables: Tables) {
  for recorded in payment.recorded {
    edit row = @row(recorded.jurisdiction, payment.paid_on, tables)
    row.recorded_pay += recorded.share
    row.withheld += recorded.withheld
  }
}

fn Ledger.add_revised(edit self, payment: RevisedPayment, home: Str, tables: Tables) {
  for share in payment.shares {
    edit row = @row(share.jurisdiction, payment.paid_on, tables)
    row.corrected_pay += share.amount
    row.due += share.charge.host_tax
    @row(home, payment.paid_on, tables).due += share.charge.home_tax - share.charge.credit
  }
}

fn Ledger.row(edit self, jurisdiction: Str, paid_on: Date, tables: Tables) -> edit Correction
    fails Problem {
  tax_year = tables.jurisdiction(jurisdiction).tax_year_starts.year_of(paid_on)
  @rows.get_or_insert((jurisdiction, tax_year), Correction { jurisdiction, tax_year })
}
