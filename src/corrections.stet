// Compares the revised payments with the payslips, for each jurisdiction and tax year.
import json { Json }
import time { Date }
import ./inputs { Case, Payment, Problem, Recorded, Tables }
import ./money { Money }
import ./revised_pay { RevisedPayment, TaxedShare }

pub data Correction {
  jurisdiction: Text,
  tax_year: Int,  // the calendar year in which it began
  recorded_pay: Money = 0,
  corrected_pay: Money = 0,
  withheld: Money = 0,
  due: Money = 0,
  change: Money = 0,  // what to remit, or if it's negative, to reclaim
}

pub Correction is Json

pub type Column = recorded_pay | corrected_pay | withheld | due

// Names one amount in the corrections, for claims.
pub data Cell { jurisdiction: Text, tax_year: Int, column: Column }

internal spec fn Correction.cents(self, column: Column) -> Int {
  match column {
    :recorded_pay => @recorded_pay.units
    :corrected_pay => @corrected_pay.units
    :withheld => @withheld.units
    :due => @due.units
  }
}

// A payment counts in the jurisdiction's own tax year of its pay date.
pub spec fn Cell.has(self, paid_on: Date, tables: Tables) -> Bool {
  tables.jurisdictions.get(@jurisdiction) is some(tax_table)
    and tax_table.tax_year_starts.year_of(paid_on) == @tax_year
}

pub spec fn Cell.part_of_entry(self, entry: Recorded) -> Int {
  if entry.jurisdiction != @jurisdiction { return 0 }
  match @column {
    :recorded_pay => entry.share.units
    :withheld => entry.withheld.units
    :corrected_pay | :due => 0
  }
}

// A host is due the tax on its own share, and the home its tax on every share, less the credit.
pub spec fn Cell.part_of_share(self, share: TaxedShare, home: Str) -> Int {
  is_own = share.jurisdiction == @jurisdiction
  as_host = if is_own { share.charge.host_tax.units } else { 0 }
  as_home = if home == @jurisdiction {
    share.charge.home_tax.units - share.charge.credit.units
  } else {
    0
  }

  match @column {
    :corrected_pay => if is_own { share.amount.units } else { 0 }
    :due => as_host + as_home
    :recorded_pay | :withheld => 0
  }
}

pub spec fn Cell.part_of_payslip(self, payment: Payment, tables: Tables) -> Int {
  if @has(payment.paid_on, tables) {
    payment.recorded.sum(entry => @part_of_entry(entry))
  } else {
    0
  }
}

pub spec fn Cell.part_of_revised(self, payment: RevisedPayment, home: Str, tables: Tables) -> Int {
  if @has(payment.paid_on, tables) {
    payment.shares.sum(share => @part_of_share(share, home))
  } else {
    0
  }
}

pub spec fn Cell.total(self, tables: Tables, case: Case, revised: [RevisedPayment]) -> Int {
  opaque
  case.payments.sum(payment => @part_of_payslip(payment, tables))
    + revised.sum(payment => @part_of_revised(payment, case.home, tables))
}

// Each row has its jurisdiction's totals for its tax year. None is repeated, and none is left out
// unless all of its amounts would be 0.
pub spec fn are_totals(
  rows: [Correction],
  tables: Tables,
  case: Case,
  revised: [RevisedPayment],
) -> Bool {
  are_distinct(rows) and every cell: Cell {
    total = cell.total(tables, case, revised)
    (total == 0 or any row in rows { cell.is_in(row) }) and every row in rows {
      if cell.is_in(row) { row.cents(cell.column) == total }
    }
  }
}

pub spec fn Cell.is_in(self, row: Correction) -> Bool {
  row.jurisdiction == @jurisdiction and row.tax_year == @tax_year
}

pub spec fn are_distinct(rows: [Correction]) -> Bool {
  every at, row in rows {
    every earlier in 0..at {
      rows[earlier].jurisdiction != row.jurisdiction or rows[earlier].tax_year != row.tax_year
    }
  }
}

pub proof fn never_negative(cell: Cell, tables: Tables, case: Case, revised: [RevisedPayment]) {
  require every payment in revised {
    every share in payment.shares { share.charge.credit <= share.charge.home_tax }
  }

  claim cell.total(tables, case, revised) >= 0
}

// A payment counts in the tax year of its pay date. The result is sorted by jurisdiction and year.
pub fn compare(tables: Tables, case: Case, revised: [RevisedPayment]) -> List<Correction> {
  claim if succeeds { are_totals(result, tables, case, revised) }
  claim if succeeds {
    every row in result { row.change == row.due - row.withheld }
  }

  var ledger = Ledger {}
  for at, payment in case.payments {
    invariant every cell: Cell {
      ledger.cents(cell) == case.payments[..at].sum(done => cell.part_of_payslip(done, tables))
    }

    ledger.add_recorded(payment, tables)
  }

  spec recorded = ledger
  for at, payment in revised {
    invariant every cell: Cell {
      ledger.cents(cell)
        == recorded.cents(cell)
          + revised[..at].sum(done => cell.part_of_revised(done, case.home, tables))
    }

    ledger.add_revised(payment, case.home, tables)
  }

  ledger.sorted_rows()
}

type Ledger { rows: Map<(Text, Int), Correction> = Map() }

spec fn Ledger.cents(self, cell: Cell) -> Int {
  if @rows.get((cell.jurisdiction, cell.tax_year)) is some(row) {
    row.cents(cell.column)
  } else {
    0
  }
}

// Each row is under its own jurisdiction and year.
spec fn Ledger.is_filed(self) -> Bool {
  every key, row in @rows { key.0 == row.jurisdiction and key.1 == row.tax_year }
}

fn Ledger.sorted_rows(self) -> List<Correction> {
  proved require @is_filed()

  claim are_distinct(result)
  claim every row in result { row.change == row.due - row.withheld }
  claim every cell: Cell {
    @cents(cell) == 0 or any row in result { cell.is_in(row) }
  }

  claim every cell: Cell {
    every row in result {
      if cell.is_in(row) { row.cents(cell.column) == @cents(cell) }
    }
  }

  @rows.values()
    .map(row => Correction { ..row, change: row.due - row.withheld })
    .sorted_by(row => (row.jurisdiction[..], row.tax_year))
}

fn Ledger.add_recorded(edit self, payment: Payment, tables: Tables) {
  proved require @is_filed()

  claim if succeeds { @is_filed() }
  claim if succeeds {
    every cell: Cell {
      @cents(cell) == (old self).cents(cell) + cell.part_of_payslip(payment, tables)
    }
  }

  for at, recorded in payment.recorded {
    invariant @is_filed()
    invariant every cell: Cell {
      added = payment.recorded[..at].sum(entry => cell.part_of_entry(entry))
      @cents(cell)
        == (old self).cents(cell) + if cell.has(payment.paid_on, tables) { added } else { 0 }
    }

    edit row = @row(recorded.jurisdiction, payment.paid_on, tables)
    row.recorded_pay += recorded.share
    row.withheld += recorded.withheld
  }
}

fn Ledger.add_revised(edit self, payment: RevisedPayment, home: Str, tables: Tables) {
  proved require @is_filed()

  claim if succeeds { @is_filed() }
  claim if succeeds {
    every cell: Cell {
      @cents(cell) == (old self).cents(cell) + cell.part_of_revised(payment, home, tables)
    }
  }

  for at, share in payment.shares {
    invariant @is_filed()
    invariant every cell: Cell {
      added = payment.shares[..at].sum(done => cell.part_of_share(done, home))
      @cents(cell)
        == (old self).cents(cell) + if cell.has(payment.paid_on, tables) { added } else { 0 }
    }

    edit row = @row(share.jurisdiction, payment.paid_on, tables)
    row.corrected_pay += share.amount
    row.due += share.charge.host_tax
    @row(home, payment.paid_on, tables).due += share.charge.home_tax - share.charge.credit
  }
}

fn Ledger.row(edit self, jurisdiction: Str, paid_on: Date, tables: Tables) -> edit Correction
    fails Problem {
  tax_year = tables.jurisdiction(jurisdiction).tax_year_starts.year_of(paid_on)
  @rows.get_or_insert((jurisdiction, tax_year), Correction { jurisdiction, tax_year })
}
