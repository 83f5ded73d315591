// Works each payment out afresh from the corrected calendar, by running each stage in turn.
import ./allocation { Assignment }
import ./band_totals
import ./bands { Working }
import ./calendar { Diary }
import ./crossings { is_assignment, is_diary_of }
import ./inputs { Case, Problem, Tables }
import ./pools
import ./revised_pay { RevisedPayment, TaxedShare }
import ./rules { Residence }
import ./running_totals { RunningTotals }
import ./splitting { Draft }
import ./taxation { are_charged, are_levied }
import ./thresholds { Finding }

part proofs/revision

pub data Revision {
  diary: Diary,
  assignment: Assignment,
  findings: List<Finding>,
  payments: List<RevisedPayment>,
  bands: List<Working>,
}

pub fn revise(tables: Tables, case: Case) -> Revision fails Problem {
  claim if succeeds { rules.accounts_for(result.payments, case.payments) }
  claim if succeeds { rules.is_in_calendar(case) }
  claim if succeeds { rules.are_findings(result.findings, tables, case) }
  claim if succeeds { rules.are_split(result.payments, tables, case) }
  claim if succeeds { rules.are_taxed(result.payments, tables, case) }
  claim if succeeds { rules.are_credited(result.payments, tables, case) }
  claim if succeeds {
    rules.shows_working(result.bands, result.payments, tables, case)
  }

  claim if succeeds {
    is_diary_of(result.diary, case) and is_assignment(result.assignment, result.diary, tables, case)
  }

  diary = Diary.new(case.calendar, case.home) catch problem { fail Problem.bad_calendar(problem) }
  supplied: ProofOnly<Case> = proof_only(case)
  (findings, assignment) = crossings.test_thresholds(tables, diary, supplied)
  drafts = case.payments.map(payment => {
    splitting.split_payment(payment, tables, diary, assignment, supplied)
  })

  totals = band_totals.count_pay(drafts, tables, case)
  var payments = taxation.tax_payments(drafts, totals, tables, case, diary.places)

  residence = Residence { home: case.home, home_table: tables.jurisdiction(case.home) }
  if residence.home_table.pools_credits {
    spec unpooled = payments
    payments = pools.pool_credits(payments, residence)
    proof pooling_keeps_levies(payments, unpooled, residence, drafts, totals, case, diary.places)
  }

  workings = taxation.list_workings(drafts, totals)
  proof taxation.levies_keep_rules(workings, drafts, totals, payments, tables, case, diary.places)
  Revision { diary, assignment, findings, payments, bands: workings }
}
