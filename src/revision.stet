// Works each payment out afresh from the corrected calendar.
import ./allocation { Assignment, Share }
import ./band_totals { counts_all_pay, other_cents_before }
import ./bands { Working }
import ./calendar { Diary, home_place }
import ./crossings { is_assignment, is_diary_of }
import ./inputs { Case, Payment, Problem, Tables }
import ./levies { Levy, is_levy }
import ./money { Amount }
import ./pools
import ./revised_pay { RevisedPayment, TaxedShare }
import ./rules { Residence }
import ./running_totals { RunningTotals }
import ./splitting { Draft, are_drafts, are_same, is_draft_of, split_payment }
import ./thresholds { Finding }
import ./withholding { Charge, Terms }

part proofs/levies, proofs/revision

pub data Revision {
  diary: Diary,
  assignment: Assignment,
  findings: List<Finding>,
  payments: List<RevisedPayment>,
  bands: List<Working>,
}

pub fn revise(tables: Tables, case: Case) -> Revision fails Problem {
  claim if succeeds { rules.accounts_for(result.payments, case.payments) }
  claim if succeeds { rules.is_in_calendar(case) }
  claim if succeeds { rules.are_findings(result.findings, tables, case) }
  claim if succeeds { rules.are_split(result.payments, tables, case) }
  claim if succeeds { rules.are_taxed(result.payments, tables, case) }
  claim if succeeds { rules.are_credited(result.payments, tables, case) }
  claim if succeeds {
    rules.shows_working(result.bands, result.payments, tables, case)
  }

  claim if succeeds {
    is_diary_of(result.diary, case) and is_assignment(result.assignment, result.diary, tables, case)
  }

  diary = Diary.new(case.calendar, case.home) catch problem { fail Problem.bad_calendar(problem) }
  supplied: ProofOnly<Case> = proof_only(case)
  (findings, assignment) = crossings.test_thresholds(tables, diary, supplied)
  drafts = case.payments.map(payment => split_payment(payment, tables, diary, assignment, supplied))
  (payments, workings) = tax_payments(drafts, tables, case, diary.places)
  Revision { diary, assignment, findings, payments, bands: workings }
}

fn tax_payments(
  drafts: [Draft],
  tables: Tables,
  case: Case,
  places: [Text],
) -> (List<RevisedPayment>, List<Working>) {
  proved require are_drafts(drafts, tables, case, places)

  claim if succeeds { rules.accounts_for(result.0, case.payments) }
  claim if succeeds { keep_shares(result.0, drafts, places) }
  claim if succeeds { rules.are_taxed(result.0, tables, case) }
  claim if succeeds { rules.are_credited(result.0, tables, case) }
  claim if succeeds { rules.shows_working(result.1, result.0, tables, case) }

  totals = band_totals.count_pay(drafts, tables, case)
  var payments = List.filled_by(drafts.size, at => {
    tax_payment(case.payments[at], drafts[at], totals, tables, case, places)
  })

  residence = Residence { home: case.home, home_table: tables.jurisdiction(case.home) }
  if residence.home_table.pools_credits {
    spec unpooled = payments
    payments = pools.pool_credits(payments, residence)
    proof pooling_keeps_levies(payments, unpooled, residence, drafts, totals, case, places)
  }

  workings = list_workings(drafts, totals)
  proof levies_keep_rules(workings, drafts, totals, payments, tables, case, places)
  (payments, workings)
}

fn list_workings(drafts: [Draft], totals: RunningTotals) -> List<Working> {
  claim are_shown_by(drafts, result, totals)

  drafts.flat_map(draft => draft.levies.filter_map(levy => levy.working(totals)))
}

fn tax_payment(
  payment: Payment,
  draft: Draft,
  totals: RunningTotals,
  tables: Tables,
  case: Case,
  places: [Text],
) -> RevisedPayment {
  proved require is_draft_of(draft, payment, tables, case, places)

  claim if succeeds { are_charged(result.shares, draft, totals, case) }
  claim if succeeds { result.shares.sum(share => share.amount) == payment.gross }
  claim if succeeds {
    result.repeats(payment) and are_same(result.shares, draft.shares, places)
  }

  claim if succeeds {
    every share in result.shares { share.charge.credit <= share.charge.home_tax }
  }

  claim if succeeds and rules.residence_of(tables, case) is some(residence) {
    every share in result.shares { residence.is_unpooled(share) }
  }

  taxes = draft.levies.map(levy => levy.tax(totals))
  terms = List.filled_by(taxes.size, at => terms_of(draft.shares[at], taxes[at], tables, places))
  proof terms_keep_sum(terms, draft.shares)
  charges = withholding.charges(taxes[0], terms)
  taxed = taxed_shares(draft.shares, charges, places)
  prove taxed.sum(share => share.charge.home_tax.units)
    == charges.sum(charge => charge.home_tax.units)
  prove every at, share in taxed { is_charged(share, draft.levies[at], totals, case) } by {
    prove are_terms(terms[at], draft.shares[at], taxes[at], tables, places)
  }

  prove every at, share in taxed {
    rules.residence_of(tables, case) is some(residence) and residence.is_unpooled(share)
  } by {
    prove are_terms(terms[at], draft.shares[at], taxes[at], tables, places)
  }

  RevisedPayment {
    id: payment.id,
    kind: payment.kind,
    paid_on: payment.paid_on,
    earned: payment.earned,
    gross: payment.gross,
    shares: taxed,
  }
}

fn taxed_shares(shares: [Share], charges: [Charge], places: [Text]) -> List<TaxedShare> {
  claim result.sum(share => share.amount) == shares.sum(share => share.amount)
  claim result.sum(share => share.workdays) == shares.sum(share => share.workdays)
  claim are_same(result, shares, places)
  claim every at, share in result { charges.get(at) == share.charge }

  List.filled_by(shares.size, at => TaxedShare {
    jurisdiction: places[shares[at].place],
    workdays: shares[at].workdays,
    amount: shares[at].amount,
    charge: charges[at],
  })
}

fn terms_of(share: Share, tax: Amount, tables: Tables, places: [Text]) -> Terms {
  claim if succeeds { are_terms(result, share, tax, tables, places) }

  if share.place == home_place { return Terms { share: share.amount } }

  credits = tables.jurisdiction(places[home_place]).credits
  Terms {
    share: share.amount,
    host_tax: tax,
    relief: credits.get(places[share.place]) else withholding.no_relief,
  }
}
