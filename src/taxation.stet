// Taxes each payment's shares, and gives each the credit that it earns by itself.
import ./allocation { Share }
import ./band_totals { counts_all_pay, other_cents_before }
import ./bands { Working }
import ./calendar { home_place }
import ./inputs { Case, Payment, Tables }
import ./levies { Levy, is_levy }
import ./money { Amount }
import ./revised_pay { RevisedPayment, TaxedShare }
import ./rules
import ./running_totals { RunningTotals }
import ./splitting { Draft, are_drafts, are_same, is_draft_of }
import ./withholding { Charge, Terms }

part proofs/taxation

pub spec fn keep_shares(revised: [RevisedPayment], drafts: [Draft], places: [Text]) -> Bool {
  revised.size == drafts.size
    and every at, draft in drafts { are_same(revised[at].shares, draft.shares, places) }
}

spec fn is_charged(share: TaxedShare, levy: Levy, totals: RunningTotals, case: Case) -> Bool {
  if share.jurisdiction == case.home {
    return share.charge.host_tax == 0 and share.charge.credit == 0
  }

  share.charge.host_tax.units == levy.tax_cents(totals)
}

pub spec fn are_charged(
  shares: [TaxedShare],
  draft: Draft,
  totals: RunningTotals,
  case: Case,
) -> Bool {
  opaque
  at_home = draft.levies.first() else return false
  tax = at_home.tax_cents(totals)
  shares.size == draft.levies.size
    and shares.sum(share => share.charge.home_tax.units) == tax
    and every at, share in shares {
      is_charged(share, draft.levies[at], totals, case)
        and money.is_in_proportion(
          share.charge.home_tax.units, tax, share.amount.units, at_home.entry.amount.units,
        )
    }
}

// Every payment has its shares and its tax. Pooling keeps this true.
pub spec fn are_levied(
  revised: [RevisedPayment],
  drafts: [Draft],
  totals: RunningTotals,
  case: Case,
  places: [Text],
) -> Bool {
  rules.accounts_for(revised, case.payments)
    and keep_shares(revised, drafts, places)
    and every at, draft in drafts { are_charged(revised[at].shares, draft, totals, case) }
}

pub fn tax_payments(
  drafts: [Draft],
  totals: RunningTotals,
  tables: Tables,
  case: Case,
  places: [Text],
) -> List<RevisedPayment> {
  proved require are_drafts(drafts, tables, case, places)

  claim if succeeds { are_levied(result, drafts, totals, case, places) }
  claim if succeeds and rules.residence_of(tables, case) is some(residence) {
    residence.are_unpooled(result)
  }

  List.filled_by(drafts.size, at => {
    tax_payment(case.payments[at], drafts[at], totals, tables, case, places)
  })
}

fn tax_payment(
  payment: Payment,
  draft: Draft,
  totals: RunningTotals,
  tables: Tables,
  case: Case,
  places: [Text],
) -> RevisedPayment {
  proved require is_draft_of(draft, payment, tables, case, places)

  claim if succeeds { are_charged(result.shares, draft, totals, case) }
  claim if succeeds { result.shares.sum(share => share.amount) == payment.gross }
  claim if succeeds {
    result.repeats(payment) and are_same(result.shares, draft.shares, places)
  }

  claim if succeeds {
    every share in result.shares { share.charge.credit <= share.charge.home_tax }
  }

  claim if succeeds and rules.residence_of(tables, case) is some(residence) {
    every share in result.shares { residence.is_unpooled(share) }
  }

  taxes = draft.levies.map(levy => levy.tax(totals))
  terms = List.filled_by(taxes.size, at => terms_of(draft.shares[at], taxes[at], tables, places))
  proof terms_keep_sum(terms, draft.shares)
  charges = withholding.charges(taxes[0], terms)
  taxed = taxed_shares(draft.shares, charges, places)
  prove taxed.sum(share => share.charge.home_tax.units)
    == charges.sum(charge => charge.home_tax.units)
  prove every at, share in taxed { is_charged(share, draft.levies[at], totals, case) } by {
    prove are_terms(terms[at], draft.shares[at], taxes[at], tables, places)
  }

  prove every at, share in taxed {
    rules.residence_of(tables, case) is some(residence) and residence.is_unpooled(share)
  } by {
    prove are_terms(terms[at], draft.shares[at], taxes[at], tables, places)
  }

  RevisedPayment {
    id: payment.id,
    kind: payment.kind,
    paid_on: payment.paid_on,
    earned: payment.earned,
    gross: payment.gross,
    shares: taxed,
  }
}

fn terms_of(share: Share, tax: Amount, tables: Tables, places: [Text]) -> Terms {
  claim if succeeds { are_terms(result, share, tax, tables, places) }

  if share.place == home_place { return Terms { share: share.amount } }

  credits = tables.jurisdiction(places[home_place]).credits
  Terms {
    share: share.amount,
    host_tax: tax,
    relief: credits.get(places[share.place]) else withholding.no_relief,
  }
}

fn taxed_shares(shares: [Share], charges: [Charge], places: [Text]) -> List<TaxedShare> {
  claim result.sum(share => share.amount) == shares.sum(share => share.amount)
  claim result.sum(share => share.workdays) == shares.sum(share => share.workdays)
  claim are_same(result, shares, places)
  claim every at, share in result { charges.get(at) == share.charge }

  List.filled_by(shares.size, at => TaxedShare {
    jurisdiction: places[shares[at].place],
    workdays: shares[at].workdays,
    amount: shares[at].amount,
    charge: charges[at],
  })
}

pub spec fn are_shown_by(drafts: [Draft], workings: [Working], totals: RunningTotals) -> Bool {
  every draft in drafts {
    every levy in draft.levies {
      levy.schedule.bands.is_empty()
        or any working in workings { levy.is_shown_by(working, totals) }
    }
  }
}

pub fn list_workings(drafts: [Draft], totals: RunningTotals) -> List<Working> {
  claim are_shown_by(drafts, result, totals)

  drafts.flat_map(draft => draft.levies.filter_map(levy => levy.working(totals)))
}
