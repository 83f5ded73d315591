// Why the levies come to the tax that the rules give, though the code sorts the year's pay once
// where the rules add it up for each payment.
part of revision

spec fn keep_shares(revised: [RevisedPayment], drafts: [Draft], places: [Text]) -> Bool {
  revised.size == drafts.size
    and every at, draft in drafts { are_same(revised[at].shares, draft.shares, places) }
}

spec fn is_charged(share: TaxedShare, levy: Levy, totals: RunningTotals, case: Case) -> Bool {
  if share.jurisdiction == case.home {
    return share.charge.host_tax == 0 and share.charge.credit == 0
  }

  share.charge.host_tax.units == levy.tax_cents(totals)
}

spec fn are_charged(shares: [TaxedShare], draft: Draft, totals: RunningTotals, case: Case) -> Bool {
  opaque
  at_home = draft.levies.first() else return false
  tax = at_home.tax_cents(totals)
  shares.size == draft.levies.size
    and shares.sum(share => share.charge.home_tax.units) == tax
    and every at, share in shares {
      is_charged(share, draft.levies[at], totals, case)
        and money.is_in_proportion(
          share.charge.home_tax.units, tax, share.amount.units, at_home.entry.amount.units,
        )
    }
}

// The levy has the rules' tax, and their total too if it needs one.
spec fn is_assessed(
  levy: Levy,
  totals: RunningTotals,
  payment: Payment,
  revised: [RevisedPayment],
  tables: Tables,
  case: Case,
) -> Bool {
  name = levy.entry.turn.jurisdiction
  tax = levy.tax_cents(totals)
  tax == rules.tax(name, levy.entry.amount.units, payment, revised, tables, case)
    and (name != case.home or tax == rules.home_tax(payment, tables, case))
    and (levy.schedule.bands.is_empty()
      or totals.cents_before(levy.entry.turn)
        == rules.pay_before(name, payment, revised, tables, case))
}

proof fn draft_counts_same(
  levy: Levy,
  payment: Payment,
  at: Int,
  draft: Draft,
  revised: [RevisedPayment],
  tables: Tables,
  case: Case,
  places: [Text],
) {
  spec turn = levy.entry.turn
  spec name = turn.jurisdiction

  require is_levy(levy, name, payment, tables)
  require 0 <= at < case.payments.size, revised.size == case.payments.size
  require is_draft_of(draft, case.payments[at], tables, case, places)
  require are_same(revised[at].shares, draft.shares, places)

  spec is_counted = rules.counts_before(name, case.payments[at], payment, tables)
  claim draft.cents_before(turn)
    == if is_counted { rules.pay_in(name, at, revised, case) } else { 0 }

  shares = revised[at].shares
  prove every index, each in draft.levies {
    each.entry.cents_before(turn)
      == if is_counted and shares[index].jurisdiction == name { each.entry.amount.units } else { 0 }
  }

  // Only the first levy is the home's.
  if is_counted and name == case.home {
    sum_bounds(draft.levies[1..], each => each.entry.cents_before(turn), 0, 0)
  }
}

proof fn totals_give_tax(
  levy: Levy,
  totals: RunningTotals,
  payment: Payment,
  drafts: [Draft],
  revised: [RevisedPayment],
  tables: Tables,
  case: Case,
  places: [Text],
) {
  spec turn = levy.entry.turn
  spec name = turn.jurisdiction

  require is_levy(levy, name, payment, tables), any draft in drafts { draft.levies.has(levy) }
  require are_drafts(drafts, tables, case, places), keep_shares(revised, drafts, places)
  require name != case.home or levy.entry.amount == payment.gross
  require counts_all_pay(totals, drafts, tables, case)

  claim is_assessed(levy, totals, payment, revised, tables, case)

  prove rules.pay_before(case.home, payment, [], tables, case)
    == rules.pay_before(case.home, payment, revised, tables, case)

  if not levy.schedule.bands.is_empty() {
    prove every at, draft in drafts {
      draft.cents_before(turn) == rules.earlier_cents(name, at, payment, revised, tables, case)
    } by {
      draft_counts_same(levy, payment, at, draft, revised, tables, case, places)
    }

    listed = range_list(0, case.payments.size)
    prove drafts.map(draft => draft.cents_before(turn))
      == listed.map(at => rules.earlier_cents(name, at, payment, revised, tables, case))
    sum_same(
      case.other_pay,
      other => other_cents_before(other, turn, tables),
      other => rules.other_cents(name, other, payment, tables),
    )
    prove totals.cents_before(turn) == rules.pay_before(name, payment, revised, tables, case)
  }
}

proof fn charges_follow_rates(
  shares: [TaxedShare],
  draft: Draft,
  totals: RunningTotals,
  payment: Payment,
  revised: [RevisedPayment],
  tables: Tables,
  case: Case,
  places: [Text],
) {
  require is_draft_of(draft, payment, tables, case, places), are_same(shares, draft.shares, places)
  require are_charged(shares, draft, totals, case)
  require every levy in draft.levies { is_assessed(levy, totals, payment, revised, tables, case) }

  claim rules.follows_rates(shares, payment, revised, tables, case)
}

spec fn are_shown_by(drafts: [Draft], workings: [Working], totals: RunningTotals) -> Bool {
  every draft in drafts {
    every levy in draft.levies {
      levy.schedule.bands.is_empty()
        or any working in workings { levy.is_shown_by(working, totals) }
    }
  }
}

proof fn levies_keep_rules(
  workings: [Working],
  drafts: [Draft],
  totals: RunningTotals,
  revised: [RevisedPayment],
  tables: Tables,
  case: Case,
  places: [Text],
) {
  require are_drafts(drafts, tables, case, places), keep_shares(revised, drafts, places)
  require counts_all_pay(totals, drafts, tables, case), are_shown_by(drafts, workings, totals)
  require every at, draft in drafts { are_charged(revised[at].shares, draft, totals, case) }

  claim rules.are_taxed(revised, tables, case)
  claim rules.shows_working(workings, revised, tables, case)

  prove every at, payment in case.payments {
    every levy in drafts[at].levies { is_assessed(levy, totals, payment, revised, tables, case) }
  } by {
    totals_give_tax(levy, totals, payment, drafts, revised, tables, case, places)
  }

  prove every at, payment in case.payments {
    rules.follows_rates(revised[at].shares, payment, revised, tables, case)
  } by {
    shares = revised[at].shares
    charges_follow_rates(shares, drafts[at], totals, payment, revised, tables, case, places)
  }

  prove every at, payment in case.payments {
    every index, share in revised[at].shares {
      not rules.goes_through_bands(share.jurisdiction, payment, tables) or any working in workings {
        rules.explains_tax(working, share, payment, revised, tables, case)
      }
    }
  } by {
    its_levy = drafts[at].levies[index]
    prove is_levy(its_levy, share.jurisdiction, payment, tables)
  }
}

// Every payment has its shares and its tax. Pooling keeps this true.
spec fn are_levied(
  revised: [RevisedPayment],
  drafts: [Draft],
  totals: RunningTotals,
  case: Case,
  places: [Text],
) -> Bool {
  rules.accounts_for(revised, case.payments)
    and keep_shares(revised, drafts, places)
    and every at, draft in drafts { are_charged(revised[at].shares, draft, totals, case) }
}

proof fn pooling_keeps_charges(
  after: [TaxedShare],
  before: [TaxedShare],
  draft: Draft,
  totals: RunningTotals,
  case: Case,
) {
  require pools.are_same_but_credits(after, before), are_charged(before, draft, totals, case)
  require every share in after { share.jurisdiction != case.home or share.charge.credit == 0 }

  claim are_charged(after, draft, totals, case)
  claim after.sum(share => share.amount) == before.sum(share => share.amount)
}

proof fn pooling_keeps_levies(
  after: [RevisedPayment],
  before: [RevisedPayment],
  residence: Residence,
  drafts: [Draft],
  totals: RunningTotals,
  case: Case,
  places: [Text],
) {
  require are_levied(before, drafts, totals, case, places), residence.home == case.home
  require pools.differ_only_in_credits(after, before), residence.are_pooled(after)

  claim are_levied(after, drafts, totals, case, places)

  prove every at, draft in drafts {
    are_charged(after[at].shares, draft, totals, case)
      and after[at].shares.sum(share => share.amount)
        == before[at].shares.sum(share => share.amount)
  } by {
    pooling_keeps_charges(after[at].shares, before[at].shares, draft, totals, case)
  }
}
