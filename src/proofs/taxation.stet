// Why the levies come to the tax that the rules give, though the code sorts the year's pay once
// where the rules add it up for each payment.
part of taxation

spec fn are_terms(terms: Terms, share: Share, tax: Amount, tables: Tables, places: [Text]) -> Bool {
  if share.place == home_place {
    return terms == Terms { share: share.amount, host_tax: 0, relief: :credit(0) }
  }

  terms.share == share.amount
    and places.get(share.place) is some(host)
    and terms.host_tax == tax
    and tables.jurisdictions.get(places[home_place]) is some(home_table)
    and terms.relief == (home_table.credits.get(host) else :credit(0))
}

proof fn terms_keep_sum(terms: [Terms], shares: [Share]) {
  require terms.size == shares.size, every at, share in shares { terms[at].share == share.amount }

  claim terms.sum(each => each.share.units) == shares.sum(share => share.amount.units)
}

// The levy has the rules' tax, and their total too if it needs one.
spec fn is_assessed(
  levy: Levy,
  totals: RunningTotals,
  payment: Payment,
  revised: [RevisedPayment],
  tables: Tables,
  case: Case,
) -> Bool {
  name = levy.entry.turn.jurisdiction
  tax = levy.tax_cents(totals)
  tax == rules.tax(name, levy.entry.amount.units, payment, revised, tables, case)
    and (name != case.home or tax == rules.home_tax(payment, tables, case))
    and (levy.schedule.bands.is_empty()
      or totals.cents_before(levy.entry.turn)
        == rules.pay_before(name, payment, revised, tables, case))
}

proof fn draft_counts_same(
  levy: Levy,
  payment: Payment,
  at: Int,
  draft: Draft,
  revised: [RevisedPayment],
  tables: Tables,
  case: Case,
  places: [Text],
) {
  spec turn = levy.entry.turn
  spec name = turn.jurisdiction

  require is_levy(levy, name, payment, tables)
  require 0 <= at < case.payments.size, revised.size == case.payments.size
  require is_draft_of(draft, case.payments[at], tables, case, places)
  require are_same(revised[at].shares, draft.shares, places)

  spec is_counted = rules.counts_before(name, case.payments[at], payment, tables)
  claim draft.cents_before(turn)
    == if is_counted { rules.pay_in(name, at, revised, case) } else { 0 }

  shares = revised[at].shares
  prove every index, each in draft.levies {
    each.entry.cents_before(turn)
      == if is_counted and shares[index].jurisdiction == name { each.entry.amount.units } else { 0 }
  }

  // Only the first levy is the home's.
  if is_counted and name == case.home {
    sum_bounds(draft.levies[1..], each => each.entry.cents_before(turn), 0, 0)
  }
}

proof fn totals_give_tax(
  levy: Levy,
  totals: RunningTotals,
  payment: Payment,
  drafts: [Draft],
  revised: [RevisedPayment],
  tables: Tables,
  case: Case,
  places: [Text],
) {
  spec turn = levy.entry.turn
  spec name = turn.jurisdiction

  require is_levy(levy, name, payment, tables), any draft in drafts { draft.levies.has(levy) }
  require are_drafts(drafts, tables, case, places), keep_shares(revised, drafts, places)
  require name != case.home or levy.entry.amount == payment.gross
  require counts_all_pay(totals, drafts, tables, case)

  claim is_assessed(levy, totals, payment, revised, tables, case)

  prove rules.pay_before(case.home, payment, [], tables, case)
    == rules.pay_before(case.home, payment, revised, tables, case)

  if not levy.schedule.bands.is_empty() {
    prove every at, draft in drafts {
      draft.cents_before(turn) == rules.earlier_cents(name, at, payment, revised, tables, case)
    } by {
      draft_counts_same(levy, payment, at, draft, revised, tables, case, places)
    }

    listed = range_list(0, case.payments.size)
    prove drafts.map(draft => draft.cents_before(turn))
      == listed.map(at => rules.earlier_cents(name, at, payment, revised, tables, case))
    sum_same(
      case.other_pay,
      other => other_cents_before(other, turn, tables),
      other => rules.other_cents(name, other, payment, tables),
    )
    prove totals.cents_before(turn) == rules.pay_before(name, payment, revised, tables, case)
  }
}

proof fn charges_follow_rates(
  shares: [TaxedShare],
  draft: Draft,
  totals: RunningTotals,
  payment: Payment,
  revised: [RevisedPayment],
  tables: Tables,
  case: Case,
  places: [Text],
) {
  require is_draft_of(draft, payment, tables, case, places), are_same(shares, draft.shares, places)
  require are_charged(shares, draft, totals, case)
  require every levy in draft.levies { is_assessed(levy, totals, payment, revised, tables, case) }

  claim rules.follows_rates(shares, payment, revised, tables, case)
}

pub proof fn levies_keep_rules(
  workings: [Working],
  drafts: [Draft],
  totals: RunningTotals,
  revised: [RevisedPayment],
  tables: Tables,
  case: Case,
  places: [Text],
) {
  require are_drafts(drafts, tables, case, places), keep_shares(revised, drafts, places)
  require counts_all_pay(totals, drafts, tables, case), are_shown_by(drafts, workings, totals)
  require every at, draft in drafts { are_charged(revised[at].shares, draft, totals, case) }

  claim rules.are_taxed(revised, tables, case)
  claim rules.shows_working(workings, revised, tables, case)

  prove every at, payment in case.payments {
    every levy in drafts[at].levies { is_assessed(levy, totals, payment, revised, tables, case) }
  } by {
    totals_give_tax(levy, totals, payment, drafts, revised, tables, case, places)
  }

  prove every at, payment in case.payments {
    rules.follows_rates(revised[at].shares, payment, revised, tables, case)
  } by {
    shares = revised[at].shares
    charges_follow_rates(shares, drafts[at], totals, payment, revised, tables, case, places)
  }

  prove every at, payment in case.payments {
    every index, share in revised[at].shares {
      not rules.goes_through_bands(share.jurisdiction, payment, tables) or any working in workings {
        rules.explains_tax(working, share, payment, revised, tables, case)
      }
    }
  } by {
    its_levy = drafts[at].levies[index]
    prove is_levy(its_levy, share.jurisdiction, payment, tables)
  }
}
