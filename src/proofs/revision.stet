// Why pooling undoes nothing that the earlier stages did.
part of revision

proof fn pooling_keeps_charges(
  after: [TaxedShare],
  before: [TaxedShare],
  draft: Draft,
  totals: RunningTotals,
  case: Case,
) {
  require pools.are_same_but_credits(after, before), are_charged(before, draft, totals, case)
  require every share in after { share.jurisdiction != case.home or share.charge.credit == 0 }

  claim are_charged(after, draft, totals, case)
  claim after.sum(share => share.amount) == before.sum(share => share.amount)
}

proof fn pooling_keeps_levies(
  after: [RevisedPayment],
  before: [RevisedPayment],
  residence: Residence,
  drafts: [Draft],
  totals: RunningTotals,
  case: Case,
  places: [Text],
) {
  require are_levied(before, drafts, totals, case, places), residence.home == case.home
  require pools.differ_only_in_credits(after, before), residence.are_pooled(after)

  claim are_levied(after, drafts, totals, case, places)

  prove every at, draft in drafts {
    are_charged(after[at].shares, draft, totals, case)
      and after[at].shares.sum(share => share.amount)
        == before[at].shares.sum(share => share.amount)
  } by {
    pooling_keeps_charges(after[at].shares, before[at].shares, draft, totals, case)
  }
}
