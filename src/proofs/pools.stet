// Why two sets of running totals give each share the part of its pool that the rules do.
part of pools

spec fn Side.figure(self) -> Figure {
  if self == :cut_off { :cut_off } else { :room }
}

spec fn Side.cents_in_year(self, payment: RevisedPayment, turn: Turn, residence: Residence) -> Int {
  opaque
  if residence.year_of(payment) != turn.tax_year { return 0 }
  residence.host_cents(@figure(), turn.jurisdiction, payment)
}

spec fn is_before(payment: RevisedPayment, turn: Turn) -> Bool {
  source = Source.for_kind(payment.kind)
  if payment.paid_on != turn.paid_on { return payment.paid_on < turn.paid_on }
  if source != turn.source { Int(source) < Int(turn.source) } else { payment.id < turn.id }
}

spec fn Side.cents_before(self, payment: RevisedPayment, turn: Turn, residence: Residence) -> Int {
  opaque
  if is_before(payment, turn) { @cents_in_year(payment, turn, residence) } else { 0 }
}

proof fn entries_add_up(
  made: [Entry],
  side: Side,
  payment: RevisedPayment,
  turn: Turn,
  residence: Residence,
) {
  require made.size == payment.shares.size
  require every at, share in payment.shares {
    made[at].turn == turn_of(share, payment, residence)
      and made[at].amount.units == residence.cents(side.figure(), share)
  }

  claim made.sum(entry => entry.cents_in_year(turn)) == side.cents_in_year(payment, turn, residence)
  claim made.sum(entry => entry.cents_before(turn)) == side.cents_before(payment, turn, residence)
}

spec fn counts_all(
  totals: RunningTotals,
  side: Side,
  payments: [RevisedPayment],
  residence: Residence,
) -> Bool {
  opaque
  every turn: Turn {
    totals.cents_before(turn)
        == payments.sum(payment => side.cents_before(payment, turn, residence))
      and totals.cents_in_year(turn)
        == payments.sum(payment => side.cents_in_year(payment, turn, residence))
  }
}

spec fn is_same_but_credit(after: TaxedShare, before: TaxedShare) -> Bool {
  after == TaxedShare { ..before, charge: Charge { ..before.charge, credit: after.charge.credit } }
}

pub spec fn are_same_but_credits(after: [TaxedShare], before: [TaxedShare]) -> Bool {
  after.size == before.size and every at, share in before { is_same_but_credit(after[at], share) }
}

pub spec fn differ_only_in_credits(after: [RevisedPayment], before: [RevisedPayment]) -> Bool {
  after.size == before.size and every at, payment in before {
    as_payment(after[at]) == as_payment(payment)
      and are_same_but_credits(after[at].shares, payment.shares)
  }
}

spec fn Pools.tops_up(
  self,
  after: TaxedShare,
  share: TaxedShare,
  payment: RevisedPayment,
  residence: Residence,
) -> Bool {
  turn = turn_of(share, payment, residence)
  left = max(@cut_off.cents_in_year(turn) - @room.cents_before(turn), 0)
  is_same_but_credit(after, share)
    and after.charge.credit.units
      == residence.cents(:unpooled, share) + min(left, residence.cents(:room, share))
}

// What's cut off and what's free depend only on the tax, so pooling changes neither.
proof fn side_is_kept(
  side: Side,
  host: Str,
  after: RevisedPayment,
  before: RevisedPayment,
  residence: Residence,
) {
  require are_same_but_credits(after.shares, before.shares)

  claim residence.host_cents(side.figure(), host, after)
    == residence.host_cents(side.figure(), host, before)
}

proof fn totals_are_the_rules(
  share: TaxedShare,
  at: Int,
  pooled: [RevisedPayment],
  payments: [RevisedPayment],
  pools: Pools,
  residence: Residence,
) {
  require 0 <= at < payments.size, differ_only_in_credits(pooled, payments)
  require counts_all(pools.cut_off, :cut_off, payments, residence)
  require counts_all(pools.room, :room, payments, residence)

  spec host = share.jurisdiction
  spec turn = turn_of(share, payments[at], residence)
  claim pools.cut_off.cents_in_year(turn)
    == residence.pool(host, residence.year_of(pooled[at]), pooled)
  claim pools.room.cents_before(turn) == residence.room_before(host, pooled[at], pooled)

  year = residence.year_of(pooled[at])
  prove every index, other in pooled {
    Side.cut_off.cents_in_year(payments[index], turn, residence)
      == if residence.year_of(other) == year {
        residence.host_cents(:cut_off, host, other)
      } else {
        0
      }
  }

  prove every index, other in pooled {
    Side.room.cents_before(payments[index], turn, residence)
      == if residence.draws_before(other, pooled[at]) {
        residence.host_cents(:room, host, other)
      } else {
        0
      }
  } by {
    side_is_kept(:room, host, other, payments[index], residence)
  }
}

proof fn top_ups_keep_rules(
  pooled: [RevisedPayment],
  payments: [RevisedPayment],
  pools: Pools,
  residence: Residence,
) {
  require differ_only_in_credits(pooled, payments)
  require counts_all(pools.cut_off, :cut_off, payments, residence)
  require counts_all(pools.room, :room, payments, residence)
  require every at, payment in payments {
    every index, share in payment.shares {
      pools.tops_up(pooled[at].shares[index], share, payment, residence)
    }
  }

  claim residence.are_pooled(pooled)

  prove every at, payment in pooled {
    every index, share in payment.shares { residence.is_pooled(share, payment, pooled) }
  } by {
    totals_are_the_rules(payments[at].shares[index], at, pooled, payments, pools, residence)
  }
}
