// Pools each host's credits over the home's tax year. What one share's credit loses to its limit
// goes to that host's shares that are still under theirs, earliest first.
import ./money { Amount, percent_of }
import ./revised_pay { RevisedPayment, TaxedShare }
import ./rules { Figure, Residence, as_payment }
import ./running_totals { Entry, RunningTotals, Source, Turn }
import ./withholding { Charge }

part proofs/pools

// A share has at most one of these: credit that was cut off, or home tax that's left to credit.
type Side = cut_off | room

// Running totals of each side. A turn's jurisdiction is the host, but its tax year is the home's.
type Pools { cut_off: RunningTotals, room: RunningTotals }

// Returns the payments with each pool added to their credits.
pub fn pool_credits(payments: [RevisedPayment], residence: Residence) -> List<RevisedPayment> {
  proved require residence.are_unpooled(payments)

  claim differ_only_in_credits(result, payments)
  claim residence.are_pooled(result)

  pools = Pools {
    cut_off: count(:cut_off, payments, residence),
    room: count(:room, payments, residence),
  }

  pooled = payments.map(payment => RevisedPayment {
    ..payment,
    shares: payment.shares.map(share => pools.top_up(share, payment, residence)),
  })

  proof top_ups_keep_rules(pooled, payments, pools, residence)
  pooled
}

fn count(side: Side, payments: [RevisedPayment], residence: Residence) -> RunningTotals {
  proved require residence.are_unpooled(payments)

  claim counts_all(result, side, payments, residence)

  var all = List<Entry>()
  for at, payment in payments {
    // The entries give both totals that a share asks for: before its turn, and in its whole year.
    invariant every turn: Turn {
      all.sum(entry => entry.cents_before(turn))
        == payments[..at].sum(done => side.cents_before(done, turn, residence))
    }

    all.append(entries(side, payment, residence))
  }

  RunningTotals.new(all)
}

fn entries(side: Side, payment: RevisedPayment, residence: Residence) -> List<Entry> {
  proved require every share in payment.shares { residence.is_unpooled(share) }

  claim every turn: Turn {
    result.sum(entry => entry.cents_before(turn)) == side.cents_before(payment, turn, residence)
      and result.sum(entry => entry.cents_in_year(turn))
        == side.cents_in_year(payment, turn, residence)
  } by {
    entries_add_up(result, side, payment, turn, residence)
  }

  payment.shares.map(share => {
    Entry { turn: turn_of(share, payment, residence), amount: measure(side, share, residence) }
  })
}

// The home's own share, an exemption and a host that's left out have no part in any pool.
fn measure(side: Side, share: TaxedShare, residence: Residence) -> Amount {
  claim if residence.is_unpooled(share) { result.units == residence.cents(side.figure(), share) }

  if share.jurisdiction == residence.home { return 0 }
  some(:credit(percent)) = residence.home_table.credits.get(share.jurisdiction) else return 0

  charge = share.charge
  match side {
    :cut_off => percent_of(charge.host_tax, percent) - charge.credit
    :room => charge.home_tax - charge.credit
  }
}

fn turn_of(share: TaxedShare, payment: RevisedPayment, residence: Residence) -> Turn {
  Turn {
    jurisdiction: share.jurisdiction,
    tax_year: residence.home_table.tax_year_starts.year_of(payment.paid_on),
    paid_on: payment.paid_on,
    source: Source.for_kind(payment.kind),
    id: payment.id,
  }
}

// The earlier shares are filled first, and this one takes what it has room for of the rest.
fn Pools.top_up(
  self,
  share: TaxedShare,
  payment: RevisedPayment,
  residence: Residence,
) -> TaxedShare {
  claim if residence.is_unpooled(share) { @tops_up(result, share, payment, residence) }

  room = measure(:room, share, residence)
  if room == 0 { return share }

  turn = turn_of(share, payment, residence)
  left = max(@cut_off.whole_year(turn) - @room.before(turn), 0)
  credit = share.charge.credit + min(left, room)
  TaxedShare { ..share, charge: Charge { ..share.charge, credit } }
}
