// Pools each host's credits over the home's tax year. What one share's credit loses to its limit
// goes to that host's shares that are still under theirs, earliest first.
import ./inputs { Case, Jurisdiction, Payment, Tables }
import ./money { Amount, percent_of }
import ./revision { RevisedPayment, TaxedShare }
import ./rules { Counted }
import ./withholding { Charge, Relief }
import ./year_pay { Entry, Source, Turn, YearPay }

part credit_rules, proofs/credit_rules, proofs/pools

// The jurisdiction that gives the credits, and its own entry in the tables.
pub data Home { name: Text, own: Jurisdiction }

// A share has at most one of these: credit that was cut off, or home tax that's left to credit.
type Side = cut_off | room

// Running totals of each side. A turn's jurisdiction is the host, but its tax year is the home's.
type Pools { cut_off: YearPay, room: YearPay }

// Returns the payments with each pool added to their credits.
pub fn pool_credits(payments: [RevisedPayment], home: Home) -> List<RevisedPayment> {
  proved require home.are_unpooled(payments)

  claim differ_only_in_credits(result, payments)
  claim home.are_pooled(result)

  pools = Pools { cut_off: count(:cut_off, payments, home), room: count(:room, payments, home) }
  pooled = payments.map(payment => RevisedPayment {
    ..payment,
    shares: payment.shares.map(share => pools.top_up(share, payment, home)),
  })

  proof top_ups_keep_rules(pooled, payments, pools, home)
  pooled
}

fn count(side: Side, payments: [RevisedPayment], home: Home) -> YearPay {
  proved require home.are_unpooled(payments)

  claim counts_all(result, side, payments, home)

  var all = List<Entry>()
  for at, payment in payments {
    // The entries give both totals that a share asks for: before its turn, and in its whole year.
    invariant every turn: Turn {
      all.sum(entry => entry.cents_before(turn))
        == payments[..at].sum(done => side.cents_before(done, turn, home))
    }

    all.append(entries(side, payment, home))
  }

  YearPay.new(all)
}

fn entries(side: Side, payment: RevisedPayment, home: Home) -> List<Entry> {
  proved require every share in payment.shares { home.is_unpooled(share) }

  claim every turn: Turn {
    result.sum(entry => entry.cents_before(turn)) == side.cents_before(payment, turn, home)
      and result.sum(entry => entry.cents_in_year(turn)) == side.cents_in_year(payment, turn, home)
  } by {
    entries_add_up(result, side, payment, turn, home)
  }

  payment.shares.map(share => {
    Entry { turn: turn_of(share, payment, home), pay: measure(side, share, home) }
  })
}

// The home's own share, an exemption and a host that's left out have no part in any pool.
fn measure(side: Side, share: TaxedShare, home: Home) -> Amount {
  claim if home.is_unpooled(share) { result.units == home.cents(side.figure(), share) }

  if share.jurisdiction == home.name { return 0 }
  some(:credit(percent)) = home.own.credits.get(share.jurisdiction) else return 0

  charge = share.charge
  match side {
    :cut_off => percent_of(charge.host_tax, percent) - charge.credit
    :room => charge.home_tax - charge.credit
  }
}

fn turn_of(share: TaxedShare, payment: RevisedPayment, home: Home) -> Turn {
  Turn {
    jurisdiction: share.jurisdiction,
    tax_year: home.own.tax_year_starts.year_of(payment.paid_on),
    paid_on: payment.paid_on,
    source: Source.for_kind(payment.kind),
    id: payment.id,
  }
}

// The earlier shares are filled first, and this one takes what it has room for of the rest.
fn Pools.top_up(self, share: TaxedShare, payment: RevisedPayment, home: Home) -> TaxedShare {
  claim if home.is_unpooled(share) { @tops_up(result, share, payment, home) }

  room = measure(:room, share, home)
  if room == 0 { return share }

  turn = turn_of(share, payment, home)
  left = max(@cut_off.whole_year(turn) - @room.before(turn), 0)
  credit = share.charge.credit + min(left, room)
  TaxedShare { ..share, charge: Charge { ..share.charge, credit } }
}
