// Pools each host's credits over the home's tax year. What one share's credit loses to its limit
// goes to that host's shares that are still under theirs, earliest first.
import ./inputs { Jurisdiction }
import ./money { Amount, percent_of }
import ./revision { RevisedPayment, TaxedShare }
import ./withholding { Charge }
import ./year_pay { Entry, Source, Turn, YearPay }

// A share has at most one of these: credit that was cut off, or home tax that's left to credit.
pub type Side = cut_off | room

// Running totals of each side. A turn's jurisdiction is the host, but its tax year is the home's.
type Pools { cut_off: YearPay, room: YearPay }

// Returns the payments with each pool added to their credits. `residence` is the home's table.
pub fn pool_credits(
  payments: [RevisedPayment],
  home: Str,
  residence: Jurisdiction,
) -> List<RevisedPayment> {
  pools = Pools {
    cut_off: count(:cut_off, payments, home, residence),
    room: count(:room, payments, home, residence),
  }

  payments.map(payment => RevisedPayment {
    ..payment,
    shares: payment.shares.map(share => pools.top_up(share, payment, home, residence)),
  })
}

fn count(side: Side, payments: [RevisedPayment], home: Str, residence: Jurisdiction) -> YearPay {
  YearPay.new(payments.flat_map(payment => entries(side, payment, home, residence)))
}

fn entries(side: Side, payment: RevisedPayment, home: Str, residence: Jurisdiction) -> List<Entry> {
  payment.shares.filter_map(share => {
    pay = measure(side, share, home, residence)
    if pay > 0 { Entry { turn: turn_of(share, payment, residence), pay } } else { none }
  })
}

// The home's own share, an exemption and a host that's left out have no part in any pool.
fn measure(side: Side, share: TaxedShare, home: Str, residence: Jurisdiction) -> Amount {
  if share.jurisdiction == home { return 0 }
  some(:credit(percent)) = residence.credits.get(share.jurisdiction) else return 0

  charge = share.charge
  match side {
    :cut_off => percent_of(charge.host_tax, percent) - charge.credit
    :room => charge.home_tax - charge.credit
  }
}

fn turn_of(share: TaxedShare, payment: RevisedPayment, residence: Jurisdiction) -> Turn {
  Turn {
    jurisdiction: share.jurisdiction,
    tax_year: residence.tax_year_starts.year_of(payment.paid_on),
    paid_on: payment.paid_on,
    source: Source.for_kind(payment.kind),
    id: payment.id,
  }
}

// The earlier shares are filled first, and this one takes what it has room for of the rest.
fn Pools.top_up(
  self,
  share: TaxedShare,
  payment: RevisedPayment,
  home: Str,
  residence: Jurisdiction,
) -> TaxedShare {
  room = measure(:room, share, home, residence)
  if room == 0 { return share }

  turn = turn_of(share, payment, residence)
  left = max(@cut_off.whole_year(turn) - @room.before(turn), 0)
  credit = share.charge.credit + min(left, room)
  TaxedShare { ..share, charge: Charge { ..share.charge, credit } }
}
