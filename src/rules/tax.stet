// What each jurisdiction's tax has to be before credits, given the shares.
part of rules

pub spec fn rate(name: Str, payment: Payment, tables: Tables) -> Schedule? {
  withholding.rate_on((try tables.jurisdictions.get(name)).rates, payment.paid_on, payment.kind)
}

pub spec fn goes_through_bands(name: Str, payment: Payment, tables: Tables) -> Bool {
  rate(name, payment, tables) is some(schedule) and schedule.bands.size > 0
}

pub spec fn tax_year(name: Str, date: Date, tables: Tables) -> Int? {
  (try tables.jurisdictions.get(name)).tax_year_starts.year_of(date)
}

// Payments count in order of pay date, then salary before bonus, then id.
pub spec fn comes_before(one: Payment, other: Payment) -> Bool {
  if one.paid_on != other.paid_on { return one.paid_on < other.paid_on }
  if one.kind != other.kind { one.kind == :salary } else { one.id < other.id }
}

pub spec fn counts_before(name: Str, one: Payment, other: Payment, tables: Tables) -> Bool {
  tax_year(name, one.paid_on, tables) == tax_year(name, other.paid_on, tables)
    and comes_before(one, other)
}

// The cents that a jurisdiction counts of payment `at`: the home its gross, and a host its share.
pub spec fn pay_in(name: Str, at: Int, revised: [RevisedPayment], case: Case) -> Int {
  payment = case.payments.get(at) else return 0
  if name == case.home { return payment.gross.units }

  split = revised.get(at) else return 0
  split.shares.sum(share => if share.jurisdiction == name { share.amount.units } else { 0 })
}

// What payment `at` adds to the jurisdiction's total before this payment.
pub spec fn earlier_cents(
  name: Str,
  at: Int,
  payment: Payment,
  revised: [RevisedPayment],
  tables: Tables,
  case: Case,
) -> Int {
  other = case.payments.get(at) else return 0
  if counts_before(name, other, payment, tables) { pay_in(name, at, revised, case) } else { 0 }
}

// Other pay counts before that day's payments.
pub spec fn other_cents(name: Str, other: OtherPay, payment: Payment, tables: Tables) -> Int {
  is_counted = other.jurisdiction == name
    and tax_year(name, other.paid_on, tables) == tax_year(name, payment.paid_on, tables)
    and other.paid_on <= payment.paid_on
  if is_counted { other.amount.units } else { 0 }
}

// The jurisdiction's total for the tax year before this payment, in cents.
pub spec fn pay_before(
  name: Str,
  payment: Payment,
  revised: [RevisedPayment],
  tables: Tables,
  case: Case,
) -> Int {
  opaque
  unlisted = case.other_pay.sum(other => other_cents(name, other, payment, tables))
  listed = range_list(0, case.payments.size)
  unlisted + listed.sum(at => earlier_cents(name, at, payment, revised, tables, case))
}

// The jurisdiction's tax on that many cents of the payment, before credits.
pub spec fn tax(
  name: Str,
  cents: Int,
  payment: Payment,
  revised: [RevisedPayment],
  tables: Tables,
  case: Case,
) -> Int {
  opaque
  schedule = rate(name, payment, tables) else return 0
  schedule.added_tax(pay_before(name, payment, revised, tables, case), cents)
}

// The home's tax on a whole payment, in cents. The calendar and the shares have no part in it.
pub spec fn home_tax(payment: Payment, tables: Tables, case: Case) -> Int {
  opaque
  tax(case.home, payment.gross.units, payment, [], tables, case)
}

// The home taxes the whole payment, and each host taxes its share. Credits come afterward.
pub spec fn follows_rates(
  shares: [TaxedShare],
  payment: Payment,
  revised: [RevisedPayment],
  tables: Tables,
  case: Case,
) -> Bool {
  at_home = home_tax(payment, tables, case)
  rate(case.home, payment, tables) is not none
    and shares.sum(share => share.charge.home_tax.units) == at_home
    and every share in shares {
      is_charged(share, payment, revised, tables, case)
        and is_in_proportion(
          share.charge.home_tax.units, at_home, share.amount.units, payment.gross.units,
        )
    }
}

pub spec fn is_charged(
  share: TaxedShare,
  payment: Payment,
  revised: [RevisedPayment],
  tables: Tables,
  case: Case,
) -> Bool {
  host = share.jurisdiction
  if host == case.home {
    return share.charge.host_tax == 0 and share.charge.credit == 0
  }

  rate(host, payment, tables) is not none
    and share.charge.host_tax.units == tax(host, share.amount.units, payment, revised, tables, case)
}

pub spec fn are_taxed(revised: [RevisedPayment], tables: Tables, case: Case) -> Bool {
  revised.size == case.payments.size and every at, payment in case.payments {
    follows_rates(revised[at].shares, payment, revised, tables, case)
  }
}
