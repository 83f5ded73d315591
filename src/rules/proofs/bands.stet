// Why taxing each payment on top of the earlier ones comes to the tax on the year's total.
part of rules

pub spec fn cents_before(payment: Payment, year: [Portion]) -> Int {
  year.sum(other => if comes_before(other.payment, payment) { other.cents } else { 0 })
}

spec fn tax_among(one: Portion, year: [Portion], schedule: Schedule) -> Int {
  schedule.added_tax(cents_before(one.payment, year), one.cents)
}

pub spec fn find_latest(year: [Portion]) -> Int {
  claim year.size == 0 or 0 <= result < year.size
  claim every other in year { not comes_before(year[result].payment, other.payment) }

  if year.size <= 1 { return 0 }
  last = year.size - 1
  earlier = find_latest(year[..last])
  if comes_before(year[earlier].payment, year[last].payment) { last } else { earlier }
}

// The latest payment goes on top of all the rest, and changes none of their tax.
proof fn taxes_add_up(year: [Portion], schedule: Schedule) {
  require year.all_distinct(one => one.payment.id)
  decreases year.size

  spec charged = year.sum(one => tax_among(one, year, schedule))
  claim money.is_within_roundings(
    charged,
    schedule.exact_tax(year.sum(one => one.cents)),
    year.size,
  )

  if year.size > 0 {
    at = find_latest(year)
    rest = year.without(at)
    prove every one in rest { comes_before(one.payment, year[at].payment) }
    prove every one in rest {
      cents_before(one.payment, year) == cents_before(one.payment, rest)
    }

    prove cents_before(year[at].payment, year) == rest.sum(one => one.cents)
    sum_same(rest, one => tax_among(one, year, schedule), one => tax_among(one, rest, schedule))
    sum_without(year, at, one => tax_among(one, year, schedule))
    sum_without(year, at, one => one.cents)
    taxes_add_up(rest, schedule)
  } else {
    prove schedule.exact_tax(0) == 0
  }
}

// A host has at most one share of a payment, so its tax there is the tax on all that it counts.
proof fn charge_is_on_pay(
  name: Str,
  at: Int,
  revised: [RevisedPayment],
  tables: Tables,
  case: Case,
) {
  require 0 <= at < case.payments.size,
    are_split(revised, tables, case),
    are_taxed(revised, tables, case)
  require revised[at].shares.any(share => share.jurisdiction == name)

  claim tax_in(name, at, revised, case)
    == tax(name, pay_in(name, at, revised, case), case.payments[at], revised, tables, case)

  shares = revised[at].shares
  payment = case.payments[at]
  prove are_home_then_hosts(shares, case)
  if name == case.home {
    prove pay_before(name, payment, [], tables, case)
      == pay_before(name, payment, revised, tables, case)
  } else if shares.find_where(share => share.jurisdiction == name) is some(index) {
    prove every share in shares.without(index) { share.jurisdiction != name }
    prove pay_in(name, at, revised, case) == shares[index].amount.units
    prove tax_in(name, at, revised, case) == shares[index].charge.host_tax.units
  }
}

proof fn whole_year_adds_up(
  name: Str,
  year: Int,
  schedule: Schedule,
  revised: [RevisedPayment],
  tables: Tables,
  case: Case,
) {
  require has_distinct_ids(case), are_split(revised, tables, case), are_taxed(revised, tables, case)
  require is_whole_year(name, year, schedule, revised, tables, case)

  claim is_taxed_as_one(name, year, schedule, revised, tables, case)

  all = range_list(0, case.payments.size)
  paid = all.filter(at => is_in_year(name, year, at, revised, tables, case))
  portions =
    paid.map(at => Portion { payment: case.payments[at], cents: pay_in(name, at, revised, case) })
  prove every index, at in paid {
    tax_in(name, at, revised, case) == tax_among(portions[index], portions, schedule)
  } by {
    charge_is_on_pay(name, at, revised, tables, case)
    only_year_counts(name, year, schedule, case.payments[at], revised, tables, case)
  }

  prove paid.all_distinct(at => at)
  taxes_add_up(portions, schedule)
}

proof fn only_year_counts(
  name: Str,
  year: Int,
  schedule: Schedule,
  payment: Payment,
  revised: [RevisedPayment],
  tables: Tables,
  case: Case,
) {
  require is_whole_year(name, year, schedule, revised, tables, case),
    are_split(revised, tables, case)
  require tax_year(name, payment.paid_on, tables) == year

  spec all = range_list(0, case.payments.size)
  spec paid = all.filter(at => is_in_year(name, year, at, revised, tables, case))
  spec portions =
    paid.map(at => Portion { payment: case.payments[at], cents: pay_in(name, at, revised, case) })
  claim pay_before(name, payment, revised, tables, case) == cents_before(payment, portions)

  prove every at, other in case.payments {
    is_in_year(name, year, at, revised, tables, case)
      or tax_year(name, other.paid_on, tables) != year
      or pay_in(name, at, revised, case) == 0
  }

  prove pay_before(name, payment, revised, tables, case)
    == all.sum(at => earlier_cents(name, at, payment, revised, tables, case))
  prove all.sum(at => earlier_cents(name, at, payment, revised, tables, case))
    == paid.sum(at => earlier_cents(name, at, payment, revised, tables, case))
}

pub proof fn no_band_is_reused(revised: [RevisedPayment], tables: Tables, case: Case) {
  require has_distinct_ids(case), are_split(revised, tables, case), are_taxed(revised, tables, case)

  claim uses_each_band_once(revised, tables, case)

  prove every name: Text {
    every year: Int {
      every schedule: Schedule {
        if is_whole_year(name, year, schedule, revised, tables, case) {
          is_taxed_as_one(name, year, schedule, revised, tables, case)
        }
      }
    }
  } by {
    whole_year_adds_up(name, year, schedule, revised, tables, case)
  }
}

proof fn total_is_of_portions(
  name: Str,
  payment: Payment,
  revised: [RevisedPayment],
  tables: Tables,
  case: Case,
) {
  claim pay_before(name, payment, revised, tables, case)
    == case.other_pay.sum(other => other_cents(name, other, payment, tables))
      + portions_of(name, revised, case)
        .sum(one => if counts_before(name, one.payment, payment, tables) { one.cents } else { 0 })
}
