// Why filling each share in turn gives out all of a pool that there's room for, and no more.
part of rules

// What a payment with `one.cents` of room takes from the pool.
spec fn drawn(one: Portion, year: [Portion], pool: Int) -> Int {
  min(max(pool - cents_before(one.payment, year), 0), one.cents)
}

// The latest payment draws after all the rest, and changes none of what they draw.
proof fn draws_add_up(year: [Portion], pool: Int) {
  require year.all_distinct(one => one.payment.id)
  require pool >= 0, every one in year { one.cents >= 0 }
  decreases year.size

  claim year.sum(one => drawn(one, year, pool)) == min(pool, year.sum(one => one.cents))

  if year.size > 0 {
    at = find_latest(year)
    rest = year.without(at)

    // Leaving out the latest changes nothing that comes before any of the others.
    prove every one in rest {
      cents_before(one.payment, year) == cents_before(one.payment, rest)
    }

    prove cents_before(year[at].payment, year) == rest.sum(one => one.cents)
    sum_same(rest, one => drawn(one, year, pool), one => drawn(one, rest, pool))
    sum_without(year, at, one => drawn(one, year, pool))
    sum_without(year, at, one => one.cents)
    draws_add_up(rest, pool)
  }
}

spec fn has_distinct_shares(payment: RevisedPayment) -> Bool {
  payment.shares.all_distinct(share => share.jurisdiction)
}

// A host has at most one share of a payment, so the rule for a share holds of the whole payment.
proof fn payment_draws_once(
  host: Str,
  payment: RevisedPayment,
  revised: [RevisedPayment],
  residence: Residence,
) {
  require has_distinct_shares(payment)
  require every share in payment.shares { residence.is_pooled(share, payment, revised) }

  spec pool = residence.pool(host, residence.year_of(payment), revised)
  spec left = max(pool - residence.room_before(host, payment, revised), 0)
  claim residence.host_cents(:given, host, payment)
    == residence.host_cents(:unpooled, host, payment)
      + min(left, residence.host_cents(:room, host, payment))

  shares = payment.shares
  if shares.find_where(share => share.jurisdiction == host) is some(index) {
    prove residence.host_cents(:room, host, payment) == residence.cents(:room, shares[index])
  }
}

spec fn Residence.year_cents(
  self,
  figure: Figure,
  host: Str,
  year: Int,
  revised: [RevisedPayment],
) -> Int {
  revised
    .filter(payment => @year_of(payment) == year)
    .sum(payment => @host_cents(figure, host, payment))
}

proof fn pool_is_used_once(host: Str, year: Int, revised: [RevisedPayment], residence: Residence) {
  require residence.are_pooled(revised), revised.all_distinct(payment => payment.id)
  require every payment in revised { has_distinct_shares(payment) }

  spec pool = residence.year_cents(:cut_off, host, year, revised)
  claim residence.year_cents(:given, host, year, revised)
    == residence.year_cents(:unpooled, host, year, revised)
      + min(pool, residence.year_cents(:room, host, year, revised))

  paid = revised.filter(payment => residence.year_of(payment) == year)
  rooms = paid.map(payment => Portion {
    payment: as_payment(payment),
    cents: residence.host_cents(:room, host, payment),
  })

  prove pool == residence.pool(host, year, revised)
  prove every at, payment in paid {
    residence.host_cents(:given, host, payment)
      == residence.host_cents(:unpooled, host, payment) + drawn(rooms[at], rooms, pool)
  } by {
    payment_draws_once(host, payment, revised, residence)
    prove residence.room_before(host, payment, revised) == cents_before(as_payment(payment), rooms)
  }

  draws_add_up(rooms, pool)
}

proof fn shares_keep_sum(figure: Figure, host: Str, paid: [RevisedPayment], residence: Residence) {
  claim paid
      .flat_map(payment => payment.shares.filter(share => share.jurisdiction == host))
      .sum(share => residence.cents(figure, share))
    == paid.sum(payment => residence.host_cents(figure, host, payment))
}

proof fn year_is_credited_once(
  host: Str,
  year: Int,
  revised: [RevisedPayment],
  residence: Residence,
) {
  require host != residence.home, revised.all_distinct(payment => payment.id)
  require every payment in revised { has_distinct_shares(payment) }
  require if residence.home_table.pools_credits {
    residence.are_pooled(revised)
  } else {
    residence.are_unpooled(revised)
  }

  claim residence.credits_once(host, year, revised)

  if residence.home_table.credits.get(host) is some(:credit(percent)) {
    shares = residence.shares_in(host, year, revised)
    unpooled = shares.sum(share => residence.cents(:unpooled, share))
    prove every share in shares { share.jurisdiction == host }
    prove shares.sum(share => rounded_percent(share.charge.host_tax.units, percent))
      == unpooled + shares.sum(share => residence.cents(:cut_off, share))
    prove shares.sum(share => share.charge.home_tax.units)
      == unpooled + shares.sum(share => residence.cents(:room, share))
    prove shares.sum(share => share.charge.credit.units)
      == shares.sum(share => residence.cents(:given, share))
    if residence.home_table.pools_credits {
      paid = revised.filter(payment => residence.year_of(payment) == year)
      shares_keep_sum(:given, host, paid, residence)
      shares_keep_sum(:unpooled, host, paid, residence)
      shares_keep_sum(:cut_off, host, paid, residence)
      shares_keep_sum(:room, host, paid, residence)
      pool_is_used_once(host, year, revised, residence)
    } else {
      prove every share in shares { residence.is_unpooled(share) }
    }
  }
}

pub proof fn credits_do_no_harm(revised: [RevisedPayment], tables: Tables, case: Case) {
  require has_distinct_ids(case), accounts_for(revised, case.payments)
  require are_split(revised, tables, case), are_credited(revised, tables, case)

  claim credits_each_tax_once(revised, tables, case)
  claim lowers_no_credit(revised, tables, case)

  prove every at, payment in revised { has_distinct_shares(payment) } by {
    prove follows_workdays(payment.shares, case.payments[at], tables, case)
  }

  if residence_of(tables, case) is some(residence) {
    prove every host: Text {
      every year: Int {
        host == case.home or residence.credits_once(host, year, revised)
      }
    } by {
      year_is_credited_once(host, year, revised, residence)
    }
  }
}
