// Why filling each share in turn gives out all of a pool that there's room for, and no more.
part of pools

// What a payment with `one.cents` of room takes from the pool.
spec fn drawn(one: Counted, year: [Counted], pool: Int) -> Int {
  min(max(pool - rules.cents_before(one.payment, year), 0), one.cents)
}

// The latest payment draws after all the rest, and changes none of what they draw.
proof fn draws_add_up(year: [Counted], pool: Int) {
  require year.all_distinct(one => one.payment.id)
  require pool >= 0, every one in year { one.cents >= 0 }
  decreases year.size

  claim year.sum(one => drawn(one, year, pool)) == min(pool, year.sum(one => one.cents))

  if year.size > 0 {
    at = rules.find_latest(year)
    rest = year.without(at)

    // Leaving out the latest changes nothing that comes before any of the others.
    prove every one in rest {
      rules.cents_before(one.payment, year) == rules.cents_before(one.payment, rest)
    }

    prove rules.cents_before(year[at].payment, year) == rest.sum(one => one.cents)
    sum_same(rest, one => drawn(one, year, pool), one => drawn(one, rest, pool))
    sum_without(year, at, one => drawn(one, year, pool))
    sum_without(year, at, one => one.cents)
    draws_add_up(rest, pool)
  }
}

spec fn has_distinct_shares(payment: RevisedPayment) -> Bool {
  payment.shares.all_distinct(share => share.jurisdiction)
}

// A host has at most one share of a payment, so the rule for a share holds of the whole payment.
proof fn payment_draws_once(
  host: Str,
  payment: RevisedPayment,
  revised: [RevisedPayment],
  home: Home,
) {
  require has_distinct_shares(payment)
  require every share in payment.shares { home.is_pooled(share, payment, revised) }

  spec pool = home.pool(host, home.year_of(payment), revised)
  spec left = max(pool - home.room_before(host, payment, revised), 0)
  claim home.host_cents(:given, host, payment)
    == home.host_cents(:unpooled, host, payment) + min(left, home.host_cents(:room, host, payment))

  shares = payment.shares
  if shares.find_where(share => share.jurisdiction == host) is some(own) {
    prove every share in shares.without(own) { share.jurisdiction != host }
    prove home.host_cents(:room, host, payment) == home.cents(:room, shares[own])
  }
}

spec fn Home.year_cents(
  self,
  figure: Figure,
  host: Str,
  year: Int,
  revised: [RevisedPayment],
) -> Int {
  revised
    .filter(payment => @year_of(payment) == year)
    .sum(payment => @host_cents(figure, host, payment))
}

proof fn pool_is_used_once(host: Str, year: Int, revised: [RevisedPayment], home: Home) {
  require home.are_pooled(revised), revised.all_distinct(payment => payment.id)
  require every payment in revised { has_distinct_shares(payment) }

  spec pool = home.year_cents(:cut_off, host, year, revised)
  claim home.year_cents(:given, host, year, revised)
    == home.year_cents(:unpooled, host, year, revised)
      + min(pool, home.year_cents(:room, host, year, revised))

  paid = revised.filter(payment => home.year_of(payment) == year)
  rooms = paid.map(payment => Counted {
    payment: as_payment(payment),
    cents: home.host_cents(:room, host, payment),
  })

  prove pool == home.pool(host, year, revised)
  prove every at, payment in paid {
    home.host_cents(:given, host, payment)
      == home.host_cents(:unpooled, host, payment) + drawn(rooms[at], rooms, pool)
  } by {
    payment_draws_once(host, payment, revised, home)
    prove home.room_before(host, payment, revised) == rules.cents_before(as_payment(payment), rooms)
  }

  draws_add_up(rooms, pool)
}

proof fn shares_keep_sum(figure: Figure, host: Str, paid: [RevisedPayment], home: Home) {
  claim paid
      .flat_map(payment => payment.shares.filter(share => share.jurisdiction == host))
      .sum(share => home.cents(figure, share))
    == paid.sum(payment => home.host_cents(figure, host, payment))
}

proof fn year_is_credited_once(host: Str, year: Int, revised: [RevisedPayment], home: Home) {
  require host != home.name, revised.all_distinct(payment => payment.id)
  require every payment in revised { has_distinct_shares(payment) }
  require if home.own.pools_credits { home.are_pooled(revised) } else { home.are_unpooled(revised) }

  claim home.credits_once(host, year, revised)

  if home.own.credits.get(host) is some(:credit(percent)) {
    shares = home.shares_in(host, year, revised)
    unpooled = shares.sum(share => home.cents(:unpooled, share))
    prove every share in shares { share.jurisdiction == host }
    prove shares.sum(share => withholding.rounded(share.charge.host_tax.units, percent))
      == unpooled + shares.sum(share => home.cents(:cut_off, share))
    prove shares.sum(share => share.charge.home_tax.units)
      == unpooled + shares.sum(share => home.cents(:room, share))
    prove shares.sum(share => share.charge.credit.units)
      == shares.sum(share => home.cents(:given, share))
    if home.own.pools_credits {
      paid = revised.filter(payment => home.year_of(payment) == year)
      shares_keep_sum(:given, host, paid, home)
      shares_keep_sum(:unpooled, host, paid, home)
      shares_keep_sum(:cut_off, host, paid, home)
      shares_keep_sum(:room, host, paid, home)
      pool_is_used_once(host, year, revised, home)
    } else {
      prove every share in shares { home.is_unpooled(share) }
    }
  }
}

pub proof fn credits_do_no_harm(revised: [RevisedPayment], tables: Tables, case: Case) {
  require rules.has_distinct_ids(case), revision.accounts_for(revised, case.payments)
  require rules.are_split(revised, tables, case), are_credited(revised, tables, case)

  claim credits_each_tax_once(revised, tables, case)
  claim lowers_no_credit(revised, tables, case)

  prove every at, payment in revised { has_distinct_shares(payment) } by {
    prove rules.follows_workdays(payment.shares, case.payments[at], tables, case)
  }

  if home_of(tables, case) is some(home) {
    prove every host: Text {
      every year: Int { host == case.home or home.credits_once(host, year, revised) }
    } by {
      year_is_credited_once(host, year, revised, home)
    }
  }
}
