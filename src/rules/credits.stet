// What a report's credits have to be, given its tax before credits.
part of rules

// The jurisdiction that gives the credits, and its own entry in the tables. The code uses this too.
pub data Residence { home: Text, home_table: Jurisdiction }

pub spec type Figure =
  | given     // the credit in the report
  | unpooled  // the table's credit, limited to the home's tax on the share
  | cut_off   // what that limit took
  | room      // what a pool could add within that limit

// The cents of credit that the home's table gives a share, before any limit.
spec fn Residence.earned(self, share: TaxedShare) -> Int {
  if share.jurisdiction == @home { return 0 }
  match @home_table.credits.get(share.jurisdiction) {
    some(:credit(percent)) => rounded_percent(share.charge.host_tax.units, percent)
    some(:exemption) => share.charge.home_tax.units
    none => 0
  }
}

spec fn Residence.has_pool(self, host: Str) -> Bool {
  host != @home and @home_table.credits.get(host) is some(:credit(_))
}

pub spec fn Residence.cents(self, figure: Figure, share: TaxedShare) -> Int {
  claim result >= 0

  limit = share.charge.home_tax.units
  unpooled = min(@earned(share), limit)
  match figure {
    :given => share.charge.credit.units
    :unpooled => unpooled
    :cut_off => @earned(share) - unpooled
    :room => if @has_pool(share.jurisdiction) { limit - unpooled } else { 0 }
  }
}

pub spec fn Residence.host_cents(self, figure: Figure, host: Str, payment: RevisedPayment) -> Int {
  payment.shares.sum(share => if share.jurisdiction == host { @cents(figure, share) } else { 0 })
}

pub spec fn Residence.year_of(self, payment: RevisedPayment) -> Int {
  @home_table.tax_year_starts.year_of(payment.paid_on)
}

// All that's cut off the host's credits in one of the home's tax years.
pub spec fn Residence.pool(self, host: Str, year: Int, revised: [RevisedPayment]) -> Int {
  opaque
  revised.sum(other => if @year_of(other) == year { @host_cents(:cut_off, host, other) } else { 0 })
}

// Pools go in the same order as bands, in which what was recorded has no part.
pub spec fn as_payment(revised: RevisedPayment) -> Payment {
  Payment {
    id: revised.id,
    kind: revised.kind,
    paid_on: revised.paid_on,
    earned: revised.earned,
    gross: revised.gross,
    recorded: [],
  }
}

pub spec fn Residence.draws_before(self, one: RevisedPayment, other: RevisedPayment) -> Bool {
  @year_of(one) == @year_of(other) and comes_before(as_payment(one), as_payment(other))
}

pub spec fn Residence.room_before(
  self,
  host: Str,
  payment: RevisedPayment,
  revised: [RevisedPayment],
) -> Int {
  opaque
  revised.sum(other => if @draws_before(other, payment) {
    @host_cents(:room, host, other)
  } else {
    0
  })
}

pub spec fn Residence.is_unpooled(self, share: TaxedShare) -> Bool {
  @cents(:given, share) == @cents(:unpooled, share)
}

// The share has also taken all that it has room for, of what the earlier payments left in the pool.
pub spec fn Residence.is_pooled(
  self,
  share: TaxedShare,
  payment: RevisedPayment,
  revised: [RevisedPayment],
) -> Bool {
  host = share.jurisdiction
  left = max(@pool(host, @year_of(payment), revised) - @room_before(host, payment, revised), 0)
  @cents(:given, share) == @cents(:unpooled, share) + min(left, @cents(:room, share))
}

pub spec fn Residence.are_unpooled(self, revised: [RevisedPayment]) -> Bool {
  every payment in revised {
    every share in payment.shares { @is_unpooled(share) }
  }
}

pub spec fn Residence.are_pooled(self, revised: [RevisedPayment]) -> Bool {
  every payment in revised {
    every share in payment.shares { @is_pooled(share, payment, revised) }
  }
}

pub spec fn residence_of(tables: Tables, case: Case) -> Residence? {
  Residence { home: case.home, home_table: try tables.jurisdictions.get(case.home) }
}

pub spec fn are_credited(revised: [RevisedPayment], tables: Tables, case: Case) -> Bool {
  opaque
  residence = residence_of(tables, case) else return false
  if residence.home_table.pools_credits {
    residence.are_pooled(revised)
  } else {
    residence.are_unpooled(revised)
  }
}

// The host's shares of the payments in one of the home's tax years.
spec fn Residence.shares_in(self, host: Str, year: Int, revised: [RevisedPayment]) -> [TaxedShare] {
  revised
    .filter(payment => @year_of(payment) == year)
    .flat_map(payment => payment.shares.filter(share => share.jurisdiction == host))
}

// The year's credits are at most the table's percentage of the host's taxes. With pooling they're
// all of that, or else all of the home's tax on the host's shares.
spec fn Residence.credits_once(self, host: Str, year: Int, revised: [RevisedPayment]) -> Bool {
  some(:credit(percent)) = @home_table.credits.get(host) else return true
  shares = @shares_in(host, year, revised)
  given = shares.sum(share => share.charge.credit.units)
  earned = shares.sum(share => rounded_percent(share.charge.host_tax.units, percent))
  home_tax = shares.sum(share => share.charge.home_tax.units)
  given <= earned and (not @home_table.pools_credits or given == min(earned, home_tax))
}

pub spec fn credits_each_tax_once(revised: [RevisedPayment], tables: Tables, case: Case) -> Bool {
  opaque
  residence = residence_of(tables, case) else return false
  every host: Text {
    every year: Int {
      host == case.home or residence.credits_once(host, year, revised)
    }
  }
}

// No share has less credit than it earns by itself, and just that if its host has no pool.
pub spec fn lowers_no_credit(revised: [RevisedPayment], tables: Tables, case: Case) -> Bool {
  opaque
  home_table = tables.jurisdictions.get(case.home) else return false
  every payment in revised {
    every share in payment.shares {
      charge = share.charge
      share.jurisdiction == case.home or match home_table.credits.get(share.jurisdiction) {
        some(:credit(percent)) => charge.credit.units
          >= min(rounded_percent(charge.host_tax.units, percent), charge.home_tax.units)
        some(:exemption) => charge.credit == charge.home_tax
        none => charge.credit == 0
      }
    }
  }
}
