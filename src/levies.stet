// Finds one jurisdiction's rate for a payment, and its tax on top of the year's total.
import ./bands { Schedule, Working }
import ./inputs { Payment, Problem, Tables }
import ./money { Amount }
import ./rules
import ./running_totals { Entry, RunningTotals, Source, Turn }
import ./withholding

// What one jurisdiction taxes of a payment, and how. That's a host's share, or the home's gross.
pub data Levy { entry: Entry, schedule: Schedule }

pub spec fn is_levy(levy: Levy, name: Str, payment: Payment, tables: Tables) -> Bool {
  turn = levy.entry.turn
  rules.rate(name, payment, tables) == levy.schedule
    and turn.jurisdiction == name
    and rules.tax_year(name, payment.paid_on, tables) == turn.tax_year
    and turn.paid_on == payment.paid_on
    and turn.source == (if payment.kind == :salary { Source.salary } else { :bonus })
    and turn.id == payment.id
}

pub fn Levy.new(jurisdiction: Str, pay: Amount, payment: Payment, tables: Tables) -> Levy {
  claim if succeeds {
    is_levy(result, jurisdiction, payment, tables) and result.entry.amount == pay
  }

  tax_table = tables.jurisdiction(jurisdiction)
  schedule = withholding.rate_on(tax_table.rates, payment.paid_on, payment.kind)
    else fail Problem.no_rate(jurisdiction, payment.paid_on)

  turn = Turn {
    jurisdiction,
    tax_year: tax_table.tax_year_starts.year_of(payment.paid_on),
    paid_on: payment.paid_on,
    source: Source.for_kind(payment.kind),
    id: payment.id,
  }

  Levy { entry: Entry { turn, amount: pay }, schedule }
}

pub spec fn Levy.tax_cents(self, totals: RunningTotals) -> Int {
  @schedule.added_tax(totals.cents_before(@entry.turn), @entry.amount.units)
}

pub spec fn Levy.is_shown_by(self, working: Working, totals: RunningTotals) -> Bool {
  turn = @entry.turn
  working.id == turn.id
    and working.jurisdiction == turn.jurisdiction
    and working.tax_year == turn.tax_year
    and working.total_before.units == totals.cents_before(turn)
    and working.parts.sum(part => part.pay.units) == @entry.amount.units
    and money.nearest_cent(bands.exact_tax_on(working.parts)) == @tax_cents(totals)
}

// A flat rate has no working.
pub fn Levy.working(self, totals: RunningTotals) -> Working? {
  claim (result is none) == @schedule.bands.is_empty()
  claim if result is some(working) { @is_shown_by(working, totals) }

  if @schedule.bands.is_empty() { return none }

  turn = @entry.turn
  total_before = totals.before(turn)
  Working {
    id: turn.id,
    jurisdiction: turn.jurisdiction,
    tax_year: turn.tax_year,
    total_before,
    parts: @schedule.parts(total_before, @entry.amount),
  }
}

pub fn Levy.tax(self, totals: RunningTotals) -> Amount {
  claim result.units == @tax_cents(totals)

  working = @working(totals) else return money.percent_of(@entry.amount, @schedule.base)
  bands.tax_on(working.parts)
}
