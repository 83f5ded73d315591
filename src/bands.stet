// Taxes a payment by bands, on top of the pay that came before it in the tax year.
import json { Json }
import ./money { Amount, Money, Percent, nearest_cent }

part proofs/bands

// `percent` applies to the year's pay above `over`, up to the next band's.
pub data Band { over: Money, percent: Percent }

pub type Bands = List<Band>
  where are_rising(it), "the bands' amounts must be above 0 and strictly rising"

// How a rate taxes one kind of pay. `base` applies below the first band, so with none it's flat.
pub data Schedule { base: Percent, bands: read Bands }

// The part of a payment that fell in one band.
pub data BandPart { pay: Amount, percent: Percent }

// How one jurisdiction's bands taxed a payment.
pub data Working {
  id: Text,  // the payment's
  jurisdiction: Text,
  tax_year: Int,
  total_before: Amount,
  parts: List<BandPart>,
}

pub Band is Json
pub Working is Json

fn are_rising(bands: [Band]) -> Bool {
  every at, band in bands {
    band.over > if at == 0 { 0 } else { bands[at - 1].over }
  }
}

// The tax on a year's first `cents`, in millionths of a cent. Each band changes the percentage on
// all the pay above it.
pub spec fn Schedule.exact_tax(self, cents: Int) -> Int {
  cents * @base.units + range_list(0, @bands.size).sum(at => @step_at(at, cents))
}

spec fn Schedule.step_at(self, at: Int, cents: Int) -> Int {
  band = @bands.get(at) else return 0
  max(cents - band.over.units, 0) * (band.percent.units - @percent_below(at).units)
}

spec fn Schedule.percent_below(self, at: Int) -> Percent { @bands.get(at - 1)?.percent else @base }

// What `cents` more add to the tax on the year's pay.
pub spec fn Schedule.added_tax(self, before: Int, cents: Int) -> Int {
  nearest_cent(@exact_tax(before + cents) - @exact_tax(before))
}

pub spec fn exact_tax_on(parts: [BandPart]) -> Int {
  parts.sum(part => part.pay.units * part.percent.units)
}

// Splits `pay` among the bands that get some, when the year has had `before` already.
pub fn Schedule.parts(self, before: Amount, pay: Amount) -> List<BandPart> {
  claim result.sum(part => part.pay.units) == pay.units
  claim exact_tax_on(result) == @exact_tax(before.units + pay.units) - @exact_tax(before.units)

  after = before + pay
  var parts = List<BandPart>(), reached: Money = before, percent = @base
  for at, band in @bands {
    invariant percent == @percent_below(at) and before <= reached <= after
    invariant at == 0 or @bands[at - 1].over <= reached
    invariant parts.sum(part => part.pay.units) == reached.units - before.units
    invariant exact_tax_on(parts) == @exact_tax(reached.units) - @exact_tax(before.units)

    proof is_flat_within_band(self, at, reached.units, min(band.over, after).units)
    if band.over >= after { break }
    if band.over > reached {
      parts.push(BandPart { pay: band.over - reached, percent })
      reached = band.over
    }

    percent = band.percent
  }

  proof is_flat_within_band(self, @bands.size, reached.units, after.units)
  if after > reached { parts.push(BandPart { pay: after - reached, percent }) }
  parts
}

// Adds the parts' tax exactly, and then rounds to the nearest cent, and half a cent up.
pub fn tax_on(parts: [BandPart]) -> Amount {
  claim result.units == nearest_cent(exact_tax_on(parts))

  millionths = parts.sum(part => i128(part.pay.units) * part.percent.units)
  Money.units(Int((millionths + 500_000) / 1_000_000))
}
