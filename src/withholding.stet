// Works out what should have been withheld. The home taxes all of a payment, each host taxes its
// own share, and the home's credits offset the overlap.
import json { Json }
import time { Date }
import ./bands { Bands, Schedule }
import ./money { Amount, Percent, is_in_proportion, percent_of, rounded_percent }

pub type PayKind = salary | bonus

// A rate applies to what's paid on or after `since`, until a later rate begins. A bonus is withheld
// as salary is, bands included, unless it has its own percentage.
pub data Rate { since: Date, salary: Percent, bonus: Percent? = none, bands: Bands = [] }

pub type Rates = List<Rate>
  where Set.of(it.map(rate => rate.since)).size == it.size, "two rates begin on the same day"

// What the home gives up of its tax on a host's share.
pub type Relief =
  | credit(Percent)  // this much of the host's tax
  | exemption        // all of it, whatever the host takes

pub Rate is Json
pub Relief is Json

pub const no_relief = Relief.credit(0)
const no_bands: Bands = []

// A share of a payment, and its host's tax on it. The home's own share has the defaults.
pub data Terms { share: Amount, host_tax: Amount = 0, relief: Relief = no_relief }

// The tax on one share. The home withholds `home_tax` less `credit`.
pub data Charge { home_tax: Amount, host_tax: Amount, credit: Amount }

// Returns none if no rate had begun by then.
pub fn rate_on(rates: [Rate], paid_on: Date, kind: PayKind) -> Schedule? {
  claim (result is none) == rates.all(rate => rate.since > paid_on)
  claim result is none or any latest in rates {
    latest.since <= paid_on
      and rates.all(other => other.since <= latest.since or other.since > paid_on)
      and result is some(schedule)
      and if kind == :bonus and latest.bonus is some(bonus) {
        schedule.base == bonus and schedule.bands.is_empty()
      } else {
        schedule.base == latest.salary and schedule.bands == latest.bands
      }
  }

  rate = try rates.max_by(rate => (rate.since <= paid_on, rate.since))
  if rate.since > paid_on { return none }
  if kind == :bonus and rate.bonus is some(base) { return Schedule { base, bands: no_bands } }
  Schedule { base: rate.salary, bands: rate.bands }
}

internal spec fn Charge.is_credited_by(self, relief: Relief) -> Bool {
  match relief {
    :credit(percent) =>
      @credit.units == min(rounded_percent(@host_tax.units, percent), @home_tax.units)
    :exemption => @credit == @home_tax
  }
}

// Returns a charge for each of a payment's shares. `home_tax` is on the whole payment.
pub fn charges(home_tax: Amount, shares: [Terms]) -> List<Charge> {
  require home_tax <= shares.sum(terms => terms.share)

  claim result.size == shares.size
  claim every charge in result { charge.credit <= charge.home_tax }

  claim every at, terms in shares {
    result[at].host_tax == terms.host_tax and result[at].is_credited_by(terms.relief)
  }

  // Before credits, the home's tax is what it would have been without any travel.
  claim result.sum(charge => charge.home_tax.units) == home_tax.units

  claim every at, terms in shares {
    whole = shares.sum(each => each.share.units)
    is_in_proportion(result[at].home_tax.units, home_tax.units, terms.share.units, whole)
  }

  // The home tax is rounded once and then split. Rounding it for each share could make it differ
  // by a cent from the tax that she'd have paid without any travel.
  gross = shares.sum(terms => terms.share)
  if gross == 0 { return shares.map(terms => charge(terms, 0)) }
  home_taxes = home_tax.split_by_weights(shares.map(terms => terms.share.units))
    else panic("some share is positive")

  List.filled_by(shares.size, at => charge(shares[at], home_taxes[at]))
}

fn charge(terms: Terms, home_tax: Amount) -> Charge {
  claim result.home_tax == home_tax
  claim result.host_tax == terms.host_tax
  claim result.is_credited_by(terms.relief)

  // A credit only offsets tax that both would take.
  claim result.credit <= home_tax
  claim if terms.relief is :credit(_) { result.credit <= result.host_tax }

  credit: Amount = match terms.relief {
    :credit(percent) => min(percent_of(terms.host_tax, percent), home_tax)
    :exemption => home_tax
  }

  Charge { home_tax, host_tax: terms.host_tax, credit }
}
