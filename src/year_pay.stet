// Keeps each jurisdiction's running total of pay, from 0 in each of its own tax years.
import time { Date }
import ./money { Amount, Money }

// On one day, pay counts in this order.
pub type Source = other_pay | salary | bonus

// Where some pay counts, and when. Other pay has no id, so it's empty.
pub data Turn { jurisdiction: Str, tax_year: Int, paid_on: Date, source: Source, id: Str }

pub data Entry { turn: Turn, pay: Amount }

// `totals[at]` is the pay of all the entries before `entries[at]`, whatever their year.
pub type YearPay { entries: List<Entry>, totals: List<Money> }

pub fn YearPay.new(take entries: List<Entry>) -> YearPay {
  entries.sort_by(entry => entry.turn.order())
  var totals: List<Money> = [0]
  for at, entry in entries { totals.push(totals[at] + entry.pay) }
  YearPay { entries, totals }
}

// Returns the pay that the turn's jurisdiction has counted in that tax year, before the turn.
pub fn YearPay.before(self, turn: Turn) -> Amount {
  start = @entries.partition_point(entry => entry.turn.year() < turn.year())
  end = @entries.partition_point(entry => entry.turn.order() < turn.order())
  @totals[end] - @totals[start]
}

fn Turn.year(self) -> (Str, Int) { (@jurisdiction, @tax_year) }

fn Turn.order(self) -> (Str, Int, Date, Int, Str) {
  (@jurisdiction, @tax_year, @paid_on, Int(@source), @id)
}
