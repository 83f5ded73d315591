// Keeps a running total for each jurisdiction and tax year, in the order in which payments count.
// Bands total pay this way, and pools total credit.
import time { Date }
import ./money { Amount, Money }
import ./withholding { PayKind }

part proofs/running_totals

// On one day, pay counts in this order.
pub type Source = other_pay | salary | bonus

pub fn Source.for_kind(kind: PayKind) -> Source {
  match kind {
    :salary => :salary
    :bonus => :bonus
  }
}

// Where an amount counts, and when. Other pay has no id, so it's empty.
pub data Turn { jurisdiction: Str, tax_year: Int, paid_on: Date, source: Source, id: Str }

pub data Entry { turn: Turn, amount: Amount }

// `totals[at]` is the sum of all the entries before `entries[at]`, whatever their year.
pub type RunningTotals { entries: List<Entry>, totals: List<Money> }
  claim are_in_order(@entries)
  claim @totals.size == @entries.size + 1 and every at, total in @totals {
    total.units == @entries[..at].sum(entry => entry.amount.units)
  }

// The cents that this entry adds to the total before that turn.
pub spec fn Entry.cents_before(self, turn: Turn) -> Int {
  if @turn.year() == turn.year() and @turn.order() < turn.order() { @amount.units } else { 0 }
}

pub spec fn RunningTotals.cents_before(self, turn: Turn) -> Int {
  @entries.sum(entry => entry.cents_before(turn))
}

// The cents that this entry adds to the whole of that turn's year.
pub spec fn Entry.cents_in_year(self, turn: Turn) -> Int {
  if @turn.year() == turn.year() { @amount.units } else { 0 }
}

pub spec fn RunningTotals.cents_in_year(self, turn: Turn) -> Int {
  @entries.sum(entry => entry.cents_in_year(turn))
}

pub fn RunningTotals.new(take entries: List<Entry>) -> RunningTotals {
  claim every turn: Turn {
    result.cents_in_year(turn) == (old entries).sum(entry => entry.cents_in_year(turn))
  }

  claim every turn: Turn {
    result.cents_before(turn) == (old entries).sum(entry => entry.cents_before(turn))
  }

  entries.sort_by(entry => entry.turn.order())
  var totals: List<Money> = [0]
  for at, entry in entries { totals.push(totals[at] + entry.amount) }
  RunningTotals { entries, totals }
}

// Returns what the turn's jurisdiction has counted in that tax year, before the turn.
pub fn RunningTotals.before(self, turn: Turn) -> Amount {
  claim result.units == @cents_before(turn)

  start = @entries.partition_point(entry => entry.turn.year() < turn.year())
  end = @entries.partition_point(entry => entry.turn.order() < turn.order())
  proof only_run_counts(@entries, entry => entry.cents_before(turn), start, end)
  @totals[end] - @totals[start]
}

// Returns all that the turn's jurisdiction counts in that tax year.
pub fn RunningTotals.whole_year(self, turn: Turn) -> Amount {
  claim result.units == @cents_in_year(turn)

  start = @entries.partition_point(entry => entry.turn.year() < turn.year())
  end = @entries.partition_point(entry => entry.turn.year() <= turn.year())
  proof only_run_counts(@entries, entry => entry.cents_in_year(turn), start, end)
  @totals[end] - @totals[start]
}

fn Turn.year(self) -> (Str, Int) { (@jurisdiction, @tax_year) }

fn Turn.order(self) -> (Str, Int, Date, Int, Str) {
  (@jurisdiction, @tax_year, @paid_on, Int(@source), @id)
}
