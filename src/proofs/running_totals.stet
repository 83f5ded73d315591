// Why the difference of two running totals is a year's pay so far.
part of running_totals

spec fn are_in_order(entries: [Entry]) -> Bool {
  entries.sorted((one, other) => one.turn.order() < other.turn.order())
}

proof fn only_run_counts(entries: [Entry], cents: fn(Entry) -> Int, start: Int, end: Int) {
  require 0 <= start <= end <= entries.size
  require every at, entry in entries {
    cents(entry) == if start <= at < end { entry.amount.units } else { 0 }
  }

  claim entries.sum(cents)
    == entries[..end].sum(entry => entry.amount.units)
      - entries[..start].sum(entry => entry.amount.units)
}
