import ./helpers { date }

fn turn(paid_on: Text, source: Source, id: Str) -> Turn {
  Turn { jurisdiction: "PT", tax_year: 2026, paid_on: date(paid_on), source, id }
}

test "pay counts by date, then salary before bonus, and then by id, however it's listed" {
  entries: List<Entry> = [
    Entry { turn: turn("2026-03-30", :bonus, "z"), amount: 1 },
    Entry { turn: turn("2026-03-31", :salary, "10"), amount: 2 },
    Entry { turn: turn("2026-03-31", :salary, "9"), amount: 4 },
    Entry { turn: turn("2026-03-31", :bonus, "1"), amount: 8 },
  ]

  totals = RunningTotals.new(each(entries, entries.reversed()))
  expect entries.map(entry => totals.before(entry.turn)) == [0, 1, 3, 7]
}

test "each jurisdiction has its own total for each tax year" {
  (early, late) = (turn("2026-03-01", :salary, "a"), turn("2026-09-01", :salary, "b"))
  totals = RunningTotals.new([
    Entry { turn: early, amount: 1 },
    Entry { turn: Turn { ..early, tax_year: each(2025, 2027) }, amount: 2 },
    Entry { turn: Turn { ..early, jurisdiction: each("GB", "US") }, amount: 4 },
  ])

  expect totals.before(late) == 1
  expect totals.before(Turn { ..late, jurisdiction: "FR" }) == 0
}

test "a whole year has its earlier and later pay, and no other year's or jurisdiction's" {
  (early, late) = (turn("2026-03-01", :salary, "a"), turn("2026-09-01", :salary, "b"))
  totals = RunningTotals.new([
    Entry { turn: early, amount: 1 },
    Entry { turn: late, amount: 2 },
    Entry { turn: Turn { ..early, tax_year: each(2025, 2027) }, amount: 4 },
    Entry { turn: Turn { ..early, jurisdiction: each("GB", "US") }, amount: 8 },
  ])

  expect totals.whole_year(each(early, late)) == 3
  expect totals.whole_year(Turn { ..late, jurisdiction: "FR" }) == 0
}
