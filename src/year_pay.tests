import ./helpers { date }

fn turn(paid_on: Text, source: Source, id: Str) -> Turn {
  Turn { jurisdiction: "PT", tax_year: 2026, paid_on: date(paid_on), source, id }
}

test "pay counts by date, then salary before bonus, and then by id, however it's listed" {
  entries: List<Entry> = [
    Entry { turn: turn("2026-03-30", :bonus, "z"), pay: 1 },
    Entry { turn: turn("2026-03-31", :salary, "10"), pay: 2 },
    Entry { turn: turn("2026-03-31", :salary, "9"), pay: 4 },
    Entry { turn: turn("2026-03-31", :bonus, "1"), pay: 8 },
  ]

  year_pay = YearPay.new(each(entries, entries.reversed()))
  expect entries.map(entry => year_pay.before(entry.turn)) == [0, 1, 3, 7]
}

test "each jurisdiction has its own total for each tax year" {
  (early, late) = (turn("2026-03-01", :salary, "a"), turn("2026-09-01", :salary, "b"))
  year_pay = YearPay.new([
    Entry { turn: early, pay: 1 },
    Entry { turn: Turn { ..early, tax_year: each(2025, 2027) }, pay: 2 },
    Entry { turn: Turn { ..early, jurisdiction: each("GB", "US") }, pay: 4 },
  ])

  expect year_pay.before(late) == 1
  expect year_pay.before(Turn { ..late, jurisdiction: "FR" }) == 0
}

test "a whole year has its earlier and later pay, and no other year's or jurisdiction's" {
  (early, late) = (turn("2026-03-01", :salary, "a"), turn("2026-09-01", :salary, "b"))
  year_pay = YearPay.new([
    Entry { turn: early, pay: 1 },
    Entry { turn: late, pay: 2 },
    Entry { turn: Turn { ..early, tax_year: each(2025, 2027) }, pay: 4 },
    Entry { turn: Turn { ..early, jurisdiction: each("GB", "US") }, pay: 8 },
  ])

  expect year_pay.whole_year(each(early, late)) == 3
  expect year_pay.whole_year(Turn { ..late, jurisdiction: "FR" }) == 0
}
