import ./inputs { Recorded }
import ./revision
import ./samples { sample_case, sample_tables }
import ./windows { YearStart }

// Each row has the pay as recorded and as corrected, and then the tax withheld, due and to remit.
fn rows(tables: Tables, case: Case) -> List<Text> {
  compare(tables, case, revision.revise(tables, case).payments).map(row => {
    "{row.jurisdiction} {row.tax_year}: {row.recorded_pay} {row.corrected_pay}, "
      + "{row.withheld} {row.due} {row.change}"
  })
}

test "each jurisdiction gets a correction for each year of pay dates" {
  expect rows(sample_tables(), sample_case()) == [
    "NY 2026: 2000.00 1000.00, 400.00 200.00 -200.00",
    "NY 2027: 4200.00 2000.00, 840.00 400.00 -440.00",
    "PT 2026: 0.00 1000.00, 0.00 300.00 300.00",
    "PT 2027: 0.00 2200.00, 0.00 660.00 660.00",
  ]
}

test "a jurisdiction's years are its own tax years" {
  var tables = sample_tables()
  tables.jurisdictions["PT"].tax_year_starts = YearStart { month: 4, day: 6 }
  expect rows(tables, sample_case())[2..]
    == ["PT 2025: 0.00 1000.00, 0.00 300.00 300.00", "PT 2026: 0.00 2200.00, 0.00 660.00 660.00"]
}

test "tax is reclaimed from a place where she turns out not to have been" {
  var case = sample_case()
  case.calendar.trips = []
  case.payments = [case.payments[1]]
  case.payments[0].recorded = [Recorded { jurisdiction: "PT", share: 1000.00, withheld: 300.00 }]
  expect rows(sample_tables(), case)
    == ["NY 2026: 0.00 1000.00, 0.00 200.00 200.00", "PT 2026: 1000.00 0.00, 300.00 0.00 -300.00"]
}
