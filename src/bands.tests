const rising: Bands = [Band { over: 4000, percent: 25 }, Band { over: 15_000, percent: 45 }]

fn split(before: Amount, pay: Amount) -> List<(Amount, Percent)> {
  Schedule { base: 0, bands: rising }.parts(before, pay).map(part => (part.pay, part.percent))
}

test split {
  0, 4000       => [(4000, 0)]
  0, 4000.01    => [(4000, 0), (0.01, 25)]
  4000, 11_000  => [(11_000, 25)]
  3999.99, 0.02 => [(0.01, 0), (0.01, 25)]
  1000, 20_000  => [(3000, 0), (11_000, 25), (6000, 45)]
  15_000, 100   => [(100, 45)]
  5000, 0       => []
}

test "the parts' tax is rounded once" {
  cent = BandPart { pay: 0.01, percent: 25 }
  expect tax_on([]) == 0 and tax_on([cent]) == 0
  expect tax_on(List.filled(each(2..6), cent)) == 0.01
}

test "bands have to be above 0 and strictly rising" {
  overs: List<Money> = each([15_000, 4000], [4000, 4000], [0], [-1], [1, 3, 2])
  written = json.encode(overs.map(over => Band { over, percent: 25 }))
  expect json.try_decode<Bands>(written) is none
}

expect json.try_decode<Bands>(json.encode(rising)) == rising
