import random
import ./bands { Band }
import ./helpers { date }
import ./inputs { Case, Tables }
import ./money { Money }
import ./outcomes { owed }
import ./plain
import ./random_cases { Scale, names, random_pooled }
import ./samples { example_case, example_tables, example_with_rate, pooled, pooled_allowance }
import ./windows { YearStart }
import ./withholding { Rate }
import ../work_location { Report, correct }

// PT takes more than US of each salary, and less of the bonus.
fn low_bonus_rate() -> Tables { pooled(example_with_rate("PT", salary: 22, bonus: 10)) }

// The bonus puts 1,290.24 in the pool.
fn high_bonus_rate() -> Tables { pooled(example_with_rate("PT", salary: 0, bonus: 50)) }

// The example's payments are March, April, May and a bonus.
fn charges_of(host: Str, report: Report) -> List<Charge> {
  report.payments
    .flat_map(payment => payment.shares.filter(share => share.jurisdiction == host))
    .map(share => share.charge)
}

fn credits(host: Str, report: Report) -> List<Amount> {
  charges_of(host, report).map(charge => charge.credit)
}

test "credit that's cut off goes back to an earlier payment, however they're listed" {
  report = correct(pooled_allowance(), example_case())
  expect charges_of("PT", report).map(charge => charge.host_tax)
    == [87.27, 1920.00, 1462.86, 1105.92]
  expect credits("PT", report) == [743.24, 1600.00, 1219.05, 1013.76]
  expect report.corrections.map(row => row.change) == [4576.05, -4576.05]
  expect report.settlement.extra_cost == 0 and owed(report) == (0, 0)

  var case = example_case()
  case.payments.reverse()
  backward = correct(pooled_allowance(), case)
  expect backward.payments == report.payments.reversed()
  expect backward.corrections == report.corrections and backward.settlement == report.settlement
}

test "only the home's choice to pool matters" {
  var tables = pooled_allowance()
  tables.jurisdictions["US"].pools_credits = false
  tables.jurisdictions["PT"].pools_credits = true
  report = correct(tables, example_case())
  expect credits("PT", report)[0] == 87.27
  expect report.settlement.extra_cost == 655.97 and owed(report) == (331.19, 324.78)
}

test "a pool has only the table's percentage of the host's tax" {
  var tables = pooled_allowance()
  tables.jurisdictions["US"].credits["PT"] = :credit(90)
  report = correct(tables, example_case())
  expect credits("PT", report) == [304.06, 1600.00, 1219.05, 995.33]
  expect report.settlement.extra_cost == 457.61 and owed(report) == (291.52, 166.09)
}

test "credit goes on to a later payment, but lapses with its year" {
  report = correct(low_bonus_rate(), example_case())
  expect charges_of("PT", report).map(charge => charge.host_tax)
    == [960.00, 1760.00, 1340.95, 460.80]
  expect credits("PT", report) == [872.73, 1600.00, 1219.05, 829.97]
  expect report.settlement.extra_cost == 0

  var case = example_case()
  case.payments[3].paid_on = date("2027-01-15")
  lapsed = correct(low_bonus_rate(), case)
  expect credits("PT", lapsed)[3] == 460.80 and lapsed.settlement.extra_cost == 369.17
}

fn bonus_credit_and_cost(with_april_year: Text) -> (Amount, Money) {
  var tables = low_bonus_rate()
  tables.jurisdictions[with_april_year].tax_year_starts = YearStart { month: 4, day: 6 }
  report = correct(tables, example_case())
  (credits("PT", report)[3], report.settlement.extra_cost)
}

test "a pool follows the home's tax year, and not the host's" {
  expect bonus_credit_and_cost("US") == (742.70, 87.27)
  expect bonus_credit_and_cost("PT") == (829.97, 0)
}

fn with_gb_credited(take tables: Tables) -> Tables {
  tables.jurisdictions["GB"].thresholds[0].more_than = 0
  tables.jurisdictions["GB"].rates[0].salary = 10
  tables.jurisdictions["US"].credits["GB"] = :credit(100)
  tables
}

test "one host's pool never goes to another" {
  report = correct(with_gb_credited(low_bonus_rate()), example_case())
  expect credits("GB", report) == [114.29, 28.80]
  expect credits("PT", report) == [872.73, 1600.00, 1219.05, 829.97]
  expect report.corrections.first_where(row => row.jurisdiction == "US")?.change == -4664.84
}

// GB takes 144.00 of the bonus, where US takes 63.36.
test "a payment can lose one host's credit, and draw on another's pool" {
  var tables = with_gb_credited(low_bonus_rate())
  tables.jurisdictions["GB"].rates[0].bonus = 50
  report = correct(tables, example_case())
  expect credits("GB", report) == [194.93, 63.36]
  expect credits("PT", report) == [872.73, 1600.00, 1219.05, 829.97]
}

test "pooling changes nothing if every payment loses some credit" {
  var tables = example_tables()
  tables.jurisdictions["US"].pools_credits = true
  expect correct(tables, example_case()) == correct(example_tables(), example_case())
}

test "an exemption, or a host that's left out, has no pool" {
  var tables = pooled_allowance()
  tables.jurisdictions["US"].credits["PT"] = :exemption
  expect credits("PT", correct(tables, example_case())) == [872.73, 1600.00, 1219.05, 1013.76]

  _ = tables.jurisdictions["US"].credits.swap_remove("PT")
  expect credits("PT", correct(tables, example_case())) == [0, 0, 0, 0]
}

test "a share is filled only up to the home's tax, and the rest goes to the next" {
  expect credits("PT", correct(high_bonus_rate(), example_case())) == [872.73, 417.51, 0, 1013.76]
}

test "what no share has room for lapses, so withholding is never negative" {
  var tables = pooled_allowance()
  tables.jurisdictions["PT"].rates[0].bands = [Band { over: 4000, percent: 100 }]
  report = correct(tables, example_case())
  expect credits("PT", report) == [872.73, 1600.00, 1219.05, 1013.76]
  expect report.corrections.map(row => row.due) == [19_066.88, 2734.46]
}

test "on one day, salary draws on a pool before a bonus, and then ids decide" {
  var case = example_case()
  case.payments[0].paid_on = case.payments[1].paid_on
  expect credits("PT", correct(high_bonus_rate(), case)) == [0, 1290.24, 0, 1013.76]

  // Only March is taxed in PT, and loses 87.27. The bonus's id comes before May's.
  var tables = low_bonus_rate()
  tables.jurisdictions["PT"].rates.push(Rate { since: date("2026-04-01"), salary: 0 })
  case = example_case()
  for at in [2, 3] { case.payments[at].paid_on = date("2026-04-15") }
  expect credits("PT", correct(tables, case)) == [872.73, 0, 87.27, 0]
}

fn unpooled(take tables: Tables, case: Case) -> Report {
  tables.jurisdictions[case.home].pools_credits = false
  correct(tables, case)
}

fn all_charges(report: Report) -> List<Charge> {
  report.payments.flat_map(payment => payment.shares.map(share => share.charge))
}

// The tests below would say little if pools were always empty, or always too big.
test "random pools fill some shares, and run out partway through others" {
  scale = each(Scale.all)
  var rng = random.new(1), filled = 0, partly_filled = 0
  for _ in 0..100 {
    (tables, case) = random_pooled(edit rng, scale)
    before = all_charges(unpooled(tables, case))
    for at, charge in all_charges(correct(tables, case)) {
      if charge.credit == before[at].credit { continue }
      if charge.credit == charge.home_tax { filled += 1 } else { partly_filled += 1 }
    }
  }

  expect filled >= 30 and partly_filled >= 30
}

test "pooled credits agree with the plain version, however the payments are listed" (seed: u32) {
  var rng = random.new(seed)
  (tables, case) = random_pooled(edit rng, each(Scale.all))
  payments = correct(tables, case).payments
  for host in names.filter(name => name != case.home) {
    given = payments.map(payment => {
      payment.shares.filter(share => share.jurisdiction == host).sum(own => own.charge.credit.units)
    })

    expect given == plain.credits(tables, case, payments, host)
  }

  var shuffled = copy case
  rng.shuffle(edit shuffled.payments)
  expect correct(tables, shuffled).payments.sorted_by(payment => payment.id[..])
    == payments.sorted_by(payment => payment.id[..])
}

test "pooling lowers no credit, and changes no finding, share, tax, working or warning" (
  seed: u32,
) {
  var rng = random.new(seed)
  (tables, case) = random_pooled(edit rng, each(Scale.all))
  before = unpooled(tables, case)
  var after = correct(tables, case)
  for at, edit payment in after.payments {
    for index, edit share in payment.shares {
      credit = before.payments[at].shares[index].charge.credit
      expect credit <= share.charge.credit <= share.charge.home_tax
      share.charge.credit = credit
    }
  }

  expect Report { ..after, corrections: before.corrections, settlement: before.settlement }
    == before
}
