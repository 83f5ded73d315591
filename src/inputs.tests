import ./helpers { other_pay }
import ./samples { banded_pt, example_tables, sample_case, sample_tables, settled_example }

expect check(sample_case(), sample_tables()) succeeds

test "a misspelled jurisdiction is refused" {
  var tables = sample_tables(), case = sample_case()
  match each(0..4) {
    0 => case.home = "XX"
    1 => case.payments[0].recorded[0].jurisdiction = "XX"
    2 => case.other_pay = [other_pay("XX", "2026-01-01", 0)]
    else => tables.jurisdictions["NY"].credits["XX"] = :exemption
  }

  expect check(case, tables) fails :unknown_jurisdiction("XX")
}

test "a payment can't be counted twice" {
  var case = sample_case()
  case.payments.push(case.payments[0])
  expect check(case, sample_tables()) fails :repeated_payment("feb")
}

test "recorded shares have to sum to the gross amount" {
  var case = sample_case()
  case.payments[1].recorded[0].share = each(999.99, 1000.01)
  expect check(case, sample_tables()) fails :recorded_shares_differ("mar")
}

test "amounts that could overflow are refused" {
  var case = sample_case()
  if each(true, false) {
    case.employer_already_paid = Money.units(Int.min_value())
  } else {
    for edit payment in case.payments {
      payment.recorded[0].withheld = Money.units(Int.max_value())
    }
  }

  expect check(case, sample_tables()) fails :too_much_money
}

// The sample's own pay and withholding come to 7,440.00.
test "other pay counts toward the limit on a case's amounts" {
  var case = sample_case()
  case.other_pay = [other_pay("PT", "1999-01-01", max_total - 7440.00)]
  expect check(case, sample_tables()) succeeds

  case.other_pay.push(other_pay("NY", "2026-01-01", each(0.01, Money.units(Int.max_value()))))
  expect check(case, sample_tables()) fails :too_much_money
}

// Lists the path to each member of each object, at any depth.
fn member_paths(tree: json.Tree) -> List<List<Text>> {
  var paths = List<List<Text>>()
  match tree {
    :list(items) => for at, item in items {
      for path in member_paths(item) { paths.push(["{at}"] + path) }
    }
    :object(fields) => for at, name in fields.names {
      paths.push([name])
      for path in member_paths(fields.values[at]) { paths.push([name] + path) }
    }
    else => {}
  }

  paths
}

// Removes each member of a value's JSON in turn, and names those that it can be read without.
fn optional_members<T: Json + Owned>(value: T) -> Set<Text> {
  whole = json.decode<json.Tree>(json.encode(value))
  var optional = Set<Text>()
  for path in member_paths(whole) {
    var partial = copy whole
    _ = partial.remove_at(path.map(step => step[..]))
    _ = json.decode_strict<T>(partial.json()) catch _ { continue }
    optional.add(path[path.size - 1])
  }

  optional
}

test "the tables need every field that README.md doesn't call optional" {
  tables = banded_pt()
  expect optional_members(tables).difference(Set.of(tables.jurisdictions.keys())) == Set.of<Text>([
    "bonus", "bands", "tax_year_starts", "thresholds", "credits", "pools_credits", "deductible",
    "employer_cap", "savings_go_to",
  ])
}

test "a case needs every field that README.md doesn't call optional" {
  case = Case { ..settled_example(), other_pay: [other_pay("US", "2026-01-01", 1)] }
  expect optional_members(case) == Set.of<Text>([
    "trips", "workweek", "days_off", "extra_workdays", "employer_already_paid", "other_pay",
  ])
}

test "a tax year whose start is left out altogether begins on January 1" {
  expect example_tables().jurisdictions["US"].tax_year_starts == YearStart { month: 1, day: 1 }
}
