// These tests run the real main on a simulated machine.
import server/scenarios { CommandResult, run_command, start_command, write_file }
import ./helpers { date, period, trip }
import ./money
import ./samples

const example_tables: Str = embed "../example/tables.json"
const example_case: Str = embed "../example/case.json"
const example_report: Str = embed "../example/report.txt"

fn with_tool(scene: fn()) {
  files = [("tables", example_tables), ("case", example_case)]
  scenarios.run(main, autostart: false, files: files.map(x => (x.0, x.1.bytes)), scene)
}

fn refusal(message: Str) -> CommandResult {
  CommandResult { exit_code: 1, stderr: "work-location: {message}\n" }
}

test "the example's report" with scenarios {
  with_tool(() => {
    expect run_command("tables case") == CommandResult { stdout: example_report }
  })
}

test "the example's report, as JSON" with scenarios {
  with_tool(() => {
    report = json.parse(run_command("tables case --json").stdout)
    expect report.at("warnings").items().count() == 0
    expect report.at("bands").items().count() == 0
    expect report.at("findings").item(1).at("crossed_on").text() == "2026-05-15"
    expect report.at("findings").item(1).at("taxed_from").text() == "2026-03-16"

    // 48 of the half year's 125 workdays were in PT.
    bonus_abroad = report.at("payments").item(3).at("shares").item(1)
    expect bonus_abroad.at("amount").decode<money.Money>() == 4608.00
  })
}

test "the working for bands is data in the JSON" with scenarios {
  with_tool(() => {
    write_file("banded", json.encode(samples.banded_pt()))
    report = json.parse(run_command("banded case --json").stdout)
    expect json.encode(report.at("bands").item(2).tree())
      == `{"id":"May","jurisdiction":"PT","tax_year":2026,"total_before":12363.64,`
        + `"parts":[{"pay":2636.36,"percent":25.0000},{"pay":3458.88,"percent":45.0000}]}`
  })
}

test "each kind of warning is data in the JSON, and none changes the exit code" with scenarios {
  var case = samples.example_case()
  case.calendar.trips.push(trip("GB", "2026-01-05", "2026-01-05"))
  case.calendar.trips.push(trip("PT", "2027-12-01", "2027-12-01"))
  case.calendar.covers.last = date("2027-12-31")
  case.calendar.days_off[1] = period("2026-04-01", "2026-04-30")
  case.payments[0].recorded[0].withheld = 8000.01
  case.payments[1].recorded[0].jurisdiction = "PT"
  case.payments.remove(2)
  with_tool(() => {
    write_file("thin", json.encode(case))
    write_file("banded", json.encode(samples.banded_us()))
    expect run_command("banded thin").exit_code == 0

    printed = run_command("banded thin --json")
    expect printed.exit_code == 0 and printed.stderr == ""
    expect json.parse(printed.stdout).at("warnings").items().map(item => json.encode(item.tree()))
      == [
        `{"kind":"earlier_history_needed","jurisdiction":"GB","workdays":1,"windows_begin":"2025-04-06"}`,
        `{"kind":"later_travel_could_reach_back","jurisdiction":"PT","workdays":1,"windows_end":"2028-11-30"}`,
        `{"kind":"salary_missing","jurisdiction":"PT","workdays":17,"first":"2026-05-01","last":"2027-12-01"}`,
        `{"kind":"no_workdays","id":"April"}`,
        `{"kind":"withheld_more_than_gross","id":"March","withheld":8000.01,"gross":8000.00}`,
        `{"kind":"year_pay_missing","tax_year":2026,"first":"2026-01-01"}`,
        `{"kind":"employer_payment_unknown","jurisdiction":"PT"}`,
      ]
  })
}

test "a settled case that leaves out what the employer paid gets a warning" with scenarios {
  settled = json.encode(samples.settled_example())
  with_tool(() => {
    write_file("again", settled.replace(`"employer_already_paid":833.26,`, ""))
    report = json.parse(run_command("tables again --json").stdout)
    expect report.at("settlement").at("employer_owes").decode<money.Money>() == 833.26
    expect json.encode(report.at("warnings").tree())
      == `[{"kind":"employer_payment_unknown","jurisdiction":"PT"}]`
  })
}

test "what the employer paid can't be null" with scenarios {
  with_tool(() => {
    expect run_edited(`"home": "US"`, `"home": "US", "employer_already_paid": null`)
      == refusal(`c: "employer_already_paid": is null`)
  })
}

test "a mistake in a file is refused with its place" with scenarios {
  with_tool(() => {
    write_file("typo", example_tables.replace("deductible", "deductable"))
    expect run_command("typo case")
      == refusal(`typo: "policy": line 2: deductable isn't allowed here. Did you mean deductible?`)

    write_file("twice", example_tables.replace("40 }", `40 }, {"since":"2025-04-06","salary":1}`))
    expect run_command("twice case")
      == refusal(`twice: "jurisdictions.*.rates, line 22": two rates begin on the same day`)

    write_file("backward", example_case.replace("2026-03-16", "2026-06-16"))
    expect run_command("tables backward")
      == refusal(`backward: "calendar.trips[0].dates": its last day is before its first`)
  })
}

// Runs the example after replacing some text in both of its files.
fn run_edited(before: Text, after: Text) -> CommandResult {
  write_file("t", example_tables.replace(before, after))
  write_file("c", example_case.replace(before, after))
  run_command("t c")
}

test "a case that the library refuses gets a reason and no report" with scenarios {
  with_tool(() => {
    expect run_edited(`"jurisdiction": "GB"`, `"jurisdiction": "UK"`)
      == refusal("the tables have no jurisdiction UK")
    expect run_edited("2026-05-27", "2027-05-27")
      == refusal("the calendar doesn't cover 2026-05-24 to 2027-05-27")
    expect run_edited(`"first": "2026-05-24"`, `"first": "2026-05-23"`)
      == refusal("the trips of 2026-03-16 to 2026-05-24 and 2026-05-23 to 2026-05-27 overlap")
    expect run_edited(`"home": "US"`, `"home": "PT", "employer_already_paid": 10000000000000000`)
      == refusal("the amounts add up to more than 10,000,000,000,000,000.00")
    expect run_edited("2026-09-15", "2025-09-15")
      == refusal("the tables have no rate for PT on 2025-09-15")
    expect run_edited("April", "March") == refusal("payment March is listed twice")
    expect run_edited(`"share": 12000.00`, `"share": 1200.00`)
      == refusal("payment H1 bonus's recorded shares don't sum to its gross amount")
    expect run_edited("2026-06-30", "2027-06-30")
      == refusal("the calendar doesn't cover payment H1 bonus's earning period")
  })
}

test "a trip home with the same dates as a trip abroad is refused" with scenarios {
  var case = samples.example_case()
  case.calendar.trips.push(trip("US", "2026-05-24", "2026-05-27"))
  with_tool(() => {
    write_file("twice", json.encode(case))
    expect run_command("tables twice")
      == refusal("the trips of 2026-05-24 to 2026-05-27 and 2026-05-24 to 2026-05-27 overlap")
  })
}

test "a host with no threshold is refused" with scenarios {
  var tables = samples.example_tables()
  tables.jurisdictions["GB"].thresholds = []
  with_tool(() => {
    write_file("unfinished", json.encode(tables))
    expect run_command("unfinished case")
      == refusal("GB was visited, but the tables have no threshold for it")
  })
}

test "a fraction of a cent is refused" with scenarios {
  with_tool(() => {
    write_file("c", example_case.replace_first("1600.00", "1600.001"))
    expect run_command("tables c") == refusal(
      `c: "payments[0].recorded[0].withheld": must have at most 2 digits after the point`
    )
  })
}

test "a tax year that starts on February 29 is refused" with scenarios {
  with_tool(() => {
    expect run_edited(`"month": 4, "day": 6`, `"month": 2, "day": 29`)
      == refusal(`t: "jurisdictions.*.tax_year_starts, line 21": not every year has that day`)
  })
}

test "a tax year's start that lacks its month or its day is refused" with scenarios {
  (start, missing): (Text, Text) =
    each((`{"day": 6}`, "month"), (`{"month": 4}`, "day"), (`{}`, "month"))
  with_tool(() => {
    expect run_edited(`{ "month": 4, "day": 6 }`, start)
      == refusal(`t: "jurisdictions.*.tax_year_starts.` + missing + `, line 21": is needed`)
  })
}

// Runs the example with these bands in PT's rate.
fn run_with_bands(overs: [Int]) -> CommandResult {
  bands = overs.map(over => `{"over": ` + "{over}" + `, "percent": 25}`).join(", ")
  run_edited(`"bonus": 30`, `"bonus": 30, "bands": [` + bands + "]")
}

test "bands that aren't above 0 and strictly rising are refused" with scenarios {
  overs: List<Int> = each([15_000, 4000], [4000, 4000], [0])
  with_tool(() => {
    expect run_with_bands(overs) == refusal(
      `t: "jurisdictions.*.rates[0].bands, line 9": `
        + "the bands' amounts must be above 0 and strictly rising"
    )
  })
}

test "an empty list of bands is a flat rate" with scenarios {
  with_tool(() => {
    expect run_with_bands([]) == CommandResult { stdout: example_report }
  })
}

fn run_with_other_pay(jurisdiction: Str, amount: Str) -> CommandResult {
  entry = `{"jurisdiction": "` + jurisdiction + `", "paid_on": "2026-01-01", "amount": ` + amount
  run_edited(`"home": "US"`, `"home": "US", "other_pay": [` + entry + "}]")
}

test "other pay that's in an unknown place, negative or too large is refused" with scenarios {
  with_tool(() => {
    expect run_with_other_pay("US", "1") == CommandResult { stdout: example_report }
    expect run_with_other_pay("FR", "1") == refusal("the tables have no jurisdiction FR")
    expect run_with_other_pay("US", "-0.01")
      == refusal(`c: "other_pay[0].amount": must be at least 0`)
    expect run_with_other_pay("US", "10000000000000000")
      == refusal("the amounts add up to more than 10,000,000,000,000,000.00")
  })
}

test "a credit includes its part of the pool, in the text and in the JSON" with scenarios {
  with_tool(() => {
    write_file("pooled", json.encode(samples.pooled_allowance()))
    expect run_command("pooled case").stdout.contains("4,363.64     87.27    872.73    743.24\n")

    march = json.parse(run_command("pooled case --json").stdout).at("payments").item(0)
    expect json.encode(march.at("shares").item(1).at("charge").tree())
      == `{"home_tax":872.73,"host_tax":87.27,"credit":743.24}`
  })
}

fn run_with_pooling(value: Str) -> CommandResult {
  run_edited(`"credits"`, `"pools_credits": ` + value + `, "credits"`)
}

test "pools_credits has to be true or false" with scenarios {
  with_tool(() => {
    expect run_with_pooling("true") == CommandResult { stdout: example_report }
    expect run_with_pooling("false") == CommandResult { stdout: example_report }
    expect run_with_pooling(`"yes"`)
      == refusal(`t: "jurisdictions.*.pools_credits, line 6": must be true or false`)
  })
}

test "a missing file or operand exits with 2" with scenarios {
  with_tool(() => {
    expect run_command("tables x")
      == CommandResult { exit_code: 2, stderr: "work-location: \"x\": no such file or folder\n" }
    expect run_command("tables").exit_code == 2
  })
}

test "a reader that goes away ends the tool with 141" with scenarios {
  with_tool(() => {
    process = start_command("tables case")
    process.close_output()
    expect process.wait_for_exit(1m) == 141
  })
}
