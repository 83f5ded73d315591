#!/bin/sh
# Uses the library from another project, as a payroll system would. It starts in an empty folder.
set -eu
library=$(cd "$(dirname "$0")/.." && pwd)

stet new payroll tool empty
cd payroll
stet add "$library" acme/work_location

# README.md's sample reads the example's JSON.
cp -R "$library/example" src/
sed -n '/^```stet$/,/^```$/p' "$library/README.md" | grep -v '^```' > src/main.stet
stet run src/main.stet > out
diff - out <<'END'
PT 2026: 5997.12
US 2026: -4705.54
END

# This caller builds its input in code, and tells one refusal from another.
cat > src/main.stet <<'END'
import time { Date }
import acme/work_location { Calendar, Case, Jurisdiction, Payment, Period, Policy, Rate, Recorded }
import acme/work_location { Tables, Threshold, Trip }

fn march(day: Int) -> Date { Date.of(2026, 3, day) else panic("March has that day") }

fn outcome(host: Text) -> Text {
  threshold = Threshold {
    name: "four days",
    counts: :workdays,
    more_than: 4,
    window: :calendar_year,
    reaches_back: true,
  }

  jurisdictions = Map.of_pairs<Text, Jurisdiction>([
    ("US", Jurisdiction { rates: [Rate { since: march(1), salary: 20 }] }),
    ("PT", Jurisdiction { rates: [Rate { since: march(1), salary: 30 }], thresholds: [threshold] }),
  ])

  fortnight = Period { first: march(2), last: march(15) }
  trip = Trip { jurisdiction: host, dates: Period { first: march(9), last: march(15) } }
  payment = Payment {
    id: "March",
    kind: :salary,
    paid_on: march(15),
    earned: fortnight,
    gross: 1000.00,
    recorded: [Recorded { jurisdiction: "US", share: 1000.00, withheld: 200.00 }],
  }

  tables = Tables { jurisdictions, policy: Policy { employer_percent: 80 } }
  case = Case { home: "US", calendar: Calendar { covers: fortnight, trips: [trip] }, payments: [payment] }
  report = work_location.correct(tables, case) catch problem {
    return if problem is :unknown_jurisdiction(name) { "add {name}: {problem}" } else { "refused" }
  }

  abroad = report.payments[0].shares[1]
  "{abroad.amount} is taxed {abroad.charge.host_tax}, employer {report.settlement.employer_owes}"
}

fn main() {
  Console.print(outcome("PT"))
  Console.print(outcome("XX"))
}
END

stet run src/main.stet > out
diff - out <<'END'
500.00 is taxed 150.00, employer 120.00
add XX: the tables have no jurisdiction XX
END

# This caller takes a warning apart.
sed 's/1600.00/9600.00/' "$library/example/case.json" > src/example/case.json
cat > src/main.stet <<'END'
import json
import acme/work_location { Case, Tables }

const tables: Str = embed "example/tables.json"
const case: Str = embed "example/case.json"

fn main() {
  report = work_location.correct(json.decode_strict<Tables>(tables), json.decode_strict<Case>(case))
  for warning in report.warnings {
    if warning is :withheld_more_than_gross(about) {
      Console.print("{about.id}: {about.withheld - about.gross} over")
    }
  }
}
END

stet run src/main.stet > out
diff - out <<'END'
March: 1600.00 over
April: 1600.00 over
May: 1600.00 over
END

# This caller adds bands and other pay in code, and reads the working.
cat > src/main.stet <<'END'
import json
import acme/work_location { Band, Case, OtherPay, Tables }

const tables_json: Str = embed "example/tables.json"
const case_json: Str = embed "example/case.json"

fn main() {
  var tables = json.decode_strict<Tables>(tables_json), case = json.decode_strict<Case>(case_json)
  tables.jurisdictions["PT"].rates[0].bands = [Band { over: 5000, percent: 45 }]
  case.other_pay = [OtherPay { jurisdiction: "PT", paid_on: case.payments[0].paid_on, amount: 1000 }]
  for part in work_location.correct(tables, case).bands[0].parts {
    Console.print("{part.pay} at {part.percent}")
  }
}
END

stet run src/main.stet > out
diff - out <<'END'
4000.00 at 25.0000
363.64 at 45.0000
END

# This caller builds a case without the employer's payment, and then supplies it.
sed 's/"jurisdiction": "US"/"jurisdiction": "PT"/' "$library/example/case.json" > src/example/case.json
cat > src/main.stet <<'END'
import json
import acme/work_location { Case, Tables }

const tables: Str = embed "example/tables.json"
const case_json: Str = embed "example/case.json"

fn unknown_for(case: Case) -> Text {
  warnings = work_location.correct(json.decode_strict<Tables>(tables), case).warnings
  if warnings is [:employer_payment_unknown(about)] { about.jurisdiction } else { "nowhere" }
}

fn main() {
  given = json.decode_strict<Case>(case_json)
  case = Case { home: "US", calendar: given.calendar, payments: given.payments }
  Console.print(unknown_for(case))
  Console.print(unknown_for(Case { ..case, employer_already_paid: 0 }))
}
END

stet run src/main.stet > out
diff - out <<'END'
PT
nowhere
END
