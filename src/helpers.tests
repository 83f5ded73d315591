// Short ways to write the values that tests need.
import time { Date }
import ./calendar { Trip }
import ./dates { Period }
import ./inputs { OtherPay, Payment, Recorded }
import ./money { Amount }
import ./withholding { PayKind }

pub fn date(text: Text) -> Date { Date.parse(text) else panic("a test's date is valid") }

pub fn period(first: Text, last: Text) -> Period { Period { first: date(first), last: date(last) } }

pub fn trip(jurisdiction: Text, first: Text, last: Text) -> Trip {
  Trip { jurisdiction, dates: period(first, last) }
}

// A payment that payroll recorded wholly at home.
pub fn paid_at(
  home: Text,
  id: Text,
  earned: Period,
  paid_on: Date,
  gross: Amount,
  withheld: Amount = 0,
  kind: PayKind = :salary,
) -> Payment {
  recorded = Recorded { jurisdiction: home, share: gross, withheld }
  Payment { id, kind, paid_on, earned, gross, recorded: [recorded] }
}

pub fn other_pay(jurisdiction: Text, paid_on: Text, amount: Amount) -> OtherPay {
  OtherPay { jurisdiction, paid_on: date(paid_on), amount }
}

// Draws a row of days, with # for true and . for false.
pub fn drawn(days: [Bool]) -> Text {
  days.map(day => if day { "#" } else { "." }).join("")
}
