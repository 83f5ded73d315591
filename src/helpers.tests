// Short ways to write the values that tests need.
import time { Date }
import ./calendar { Trip }
import ./dates { Period }
import ./inputs { OtherPay }
import ./money { Amount }

pub fn date(text: Text) -> Date { Date.parse(text) else panic("a test's date is valid") }

pub fn period(first: Text, last: Text) -> Period { Period { first: date(first), last: date(last) } }

pub fn trip(jurisdiction: Text, first: Text, last: Text) -> Trip {
  Trip { jurisdiction, dates: period(first, last) }
}

pub fn other_pay(jurisdiction: Text, paid_on: Text, amount: Amount) -> OtherPay {
  OtherPay { jurisdiction, paid_on: date(paid_on), amount }
}

// Draws a row of days, with # for true and . for false.
pub fn drawn(days: [Bool]) -> Text {
  days.map(day => if day { "#" } else { "." }).join("")
}
