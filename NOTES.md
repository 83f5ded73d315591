# Notes

## Rules that must always hold
1. No cent of pay is lost or made up: each payment's location shares sum to its gross amount.
2. Pay follows the workdays of the period in which it was earned. The day on which it was paid never
   moves it.
3. No crossed threshold is missed, whichever of the rule's windows it was crossed in, and no place
   taxes a day without one.
4. No band is used twice or skipped. Where a jurisdiction's whole tax year goes through one rate's
   bands, with no other pay, its tax before credits is what those bands give on the year's total, to
   within half a cent for each payment.
5. A credit only offsets tax that both places take. It never exceeds the home tax on the same pay, so
   withholding is never negative. In each of the home's tax years, a host's credits total no more
   than the table's percentage of each of its taxes, rounded, added up.
6. The employee's part and the employer's part add up to the extra cost, and neither pays more than
   the policy says.
7. Nobody pays twice: once a correction is settled, running it again asks for nothing more.
8. Without a warning about earlier history or later travel, no travel before or after the calendar
   could change any share.
9. Without a warning about missing salary, every workday that a host taxes, or that she worked with
   a host that's on the payslips, is in some salary's earning period.
10. No stage changes another's answer. Bands and other pay change no finding or share. Pooling never
    lowers a credit, and changes no finding, share, tax before credits, working or warning. Warnings
    change no finding, amount or refusal.
11. The same facts give the same answer. The order in which payments or other pay are listed changes
    no amount, and a case with trips home, if it's accepted, has the same report as without them.

## Other rules
- Any part of a day on a trip is a day of presence, including weekends and days off.
- One trip may begin on the day that another ends, and that day is presence in both places. Any other
  overlap is refused, as are two trips with the same dates, even if one is a trip home.
- An extra workday is worked even during days off. One that's listed twice counts once.
- A run of months ends just before the same day of its last month, or with that month if it has no
  such day. So one month from January 31 ends on February's last day.
- A finding's busiest window is cut off at the calendar's ends. It's never a rolling window that
  starts before the calendar.
- A window or a tax year stops at 0000-01-01 and 9999-12-31, even when the delay moves it back. So no
  warning asks for travel or salary beyond them, since nothing more could be supplied.
- A tax year can't begin on February 29, and is named by the calendar year in which it begins.
- Odd cents go to the shares with the largest remainders. A tie goes to the home, and then by name.
- Tax is rounded to the nearest cent, and half a cent up.
- Where ids decide which payment counts first, they're compared byte by byte. So "10" comes before
  "9", and "Z" before "a".
- The working counts the pay below the first `over` as a band, and keeps bands with equal percentages
  apart. A gross or a host's share of 0 still goes through the bands: it has a working with no band
  in it, and can raise `year_pay_missing`.
- Equal entries of other pay all count, and one for a place that taxes nothing is accepted. Other pay
  neither adds to a pool nor draws on it.
- Whether a payment lost credit is judged for each host. So one that lost some of one host's credit
  can still draw on another host's pool.
- These are refused: a date in the calendar or an earning period that `covers` leaves out, a name
  that the tables lack (even in the home's credits), a rate that's needed and missing, two rates
  from one day, an invalid rate even if it's never used, a repeated payment id, recorded shares that
  don't sum to the gross, an unknown JSON field, a `null` for `employer_already_paid`, negative pay,
  other pay or withholding, and a case whose amounts, with its other pay, total over 10^16, where
  cents could overflow.
