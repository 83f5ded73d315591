# Notes

## Open questions
None.

## Rules that must always hold
1. No cent of pay is lost or made up: each payment's location shares sum to its gross amount.
2. Pay follows the workdays of the period in which it was earned. The day on which a bonus was paid
   never moves it.
3. No crossed threshold is missed, whichever of the rule's windows it was crossed in, and no place
   taxes a day without one.
4. A credit never exceeds the home tax on the same pay, so withholding is never negative.
5. The employee's part and the employer's part add up to the extra cost, and neither pays more than
   the policy says.
6. Nobody pays twice: once a correction is settled, running it again asks for nothing more.
7. Without a warning about earlier history or later travel, no travel before or after the calendar
   could change any share.
8. Without a warning about missing salary, every workday that a host taxes, or that she worked with
   a host that's on the payslips, is in some salary's earning period.
9. Warnings change no finding, amount or refusal.
10. No band is used twice or skipped. Where a jurisdiction's whole tax year goes through one rate's
    bands, with no other pay, its tax before credits is what those bands give on the year's total, to
    within half a cent for each payment.
11. The order in which payments or other pay are listed changes no amount.
12. Bands and other pay change no finding or share.
13. No host tax is credited twice. In each of the home's tax years, a host's credits total no more
    than the table's percentage of each of its taxes, rounded, added up.
14. Pooling never lowers a credit, and changes no finding, share, tax before credits, working or
    warning.
15. Where a case with trips home is accepted, its report is the same as without them.

## Other rules
- Any part of a day on a trip is a day of presence, including weekends and days off.
- One trip may begin on the day that another ends. That day is presence in both places. Between hosts
  its work goes to the later trip, and a trip home never takes it from a host.
- Any other overlap is refused, as are two trips with the same dates, even if one is a trip home.
- An extra workday is worked even during days off.
- A run of months ends just before the same day of its last month, or with that month if it has no
  such day. So one month from January 31 ends on February's last day.
- Reaching back stops at the crossed window's first day. So the December part of an unbroken stay
  that goes over a calendar-year limit in March is untaxed.
- A finding names the first window with the highest count, cut off at the calendar's ends. It never
  names a rolling window that starts before the calendar.
- A window or a tax year stops at 0000-01-01 and 9999-12-31, even when the delay moves it back. So no
  warning asks for travel or salary beyond them, since nothing more could be supplied.
- A tax year can't begin on February 29, and is named by the calendar year in which it begins.
- The pay date chooses a payment's rates and its tax year, though never its shares.
- Pay for a period with no workdays stays at home.
- Odd cents go to the shares with the largest remainders. A tie goes to the home, and then by name.
- Tax is rounded once for each payment and jurisdiction, however many bands it crosses, to the
  nearest cent and half a cent up.
- Where ids decide which payment counts first, they're compared byte by byte. So "10" comes before
  "9", and "Z" before "a".
- The working counts the pay below the first `over` as a band, and keeps bands with equal percentages
  apart. A gross or a host's share of 0 still goes through the bands: it has a working with no band
  in it, and can raise `year_pay_missing`.
- Other pay in a host doesn't add to the home's total, so pay that both count needs an entry for each.
  Equal entries all count, and one for a place that taxes nothing is accepted.
- A credit is limited for each payment and host. What's cut off is lost, unless the home pools
  credits, and even then it never goes to another host or another of the home's tax years.
- Whether a payment lost credit is judged for each host. So one that lost some of one host's credit
  can still draw on another host's pool.
- A pool has only the case's payments. Other pay neither adds to it nor draws on it.
- Costs and savings are netted over the whole case, and the deductible and the cap apply once to it.
  So a later correction has to list the earlier one's payments too.
- `employer_already_paid` may be left out, but a `null` for it is refused.
- Equal payslips under two ids, and a threshold that can't be crossed, are accepted with no
  warning of their own, since both can be meant. Such a threshold's windows still need history.
- These are refused: a date in the calendar or an earning period that `covers` leaves out, a name
  that the tables lack (even in the home's credits), a rate that's needed and missing, two rates
  from one day, a repeated payment id, recorded shares that don't sum to the gross, an unknown JSON
  field, bands whose amounts aren't above 0 and strictly rising (even in a rate that's never used),
  negative pay, other pay or withholding, and a case whose amounts, with its other pay, total over
  10^16, where cents could overflow.
