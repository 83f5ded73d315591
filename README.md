# Work Location Corrected

An employee mentions that she worked abroad last spring, but payroll has already paid her, and
withheld tax, as if she had never left. This library and its small command work out how to put that
right. They find which places can tax her work, split each salary and bonus among those places,
correct the withholding for each, and divide any extra cost between her and the employer.

The program knows no tax law. The payroll team supplies its own *tables* of day thresholds, rates,
credits and company policy, and a *case*, which is one employee's corrected calendar and payslips.

In this page, "she" is that employee. A *jurisdiction*, or place, is a country or state that taxes
pay. Her *home* is the one where she lives, and it taxes all of her pay. A *host* is any other that
she visits. It taxes her work there only if her days there cross one of its *thresholds*. The home
may then give a *credit*, which lowers its own tax on the same pay.

## Making a correction

In the example, her home is the US. She spent ten weeks in Portugal (PT) and four days in Britain
(GB), but three salaries and a bonus were all recorded in the US. The figures in its
[tables](example/tables.json) and its [case](example/case.json) are made up. Run it from this folder:

```console
$ stet build
$ tmp/main example/tables.json example/case.json
Thresholds
  GB, business visitor: more than 30 workdays in a tax year
    highest count 3, in 2026-04-06 to 2026-12-31
    not crossed
  PT, long stay: more than 60 days present in any 12-month period
    highest count 70, in 2026-01-01 to 2026-12-31
    crossed on 2026-05-15, and work is taxed from 2026-03-16

Payments
  payment   place  workdays     share  host tax  home tax    credit
  March     US           10  3,636.36      0.00    727.27      0.00
            PT           12  4,363.64  1,090.91    872.73    872.73
  April     US            0      0.00      0.00      0.00      0.00
            PT           20  8,000.00  2,000.00  1,600.00  1,600.00
  May       US            5  1,904.76      0.00    380.95      0.00
            PT           16  6,095.24  1,523.81  1,219.05  1,219.05
  H1 bonus  US           77  7,392.00      0.00  1,626.24      0.00
            PT           48  4,608.00  1,382.40  1,013.76  1,013.76

Corrections
  place  tax year  recorded pay  corrected pay  withheld       due     change
  PT     2026              0.00      23,066.88      0.00  5,997.12   5,997.12
  US     2026         36,000.00      12,933.12  7,440.00  2,734.46  -4,705.54

Settlement
  withholding now due              8,731.58
  had the employee stayed at home  7,440.00
  extra cost                       1,291.58
    borne by the employee            458.32
    borne by the employer            833.26
  already withheld                 7,440.00
    paid by the employer               0.00
  the employee owes                  458.32
  the employer owes                  833.26
```

She crossed PT's threshold, which reaches back to her first day there, but not GB's. So each payment
is split between US and PT, by the workdays of the period in which it was earned. PT takes more than
US credits, and that leaves an extra cost of 1,291.58. Under this company's policy she bears the
first 250.00, and the employer bears 80% of the rest.

The program only prints the report. Payroll then acts on it:

1. **Deal with any [warnings](#warnings).** They come first in a report, and this one has none.
2. **Make the corrections.** There's one for each place and tax year, and a payment belongs to the tax
   year of its pay date. Report the corrected pay, remit a positive change and reclaim a negative
   one. Here payroll remits 5,997.12 to PT, and reclaims 4,705.54 from US.
3. **Collect the settlement,** which pays for those changes. Here she pays 458.32, and the employer
   pays 833.26. Anyone who owes a negative amount gets money back.
4. **Record it in the case,** so that nobody pays twice. Set each payment's `recorded` to its shares
   under "Payments". A host's `withheld` is its host tax. The home's is the home tax on all of that
   payment's shares, less their credits. Then add what the employer owed, even if it's negative, to
   `employer_already_paid`. If you run the case again now, it asks for nothing.

## Making a later correction

If the facts change again, edit the case that you recorded, and run it again. Keep all of the earlier
correction's payments in it, because costs and savings are netted over the whole case, and the
policy's deductible and cap apply to it just once.

[example/later_case.json](example/later_case.json) is the example after step 4, with one new fact: she
reached Portugal a week earlier, on March 9. The end of its report asks only for the difference:

```console
$ tmp/main example/tables.json example/later_case.json | sed -n '/^Corrections/,$p'
Corrections
  place  tax year  recorded pay  corrected pay  withheld       due   change
  PT     2026         23,066.88      25,365.06  5,997.12  6,595.67   598.55
  US     2026         12,933.12      10,634.94  2,734.46  2,265.23  -469.23

Settlement
  withholding now due              8,860.90
  had the employee stayed at home  7,440.00
  extra cost                       1,420.90
    borne by the employee            484.18
    borne by the employer            936.72
  already withheld                 8,731.58
    paid by the employer             833.26
  the employee owes                   25.86
  the employer owes                  103.46
```

## The command

    tmp/main TABLES CASE [--json]

With `--json` it prints the report as JSON, which is how programs in other languages use it. It exits
with 1 if it refuses the input, 2 for a wrong argument or an unreadable file, and 3 if output was lost.

## The library

`work_location.correct(tables, case)` returns a `Report`, or fails with a `Problem`. It does no input
or output. Add it to your project with `stet add DIR acme/work_location`, where DIR is this folder
and `acme` is any scope that you choose. `stet doc work_location.stet`, run here, lists its types.
You can build them in code, or read them from JSON:

```stet
import json
import acme/work_location { Case, Tables }

const tables: Str = embed "example/tables.json"
const case: Str = embed "example/case.json"

fn main() {
  report = work_location.correct(json.decode_strict<Tables>(tables), json.decode_strict<Case>(case))
  for row in report.corrections { Console.print("{row.jurisdiction} {row.tax_year}: {row.change}") }
}
```

## What to supply

Amounts have at most two decimal places, and percentages four. A period is `{"first", "last"}` and
includes both days.

**The tables** ([example](example/tables.json)) have a `policy`, and `jurisdictions` by name, each with:

| Field | Meaning |
|-|-|
| `rates` | A `salary` percentage, and optionally a `bonus` one and [`bands`](#bands), for what's paid `since` a date |
| `tax_year_starts` | A `month` and a `day`, which are both needed. It's January 1 if it's left out altogether |
| `thresholds` | When a visitor becomes taxable. Crossing any one is enough, and a place that she visited needs at least one. `"more_than": 0` taxes every day |
| `credits` | What a resident is let off, by host: `{"credit": 100}` for that percentage of the host's tax, or `"exemption"`. A host that's left out earns nothing |
| `pools_credits` | Whether a resident's credits are [pooled](#pooled-credits) over the tax year. It's `false` if it's left out, and only the home's matters |

A threshold has a `name`, `counts` either `"presence"` or `"workdays"`, and is crossed by `more_than`
that many in one `window`: `"calendar_year"`, `"tax_year"`, `{"rolling_days": N}` or
`{"rolling_months": N}`. With `reaches_back`, all of her work there in that window is taxable, and
otherwise just the work from the day that went over. Any other work stays with her home, such as the
December part of a stay that goes over a calendar year's limit in March. The report has a *finding*
for each threshold of each host, which says whether it was crossed, and when.

The home taxes each whole payment, each host taxes its share, and a credit is limited to the home's
tax on that share. The extra cost is the total less what staying at home would have cost. Under the
`policy` she bears an optional `deductible`, and the employer bears `employer_percent` of the rest,
up to an optional `employer_cap`. `savings_go_to` is `"employee"` (tax protection, the default) or
`"employer"` (tax equalization).

**The case** ([example](example/case.json)) is one employee's:

| Field | Meaning |
|-|-|
| `home` | Her home jurisdiction |
| `calendar` | The period that it `covers`, and optionally her `trips`, `workweek` (`["mon", …, "fri"]` by default), `days_off` (periods) and `extra_workdays` (dates) |
| `payments` | Each has an `id`, a `kind` (`"salary"` or `"bonus"`), `paid_on`, the period in which it was `earned`, its `gross`, and what was `recorded`: each jurisdiction's `share` and what was `withheld` for it |
| `employer_already_paid` | Optional: what the employer bore under earlier corrections. If it's left out (`none`, in code), it counts as 0 and may get a [warning](#warnings). Keep it up to date for a [later correction](#making-a-later-correction) |
| `other_pay` | Optional: pay that uses up bands and isn't in `payments`, each with a `jurisdiction`, `paid_on` and an `amount` |

Her time at home needn't be listed. If it is, that *trip home* changes nothing in the report, so a
host keeps the work of the day that she flew back. [NOTES.md](NOTES.md) has the finer rules.

## Bands

A rate can have *bands*, so that its percentage changes as the year's pay adds up:

    {"since": "2026-01-01", "salary": 0, "bands": [{"over": 4000, "percent": 25}, {"over": 15000, "percent": 45}]}

Each percentage applies to the year's pay above its `over`, up to the next band's, and `salary`
applies below the first. So 0 gives an allowance at the bottom, or a ceiling at the top. The amounts
have to be above 0 and strictly rising. Like a negative amount, bands that aren't are refused when
they're read from JSON, and panic if you build them in code.

Each jurisdiction keeps a running total, from 0 in each of its tax years. The home counts each whole
gross, and a host its corrected shares. Payments count by pay date, then salary before bonus, then
id, and each is taxed on top of the total so far. A bonus with its own percentage stays flat, but
adds to the total. The total carries on when a new rate begins.

An entry of `other_pay` adds to just its jurisdiction's total, before that day's payments. It's never
taxed or reallocated, and its date needn't be in the calendar.

Wherever a payment goes through bands, the report shows the *working*, which is how much of it fell in
each band. Workings are in the order of the payments and their shares, and the home's is for the whole
gross. The text has them in a "Bands" section, if there are any. `Report.bands` has them as data, and
so does the JSON's `bands` list, which is always there:

    {"id": "May", "jurisdiction": "PT", "tax_year": 2026, "total_before": 12363.64,
     "parts": [{"pay": 2636.36, "percent": 25.0000}, {"pay": 3458.88, "percent": 45.0000}]}

## Pooled credits

A host with an allowance takes little from the first payment and a lot from later ones, whose credits
are then cut off at the home's tax. If the home has `"pools_credits": true`, what's cut off goes into
a pool: that's the table's percentage of the host's tax, rounded, less the credit given. Each host has
one pool for each of the home's tax years, and the pay date puts a payment in a year.

The pool goes to that host's shares of that year's payments that lost nothing, earliest first, in the
order in which payments count for bands. So credit can move to an earlier payment or a later one.
**Each share is filled only up to the home's tax on it,** and what the year doesn't use lapses. An
exemption, or a host that the home's credits leave out, has no pool.

A share's `credit` includes what it got from the pool, so it can be more than that share's host tax.
The home's corrections and the settlement follow from those credits.

## Warnings

The program can't know the facts that it wasn't given, so it warns where the input is too thin to
trust the answer. A warning changes no finding or amount, and the exit code is still 0. An *untaxed
workday* is one that she worked with a host, and that none of that host's thresholds taxes. A place
is *on the payslips* if it isn't her home, and some payment records a share or withholding above 0
for it. The case's *delay* is the fewest days from any salary's last earning day to its pay date, but
at least 0 and at most 31. It's 0 with no salary.

| `kind` | When | Its facts | What to do |
|-|-|-|-|
| `earlier_history_needed` | An untaxed workday is in a window, of one of its host's thresholds, that begins before the calendar | `jurisdiction`, the number of such `workdays`, and the earliest day that those `windows_begin` | Supply the calendar from that day |
| `later_travel_could_reach_back` | An untaxed workday is in a window, of one of its host's thresholds that reaches back, that ends after the calendar | `jurisdiction`, the number of such `workdays`, and the latest day that those `windows_end` | Supply the calendar through that day, once the travel is known |
| `salary_missing` | A workday that a host taxes, or that she worked with a host that's on the payslips, is in no salary's earning period. A bonus doesn't count | `jurisdiction`, the number of such `workdays`, and the `first` and the `last` | Supply the missing payslips |
| `no_workdays` | A payment's earning period has no workdays, so it stays at home, though she was with a host on some day of it | The payment's `id` | Check the workweek and the days off |
| `withheld_more_than_gross` | A payment's recorded withholding totals more than its gross | The payment's `id`, that total as `withheld`, and its `gross` | Check the payslip. An adjusting one can rightly look like this |
| `year_pay_missing` | A payment goes through the home's bands, the home has no `other_pay` in that tax year, and a day that it relies on is in no salary's earning period. Those are the days from the year's first to the one before the payment, all moved back by the delay | The `tax_year`, and the `first` such day, which can be before that year | Supply the missing payslips, or the home's `other_pay`. An entry of 0 says that there was none |
| `employer_payment_unknown` | `employer_already_paid` is left out, and some place is on the payslips | `jurisdiction`, the first such place by name | Supply what the employer has already borne, or 0 if nothing |

Every window counts, whether or not it could still be crossed. Each kind gives at most one warning
for a host, payment or tax year, and the last kind one for the whole case. They're listed by kind,
and then by host name, in the payments' order or by year.

The text report begins with them, if there are any. `Report.warnings` has them as data, and so does
the JSON's `warnings` list, which is always there:

    {"kind": "earlier_history_needed", "jurisdiction": "GB", "workdays": 2, "windows_begin": "2025-04-06"}

**A report without warnings is still only as right as its input.** Warnings can't reveal:
- a missing trip or bonus, or `other_pay` that's incomplete
- a missing payslip whose days back pay covers, or whose trip was removed, or that was paid with
  another delay than the case's
- that a host has tax to give back, if every payslip that records it is missing
- a payment that an earlier correction listed, and this case leaves out
- pay that's listed twice, under two ids or as both a payment and `other_pay`
- pay from outside the calendar that a host's bands or a pool should have counted
- a mistyped date, amount or home.

## Limits

- There's no gross-up: what the employer pays isn't itself taxed.
- Bands are for the whole tax year, so an allowance goes to the first pay, and isn't spread by month.
- All amounts are in one currency.
- She has one home for the whole calendar.
- No threshold weights the days of earlier years.

## What's proved, and what's tested

Stet's compiler checks a proved rule for every possible input, while a test tries only some.

These are proved of every report that `correct` returns. They cover only the travel and pay that the
case lists, so a "year" is just the case's part of it. If you split a year between two cases, they
share no pool, and the second uses the bands again unless you give it `other_pay`.
[There may be no warning](#warnings).
- **The input.** The calendar covers every trip and earning period, and the tables have every
  jurisdiction that a payslip or other pay names, so none of these is silently left out.
- **Findings.** Each threshold of each host that she visited has one. It's reported as crossed
  exactly when some window goes over, whether that's a calendar year, a tax year, or a run of days
  or months from any date. The days are counted as the calendar's trips, workweek, days off and
  extra workdays say. `crossed_on` is the first day that went over, `taxed_from` is the first workday
  that's taxed, and `busiest_window` is a window with the highest count, `most_days`.
- **Trips home.** None takes a day's work from a host. Of the hosts that share a workday, the one
  with the last trip gets its work.
- **A short calendar.** Without a warning about earlier history or later travel, each host taxes the
  same workdays of the calendar, whatever she did before or after it. The findings could still
  change: days outside the calendar count as none abroad, so a crossing can be missed or dated late.
- **Missing salary.** Each workday that a host taxes, or that she worked with a host that's on the
  payslips, is in a salary's earning period, or else between the dates of a `salary_missing` warning
  for that host.
- **No workdays.** A payment gets a warning if its earning period has a day with a host and no
  workday.
- **Too much withheld.** A payment gets a warning, with both amounts, if its withholding totals more
  than its gross.
- **A gap in the year's salary.** A tax year gets a warning if a payment goes through the home's bands
  and an earlier day of that year, moved back by the delay, is in no salary's earning period, unless
  the home has other pay in that year. The warning's date is no later than that moved day.
- **A forgotten settlement.** If `employer_already_paid` is left out and some place is on the
  payslips, a warning names the first such place.
- **Shares.** Every payment is in the report, and its shares sum to its gross amount. A host has
  just those workdays of the earning period that she worked there and that one of its thresholds
  reaches, and the home has the rest, whatever the pay date. Each share is less than a cent from its
  exact fraction, and pay for no workdays stays at home.
- **Tax.** The home taxes the whole payment and each host its share, at the latest rate that had
  begun on the pay date. With bands, the pay is taxed on top of the jurisdiction's total for the year
  so far, other pay included, and the tax is rounded once.
- **Credits.** Each credit is what the home's table gives, up to the home's tax on that share. With
  pooling, what's cut off anywhere in the home's tax year then fills that host's other shares up to
  the same limit, earliest first. So pooling never lowers a credit, and what's due is never negative.
- **No host tax is credited twice.** Where the table credits a percentage, a host's credits in each
  of the home's tax years total no more than that percentage of each of its taxes, rounded, added up.
  With pooling they total exactly that, or the home's tax on that host's shares if that's less.
- **No band is used twice or skipped.** Where a jurisdiction's whole tax year goes through one rate's
  bands, with no other pay, its tax before credits is what those bands give on the year's total, to
  within half a cent for each payment.
- **Order.** Given the same shares, the order in which payments and other pay are listed changes no
  jurisdiction's tax on a payment, before credits.
- **The working.** Wherever a payment goes through bands, it has a working with the right tax year
  and total before it, whose parts add up to the pay and come to the tax.
- **Corrections.** Each has the pay and tax of the payments in its jurisdiction and tax year. None
  is repeated, and none is missing unless all of its amounts would be 0.
- **The settlement.** The extra cost is all that's due, less the home's tax on all the payments before
  credits. The employer bears what the policy says, and she bears the rest. What the two owe adds up
  to the corrections' changes. If what's due has been withheld and the employer has paid its part,
  neither owes anything.

Those claims are on `correct` in [work_location.stet](work_location.stet), and on the functions that
they name, such as `Policy.divide`. The one about order is `order_changes_no_tax` in
[src/rules/bands.stet](src/rules/bands.stet). That folder defines the main terms.
The proofs rely on what Stet's library claims of dates and decimals. They stop at the
`Report`, and say nothing of a call that's refused or panics.

These are only tested, by examples and on random cases:
- Valid input gets a report.
- No warning is needless or repeated, and the warnings have the right order, counts and dates.
- Without a warning about earlier history or later travel, such travel moves no odd cent.
- The whole report, with its warnings and odd cents, is the same without the trips home.
- A case that's run again after settling finds the same amounts due, and so asks for nothing. If it
  leaves out `employer_already_paid`, it asks for nothing or has a warning.
- The order of payments and other pay changes no other amount, such as a share's odd cent or a pooled
  credit.
- Turning pooling on changes no finding, share, tax before credits, working or warning.
- Bands and other pay change no finding or share, and other pay changes nothing without bands.
- Each part of a working is one band's, no working is needless, and the workings are in order.
- No finding is repeated, the first of several busiest windows is named, and the findings and
  corrections are in order.

Examples alone test who gets an odd cent, the other refusals and which of several is given, the
weekdays' names, reading JSON, the command's text and JSON, and use from another project. The tests
also run this page's examples. Ranges, indexes and overflow are checked at run time.

The random cases are of a few weeks, or of two to four years with rules such as 183 days in any 12
months. Their warnings, findings, shares, tax, credits, working and corrections are also compared
with a slow, plain version.

test/large.py runs a 50-year career in 200 places, calendars of 10,000 years, and 20,000 payments
through 10,000 bands or five hosts' pools, which take up to about 1.5 s and 370 MB.
