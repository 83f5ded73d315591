# Reviews

The owner has settled all the questions in the two reviews of 2027-01-08. The first's question 1, and
the second's 1, 3, 6 and the first half of 4, were faults and are fixed. The rest need no change.

## 2027-01-08, at a6ade3f (after pooled credits)

**No bug found.**

### What I tried
- 4,000 random cases against my own Python model of README.md, NOTES.md and the ticket. They had tied
  pay dates, shared travel days, leap days, five starts to the tax year, rate changes, bands, other
  pay, and gross amounts from 0 to 10^11. A pool moved credit in 252. All findings, shares, tax,
  credits, workings, corrections and settlements agreed, as did the text's shares and corrections.
  Settled, shuffled and run again, each asked for nothing. The model left out warnings, which I tried
  only by hand.
- About 140 odd or damaged inputs: the largest windows and amounts, extra decimal places, nulls,
  repeated and misspelled names, bad dates, control characters, and files cut short or doubled. Also
  a full disk. None panicked or was misread.
- The library from another project, with pooling set in code, and its types through JSON and back.
- Size: 20,000 payments among 200 hosts with bands and pools took about 2 s and 530 MB. A calendar to
  9999-12-31 with 20 hosts took under 4 s.

### For the owner to decide
Each of these follows the rules as written, but could hurt a user, and none gets a warning. They use
the example's tables and case, with the changes named. "The allowance" is PT's only rate being
`{"since": "2026-01-01", "salary": 0, "bands": [{"over": 4000, "percent": 24}]}`.

1. **Should a missing payslip that was paid in arrears get a warning?** US takes 0% up to 8,000 a year
   and then 20%, and there are no trips. Salaries of 8,000 for December, January and February are paid
   on January 5, February 1 and February 28, rightly withholding 0, 1,600 and 1,600. Leave December's
   out, and the report refunds her 1,600.00. `year_pay_missing` looks at the days that salary was
   earned for, but bands go by the day it was paid.
2. **Should a host's bands warn of missing pay, as the home's do?** PT has the allowance and
   `"more_than": 0`. With the three salaries, PT's tax on April is 1,920.00. Start the calendar and
   the trip on April 1 and leave out March, and it's 960.00, since the allowance is used again.
3. **Should a pool warn that it has only part of the year?** As in 2, with US pooling, the three
   salaries have no extra cost. Start on April 1 and give March's share as PT's `other_pay`, which
   puts the tax right. The pool now has nowhere to go, so the extra cost is 563.81 and she owes 312.76.
4. **Should a pool stop at the home's tax on a share?** This is NOTES.md's open question. With US
   pooling and the allowance at 30%, 1,014.52 of the pool lapses and she owes 402.90, though US still
   takes 2,734.46 that year. I'd keep the limit, since March's US withholding would be negative
   without it.
5. **Should `other_pay` that comes after the payments silence `year_pay_missing`?** With bands for US,
   the example is warned of its missing January and February. An entry of 500 on December 31 changes
   no amount, and the warning goes.
6. **Should a later correction notice that it lacks an earlier one's payment?** With
   `employer_already_paid` at the example's 833.26 and the bonus left out, the employer gets 294.91
   back from her.
7. **Should withholding that's due above the gross get a warning?** With US at 50%, PT at 55% and no
   credit, 8,400.00 is due on April's 8,000.00. Only recorded withholding is checked.
8. **Should a pay date far from its earning period get a warning?** April's typed as 2062-04-30 moves
   2,000.00 of PT's tax to the year 2062.
9. **Should a short calendar warn when it changes only a finding?** With PT's `more_than` at 20, it's
   crossed on April 5. Start the calendar and the trip on April 1, and the report says April 21.

Three more were put to the owner after an earlier review, and still behave as NOTES.md says:
- April's payslip under a second id adds 2,000.00 to PT's tax.
- Under a calendar-year rule that reaches back, PT doesn't tax the December of a stay from December 1
  to March 31.
- With all of April off, its 8,000.00 stays at home, with a warning. One extra workday moves all of
  it to PT.

## 2027-01-08, at bc6adb8 (a second look at the same code)

**No bug found.**

### What I tried
- The warnings, which the last model left out: 6,000 random cases against my own Python model, which
  lists every window of every workday. Each of the six kinds came up in over 900 cases, and all their
  counts, dates and order agreed, as did the shares. In the 3,508 that asked for more calendar,
  supplying just those dates ended the request. In the other 2,492, adding 400 days of travel at each
  end moved no cent.
- 500 chains of four corrections, each settled before the next, with bands, pools, caps and savings.
  At every step, each party had paid what one direct correction asks. The last took all the travel
  back, and left both at 0.
- About 60 other ways to write the JSON, such as two windows in one, `{"exemption": false}`, amounts
  as strings or with exponents, timestamps, a byte-order mark, UTF-16 and Latin-1. Also pipes, a link,
  swapped files, the report as input, wide characters in ids, and amounts at the limit taxed at 100%.
  Each was read rightly or refused, but see 6 below.
- The library from another project, editing valid bands, rates, periods and amounts in place to make
  them invalid. Each panicked at the caller's edit, so none reached `correct`.
- Size: 20,000 rates with 20,000 payments took 2 s. As many thresholds, trips with days off, or
  50-year earning periods took under 1 s.

### For the owner to decide
These are besides the last review's. None breaks a written rule, and none gets a warning. They use the
example's tables and case, with the changes named. "Settled" means that `recorded` has been updated to
the example's report.

1. **Should a trip home take the work of her last day abroad?** GB's threshold is more than 29
   workdays and reaches back, the calendar runs to 2027-04-05, and her only trip is to GB from April
   13 to May 22. GB is due 5,830.10. Also list her time in US from May 22, the day she flew back, and
   GB is "not crossed" and due nothing. NOTES.md gives a shared day's work to the later trip, so
   listing time at home isn't the same as leaving it out.
2. **Should back pay hide a missing payslip?** Leave April's out, and add a salary of 300 earned from
   March 1 to May 31 and paid on June 30. `salary_missing` goes, and PT's change is 4,054.26, not
   6,054.26. README.md doesn't list this among what warnings can't reveal.
3. **Should a missing payslip get a warning when a correction takes pay away from a host?** Settled,
   her only trip turns out to be PT's, ending on April 24, and the calendar covers 2025 to 2027. PT
   has to give back 5,997.12. Without April's payslip it's 3,997.12, since `salary_missing` looks only
   at the days that a host still taxes. README.md doesn't list this either.
4. **Should `employer_already_paid` be checked against the payslips?** Settled, but with that optional
   field left out, the employer pays its 833.26 again, to her. With it typed as 83326, far more than
   all the withholding of 8,731.58, she owes 82,492.74.
5. **Should other pay that matches a payment's share get a warning?** With the last review's allowance,
   give March's 4,363.64 as PT's `other_pay` on March 31, and leave it there when March's payslip is
   added. PT's tax is 5,536.05, not 4,576.05.
6. **Should `tax_year_starts` need both its fields?** Either may be left out, and is then 1, so GB's
   `{"day": 6}` means January 6. With her only trip to GB from March 16 to May 24, and a calendar from
   2025-01-01, GB is then due 3,449.30, not 763.12.
7. **Should a home that no payslip names get a warning?** With `"home": "PT"`, US gives back all its
   7,440.00, she owes 2,160.00, and the employer nothing.
8. **Should a refusal of the tables name the jurisdiction?** With PT's salary rate at 250, it says
   `"jurisdictions.*.rates[0].salary": must be 0 to 100`. With no name or line, payroll has to search
   every jurisdiction.
