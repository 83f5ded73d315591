# Reviews

## 2027-01-08, at a6ade3f (after pooled credits)

**No bug found.**

### What I tried
- 4,000 random cases against my own Python model of README.md, NOTES.md and the ticket. They had tied
  pay dates, shared travel days, leap days, five starts to the tax year, rate changes, bands, other
  pay, and gross amounts from 0 to 10^11. A pool moved credit in 252. All findings, shares, tax,
  credits, workings, corrections and settlements agreed, as did the text's shares and corrections.
  Settled, shuffled and run again, each asked for nothing. The model left out warnings, which I tried
  only by hand.
- About 140 odd or damaged inputs: the largest windows and amounts, extra decimal places, nulls,
  repeated and misspelled names, bad dates, control characters, and files cut short or doubled. Also
  a full disk. None panicked or was misread.
- The library from another project, with pooling set in code, and its types through JSON and back.
- Size: 20,000 payments among 200 hosts with bands and pools took about 2 s and 530 MB. A calendar to
  9999-12-31 with 20 hosts took under 4 s.

### For the owner to decide
Each of these follows the rules as written, but could hurt a user, and none gets a warning. They use
the example's tables and case, with the changes named. "The allowance" is PT's only rate being
`{"since": "2026-01-01", "salary": 0, "bands": [{"over": 4000, "percent": 24}]}`.

1. **Should a missing payslip that was paid in arrears get a warning?** US takes 0% up to 8,000 a year
   and then 20%, and there are no trips. Salaries of 8,000 for December, January and February are paid
   on January 5, February 1 and February 28, rightly withholding 0, 1,600 and 1,600. Leave December's
   out, and the report refunds her 1,600.00. `year_pay_missing` looks at the days that salary was
   earned for, but bands go by the day it was paid.
2. **Should a host's bands warn of missing pay, as the home's do?** PT has the allowance and
   `"more_than": 0`. With the three salaries, PT's tax on April is 1,920.00. Start the calendar and
   the trip on April 1 and leave out March, and it's 960.00, since the allowance is used again.
3. **Should a pool warn that it has only part of the year?** As in 2, with US pooling, the three
   salaries have no extra cost. Start on April 1 and give March's share as PT's `other_pay`, which
   puts the tax right. The pool now has nowhere to go, so the extra cost is 563.81 and she owes 312.76.
4. **Should a pool stop at the home's tax on a share?** This is NOTES.md's open question. With US
   pooling and the allowance at 30%, 1,014.52 of the pool lapses and she owes 402.90, though US still
   takes 2,734.46 that year. I'd keep the limit, since March's US withholding would be negative
   without it.
5. **Should `other_pay` that comes after the payments silence `year_pay_missing`?** With bands for US,
   the example is warned of its missing January and February. An entry of 500 on December 31 changes
   no amount, and the warning goes.
6. **Should a later correction notice that it lacks an earlier one's payment?** With
   `employer_already_paid` at the example's 833.26 and the bonus left out, the employer gets 294.91
   back from her.
7. **Should withholding that's due above the gross get a warning?** With US at 50%, PT at 55% and no
   credit, 8,400.00 is due on April's 8,000.00. Only recorded withholding is checked.
8. **Should a pay date far from its earning period get a warning?** April's typed as 2062-04-30 moves
   2,000.00 of PT's tax to the year 2062.
9. **Should a short calendar warn when it changes only a finding?** With PT's `more_than` at 20, it's
   crossed on April 5. Start the calendar and the trip on April 1, and the report says April 21.

Three more were put to the owner after an earlier review, and still behave as NOTES.md says:
- April's payslip under a second id adds 2,000.00 to PT's tax.
- Under a calendar-year rule that reaches back, PT doesn't tax the December of a stay from December 1
  to March 31.
- With all of April off, its 8,000.00 stays at home, with a warning. One extra workday moves all of
  it to PT.
