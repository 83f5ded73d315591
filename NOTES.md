# Notes

## Open questions
SPEC.md is a short brief, so these were decided without the owner.
- **What is the extra cost measured from?** From what the tables would have withheld had she stayed
  at home, as is usual in tax protection, and not from what the payslips withheld. So the employer
  doesn't pay for tax that she owed anyway and that a payslip missed.
- **How far back is "the first day"?** The first day of each window in which the threshold was
  crossed. An earlier visit that shares no such window stays untaxed.
- **What about days outside the calendar?** They count as no days abroad, though a window may run
  past either end. Payroll has to supply enough history, and run the case again after later travel.
- **Is the employer's payment itself taxed?** It often is, but no gross-up is worked out here.
- **Are flat rates and one currency enough?** There are no brackets, allowances or exchange rates,
  no thresholds that weight earlier years, and the employee has one home for the whole calendar.

## Rules that must always hold
1. No cent of pay is lost or made up: each payment's location shares sum to its gross amount.
2. Pay follows the workdays of the period in which it was earned. The day on which a bonus was paid
   never moves it.
3. No crossed threshold is missed, whichever of the rule's windows it was crossed in, and no place
   taxes a day without one.
4. A credit never exceeds the home tax on the same pay, so withholding is never negative.
5. The employee's part and the employer's part add up to the extra cost, and neither pays more than
   the policy says.
6. Nobody pays twice: once a correction is settled, running it again asks for nothing more.
