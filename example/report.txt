Thresholds
  GB, business visitor: more than 30 workdays in a tax year
    highest count 3, in 2026-04-06 to 2026-12-31
    not crossed
  PT, long stay: more than 60 days present in any 12-month period
    highest count 70, in 2026-01-01 to 2026-12-31
    crossed on 2026-05-15, and work is taxed from 2026-03-16

Payments
  payment   place  workdays     share  host tax  home tax    credit
  March     US           10  3,636.36      0.00    727.27      0.00
            PT           12  4,363.64  1,090.91    872.73    872.73
  April     US            0      0.00      0.00      0.00      0.00
            PT           20  8,000.00  2,000.00  1,600.00  1,600.00
  May       US            5  1,904.76      0.00    380.95      0.00
            PT           16  6,095.24  1,523.81  1,219.05  1,219.05
  H1 bonus  US           77  7,392.00      0.00  1,626.24      0.00
            PT           48  4,608.00  1,382.40  1,013.76  1,013.76

Corrections
  place  tax year  recorded pay  corrected pay  withheld       due     change
  PT     2026              0.00      23,066.88      0.00  5,997.12   5,997.12
  US     2026         36,000.00      12,933.12  7,440.00  2,734.46  -4,705.54

Settlement
  withholding now due              8,731.58
  had the employee stayed at home  7,440.00
  extra cost                       1,291.58
    borne by the employee            458.32
    borne by the employer            833.26
  already withheld                 7,440.00
    paid by the employer               0.00
  the employee owes                  458.32
  the employer owes                  833.26
