{
  "home": "US",
  "employer_already_paid": 833.26,
  "calendar": {
    "covers": { "first": "2026-01-01", "last": "2026-12-31" },
    "trips": [
      { "jurisdiction": "PT", "dates": { "first": "2026-03-09", "last": "2026-05-24" } },
      { "jurisdiction": "GB", "dates": { "first": "2026-05-24", "last": "2026-05-27" } }
    ],
    "days_off": [
      { "first": "2026-01-01", "last": "2026-01-02" },
      { "first": "2026-04-03", "last": "2026-04-06" }
    ]
  },
  "payments": [
    {
      "id": "March",
      "kind": "salary",
      "paid_on": "2026-03-31",
      "earned": { "first": "2026-03-01", "last": "2026-03-31" },
      "gross": 8000.00,
      "recorded": [
        { "jurisdiction": "US", "share": 3636.36, "withheld": 727.27 },
        { "jurisdiction": "PT", "share": 4363.64, "withheld": 1090.91 }
      ]
    },
    {
      "id": "April",
      "kind": "salary",
      "paid_on": "2026-04-30",
      "earned": { "first": "2026-04-01", "last": "2026-04-30" },
      "gross": 8000.00,
      "recorded": [
        { "jurisdiction": "US", "share": 0.00, "withheld": 0.00 },
        { "jurisdiction": "PT", "share": 8000.00, "withheld": 2000.00 }
      ]
    },
    {
      "id": "May",
      "kind": "salary",
      "paid_on": "2026-05-29",
      "earned": { "first": "2026-05-01", "last": "2026-05-31" },
      "gross": 8000.00,
      "recorded": [
        { "jurisdiction": "US", "share": 1904.76, "withheld": 380.95 },
        { "jurisdiction": "PT", "share": 6095.24, "withheld": 1523.81 }
      ]
    },
    {
      "id": "H1 bonus",
      "kind": "bonus",
      "paid_on": "2026-09-15",
      "earned": { "first": "2026-01-01", "last": "2026-06-30" },
      "gross": 12000.00,
      "recorded": [
        { "jurisdiction": "US", "share": 7392.00, "withheld": 1626.24 },
        { "jurisdiction": "PT", "share": 4608.00, "withheld": 1382.40 }
      ]
    }
  ]
}
