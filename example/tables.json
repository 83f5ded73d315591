{
  "policy": { "employer_percent": 80, "deductible": 250.00, "employer_cap": 10000.00 },
  "jurisdictions": {
    "US": {
      "rates": [{ "since": "2026-01-01", "salary": 20, "bonus": 22 }],
      "credits": { "PT": { "credit": 100 }, "GB": "exemption" }
    },
    "PT": {
      "rates": [{ "since": "2026-01-01", "salary": 25, "bonus": 30 }],
      "thresholds": [
        {
          "name": "long stay",
          "counts": "presence",
          "more_than": 60,
          "window": { "rolling_months": 12 },
          "reaches_back": true
        }
      ]
    },
    "GB": {
      "tax_year_starts": { "month": 4, "day": 6 },
      "rates": [{ "since": "2025-04-06", "salary": 40 }],
      "thresholds": [
        {
          "name": "business visitor",
          "counts": "workdays",
          "more_than": 30,
          "window": "tax_year",
          "reaches_back": false
        }
      ]
    }
  }
}
