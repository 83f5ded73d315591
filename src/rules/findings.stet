// Which thresholds a report has to test, and which place then taxes each workday.
part of rules

pub spec fn exposure(
  case: Case,
  name: Str,
  host_table: Jurisdiction,
  threshold: Threshold,
) -> Exposure {
  Exposure {
    threshold,
    calendar: case.calendar,
    home: case.home,
    host: name,
    tax_year_starts: host_table.tax_year_starts,
  }
}

// Each threshold of each place that she visited has a finding, and every finding is right.
pub spec fn are_findings(findings: [Finding], tables: Tables, case: Case) -> Bool {
  (every finding in findings { is_finding(finding, tables, case) })
    and every trip in case.calendar.trips {
      trip.jurisdiction == case.home or is_tested(trip.jurisdiction, findings, tables)
    }
}

pub spec fn is_finding(finding: Finding, tables: Tables, case: Case) -> Bool {
  name = finding.jurisdiction
  name != case.home
    and case.calendar.visits(name)
    and tables.jurisdictions.get(name) is some(host_table)
    and host_table.thresholds.has(finding.threshold)
    and exposure(case, name, host_table, finding.threshold).is_reported_by(finding)
}

pub spec fn is_tested(name: Str, findings: [Finding], tables: Tables) -> Bool {
  tables.jurisdictions.get(name) is some(host_table)
    and host_table.thresholds.size > 0
    and every threshold in host_table.thresholds {
      any finding in findings {
        finding.jurisdiction == name and finding.threshold == threshold
      }
    }
}

// Crossing any one of a host's thresholds is enough.
pub spec fn host_taxes(name: Str, day: Int, tables: Tables, case: Case) -> Bool {
  opaque
  tables.jurisdictions.get(name) is some(host_table) and any threshold in host_table.thresholds {
    exposure(case, name, host_table, threshold).taxes(day)
  }
}

// A workday that no host taxes stays at home.
pub spec fn is_taxed_in(name: Str, day: Int, tables: Tables, case: Case) -> Bool {
  opaque
  if name != case.home { return host_taxes(name, day, tables, case) }
  case.calendar.is_workday(case.calendar.covers.nth(day)) and every trip in case.calendar.trips {
    trip.jurisdiction == case.home or not host_taxes(trip.jurisdiction, day, tables, case)
  }
}
