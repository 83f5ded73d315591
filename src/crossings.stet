// Tests each threshold of each host that she visited, and gives the hosts the workdays they tax.
import ./allocation { Assignment }
import ./calendar { Diary, Place, home_place }
import ./inputs { Case, Problem, Tables }
import ./rules
import ./thresholds { Finding }

part proofs/crossings

pub spec fn is_diary_of(diary: Diary, case: Case) -> Bool {
  diary.follows(case.calendar) and calendar.are_places(diary.places, case.calendar, case.home)
}

// Each workday is assigned to one place, which is the one that the rules give.
pub spec fn is_assignment(
  assignment: Assignment,
  diary: Diary,
  tables: Tables,
  case: Case,
) -> Bool {
  assignment.place_count == diary.places.size
    and assignment.taxed_in.size == diary.worked_in.size
    and every day, taxed in assignment.taxed_in {
      (taxed is some(place) and place < diary.places.size)
          == case.calendar.is_workday(case.calendar.covers.nth(day))
        and every other, name in diary.places {
          (taxed == other) == rules.is_taxed_in(name, day, tables, case)
        }
    }
}

pub fn test_thresholds(
  tables: Tables,
  diary: Diary,
  case: ProofOnly<Case>,
) -> (List<Finding>, Assignment) {
  proved require is_diary_of(diary, case)

  claim if succeeds { rules.are_findings(result.0, tables, case) }
  claim if succeeds { is_assignment(result.1, diary, tables, case) }

  var findings = List<Finding>(), assignment = Assignment.new(diary)
  for place, name in diary.places {
    invariant every finding in findings { rules.is_finding(finding, tables, case) }
    invariant every done in 1..place { rules.is_tested(diary.places[done], findings, tables) }

    // The hosts that are done have their days, and every other workday is still at home.
    invariant assignment.taxed_in.size == diary.worked_in.size
      and every day, taxed in assignment.taxed_in {
        taxed == taxed_among(place, day, diary, tables, case)
      }

    if place == home_place { continue }

    // A table that was left unfinished could mean either "never taxed" or "always taxed".
    host_table = tables.jurisdiction(name)
    if host_table.thresholds.is_empty() { fail Problem.no_threshold(name) }

    spec earlier = findings
    spec before = assignment.taxed_in
    for at, threshold in host_table.thresholds {
      invariant every finding in earlier { findings.has(finding) }
      invariant every done in host_table.thresholds[..at] {
        any finding in findings { finding.jurisdiction == name and finding.threshold == done }
      }

      invariant every day, taxed in assignment.taxed_in {
        if any done in host_table.thresholds[..at] {
          rules.exposure(case, name, host_table, done).taxes(day)
        } {
          taxed == place and diary.worked_in[day] == place
        } else {
          taxed == before[day]
        }
      }

      outcome = threshold.apply(diary, place, host_table.tax_year_starts)
      spec exposure = rules.exposure(case, name, host_table, threshold)
      prove exposure.is_met_by(outcome, diary, place)
      prove rules.is_finding(outcome.finding, tables, case)
      assignment.move_to(place, diary, outcome.taxable)
      findings.push(outcome.finding)
    }

    prove every day, taxed in assignment.taxed_in {
      if rules.host_taxes(name, day, tables, case) {
        taxed == place and diary.worked_in[day] == place
      } else {
        taxed == before[day]
      }
    }
  }

  proof all_hosts_are_done(assignment, diary, tables, case)
  (findings, assignment)
}
