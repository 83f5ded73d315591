// Works each payment out afresh from the corrected calendar.
import json { Json }
import time { Date }
import ./allocation { Assignment, Share }
import ./calendar { Diary, home }
import ./dates { Period }
import ./inputs { Case, Payment, Problem, Tables }
import ./money { Amount, Percent }
import ./thresholds { Finding }
import ./withholding { Charge, PayKind, Terms }

pub data Revision { findings: List<Finding>, payments: List<RevisedPayment> }

pub data RevisedPayment {
  id: Text,
  kind: PayKind,
  paid_on: Date,
  earned: Period,
  gross: Amount,
  shares: List<TaxedShare>,  // the home's, and then one for each host that taxes a workday
}

pub data TaxedShare { jurisdiction: Text, workdays: Size, amount: Amount, charge: Charge }

pub RevisedPayment is Json

pub fn revise(tables: Tables, case: Case) -> Revision fails Problem {
  diary = Diary.new(case.calendar, case.home) catch problem { fail Problem.bad_calendar(problem) }
  (findings, assignment) = test_thresholds(tables, diary)
  payments = case.payments.map(payment => revise_payment(payment, tables, diary, assignment))
  Revision { findings, payments }
}

fn test_thresholds(tables: Tables, diary: Diary) -> (List<Finding>, Assignment) {
  var findings = List<Finding>(), assignment = Assignment.new(diary)
  for place, name in diary.places {
    if place == home { continue }

    // A table that was left unfinished could mean either "never taxed" or "always taxed".
    host = tables.jurisdiction(name)
    if host.thresholds.is_empty() { fail Problem.no_threshold(name) }

    for threshold in host.thresholds {
      outcome = threshold.apply(diary, place, host.tax_year_starts)
      assignment.move_to(place, diary, outcome.taxable)
      findings.push(outcome.finding)
    }
  }

  (findings, assignment)
}

fn revise_payment(
  payment: Payment,
  tables: Tables,
  diary: Diary,
  assignment: Assignment,
) -> RevisedPayment {
  earned =
    diary.covers.span_of(payment.earned) else fail Problem.earned_outside_calendar(payment.id)

  shares = assignment.split(payment.gross, earned)
    .filter(share => share.place == home or share.workdays > 0)

  terms = shares.map(share => terms_of(share, payment, tables, diary))
  charges = withholding.charges(rate_for(payment, diary.places[home], tables), terms)
  RevisedPayment {
    id: payment.id,
    kind: payment.kind,
    paid_on: payment.paid_on,
    earned: payment.earned,
    gross: payment.gross,
    shares: List.filled_by(shares.size, at => TaxedShare {
      jurisdiction: diary.places[shares[at].place],
      workdays: shares[at].workdays,
      amount: shares[at].amount,
      charge: charges[at],
    }),
  }
}

fn terms_of(share: Share, payment: Payment, tables: Tables, diary: Diary) -> Terms {
  if share.place == home { return Terms { share: share.amount } }

  host = diary.places[share.place]
  Terms {
    share: share.amount,
    host_rate: rate_for(payment, host, tables),
    relief: tables.jurisdiction(diary.places[home]).credits.get(host) else withholding.no_relief,
  }
}

fn rate_for(payment: Payment, jurisdiction: Str, tables: Tables) -> Percent {
  withholding.rate_on(tables.jurisdiction(jurisdiction).rates, payment.paid_on, payment.kind)
    else fail Problem.no_rate(jurisdiction, payment.paid_on)
}
