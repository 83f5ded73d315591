// Splits a payment among the places that tax the workdays of its earning period.
import ./allocation { Assignment, Share }
import ./calendar { Diary, home_place }
import ./crossings { is_assignment, is_diary_of }
import ./inputs { Case, Payment, Problem, Tables }
import ./levies { Levy, is_levy }
import ./revised_pay { TaxedShare }
import ./rules
import ./running_totals { Turn }

part proofs/splitting

// A payment that has been split, with a levy for each share. It can't be taxed until the others
// have been split too, since their shares decide its bands.
pub data Draft { shares: List<Share>, levies: List<Levy> }

pub spec fn Draft.cents_before(self, turn: Turn) -> Int {
  @levies.sum(levy => levy.entry.cents_before(turn))
}

// The shares sum to the gross, only the first is the home's, and each has its levy.
pub spec fn is_draft_of(
  draft: Draft,
  payment: Payment,
  tables: Tables,
  case: Case,
  places: [Text],
) -> Bool {
  draft.shares.size > 0
    and draft.levies.size == draft.shares.size
    and draft.shares.sum(share => share.amount) == payment.gross
    and every at, share in draft.shares {
      places.get(share.place) is some(name)
        and (at == 0) == (share.place == home_place)
        and (at == 0) == (name == case.home)
        and is_levy(draft.levies[at], name, payment, tables)
        and draft.levies[at].entry.amount == if at == 0 { payment.gross } else { share.amount }
    }
}

pub spec fn are_drafts(drafts: [Draft], tables: Tables, case: Case, places: [Text]) -> Bool {
  drafts.size == case.payments.size and every at, payment in case.payments {
    is_draft_of(drafts[at], payment, tables, case, places)
  }
}

pub spec fn are_same(taxed: [TaxedShare], shares: [Share], places: [Text]) -> Bool {
  taxed.size == shares.size and every at, share in shares {
    places.get(share.place) == taxed[at].jurisdiction
      and share.workdays == taxed[at].workdays
      and share.amount == taxed[at].amount
  }
}

// The shares keep the rules for workdays, whatever their tax turns out to be.
pub spec fn will_follow_workdays(
  shares: [Share],
  payment: Payment,
  tables: Tables,
  case: Case,
  places: [Text],
) -> Bool {
  opaque
  every taxed: List<TaxedShare> {
    if are_same(taxed, shares, places) { rules.follows_workdays(taxed, payment, tables, case) }
  }
}

pub fn split_payment(
  payment: Payment,
  tables: Tables,
  diary: Diary,
  assignment: Assignment,
  case: ProofOnly<Case>,
) -> Draft {
  proved require is_diary_of(diary, case), is_assignment(assignment, diary, tables, case)

  claim if succeeds { is_draft_of(result, payment, tables, case, diary.places) }
  claim if succeeds {
    will_follow_workdays(result.shares, payment, tables, case, diary.places)
  }

  // The shares are the earning period's, so the pay date has no part in them.
  claim if succeeds {
    diary.covers.span_of(payment.earned) is some(span)
      and result.shares == without_idle_hosts(assignment.split(payment.gross, span))
  }

  earned =
    diary.covers.span_of(payment.earned) else fail Problem.earned_outside_calendar(payment.id)

  by_place = assignment.split(payment.gross, earned)
  shares = without_idle_hosts(by_place)
  prove every taxed: List<TaxedShare> {
    if are_same(taxed, shares, diary.places) {
      rules.follows_workdays(taxed, payment, tables, case)
    }
  } by {
    prove every place, name in diary.places {
      by_place[place].workdays == rules.workdays_taxed_in(name, payment, tables, case)
    } by {
      place_counts_same(assignment, diary, tables, case, place, earned.start, earned.end)
    }

    workdays_count_same(assignment, diary, tables, case, earned.start, earned.end)
    sums_are_same(taxed, shares, diary.places)
    prove taxed.sum(share => share.workdays) == rules.workdays(payment, case)
    prove rules.are_home_then_hosts(taxed, case)
  }

  abroad =
    shares[1..].map(share => Levy.new(diary.places[share.place], share.amount, payment, tables))
  Draft {
    shares,
    levies: [Levy.new(diary.places[home_place], payment.gross, payment, tables)] + abroad,
  }
}

// A host that has no part in a payment needs no rate for it.
fn without_idle_hosts(shares: [Share]) -> List<Share> {
  claim if shares.all(
    share => share.place == home_place or share.workdays > 0 or share.amount == 0
  ) {
    result.sum(share => share.amount) == shares.sum(share => share.amount)
  }

  claim result == shares.filter(share => share.place == home_place or share.workdays > 0)
  claim result.sum(share => share.workdays) == shares.sum(share => share.workdays)
  claim if shares.size > 0 and every place, share in shares { share.place == place } {
    result.size > 0 and result[0].place == home_place and every at in 0..result.size {
      every earlier in 0..at { result[earlier].place < result[at].place }
    }
  }

  shares.filter(share => share.place == home_place or share.workdays > 0)
}
