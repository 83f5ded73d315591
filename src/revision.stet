// Works each payment out afresh from the corrected calendar.
import ./allocation { Assignment, Share }
import ./bands { Schedule, Working }
import ./calendar { Diary, home_place }
import ./crossings { is_assignment, is_diary_of }
import ./inputs { Case, Jurisdiction, OtherPay, Payment, Problem, Tables }
import ./money { Amount }
import ./pools
import ./revised_pay { RevisedPayment, TaxedShare }
import ./rules { Residence }
import ./running_totals { Entry, RunningTotals, Source, Turn }
import ./thresholds { Finding }
import ./withholding { Charge, Terms }

part proofs/levies, proofs/revision

pub data Revision {
  diary: Diary,
  assignment: Assignment,
  findings: List<Finding>,
  payments: List<RevisedPayment>,
  bands: List<Working>,
}

// A payment that has been split, with a levy for each share. It can't be taxed until the others
// have been split too, since their shares decide its bands.
type Draft { shares: List<Share>, levies: List<Levy> }

// What one jurisdiction taxes of a payment, and how. That's a host's share, or the home's gross.
type Levy { entry: Entry, schedule: Schedule }

pub fn revise(tables: Tables, case: Case) -> Revision fails Problem {
  claim if succeeds { rules.accounts_for(result.payments, case.payments) }
  claim if succeeds { rules.is_in_calendar(case) }
  claim if succeeds { rules.are_findings(result.findings, tables, case) }
  claim if succeeds { rules.are_split(result.payments, tables, case) }
  claim if succeeds { rules.are_taxed(result.payments, tables, case) }
  claim if succeeds { rules.are_credited(result.payments, tables, case) }
  claim if succeeds {
    rules.shows_working(result.bands, result.payments, tables, case)
  }

  claim if succeeds {
    is_diary_of(result.diary, case) and is_assignment(result.assignment, result.diary, tables, case)
  }

  diary = Diary.new(case.calendar, case.home) catch problem { fail Problem.bad_calendar(problem) }
  supplied: ProofOnly<Case> = proof_only(case)
  (findings, assignment) = crossings.test_thresholds(tables, diary, supplied)
  drafts = case.payments.map(payment => split_payment(payment, tables, diary, assignment, supplied))
  (payments, workings) = tax_payments(drafts, tables, case, diary.places)
  Revision { diary, assignment, findings, payments, bands: workings }
}

fn split_payment(
  payment: Payment,
  tables: Tables,
  diary: Diary,
  assignment: Assignment,
  case: ProofOnly<Case>,
) -> Draft {
  proved require is_diary_of(diary, case), is_assignment(assignment, diary, tables, case)

  claim if succeeds { is_draft_of(result, payment, tables, case, diary.places) }
  claim if succeeds {
    will_follow_workdays(result.shares, payment, tables, case, diary.places)
  }

  // The shares are the earning period's, so the pay date has no part in them.
  claim if succeeds {
    diary.covers.span_of(payment.earned) is some(span)
      and result.shares == without_idle_hosts(assignment.split(payment.gross, span))
  }

  earned =
    diary.covers.span_of(payment.earned) else fail Problem.earned_outside_calendar(payment.id)

  by_place = assignment.split(payment.gross, earned)
  shares = without_idle_hosts(by_place)
  prove every taxed: List<TaxedShare> {
    if are_same(taxed, shares, diary.places) {
      rules.follows_workdays(taxed, payment, tables, case)
    }
  } by {
    prove every place, name in diary.places {
      by_place[place].workdays == rules.workdays_taxed_in(name, payment, tables, case)
    } by {
      place_counts_same(assignment, diary, tables, case, place, earned.start, earned.end)
    }

    workdays_count_same(assignment, diary, tables, case, earned.start, earned.end)
    sums_are_same(taxed, shares, diary.places)
    prove taxed.sum(share => share.workdays) == rules.workdays(payment, case)
    prove rules.are_home_then_hosts(taxed, case)
  }

  abroad = shares[1..].map(share => levy(diary.places[share.place], share.amount, payment, tables))
  Draft {
    shares,
    levies: [levy(diary.places[home_place], payment.gross, payment, tables)] + abroad,
  }
}

fn levy(jurisdiction: Str, pay: Amount, payment: Payment, tables: Tables) -> Levy {
  claim if succeeds {
    is_levy(result, jurisdiction, payment, tables) and result.entry.amount == pay
  }

  tax_table = tables.jurisdiction(jurisdiction)
  schedule = withholding.rate_on(tax_table.rates, payment.paid_on, payment.kind)
    else fail Problem.no_rate(jurisdiction, payment.paid_on)

  turn = Turn {
    jurisdiction,
    tax_year: tax_table.tax_year_starts.year_of(payment.paid_on),
    paid_on: payment.paid_on,
    source: Source.for_kind(payment.kind),
    id: payment.id,
  }

  Levy { entry: Entry { turn, amount: pay }, schedule }
}

fn tax_payments(
  drafts: [Draft],
  tables: Tables,
  case: Case,
  places: [Text],
) -> (List<RevisedPayment>, List<Working>) {
  proved require are_drafts(drafts, tables, case, places)

  claim if succeeds { rules.accounts_for(result.0, case.payments) }
  claim if succeeds { keep_shares(result.0, drafts, places) }
  claim if succeeds { rules.are_taxed(result.0, tables, case) }
  claim if succeeds { rules.are_credited(result.0, tables, case) }
  claim if succeeds { rules.shows_working(result.1, result.0, tables, case) }

  totals = count_pay(drafts, tables, case)
  var payments = List.filled_by(drafts.size, at => {
    tax_payment(case.payments[at], drafts[at], totals, tables, case, places)
  })

  residence = Residence { home: case.home, home_table: tables.jurisdiction(case.home) }
  if residence.home_table.pools_credits {
    spec unpooled = payments
    payments = pools.pool_credits(payments, residence)
    proof pooling_keeps_levies(payments, unpooled, residence, drafts, totals, case, places)
  }

  workings = list_workings(drafts, totals)
  proof levies_keep_rules(workings, drafts, totals, payments, tables, case, places)
  (payments, workings)
}

fn count_pay(drafts: [Draft], tables: Tables, case: Case) -> RunningTotals {
  claim if succeeds { counts_all_pay(result, drafts, tables, case) }

  // Flat rates never ask for a total, so they're spared the sorting.
  if drafts.all(draft => draft.levies.all(levy => levy.schedule.bands.is_empty())) {
    return RunningTotals.new([])
  }

  listed = drafts.flat_map(draft => draft.levies.map(levy => levy.entry))
  unlisted = case.other_pay.map(other => other_entry(other, tables))
  prove every turn: Turn {
    unlisted.sum(entry => entry.cents_before(turn))
      == case.other_pay.sum(other => other_cents_before(other, turn, tables))
  }

  prove every turn: Turn {
    listed.sum(entry => entry.cents_before(turn)) == drafts.sum(draft => draft.cents_before(turn))
  } by {
    entries_keep_sum(drafts, turn)
  }

  RunningTotals.new(listed + unlisted)
}

fn other_entry(other: OtherPay, tables: Tables) -> Entry {
  claim if succeeds {
    every later: Turn {
      result.cents_before(later) == other_cents_before(other, later, tables)
    }
  }

  turn = Turn {
    jurisdiction: other.jurisdiction,
    tax_year: tables.jurisdiction(other.jurisdiction).tax_year_starts.year_of(other.paid_on),
    paid_on: other.paid_on,
    source: :other_pay,
    id: "",
  }

  Entry { turn, amount: other.amount }
}

// A flat rate has no working.
fn Levy.working(self, totals: RunningTotals) -> Working? {
  claim (result is none) == @schedule.bands.is_empty()
  claim if result is some(working) { @is_shown_by(working, totals) }

  if @schedule.bands.is_empty() { return none }

  turn = @entry.turn
  total_before = totals.before(turn)
  Working {
    id: turn.id,
    jurisdiction: turn.jurisdiction,
    tax_year: turn.tax_year,
    total_before,
    parts: @schedule.parts(total_before, @entry.amount),
  }
}

fn Levy.tax(self, totals: RunningTotals) -> Amount {
  claim result.units == @tax_cents(totals)

  working = @working(totals) else return money.percent_of(@entry.amount, @schedule.base)
  bands.tax_on(working.parts)
}

fn list_workings(drafts: [Draft], totals: RunningTotals) -> List<Working> {
  claim are_shown_by(drafts, result, totals)

  drafts.flat_map(draft => draft.levies.filter_map(levy => levy.working(totals)))
}

fn tax_payment(
  payment: Payment,
  draft: Draft,
  totals: RunningTotals,
  tables: Tables,
  case: Case,
  places: [Text],
) -> RevisedPayment {
  proved require is_draft_of(draft, payment, tables, case, places)

  claim if succeeds { are_charged(result.shares, draft, totals, case) }
  claim if succeeds { result.shares.sum(share => share.amount) == payment.gross }
  claim if succeeds {
    result.repeats(payment) and are_same(result.shares, draft.shares, places)
  }

  claim if succeeds {
    every share in result.shares { share.charge.credit <= share.charge.home_tax }
  }

  claim if succeeds and rules.residence_of(tables, case) is some(residence) {
    every share in result.shares { residence.is_unpooled(share) }
  }

  taxes = draft.levies.map(levy => levy.tax(totals))
  terms = List.filled_by(taxes.size, at => terms_of(draft.shares[at], taxes[at], tables, places))
  proof terms_keep_sum(terms, draft.shares)
  charges = withholding.charges(taxes[0], terms)
  taxed = taxed_shares(draft.shares, charges, places)
  prove taxed.sum(share => share.charge.home_tax.units)
    == charges.sum(charge => charge.home_tax.units)
  prove every at, share in taxed { is_charged(share, draft.levies[at], totals, case) } by {
    prove are_terms(terms[at], draft.shares[at], taxes[at], tables, places)
  }

  prove every at, share in taxed {
    rules.residence_of(tables, case) is some(residence) and residence.is_unpooled(share)
  } by {
    prove are_terms(terms[at], draft.shares[at], taxes[at], tables, places)
  }

  RevisedPayment {
    id: payment.id,
    kind: payment.kind,
    paid_on: payment.paid_on,
    earned: payment.earned,
    gross: payment.gross,
    shares: taxed,
  }
}

spec fn are_same(taxed: [TaxedShare], shares: [Share], places: [Text]) -> Bool {
  taxed.size == shares.size and every at, share in shares {
    places.get(share.place) == taxed[at].jurisdiction
      and share.workdays == taxed[at].workdays
      and share.amount == taxed[at].amount
  }
}

// A host that has no part in a payment needs no rate for it.
fn without_idle_hosts(shares: [Share]) -> List<Share> {
  claim if shares.all(
    share => share.place == home_place or share.workdays > 0 or share.amount == 0
  ) {
    result.sum(share => share.amount) == shares.sum(share => share.amount)
  }

  claim result == shares.filter(share => share.place == home_place or share.workdays > 0)
  claim result.sum(share => share.workdays) == shares.sum(share => share.workdays)
  claim if shares.size > 0 and every place, share in shares { share.place == place } {
    result.size > 0 and result[0].place == home_place and every at in 0..result.size {
      every earlier in 0..at { result[earlier].place < result[at].place }
    }
  }

  shares.filter(share => share.place == home_place or share.workdays > 0)
}

fn taxed_shares(shares: [Share], charges: [Charge], places: [Text]) -> List<TaxedShare> {
  claim result.sum(share => share.amount) == shares.sum(share => share.amount)
  claim result.sum(share => share.workdays) == shares.sum(share => share.workdays)
  claim are_same(result, shares, places)
  claim every at, share in result { charges.get(at) == share.charge }

  List.filled_by(shares.size, at => TaxedShare {
    jurisdiction: places[shares[at].place],
    workdays: shares[at].workdays,
    amount: shares[at].amount,
    charge: charges[at],
  })
}

fn terms_of(share: Share, tax: Amount, tables: Tables, places: [Text]) -> Terms {
  claim if succeeds { are_terms(result, share, tax, tables, places) }

  if share.place == home_place { return Terms { share: share.amount } }

  credits = tables.jurisdiction(places[home_place]).credits
  Terms {
    share: share.amount,
    host_tax: tax,
    relief: credits.get(places[share.place]) else withholding.no_relief,
  }
}
