// Why the revised payments keep the rules, though the code works on a diary's numbered places.
part of revision

proof fn place_counts_same(
  assignment: Assignment,
  diary: Diary,
  tables: Tables,
  case: Case,
  place: Int,
  start: Int,
  end: Int,
) {
  require is_assignment(assignment, diary, tables, case)
  require 0 <= place < diary.places.size, 0 <= start <= end <= assignment.taxed_in.size

  claim assignment.taxed_in[start..end].count(day => day == place) == range_list(start, end)
    .count(day => rules.is_taxed_in(diary.places[place], day, tables, case))

  if start < end {
    place_counts_same(assignment, diary, tables, case, place, start, end - 1)
  }
}

proof fn workdays_count_same(
  assignment: Assignment,
  diary: Diary,
  tables: Tables,
  case: Case,
  start: Int,
  end: Int,
) {
  require is_assignment(assignment, diary, tables, case),
    0 <= start <= end <= assignment.taxed_in.size

  claim assignment.taxed_in[start..end].count(
    day => day is some(place) and place < assignment.place_count
  ) == range_list(start, end).count(day => case.calendar.is_workday(case.calendar.covers.nth(day)))

  if start < end {
    workdays_count_same(assignment, diary, tables, case, start, end - 1)
  }
}

spec fn are_terms(terms: Terms, share: Share, tax: Amount, tables: Tables, places: [Text]) -> Bool {
  if share.place == home_place {
    return terms == Terms { share: share.amount, host_tax: 0, relief: :credit(0) }
  }

  terms.share == share.amount
    and places.get(share.place) is some(host)
    and terms.host_tax == tax
    and tables.jurisdictions.get(places[home_place]) is some(home_table)
    and terms.relief == (home_table.credits.get(host) else :credit(0))
}

proof fn terms_keep_sum(terms: [Terms], shares: [Share]) {
  require terms.size == shares.size, every at, share in shares { terms[at].share == share.amount }

  claim terms.sum(each => each.share.units) == shares.sum(share => share.amount.units)
}

proof fn sums_are_same(taxed: [TaxedShare], shares: [Share], places: [Text]) {
  require are_same(taxed, shares, places)

  claim taxed.sum(share => share.workdays) == shares.sum(share => share.workdays)
}

// The shares keep the rules for workdays, whatever their tax turns out to be.
spec fn will_follow_workdays(
  shares: [Share],
  payment: Payment,
  tables: Tables,
  case: Case,
  places: [Text],
) -> Bool {
  opaque
  every taxed: List<TaxedShare> {
    if are_same(taxed, shares, places) { rules.follows_workdays(taxed, payment, tables, case) }
  }
}
