// Why the shares have the rules' workdays, though the code counts a diary's numbered places.
part of splitting

proof fn place_counts_same(
  assignment: Assignment,
  diary: Diary,
  tables: Tables,
  case: Case,
  place: Int,
  start: Int,
  end: Int,
) {
  require is_assignment(assignment, diary, tables, case)
  require 0 <= place < diary.places.size, 0 <= start <= end <= assignment.taxed_in.size

  claim assignment.taxed_in[start..end].count(day => day == place) == range_list(start, end)
    .count(day => rules.is_taxed_in(diary.places[place], day, tables, case))

  if start < end {
    place_counts_same(assignment, diary, tables, case, place, start, end - 1)
  }
}

proof fn workdays_count_same(
  assignment: Assignment,
  diary: Diary,
  tables: Tables,
  case: Case,
  start: Int,
  end: Int,
) {
  require is_assignment(assignment, diary, tables, case),
    0 <= start <= end <= assignment.taxed_in.size

  claim assignment.taxed_in[start..end].count(
    day => day is some(place) and place < assignment.place_count
  ) == range_list(start, end).count(day => case.calendar.is_workday(case.calendar.covers.nth(day)))

  if start < end {
    workdays_count_same(assignment, diary, tables, case, start, end - 1)
  }
}

proof fn sums_are_same(taxed: [TaxedShare], shares: [Share], places: [Text]) {
  require are_same(taxed, shares, places)

  claim taxed.sum(share => share.workdays) == shares.sum(share => share.workdays)
}
