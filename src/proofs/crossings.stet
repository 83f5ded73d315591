// Why moving each host's days in turn assigns every workday as the rules do.
part of crossings

// Where a day is taxed once the thresholds of the first `done` places have been tested.
spec fn taxed_among(done: Int, day: Int, diary: Diary, tables: Tables, case: Case) -> Place? {
  place = try try diary.worked_in.get(day)
  if place < done
      and diary.places.get(place) is some(name)
      and rules.host_taxes(name, day, tables, case) {
    place
  } else {
    home_place
  }
}

proof fn all_hosts_are_done(assignment: Assignment, diary: Diary, tables: Tables, case: Case) {
  require is_diary_of(diary, case), assignment.place_count == diary.places.size
  require assignment.taxed_in.size == diary.worked_in.size
  require every day, taxed in assignment.taxed_in {
    taxed == taxed_among(diary.places.size, day, diary, tables, case)
  }

  claim is_assignment(assignment, diary, tables, case)

  prove every day, taxed in assignment.taxed_in {
    every place, name in diary.places {
      (taxed == place) == rules.is_taxed_in(name, day, tables, case)
    }
  }
}
