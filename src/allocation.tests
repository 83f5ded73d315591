import ./calendar { Calendar }
import ./helpers { period, trip }

// She works a week at home, a week in ES and a week in PT. Only the given hosts can tax her, from
// the given day on.
fn three_weeks(hosts: [Place], taxable_from: Size = 0) -> Assignment {
  trips = [trip("ES", "2026-03-09", "2026-03-15"), trip("PT", "2026-03-16", "2026-03-22")]
  diary = Diary.new(Calendar { covers: period("2026-03-02", "2026-03-22"), trips }, "NY")
  var assignment = Assignment.new(diary)
  for host in hosts {
    assignment.move_to(host, diary, List.filled_by(21, day => day >= taxable_from))
  }

  assignment
}

fn amounts(assignment: Assignment, gross: Amount, start: Size, end: Size) -> List<Money> {
  assignment.split(gross, Span { start, end }).map(share => Money.units(share.amount.units))
}

test "an odd cent goes to the largest remainder, and in a tie to the earlier place" {
  expect amounts(three_weeks([1, 2]), 100.00, 0, 21) == [33.34, 33.33, 33.33]
  expect amounts(three_weeks([1, 2]), 1.00, 4, 9) == [0.33, 0.67, 0.00]
}

test "work in a place whose threshold wasn't crossed stays at home" {
  expect amounts(three_weeks([2]), 150.00, 0, 21) == [100.00, 0.00, 50.00]
}

test "only taxable workdays move" {
  shares = three_weeks([1, 2], taxable_from: 10).split(150.00, Span { start: 0, end: 21 })
  expect shares.map(share => share.workdays) == [8, 2, 5]
}

test "pay for a period with no workdays stays at home" {
  expect amounts(three_weeks([1, 2]), 80.00, 12, 14) == [80.00, 0.00, 0.00]
}

test "the largest amount is split exactly" {
  expect amounts(three_weeks([1, 2]), Money.units(Int.max_value()), 0, 21).sum().units
    == Int.max_value()
}
