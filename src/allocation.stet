// Decides which place taxes each workday, and splits a payment among those places.
import ./calendar { Diary, Place, home_place }
import ./dates { Span }
import ./money { Amount, Money }

// Which place taxes the pay for each day of a diary.
pub type Assignment {
  pub readonly place_count: Size,
  pub readonly taxed_in: List<Place?>,  // none for a day that wasn't worked
}

pub data Share { place: Place, workdays: Size, amount: Amount }

// Every workday starts out at home, wherever she spent it.
pub fn Assignment.new(diary: Diary) -> Assignment {
  claim result.taxed_in.size == diary.worked_in.size
  claim every day, place in diary.worked_in {
    result.taxed_in[day] == if place is none { none } else { some(home_place) }
  }

  Assignment {
    place_count: diary.places.size,
    taxed_in: diary.worked_in.map(day => day.map(_ => home_place)),
  }
}

// Moves to the host each day that she worked there and that one of its thresholds made taxable.
pub fn Assignment.move_to(edit self, host_place: Place, diary: Diary, taxable: [Bool]) {
  require taxable.size == @taxed_in.size, diary.worked_in.size == @taxed_in.size

  claim @taxed_in.size == old @taxed_in.size
  claim every day, place in @taxed_in {
    place
      == if taxable[day] and diary.worked_in[day] == host_place {
        some(host_place)
      } else {
        (old @taxed_in)[day]
      }
  }

  for day, is_taxable in taxable {
    if is_taxable and diary.worked_in[day] == host_place { @taxed_in[day] = host_place }
  }
}

// Splits a payment by the workdays of the period in which it was earned. There's a share for each
// place, in order. If the period has no workdays, it all stays at home.
pub fn Assignment.split(self, gross: Amount, earned: Span) -> List<Share> {
  spec days = @taxed_in[earned.start..earned.end]
  spec total = result.sum(share => share.workdays)

  claim result.sum(share => share.amount) == gross
  claim total == days.count(day => day is some(place) and place < @place_count)
  claim result.size == @place_count
  claim every place, share in result {
    share.place == place and share.workdays == days.count(day => day == place)
  }

  // Each share is less than a cent from its exact fraction, and a host gets nothing without work.
  claim every share in result {
    total == 0 or (share.amount.units * total - gross.units * share.workdays).abs() < total
  }

  claim every share in result {
    share.place == home_place or share.workdays > 0 or share.amount == 0
  }

  workdays = @workdays_by_place(earned)
  var weights = copy workdays
  if workdays.sum() == 0 { weights[home_place] = 1 }

  amounts = gross.split_by_weights(weights) else panic("some place has a weight")
  List.filled_by(@place_count, place => {
    Share { place, workdays: workdays[place], amount: amounts[place] }
  })
}

fn Assignment.workdays_by_place(self, span: Span) -> List<Int> {
  claim result.size == @place_count
  claim result.sum()
    == @taxed_in[span.start..span.end].count(day => day is some(place) and place < @place_count)
  claim every place, count in result {
    count == @taxed_in[span.start..span.end].count(day => day == place)
  }

  var workdays = List.filled(@place_count, 0)
  for day in @taxed_in[span.start..span.end] {
    if day is some(place) { workdays[place] += 1 }
  }

  workdays
}
