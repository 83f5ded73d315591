// Why walking up the bands gives the tax that `exact_tax` defines.
part of bands

// All the pay between band `at - 1` and band `at` is taxed at one percentage.
proof fn is_flat_within_band(schedule: Schedule, at: Int, from: Int, to: Int) {
  require 0 <= at <= schedule.bands.size

  claim if is_within_band(schedule.bands, at, from, to) {
    schedule.exact_tax(to) - schedule.exact_tax(from)
      == (to - from) * schedule.percent_below(at).units
  }

  if is_within_band(schedule.bands, at, from, to) {
    steps_cancel(schedule, at, from, to, schedule.bands.size)
  }
}

spec fn is_within_band(bands: [Band], at: Int, from: Int, to: Int) -> Bool {
  0 <= at <= bands.size
    and from <= to
    and (at == 0 or bands[at - 1].over.units <= from)
    and (at == bands.size or to <= bands[at].over.units)
}

proof fn steps_cancel(schedule: Schedule, at: Int, from: Int, to: Int, count: Int) {
  require is_within_band(schedule.bands, at, from, to), 0 <= count <= schedule.bands.size

  claim range_list(0, count).sum(step => schedule.step_at(step, to))
      - range_list(0, count).sum(step => schedule.step_at(step, from))
    == (to - from) * (schedule.percent_below(min(at, count)).units - schedule.base.units)

  if count > 0 {
    steps_cancel(schedule, at, from, to, count - 1)
    if count <= at {
      never_fall(schedule, count - 1, at - 1)
    } else {
      never_fall(schedule, at, count - 1)
    }
  }
}

proof fn never_fall(schedule: Schedule, lower: Int, higher: Int) {
  require 0 <= lower <= higher < schedule.bands.size

  claim schedule.bands[lower].over <= schedule.bands[higher].over

  if lower < higher { never_fall(schedule, lower, higher - 1) }
}
