// Where a model's year ends, given what its vehicles would be worth on each day to come.
import ./content { Content, Share, Units, WideContent, reaches }

// `basis_units` is how many vehicles the basis month built.
pub data Plan { so_far: Content, threshold: Share, to_build: Units, basis_units: Units }
  where so_far.value > 0, basis_units > 0

pub type YearEnd = WideContent where it.value > 0

// `days` has the content of all of the basis month's vehicles, as if built on each day to come.
pub fn Plan.year_end(self, days: [Content]) -> YearEnd {
  require days.size > 0
  claim @ends_at(result, days)

  vehicles = i128(@basis_units) * days.size
  WideContent {
    value: @so_far.value + days.sum(day => i128(day.value)) * @to_build / vehicles,
    regional: @so_far.regional + days.sum(day => i128(day.regional)) * @to_build / vehicles,
  }
}

// The position of the first day on which an option can start with the threshold still met. An
// option can help on some days and harm on others, so each is tried in turn.
pub fn Plan.earliest_start(self, as_things_stand: [Content], with_option: [Content]) -> Size? {
  require as_things_stand.size == with_option.size
  claim if result is some(start) {
    start < with_option.size and @is_met_from(start, as_things_stand, with_option)
  }

  claim every earlier in 0..(result else with_option.size) {
    not @is_met_from(earlier, as_things_stand, with_option)
  }

  for start in 0..with_option.size {
    if @year_end(as_things_stand[..start] + with_option[start..]).meets(@threshold) { return start }
  }

  none
}

// The year to date, and the average vehicle times those still to build, rounded down once.
spec fn Plan.year_total(self, so_far: Int, all_days: Int, day_count: Int) -> Int {
  if day_count <= 0 { so_far } else { so_far + all_days * @to_build / (@basis_units * day_count) }
}

spec fn Plan.value_with(self, days: [Content]) -> Int {
  @year_total(@so_far.value, days.sum(day => day.value), days.size)
}

spec fn Plan.regional_with(self, days: [Content]) -> Int {
  @year_total(@so_far.regional, days.sum(day => day.regional), days.size)
}

pub spec fn Plan.ends_at(self, end: YearEnd, days: [Content]) -> Bool {
  end.value == @value_with(days) and end.regional == @regional_with(days)
}

// Whether the threshold is met if the days before `start` go as things stand.
pub spec fn Plan.is_met_from(
  self,
  start: Int,
  as_things_stand: [Content],
  with_option: [Content],
) -> Bool {
  if not (0 <= start <= with_option.size == as_things_stand.size) { return false }
  days = as_things_stand[..start] + with_option[start..]
  reaches(@regional_with(days), @value_with(days), @threshold)
}

// If the plan is to build the basis month's vehicles so many times on each day to come, nothing is
// rounded: the year ends with just what's been built.
pub proof fn ends_as_built(plan: Plan, days: [Content], times: Int, end: YearEnd) {
  require days.size > 0,
    plan.to_build == times * plan.basis_units * days.size,
    plan.ends_at(end, days)
  claim end.value == plan.so_far.value + times * days.sum(day => day.value)
  claim end.regional == plan.so_far.regional + times * days.sum(day => day.regional)
}
