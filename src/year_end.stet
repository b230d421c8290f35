// Where a model's year ends, given what its vehicles would be worth on each day to come.
import ./content { Content, Share, Units, reaches, whole }

// `basis_units` is how many vehicles the basis month built.
pub data Plan { so_far: Content, threshold: Share, to_build: Units, basis_units: Units }
  where so_far.value > 0, basis_units > 0

// A plan can be worth far more than a Content holds, so these totals are wider.
pub data YearEnd { value: i128, regional: i128 } where 0 <= regional <= value, value > 0

// `days` has the content of all of the basis month's vehicles, as if built on each day to come.
pub fn Plan.year_end(self, days: [Content]) -> YearEnd {
  require days.size > 0

  vehicles = i128(@basis_units) * days.size
  YearEnd {
    value: @so_far.value + days.sum(day => i128(day.value)) * @to_build / vehicles,
    regional: @so_far.regional + days.sum(day => i128(day.regional)) * @to_build / vehicles,
  }
}

// The position of the first day on which an option can start with the threshold still met. An
// option can help on some days and harm on others, so each is tried in turn.
pub fn Plan.earliest_start(self, as_things_stand: [Content], with_option: [Content]) -> Size? {
  require as_things_stand.size == with_option.size

  for start in 0..with_option.size {
    if @year_end(as_things_stand[..start] + with_option[start..]).meets(@threshold) { return start }
  }

  none
}

pub fn YearEnd.meets(self, threshold: Share) -> Bool {
  claim result == reaches(@regional, @value, threshold)

  @regional * whole >= @value * threshold
}

// It's rounded down, for showing.
pub fn YearEnd.share(self) -> Share {
  claim every threshold: Share {
    (result >= threshold) == reaches(@regional, @value, threshold)
  }

  Int(@regional * whole / @value)
}

// The most cents that could turn foreign with the threshold still met. A shortfall is negative.
pub fn YearEnd.room(self, threshold: Share) -> i128 {
  claim reaches(@regional - result, @value, threshold)
  claim not reaches(@regional - result - 1, @value, threshold)

  @regional - (@value * threshold + whole - 1) / whole
}
