// What the rest of the year has to achieve for a model to make its threshold.
import ./content { Cents, Content, Share, Units, WideContent, max_cents, max_units, reaches, whole }

// The value of the vehicles that are still to be built.
pub type Forecast = i128 where 0 <= it <= i128(max_cents) * max_units

// Values `units` more vehicles at the average of a month that built `built` for `value`.
pub fn forecast(units: Units, value: Cents, built: Units) -> Forecast {
  require built > 0
  claim result * built <= units * value < (result + 1) * built

  i128(units) * value / built
}

pub type Need =
  | nothing       // The threshold is met even if all the rest is foreign.
  | share(Share)  // The rest has to be at least this regional.
  | out_of_reach  // It's missed even if all the rest is regional.

pub fn share_needed(so_far: Content, to_come: Forecast, threshold: Share) -> Need {
  spec value = so_far.value + to_come
  claim (result is :nothing) == reaches(so_far.regional, value, threshold)
  claim (result is :out_of_reach) == not reaches(so_far.regional + to_come, value, threshold)

  // Whoever reaches the share makes the year's threshold.
  claim if result is :share(needed) {
    every regional: Int {
      if reaches(regional, to_come, needed) {
        reaches(so_far.regional + regional, value, threshold)
      }
    }
  }

  // A hundredth of a percent less would miss it.
  claim if result is :share(needed) {
    so_far.regional * 10_000 + to_come * (needed - 1) < value * threshold
  }

  lacking = (to_come + so_far.value) * threshold - i128(so_far.regional) * whole
  if lacking <= 0 { return :nothing }
  if lacking > to_come * whole { return :out_of_reach }
  :share(Int((lacking + to_come - 1) / to_come))
}

// The most foreign cents that the rest of the year can hold. It's negative if the threshold is out
// of reach.
pub fn foreign_allowed(so_far: Content, to_come: Forecast, threshold: Share) -> i128 {
  spec value = so_far.value + to_come
  claim reaches(so_far.regional + to_come - result, value, threshold)
  claim not reaches(so_far.regional + to_come - result - 1, value, threshold)

  WideContent { value: to_come + so_far.value, regional: to_come + so_far.regional }.room(threshold)
}

// How many more cents of each of `units` vehicles can be foreign than in a month that built `built`
// with `foreign` in all. If it's negative, that many have to turn regional.
pub fn room_per_vehicle(allowed: Forecast, units: Units, foreign: Cents, built: Units) -> i128 {
  require units > 0, built > 0

  // Using all of the room stays within what's allowed. Both sides are multiplied by `built`.
  claim (foreign + result * built) * units <= allowed * built

  // A cent more wouldn't.
  claim (foreign + (result + 1) * built) * units > allowed * built

  at_that_rate = (i128(foreign) * units + built - 1) / built
  (allowed - at_that_rate).floor_div(units)
}
