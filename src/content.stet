// Amounts, and the exact test of a share against a threshold.

// These two limits only keep the arithmetic exact. They're far beyond any carmaker's year.
pub const max_cents = 100_000_000_000_000_000
pub const max_units = 1_000_000_000_000

// The value of a part, a vehicle or a model's month.
pub type Cents = Int where 0 <= it <= max_cents
pub type Units = Int where 0 <= it <= max_units

// The value of up to twelve months.
pub type YearCents = Int where 0 <= it <= 12 * max_cents

// A share in hundredths of a percent, so that 62.5% is 6,250.
pub const whole = 10_000
pub type Share = Int where 0 <= it <= whole

// A value, and how much of it is regional. The rest is foreign.
pub data Content { value: YearCents, regional: YearCents } where regional <= value

// What it means to meet a threshold, in numbers of any size.
pub spec fn reaches(regional: Int, value: Int, threshold: Int) -> Bool {
  regional * 10_000 >= value * threshold
}

pub fn Content.meets(self, threshold: Share) -> Bool {
  claim result == reaches(@regional, @value, threshold)

  i128(@regional) * whole >= i128(@value) * threshold
}

// The regional share, rounded down, for showing. Something with no value has no share.
pub fn Content.share(self) -> Share? {
  claim (result is none) == (@value == 0)

  // The share that's shown reaches a threshold just when the exact totals do.
  claim if result is some(shown) {
    every threshold: Share {
      (shown >= threshold) == reaches(@regional, @value, threshold)
    }
  }

  if @value == 0 { return none }
  Int(i128(@regional) * whole / @value)
}

// The most cents that could turn foreign with the threshold still met. If it's negative, that many
// have to turn regional.
pub fn Content.room(self, threshold: Share) -> Int {
  claim reaches(@regional - result, @value, threshold)
  claim not reaches(@regional - result - 1, @value, threshold)

  @regional - Int((i128(@value) * threshold + whole - 1) / whole)
}
