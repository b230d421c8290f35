// Amounts, and the exact test of a share against a threshold.

// These two limits only keep the arithmetic exact. They're far beyond any carmaker's year.
pub const max_cents = 100_000_000_000_000_000
pub const max_units = 1_000_000_000_000

// The value of a part, a vehicle or a model's month.
pub type Cents = Int where 0 <= it <= max_cents
pub type Units = Int where 0 <= it <= max_units

// The value of up to twelve months.
pub type YearCents = Int where 0 <= it <= 12 * max_cents

// A share in hundredths of a percent, so that 62.5% is 6,250.
pub const whole = 10_000
pub type Share = Int where 0 <= it <= whole

// A value, and how much of it is regional. The rest is foreign.
pub data Content { value: YearCents, regional: YearCents } where regional <= value

// What it means to meet a threshold, in numbers of any size.
pub spec fn reaches(regional: Int, value: Int, threshold: Int) -> Bool {
  regional * 10_000 >= value * threshold
}

pub fn Content.meets(self, threshold: Share) -> Bool {
  claim result == reaches(@regional, @value, threshold)

  @widened().meets(threshold)
}

// Something with no value has no share.
pub fn Content.share(self) -> Share? {
  claim (result is none) == (@value == 0)
  claim if result is some(shown) {
    every threshold: Share {
      (shown >= threshold) == reaches(@regional, @value, threshold)
    }
  }

  if @value == 0 { none } else { @widened().share() }
}

pub fn Content.room(self, threshold: Share) -> Int {
  claim reaches(@regional - result, @value, threshold)
  claim not reaches(@regional - result - 1, @value, threshold)

  Int(@widened().room(threshold))
}

fn Content.widened(self) -> WideContent { WideContent { value: @value, regional: @regional } }

// The same as a Content, for a forecast, which can be worth far more. All of the arithmetic for
// testing a threshold is in its methods.
pub data WideContent { value: i128, regional: i128 } where 0 <= regional <= value

pub fn WideContent.meets(self, threshold: Share) -> Bool {
  claim result == reaches(@regional, @value, threshold)

  @regional * whole >= @value * threshold
}

// The regional share, rounded down, for showing.
pub fn WideContent.share(self) -> Share {
  require @value > 0

  // The share that's shown reaches a threshold just when the exact totals do.
  claim every threshold: Share {
    (result >= threshold) == reaches(@regional, @value, threshold)
  }

  Int(@regional * whole / @value)
}

// The most cents that could turn foreign with the threshold still met. If it's negative, that many
// have to turn regional.
pub fn WideContent.room(self, threshold: Share) -> i128 {
  claim reaches(@regional - result, @value, threshold)
  claim not reaches(@regional - result - 1, @value, threshold)

  @regional - (@value * threshold + whole - 1) / whole
}
