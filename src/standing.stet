// Where a model stands in its year, from the figures that have been reported.
import time { YearMonth }
import ./content { Content, Share, Units, reaches }
import ./figures { Figures }
import ./input
import ./journal
import ./ledger { Ledger }
import ./outlook { Forecast }
import ./rules

pub data ReportedMonth { month: YearMonth, figures: Figures }

pub type Standing {
  pub readonly model: Text,
  pub readonly threshold: Share,
  pub readonly planned_units: Units,
  pub readonly months: List<ReportedMonth>,
} where months.size <= 12
  // They're in order, and none is counted twice.
  claim every later in 0..@months.size, earlier in 0..later {
    @months[earlier].month < @months[later].month
  }

pub fn Standing.new(ledger: Ledger, year: Int, model: Str) -> Standing {
  claim if succeeds {
    ledger.facts.rules.get(year) is some(given)
      and given.models.get(model) is some(plan)
      and result.threshold == plan.threshold.units
      and result.planned_units == plan.planned_units
  }

  // It has the year's loaded months and no others, with the figures that were last posted.
  claim if succeeds {
    every month: YearMonth {
      result.months.any(each => each.month == month)
        == (ledger.facts.months.has(month) and month.year == year)
    }
  }

  claim if succeeds {
    every each in result.months {
      identical(each.figures, journal.last_posted(ledger.journal.entries, each.month, model))
    }
  }

  rule = ledger.facts.rules_for(year).models.get(model)
    else fail input.refusal("{model} isn't a model in the rules for {year}")
  months = ledger.facts.months_in(year).map(month => {
    ReportedMonth { month, figures: journal.reported(ledger.journal.entries, month, model) }
  })

  Standing {
    model,
    threshold: rules.as_share(rule.threshold),
    planned_units: rule.planned_units,
    months,
  }
}

// The standing of one model, or of all that the year's rules name, sorted by name.
pub fn standings_of(ledger: Ledger, year: Int, only_model: Text?) -> List<Standing> {
  all_models = ledger.facts.rules_for(year).models.keys().sorted().map(name => Text(name))
  models: List<Text> = if only_model is some(model) { [model] } else { all_models }
  models.map(model => Standing.new(ledger, year, model))
}

// The year is averaged by value, and never from its months' rounded shares.
pub fn total(months: [ReportedMonth]) -> Content {
  require months.size <= 12
  claim result.value == months.sum(each => each.figures.value)
  claim result.regional == months.sum(each => each.figures.regional)

  Content {
    value: months.sum(each => each.figures.value),
    regional: months.sum(each => each.figures.regional),
  }
}

pub fn Standing.built(self) -> Int { @months.sum(each => each.figures.units) }

// The vehicles still to be built, valued at the average of `basis`.
pub data Remainder { units: Units, value: Forecast, basis: ReportedMonth }

// `room` is how many more cents of each vehicle can be foreign than in the basis.
pub data Target { share: Share, foreign_allowed: i128, room: i128 }

pub type Prospect = secured | out_of_reach(cents_short: i128) | open(Target)

pub type Future =
  | year_is_complete
  | nothing_built  // There's no value to forecast from.
  | plan_is_used_up
  | remaining(Remainder, Prospect)

pub fn Standing.future(self) -> Future {
  spec built = @months.sum(each => each.figures.units)
  claim match result {
    :year_is_complete => @months.size == 12
    :nothing_built => @months.size < 12 and every each in @months { each.figures.units == 0 }
    :plan_is_used_up => @months.size < 12 and built >= @planned_units
    :remaining(rest, prospect) => @months.size < 12
      and rest.units > 0
      and built + rest.units == @planned_units
      and @is_basis(rest.basis)
      and is_at_average(rest)
      and @is_sound(rest, prospect)
  }

  if @months.size == 12 { return :year_is_complete }
  basis = @basis() else return :nothing_built
  if @built() >= @planned_units { return :plan_is_used_up }

  units = @planned_units - @built()
  remainder = Remainder {
    units,
    value: outlook.forecast(units, basis.figures.value, basis.figures.units),
    basis,
  }

  :remaining(remainder, @prospect(remainder))
}

// The month that the forecast rests on. A small one may be nothing like the rest of the year, so
// this is the latest that built at least a tenth as many as the busiest.
pub fn Standing.basis(self) -> read ReportedMonth? {
  claim if result is some(basis) {
    @is_basis(basis)
  } else {
    every each in @months { each.figures.units == 0 }
  }

  busiest = try @months.map(each => each.figures.units).max()
  @months.last_where(each => each.figures.units > 0 and each.figures.units * 10 >= busiest)
}

fn Standing.prospect(self, rest: Remainder) -> Prospect {
  require rest.units > 0, rest.basis.figures.units > 0
  claim @is_sound(rest, result)

  so_far = total(@months)
  allowed = outlook.foreign_allowed(so_far, rest.value, @threshold)
  match outlook.share_needed(so_far, rest.value, @threshold) {
    :nothing => :secured
    :out_of_reach => :out_of_reach(-allowed)
    :share(share) => {
      basis = rest.basis.figures
      room =
        outlook.room_per_vehicle(allowed, rest.units, basis.value - basis.regional, basis.units)
      :open(Target { share, foreign_allowed: allowed, room })
    }
  }
}

spec fn Standing.is_basis(self, basis: ReportedMonth) -> Bool {
  basis.figures.units > 0
    and @months.any(each => identical(each, basis))
    and not @is_small(basis)
    and every each in @months {
      if each.month > basis.month { @is_small(each) }
    }
}

// Some month built more than ten times as many.
spec fn Standing.is_small(self, month: ReportedMonth) -> Bool {
  any other in @months { other.figures.units > 10 * month.figures.units }
}

// The value is rounded down to a cent.
spec fn is_at_average(rest: Remainder) -> Bool {
  basis = rest.basis.figures
  rest.value * basis.units <= rest.units * basis.value < (rest.value + 1) * basis.units
}

// Whether the year makes its threshold, if the rest of it is worth `value` with `foreign` in that.
spec fn Standing.makes_it(self, value: Int, foreign: Int) -> Bool {
  reaches(
    @months.sum(each => each.figures.regional) + value - foreign,
    @months.sum(each => each.figures.value) + value,
    @threshold,
  )
}

// What the report tells the analyst is true, if the rest of the year is worth its forecast.
spec fn Standing.is_sound(self, rest: Remainder, prospect: Prospect) -> Bool {
  match prospect {
    :secured => @makes_it(rest.value, rest.value)
    :out_of_reach(cents) =>
      cents > 0 and @makes_it(rest.value, -cents) and not @makes_it(rest.value, 1 - cents)
    :open(target) => @is_enough(rest, target) and @is_no_more_than_needed(rest, target)
  }
}

spec fn Standing.is_enough(self, rest: Remainder, target: Target) -> Bool {
  (every foreign: i128 {
    if keeps_to(target, rest, foreign) { @makes_it(rest.value, foreign) }
  })
    // What's allowed also holds if the rest of the year turns out to be worth more.
    and every value: i128 {
      if value >= rest.value { @makes_it(value, target.foreign_allowed) }
    }
}

// A cent more of foreign value or of room would miss the threshold, and so would a hundredth of a
// percent less. The last two are multiplied through, to leave no fractions.
spec fn Standing.is_no_more_than_needed(self, rest: Remainder, target: Target) -> Bool {
  basis = rest.basis.figures
  0 <= target.foreign_allowed < rest.value
    and not @makes_it(rest.value, target.foreign_allowed + 1)
    and (basis.value - basis.regional + (target.room + 1) * basis.units) * rest.units
      > target.foreign_allowed * basis.units
    and @months.sum(each => each.figures.regional) * 10_000 + rest.value * (target.share - 1)
      < (@months.sum(each => each.figures.value) + rest.value) * @threshold
}

// With this much foreign, the rest of the year does any one of the three things that were asked.
spec fn keeps_to(target: Target, rest: Remainder, foreign: Int) -> Bool {
  basis = rest.basis.figures
  reaches(rest.value - foreign, rest.value, target.share)
    or foreign <= target.foreign_allowed
    or foreign * basis.units
      <= (basis.value - basis.regional + target.room * basis.units) * rest.units
}
