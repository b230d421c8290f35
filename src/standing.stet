// Where a model stands in its year, from the figures that have been reported.
import time { YearMonth }
import ./content { Content, Share, Units }
import ./figures { Figures }
import ./input
import ./journal
import ./ledger { Ledger }
import ./outlook { Forecast }
import ./rules

pub data ReportedMonth { month: YearMonth, figures: Figures }

pub data Standing {
  model: Text,
  threshold: Share,
  planned_units: Units,
  months: List<ReportedMonth>,
} where months.size <= 12

pub fn Standing.new(ledger: Ledger, year: Int, model: Str) -> Standing {
  rule = ledger.facts.rules_for(year).models.get(model)
    else fail input.refusal("{model} isn't a model in the rules for {year}")
  months = ledger.facts.months_in(year).map(month => {
    ReportedMonth { month, figures: journal.reported(ledger.journal.entries, month, model) }
  })

  Standing {
    model,
    threshold: rules.as_share(rule.threshold),
    planned_units: rule.planned_units,
    months,
  }
}

// The year is averaged by value, and never from its months' rounded shares.
pub fn total(months: [ReportedMonth]) -> Content {
  require months.size <= 12
  claim result.value == months.sum(each => each.figures.value)
  claim result.regional == months.sum(each => each.figures.regional)

  Content {
    value: months.sum(each => each.figures.value),
    regional: months.sum(each => each.figures.regional),
  }
}

pub fn Standing.built(self) -> Int { @months.sum(each => each.figures.units) }

// The vehicles still to be built, valued at the average of `basis`.
pub data Remainder { units: Units, value: Forecast, basis: ReportedMonth }

pub type Future =
  | year_is_complete
  | nothing_built  // There's no value to forecast from.
  | plan_is_used_up
  | remaining(Remainder)

pub fn Standing.future(self) -> Future {
  if @months.size == 12 { return :year_is_complete }
  basis = @months.last_where(each => each.figures.units > 0) else return :nothing_built
  if @built() >= @planned_units { return :plan_is_used_up }

  units = @planned_units - @built()
  value = outlook.forecast(units, basis.figures.value, basis.figures.units)
  :remaining(Remainder { units, value, basis })
}
