// The sentences that `report` and `project` both print.
import time { YearMonth }
import ./standing { Standing }
import ./text { percent }

pub fn skipped_months_warning(loaded: [YearMonth]) -> Text? {
  latest = try loaded.last()
  skipped = YearMonth { ..latest, month: 1 }.through(latest).filter(month => not loaded.has(month))
  if skipped.is_empty() { return none }
  "Not loaded, so treated as still to come: {skipped.map(month => "{month}").join(", ")}\n"
}

pub fn model_heading(standing: Standing, year: Int) -> Text {
  "{standing.model} in {year}, with a threshold of {percent(standing.threshold)}\n"
}

pub fn why_no_forecast(standing: Standing) -> Text {
  if standing.built() == 0 { return "Nothing has been built." }
  match standing.future() {
    :year_is_complete => "All twelve months are loaded, so that's the year's result."
    :plan_is_used_up => "All {standing.planned_units.with_commas()} planned have been built. If more will be, raise planned_units in the rules."
    :nothing_built | :remaining(_, _) => panic("this model has been built, and has no forecast")
  }
}
