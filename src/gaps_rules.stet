// What a gain means, and the proof that a statement brings just the gain that's promised for it.
// Each `true_gain` function defines a gain, and each `noted_gain` one reads the code's result.
part of gaps

spec fn is_unstated(origins: [Origin?], part: Int) -> Bool {
  0 <= part < origins.size and origins[part] == :unstated
}

spec fn regional_in(origins: [Origin?]) -> [Bool] { origins.map(origin => origin == :regional) }

// How much less foreign value one of the item would pass on, if the part had a regional statement.
spec fn true_gain_in_item(bom: Bom, origins: [Origin?], item: Int, part: Int) -> Int {
  if not is_unstated(origins, part) { return 0 }
  bom.foreign_passed_on(regional_in(origins), item)
    - bom.foreign_passed_on(regional_in(origins).with_item_at(part, true), item)
}

// How much less there would be in the model's builds.
spec fn true_gain_in_builds(
  builds: [Build],
  model: Str,
  bom: Bom,
  origins: [Origin?],
  part: Int,
) -> Int {
  if not is_unstated(origins, part) { return 0 }
  foreign_in(builds, model, bom, regional_in(origins))
    - foreign_in(builds, model, bom, regional_in(origins).with_item_at(part, true))
}

spec fn true_gain_on_day(day: Day, month: Month, register: Register, model: Str, part: Int) -> Int {
  if not month.is_unstated(register, part, day.date) { return 0 }
  is_regional = month.regional_parts(register, day.date)
  foreign_in(day.builds, model, month.bom, is_regional)
    - foreign_in(day.builds, model, month.bom, is_regional.with_item_at(part, true))
}

spec fn true_gain_over_days(
  days: [Day],
  month: Month,
  register: Register,
  model: Str,
  part: Int,
) -> Int {
  days.sum(day => true_gain_on_day(day, month, register, model, part))
}

// Where the code has noted no gain, these give 0.
spec fn noted_gain_in_item(gains: [Gain], part: Int) -> Int {
  gains.sum(gain => if gain.part == part { gain.cents } else { 0 })
}

spec fn noted_gain_in_pool(pooled: [Component], gains: [List<Gain>], part: Int) -> Int {
  pooled.sum(each => if each.item < gains.size {
    each.quantity * noted_gain_in_item(gains[each.item], part)
  } else {
    0
  })
}

spec fn noted_gain_in_gaps(gaps: [Gap?], part: Int) -> Int {
  if 0 <= part < gaps.size and gaps[part] is some(gap) { gap.gain } else { 0 }
}

spec fn noted_gain_for_model(by_model: Map<Text, List<Gap?>>, model: Str, part: Int) -> Int {
  if by_model.get(model) is some(gaps) { noted_gain_in_gaps(gaps, part) } else { 0 }
}

proof fn gains_add_up(
  pooled: [Component],
  gains: [List<Gain>],
  bom: Bom,
  origins: [Origin?],
  part: Int,
) {
  require every each in pooled {
    each.item < gains.size
      and noted_gain_in_item(gains[each.item], part)
        == true_gain_in_item(bom, origins, each.item, part)
  }

  claim noted_gain_in_pool(pooled, gains, part)
    == if is_unstated(origins, part) {
      bom.foreign_among(regional_in(origins), pooled)
        - bom.foreign_among(regional_in(origins).with_item_at(part, true), pooled)
    } else {
      0
    }
}

// `after` is `before` with one more statement, which puts a supplier's part in the region on all of
// the days when it has none. The model's foreign value in the month then falls by just the gain.
pub proof fn statement_brings_its_gain(
  month: Month,
  before: Register,
  after: Register,
  statement: Statement,
  model: Str,
  part: Int,
) {
  require 0 <= part < month.bom.items.size
  require month.bom.items[part].name == statement.part,
    month.bom.items[part].source is :bought(supplier) and supplier == statement.supplier
  require month.region.has(statement.country), not before.is_withdrawn(statement.id)
  require before.last_day(statement.id) is none
  require every day in month.days {
    if month.is_unstated(before, part, day.date) { statement.from <= day.date <= statement.to }
  }

  require every each: Statement {
    after.holds(each) == (before.holds(each) or each == statement)
  }

  require every id: Text { after.is_withdrawn(id) == before.is_withdrawn(id) }
  require every id: Text { after.last_day(id) == before.last_day(id) }
  claim month.totals(after, model).foreign
    == month.totals(before, model).foreign
      - true_gain_over_days(month.days, month, before, model, part)

  prove every day in month.days {
    month.regional_parts(after, day.date)
      == if month.is_unstated(before, part, day.date) {
        month.regional_parts(before, day.date).with_item_at(part, true)
      } else {
        month.regional_parts(before, day.date)
      }
  }
}
