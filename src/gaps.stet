// Finds the statements that are missing, and what each is worth to each model.
import time { Date }
import ./content { Cents, YearCents }
import ./ledger { Facts }
import ./bom { Bom, Component, Quantity }
import ./month { Build, Day, Month, foreign_in }
import ./pool
import ./statements { Origin, Register, Statement, which_are_regional }
import ./retrace { Saving, Retracer, saved_passed_on }

part gaps_rules

// The production that a missing statement leaves uncovered. `gain` is the regional value that this
// statement alone would add, if it named a country in the region. That's more than `uncovered` if
// it tips a subassembly over its threshold, and less if the subassembly's status hides it.
pub data Gap { first: Date, last: Date, uncovered: YearCents = 0, gain: YearCents = 0 }

pub data Missing { supplier: Text, part: Text, gap: Gap }

// For each model, what's missing in the year so far, with the greatest gain first.
pub fn missing_statements(facts: Facts, year: Int) -> Map<Text, List<Missing>> {
  var totals = Map<(Text, Text, Text), Gap>()
  for loaded in facts.months_in(year) {
    month = facts.month(loaded)
    for model, gaps in gaps_in(month, facts.register) {
      for at, item in month.bom.items {
        gap = gaps[at] else continue
        :bought(supplier) = item.source else panic("only a bought part needs a statement")
        edit total = totals.get_or_insert((model, supplier, item.name), Gap {
          first: gap.first,
          last: gap.last,
        })

        total.last = gap.last
        total.uncovered += gap.uncovered
        total.gain += gap.gain
      }
    }
  }

  var by_model = Map<Text, List<Missing>>()
  for (model, supplier, part), gap in totals {
    by_model.get_or_insert(model, []).push(Missing { supplier, part, gap })
  }

  for _, edit missing in by_model {
    missing.sort_by(each => (-each.gap.gain, -each.gap.uncovered, each.supplier[..], each.part[..]))
  }

  by_model
}

// For each model, the gap of each item in the month's bill.
fn gaps_in(month: Month, register: Register) -> Map<Text, List<Gap?>> {
  claim every model: Text, part: Int {
    noted_gain_for_model(result, model, part)
      == true_gain_over_days(month.days, month, register, model, part)
  }

  var by_model = Map<Text, List<Gap?>>()
  for index, origins in month.origins(register) {
    invariant every model: Text, part: Int {
      noted_gain_for_model(by_model, model, part)
        == true_gain_over_days(month.days[..index], month, register, model, part)
    }

    day = month.days[index]
    if origins.has(:unstated) { add_day(edit by_model, month, day, origins) }
    prove every model: Text, part: Int {
      true_gain_in_builds(day.builds, model, month.bom, origins, part)
        == true_gain_on_day(day, month, register, model, part)
    }
  }

  by_model
}

fn add_day(edit by_model: Map<Text, List<Gap?>>, month: Month, day: Day, origins: [Origin?]) {
  claim every model: Text, part: Int {
    noted_gain_for_model(by_model, model, part)
      == noted_gain_for_model(old by_model, model, part)
        + true_gain_in_builds(day.builds, model, month.bom, origins, part)
  }

  for build in day.builds {
    invariant every model: Text, part: Int {
      noted_gain_for_model(by_model, model, part) == noted_gain_for_model(old by_model, model, part)
    }

    edit gaps =
      by_model.get_or_insert_by(build.model, () => List<Gap?>.filled(month.bom.items.size, none))
    add_uncovered(edit gaps, month, day.date, build, origins)
  }

  models = Set.of(day.builds.map(build => build.model)).keys()
  pools = models.map(model => pool.of_builds(day.builds, model, month.bom))
  gains = gains_by_item(month.bom, pool.members(pools, month.bom), origins)
  for done, model in models {
    invariant every each: Text, part: Int {
      noted_gain_for_model(by_model, each, part)
        == noted_gain_for_model(old by_model, each, part)
          + if models[..done].has(each) {
            true_gain_in_builds(day.builds, each, month.bom, origins, part)
          } else {
            0
          }
    }

    add_pool(edit by_model[model], pools[done], gains)
    prove every part: Int {
      noted_gain_in_pool(pools[done], gains, part)
        == true_gain_in_builds(day.builds, model, month.bom, origins, part)
    } by {
      gains_add_up(pools[done], gains, month.bom, origins, part)
    }
  }

  prove every model: Text, part: Int {
    models.has(model) or true_gain_in_builds(day.builds, model, month.bom, origins, part) == 0
  }
}

fn add_uncovered(edit gaps: [Gap?], month: Month, date: Date, build: Build, origins: [Origin?]) {
  claim every at: Int {
    noted_gain_in_gaps(gaps, at) == noted_gain_in_gaps(old gaps, at)
  }

  for part in month.contents(build) {
    if origins[part.item] != :unstated { continue }
    var gap = gaps[part.item] else Gap { first: date, last: date }
    gap.last = date
    gap.uncovered += build.units * part.quantity * month.bom.items[part.item].value
    gaps[part.item] = gap
  }
}

fn add_pool(edit gaps: [Gap?], pooled: [Component], gains: [List<Gain>]) {
  claim every at: Int {
    noted_gain_in_gaps(gaps, at)
      == noted_gain_in_gaps(old gaps, at) + noted_gain_in_pool(pooled, gains, at)
  }

  for each in pooled { add_gains(edit gaps, each.quantity, gains[each.item]) }
}

fn add_gains(edit gaps: [Gap?], quantity: Quantity, gains: [Gain]) {
  claim every at: Int {
    noted_gain_in_gaps(gaps, at)
      == noted_gain_in_gaps(old gaps, at) + quantity * noted_gain_in_item(gains, at)
  }

  for gain in gains {
    edit gap = gaps[gain.part] else panic("a part that a vehicle gains from is in it")
    gap.gain += quantity * gain.cents
  }
}

// How much less foreign value one of an item would pass on, with a statement for this part.
data Gain { part: Size, cents: Cents }

// Indexed by position in the bill. It's empty for all but the items that are wanted.
fn gains_by_item(bom: Bom, is_wanted: [Bool], origins: [Origin?]) -> List<List<Gain>> {
  claim result.size == origins.size == is_wanted.size
  claim every item in 0..result.size, part: Int {
    if is_wanted[item] {
      noted_gain_in_item(result[item], part) == true_gain_in_item(bom, origins, item, part)
    }
  }

  is_regional = which_are_regional(origins)
  var retracer = Retracer.new(bom, is_wanted), foreign = bom.foreign_values(is_regional)
  var gains = List.filled(origins.size, List<Gain>())
  for part, origin in origins {
    invariant identical(retracer.bom, bom), bom.is_tracing(is_regional, foreign)
    invariant every item in 0..gains.size, each: Int {
      noted_gain_in_item(gains[item], each)
        == if is_wanted[item] and each < part {
          true_gain_in_item(bom, origins, item, each)
        } else {
          0
        }
    }

    if origin != :unstated { continue }
    add_savings(edit gains, part, retracer.savings(edit foreign, is_regional, part), is_wanted)
  }

  gains
}

fn add_savings(edit gains: [List<Gain>], part: Size, savings: [Saving], is_wanted: [Bool]) {
  require is_wanted.size == gains.size
  claim every item in 0..gains.size, each: Int {
    noted_gain_in_item(gains[item], each)
      == noted_gain_in_item((old gains)[item], each)
        + if is_wanted[item] and each == part { saved_passed_on(savings, item) } else { 0 }
  }

  for done, saving in savings {
    invariant every item in 0..gains.size, each: Int {
      noted_gain_in_item(gains[item], each)
        == noted_gain_in_item((old gains)[item], each)
          + if is_wanted[item] and each == part {
            saved_passed_on(savings[..done], item)
          } else {
            0
          }
    }

    if is_wanted[saving.item] {
      gains[saving.item].push(Gain { part, cents: saving.passed_on })
    }
  }
}
