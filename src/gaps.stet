// Finds the statements that are missing, and what each is worth to each model.
import time { Date }
import ./content { Cents, Units, YearCents }
import ./ledger { Facts }
import ./bom { Bom }
import ./month { Build, Day, Month, foreign_in }
import ./statements { Origin, Register, Statement }
import ./what_if { Saving, WhatIf, saved }

part gaps_rules

// The production that a missing statement leaves uncovered. `gain` is the regional value that this
// statement alone would add, if it named a country in the region. That's more than `uncovered` if
// it tips a subassembly over its threshold, and less if the subassembly's status hides it.
pub data Gap { first: Date, last: Date, uncovered: YearCents = 0, gain: YearCents = 0 }

pub data Missing { supplier: Text, part: Text, gap: Gap }

// For each model, what's missing in the year so far, with the greatest gain first.
pub fn missing_statements(facts: Facts, year: Int) -> Map<Text, List<Missing>> {
  var totals = Map<(Text, Text, Text), Gap>()
  for loaded in facts.months_in(year) {
    month = facts.month(loaded)
    for model, gaps in gaps_in(month, facts.register) {
      for at, item in month.bom.items {
        gap = gaps[at] else continue
        :bought(supplier) = item.source else panic("only a bought part needs a statement")
        edit total = totals.get_or_insert((model, supplier, item.name), Gap {
          first: gap.first,
          last: gap.last,
        })

        total.last = gap.last
        total.uncovered += gap.uncovered
        total.gain += gap.gain
      }
    }
  }

  var by_model = Map<Text, List<Missing>>()
  for (model, supplier, part), gap in totals {
    by_model.get_or_insert(model, []).push(Missing { supplier, part, gap })
  }

  for _, edit missing in by_model {
    missing.sort_by(each => (-each.gap.gain, -each.gap.uncovered, each.supplier[..], each.part[..]))
  }

  by_model
}

// For each model, the gap of each item in the month's bill.
fn gaps_in(month: Month, register: Register) -> Map<Text, List<Gap?>> {
  claim every model: Text, part: Int {
    gain_for(result, model, part) == gain_over(month.days, month, register, model, part)
  }

  var by_model = Map<Text, List<Gap?>>(), what_if = WhatIf.new(month.bom)
  for index, origins in month.origins(register) {
    invariant every model: Text, part: Int {
      gain_for(by_model, model, part)
        == gain_over(month.days[..index], month, register, model, part)
    }

    day = month.days[index]
    gains = gains_by_vehicle(day.builds, origins, edit what_if)
    add_day(edit by_model, month, day, origins, gains)
    prove every model: Text, part: Int {
      gains_of(day.builds, gains, model, part) == gain_on(day, month, register, model, part)
    } by {
      gains_add_up(day, month, register, gains, model, part)
    }
  }

  by_model
}

fn add_day(
  edit by_model: Map<Text, List<Gap?>>,
  month: Month,
  day: Day,
  origins: [Origin?],
  gains: [List<Gain>],
) {
  claim every model: Text, part: Int {
    gain_for(by_model, model, part)
      == gain_for(old by_model, model, part) + gains_of(day.builds, gains, model, part)
  }

  for done, build in day.builds {
    invariant every model: Text, part: Int {
      gain_for(by_model, model, part)
        == gain_for(old by_model, model, part) + gains_of(day.builds[..done], gains, model, part)
    }

    edit gaps =
      by_model.get_or_insert_by(build.model, () => List<Gap?>.filled(month.bom.items.size, none))
    add_uncovered(edit gaps, month, day.date, build, origins)
    add_gains(edit gaps, build.units, gains[build.vehicle])
  }
}

fn add_uncovered(edit gaps: [Gap?], month: Month, date: Date, build: Build, origins: [Origin?]) {
  claim every at: Int { gain_at(gaps, at) == gain_at(old gaps, at) }

  for part in month.contents(build) {
    if origins[part.item] != :unstated { continue }
    var gap = gaps[part.item] else Gap { first: date, last: date }
    gap.last = date
    gap.uncovered += build.units * part.quantity * month.bom.items[part.item].value
    gaps[part.item] = gap
  }
}

fn add_gains(edit gaps: [Gap?], units: Units, gains: [Gain]) {
  claim every at: Int {
    gain_at(gaps, at) == gain_at(old gaps, at) + units * gained(gains, at)
  }

  for gain in gains {
    edit gap = gaps[gain.part] else panic("a part that a vehicle gains from is in it")
    gap.gain += units * gain.cents
  }
}

// What one vehicle would gain from a statement for this part.
data Gain { part: Size, cents: Cents }

// Indexed by position in the bill. It's empty for all but the vehicles of these builds.
fn gains_by_vehicle(builds: [Build], origins: [Origin?], edit what_if: WhatIf) -> List<List<Gain>> {
  spec regional_parts = origins.map(origin => origin == :regional)
  claim identical(what_if.bom, old what_if.bom), result.size == origins.size
  claim every build in builds {
    every part: Int {
      build.vehicle < result.size
        and gained(result[build.vehicle], part)
          == if 0 <= part < origins.size and origins[part] == :unstated {
            gain_in(what_if.bom, regional_parts, build.vehicle, part)
          } else {
            0
          }
    }
  }

  var is_built = List.filled(origins.size, false)
  for done, build in builds {
    invariant every each in builds[..done] {
      each.vehicle < is_built.size and is_built[each.vehicle]
    }

    is_built[build.vehicle] = true
  }

  is_regional = origins.map(origin => origin == :regional)
  var foreign = what_if.bom.foreign_values(is_regional)
  var gains = List.filled(origins.size, List<Gain>())
  for part, origin in origins {
    invariant every vehicle in 0..gains.size, each: Int {
      gained(gains[vehicle], each)
        == if is_built[vehicle] and 0 <= each < part and origins[each] == :unstated {
          gain_in(what_if.bom, is_regional, vehicle, each)
        } else {
          0
        }
    }

    if origin != :unstated { continue }
    add_savings(edit gains, part, what_if.savings(edit foreign, is_regional, part), is_built)
  }

  gains
}

fn add_savings(edit gains: [List<Gain>], part: Size, savings: [Saving], is_built: [Bool]) {
  require is_built.size == gains.size
  claim every vehicle in 0..gains.size, each: Int {
    gained(gains[vehicle], each)
      == gained((old gains)[vehicle], each)
        + if is_built[vehicle] and each == part { saved(savings, vehicle) } else { 0 }
  }

  for done, saving in savings {
    invariant every vehicle in 0..gains.size, each: Int {
      gained(gains[vehicle], each)
        == gained((old gains)[vehicle], each)
          + if is_built[vehicle] and each == part { saved(savings[..done], vehicle) } else { 0 }
    }

    if is_built[saving.item] { gains[saving.item].push(Gain { part, cents: saving.cents }) }
  }
}
