// Finds the statements that are missing, and what each is worth to each model.
import time { Date }
import ./content { Cents, YearCents }
import ./ledger { Facts }
import ./month { Day, Month }
import ./statements { Origin, Register }
import ./what_if { WhatIf, undo }

// The production that a missing statement leaves uncovered. `gain` is the regional value that this
// statement alone would add, if it named a country in the region. That's more than `uncovered` if
// it tips a subassembly over its threshold, and less if the subassembly's status hides it.
pub data Gap { first: Date, last: Date, uncovered: YearCents = 0, gain: YearCents = 0 }

pub data Missing { supplier: Text, part: Text, gap: Gap }

// For each model, what's missing in the year so far, with the greatest gain first.
pub fn missing_statements(facts: Facts, year: Int) -> Map<Text, List<Missing>> {
  var totals = Map<(Text, Text, Text), Gap>()
  for loaded in facts.months_in(year) {
    month = facts.month(loaded)
    for model, gaps in gaps_in(month, facts.register) {
      for at, item in month.bom.items {
        gap = gaps[at] else continue
        :bought(supplier) = item.source else panic("only a bought part needs a statement")
        edit total = totals.get_or_insert((model, supplier, item.name), Gap {
          first: gap.first,
          last: gap.last,
        })

        total.last = gap.last
        total.uncovered += gap.uncovered
        total.gain += gap.gain
      }
    }
  }

  var by_model = Map<Text, List<Missing>>()
  for (model, supplier, part), gap in totals {
    by_model.get_or_insert(model, []).push(Missing { supplier, part, gap })
  }

  for _, edit missing in by_model {
    missing.sort_by(each => (-each.gap.gain, -each.gap.uncovered, each.supplier[..], each.part[..]))
  }

  by_model
}

// For each model, the gap of each item in the month's bill.
fn gaps_in(month: Month, register: Register) -> Map<Text, List<Gap?>> {
  var by_model = Map<Text, List<Gap?>>(), what_if = WhatIf.new(month.bom)
  for index, origins in month.origins(register) {
    day = month.days[index]
    gains = gains_by_vehicle(month, day, origins, edit what_if)
    for build in day.builds {
      edit gaps =
        by_model.get_or_insert_by(build.model, () => List<Gap?>.filled(month.bom.items.size, none))
      for part in month.contents(build) {
        if origins[part.item] != :unstated { continue }
        var gap = gaps[part.item] else Gap { first: day.date, last: day.date }
        gap.last = day.date
        gap.uncovered += build.units * part.quantity * month.bom.items[part.item].value
        gaps[part.item] = gap
      }

      for gain in gains[build.vehicle] {
        edit gap = gaps[gain.part] else panic("a part that a vehicle gains from is in it")
        gap.gain += build.units * gain.cents
      }
    }
  }

  by_model
}

// What one vehicle would gain from a statement for this part.
data Gain { part: Size, cents: Cents }

// Indexed by position in the bill. It's empty for all but the vehicles built on this day.
fn gains_by_vehicle(
  month: Month,
  day: Day,
  origins: [Origin?],
  edit what_if: WhatIf,
) -> List<List<Gain>> {
  var is_built = List.filled(origins.size, false)
  for build in day.builds { is_built[build.vehicle] = true }

  var foreign = month.foreign_values(origins)
  var gains = List.filled(origins.size, List<Gain>())
  for part, origin in origins {
    if origin != :unstated { continue }
    savings = what_if.turn(edit foreign, part, is_regional: true)
    undo(edit foreign, savings)
    for saving in savings {
      if is_built[saving.item] { gains[saving.item].push(Gain { part, cents: saving.cents }) }
    }
  }

  gains
}
