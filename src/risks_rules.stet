// What the claims about margins and lapses mean.
part of risks

// The margin and the share are those of this item, when these parts are regional.
spec fn is_margin_of(margin: Margin, bom: Bom, at: Int, is_regional: [Bool]) -> Bool {
  item = bom.items.get(at) else return false
  regional = item.value - bom.foreign_inside(is_regional, at)
  item.name == margin.subassembly
    and item.source is :made(_, some(rule))
    and rule.threshold == margin.threshold
    and reaches(regional - margin.cents, item.value, rule.threshold)
    and not reaches(regional - margin.cents - 1, item.value, rule.threshold)
    and reaches(regional, item.value, margin.share)
    and not reaches(regional, item.value, margin.share + 1)
}

spec fn margins_are_exact(found: Risks, month: Month, register: Register) -> Bool {
  every margin in found.margins {
    any at in 0..month.bom.items.size {
      is_margin_of(margin, month.bom, at, month.regional_parts(register, found.last_built))
    }
  }
}

// The part is worth something, and one of these builds of the model has it.
spec fn is_built_in(builds: [Build], model: Str, bom: Bom, at: Int) -> Bool {
  bom.items.get(at) is some(item) and item.value > 0 and any build in builds {
    build.model == model and build.units > 0 and bom.is_inside(at, build.vehicle)
  }
}

// It was regional in one of the model's vehicles.
spec fn was_covered(month: Month, register: Register, model: Str, at: Int) -> Bool {
  any day in month.days {
    month.regional_parts(register, day.date).get(at) == true
      and is_built_in(day.builds, model, month.bom, at)
  }
}

// The same, by the origins that the code has worked out for each day.
spec fn is_covered_on(
  days: [Day],
  origins: [List<Origin?>],
  model: Str,
  bom: Bom,
  at: Int,
) -> Bool {
  any index, day in days {
    origins.get(index)?.get(at) is some(some(:regional)) and is_built_in(day.builds, model, bom, at)
  }
}

spec fn will_be_foreign(month: Month, facts: Facts, at: Int, date: Date) -> Bool {
  month.bom.items.get(at) is some(item)
    and item.source is :bought(supplier)
    and facts.is_to_come(date, month.month.year)
    and not facts.register.is_regional(supplier, item.name, month.region, date)
}

spec fn names(lapse: Lapse, item: Item) -> Bool {
  item.name == lapse.part and item.source is :bought(supplier) and supplier == lapse.supplier
}

// No day on which a covered part is foreign comes without warning.
spec fn none_is_missed(found: [Lapse], model: Str, month: Month, facts: Facts) -> Bool {
  every at, item in month.bom.items {
    every date: Date {
      if was_covered(month, facts.register, model, at) and will_be_foreign(month, facts, at, date) {
        any lapse in found { names(lapse, item) and lapse.foreign_from <= date }
      }
    }
  }
}

// Each part that's listed was covered, and is foreign on the day that's given.
spec fn none_is_false(found: [Lapse], model: Str, month: Month, facts: Facts) -> Bool {
  every lapse in found {
    any at, item in month.bom.items {
      names(lapse, item)
        and was_covered(month, facts.register, model, at)
        and will_be_foreign(month, facts, at, lapse.foreign_from)
    }
  }
}

spec fn are_right(found: Risks, model: Str, month: Month, facts: Facts) -> Bool {
  margins_are_exact(found, month, facts.register)
    and none_is_missed(found.lapses, model, month, facts)
    and none_is_false(found.lapses, model, month, facts)
}
