// What it means to try an option, and the lemmas that show a trial to follow that.
part of trial

// A worth in numbers of any size.
pub spec data Exactly { value: Int, foreign: Int }

spec fn rows_for(option: Option, item: Item) -> [Row] { option.by_part.get(item.name) else [] }

// What one of each item is worth on this date, if it's bought. `stated` says whether its statements
// make it regional.
pub spec fn terms_of(
  option: Option,
  bom: Bom,
  region: [Country],
  date: Date,
  stated: [Bool],
) -> [Exactly] {
  range_list(0, bom.items.size).map(at => {
    row = latest_begun(rows_for(option, bom.items[at]), date)
    terms_by(row, region, bom.items[at].value, stated.get(at) == true)
  })
}

spec fn terms_by(row: Row?, region: [Country], was: Int, stated: Bool) -> Exactly {
  value = if row is some(begun) and begun.price is some(price) { price.units } else { was }
  is_regional = if row is some(begun) and begun.country is some(country) {
    region.has(country)
  } else {
    stated
  }

  Exactly { value, foreign: if is_regional { 0 } else { value } }
}

spec fn value_with(parts: [Component], exact: [Exactly]) -> Int {
  parts.sum(part => part.quantity * (exact.get(part.item)?.value else 0))
}

spec fn foreign_with(parts: [Component], bom: Bom, exact: [Exactly]) -> Int {
  parts.sum(part => part.quantity * passed_with(bom, exact, part.item))
}

spec fn passed_with(bom: Bom, exact: [Exactly], at: Int) -> Int {
  one = exact.get(at) else return 0
  counted(bom, at, one.value, one.foreign)
}

// An item's worth, given that of its parts. Its own work stays as it was.
spec fn from_parts(bom: Bom, terms: [Exactly], exact: [Exactly], at: Int) -> Exactly {
  if bom.items.get(at) is some(item) and item.source is :made(parts, _) {
    own_work = item.value - value_of(bom.items, parts)
    Exactly { value: own_work + value_with(parts, exact), foreign: foreign_with(parts, bom, exact) }
  } else {
    terms.get(at) else Exactly { value: 0, foreign: 0 }
  }
}

spec fn follows(bom: Bom, terms: [Exactly], exact: [Exactly]) -> Bool {
  every at, one in exact { one == from_parts(bom, terms, exact, at) }
}

spec fn worked_up_to(bom: Bom, terms: [Exactly], count: Int) -> [Exactly] {
  claim result.size == max(count, 0), follows(bom, terms, result)

  if count <= 0 { return [] }
  earlier = worked_up_to(bom, terms, count - 1)
  earlier + [from_parts(bom, terms, earlier, count - 1)]
}

// The worth of every item, worked out from scratch with its bought parts on these terms.
pub spec fn worth_on(terms: [Exactly], bom: Bom) -> [Exactly] {
  worked_up_to(bom, terms, bom.items.size)
}

// What an item passes on, if it has this value and this foreign value inside.
spec fn counted(bom: Bom, at: Int, value: Int, foreign: Int) -> Int {
  match bom.items.get(at)?.source {
    some(:made(_, some(rule))) if reaches(value - foreign, value, rule.threshold) => 0
    some(:made(_, some(rule))) if rule.roll_down => value
    else => foreign
  }
}

pub spec fn is_worth(worth: Worth?, exact: Exactly) -> Bool {
  one = worth else return exact.value > max_cents
  one.value == exact.value and one.foreign == exact.foreign
}

// The day has been traced through this bill.
pub spec fn Baseline.is_of(self, bom: Bom) -> Bool {
  @worth.size == @is_regional.size == bom.items.size and every at, item in bom.items {
    @worth[at].value == item.value
      and @worth[at].foreign == match item.source {
        :bought(_) => if @is_regional[at] { 0 } else { item.value }
        :made(parts, _) => foreign_before(parts, bom, self)
      }
  }
}

spec fn foreign_before(parts: [Component], bom: Bom, day: Baseline) -> Int {
  parts.sum(part => part.quantity * passed_before(bom, day, part.item))
}

spec fn passed_before(bom: Bom, day: Baseline, at: Int) -> Int {
  was = day.worth.get(at) else return 0
  counted(bom, at, was.value, was.foreign)
}

// An item is reached if the option has rows for it, or reaches one of its parts.
spec fn are_reached(is_reached: [Bool], bom: Bom, option: Option) -> Bool {
  is_reached.size <= bom.items.size and every at, reached in is_reached {
    reached == match bom.items[at].source {
      :bought(_) => not rows_for(option, bom.items[at]).is_empty()
      :made(parts, _) => any part in parts { is_reached[part.item] }
    }
  }
}

spec fn is_step(step: Step, is_reached: [Bool], bom: Bom, option: Option) -> Bool {
  step.item < is_reached.size <= bom.items.size
    and is_reached[step.item]
    and match bom.items[step.item].source {
      :bought(_) => step.parts.is_empty() and step.rows == rows_for(option, bom.items[step.item])
      :made(parts, _) => step.parts == parts.filter(part => is_reached[part.item])
    }
}

spec fn are_steps(steps: [Step], is_reached: [Bool], bom: Bom, option: Option) -> Bool {
  are_reached(is_reached, bom, option)
    and (every step in steps { is_step(step, is_reached, bom, option) })
    and (every later in 0..steps.size, earlier in 0..later {
      steps[earlier].item < steps[later].item
    })
    and every at, reached in is_reached {
      if reached { steps.any(step => step.item == at) }
    }
}

// What the option doesn't reach is as things stand.
proof fn unreached_is_unchanged(
  bom: Bom,
  option: Option,
  region: [Country],
  is_reached: [Bool],
  day: Baseline,
  exact: [Exactly],
  at: Int,
) {
  require 0 <= at < exact.size, is_reached.size == exact.size == bom.items.size, not is_reached[at]
  require are_reached(is_reached, bom, option), day.is_of(bom)
  require follows(bom, terms_of(option, bom, region, day.date, day.is_regional), exact)
  claim is_worth(day.worth[at], exact[at])
  decreases at

  if bom.items[at].source is :made(parts, _) {
    prove every part in parts { is_worth(day.worth[part.item], exact[part.item]) } by {
      unreached_is_unchanged(bom, option, region, is_reached, day, exact, part.item)
    }
  }
}

// `later` is the bill of a month that has the same parts lists, rules and own work, and `foreign`
// is what loading it traces. Its bought parts are on these terms.
pub spec fn is_built_on(terms: [Exactly], bom: Bom, later: Bom, foreign: [Cents]) -> Bool {
  later.items.size == bom.items.size == terms.size == foreign.size and every at, item in bom.items {
    now = later.items[at]
    match item.source {
      :bought(_) => now.source is :bought(_)
        and now.value == terms[at].value
        and foreign[at] == terms[at].foreign
      :made(parts, _) => identical(now.source, item.source)
        and now.value - value_of(later.items, parts) == item.value - value_of(bom.items, parts)
    }
  }
}

// A vehicle that's built and loaded on an option's terms is counted just as it was projected.
pub proof fn is_as_if_loaded(
  terms: [Exactly],
  bom: Bom,
  later: Bom,
  is_regional: [Bool],
  foreign: [Cents],
  at: Int,
) {
  require later.is_tracing(is_regional, foreign), is_built_on(terms, bom, later, foreign)
  require 0 <= at < foreign.size

  spec exact = worth_on(terms, bom)
  claim exact[at].value == later.items[at].value and exact[at].foreign == foreign[at]

  decreases at

  if bom.items[at].source is :made(parts, _) {
    prove every part in parts {
      exact[part.item].value == later.items[part.item].value
        and exact[part.item].foreign == foreign[part.item]
    } by {
      is_as_if_loaded(terms, bom, later, is_regional, foreign, part.item)
    }
  }
}

spec fn value_before(parts: [Component], day: Baseline) -> Int {
  parts.sum(part => part.quantity * (day.worth.get(part.item)?.value else 0))
}

spec fn value_now(parts: [Component], worth: [Worth?]) -> Int {
  parts.sum(
    part => part.quantity * if worth.get(part.item) is some(some(now)) { now.value } else { 0 }
  )
}

spec fn foreign_now(parts: [Component], bom: Bom, worth: [Worth?]) -> Int {
  parts.sum(
    part => part.quantity
      * if worth.get(part.item) is some(some(now)) {
        counted(bom, part.item, now.value, now.foreign)
      } else {
        0
      }
  )
}

spec fn are_counted(parts: [Component], worth: [Worth?]) -> Bool {
  every part in parts { worth.get(part.item) is some(some(_)) }
}

// The step's item, with its reached parts taken out and put back at their new worth.
spec fn is_remade(remade: Worth?, step: Step, bom: Bom, day: Baseline, worth: [Worth?]) -> Bool {
  was = day.worth.get(step.item) else return false
  value = was.value - value_before(step.parts, day) + value_now(step.parts, worth)
  now = remade else return not are_counted(step.parts, worth) or value > max_cents
  are_counted(step.parts, worth)
    and now.value == value
    and now.foreign
      == was.foreign - foreign_before(step.parts, bom, day) + foreign_now(step.parts, bom, worth)
}

// An item changes by just what its reached parts do.
proof fn only_reached_parts_matter(
  bom: Bom,
  option: Option,
  terms: [Exactly],
  exact: [Exactly],
  is_reached: [Bool],
  day: Baseline,
  step: Step,
  worth: [Worth?],
  remade: Worth?,
) {
  require worth.size == is_reached.size == exact.size == bom.items.size, day.is_of(bom)
  require follows(bom, terms, exact),
    is_step(step, is_reached, bom, option),
    not step.parts.is_empty()
  require every at, reached in is_reached { reached or is_worth(day.worth[at], exact[at]) }
  require every part in step.parts { is_worth(worth[part.item], exact[part.item]) }
  require is_remade(remade, step, bom, day, worth)
  claim is_worth(remade, exact[step.item])

  if bom.items[step.item].source is :made(parts, _) {
    unreached_parts_cancel(parts, bom, exact, is_reached, day)
    prove value_of(bom.items, parts) == value_before(parts, day)
    prove value_of(bom.items, parts) <= bom.items[step.item].value
    prove step.parts == parts.filter(part => is_reached[part.item])
    counted_parts_are_exact(step.parts, bom, exact, worth)
  }
}

proof fn unreached_parts_cancel(
  parts: [Component],
  bom: Bom,
  exact: [Exactly],
  is_reached: [Bool],
  day: Baseline,
) {
  require is_reached.size == exact.size == day.worth.size,
    every part in parts { part.item < exact.size }
  require every at, reached in is_reached { reached or is_worth(day.worth[at], exact[at]) }

  spec reached = parts.filter(part => is_reached[part.item])
  claim value_before(reached, day) <= value_before(parts, day)
  claim value_with(parts, exact) - value_before(parts, day)
    == value_with(reached, exact) - value_before(reached, day)
  claim foreign_with(parts, bom, exact) - foreign_before(parts, bom, day)
    == foreign_with(reached, bom, exact) - foreign_before(reached, bom, day)

  decreases parts.size

  if parts.size > 0 {
    unreached_parts_cancel(parts[..parts.size - 1], bom, exact, is_reached, day)
  }
}

// If one of the parts is too much to count, so are all of them together.
proof fn counted_parts_are_exact(parts: [Component], bom: Bom, exact: [Exactly], worth: [Worth?]) {
  require worth.size == exact.size
  require every part in parts {
    part.item < exact.size and is_worth(worth[part.item], exact[part.item])
  }

  claim if are_counted(parts, worth) {
    value_now(parts, worth) == value_with(parts, exact)
      and foreign_now(parts, bom, worth) == foreign_with(parts, bom, exact)
  } else {
    value_with(parts, exact) > max_cents
  }

  decreases parts.size

  if parts.size > 0 {
    counted_parts_are_exact(parts[..parts.size - 1], bom, exact, worth)
  }
}

proof fn stays_a_step(step: Step, before: [Bool], after: [Bool], bom: Bom, option: Option) {
  require is_step(step, before, bom, option), before.size < after.size <= bom.items.size
  require every at, reached in before { after[at] == reached }
  claim is_step(step, after, bom, option)

  if bom.items[step.item].source is :made(parts, _) {
    filter_same(parts, part => before[part.item], part => after[part.item])
  }
}
