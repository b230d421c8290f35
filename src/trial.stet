// Tries an option on a bill of materials. Only the items that hold its parts are worked out again,
// and only for the parts that change, so it can be tried on every day of a year.
import time { Date }
import ./bom { Bom, Component, Item, value_of }
import ./content { Cents, max_cents, reaches }
import ./input { Country }
import ./options { Option, Row, latest_begun }

part trial_rules

// The value of one of an item, and the foreign value inside it before its own threshold is applied.
pub data Worth { value: Cents, foreign: Cents } where foreign <= value

// A day as things stand, with the worth of each item when these parts are regional.
pub type Baseline {
  pub readonly date: Date,
  pub readonly is_regional: List<Bool>,
  pub readonly worth: List<Worth>,
}

pub fn Baseline.new(bom: Bom, date: Date, take is_regional: List<Bool>) -> Baseline {
  claim result.is_of(bom), result.date == date, result.is_regional == old is_regional

  foreign = bom.foreign_values(is_regional)
  worth =
    List.filled_by(foreign.size, at => Worth { value: bom.items[at].value, foreign: foreign[at] })
  Baseline { date, is_regional, worth }
}

// An item that the option reaches. If it's bought, `rows` are the option's for it. If it's made,
// `parts` are those of its parts that the option reaches.
data Step { item: Size, rows: List<Row> = [], parts: List<Component> = [] }

// The steps are in the bill's order, and there's one for each item that's reached.
pub type Trial {
  pub readonly bom: read Bom,
  pub readonly region: [Country],
  pub readonly option: read Option,
  is_reached: List<Bool>,
  steps: List<Step>,
}
  claim @is_reached.size == @bom.items.size
  claim are_steps(@steps, @is_reached, @bom, @option)

pub fn Trial.new(bom: Bom, region: [Country], option: Option) -> Trial {
  claim identical(result.bom, bom), result.region == region, identical(result.option, option)

  var steps = List<Step>(), is_reached = List<Bool>()
  for at, item in bom.items {
    invariant is_reached.size == at, are_steps(steps, is_reached, bom, option)

    step = match item.source {
      :bought(_) => Step { item: at, rows: option.by_part.get(item.name) else [] }
      :made(parts, _) => Step { item: at, parts: parts.filter(part => is_reached[part.item]) }
    }

    spec before = is_reached
    is_reached.push(not step.rows.is_empty() or not step.parts.is_empty())
    prove every each in steps { is_step(each, is_reached, bom, option) } by {
      stays_a_step(each, before, is_reached, bom, option)
    }

    if is_reached[at] { steps.push(step) }
  }

  Trial { bom, region, option, is_reached, steps }
}

// The worth of each item with the option, on a day as things stand. An item has none if it would be
// worth too much to count.
pub fn Trial.on(self, day: Baseline) -> List<Worth?> {
  proved require day.is_of(@bom)
  spec terms = terms_of(@option, @bom, @region, day.date, day.is_regional)
  spec exact = worth_on(terms, @bom)
  claim result.size == @bom.items.size
  claim every at, each in result { is_worth(each, exact[at]) }

  prove every at, reached in @is_reached {
    if not reached { is_worth(day.worth[at], exact[at]) }
  } by {
    unreached_is_unchanged(@bom, @option, @region, @is_reached, day, exact, at)
  }

  var worth: List<Worth?> = day.worth.map(each => some(each))
  for done, step in @steps {
    invariant worth.size == @bom.items.size
    invariant every at, reached in @is_reached { reached or worth[at] == day.worth[at] }
    invariant every each in @steps[..done] { is_worth(worth[each.item], exact[each.item]) }

    prove every part in step.parts { is_worth(worth[part.item], exact[part.item]) }
    now = if step.parts.is_empty() {
      bought(step, @region, day)
    } else {
      made(step, @bom, day, worth)
    }

    prove if not step.parts.is_empty() { is_worth(now, exact[step.item]) } by {
      only_reached_parts_matter(@bom, @option, terms, exact, @is_reached, day, step, worth, now)
    }

    worth[step.item] = now
  }

  worth
}

// The subassemblies that the option takes across their thresholds. `worth` is what `on` gave.
pub fn Trial.tipped(self, day: Baseline, worth: [Worth?]) -> List<Size> {
  @steps.filter_map(step => {
    item = @bom.items[step.item]
    now = try worth[step.item]
    is_tipped =
      item.is_short_at(now.value, now.foreign) != item.is_short(day.worth[step.item].foreign)
    if is_tipped { step.item } else { none }
  })
}

fn bought(step: Step, region: [Country], day: Baseline) -> Worth {
  proved require options.are_in_order(step.rows)

  row = options.in_force(step.rows, day.date) else return day.worth[step.item]
  value = row.price?.units else day.worth[step.item].value
  is_regional = row.country.map(country => region.has(country)) else day.is_regional[step.item]
  Worth { value, foreign: if is_regional { 0 } else { value } }
}

// The parts that change are all taken out before any is put back, so that one which gets dearer
// isn't too much just because another is yet to get cheaper.
fn made(step: Step, bom: Bom, day: Baseline, worth: [Worth?]) -> Worth? {
  require step.item < day.worth.size
  claim is_remade(result, step, bom, day, worth)

  var value = day.worth[step.item].value, foreign = day.worth[step.item].foreign
  for done, part in step.parts {
    invariant value == day.worth[step.item].value - value_before(step.parts[..done], day)
    invariant foreign == day.worth[step.item].foreign - foreign_before(step.parts[..done], bom, day)

    was = day.worth[part.item]
    value -= part.quantity * was.value
    foreign -= part.quantity * bom.items[part.item].passed_on_at(was.value, was.foreign)
  }

  spec kept = (value, foreign)
  for done, part in step.parts {
    invariant value == kept.0 + value_now(step.parts[..done], worth)
    invariant foreign == kept.1 + foreign_now(step.parts[..done], bom, worth)

    now = try worth[part.item]
    if i128(part.quantity) * now.value + value > max_cents { return none }
    value += part.quantity * now.value
    foreign += part.quantity * bom.items[part.item].passed_on_at(now.value, now.foreign)
  }

  Worth { value, foreign }
}
