// Tries an option on a bill of materials. Only the items that hold its parts are worked out again,
// and only for the parts that change, so it can be tried on every day of a year.
import time { Date }
import ./bom { Bom, Component }
import ./content { Cents, max_cents }
import ./input { Country }
import ./options { Option, Row }

// The value of one of an item, and the foreign value inside it before its own threshold is applied.
pub data Worth { value: Cents, foreign: Cents } where foreign <= value

// A day as things stand, with the worth of each item when these parts are regional.
pub type Baseline {
  pub readonly date: Date,
  pub readonly is_regional: List<Bool>,
  pub readonly worth: List<Worth>,
}

pub fn Baseline.new(bom: Bom, date: Date, take is_regional: List<Bool>) -> Baseline {
  foreign = bom.foreign_values(is_regional)
  worth =
    List.filled_by(foreign.size, at => Worth { value: bom.items[at].value, foreign: foreign[at] })
  Baseline { date, is_regional, worth }
}

// An item that the option reaches. If it's bought, `rows` are the option's for it. If it's made,
// `parts` are those of its parts that the option reaches.
data Step { item: Size, rows: List<Row> = [], parts: List<Component> = [] }

// The steps are in the bill's order.
pub type Trial { bom: read Bom, region: [Country], steps: List<Step> }

pub fn Trial.new(bom: Bom, region: [Country], option: Option) -> Trial {
  var steps = List<Step>(), is_reached = List<Bool>()
  for at, item in bom.items {
    step = match item.source {
      :bought(_) => Step { item: at, rows: option.by_part.get(item.name) else [] }
      :made(parts, _) => Step { item: at, parts: parts.filter(part => is_reached[part.item]) }
    }

    is_reached.push(not step.rows.is_empty() or not step.parts.is_empty())
    if is_reached[at] { steps.push(step) }
  }

  Trial { bom, region, steps }
}

// The worth of each item with the option, on a day as things stand. An item has none if it would be
// worth too much to count.
pub fn Trial.on(self, day: Baseline) -> List<Worth?> {
  var worth: List<Worth?> = day.worth.map(each => some(each))
  for step in @steps {
    now = if step.parts.is_empty() {
      bought(step, @region, day)
    } else {
      made(step, @bom, day, worth)
    }

    worth[step.item] = now
  }

  worth
}

// The subassemblies that the option takes across their thresholds. `worth` is what `on` gave.
pub fn Trial.tipped(self, day: Baseline, worth: [Worth?]) -> List<Size> {
  @steps.filter_map(step => {
    item = @bom.items[step.item]
    now = try worth[step.item]
    is_tipped =
      item.is_short_at(now.value, now.foreign) != item.is_short(day.worth[step.item].foreign)
    if is_tipped { step.item } else { none }
  })
}

fn bought(step: Step, region: [Country], day: Baseline) -> Worth {
  row = options.in_force(step.rows, day.date) else return day.worth[step.item]
  value = row.price?.units else day.worth[step.item].value
  is_regional = row.country.map(country => region.has(country)) else day.is_regional[step.item]
  Worth { value, foreign: if is_regional { 0 } else { value } }
}

// The parts that change are all taken out before any is put back, so that one which gets dearer
// isn't too much just because another is yet to get cheaper.
fn made(step: Step, bom: Bom, day: Baseline, worth: [Worth?]) -> Worth? {
  var value = day.worth[step.item].value, foreign = day.worth[step.item].foreign
  for part in step.parts {
    was = day.worth[part.item]
    value -= part.quantity * was.value
    foreign -= part.quantity * bom.items[part.item].passed_on_at(was.value, was.foreign)
  }

  for part in step.parts {
    now = try worth[part.item]
    if i128(part.quantity) * now.value + value > max_cents { return none }
    value += part.quantity * now.value
    foreign += part.quantity * bom.items[part.item].passed_on_at(now.value, now.foreign)
  }

  Worth { value, foreign }
}
