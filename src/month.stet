// Works out a month's figures, a day at a time, from its evidence and the statements on file.
import time { Date, YearMonth }
import ./assembly
import ./bom { Bom, Component }
import ./content { Cents, Units }
import ./evidence { Evidence, Production }
import ./figures { Figures }
import ./input { Country, refusal }
import ./rules { Rules }
import ./statements { Origin, Register, Statement, which_are_regional }

// `vehicle` is a position in the bill.
pub data Build { model: Text, vehicle: Size, units: Units }
pub data Day { date: Date, builds: List<Build> }

pub type Month {
  pub readonly month: YearMonth,
  pub readonly bom: Bom,
  pub readonly days: List<Day>,
  pub readonly region: List<Country>,
  contents_by_vehicle: Map<Int, List<Component>>,
}
  claim every day in @days { day.date.year_month() == @month }
  claim @bom.items.all_distinct(item => item.name[..])
  claim every vehicle, found in @contents_by_vehicle { @bom.are_contents(found, vehicle) }

// Every build, with its day.
spec fn dated(days: [Day]) -> [(Date, Build)] {
  days.flat_map(day => day.builds.map(build => (day.date, build)))
}

// There's one build for each row, on that row's day.
spec fn are_built(builds: [(Date, Build)], rows: [Production], bom: Bom) -> Bool {
  builds.size == rows.size and every at, row in rows {
    builds[at].0 == row.date
      and builds[at].1.model == row.model
      and builds[at].1.units == row.units
      and bom.items.get(builds[at].1.vehicle) is some(item)
      and item.name == (row.variant else row.model)
  }
}

pub fn Month.new(loaded: Evidence, rules: Rules) -> Month {
  require every row in loaded.production { row.date.year_month() == loaded.month }
  claim if succeeds {
    result.month == loaded.month and result.region == rules.region
  }

  claim if succeeds {
    are_built(dated(result.days), loaded.production.filter(row => row.units > 0), result.bom)
  }

  claim if succeeds {
    every at in 0..result.bom.items.size {
      assembly.is_as_listed(result.bom.items, at, loaded, rules)
    }
  }

  built = loaded.production.filter(row => row.units > 0)
  assembled = assembly.assemble(loaded, rules)
  var days = List<Day>(), contents_by_vehicle = Map<Int, List<Component>>()
  for done, row in built {
    invariant are_built(dated(days), built[..done], assembled.bom)

    vehicle = assembled.position(row.vehicle())
    _ = contents_by_vehicle.get_or_insert_by(vehicle, () => assembled.bom.contents(vehicle))
    add_build(edit days, row.date, Build { model: row.model, vehicle, units: row.units })
  }

  Month { month: loaded.month, bom: assembled.bom, days, region: rules.region, contents_by_vehicle }
}

fn add_build(edit days: List<Day>, date: Date, take build: Build) {
  claim dated(days) == dated(old days) + [(date, old build)]
  claim every day in days {
    day.date == date or (old days).any(each => each.date == day.date)
  }

  if days.last()?.date != date { days.push(Day { date, builds: [] }) }
  days[days.size - 1].builds.push(build)
}

// The positions in the bill of the model's vehicles that were built, each once.
pub fn Month.vehicles_of(self, model: Str) -> List<Size> {
  var vehicles = Set<Size>()
  for day in @days {
    for build in day.builds {
      if build.model == model { vehicles.add(build.vehicle) }
    }
  }

  vehicles.keys()
}

pub fn Month.contents(self, build: Build) -> [Component] {
  claim @bom.are_contents(result, build.vehicle)

  @contents_by_vehicle.get(build.vehicle) else panic("each vehicle that was built has its contents")
}

// For each item, whether it's a bought part that the statements make regional on this date.
pub spec fn Month.regional_parts(self, register: Register, date: Date) -> [Bool] {
  @bom.items.map(item => {
    item.source is :bought(supplier) and register.is_regional(supplier, item.name, @region, date)
  })
}

// Whether this is a bought part that no statement covers on this date.
pub spec fn Month.is_unstated(self, register: Register, at: Int, date: Date) -> Bool {
  @bom.items.get(at) is some(item)
    and item.source is :bought(supplier)
    and not any each: Statement { register.covers(each, supplier, item.name, date) }
}

// For each of `days`, the origin of each item. Only a bought part has one.
pub fn Month.origins(self, register: Register) -> List<List<Origin?>> {
  claim result.size == @days.size
  claim every index, day in @days {
    result[index].map(origin => origin == :regional) == @regional_parts(register, day.date)
  }

  claim every index, day in @days {
    every at, origin in result[index] {
      (origin == :unstated) == @is_unstated(register, at, day.date)
    }
  }

  @origins_on(register, @days.map(day => day.date))
}

// The same for any dates, as if the month's vehicles were built on them.
pub fn Month.origins_on(self, register: Register, dates: [Date]) -> List<List<Origin?>> {
  claim result.size == dates.size
  claim every index, date in dates {
    result[index].map(origin => origin == :regional) == @regional_parts(register, date)
  }

  claim every index, date in dates {
    every at, origin in result[index] { (origin == :unstated) == @is_unstated(register, at, date) }
  }

  var by_day = List.filled(dates.size, List<Origin?>.filled(@bom.items.size, none))
  for at, item in @bom.items {
    invariant every day in 0..dates.size, each in 0..@bom.items.size {
      (by_day[day][each] == :regional)
        == (each < at and @regional_parts(register, dates[day])[each])
    }

    invariant every day in 0..dates.size, each in 0..@bom.items.size {
      (by_day[day][each] == :unstated) == (each < at and @is_unstated(register, each, dates[day]))
    }

    :bought(supplier) = item.source else continue
    set_column(edit by_day, at, register.origins(supplier, item.name, @region, dates))
  }

  by_day
}

fn set_column(edit by_day: [List<Origin?>], at: Size, origins: [Origin]) {
  require origins.size == by_day.size
  claim every day in 0..by_day.size {
    by_day[day] == (old by_day)[day].with_item_at(at, some(origins[day]))
  }

  for day, origin in origins { by_day[day][at] = origin }
}

// The foreign value inside each item, on a day with these origins.
pub fn Month.foreign_values(self, origins: [Origin?]) -> List<Cents> {
  @bom.foreign_values(which_are_regional(origins))
}

// What a model's figures add up to, in numbers of any size.
pub spec data Totals { units: Int, value: Int, foreign: Int }

pub spec fn totals_of(figures: Figures) -> Totals {
  Totals { units: figures.units, value: figures.value, foreign: figures.value - figures.regional }
}

// Each of the model's builds counts once, with the statements that cover its own day.
pub spec fn Month.totals(self, register: Register, model: Str) -> Totals {
  Totals {
    units: @days.sum(day => units_in(day.builds, model)),
    value: @days.sum(day => value_in(day.builds, model, @bom)),
    foreign: @days.sum(
      day => foreign_in(day.builds, model, @bom, @regional_parts(register, day.date))
    ),
  }
}

// Only the statements that are in force on a day when vehicles were built bear on the totals.
pub proof fn other_statements_are_ignored(month: Month, a: Register, b: Register, model: Str) {
  require every id: Text { a.is_withdrawn(id) == b.is_withdrawn(id) }
  require every id: Text { a.last_day(id) == b.last_day(id) }
  require every each: Statement {
    if month.days.any(day => each.from <= day.date <= each.to) { a.holds(each) == b.holds(each) }
  }

  claim month.totals(a, model) == month.totals(b, model)

  prove every day in month.days {
    month.regional_parts(a, day.date) == month.regional_parts(b, day.date)
  }
}

spec fn units_in(builds: [Build], model: Str) -> Int {
  builds.sum(build => if build.model == model { build.units } else { 0 })
}

spec fn value_in(builds: [Build], model: Str, bom: Bom) -> Int {
  builds.sum(build => if build.model == model {
    build.units * (bom.items.get(build.vehicle)?.value else 0)
  } else {
    0
  })
}

pub spec fn foreign_in(builds: [Build], model: Str, bom: Bom, is_regional: [Bool]) -> Int {
  builds.sum(build => if build.model == model {
    build.units * bom.foreign_inside(is_regional, build.vehicle)
  } else {
    0
  })
}

// A model with no figures built nothing.
pub spec fn totals_for(by_model: Map<Text, Figures>, model: Str) -> Totals {
  figures = by_model.get(model) else return Totals { units: 0, value: 0, foreign: 0 }
  totals_of(figures)
}

// The figures of each model that was built.
pub fn Month.figures(self, register: Register) -> Map<Text, Figures> {
  claim if succeeds {
    every model: Text { totals_for(result, model) == @totals(register, model) }
  }

  var by_model = Map<Text, Figures>()
  for index, origins in @origins(register) {
    // Each of the three totals has had the days so far.
    invariant every model: Text {
      totals_for(by_model, model).units == @days[..index].sum(day => units_in(day.builds, model))
    }

    // A vehicle's value is the same on every day of its month.
    invariant every model: Text {
      totals_for(by_model, model).value
        == @days[..index].sum(day => value_in(day.builds, model, @bom))
    }

    // Each day is traced with the statements that cover that day.
    invariant every model: Text {
      totals_for(by_model, model).foreign == @days[..index].sum(
        day => foreign_in(day.builds, model, @bom, @regional_parts(register, day.date))
      )
    }

    @add_day(edit by_model, @days[index].builds, which_are_regional(origins))
  }

  by_model
}

fn Month.add_day(self, edit by_model: Map<Text, Figures>, builds: [Build], is_regional: [Bool]) {
  claim if succeeds {
    every model: Text {
      totals_for(by_model, model).units
        == totals_for(old by_model, model).units + units_in(builds, model)
    }
  }

  claim if succeeds {
    every model: Text {
      totals_for(by_model, model).value
        == totals_for(old by_model, model).value + value_in(builds, model, @bom)
    }
  }

  claim if succeeds {
    every model: Text {
      totals_for(by_model, model).foreign
        == totals_for(old by_model, model).foreign + foreign_in(builds, model, @bom, is_regional)
    }
  }

  foreign = @bom.foreign_values(is_regional)
  for done, build in builds {
    invariant every model: Text {
      totals_for(by_model, model).units
        == totals_for(old by_model, model).units + units_in(builds[..done], model)
    }

    invariant every model: Text {
      totals_for(by_model, model).value
        == totals_for(old by_model, model).value + value_in(builds[..done], model, @bom)
    }

    invariant every model: Text {
      totals_for(by_model, model).foreign
        == totals_for(old by_model, model).foreign
          + foreign_in(builds[..done], model, @bom, is_regional)
    }

    @count_build(edit by_model.get_or_insert(build.model, Figures {}), build, foreign)
  }
}

// A vehicle is never rolled up, even if it has a subassembly's threshold because another vehicle is
// built on it.
fn Month.count_build(self, edit totals: Figures, build: Build, foreign: [Cents]) {
  claim if succeeds {
    totals.units == old totals.units + build.units
      and totals.value == old totals.value + build.units * @bom.items[build.vehicle].value
      and totals.value - totals.regional
        == old totals.value - old totals.regional + build.units * foreign[build.vehicle]
  }

  totals.add_vehicles(
    build.units,
    @bom.items[build.vehicle].value,
    foreign[build.vehicle],
  ) catch _ {
    fail refusal("the production of {build.model} in {@month} is too large to count")
  }

  for part in @contents(build) {
    item = @bom.items[part.item]
    if item.source is :made(_, some(_)) {
      totals.add_status(item.name, build.units, item.is_short(foreign[part.item]))
    }
  }
}
