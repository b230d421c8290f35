// Works out a month's figures, a day at a time, from its evidence and the statements on file.
import time { Date, YearMonth }
import ./assembly
import ./bom { Bom, Component }
import ./content { Cents, Units }
import ./evidence { Evidence }
import ./figures { Figures }
import ./input { Country, refusal }
import ./rules { Rules }
import ./statements { Origin, Register }

// `vehicle` is a position in the bill.
pub data Build { model: Text, vehicle: Size, units: Units }
pub data Day { date: Date, builds: List<Build> }

pub type Month {
  pub readonly month: YearMonth,
  pub readonly bom: Bom,
  pub readonly days: List<Day>,
  pub readonly region: List<Country>,
  contents_by_vehicle: Map<Int, List<Component>>,
}

pub fn Month.new(loaded: Evidence, rules: Rules) -> Month {
  built = loaded.production.filter(row => row.units > 0)
  if built.first_where(row => not rules.models.has(row.model)) is some(row) {
    fail refusal("{row.model} was built in {loaded.month}, but isn't a model in the rules")
  }

  assembled = assembly.assemble(loaded, rules)
  var days = List<Day>(), contents_by_vehicle = Map<Int, List<Component>>()
  for row in built {
    vehicle = assembled.position(row.vehicle())
    if assembled.bom.items[vehicle].value == 0 {
      fail refusal("prices.csv: {row.vehicle()} is worth nothing, so it has no share")
    }

    _ = contents_by_vehicle.get_or_insert_by(vehicle, () => assembled.bom.contents(vehicle))
    if days.last()?.date != row.date { days.push(Day { date: row.date, builds: [] }) }
    days[days.size - 1].builds.push(Build { model: row.model, vehicle, units: row.units })
  }

  Month { month: loaded.month, bom: assembled.bom, days, region: rules.region, contents_by_vehicle }
}

pub fn Month.contents(self, build: Build) -> [Component] {
  @contents_by_vehicle.get(build.vehicle) else panic("each vehicle that was built has its contents")
}

// For each of `days`, the origin of each item. Only a bought part has one.
pub fn Month.origins(self, register: Register) -> List<List<Origin?>> {
  dates = @days.map(day => day.date)
  var by_day = List.filled(dates.size, List<Origin?>.filled(@bom.items.size, none))
  for at, item in @bom.items {
    :bought(supplier) = item.source else continue
    for day, origin in register.origins(supplier, item.name, @region, dates) {
      by_day[day][at] = origin
    }
  }

  by_day
}

// The foreign value inside each item, on a day with these origins.
pub fn Month.foreign_values(self, origins: [Origin?]) -> List<Cents> {
  @bom.foreign_values(origins.map(origin => origin == :regional))
}

// The figures of each model that was built. A vehicle is never rolled up, even if it has a
// subassembly's threshold because another vehicle is built on it.
pub fn Month.figures(self, register: Register) -> Map<Text, Figures> {
  var by_model = Map<Text, Figures>()
  for index, origins in @origins(register) {
    foreign = @foreign_values(origins)
    for build in @days[index].builds {
      edit totals = by_model.get_or_insert(build.model, Figures {})
      totals.add_vehicles(
        build.units,
        @bom.items[build.vehicle].value,
        foreign[build.vehicle],
      ) catch _ {
        fail refusal("the production of {build.model} in {@month} is too large to count")
      }

      for part in @contents(build) {
        item = @bom.items[part.item]
        if item.source is :made(_, some(_)) {
          totals.add_status(item.name, build.units, item.is_short(foreign[part.item]))
        }
      }
    }
  }

  by_model
}
