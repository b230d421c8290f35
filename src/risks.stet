// What could use up a model's sourcing room, going by the vehicles of its basis month.
import time { Date, YearMonth }
import ./content { Cents, Content, Share }
import ./ledger { Facts }
import ./month { Month }
import ./statements { Origin }

// One of the subassembly can lose `cents` of its regional value, and still meet its threshold.
pub data Margin { subassembly: Text, share: Share, threshold: Share, cents: Cents }

// The margins are those on `last_built`, the basis month's last day of building the model.
pub data Risks { last_built: Date, margins: List<Margin> }

// `bases` gives each model's basis month. Each month is worked out once, for all of its models.
pub fn by_model(facts: Facts, bases: Map<Text, YearMonth>) -> Map<Text, Risks> {
  var found = Map<Text, Risks>()
  for basis, models in bases.keys().group_by(model => bases[model]) {
    month = facts.month(basis)
    origins = month.origins(facts.register)
    for model in models { found[model] = risks_of(model, month, origins) }
  }

  found
}

fn risks_of(model: Str, month: Month, origins: [List<Origin?>]) -> Risks {
  last = month.days.find_last_where(day => day.builds.any(build => build.model == model))
    else panic("a model was built in its basis month")
  Risks {
    last_built: month.days[last].date,
    margins: margins(model, month, month.foreign_values(origins[last])),
  }
}

// The model's subassemblies that meet their thresholds with these foreign values, nearest first.
fn margins(model: Str, month: Month, foreign: [Cents]) -> List<Margin> {
  var found = List<Margin>()
  for at, is_used in used_by(model, month) {
    item = month.bom.items[at]
    :made(_, some(rule)) = item.source else continue
    content = Content { value: item.value, regional: item.value - foreign[at] }
    if not is_used or not content.meets(rule.threshold) { continue }
    found.push(Margin {
      subassembly: item.name,
      share: content.share() else panic("a vehicle's contents are all worth something"),
      threshold: rule.threshold,
      cents: content.room(rule.threshold),
    })
  }

  found.sort_by(each => (each.cents, each.subassembly[..]))
  found
}

// For each item, whether it's in any of the model's vehicles.
fn used_by(model: Str, month: Month) -> List<Bool> {
  var is_used = List.filled(month.bom.items.size, false)
  for day in month.days {
    for build in day.builds {
      if build.model != model { continue }
      for part in month.contents(build) { is_used[part.item] = true }
    }
  }

  is_used
}
