// Of the statements that were added together, finds those that a revision is owed to. They give the
// revised figures without the rest, and wouldn't if any one of them were left out too.
import time { Date }
import ./bom { Component }
import ./content { Cents, Units }
import ./month { Build, Month }
import ./pool
import ./statements { Cover, Register, Statement }
import ./retrace { Saving, Retracer, undo }

// What a new statement says of one bought part. `item` is that part's position in the bill.
data Filed { item: Size, statement: Statement, is_in_region: Bool }

// A new statement that names some of the month's parts. It's mixed if it puts some of them inside
// the region and others outside, and only then can its effects cancel out.
data Suspect { id: Text, parts: List<Filed>, is_mixed: Bool }

// Returns the ids for each of `models`, sorted. `after` is `before` with the statements added.
pub fn by_model(
  month: Month,
  before: Register,
  after: Register,
  models: [Text],
) -> List<List<Text>> {
  all_suspects = suspects_in(month, before, after)
  covers_by_day = covers_in(month, after)
  foreign_by_day = month.origins(after).map(origins => month.foreign_values(origins))
  var causes = List<List<Text>>()
  for model in models {
    var search = Search.new(month, model, covers_by_day, foreign_by_day, all_suspects)

    // A statement may matter only because of another that's then left out, so this goes round until
    // none can be. Going backward keeps the first of two that say the same thing.
    loop {
      count = search.named.size
      for suspect in reverse all_suspects {
        if search.named.has(suspect.id) { search.leave_out_if_idle(suspect) }
      }

      if search.named.size == count { break }
    }

    causes.push(search.named.keys().sorted())
  }

  causes
}

// Sorted by id, so that the order of a file's rows doesn't matter.
fn suspects_in(month: Month, before: Register, after: Register) -> List<Suspect> {
  var parts_by_id = Map<Text, List<Filed>>()
  for at, item in month.bom.items {
    :bought(supplier) = item.source else continue
    earlier = Set.of(before.standing(supplier, item.name).map(each => Text(each.id)))
    for statement in after.standing(supplier, item.name) {
      if earlier.has(statement.id) { continue }
      is_in_region = month.region.has(statement.country)
      parts_by_id.get_or_insert(statement.id, []).push(Filed { item: at, statement, is_in_region })
    }
  }

  parts_by_id.keys().sorted().map(id => {
    parts = parts_by_id[id]
    Suspect { id, parts, is_mixed: parts.any(part => part.is_in_region != parts[0].is_in_region) }
  })
}

// For each of the month's days, each item's cover. Only a bought part has any.
fn covers_in(month: Month, register: Register) -> List<List<Cover>> {
  var by_day = List.filled(month.days.size, List.filled(month.bom.items.size, Cover {}))
  for at, item in month.bom.items {
    :bought(supplier) = item.source else continue
    standing = register.standing(supplier, item.name)
    for index, day in month.days {
      by_day[index][at] = statements.cover(standing, month.region, day.date)
    }
  }

  by_day
}

// A day on which one model was built. Each list has an entry for each item.
data SearchDay {
  date: Date,
  pooled: List<Int>,     // how many of it are in the day's pool
  holders: List<Units>,  // how many of the day's vehicles have it, at any depth
  covers: List<Cover>,
  foreign: List<Cents>,
}

// The search for one model's causes. It has the model's month as it would be if just the `named`
// statements had been added.
type Search { named: Set<Text>, days: List<SearchDay>, retracer: Retracer }

// What it takes to put a statement back for one part on one day. `cover` is what the part had.
data Turn { day: Size, item: Size, cover: Cover, savings: List<Saving> }

// A change to a model's figures: to its regional value, and to the number of vehicles that were
// built while each subassembly was short.
data Effect { regional: Int = 0, short: Map<Int, Int> = Map() }

fn Effect.is_nothing(self) -> Bool { @regional == 0 and @short.all((_, units) => units == 0) }

// It starts with all of the statements that name a part of the model.
fn Search.new(
  month: Month,
  model: Str,
  covers_by_day: [List<Cover>],
  foreign_by_day: [List<Cents>],
  suspects: [Suspect],
) -> Search {
  var days = List<SearchDay>(), pools = List<List<Component>>()
  for index, day in month.days {
    builds = day.builds.filter(build => build.model == model)
    if builds.is_empty() { continue }

    its_pool = pool.of_builds(builds, model, month.bom)
    var pooled = List.filled(month.bom.items.size, 0)
    for each in its_pool { pooled[each.item] = each.quantity }
    pools.push(its_pool)
    days.push(SearchDay {
      date: day.date,
      pooled,
      holders: holders_among(builds, month),
      covers: covers_by_day[index],
      foreign: foreign_by_day[index],
    })
  }

  var named = Set<Text>()
  for suspect in suspects {
    if suspect.parts.any(part => days.any(day => day.holders[part.item] > 0)) {
      named.add(suspect.id)
    }
  }

  Search { named, days, retracer: Retracer.new(month.bom, pool.members(pools, month.bom)) }
}

fn holders_among(builds: [Build], month: Month) -> List<Units> {
  var holders = List<Units>.filled(month.bom.items.size, 0)
  for build in builds {
    for part in month.contents(build) { holders[part.item] += build.units }
  }

  holders
}

// Takes the statement away, and puts it back if that changed the model's figures.
fn Search.leave_out_if_idle(edit self, suspect: Suspect) {
  var effect = Effect {}, turns = List<Turn>()
  for index in 0..@days.size {
    for part in suspect.parts {
      if not part.statement.is_in_force(@days[index].date) { continue }
      edit day = @days[index]
      cover = day.covers[part.item]
      day.covers[part.item] = cover.without(part.is_in_region)
      is_regional = day.covers[part.item].origin() == :regional
      savings = @retracer.turn(edit day.foreign, part.item, is_regional)
      @add_effect(edit effect, @days[index], savings)
      turns.push(Turn { day: index, item: part.item, cover, savings })
    }

    if not suspect.is_mixed and not effect.is_nothing() { break }
  }

  if effect.is_nothing() {
    @named.swap_remove(suspect.id)
    return
  }

  for turn in reverse turns {
    @days[turn.day].covers[turn.item] = turn.cover
    undo(edit @days[turn.day].foreign, turn.savings)
  }
}

// `day` already has the savings.
fn Search.add_effect(self, edit effect: Effect, day: SearchDay, savings: [Saving]) {
  for saving in savings {
    effect.regional += day.pooled[saving.item] * saving.passed_on

    item = @retracer.bom.items[saving.item]
    foreign = day.foreign[saving.item]
    fell_short = Int(item.is_short(foreign)) - Int(item.is_short(foreign + saving.inside))
    if fell_short != 0 {
      effect.short.get_or_insert(saving.item, 0) += day.holders[saving.item] * fell_short
    }
  }
}
