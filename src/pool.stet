// Adds a model's builds up into one parts list, so that a part's statement can be tried on all of
// them at once, however many variants there are.
import ./bom { Bom, Component, follows_its_parts }
import ./month { Build, foreign_in }

// The bought parts and the subassemblies with thresholds that the builds take, with how many in
// all. Other subassemblies just pass their parts through, so they're opened up. What's worth
// nothing is left out, so no quantity is more than the builds' value in cents.
pub fn of_builds(builds: [Build], model: Str, bom: Bom) -> List<Component> {
  // Whichever parts are regional, the pool has just the foreign value of the model's builds.
  claim every is_regional: [Bool] {
    bom.foreign_among(is_regional, result) == foreign_in(builds, model, bom, is_regional)
  }

  var quantities = List.filled(bom.items.size, 0), pooled = List<Component>()
  for done, build in builds {
    invariant every is_regional: [Bool] {
      foreign_of(quantities, bom, is_regional)
        == foreign_in(builds[..done], model, bom, is_regional)
    }

    // A vehicle is opened up even if it has a threshold, since it's never rolled up itself.
    if build.model == model { open_up(edit quantities, bom, build.vehicle, build.units) }
  }

  // Items are taken from the end of the bill, so each has all of its uses by its turn.
  while quantities.pop() is some(quantity) {
    invariant quantities.size <= bom.items.size
    invariant every is_regional: [Bool] {
      foreign_of(quantities, bom, is_regional) + bom.foreign_among(is_regional, pooled)
        == foreign_in(builds, model, bom, is_regional)
    }

    if quantity == 0 { continue }
    item = quantities.size
    if bom.items[item].source is :made(_, none) {
      open_up(edit quantities, bom, item, quantity)
    } else {
      pooled.push(Component { item, quantity })
    }
  }

  pooled
}

// Adds the parts of this many of the item.
fn open_up(edit quantities: [Int], bom: Bom, item: Size, quantity: Int) {
  claim every is_regional: [Bool] {
    foreign_of(quantities, bom, is_regional)
      == foreign_of(old quantities, bom, is_regional)
        + quantity * bom.foreign_inside(is_regional, item)
  }

  :made(parts, _) = bom.items[item].source else panic("only what's made is opened up")
  for done, part in parts {
    invariant every is_regional: [Bool] {
      foreign_of(quantities, bom, is_regional)
        == foreign_of(old quantities, bom, is_regional)
          + quantity * bom.foreign_among(is_regional, parts[..done])
    }

    spec before = quantities
    if bom.items[part.item].value > 0 { quantities[part.item] += quantity * part.quantity }
    prove every is_regional: [Bool] {
      foreign_of(quantities, bom, is_regional)
        == foreign_of(before, bom, is_regional)
          + quantity * part.quantity * bom.foreign_passed_on(is_regional, part.item)
    } by {
      follows_its_parts(bom, is_regional, part.item)
      one_quantity_changes(before, quantities, part.item, bom, is_regional)
    }
  }

  prove every is_regional: [Bool] {
    bom.foreign_inside(is_regional, item) == bom.foreign_among(is_regional, parts)
  } by {
    follows_its_parts(bom, is_regional, item)
  }
}

// For each item of the bill, whether it's in any of these pools.
pub fn members(pools: [List<Component>], bom: Bom) -> List<Bool> {
  claim result.size == bom.items.size
  claim every pooled in pools {
    every each in pooled { result.get(each.item) == true }
  }

  var is_pooled = List.filled(bom.items.size, false)
  for pooled in pools {
    for each in pooled { is_pooled[each.item] = true }
  }

  is_pooled
}

// The foreign value that's passed on by these quantities of the bill's first items.
spec fn foreign_of(quantities: [Int], bom: Bom, is_regional: [Bool]) -> Int {
  claim if quantities.all(quantity => quantity == 0) { result == 0 }

  quantity = quantities.last() else return 0
  foreign_of(quantities[..quantities.size - 1], bom, is_regional)
    + quantity * bom.foreign_passed_on(is_regional, quantities.size - 1)
}

proof fn one_quantity_changes(before: [Int], after: [Int], at: Int, bom: Bom, is_regional: [Bool]) {
  require 0 <= at, before.size == after.size
  require every other in 0..after.size { other == at or after[other] == before[other] }
  claim foreign_of(after, bom, is_regional)
    == foreign_of(before, bom, is_regional)
      + if at < after.size {
        (after[at] - before[at]) * bom.foreign_passed_on(is_regional, at)
      } else {
        0
      }

  decreases after.size

  if after.size > 0 {
    one_quantity_changes(before[..after.size - 1], after[..after.size - 1], at, bom, is_regional)
  }
}
