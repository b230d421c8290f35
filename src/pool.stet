// Adds a model's builds up into one parts list, so that a part's statement can be tried on all of
// them at once, however many variants there are.
import ./bom { Bom, Component }
import ./month { Build }

// The bought parts and the subassemblies with thresholds that the builds take, with how many in
// all. Other subassemblies just pass their parts through, so they're opened up. What's worth
// nothing is left out, so no quantity is more than the builds' value in cents.
pub fn of_builds(builds: [Build], model: Str, bom: Bom) -> List<Component> {
  var quantities = List.filled(bom.items.size, 0), pooled = List<Component>()
  for build in builds {
    if build.model != model { continue }

    // A vehicle is opened up even if it has a threshold, since it's never rolled up itself.
    :made(parts, _) = bom.items[build.vehicle].source else panic("a vehicle has a parts list")
    bom.add_parts(edit quantities, parts, build.units)
  }

  for at in reverse 0..quantities.size {
    quantity = quantities[at]
    if quantity == 0 { continue }
    if bom.items[at].source is :made(parts, none) {
      bom.add_parts(edit quantities, parts, quantity)
    } else {
      pooled.push(Component { item: at, quantity })
    }
  }

  pooled
}

// For each item of the bill, whether it's in any of these pools.
pub fn members(pools: [List<Component>], bom: Bom) -> List<Bool> {
  var is_pooled = List.filled(bom.items.size, false)
  for pooled in pools {
    for each in pooled { is_pooled[each.item] = true }
  }

  is_pooled
}
