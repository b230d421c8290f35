import random
import ./generate
import ./model { models }
import ./month { Month }

test "a pool passes on just the foreign value that's in its vehicles" (seed: u32) {
  var rng = random.new(seed)
  loaded = generate.random_month(edit rng, generate.random_calendar(edit rng)[0])
  worked = Month.new(loaded, generate.random_rules(edit rng, loaded.month.year))
  items = worked.bom.items
  foreign = worked.bom.foreign_values(items.map(_ => rng.below(2) == 0))
  builds = worked.days.flat_map(day => day.builds)
  for name in models {
    pooled = of_builds(builds, name, worked.bom)
    expect pooled.sum(each => each.quantity * items[each.item].passed_on(foreign[each.item]))
      == builds.filter(each => each.model == name).sum(each => each.units * foreign[each.vehicle])
    expect Set.of(pooled.map(each => each.item)).size == pooled.size
  }
}

test "a free part is left out, however many of it there are" {
  var heap = Bom.new()
  heap.add_bought("tag", "Ace", 0)
  heap.add_bought("bar", "Ace", 1)
  tags = Component { item: 0, quantity: Int.max_value() }
  heap.add_made("car", none, [tags, Component { item: 1, quantity: 3 }], none)
  expect of_builds([Build { model: "car", vehicle: 2, units: 5 }], "car", heap)
    == [Component { item: 1, quantity: 15 }]
}
