// A $1,000 car has a $100 engine and two $10 chips. The engine has two more chips and a $50 block.
fn car(engine_rule: SubassemblyRule?) -> Bom {
  var bom = Bom.new()
  bom.add_bought("chip", "Fab", 10_00)
  bom.add_bought("block", "Foundry", 50_00)
  chips = Component { item: 0, quantity: 2 }
  bom.add_made("engine", 100_00, [chips, Component { item: 1, quantity: 1 }], engine_rule)
  bom.add_made("car", 1000_00, [chips, Component { item: 2, quantity: 1 }], none)
  bom
}

const only_the_block = [false, true, false, false]

test "a shared part counts once for each place where it's used" {
  expect car(none).foreign_values(only_the_block) == [10_00, 0, 20_00, 40_00]
}

test "an originating subassembly passes on nothing foreign" {
  expect car(SubassemblyRule { threshold: 8000 }).foreign_values(only_the_block)[3] == 20_00
}

test "a subassembly that's short passes on its foreign parts, or all of its value" {
  traced = SubassemblyRule { threshold: 8001 }
  expect car(traced).foreign_values(only_the_block)[3] == 40_00
  rolled_down = SubassemblyRule { threshold: 8001, roll_down: true }
  expect car(rolled_down).foreign_values(only_the_block)[3] == 120_00
}

test "an item is worth at least its parts, and just that if it has no price" {
  var bom = car(none)
  engines = Component { item: 2, quantity: 3 }
  expect bom.add_made("pack", 299_99, [engines], none) fails :below_its_parts(300_00)
  bom.add_made("pack", none, [engines], none)
  expect bom.items[4].value == 300_00
}

test "a value that's too large to count is refused" {
  var bom = car(none)
  heap = Component { item: 3, quantity: Int.max_value() }
  expect bom.add_made("heap", none, [heap], none) fails :too_large
}

test "a vehicle's contents add up a part's uses at every depth" {
  expect car(none).contents(3).map(part => (part.item, part.quantity)) == [(2, 1), (1, 1), (0, 4)]
}

test "all of a whole's parts include the free ones, and another whole that's in it" {
  var bom = car(none)
  bom.add_bought("tag", "Ace", 0)
  bom.add_made("kit", none, [Component { item: 4, quantity: 1 }], none)
  expect bom.all_parts_of([2, 5]) == [true, true, false, false, true, false]
  expect bom.all_parts_of([2, 3]) == [true, true, true, false, false, false]
  expect bom.wholes_and_all_parts([false, false, false, false, false, true])
    == [false, false, false, false, true, true]
}
