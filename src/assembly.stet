// Joins a month's parts lists, prices and rules into a bill of materials.
import graph { Graph }
import ./bom { Bom, Component }
import ./evidence { Evidence, PartUse, Price }
import ./input { refusal }
import ./rules { Rules }
import ./text { money }

pub data Assembled { bom: Bom, positions: Map<Text, Size> }

// Takes in just what the month's vehicles use, so the files may list more.
pub fn assemble(month: Evidence, year_rules: Rules) -> Assembled {
  var lists = Map<Text, List<PartUse>>()
  for row in month.parts { lists.get_or_insert(row.parent, []).push(row) }
  prices = Map.of(month.prices, row => (Text(row.part), row))

  vehicles = month.production.filter(row => row.units > 0).map(row => Text(row.vehicle()))
  if vehicles.first_where(name => not lists.has(name)) is some(name) {
    fail refusal("parts.csv: {name} was built, but has no parts list")
  }

  var assembled = Assembled { bom: Bom.new(), positions: Map() }
  for name in parts_first(vehicles, lists) {
    if lists.get(name) is some(list) {
      assembled.add_made(name, list, prices.get(name), year_rules)
    } else {
      assembled.add_bought(name, prices.get(name))
    }

    assembled.positions[name] = assembled.bom.items.size - 1
  }

  assembled
}

pub fn Assembled.position(self, name: Str) -> Size {
  @positions.get(name) else panic("whatever a vehicle uses is assembled before it")
}

fn Assembled.add_bought(edit self, name: Str, price: read Price?) {
  row = price else fail refusal("prices.csv: {name} has no price and no parts list")
  supplier = row.supplier else fail refusal("prices.csv: {name} has no supplier and no parts list")
  @bom.add_bought(name, supplier, row.price.units)
}

fn Assembled.add_made(
  edit self,
  name: Str,
  list: [PartUse],
  price: read Price?,
  year_rules: Rules,
) {
  if price is some(row) and row.supplier is not none {
    fail refusal("prices.csv: {name} has a supplier and a parts list, but is either bought or made")
  }

  components = list.map(row => Component { item: @position(row.part), quantity: row.quantity })
  rule = year_rules.subassemblies.get(name).map(given => {
    bom.SubassemblyRule { threshold: rules.as_share(given.threshold), roll_down: given.roll_down }
  })

  @bom.add_made(name, price.map(row => row.price.units), components, rule) catch misfit {
    fail match misfit {
      :too_large => refusal("the parts of {name} are worth too much to count")
      :below_its_parts(parts) =>
        refusal("prices.csv: {name} is priced below its parts, which are worth {money(parts)}")
    }
  }
}

// Lists the vehicles and all that's in them, each after its own parts.
fn parts_first(vehicles: [Text], lists: Map<Text, List<PartUse>>) -> List<Text> {
  var names = Set.of(vehicles).keys()
  var nodes = Map<Text, Int>()
  for node, name in names { nodes[name] = node }

  var uses = List<List<Int>>()
  while uses.size < names.size {
    var used = List<Int>()
    for row in lists.get(names[uses.size]) else [] {
      node = nodes.get_or_insert(row.part, names.size)
      if node == names.size { names.push(row.part) }
      used.push(node)
    }

    uses.push(used)
  }

  order = Graph.of_lists(uses).reverse_toposort() catch cycle {
    circle = cycle.nodes.map(node => names[node])
    fail refusal("parts.csv: {circle[0]} contains itself: {circle.join(" > ")} > {circle[0]}")
  }

  order.map(node => names[node])
}
