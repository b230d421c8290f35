// Joins a month's parts lists, prices and rules into a bill of materials, or refuses a month that
// can't be counted. These checks run each time that a month is worked out, even one from an older
// ledger, so a stricter one could leave that ledger unusable. Add a new check to intake.stet
// instead. The only later refusal is of totals that are too large, which Month.figures finds as it
// adds up.
import graph { Graph }
import ./bom { Bom, Component, Item }
import ./evidence { Evidence, PartUse, Price }
import ./input { refusal }
import ./rules { Rules }
import ./text { money }

pub type Assembled { pub readonly bom: Bom, positions: Map<Text, Size> }
  claim every name, at in @positions { at < @bom.items.size and @bom.items[at].name == name }

// The item at this position is just what the files and the rules say that it is.
pub spec fn is_as_listed(items: [Item], at: Int, month: Evidence, year_rules: Rules) -> Bool {
  item = items.get(at) else return false
  rows = month.parts.filter(row => row.parent == item.name)
  match item.source {
    :bought(supplier) => rows.is_empty() and any row in month.prices {
      row.part == item.name and row.supplier == supplier and row.price.units == item.value
    }
    :made(components, rule) => has_rows(items, components, rows)
      and is_rule_for(item.name, rule, year_rules)
      and if month.prices.any(row => row.part == item.name) {
        any row in month.prices { row.part == item.name and row.price.units == item.value }
      } else {
        item.value == bom.value_of(items, components)
      }
  }
}

// There's one component for each row, with that row's part and quantity.
spec fn has_rows(items: [Item], components: [Component], rows: [PartUse]) -> Bool {
  components.size == rows.size and every at, row in rows {
    components[at].quantity == row.quantity
      and items.get(components[at].item) is some(item)
      and item.name == row.part
  }
}

spec fn is_rule_for(name: Str, rule: bom.SubassemblyRule?, year_rules: Rules) -> Bool {
  given = year_rules.subassemblies.get(name) else return rule is none
  rule is some(used)
    and used.threshold == given.threshold.units
    and used.roll_down == given.roll_down
}

// Takes in just what the month's vehicles use, so the files may list more.
pub fn assemble(month: Evidence, year_rules: Rules) -> Assembled {
  claim if succeeds {
    every at in 0..result.bom.items.size { is_as_listed(result.bom.items, at, month, year_rules) }
  }

  // No item is in the bill twice, so nor is its parts list.
  claim if succeeds { result.bom.items.all_distinct(item => item.name[..]) }

  lists = month.parts_lists()
  prices = Map.of(month.prices, row => (Text(row.part), row))

  built = month.production.filter(row => row.units > 0)
  if built.first_where(row => not year_rules.models.has(row.model)) is some(row) {
    fail refusal("{row.model} was built in {month.month}, but isn't a model in the rules")
  }

  vehicles = built.map(row => Text(row.vehicle()))
  if vehicles.first_where(name => not lists.has(name)) is some(name) {
    fail refusal("parts.csv: {name} was built, but has no parts list")
  }

  var assembled = Assembled { bom: Bom.new(), positions: Map() }
  names = parts_first(vehicles, lists)
  for done, name in names {
    invariant assembled.bom.items.size == done
    invariant every at in 0..done { assembled.bom.items[at].name == names[at] }
    invariant every at in 0..assembled.bom.items.size {
      is_as_listed(assembled.bom.items, at, month, year_rules)
    }

    spec before = assembled.bom
    if lists.get(name) is some(list) {
      assembled.add_made(name, list, prices.get(name), year_rules)
    } else {
      assembled.add_bought(name, prices.get(name))
    }

    prove every at in 0..before.items.size {
      is_as_listed(assembled.bom.items, at, month, year_rules)
    } by {
      stays_as_listed(before, assembled.bom, at, month, year_rules)
    }

    prove is_as_listed(assembled.bom.items, before.items.size, month, year_rules)
    assembled.positions[name] = assembled.bom.items.size - 1
  }

  for name in vehicles {
    if assembled.bom.items[assembled.position(name)].value == 0 {
      fail refusal("prices.csv: {name} is worth nothing, so it has no share")
    }
  }

  assembled
}

pub fn Assembled.position(self, name: Str) -> Size {
  claim result < @bom.items.size and @bom.items[result].name == name

  @positions.get(name) else panic("whatever a vehicle uses is assembled before it")
}

fn Assembled.add_bought(edit self, name: Str, price: read Price?) {
  claim identical(@positions, old @positions)
  claim if succeeds { @bom.has_one_more_than(old @bom) }
  claim if succeeds and @bom.items.last() is some(item) {
    item.name == name
      and price is some(row)
      and item.value == row.price.units
      and item.source is :bought(supplier)
      and row.supplier == supplier
  }

  row = price else fail refusal("prices.csv: {name} has no price and no parts list")
  supplier = row.supplier else fail refusal("prices.csv: {name} has no supplier and no parts list")
  @bom.add_bought(name, supplier, row.price.units)
}

fn Assembled.add_made(
  edit self,
  name: Str,
  list: [PartUse],
  price: read Price?,
  year_rules: Rules,
) {
  claim identical(@positions, old @positions)
  claim if succeeds { @bom.has_one_more_than(old @bom) }
  claim if succeeds and @bom.items.last() is some(item) {
    item.name == name
      and item.source is :made(used, used_rule)
      and has_rows(@bom.items, used, list)
      and is_rule_for(name, used_rule, year_rules)
      and item.value
        == if price is some(row) { row.price.units } else { bom.value_of(@bom.items, used) }
  }

  if price is some(row) and row.supplier is not none {
    fail refusal("prices.csv: {name} has a supplier and a parts list, but is either bought or made")
  }

  components = list.map(row => Component { item: @position(row.part), quantity: row.quantity })
  rule = year_rules.subassemblies.get(name).map(given => {
    bom.SubassemblyRule { threshold: rules.as_share(given.threshold), roll_down: given.roll_down }
  })

  @bom.add_made(name, price.map(row => row.price.units), components, rule) catch misfit {
    fail match misfit {
      :too_large => refusal("the parts of {name} are worth too much to count")
      :below_its_parts(parts) =>
        refusal("prices.csv: {name} is priced below its parts, which are worth {money(parts)}")
    }
  }
}

// Lists these items and all that's in them, each after its own parts. A list that contains
// itself has no such place, and is refused.
pub fn parts_first(wholes: [Text], lists: Map<Text, List<PartUse>>) -> List<Text> {
  claim if succeeds { result.all_distinct(name => name[..]) }
  claim if succeeds {
    every name in wholes { result.has(name) }
  }

  claim if succeeds {
    every at, name in result {
      every row in lists.get(name) else [] { result[..at].has(row.part) }
    }
  }

  (names, edges) = uses_in(wholes, lists)
  uses = Graph.from_edges(names.size, edges) else panic("each use is between two of the names")
  order = uses.reverse_toposort() catch cycle {
    circle = cycle.nodes.map(node => names[node])
    fail refusal("parts.csv: {circle[0]} contains itself: {circle.join(" > ")} > {circle[0]}")
  }

  proof each_node_once(order)
  prove every at, node in order {
    every edge in edges {
      if edge.0 == node { order[..at].has(u32(edge.1)) }
    }
  }

  order.map(node => names[node])
}

// The names of these items and all that's in them, and the positions of each parent and its part.
fn uses_in(wholes: [Text], lists: Map<Text, List<PartUse>>) -> (List<Text>, List<(Int, Int)>) {
  claim result.0.all_distinct(name => name[..])
  claim every name in wholes { result.0.has(name) }
  claim every parent, name in result.0 {
    every row in lists.get(name) else [] { has_use(result.0, result.1, parent, row.part) }
  }

  var names = Set.of(wholes).keys()
  var nodes = Map<Text, Int>()
  for node, name in names {
    invariant every at in 0..node { nodes.get(names[at]) == at }

    nodes[name] = node
  }

  var edges = List<(Int, Int)>(), parent = 0
  while parent < names.size {
    invariant every at, name in names { nodes.get(name) == at }
    invariant every name, at in nodes { names.get(at) == name }
    invariant every name in wholes { nodes.has(name) }
    invariant every earlier in 0..parent {
      every row in lists.get(names[earlier]) else [] { has_use(names, edges, earlier, row.part) }
    }

    spec before = (names, edges)
    list = lists.get(names[parent]) else []
    for done, row in list {
      invariant every each in list[..done] { has_use(names, edges, parent, each.part) }
      invariant every at, name in before.0 { names.get(at) == name }
      invariant every edge in before.1 { edges.has(edge) }

      node = nodes.get_or_insert(row.part, names.size)
      if node == names.size { names.push(row.part) }
      edges.push((parent, node))
    }

    parent += 1
  }

  (names, edges)
}

spec fn has_use(names: [Text], edges: [(Int, Int)], parent: Int, part: Str) -> Bool {
  any edge in edges { edge.0 == parent and names.get(edge.1) == part }
}

proof fn stays_as_listed(before: Bom, after: Bom, at: Int, month: Evidence, year_rules: Rules) {
  require after.has_one_more_than(before), is_as_listed(before.items, at, month, year_rules)
  claim is_as_listed(after.items, at, month, year_rules)
}

proof fn each_node_once(order: [u32]) {
  require order.size <= 1 << 32, every node in 0..order.size { order.has(u32(node)) }
  claim order.all_distinct(node => node)

  pigeonhole(range_list(0, order.size), node => node, order.map(node => Int(node)))
}
