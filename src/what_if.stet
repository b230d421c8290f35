// What would change if one bought part were regional. Only the items that hold the part are worked
// out again, so this can be asked of every part that lacks a statement.
import ./bom { Bom, Component }
import ./content { Cents }

// The foreign value inside one of an item would fall by this much.
pub data Saving { item: Size, cents: Cents }

pub type WhatIf {
  // For each item, those that use it directly, and how many each uses.
  users: List<List<Component>>,
  // The savings that have reached each item so far. Between calls these are all 0.
  pending: List<Cents>,
}

pub fn WhatIf.new(bom: Bom) -> WhatIf {
  var users = List.filled(bom.items.size, List<Component>())
  for at, item in bom.items {
    :made(components, _) = item.source else continue
    for part in components {
      users[part.item].push(Component { item: at, quantity: part.quantity })
    }
  }

  WhatIf { users, pending: List.filled(bom.items.size, Cents(0)) }
}

// `foreign` is what `bom.foreign_values` gives as things stand.
pub fn WhatIf.savings(edit self, bom: Bom, foreign: [Cents], part: Size) -> List<Saving> {
  var savings = List<Saving>(), due = Heap.of([part], is_earlier)
  @pending[part] = foreign[part]

  // Items are taken in the bill's order, so each has had the savings of all its parts by its turn.
  while due.pop(is_earlier) is some(at) {
    cents = replace(edit @pending[at], 0)
    savings.push(Saving { item: at, cents })
    item = bom.items[at]
    passed_on = item.passed_on(foreign[at]) - item.passed_on(foreign[at] - cents)
    if passed_on == 0 { continue }
    for user in @users[at] {
      if @pending[user.item] == 0 { due.push(user.item, is_earlier) }
      @pending[user.item] += user.quantity * passed_on
    }
  }

  savings
}

fn is_earlier(a: Size, b: Size) -> Bool { a < b }
