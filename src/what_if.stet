// What would change if one bought part turned regional or foreign. Only the items that hold the
// part are worked out again, so this can be asked of every part in a month.
import ./bom { Bom, Component }
import ./content { Cents }

// The foreign value inside one of an item fell by this much. It's negative if that rose.
pub data Saving { item: Size, cents: Int }

pub type WhatIf {
  pub readonly bom: read Bom,
  // For each item, those that use it directly, and how many each uses.
  users: List<List<Component>>,
  // The savings that have reached each item so far. Between calls these are all 0.
  pending: List<Int>,
}

pub fn WhatIf.new(bom: Bom) -> WhatIf {
  var users = List.filled(bom.items.size, List<Component>())
  for at, item in bom.items {
    :made(components, _) = item.source else continue
    for part in components {
      users[part.item].push(Component { item: at, quantity: part.quantity })
    }
  }

  WhatIf { bom, users, pending: List.filled(bom.items.size, 0) }
}

// `foreign` is what `bom.foreign_values` gives as things stand. This changes it to what that would
// give with the part turned.
pub fn WhatIf.turn(
  edit self,
  edit foreign: [Cents],
  part: Size,
  is_regional: Bool,
) -> List<Saving> {
  var savings = List<Saving>(), due = Heap.of([part], is_earlier)
  @pending[part] = foreign[part] - if is_regional { 0 } else { @bom.items[part].value }

  // Items are taken in the bill's order, so each has had the savings of all its parts by its turn.
  while due.pop(is_earlier) is some(at) {
    cents = replace(edit @pending[at], 0)
    item = @bom.items[at]
    passed_on = item.passed_on(foreign[at]) - item.passed_on(foreign[at] - cents)
    foreign[at] -= cents
    savings.push(Saving { item: at, cents })
    if passed_on == 0 { continue }
    for user in @users[at] {
      if @pending[user.item] == 0 { due.push(user.item, is_earlier) }
      @pending[user.item] += user.quantity * passed_on
    }
  }

  savings
}

// Takes back the savings of the latest turn.
pub fn undo(edit foreign: [Cents], savings: [Saving]) {
  for saving in savings { foreign[saving.item] += saving.cents }
}

fn is_earlier(a: Size, b: Size) -> Bool { a < b }
