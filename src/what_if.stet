// What would change if one bought part turned regional or foreign. Only the items that hold the
// part are worked out again, so this can be asked of every part in a month.
import ./bom { Bom, Component, counted_as_foreign, is_traced, only_one_tracing }
import ./content { Cents }

part what_if_rules

// The foreign value inside one of an item fell by this much. It's negative if that rose.
pub data Saving { item: Size, cents: Int }

pub type WhatIf {
  pub readonly bom: read Bom,
  // For each item, those that use it directly, and how many each uses.
  users: List<List<Component>>,
  // The savings that have reached each item so far. Between calls these are all 0.
  pending: List<Int>,
}
  claim @users.size == @pending.size == @bom.items.size
  claim every cents in @pending { cents == 0 }
  claim every part in 0..@users.size, user in 0..@users.size {
    uses(@users[part], user) == uses(parts_of(@bom, user), part)
  }

pub fn WhatIf.new(bom: Bom) -> WhatIf {
  claim identical(result.bom, bom)

  var users = List.filled(bom.items.size, List<Component>())
  for at, item in bom.items {
    invariant every part in 0..users.size, user in 0..users.size {
      uses(users[part], user) == if user < at { uses(parts_of(bom, user), part) } else { 0 }
    }

    if item.source is :made(components, _) { add_user(edit users, at, components) }
  }

  WhatIf { bom, users, pending: List.filled(bom.items.size, 0) }
}

fn add_user(edit users: [List<Component>], user: Size, components: [Component]) {
  claim every part in 0..users.size, each: Int {
    uses(users[part], each)
      == uses((old users)[part], each) + if each == user { uses(components, part) } else { 0 }
  }

  for done, component in components {
    invariant every part in 0..users.size, each: Int {
      uses(users[part], each)
        == uses((old users)[part], each)
          + if each == user { uses(components[..done], part) } else { 0 }
    }

    users[component.item].push(Component { item: user, quantity: component.quantity })
  }
}

// `foreign` is what `bom.foreign_values` gives as things stand. This changes it to what that would
// give with the part turned.
pub fn WhatIf.turn(
  edit self,
  edit foreign: [Cents],
  part: Size,
  is_regional: Bool,
) -> List<Saving> {
  require part < foreign.size == @bom.items.size, @bom.items[part].source is :bought(_)
  spec turned = if is_regional { 0 } else { (old @bom).items[part].value }
  claim identical(@bom, old @bom)
  claim every at in 0..foreign.size { foreign[at] == (old foreign)[at] - saved(result, at) }
  claim if follows_from_parts(@bom, old foreign) { follows_from_parts(@bom, foreign) }
  claim every at, item in @bom.items {
    if item.source is :bought(_) {
      foreign[at] == if at == part { turned } else { (old foreign)[at] }
    }
  }

  var savings = List<Saving>(), due = Heap.of([part], is_earlier)
  @pending[part] = foreign[part] - if is_regional { 0 } else { @bom.items[part].value }

  // Items are taken in the bill's order, so each has had the savings of all its parts by its turn.
  while not due.is_empty() {
    invariant @pending.size == foreign.size
    invariant every each in 0..foreign.size { @pending[each] == 0 or due.items().has(each) }

    invariant every each in 0..foreign.size {
      foreign[each] - @pending[each] - from_parts(@bom, foreign, each)
        == if each == part {
          turned
        } else {
          (old foreign)[each] - from_parts(@bom, old foreign, each)
        }
    }

    at = due.pop(is_earlier) else panic("something is due")
    cents = replace(edit @pending[at], 0)
    item = @bom.items[at]
    passed_on = item.passed_on(foreign[at]) - item.passed_on(foreign[at] - cents)
    spec before = foreign
    foreign[at] -= cents
    prove every each in 0..foreign.size {
      from_parts(@bom, foreign, each)
        == from_parts(@bom, before, each) - uses(@users[at], each) * passed_on
    } by {
      one_part_changes(@bom, parts_of(@bom, each), before, foreign, at)
    }

    savings.push(Saving { item: at, cents })
    if passed_on != 0 { pass_on(passed_on, @users[at], edit @pending, edit due) }
  }

  savings
}

fn pass_on(cents: Int, users: [Component], edit pending: [Int], edit due: Heap<Size>) {
  claim every at in 0..pending.size { pending[at] == (old pending)[at] + uses(users, at) * cents }
  claim every at in 0..pending.size {
    if (old due).items().has(at) or (old pending)[at] == 0 and pending[at] != 0 {
      due.items().has(at)
    }
  }

  for done, user in users {
    invariant every at in 0..pending.size {
      pending[at] == (old pending)[at] + uses(users[..done], at) * cents
    }

    if pending[user.item] == 0 { due.push(user.item, is_earlier) }
    pending[user.item] += user.quantity * cents
  }
}

// What each item would save if the part were regional. `foreign` is left as it was.
pub fn WhatIf.savings(
  edit self,
  edit foreign: [Cents],
  is_regional: [Bool],
  part: Size,
) -> List<Saving> {
  proved require @bom.is_tracing(is_regional, foreign)
  claim identical(@bom, old @bom), foreign == old foreign
  claim every at in 0..foreign.size {
    saved(result, at)
      == @bom.foreign_inside(is_regional, at)
        - @bom.foreign_inside(is_regional.with_item_at(part, true), at)
  }

  proof tracing_follows_from_parts(@bom, is_regional, foreign)
  proof only_one_tracing(@bom, is_regional, foreign, foreign.size)
  savings = @turn(edit foreign, part, is_regional: true)
  proof tracing_follows_from_parts(@bom, is_regional.with_item_at(part, true), foreign)
  proof only_one_tracing(@bom, is_regional.with_item_at(part, true), foreign, foreign.size)
  undo(edit foreign, savings)
  savings
}

// Takes back the savings of the latest turn.
pub fn undo(edit foreign: [Cents], savings: [Saving]) {
  claim every at in 0..foreign.size { foreign[at] == (old foreign)[at] + saved(savings, at) }

  for saving in savings { foreign[saving.item] += saving.cents }
}

fn is_earlier(a: Size, b: Size) -> Bool { a < b }
