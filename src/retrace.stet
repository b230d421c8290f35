// Traces a bill's foreign values again when one bought part turns regional or foreign. The change
// is followed only into the items that hold the part, and no higher than those that are wanted, so
// it can be done for every part.
import ./bom { Bom, Component, counted_as_foreign, follows_its_parts, has_all_parts, parts_of }
import ./content { Cents }

part retrace_rules

// How far an item's foreign value fell: what's `inside` one of it, and what it has `passed_on` to
// whatever holds it. They're negative if those rose.
pub data Saving { item: Size, inside: Int, passed_on: Int }

pub type Retracer {
  pub readonly bom: read Bom,
  // The items that are wanted, and all that's in them.
  pub readonly is_followed: List<Bool>,
  // For each item, those that are followed and use it directly, and how many each uses.
  users: List<List<Component>>,
  // The savings that have reached each item so far. Between calls these are all 0.
  pending: List<Int>,
}
  claim @is_followed.size == @users.size == @pending.size == @bom.items.size
  claim has_all_parts(@bom, @is_followed)
  claim every cents in @pending { cents == 0 }
  claim every part in 0..@users.size, user in 0..@users.size {
    uses(@users[part], user)
      == if @is_followed[user] { uses(parts_of(@bom, user), part) } else { 0 }
  }

pub fn Retracer.new(bom: Bom, is_wanted: [Bool]) -> Retracer {
  require is_wanted.size == bom.items.size
  claim identical(result.bom, bom)
  claim every at, wanted in is_wanted {
    if wanted { result.is_followed[at] }
  }

  is_followed = bom.wholes_and_all_parts(is_wanted)
  var users = List.filled(bom.items.size, List<Component>())
  for at, item in bom.items {
    invariant every part in 0..users.size, user in 0..users.size {
      uses(users[part], user)
        == if user < at and is_followed[user] { uses(parts_of(bom, user), part) } else { 0 }
    }

    if is_followed[at] and item.source is :made(components, _) {
      add_user(edit users, at, components)
    }
  }

  Retracer { bom, is_followed, users, pending: List.filled(bom.items.size, 0) }
}

fn add_user(edit users: [List<Component>], user: Size, components: [Component]) {
  claim every part in 0..users.size, each: Int {
    uses(users[part], each)
      == uses((old users)[part], each) + if each == user { uses(components, part) } else { 0 }
  }

  for done, component in components {
    invariant every part in 0..users.size, each: Int {
      uses(users[part], each)
        == uses((old users)[part], each)
          + if each == user { uses(components[..done], part) } else { 0 }
    }

    users[component.item].push(Component { item: user, quantity: component.quantity })
  }
}

// For the items that are followed, `foreign` is what `bom.foreign_values` gives as things stand.
// This changes it to what that would give with the part turned.
pub fn Retracer.turn(
  edit self,
  edit foreign: [Cents],
  part: Size,
  is_regional: Bool,
) -> List<Saving> {
  require part < foreign.size == @bom.items.size, @bom.items[part].source is :bought(_)
  spec turned = if is_regional { 0 } else { (old @bom).items[part].value }
  claim identical(@bom, old @bom), @is_followed == old @is_followed
  claim every at in 0..foreign.size { foreign[at] == (old foreign)[at] - saved_inside(result, at) }
  claim every at in 0..foreign.size {
    counted(@bom, foreign, at) == counted(@bom, old foreign, at) - saved_passed_on(result, at)
  }

  claim if follows_from_parts(@bom, @is_followed, old foreign) {
    follows_from_parts(@bom, @is_followed, foreign)
  }

  claim every at, item in @bom.items {
    if item.source is :bought(_) {
      foreign[at] == if at == part { turned } else { (old foreign)[at] }
    }
  }

  var savings = List<Saving>(), due = Heap.of([part], is_earlier)
  @pending[part] = foreign[part] - if is_regional { 0 } else { @bom.items[part].value }

  // Items are taken in the bill's order, so each has had the savings of all its parts by its turn.
  while not due.is_empty() {
    invariant @pending.size == foreign.size
    invariant every each in 0..foreign.size { @pending[each] == 0 or due.items().has(each) }

    invariant every each in 0..foreign.size {
      foreign[each] - @pending[each] - from_parts(@bom, @is_followed, foreign, each)
        == if each == part {
          turned
        } else {
          (old foreign)[each] - from_parts(@bom, @is_followed, old foreign, each)
        }
    }

    at = due.pop(is_earlier) else panic("something is due")
    inside = replace(edit @pending[at], 0)
    item = @bom.items[at]
    passed_on = item.passed_on(foreign[at]) - item.passed_on(foreign[at] - inside)
    spec before = foreign
    foreign[at] -= inside
    prove every each in 0..foreign.size {
      from_parts(@bom, @is_followed, foreign, each)
        == from_parts(@bom, @is_followed, before, each) - uses(@users[at], each) * passed_on
    } by {
      one_part_changes(@bom, parts_of(@bom, each), before, foreign, at)
    }

    savings.push(Saving { item: at, inside, passed_on })
    if passed_on != 0 { pass_on(passed_on, @users[at], edit @pending, edit due) }
  }

  savings
}

fn pass_on(cents: Int, users: [Component], edit pending: [Int], edit due: Heap<Size>) {
  claim every at in 0..pending.size { pending[at] == (old pending)[at] + uses(users, at) * cents }
  claim every at in 0..pending.size {
    if (old due).items().has(at) or (old pending)[at] == 0 and pending[at] != 0 {
      due.items().has(at)
    }
  }

  for done, user in users {
    invariant every at in 0..pending.size {
      pending[at] == (old pending)[at] + uses(users[..done], at) * cents
    }

    if pending[user.item] == 0 { due.push(user.item, is_earlier) }
    pending[user.item] += user.quantity * cents
  }
}

// What each item that's followed would save if the part were regional. `foreign` is left as it was.
pub fn Retracer.savings(
  edit self,
  edit foreign: [Cents],
  is_regional: [Bool],
  part: Size,
) -> List<Saving> {
  proved require @bom.is_tracing(is_regional, foreign)
  spec with_part = is_regional.with_item_at(part, true)
  claim identical(@bom, old @bom), @is_followed == old @is_followed, foreign == old foreign
  claim every at in 0..foreign.size {
    if @is_followed[at] {
      saved_passed_on(result, at)
        == @bom.foreign_passed_on(is_regional, at) - @bom.foreign_passed_on(with_part, at)
    }
  }

  proof tracing_follows_from_parts(@bom, @is_followed, is_regional, foreign)
  savings = @turn(edit foreign, part, is_regional: true)
  prove every at in 0..foreign.size {
    if @is_followed[at] { foreign[at] == @bom.foreign_inside(with_part, at) }
  } by {
    followed_is_traced(@bom, @is_followed, with_part, foreign, at)
  }

  undo(edit foreign, savings)
  savings
}

// Takes back the savings of the latest turn.
pub fn undo(edit foreign: [Cents], savings: [Saving]) {
  claim every at in 0..foreign.size { foreign[at] == (old foreign)[at] + saved_inside(savings, at) }

  for saving in savings { foreign[saving.item] += saving.inside }
}

fn is_earlier(a: Size, b: Size) -> Bool { a < b }
