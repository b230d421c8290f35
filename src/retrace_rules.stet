// What a retracer's claims mean, and the lemmas that prove them.
part of retrace

pub spec fn saved_inside(savings: [Saving], item: Int) -> Int {
  savings.sum(saving => if saving.item == item { saving.inside } else { 0 })
}

pub spec fn saved_passed_on(savings: [Saving], item: Int) -> Int {
  savings.sum(saving => if saving.item == item { saving.passed_on } else { 0 })
}

// How many of the item the list has in all.
spec fn uses(list: [Component], item: Int) -> Int {
  list.sum(each => if each.item == item { each.quantity } else { 0 })
}

// The foreign value that an item's direct parts pass on to it, if it's followed.
spec fn from_parts(bom: Bom, is_followed: [Bool], foreign: [Cents], at: Int) -> Int {
  if is_followed.get(at) == true { passed_on_by(bom, parts_of(bom, at), foreign) } else { 0 }
}

spec fn passed_on_by(bom: Bom, parts: [Component], foreign: [Cents]) -> Int {
  parts.sum(part => part.quantity * counted(bom, foreign, part.item))
}

spec fn counted(bom: Bom, foreign: [Cents], at: Int) -> Int {
  if bom.items.get(at) is some(item) and foreign.get(at) is some(cents) {
    counted_as_foreign(item, cents)
  } else {
    0
  }
}

pub spec fn follows_from_parts(bom: Bom, is_followed: [Bool], foreign: [Cents]) -> Bool {
  foreign.size == is_followed.size == bom.items.size and every at, item in bom.items {
    if is_followed[at] and item.source is :made(_, _) {
      foreign[at] == from_parts(bom, is_followed, foreign, at)
    }
  }
}

spec fn are_bought_right(bom: Bom, is_regional: [Bool], foreign: [Cents]) -> Bool {
  foreign.size == is_regional.size == bom.items.size and every at, item in bom.items {
    if item.source is :bought(_) {
      foreign[at] == if is_regional[at] { 0 } else { item.value }
    }
  }
}

proof fn one_part_changes(bom: Bom, parts: [Component], before: [Cents], after: [Cents], at: Int) {
  require before.size == after.size,
    every other in 0..after.size { other == at or after[other] == before[other] }
  claim passed_on_by(bom, parts, after)
    == passed_on_by(bom, parts, before)
      - uses(parts, at) * (counted(bom, before, at) - counted(bom, after, at))
  decreases parts.size

  if parts.size > 0 {
    one_part_changes(bom, parts[..parts.size - 1], before, after, at)
  }
}

proof fn tracing_follows_from_parts(
  bom: Bom,
  is_followed: [Bool],
  is_regional: [Bool],
  foreign: [Cents],
) {
  require is_followed.size == bom.items.size, bom.is_tracing(is_regional, foreign)
  claim follows_from_parts(bom, is_followed, foreign), are_bought_right(bom, is_regional, foreign)
}

// What isn't followed has no bearing on what is.
proof fn followed_is_traced(
  bom: Bom,
  is_followed: [Bool],
  is_regional: [Bool],
  foreign: [Cents],
  at: Int,
) {
  require has_all_parts(bom, is_followed), 0 <= at < bom.items.size
  require follows_from_parts(bom, is_followed, foreign), are_bought_right(bom, is_regional, foreign)
  claim if is_followed[at] { foreign[at] == bom.foreign_inside(is_regional, at) }
  decreases at

  follows_its_parts(bom, is_regional, at)
  if is_followed[at] {
    prove every part in parts_of(bom, at) {
      counted(bom, foreign, part.item) == bom.foreign_passed_on(is_regional, part.item)
    } by {
      followed_is_traced(bom, is_followed, is_regional, foreign, part.item)
    }
  }
}
