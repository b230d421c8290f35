// What a what-if's claims mean, and the lemmas that prove them.
part of what_if

pub spec fn saved(savings: [Saving], item: Int) -> Int {
  savings.sum(saving => if saving.item == item { saving.cents } else { 0 })
}

// How many of the item the list has in all.
spec fn uses(list: [Component], item: Int) -> Int {
  list.sum(each => if each.item == item { each.quantity } else { 0 })
}

spec fn parts_of(bom: Bom, at: Int) -> [Component] {
  if bom.items.get(at)?.source is some(:made(components, _)) { components } else { [] }
}

// The foreign value that an item's direct parts pass on to it.
spec fn from_parts(bom: Bom, foreign: [Cents], at: Int) -> Int {
  passed_on_by(bom, parts_of(bom, at), foreign)
}

spec fn passed_on_by(bom: Bom, parts: [Component], foreign: [Cents]) -> Int {
  parts.sum(part => part.quantity * counted(bom, foreign, part.item))
}

spec fn counted(bom: Bom, foreign: [Cents], at: Int) -> Int {
  if bom.items.get(at) is some(item) and foreign.get(at) is some(cents) {
    counted_as_foreign(item, cents)
  } else {
    0
  }
}

pub spec fn follows_from_parts(bom: Bom, foreign: [Cents]) -> Bool {
  foreign.size == bom.items.size and every at, item in bom.items {
    item.source is :bought(_) or foreign[at] == from_parts(bom, foreign, at)
  }
}

proof fn one_part_changes(bom: Bom, parts: [Component], before: [Cents], after: [Cents], at: Int) {
  require before.size == after.size,
    every other in 0..after.size { other == at or after[other] == before[other] }
  claim passed_on_by(bom, parts, after)
    == passed_on_by(bom, parts, before)
      - uses(parts, at) * (counted(bom, before, at) - counted(bom, after, at))
  decreases parts.size

  if parts.size > 0 {
    one_part_changes(bom, parts[..parts.size - 1], before, after, at)
  }
}

proof fn tracing_follows_from_parts(bom: Bom, is_regional: [Bool], foreign: [Cents]) {
  require foreign.size == is_regional.size == bom.items.size
  claim bom.is_tracing(is_regional, foreign)
    == (follows_from_parts(bom, foreign) and every at, item in bom.items {
      if item.source is :bought(_) {
        foreign[at] == if is_regional[at] { 0 } else { item.value }
      }
    })

  prove every at, item in bom.items {
    is_traced(bom.items, is_regional, foreign, at)
      == (foreign[at]
        == if item.source is :bought(_) {
          if is_regional[at] { 0 } else { item.value }
        } else {
          from_parts(bom, foreign, at)
        })
  }
}

// Whatever is marked has all of its parts marked too.
spec fn has_all_parts(bom: Bom, is_marked: [Bool]) -> Bool {
  is_marked.size == bom.items.size and every at, marked in is_marked {
    if marked {
      every part in parts_of(bom, at) { is_marked.get(part.item) == true }
    }
  }
}
