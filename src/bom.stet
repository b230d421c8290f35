// A month's bill of materials: every part, subassembly and vehicle once, each after its own parts.
// It traces foreign value from the bought parts up to the vehicles.
import ./content { Cents, Content, Share, max_cents, reaches }

pub type Quantity = Int where it >= 1

// `item` is a position in the bill.
pub data Component { item: Size, quantity: Quantity }

// A subassembly that meets its threshold is originating, and is wholly regional to whatever holds
// it. One that falls short is wholly foreign if `roll_down` is set.
pub data SubassemblyRule { threshold: Share, roll_down: Bool = false }

pub type Source = bought(supplier: Text) | made(components: List<Component>, rule: SubassemblyRule?)

// `value` is the whole value of one, with all of its parts.
pub data Item { name: Text, value: Cents, source: Source }

pub type Bom { pub readonly items: List<Item> = [] }
  claim every at in 0..@items.size { fits(@items, at) }

// An item's parts come before it, and together are worth no more than it is.
spec fn fits(items: [Item], at: Int) -> Bool {
  require 0 <= at < items.size

  :made(components, _) = items[at].source else return true
  (every part in components { part.item < at })
    and components.sum(part => part.quantity * items[part.item].value) <= items[at].value
}

// What these components are worth together.
pub spec fn value_of(items: [Item], components: [Component]) -> Int {
  components.sum(part => part.quantity * (items.get(part.item)?.value else 0))
}

pub spec fn Bom.has_one_more_than(self, before: Bom) -> Bool {
  @items.size == before.items.size + 1
    and every at, item in before.items { identical(@items[at], item) }
}

pub type Misfit = too_large | below_its_parts(parts_value: Cents)

pub fn Bom.new() -> Bom { Bom {} }

pub fn Bom.add_bought(edit self, name: Str, supplier: Str, price: Cents) {
  @items.push(Item { name, value: price, source: :bought(supplier) })
}

// Without a price, the item is worth just what its parts are.
pub fn Bom.add_made(
  edit self,
  name: Str,
  price: Cents?,
  take components: List<Component>,
  rule: SubassemblyRule?,
) {
  require every part in components { part.item < @items.size }
  claim if fails { identical(self, old self) } else { @has_one_more_than(old self) }
  claim if succeeds and @items.last() is some(item) {
    item.name == name
      and item.source is :made(used, used_rule)
      and used == old components
      and used_rule == rule
      and item.value == if price is some(cents) { cents } else { value_of(@items, used) }
  }

  var parts_value: Cents = 0
  for done, part in components {
    invariant parts_value == components[..done].sum(each => each.quantity * @items[each.item].value)

    sum = i128(part.quantity) * @items[part.item].value + parts_value
    if sum > max_cents { fail Misfit.too_large }
    parts_value = Int(sum)
  }

  value = price else parts_value
  if value < parts_value { fail Misfit.below_its_parts(parts_value) }
  @items.push(Item { name, value, source: :made(components, rule) })
}

// Whether this is a subassembly with a threshold, and misses it with `foreign` cents inside.
pub fn Item.is_short(self, foreign: Cents) -> Bool {
  require foreign <= @value

  @is_short_at(@value, foreign)
}

// The same, if it were worth `value`.
pub fn Item.is_short_at(self, value: Cents, foreign: Cents) -> Bool {
  require foreign <= value

  @source is :made(_, some(rule))
    and not Content { value, regional: value - foreign }.meets(rule.threshold)
}

// What an item with `foreign` cents inside adds to the foreign value of whatever holds it.
pub fn Item.passed_on(self, foreign: Cents) -> Cents {
  require foreign <= @value
  claim result == counted_as_foreign(self, foreign)

  @passed_on_at(@value, foreign)
}

// The same, if it were worth `value`.
pub fn Item.passed_on_at(self, value: Cents, foreign: Cents) -> Cents {
  require foreign <= value
  claim result == counted_as_foreign(Item { ..self, value }, foreign)

  :made(_, some(rule)) = @source else return foreign
  if not @is_short_at(value, foreign) { 0 } else if rule.roll_down { value } else { foreign }
}

pub spec fn counted_as_foreign(item: Item, foreign: Int) -> Int {
  match item.source {
    :made(_, some(rule)) if reaches(item.value - foreign, item.value, rule.threshold) => 0
    :made(_, some(rule)) if rule.roll_down => item.value
    else => foreign
  }
}

// The foreign value of each item comes from its own direct parts alone, once for each that it uses.
pub spec fn is_traced(items: [Item], is_regional: [Bool], foreign: [Cents], at: Int) -> Bool {
  require 0 <= at < foreign.size <= items.size == is_regional.size, fits(items, at)

  foreign[at] == match items[at].source {
    :bought(_) => if is_regional[at] { 0 } else { items[at].value }
    :made(components, _) => components.sum(part => {
      part.quantity * counted_as_foreign(items[part.item], foreign[part.item])
    })
  }
}

pub spec fn Bom.is_tracing(self, is_regional: [Bool], foreign: [Cents]) -> Bool {
  foreign.size == is_regional.size == @items.size
    and every at in 0..foreign.size { is_traced(@items, is_regional, foreign, at) }
}

// The foreign value inside one of an item, given that of the items before it.
spec fn foreign_from(items: [Item], is_regional: [Bool], earlier: [Int], at: Int) -> Int {
  item = items.get(at) else return 0
  match item.source {
    :bought(_) => if is_regional.get(at) == true { 0 } else { item.value }
    :made(components, _) => components.sum(part => {
      if items.get(part.item) is some(used) {
        part.quantity * counted_as_foreign(used, earlier.get(part.item) else 0)
      } else {
        0
      }
    })
  }
}

spec fn traced_up_to(items: [Item], is_regional: [Bool], count: Int) -> [Int] {
  claim result.size == max(count, 0)

  if count <= 0 { return [] }
  earlier = traced_up_to(items, is_regional, count - 1)
  earlier + [foreign_from(items, is_regional, earlier, count - 1)]
}

// What `foreign_values` gives for one item, for claims to use.
pub spec fn Bom.foreign_inside(self, is_regional: [Bool], at: Int) -> Int {
  traced_up_to(@items, is_regional, @items.size).get(at) else 0
}

// The foreign value that one of an item passes on to whatever holds it.
pub spec fn Bom.foreign_passed_on(self, is_regional: [Bool], at: Int) -> Int {
  item = @items.get(at) else return 0
  counted_as_foreign(item, @foreign_inside(is_regional, at))
}

// The same for all of these components together.
pub spec fn Bom.foreign_among(self, is_regional: [Bool], components: [Component]) -> Int {
  components.sum(part => part.quantity * @foreign_passed_on(is_regional, part.item))
}

// The foreign value inside one of each item, before its own threshold is applied. `is_regional`
// has an entry for each item, but only those of bought parts are read.
pub fn Bom.foreign_values(self, is_regional: [Bool]) -> List<Cents> {
  require is_regional.size == @items.size
  claim result.size == @items.size
  claim every at in 0..@items.size { is_traced(@items, is_regional, result, at) }
  claim every at in 0..@items.size { result[at] == @foreign_inside(is_regional, at) }

  // Nothing holds more foreign value than it's worth.
  claim every at in 0..@items.size { result[at] <= @items[at].value }

  var foreign = List<Cents>()
  for at, item in @items {
    invariant foreign.size == at
    invariant every done in 0..at { is_traced(@items, is_regional, foreign, done) }

    inside = match item.source {
      :bought(_) => if is_regional[at] { 0 } else { item.value }
      :made(components, _) => components.sum(part => {
        part.quantity * @items[part.item].passed_on(foreign[part.item])
      })
    }

    foreign.push(inside)
  }

  proof only_one_tracing(self, is_regional, foreign, foreign.size)
  foreign
}

// However the foreign values were found, if each follows from its parts', they're the right ones.
pub proof fn only_one_tracing(bom: Bom, is_regional: [Bool], foreign: [Cents], count: Int) {
  require 0 <= count <= foreign.size, foreign.size == is_regional.size == bom.items.size
  require every at in 0..foreign.size { is_traced(bom.items, is_regional, foreign, at) }
  claim every at in 0..count {
    foreign[at] == traced_up_to(bom.items, is_regional, count)[at]
  }

  decreases count

  if count > 0 { only_one_tracing(bom, is_regional, foreign, count - 1) }
}

// An item has the foreign value that its parts pass on, which is never more than it's worth.
pub proof fn follows_its_parts(bom: Bom, is_regional: [Bool], at: Int) {
  require 0 <= at < bom.items.size
  claim bom.foreign_inside(is_regional, at) == match bom.items[at].source {
    :bought(_) => if is_regional.get(at) == true { 0 } else { bom.items[at].value }
    :made(components, _) => bom.foreign_among(is_regional, components)
  }

  claim 0 <= bom.foreign_inside(is_regional, at) <= bom.items[at].value
  decreases at

  stays_traced(bom.items, is_regional, at + 1, bom.items.size)
  if bom.items[at].source is :made(components, _) {
    prove every part in components {
      0 <= bom.foreign_passed_on(is_regional, part.item) <= bom.items[part.item].value
    } by {
      follows_its_parts(bom, is_regional, part.item)
    }
  }
}

proof fn stays_traced(items: [Item], is_regional: [Bool], count: Int, more: Int) {
  require 0 <= count <= more
  claim every at in 0..count {
    traced_up_to(items, is_regional, more)[at] == traced_up_to(items, is_regional, count)[at]
  }

  decreases more

  if count < more { stays_traced(items, is_regional, count, more - 1) }
}

// Whether the part is in the whole, at any depth.
pub spec fn Bom.is_inside(self, part: Int, whole: Int) -> Bool {
  decreases whole - part

  any parent in part + 1..whole + 1 {
    @lists(parent, part) and (parent == whole or @is_inside(parent, whole))
  }
}

spec fn Bom.lists(self, parent: Int, part: Int) -> Bool {
  @items.get(parent)?.source is some(:made(components, _))
    and any each in components { each.item == part }
}

pub spec fn parts_of(bom: Bom, at: Int) -> [Component] {
  if bom.items.get(at)?.source is some(:made(components, _)) { components } else { [] }
}

// Whatever is marked has all of its parts marked too.
pub spec fn has_all_parts(bom: Bom, is_marked: [Bool]) -> Bool {
  is_marked.size == bom.items.size and every at, marked in is_marked {
    if marked {
      every part in parts_of(bom, at) { is_marked.get(part.item) == true }
    }
  }
}

// For each item, whether it's one of these wholes or is in one at any depth. Free parts count too.
pub fn Bom.wholes_and_all_parts(self, is_whole: [Bool]) -> List<Bool> {
  require is_whole.size == @items.size
  claim has_all_parts(self, result)
  claim every at, marked in is_whole {
    if marked { result[at] }
  }

  var is_marked = copy is_whole
  for at, item in reverse @items {
    if is_marked[at] and item.source is :made(components, _) {
      for part in components { is_marked[part.item] = true }
    }
  }

  is_marked
}

// The same without the wholes themselves, unless one is a part of another.
pub fn Bom.all_parts_of(self, wholes: [Size]) -> List<Bool> {
  var is_direct_part = List.filled(@items.size, false)
  for whole in wholes {
    :made(components, _) = @items[whole].source else continue
    for part in components { is_direct_part[part.item] = true }
  }

  @wholes_and_all_parts(is_direct_part)
}

// `found` has just the items that are in the vehicle and are worth something.
pub spec fn Bom.are_contents(self, found: [Component], vehicle: Int) -> Bool {
  every at, item in @items {
    found.any(each => each.item == at) == (@is_inside(at, vehicle) and item.value > 0)
  }
}

// Everything in one `vehicle` at any depth, with how many of it there are in all. What's worth
// nothing is left out, so no quantity is more than the vehicle's value in cents.
pub fn Bom.contents(self, vehicle: Size) -> List<Component> {
  require vehicle < @items.size
  claim @are_contents(result, vehicle)

  var quantities = List.filled(vehicle + 1, 0), found = List<Component>()
  quantities[vehicle] = 1
  for at in reverse 0..vehicle + 1 {
    invariant quantities.size == vehicle + 1, quantities[vehicle] == 1
    invariant every quantity in quantities { quantity >= 0 }
    invariant every part in 0..vehicle {
      (quantities[part] > 0)
        == (@items[part].value > 0 and any parent in at..vehicle + 1 {
          @lists(parent, part) and (parent == vehicle or @is_inside(parent, vehicle))
        })
    }

    invariant every part, item in @items {
      found.any(each => each.item == part)
        == (part >= at and @is_inside(part, vehicle) and item.value > 0)
    }

    quantity = quantities[at]
    if quantity == 0 { continue }
    if at != vehicle { found.push(Component { item: at, quantity }) }
    :made(components, _) = @items[at].source else continue
    @add_parts(edit quantities, components, quantity)
  }

  found
}

fn Bom.add_parts(self, edit quantities: [Int], components: [Component], quantity: Quantity) {
  claim every at in 0..quantities.size {
    if components.any(part => part.item == at) and @items[at].value > 0 {
      quantities[at] > (old quantities)[at]
    } else {
      quantities[at] == (old quantities)[at]
    }
  }

  for part in components {
    if @items[part.item].value > 0 { quantities[part.item] += quantity * part.quantity }
  }
}

// Losing a statement never makes anything more regional, whatever subassemblies change status.
pub proof fn fewer_statements_never_help(bom: Bom, before: [Bool], after: [Bool]) {
  require before.size == after.size == bom.items.size
  require every at in 0..after.size {
    if after[at] { before[at] }
  }

  claim if bom.foreign_values(before) returns was and bom.foreign_values(after) returns now {
    every at in 0..after.size { was[at] <= now[at] }
  }

  if bom.foreign_values(before) returns was and bom.foreign_values(after) returns now {
    prove every at in 0..after.size { was[at] <= now[at] } by {
      never_helps_item(bom, before, after, was, now, at)
    }
  }
}

proof fn never_helps_item(
  bom: Bom,
  before: [Bool],
  after: [Bool],
  was: [Cents],
  now: [Cents],
  at: Int,
) {
  require 0 <= at < bom.items.size
  require bom.items.size == before.size == after.size == was.size == now.size
  require every each in 0..after.size {
    if after[each] { before[each] }
  }

  require every each in 0..was.size { is_traced(bom.items, before, was, each) }
  require every each in 0..now.size { is_traced(bom.items, after, now, each) }
  require every each in 0..was.size { was[each] <= bom.items[each].value }
  claim was[at] <= now[at]
  decreases at

  if bom.items[at].source is :made(components, _) {
    prove every part in components { was[part.item] <= now[part.item] } by {
      never_helps_item(bom, before, after, was, now, part.item)
    }
  }
}
