import random
import ./generate
import ./month { Month }

test "turning a part gives what tracing the whole bill again does" (seed: u32) {
  var rng = random.new(seed)
  loaded = generate.random_month(edit rng, generate.random_calendar(edit rng)[0])
  bom = Month.new(loaded, generate.random_rules(edit rng, loaded.month.year)).bom
  wants_all = rng.below(2) == 0
  is_wanted = bom.items.map(_ => wants_all or rng.below(3) == 0)
  var is_regional = List.filled(bom.items.size, false), retracer = Retracer.new(bom, is_wanted)
  var foreign = bom.foreign_values(is_regional)
  for _ in 0..4 * bom.items.size {  // The bill is empty if nothing was built.
    part = rng.below(bom.items.size)
    if bom.items[part].source is not :bought(_) { continue }
    before = copy foreign
    is_regional[part] = rng.below(2) == 0
    savings = retracer.turn(edit foreign, part, is_regional[part])
    traced = bom.foreign_values(is_regional)
    for at, item in bom.items {
      if not is_wanted[at] { continue }
      expect foreign[at] == traced[at]
      expect (savings.first_where(saving => saving.item == at)?.passed_on else 0)
        == item.passed_on(before[at]) - item.passed_on(traced[at])
    }

    expect Set.of(savings.map(saving => saving.item)).size == savings.size

    var undone = copy foreign
    undo(edit undone, savings)
    expect undone == before
  }
}
