import random
import time { YearMonth }
import ./generate { random_month, random_rules }
import ./model { made, models }

// The names that the warning with this wording lists.
fn named_in(warnings: [Text], wording: Str) -> List<Text> {
  line = warnings.first_where(each => each.contains(wording)) else return []
  line.split_text(": ").list()[2].split_text(", ").map(name => Text(name))
}

fn is_within(month: Evidence, name: Str, whole: Str) -> Bool {
  name == whole or month.parts.any(row => row.parent == whole and is_within(month, name, row.part))
}

test "no parts list goes uncounted without a word, unless production explains it" (seed: u32) {
  var rng = random.new(seed)
  var month = random_month(edit rng, YearMonth { year: 2027, month: 1 })
  month.production.retain(_ => rng.below(3) == 0)
  named = named_in(about_month(month, random_rules(edit rng, 2027)), "aren't counted")

  listed = month.production.map(row => Text(row.vehicle()))
  idle = models.filter(name => not month.production.any(row => row.model == name and row.units > 0))
  for list in made {
    is_explained = (listed + idle).any(whole => is_within(month, list, whole))
    expect is_explained or named.any(whole => is_within(month, list, whole))
    expect not (is_explained and named.has(list))
  }
}
