// What the claims about a new month mean, and the lemma that proves one of them.
part of intake

spec fn no_build_twice(rows: [Production]) -> Bool {
  every a in 0..rows.size, b in 0..a {
    rows[a].date != rows[b].date
      or rows[a].model != rows[b].model
      or (rows[a].variant else rows[a].model) != (rows[b].variant else rows[b].model)
  }
}

spec fn no_part_twice(rows: [PartUse]) -> Bool {
  every a in 0..rows.size, b in 0..a {
    rows[a].parent != rows[b].parent or rows[a].part != rows[b].part
  }
}

spec fn no_price_twice(rows: [Price]) -> Bool {
  every a in 0..rows.size, b in 0..a { rows[a].part != rows[b].part }
}

// No variant's name is given to two models.
pub spec fn has_no_shared_variant(rows: [Production]) -> Bool {
  every a in rows, b in rows {
    if a.variant is not none and a.variant == b.variant { a.model == b.model }
  }
}

// No parts list contains itself, directly or through others.
pub spec fn has_no_circle(rows: [PartUse]) -> Bool {
  every circle: List<PartUse> {
    if is_circle(circle) {
      any row in circle { not rows.has(row) }
    }
  }
}

// Each row's part is the next one's parent, and the last one's part is the first one's parent.
spec fn is_circle(rows: [PartUse]) -> Bool {
  rows.size > 0
    and rows[rows.size - 1].part == rows[0].parent
    and every at in 1..rows.size { rows[at - 1].part == rows[at].parent }
}

// If each parent comes after its parts, no parent in a circle can be the first of them.
proof fn circle_has_no_place(circle: [PartUse], rows: [PartUse], order: [Text], count: Int) {
  require 0 <= count <= order.size
  require every at, name in order {
    every row in rows {
      if row.parent == name { order[..at].has(row.part) }
    }
  }

  claim if is_circle(circle) and every row in circle { rows.has(row) } {
    every row in circle { not order[..count].has(row.parent) }
  }

  decreases count

  if count > 0 { circle_has_no_place(circle, rows, order, count - 1) }
}
