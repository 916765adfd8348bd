// Shows that giving each slab in turn as many rows as it can take finds the most even split.
part of slabs

proof fn rows_grow(slabs: [Slab], earlier: Int, later: Int) {
  require 0 <= earlier <= later <= slabs.size

  claim rows_in(slabs[..earlier]) + later - earlier <= rows_in(slabs[..later])

  if earlier < later { rows_grow(slabs, earlier, later - 1) }
}

// More rows never cost less.
pub proof fn cost_grows(slabs: [Slab], fewer: Int, more: Int) {
  require fewer <= more

  claim cost(slabs, fewer) <= cost(slabs, more)

  if not slabs.is_empty() { cost_grows(slabs[..slabs.size - 1], fewer, more) }
}

proof fn cost_of_all(slabs: [Slab], rows: Int) {
  require rows >= rows_in(slabs)

  claim cost(slabs, rows) == work_in(slabs)

  if not slabs.is_empty() { cost_of_all(slabs[..slabs.size - 1], rows) }
}

// The slabs that lie beyond some rows add nothing to their cost.
proof fn cost_of_first(slabs: [Slab], count: Int, rows: Int) {
  require 0 <= count <= slabs.size, rows <= rows_in(slabs[..count])

  claim cost(slabs, rows) == cost(slabs[..count], rows)

  if count == slabs.size { return }
  rows_grow(slabs, count, slabs.size - 1)
  cost_of_first(slabs[..slabs.size - 1], count, rows)
}

proof fn cost_at_boundary(slabs: [Slab], count: Int) {
  require 0 <= count <= slabs.size

  claim cost(slabs, rows_in(slabs[..count])) == work_in(slabs[..count])

  cost_of_first(slabs, count, rows_in(slabs[..count]))
  cost_of_all(slabs[..count], rows_in(slabs[..count]))
}

proof fn cost_inside(slabs: [Slab], index: Int, rows: Int) {
  require 0 <= index < slabs.size, rows_in(slabs[..index]) <= rows <= rows_in(slabs[..index + 1])

  claim cost(slabs, rows)
    == work_in(slabs[..index]) + slabs[index].cost(rows - rows_in(slabs[..index]))

  cost_of_first(slabs, index + 1, rows)
  cost_of_all(slabs[..index], rows)
  prove slabs[..index + 1][..index] == slabs[..index]
}
