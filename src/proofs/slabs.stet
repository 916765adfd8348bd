// Shows that giving each slab in turn as many rows as it can take finds the most even split.
part of slabs

proof fn rows_grow(slabs: [Slab], earlier: Int, later: Int) {
  require 0 <= earlier <= later <= slabs.size

  claim rows_in(slabs[..earlier]) + later - earlier <= rows_in(slabs[..later])

  if earlier < later { rows_grow(slabs, earlier, later - 1) }
}

proof fn cost_grows(slabs: [Slab], fewer: Int, more: Int) {
  require fewer <= more

  claim cost(slabs, fewer) <= cost(slabs, more)

  if not slabs.is_empty() { cost_grows(slabs[..slabs.size - 1], fewer, more) }
}

proof fn cost_of_all(slabs: [Slab], rows: Int) {
  require rows >= rows_in(slabs)

  claim cost(slabs, rows) == work_in(slabs)

  if not slabs.is_empty() { cost_of_all(slabs[..slabs.size - 1], rows) }
}

// The slabs that lie beyond some rows add nothing to their cost.
proof fn cost_of_first(slabs: [Slab], count: Int, rows: Int) {
  require 0 <= count <= slabs.size, rows <= rows_in(slabs[..count])

  claim cost(slabs, rows) == cost(slabs[..count], rows)

  if count == slabs.size { return }
  rows_grow(slabs, count, slabs.size - 1)
  cost_of_first(slabs[..slabs.size - 1], count, rows)
}

proof fn cost_at_boundary(slabs: [Slab], count: Int) {
  require 0 <= count <= slabs.size

  claim cost(slabs, rows_in(slabs[..count])) == work_in(slabs[..count])

  cost_of_first(slabs, count, rows_in(slabs[..count]))
  cost_of_all(slabs[..count], rows_in(slabs[..count]))
}

proof fn cost_inside(slabs: [Slab], index: Int, rows: Int) {
  require 0 <= index < slabs.size, rows_in(slabs[..index]) <= rows <= rows_in(slabs[..index + 1])

  claim cost(slabs, rows)
    == work_in(slabs[..index]) + slabs[index].cost(rows - rows_in(slabs[..index]))

  cost_of_first(slabs, index + 1, rows)
  cost_of_all(slabs[..index], rows)
  prove slabs[..index + 1][..index] == slabs[..index]
}

proof fn more_is_easier(slabs: [Slab], limit: Int, larger: Int) {
  claim if limit <= larger and can_be_within(slabs, limit) { can_be_within(slabs, larger) }

  prove every widths: List<Int> {
    if limit <= larger and is_within(slabs, widths, limit) { is_within(slabs, widths, larger) }
  }
}

proof fn present_is_within(slabs: [Slab], widths: [Int], limit: Int) {
  require widths == slabs.map(slab => slab.rows),
    every slab in slabs { slab.work.micros() <= limit }

  claim is_within(slabs, widths, limit)

  prove every index, slab in slabs { work_with(slabs, widths, index) == slab.work.micros() } by {
    prove widths[..index].sum() == rows_in(slabs[..index])
    cost_at_boundary(slabs, index)
    cost_at_boundary(slabs, index + 1)
  }
}

proof fn stays_within(slabs: [Slab], widths: [Int], width: Int, limit: Int) {
  require widths.size < slabs.size, is_within(slabs, widths, limit)
  require slabs[widths.size].is_fixed
    or width == 1
    or cost(slabs, widths.sum() + width) - cost(slabs, widths.sum()) <= limit

  claim is_within(slabs, widths + [width], limit)

  prove every index in 0..widths.size {
    work_with(slabs, widths + [width], index) == work_with(slabs, widths, index)
  } by {
    prove (widths + [width])[..index] == widths[..index]
    prove (widths + [width])[..index + 1] == widths[..index + 1]
  }
}

// No split that's within `limit` has more than `rows` rows in its first `count` slabs.
spec fn is_ahead(slabs: [Slab], limit: Int, count: Int, rows: Int) -> Bool {
  0 <= count <= slabs.size and every widths: List<Int> {
    if is_split_of(slabs, widths) and is_within(slabs, widths, limit) {
      widths[..count].sum() <= rows
    }
  }
}

spec fn fewest_rows(slabs: [Slab]) -> Int { slabs.sum(slab => slab.min_rows()) }

proof fn leaves_enough(slabs: [Slab], widths: [Int], count: Int) {
  require is_split_of(slabs, widths), 0 <= count <= slabs.size
  decreases slabs.size - count

  claim widths[..count].sum() + fewest_rows(slabs[count..]) <= rows_in(slabs)

  if count < slabs.size { leaves_enough(slabs, widths, count + 1) }
}

proof fn stays_ahead(slabs: [Slab], limit: Int, index: Int, start: Int, width: Int) {
  require 0 <= index < slabs.size, is_ahead(slabs, limit, index, start), width >= 1
  require if slabs[index].is_fixed {
    width == slabs[index].rows
  } else {
    start + width + fewest_rows(slabs[index + 1..]) == rows_in(slabs)
      or cost(slabs, start + width + 1) - cost(slabs, start) > limit
  }

  claim is_ahead(slabs, limit, index + 1, start + width)

  prove every widths: List<Int> {
    if is_split_of(slabs, widths) and is_within(slabs, widths, limit) {
      widths[..index + 1].sum() <= start + width
    }
  } by {
    leaves_enough(slabs, widths, index + 1)
    cost_grows(slabs, widths[..index].sum(), start)
    if widths[..index + 1].sum() > start + width {
      cost_grows(slabs, start + width + 1, widths[..index + 1].sum())
    }
  }
}

proof fn covers_the_grid(slabs: [Slab], limit: Int, rows: Int) {
  require is_ahead(slabs, limit, slabs.size, rows)

  claim if can_be_within(slabs, limit) { rows >= rows_in(slabs) }
}
