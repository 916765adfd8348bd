// Shows that giving each slab in turn as many rows as it can take finds the most even split.
part of slabs

proof fn cost_grows(slabs: [Slab], fewer: Int, more: Int) {
  require fewer <= more

  claim cost(slabs, fewer) <= cost(slabs, more)

  if not slabs.is_empty() { cost_grows(slabs[..slabs.size - 1], fewer, more) }
}

proof fn cost_of_all(slabs: [Slab], rows: Int) {
  require rows >= rows_in(slabs)

  claim cost(slabs, rows) == work_in(slabs)

  if not slabs.is_empty() { cost_of_all(slabs[..slabs.size - 1], rows) }
}

proof fn cost_at_boundary(slabs: [Slab], count: Int) {
  require 0 <= count <= slabs.size

  claim cost(slabs, rows_in(slabs[..count])) == work_in(slabs[..count])

  cost_of_all(slabs[..count], rows_in(slabs[..count]))
}

proof fn cost_inside(slabs: [Slab], index: Int, rows: Int) {
  require 0 <= index < slabs.size, rows_in(slabs[..index]) <= rows <= rows_in(slabs[..index + 1])

  claim cost(slabs, rows)
    == work_in(slabs[..index]) + slabs[index].cost(rows - rows_in(slabs[..index]))

  cost_of_all(slabs[..index], rows)
}

proof fn present_is_within(slabs: [Slab], widths: [Int], limit: Int) {
  require widths == slabs.map(slab => slab.rows),
    every slab in slabs { slab.work.micros() <= limit }

  claim is_within(slabs, widths, limit)

  prove every index, slab in slabs { work_with(slabs, widths, index) == slab.work.micros() } by {
    prove widths[..index].sum() == rows_in(slabs[..index])
    cost_at_boundary(slabs, index + 1)
  }
}

proof fn stays_within(slabs: [Slab], widths: [Int], width: Int, limit: Int) {
  require widths.size < slabs.size, is_within(slabs, widths, limit)
  require slabs[widths.size].is_fixed
    or width == 1
    or cost(slabs, widths.sum() + width) - cost(slabs, widths.sum()) <= limit

  claim is_within(slabs, widths + [width], limit)
}

// No split that's within `limit` has more than `rows` rows in its first `count` slabs.
spec fn is_ahead(slabs: [Slab], limit: Int, count: Int, rows: Int) -> Bool {
  0 <= count <= slabs.size and every widths: List<Int> {
    if is_split_of(slabs, widths) and is_within(slabs, widths, limit) {
      widths[..count].sum() <= rows
    }
  }
}

spec fn fewest_rows(slabs: [Slab]) -> Int { slabs.sum(slab => slab.min_rows()) }

proof fn stays_ahead(slabs: [Slab], limit: Int, index: Int, start: Int, width: Int) {
  require 0 <= index < slabs.size, is_ahead(slabs, limit, index, start), width >= 1
  require if slabs[index].is_fixed {
    width == slabs[index].rows
  } else {
    start + width + fewest_rows(slabs[index + 1..]) == rows_in(slabs)
      or cost(slabs, start + width + 1) - cost(slabs, start) > limit
  }

  claim is_ahead(slabs, limit, index + 1, start + width)

  prove every widths: List<Int> {
    if is_split_of(slabs, widths) and is_within(slabs, widths, limit) {
      widths[..index + 1].sum() <= start + width
    }
  } by {
    cost_grows(slabs, widths[..index].sum(), start)
    if widths[..index + 1].sum() > start + width {
      cost_grows(slabs, start + width + 1, widths[..index + 1].sum())
    }
  }
}
