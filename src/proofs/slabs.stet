// Shows that giving each slab in turn as many rows as it can take finds the most even split.
part of slabs

proof fn cost_grows(slabs: [Slab], fewer: Int, more: Int) {
  require fewer <= more

  claim cost(slabs, fewer) <= cost(slabs, more)

  if not slabs.is_empty() { cost_grows(slabs[..slabs.size - 1], fewer, more) }
}

proof fn cost_of_all(slabs: [Slab], rows: Int) {
  require rows >= rows_in(slabs)

  claim cost(slabs, rows) == work_in(slabs)

  if not slabs.is_empty() { cost_of_all(slabs[..slabs.size - 1], rows) }
}

proof fn cost_at_boundary(slabs: [Slab], count: Int) {
  require 0 <= count <= slabs.size

  claim cost(slabs, rows_in(slabs[..count])) == work_in(slabs[..count])

  cost_of_all(slabs[..count], rows_in(slabs[..count]))
}

proof fn cost_inside(slabs: [Slab], index: Int, rows: Int) {
  require 0 <= index < slabs.size, rows_in(slabs[..index]) <= rows <= rows_in(slabs[..index + 1])

  claim cost(slabs, rows)
    == work_in(slabs[..index]) + slabs[index].cost(rows - rows_in(slabs[..index]))

  cost_of_all(slabs[..index], rows)
}

proof fn stays_within(slabs: [Slab], widths: [Int], width: Int, block: Rows, limit: Int) {
  require widths.size < slabs.size, is_within(slabs, widths, block, limit)
  require slabs[widths.size].is_fixed
    or width <= block
    or cost(slabs, widths.sum() + width) - cost(slabs, widths.sum()) <= limit

  claim is_within(slabs, widths + [width], block, limit)
}

// No split that's within `limit` has more than `rows` rows in its first `count` slabs.
spec fn is_ahead(slabs: [Slab], block: Rows, limit: Int, count: Int, rows: Int) -> Bool {
  0 <= count <= slabs.size and every widths: List<Int> {
    if is_split_of(slabs, widths)
        and is_in_blocks(widths, block)
        and is_within(slabs, widths, block, limit) {
      widths[..count].sum() <= rows
    }
  }
}

proof fn stays_ahead(slabs: [Slab], block: Rows, limit: Int, index: Int, start: Int, width: Int) {
  require 0 <= index < slabs.size, is_ahead(slabs, block, limit, index, start), width >= 1
  require if slabs[index].is_fixed {
    width == slabs[index].rows
  } else {
    start + width + narrowest(slabs, block)[index + 1..].sum() == rows_in(slabs)
      or cost(slabs, start + width + block) - cost(slabs, start) > limit
  }

  claim is_ahead(slabs, block, limit, index + 1, start + width)

  prove every widths: List<Int> {
    if is_split_of(slabs, widths)
        and is_in_blocks(widths, block)
        and is_within(slabs, widths, block, limit) {
      widths[..index + 1].sum() <= start + width
    }
  } by {
    cost_grows(slabs, widths[..index].sum(), start)
    if widths[..index + 1].sum() > start + width {
      cost_grows(slabs, start + width + block, widths[..index + 1].sum())
    }
  }
}
