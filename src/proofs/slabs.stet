// Shows that giving each slab in turn as many blocks as it can take finds the most even split.
part of slabs

proof fn cost_grows(slabs: [Slab], fewer: Int, more: Int) {
  require fewer <= more

  claim cost(slabs, fewer) <= cost(slabs, more)

  if not slabs.is_empty() { cost_grows(slabs[..slabs.size - 1], fewer, more) }
}

proof fn cost_of_all(slabs: [Slab], rows: Int) {
  require rows >= rows_in(slabs)

  claim cost(slabs, rows) == work_in(slabs)

  if not slabs.is_empty() { cost_of_all(slabs[..slabs.size - 1], rows) }
}

proof fn cost_at_boundary(slabs: [Slab], count: Int) {
  require 0 <= count <= slabs.size

  claim cost(slabs, rows_in(slabs[..count])) == work_in(slabs[..count])

  cost_of_all(slabs[..count], rows_in(slabs[..count]))
}

proof fn cost_inside(slabs: [Slab], index: Int, rows: Int) {
  require 0 <= index < slabs.size, rows_in(slabs[..index]) <= rows <= rows_in(slabs[..index + 1])

  claim cost(slabs, rows)
    == work_in(slabs[..index]) + slabs[index].cost(rows - rows_in(slabs[..index]))

  cost_of_all(slabs[..index], rows)
}

proof fn blocks_add_up(first: Int, second: Int, block: Rows) {
  require first % block == 0, second % block == 0

  claim (first + second) % block == 0 and (first - second) % block == 0
  claim if first > second { first >= second + block }
}

// Slabs of whole blocks each begin where a block does.
proof fn begins_at_block(widths: [Int], block: Rows, index: Int) {
  require is_in_blocks(widths, block), 0 <= index < widths.size

  claim widths[..index].sum() % block == 0

  if index == 0 { return }
  begins_at_block(widths, block, index - 1)
}

// Each slab that isn't fixed has one block, and the last of them all has the grid's last block.
spec fn is_narrowest(slabs: [Slab], fewest: [Int], block: Rows) -> Bool {
  fewest.size == slabs.size and every index, slab in slabs {
    if slab.is_fixed {
      fewest[index] == slab.rows
    } else if index < slabs.size - 1 {
      fewest[index] == block
    } else {
      1 <= fewest[index] <= block and (rows_in(slabs) - fewest[index]) % block == 0
    }
  }
}

// Each of `widths` is the same one of `fewest`, and perhaps some whole blocks more.
spec fn is_grown(fewest: [Int], widths: [Int], block: Rows) -> Bool {
  widths.size == fewest.size and every index, width in widths {
    width >= fewest[index] and (width - fewest[index]) % block == 0
  }
}

proof fn stays_in_blocks(fewest: [Int], widths: [Int], block: Rows) {
  require is_in_blocks(fewest, block), is_grown(fewest, widths, block)

  claim is_in_blocks(widths, block)
}

proof fn every_split_is_grown(slabs: [Slab], fewest: [Int], widths: [Int], block: Rows) {
  require is_narrowest(slabs, fewest, block),
    is_split_of(slabs, widths),
    is_in_blocks(widths, block)

  claim is_grown(fewest, widths, block)

  prove every index, width in widths {
    width >= fewest[index] and (width - fewest[index]) % block == 0
  } by {
    if not slabs[index].is_fixed and index < slabs.size - 1 {
      blocks_add_up(width, block, block)
    } else if not slabs[index].is_fixed {
      begins_at_block(widths, block, index)
      prove widths[..index].sum() + width == rows_in(slabs)
    }
  }
}

proof fn rest_is_grown(fewest: [Int], widths: [Int], block: Rows, from: Int) {
  require is_grown(fewest, widths, block), 0 <= from <= widths.size
  decreases widths.size - from

  claim widths[from..].sum() >= fewest[from..].sum()
  claim (widths[from..].sum() - fewest[from..].sum()) % block == 0

  if from == widths.size { return }
  rest_is_grown(fewest, widths, block, from + 1)
}

proof fn splits_need_room(slabs: [Slab], fewest: [Int], block: Rows) {
  require is_narrowest(slabs, fewest, block)

  claim if can_be_split(slabs, block) {
    is_in_blocks(fewest, block)
      and fewest.sum() <= rows_in(slabs)
      and (rows_in(slabs) - fewest.sum()) % block == 0
  }

  prove every widths: List<Int> {
    if is_split_of(slabs, widths) and is_in_blocks(widths, block) {
      is_in_blocks(fewest, block)
        and fewest.sum() <= rows_in(slabs)
        and (rows_in(slabs) - fewest.sum()) % block == 0
    }
  } by {
    every_split_is_grown(slabs, fewest, widths, block)
    rest_is_grown(fewest, widths, block, 0)
  }
}

proof fn stays_within(slabs: [Slab], widths: [Int], width: Int, block: Rows, limit: Int) {
  require widths.size < slabs.size, is_within(slabs, widths, block, limit)
  require slabs[widths.size].is_fixed
    or width <= block
    or cost(slabs, widths.sum() + width) - cost(slabs, widths.sum()) <= limit

  claim is_within(slabs, widths + [width], block, limit)
}

// No split that's within `limit` has more than `rows` rows in its first `count` slabs.
spec fn is_ahead(slabs: [Slab], block: Rows, limit: Int, count: Int, rows: Int) -> Bool {
  0 <= count <= slabs.size and every widths: List<Int> {
    if is_split_of(slabs, widths)
        and is_in_blocks(widths, block)
        and is_within(slabs, widths, block, limit) {
      widths[..count].sum() <= rows
    }
  }
}

// `spare` rows are left after this slab, beyond the fewest that the later ones may have.
proof fn stays_ahead(
  slabs: [Slab],
  fewest: [Int],
  block: Rows,
  limit: Int,
  index: Int,
  start: Int,
  width: Int,
  spare: Int,
) {
  require 0 <= index < slabs.size, is_ahead(slabs, block, limit, index, start), width >= 1
  require is_narrowest(slabs, fewest, block), spare % block == 0
  require start + width + spare + fewest[index + 1..].sum() == rows_in(slabs)
  require if slabs[index].is_fixed {
    width == slabs[index].rows
  } else {
    spare == 0 or cost(slabs, start + width + block) - cost(slabs, start) > limit
  }

  claim is_ahead(slabs, block, limit, index + 1, start + width)

  prove every widths: List<Int> {
    if is_split_of(slabs, widths)
        and is_in_blocks(widths, block)
        and is_within(slabs, widths, block, limit) {
      widths[..index + 1].sum() <= start + width
    }
  } by {
    every_split_is_grown(slabs, fewest, widths, block)
    rest_is_grown(fewest, widths, block, index + 1)
    cost_grows(slabs, widths[..index].sum(), start)
    if widths[..index + 1].sum() > start + width {
      cost_grows(slabs, start + width + block, widths[..index + 1].sum())
    }
  }
}
