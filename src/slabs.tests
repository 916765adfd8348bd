fn free(rows: Rows, ms: Size) -> Slab { Slab { rows, work: ms * 1ms, is_fixed: false } }
fn fixed(rows: Rows, ms: Size) -> Slab { Slab { rows, work: ms * 1ms, is_fixed: true } }

test "rows that cost the same are shared equally" {
  expect balance([free(100, 10), free(400, 40), free(100, 10)]) == [200, 200, 200]
}

test "costly rows take their cost along to a neighbor" {
  slabs = [free(100, 30), free(100, 10)]
  expect balance(slabs) == [67, 133]
  expect Grid.of(slabs).works([67, 133]) == [20100us, 19900us]
}

test "every slab keeps a row" {
  expect balance([free(1, 1), free(1, 1), free(2, 1000)]) == [2, 1, 1]
  expect balance([free(1, 1000), free(1, 0), free(1, 0)]) == [1, 1, 1]
}

test "a fixed slab keeps its width, and slides only if that's allowed" {
  slabs = [free(300, 30), fixed(100, 10), free(100, 10), free(200, 20)]
  expect balance(slabs) == [200, 100, 200, 200]
  expect balance_in_place(slabs) == [300, 100, 150, 150]
}

test "a fixed slab that begins at a block stays there, whatever the other widths" {
  slabs = [free(100, 10), free(92, 46), fixed(96, 10), free(100, 10)]
  expect balance_in_place(slabs, 16) == [144, 48, 96, 100]
}

test "one that can't stay moves to the nearest block that leaves the others a block each" {
  expect balance_in_place([free(100, 90), fixed(96, 10), free(100, 1)], 16) == [96, 96, 104]
  expect balance_in_place([free(108, 90), fixed(96, 10), free(92, 1)], 16) == [112, 96, 88]
  expect balance_in_place([free(8, 9), free(8, 9), fixed(96, 10), free(88, 1)], 16)
    == [16, 16, 96, 72]
  expect balance_in_place([free(96, 9), fixed(96, 10), free(4, 1), free(4, 1)], 16)
    == [80, 96, 16, 8]
}

test "a split can be moved part of the way to another" {
  slabs = [free(300, 30), fixed(100, 10), free(100, 10)]
  expect between(slabs, [300, 100, 100], [100, 100, 300], steps_between / 4) == [250, 100, 150]
}

test "the largest grid" {
  rows = Int.max_value()
  widths =
    balance([free(rows - 1, 1000), free(1, 0)], each(1, 16, 1000)) else panic("there's a split")
  expect widths.sum() == rows and (widths[0] - rows / 2).abs() < rows / 100_000
}

test "the largest blocks" {
  rows = Int.max_value()
  expect balance([free(1, 10), free(rows - 1, 10)], rows - 1) == [rows - 1, 1]
  expect round_to_blocks([free(1, 10), free(rows - 1, 10)], [1, rows - 1], rows - 1)
    == [rows - 1, 1]
  expect balance([free(1, 10), free(rows - 1, 10)], rows) is none
  expect balance([free(1, 10), fixed(rows - 2, 10), free(1, 10)], rows / 2) is none
}

test "the most even split into blocks isn't the most even one rounded" {
  slabs = [free(100, 20), free(100, 30), free(100, 40), free(100, 50)]
  expect balance(slabs) == [150, 100, 80, 70]
  expect balance(slabs, 16) == [160, 96, 80, 64]
}

test "every slab gets a block, though the last may be short" {
  expect balance([free(120, 10), free(12, 80)], 16) == [128, 4]
  expect balance([free(10, 90), free(10, 1), free(13, 1)], 16) == [16, 16, 1]
  expect balance([free(10, 90), free(10, 1), free(12, 1)], 16) is none
}

test "a fixed slab has to be whole blocks, or to end the grid, and to leave the others enough" {
  expect balance([free(100, 10), fixed(96, 10), free(100, 50)], 16) == [176, 96, 24]
  expect balance([free(100, 10), fixed(100, 10), free(100, 50)], 16) is none
  expect balance([free(100, 10), free(92, 50), fixed(100, 10)], 16) == [144, 48, 100]
  expect balance([free(100, 10), free(100, 50), fixed(96, 10)], 16) is none
  expect balance([fixed(64, 10), free(8, 50), free(8, 10)], 16) is none
}

type FewRows = Int where 1 <= it <= 6
type SmallSlabs = List<(FewRows, u8)> where 1 <= it.size <= 4

// Tries every way to cut rows with these costs into slabs.
fn least_heaviest(costs: [Int], slab_count: Int) -> Int {
  if slab_count == 1 { return costs.sum() }
  var least = Int.max_value()
  for width in 1..=costs.size - slab_count + 1 {
    least = min(least, max(costs[..width].sum(), least_heaviest(costs[width..], slab_count - 1)))
  }

  least
}

test "no other split has a lighter heaviest slab" (drawn: SmallSlabs) {
  costs = drawn.flat_map(((rows, cost)) => List.filled(rows, Int(cost)))
  var heaviest = 0, start = 0
  widths =
    balance(drawn.map(((rows, cost)) => free(rows, rows * cost))) else panic("there's a split")
  for width in widths {
    heaviest = max(heaviest, costs[start..start + width].sum())
    start += width
  }

  expect heaviest == least_heaviest(costs, drawn.size)
}

// Lists every way to cut the rows from `start` to `end` that keeps each fixed slab's width, and
// begins each slab at a multiple of `block`.
fn splits(slabs: [Slab], start: Int, end: Int, block: Rows) -> List<List<Int>> {
  var found = List<List<Int>>()
  if slabs.is_empty() and start == end { found.push([]) }
  if slabs.is_empty() or start % block != 0 { return found }
  for width in 1..=end - start {
    if slabs[0].is_fixed and width != slabs[0].rows { continue }
    for rest in splits(slabs[1..], start + width, end, block) { found.push([width] + rest) }
  }

  found
}

type SomeRows = Int where 1 <= it <= 9
type SmallBlock = Int where 1 <= it <= 4
type MixedSlabs = List<(SomeRows, u8, Bool)> where 1 <= it.size <= 4

test "no other split into blocks has a lighter heaviest slab" (
  drawn: MixedSlabs,
  block: SmallBlock,
) {
  has_fixed = each(false, true)
  slabs = drawn.map(((rows, cost, is_fixed)) => Slab {
    ..free(rows, rows * cost),
    is_fixed: is_fixed and has_fixed,
  })

  costs = drawn.flat_map(((rows, cost, _)) => List.filled(rows, Int(cost)))
  all = splits(slabs, 0, costs.size, block)
  chosen = balance(slabs, block)
  expect (chosen is none) == all.is_empty()
  widths = chosen else return
  expect all.has(widths)

  // A slab of one block is only left aside where a fixed one might have taken that block.
  heaviest = all.map(split => {
    works = List.filled_by(split.size, index => {
      is_left_aside = slabs[index].is_fixed or (has_fixed and split[index] <= block)
      if is_left_aside { 0 } else { costs[split[..index].sum()..split[..index + 1].sum()].sum() }
    })

    works.max() else 0
  })

  expect heaviest[all.find(widths) else 0] == heaviest.min()
}

test "staying in place and rounding divide no block, and leave whole blocks alone" (
  drawn: MixedSlabs,
  block: SmallBlock,
) {
  slabs = drawn.map(((rows, ms, is_fixed)) => Slab { ..free(rows, ms), is_fixed })
  total = slabs.sum(slab => slab.rows)
  all = splits(slabs, 0, total, block)
  if all.is_empty() { return }
  expect all.has(balance_in_place(slabs, block))
  for wanted in splits(slabs, 0, total, 1) {
    rounded = round_to_blocks(slabs, wanted, block)
    expect all.has(rounded) and (rounded == wanted) == all.has(wanted)
  }
}

test "any slabs are split into whole slabs that cover the grid" (drawn: List<(u32, u16, Bool)>) {
  slabs = drawn.map(((rows, ms, is_fixed)) => Slab { ..free(Int(rows) + 1, ms), is_fixed })
  sliding = balance(slabs) else panic("there's a split")
  widths = if each(true, false) { sliding } else { balance_in_place(slabs) }
  expect widths.size == slabs.size and widths.sum() == slabs.sum(slab => slab.rows)
  for index, slab in slabs {
    expect if slab.is_fixed { widths[index] == slab.rows } else { widths[index] >= 1 }
  }
}
