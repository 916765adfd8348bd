fn free(rows: Rows, ms: Size) -> Slab { Slab { rows, work: ms * 1ms, is_fixed: false } }
fn fixed(rows: Rows, ms: Size) -> Slab { Slab { rows, work: ms * 1ms, is_fixed: true } }

test "rows that cost the same are shared equally" {
  expect balance([free(100, 10), free(400, 40), free(100, 10)]) == [200, 200, 200]
}

test "costly rows take their cost along to a neighbor" {
  slabs = [free(100, 30), free(100, 10)]
  expect balance(slabs) == [67, 133]
  expect Grid.of(slabs).works([67, 133]) == [20100us, 19900us]
}

test "every slab keeps a row" {
  expect balance([free(1, 1), free(1, 1), free(2, 1000)]) == [2, 1, 1]
  expect balance([free(1, 1000), free(1, 0), free(1, 0)]) == [1, 1, 1]
}

test "a fixed slab keeps its width, and slides only if that's allowed" {
  slabs = [free(300, 30), fixed(100, 10), free(100, 10), free(200, 20)]
  expect balance(slabs) == [200, 100, 200, 200]
  expect balance_in_place(slabs) == [300, 100, 150, 150]
}

test "a split can be moved part of the way to another" {
  slabs = [free(300, 30), fixed(100, 10), free(100, 10)]
  expect between(slabs, [300, 100, 100], [100, 100, 300], steps_between / 4) == [250, 100, 150]
}

test "the largest grid" {
  rows = Int.max_value()
  widths = balance([free(rows - 1, 1000), free(1, 0)])
  expect widths.sum() == rows and (widths[0] - rows / 2).abs() < rows / 100_000
}

type FewRows = Int where 1 <= it <= 6
type SmallSlabs = List<(FewRows, u8)> where 1 <= it.size <= 4

// Tries every way to cut rows with these costs into slabs.
fn least_heaviest(costs: [Int], slab_count: Int) -> Int {
  if slab_count == 1 { return costs.sum() }
  var least = Int.max_value()
  for width in 1..=costs.size - slab_count + 1 {
    least = min(least, max(costs[..width].sum(), least_heaviest(costs[width..], slab_count - 1)))
  }

  least
}

test "no other split has a lighter heaviest slab" (drawn: SmallSlabs) {
  costs = drawn.flat_map(((rows, cost)) => List.filled(rows, Int(cost)))
  var heaviest = 0, start = 0
  for width in balance(drawn.map(((rows, cost)) => free(rows, rows * cost))) {
    heaviest = max(heaviest, costs[start..start + width].sum())
    start += width
  }

  expect heaviest == least_heaviest(costs, drawn.size)
}

test "any slabs are split into whole slabs that cover the grid" (drawn: List<(u32, u16, Bool)>) {
  slabs = drawn.map(((rows, ms, is_fixed)) => Slab { ..free(Int(rows) + 1, ms), is_fixed })
  widths = if each(true, false) { balance(slabs) } else { balance_in_place(slabs) }
  expect widths.size == slabs.size and widths.sum() == slabs.sum(slab => slab.rows)
  for index, slab in slabs {
    expect if slab.is_fixed { widths[index] == slab.rows } else { widths[index] >= 1 }
  }
}
