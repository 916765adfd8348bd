// Divides a grid's rows among workers, so that the most work that any of them has is small.
part proofs/slabs

// A slab as it is now. One that's fixed has to keep its number of rows.
pub data Slab { rows: Rows, work: Work, is_fixed: Bool }

pub type Rows = Int where it >= 1
pub type Work = Duration where it >= 0s

// The widths are a way to divide the same grid, and leave each fixed slab as wide as it was.
pub spec fn is_split_of(slabs: [Slab], widths: [Int]) -> Bool {
  widths.size == slabs.size
    and widths.sum() == slabs.sum(slab => slab.rows)
    and every i in 0..slabs.size {
      widths[i] >= 1 and (not slabs[i].is_fixed or widths[i] == slabs[i].rows)
    }
}

// Each width is a whole number of blocks, except that the grid's last block may be short.
pub spec fn is_in_blocks(widths: [Int], block: Rows) -> Bool {
  every i in 0..widths.size - 1 { widths[i] % block == 0 }
}

// Whether there's any way to divide the grid between its blocks.
pub spec fn can_be_split(slabs: [Slab], block: Rows) -> Bool {
  any widths: List<Int> { is_split_of(slabs, widths) and is_in_blocks(widths, block) }
}

spec fn rows_in(slabs: [Slab]) -> Int { slabs.sum(slab => slab.rows) }
spec fn work_in(slabs: [Slab]) -> Int { slabs.sum(slab => slab.work.micros()) }

// The microseconds of work in a slab's first `rows` rows. Its work is spread evenly over them all.
spec fn Slab.cost(self, rows: Int) -> Int { @work.micros() * min(max(rows, 0), @rows) / @rows }

// The same for the whole grid.
pub spec fn cost(slabs: [Slab], rows: Int) -> Int {
  claim 0 <= result <= work_in(slabs)

  last = slabs.last() else return 0
  earlier = slabs[..slabs.size - 1]
  cost(earlier, rows) + last.cost(rows - rows_in(earlier))
}

// The work that a worker would have with these widths. A row takes its cost along.
pub spec fn work_with(slabs: [Slab], widths: [Int], index: Int) -> Int {
  require 0 <= index < widths.size

  cost(slabs, widths[..index + 1].sum()) - cost(slabs, widths[..index].sum())
}

// No slab has over `limit` microseconds of work, unless it's fixed or can't be any narrower.
pub spec fn is_within(slabs: [Slab], widths: [Int], block: Rows, limit: Int) -> Bool {
  widths.size <= slabs.size and every index, width in widths {
    slabs[index].is_fixed or width <= block or work_with(slabs, widths, index) <= limit
  }
}

// Whether some way to divide the grid between its blocks is within `limit`.
pub spec fn can_be_within(slabs: [Slab], block: Rows, limit: Int) -> Bool {
  opaque

  any widths: List<Int> {
    is_split_of(slabs, widths)
      and is_in_blocks(widths, block)
      and is_within(slabs, widths, block, limit)
  }
}

// Whatever limit on a slab's work can be met with whole blocks, these widths meet.
pub spec fn is_evenest(slabs: [Slab], widths: [Int], block: Rows) -> Bool {
  every limit: Work {
    if can_be_within(slabs, block, limit.micros()) {
      is_within(slabs, widths, block, limit.micros())
    }
  }
}

// What the rows cost. `rows_before` and `work_before` have an item for each boundary, including the
// grid's two edges.
pub type Grid {
  rows_before: List<Int>,
  work_before: List<Duration>,
  pub readonly slabs: ProofOnly<List<Slab>>,
}
  claim @rows_before.size == @slabs.size + 1 and @work_before.size == @slabs.size + 1
  claim every count, rows in @rows_before { rows == rows_in(@slabs[..count]) }
  claim every count, work in @work_before { work.micros() == work_in(@slabs[..count]) }

pub fn Grid.of(slabs: [Slab]) -> Grid {
  claim result.slabs == slabs

  var rows_before: List<Int> = [0], work_before: List<Duration> = [0s]
  for index, slab in slabs {
    rows_before.push(rows_before[index] + slab.rows)
    work = Duration.checked_from_micros(work_before[index].micros() + slab.work.micros())
    work_before.push(work else panic("a round has less than centuries of work"))
  }

  Grid { rows_before, work_before, slabs: proof_only(slabs) }
}

// Returns the work in the first `rows` rows.
fn Grid.work_up_to(self, rows: Int) -> Duration {
  claim result.micros() == cost(@slabs, rows)

  after = @rows_before.partition_point(boundary => boundary < rows)
  proof cost_at_boundary(@slabs, min(after, @slabs.size))
  if @rows_before[after] == rows { return @work_before[after] }
  slab_work = @work_before[after] - @work_before[after - 1]
  proof cost_inside(@slabs, after - 1, rows)
  prove slab_work == @slabs[after - 1].work
  prove @rows_before[after] - @rows_before[after - 1] == @slabs[after - 1].rows
  slab_rows = @rows_before[after] - @rows_before[after - 1]
  part = slab_work.micros().mul_div(rows - @rows_before[after - 1], slab_rows, :floor)
  @work_before[after - 1] + (part else panic("a part of a slab has less work than all of it")) * 1us
}

// Returns the work that each slab would have, with these widths.
pub fn Grid.works(self, widths: [Int]) -> List<Duration> {
  claim result.size == widths.size
  claim every index, work in result {
    if widths[index] >= 0 { work >= 0s }
  }

  claim every index, work in result { work.micros() == work_with(@slabs, widths, index) }

  var works = List<Duration>(), start = 0
  for done, width in widths {
    invariant start == widths[..done].sum() and works.size == done

    proof cost_grows(@slabs, start, start + max(width, 0))
    works.push(@work_up_to(start + width) - @work_up_to(start))
    start += width
  }

  works
}

// Returns the widest slab from `start` on whose work is within `limit`. It has `fewest` rows in any
// case, and grows by whole blocks, by at most `spare` rows.
fn Grid.widest(self, start: Int, fewest: Int, spare: Int, block: Rows, limit: Duration) -> Int {
  require limit >= 0s
  proved require spare >= 0, spare % block == 0

  claim fewest <= result <= fewest + spare and (result - fewest) % block == 0
  claim result == fewest or cost(@slabs, start + result) - cost(@slabs, start) <= limit.micros()
  claim result == fewest + spare
    or cost(@slabs, start + result + block) - cost(@slabs, start) > limit.micros()

  allowed = @work_up_to(start) + limit
  var low = 0, high = spare / block
  while low < high {
    middle = high - (high - low) / 2
    if @work_up_to(start + fewest + middle * block) <= allowed {
      low = middle
    } else {
      high = middle - 1
    }
  }

  fewest + low * block
}

// Returns the fewest rows that each slab may have. The last one may have just a short block.
fn narrowest(slabs: [Slab], block: Rows) -> List<Int> {
  claim is_narrowest(slabs, result, block)

  last_block = (slabs.sum(slab => slab.rows) - 1) % block + 1
  List.filled_by(slabs.size, index => {
    if slabs[index].is_fixed {
      slabs[index].rows
    } else if index < slabs.size - 1 {
      block
    } else {
      last_block
    }
  })
}

// Returns the rows that are left once each slab has the fewest that it may. Returns none if there
// are too few blocks, or if a fixed slab can't help dividing one.
fn spare_rows(slabs: [Slab], fewest: [Int], block: Rows) -> Int? {
  proved require is_narrowest(slabs, fewest, block)

  claim if result is some(left) {
    is_in_blocks(fewest, block)
      and left >= 0
      and left % block == 0
      and fewest.sum() + left == rows_in(slabs)
  }

  claim if result is none { not can_be_split(slabs, block) }

  proof splits_need_room(slabs, fewest, block)
  var spare: Int = slabs.sum(slab => slab.rows)
  for index, rows in fewest {
    invariant spare >= 0 and fewest[..index].sum() + spare == rows_in(slabs)
    invariant every done in 0..min(index, fewest.size - 1) { fewest[done] % block == 0 }

    if rows > spare or (index < fewest.size - 1 and rows % block != 0) { return none }
    spare -= rows
  }

  if spare % block == 0 { spare } else { none }
}

// Gives each slab in turn as many blocks as `limit` allows, but leaves enough for those that
// follow. Returns none if some rows are left over.
fn fill(slabs: [Slab], grid: Grid, block: Rows, limit: Duration) -> List<Int>? {
  proved require grid.slabs == slabs

  claim if result is some(widths) { is_split_of(slabs, widths) and is_in_blocks(widths, block) }
  claim if result is some(widths) { is_within(slabs, widths, block, limit.micros()) }
  claim if result is none { not can_be_within(slabs, block, limit.micros()) }

  fewest = narrowest(slabs, block)
  var widths = List<Int>(), start = 0
  var spare = try spare_rows(slabs, fewest, block)
  for index, slab in slabs {
    invariant widths.sum() + spare + fewest[index..].sum() == slabs.sum(each => each.rows)
    invariant start == widths.sum() and widths.size == index and spare >= 0

    // No split that's within the limit gets farther along the grid with as many slabs.
    invariant is_ahead(slabs, block, limit.micros(), index, start)

    width: Int = if slab.is_fixed {
      slab.rows
    } else {
      grid.widest(start, fewest[index], spare, block, limit)
    }

    proof stays_ahead(
      slabs,
      fewest,
      block,
      limit.micros(),
      index,
      start,
      width,
      spare - (width - fewest[index]),
    )
    proof stays_within(slabs, widths, width, block, limit.micros())
    widths.push(width)
    start += width
    spare -= width - fewest[index]
  }

  proof stays_in_blocks(fewest, widths, block)
  if spare == 0 { widths } else { none }
}

// Evens out the work of the slabs that aren't fixed. Those that are may slide along the grid.
// Returns none if every split would divide a block.
pub fn balance(slabs: [Slab], block: Rows = 1) -> List<Int>? {
  claim (result is not none) == can_be_split(slabs, block)
  claim if result is some(widths) { is_split_of(slabs, widths) and is_in_blocks(widths, block) }
  claim if result is some(widths) { is_evenest(slabs, widths, block) }

  // This searches for the lowest limit that leaves no rows over. Every split is within the first.
  grid = Grid.of(slabs)
  var low = 0s, high = grid.work_before[slabs.size]
  var best = try fill(slabs, grid, block, high)
  while low <= high {
    invariant low >= 0s and is_within(slabs, best, block, high.micros() + 1)
    invariant low == 0s or not can_be_within(slabs, block, low.micros() - 1)

    limit = low + (high - low) / 2
    if fill(slabs, grid, block, limit) is some(widths) {
      best = widths
      high = limit - 1us
    } else {
      low = limit + 1us
    }
  }

  best
}

// Moves each boundary of `wanted` to the nearest start of a block that leaves each slab enough.
pub fn round_to_blocks(slabs: [Slab], wanted: [Int], block: Rows) -> List<Int> {
  proved require is_split_of(slabs, wanted), can_be_split(slabs, block)

  claim is_split_of(slabs, result) and is_in_blocks(result, block)

  fewest = narrowest(slabs, block)
  var widths = List<Int>(), start = 0, wanted_end = 0
  var spare = spare_rows(slabs, fewest, block) else panic("there's a split")
  for index, slab in slabs {
    invariant widths.sum() + spare + fewest[index..].sum() == rows_in(slabs)
    invariant start == widths.sum() and widths.size == index and wanted_end == wanted[..index].sum()
    invariant spare >= 0 and spare % block == 0 and is_grown(fewest[..index], widths, block)

    // The last slab that isn't fixed takes all that's left.
    invariant spare == 0 or any later in slabs[index..] { not later.is_fixed }

    wanted_end += wanted[index]
    more = if slab.is_fixed { 0 } else { (wanted_end - start - fewest[index]).clamp(0, spare) }
    over = more % block
    width = fewest[index] + (more - over) + if over > block - over { block } else { 0 }
    proof blocks_add_up(spare, more - over, block)
    proof blocks_add_up(spare, width - fewest[index], block)
    prove if every later in slabs[index + 1..] { later.is_fixed } {
      fewest[index + 1..] == wanted[index + 1..]
    }

    widths.push(width)
    start += width
    spare -= width - fewest[index]
  }

  widths
}

// Evens out each run of slabs between the fixed ones. Returns none if that would divide a block.
fn balance_runs(slabs: [Slab], block: Rows) -> List<Int>? {
  claim if result is some(widths) { is_split_of(slabs, widths) and is_in_blocks(widths, block) }

  var widths = List<Int>()
  for index, slab in slabs {
    invariant widths.size <= index and is_split_of(slabs[..widths.size], widths)

    if slab.is_fixed {
      widths.append(try balance(slabs[widths.size..index], block))
      widths.push(slab.rows)
    }
  }

  widths.append(try balance(slabs[widths.size..], block))
  but_last = widths.first_items(max(widths.size - 1, 0))
  if but_last.all(width => width % block == 0) { widths } else { none }
}

// Like `balance`, but a fixed slab stays where it is, or as near as the blocks allow, and no rows
// pass from one side to the other.
pub fn balance_in_place(slabs: [Slab], block: Rows = 1) -> List<Int> {
  proved require can_be_split(slabs, block)

  claim is_split_of(slabs, result) and is_in_blocks(result, block)

  if balance_runs(slabs, block) is some(widths) { return widths }

  // Each rounded slab's work is taken to be spread evenly, so its run may be a little less even.
  rounded = round_to_blocks(slabs, slabs.map(slab => slab.rows), block)
  works = Grid.of(slabs).works(rounded)
  moved = List.filled_by(slabs.size, index => {
    Slab { ..slabs[index], rows: rounded[index], work: works[index] }
  })

  balance_runs(moved, block) else panic("slabs of whole blocks can stay where they are")
}

// A way from one split to another has this many steps.
pub const steps_between = 256

// Moves each boundary of `from` part of the way to its place in `to`.
pub fn between(slabs: [Slab], from: [Int], to: [Int], steps: Int) -> List<Int> {
  require 0 <= steps <= steps_between
  proved require is_split_of(slabs, from), is_split_of(slabs, to)

  claim is_split_of(slabs, result)

  var widths = List<Int>(), from_end = 0, to_end = 0, start = 0
  for index in 0..slabs.size {
    invariant start == widths.sum() and widths.size == index
    invariant 0 <= (to_end - from_end) * steps - (start - from_end) * steps_between < steps_between
    invariant every done, width in widths {
      width >= 1 and (not slabs[done].is_fixed or width == slabs[done].rows)
    }

    from_end += from[index]
    to_end += to[index]
    moved = (to_end - from_end).mul_div(steps, steps_between, :floor)
    end = from_end + (moved else panic("a boundary stays inside the grid"))
    widths.push(end - start)
    start = end
  }

  widths
}
