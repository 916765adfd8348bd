// Divides a grid's rows among workers, so that the most work that any of them has is small.

// A slab as it is now. One that's fixed has to keep its number of rows.
pub data Slab { rows: Rows, work: Work, is_fixed: Bool }

pub type Rows = Int where it >= 1
pub type Work = Duration where it >= 0s

// The widths are a way to divide the same grid, and leave each fixed slab as wide as it was.
pub spec fn is_split_of(slabs: [Slab], widths: [Int]) -> Bool {
  widths.size == slabs.size
    and widths.sum() == slabs.sum(slab => slab.rows)
    and every i in 0..slabs.size {
      widths[i] >= 1 and (not slabs[i].is_fixed or widths[i] == slabs[i].rows)
    }
}

// What the rows cost. A slab's work is taken to be spread evenly over its rows. `rows_before` and
// `work_before` have an item for each boundary, including the grid's two edges.
pub type Grid { rows_before: List<Int>, work_before: List<Duration> }

pub fn Grid.of(slabs: [Slab]) -> Grid {
  var grid = Grid { rows_before: [0], work_before: [0s] }
  for index, slab in slabs {
    grid.rows_before.push(grid.rows_before[index] + slab.rows)
    grid.work_before.push(grid.work_before[index] + slab.work)
  }

  grid
}

// Returns the work in the first `rows` rows.
fn Grid.work_up_to(self, rows: Int) -> Duration {
  after = @rows_before.partition_point(boundary => boundary < rows)
  if @rows_before[after] == rows { return @work_before[after] }
  slab_work = @work_before[after] - @work_before[after - 1]
  slab_rows = @rows_before[after] - @rows_before[after - 1]
  part = slab_work.micros().mul_div(rows - @rows_before[after - 1], slab_rows, :floor)
  @work_before[after - 1] + (part else panic("a part of a slab has less work than all of it")) * 1us
}

// Returns the work that each slab would have, with these widths.
pub fn Grid.works(self, widths: [Int]) -> List<Duration> {
  var works = List<Duration>(), start = 0
  for width in widths {
    works.push(@work_up_to(start + width) - @work_up_to(start))
    start += width
  }

  works
}

// Returns the most rows from `start` on whose work is within `limit`, but at least one.
fn Grid.widest(self, start: Int, max_rows: Rows, limit: Duration) -> Int {
  claim 1 <= result <= max_rows

  allowed = @work_up_to(start) + limit
  var low = 1, high: Int = max_rows
  while low < high {
    middle = high - (high - low) / 2
    if @work_up_to(start + middle) <= allowed { low = middle } else { high = middle - 1 }
  }

  low
}

fn Slab.min_rows(self) -> Int {
  if @is_fixed { @rows } else { 1 }
}

// Gives each slab in turn as many rows as `limit` allows, but leaves enough for those that follow.
// Returns none if some rows are left over.
fn fill(slabs: [Slab], grid: Grid, limit: Duration) -> List<Int>? {
  claim if result is some(widths) { is_split_of(slabs, widths) }

  var widths = List<Int>(), start = 0
  var spare = slabs.sum(slab => slab.rows) - slabs.sum(slab => slab.min_rows())
  for index, slab in slabs {
    // The spare rows are those that are left once each later slab has the fewest that it may.
    invariant widths.sum() + spare + slabs[index..].sum(later => later.min_rows())
      == slabs.sum(each => each.rows)

    width: Int = if slab.is_fixed { slab.rows } else { grid.widest(start, spare + 1, limit) }
    widths.push(width)
    start += width
    spare -= width - slab.min_rows()
  }

  if spare == 0 { widths } else { none }
}

// Evens out the work of the slabs that aren't fixed. Those that are may slide along the grid.
pub fn balance(slabs: [Slab]) -> List<Int> {
  claim is_split_of(slabs, result)

  grid = Grid.of(slabs)
  var best: List<Int> = slabs.map(slab => slab.rows)

  // This searches for the lowest limit that leaves no rows over.
  var low = 0s, high: Duration = slabs.map(slab => slab.work).max() else 0s
  while low <= high {
    limit = low + (high - low) / 2
    if fill(slabs, grid, limit) is some(widths) {
      best = widths
      high = limit - 1us
    } else {
      low = limit + 1us
    }
  }

  best
}

// Like `balance`, but a fixed slab stays where it is, and no rows pass from one side to the other.
pub fn balance_in_place(slabs: [Slab]) -> List<Int> {
  claim is_split_of(slabs, result)

  var widths = List<Int>()
  for index, slab in slabs {
    invariant widths.size <= index and is_split_of(slabs[..widths.size], widths)

    if slab.is_fixed {
      widths.append(balance(slabs[widths.size..index]))
      widths.push(slab.rows)
    }
  }

  widths.append(balance(slabs[widths.size..]))
  widths
}
