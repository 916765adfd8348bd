// Chooses new slab widths for a diagnosed simulation, and estimates what they would save.
import ./diagnosis { Diagnosis }
import ./slabs { Grid, Rows, Slab }
import ./survey { Timing }

// A smaller saving than this is lost in the noise of the measurements.
pub const min_saving_percent = 2

// New widths, with the work that each worker would have and how long a round would take.
pub data Proposal { widths: List<Int>, works: List<Duration>, round_length: Duration }

// How much later a worker would finish if it had `work` to do. This is negative for less work. A
// worker with a rival is queued in proportion to its work.
fn delay(found: Diagnosis, index: Size, work: Duration) -> Duration {
  worker = found.workers[index]
  change = work - worker.work
  has_rival = found.cause(index) is :competition | :both
  if has_rival and worker.work > 0s {
    change + scaled(change, worker.queued, worker.work)
  } else {
    change
  }
}

fn scaled(time: Duration, numerator: Duration, denominator: Duration) -> Duration {
  micros = time.micros().mul_div(numerator.micros(), denominator.micros(), :half_even)
  (micros else panic("a round has a length, and lasts less than centuries")) * 1us
}

// Replays each round with the workers' finishes moved. Working from the averages would promise too
// much, since a round waits for whoever is slow that time.
fn replay(found: Diagnosis, timings: [Timing], works: [Duration]) -> Duration {
  delays = List.filled_by(works.size, index => delay(found, index, works[index]))
  var total = 0s
  for timing in timings {
    var last_before = 0s, last_after = 0s
    for index, finish in timing.finishes {
      last_before = max(last_before, finish)

      // A step may have a long round and a short one, which share the change by their lengths.
      last_after =
        max(last_after, finish + scaled(delays[index], timing.length, found.round_length))
    }

    // The barrier's own time stays as it was.
    total += last_after + (timing.length - last_before)
  }

  total / timings.size
}

// Returns none unless some split is expected to be clearly faster. `timings` are the rounds that
// `found` describes.
pub fn propose(found: Diagnosis, timings: [Timing], widths: [Rows]) -> Proposal? {
  require widths.size == found.workers.size

  // The slabs are at least one row each, and cover the grid exactly.
  claim if result is some(proposal) {
    proposal.widths.size == widths.size
      and proposal.widths.sum() == widths.sum()
      and every width in proposal.widths { width >= 1 }
  }

  // A worker that's slowed only by competition keeps its share.
  claim if result is some(proposal) {
    every i in 0..widths.size {
      if found.cause(i) is :competition { proposal.widths[i] == widths[i] }
    }
  }

  // Nobody is told to change to a split that isn't expected to be faster.
  claim if result is some(proposal) { proposal.round_length < found.round_length }

  now = List.filled_by(widths.size, index => Slab {
    rows: widths[index],
    work: found.workers[index].work,
    is_fixed: found.cause(index) is :competition,
  })

  // Letting a fixed slab slide frees the others the most, but may land it on costlier rows.
  grid = Grid.of(now)
  in_place = estimate(found, timings, grid, slabs.balance_in_place(now))
  sliding = estimate(found, timings, grid, slabs.balance(now))
  best = if sliding.round_length < in_place.round_length { sliding } else { in_place }

  saving = found.round_length - best.round_length
  if saving > 0s and saving * 100 >= found.round_length * min_saving_percent { best } else { none }
}

fn estimate(found: Diagnosis, timings: [Timing], grid: Grid, take widths: List<Int>) -> Proposal {
  claim result.widths == old widths

  works = grid.works(widths)
  Proposal { widths, works, round_length: replay(found, timings, works) }
}
