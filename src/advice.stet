// Chooses new slab widths for a diagnosed simulation, and estimates what they would save.
part proofs/advice

import ./diagnosis { Diagnosis, Worker }
import ./slabs { Grid, Rows, Slab }
import ./survey { Timing }

// A smaller saving than this is lost in the noise of the measurements.
pub const min_saving_percent = 2

// New widths, with the work that each worker would have and how long a round would take.
pub data Proposal { widths: List<Int>, works: List<Duration>, round_length: Duration }

pub type Advice = needs_widths | keep(block: Rows) | change(from: List<Rows>, to: Proposal)

// The nearest whole number to a fraction, or the even one of two.
spec fn nearest(numerator: Int, denominator: Int) -> Int {
  claim if denominator > 0 { (result * denominator - numerator).abs() * 2 <= denominator }

  if denominator <= 0 { return 0 }
  below = numerator.floor_div(denominator)
  twice_left = (numerator - below * denominator) * 2
  is_up = twice_left > denominator or (twice_left == denominator and below.floor_mod(2) == 1)
  if is_up { below + 1 } else { below }
}

// The estimate is worked out in microseconds, since Durations would stop at their limit and be
// wrong.
fn scaled(micros: Int, numerator: Int, denominator: Int) -> Int {
  require denominator > 0

  claim result == nearest(micros * numerator, denominator)

  micros.mul_div(numerator, denominator, :half_even) else panic("a round lasts less than centuries")
}

spec fn expected_delay(worker: Worker, work: Duration) -> Int {
  change = work.micros() - worker.work.micros()
  change
    + if worker.has_rival() {
      nearest(change * worker.queued.micros(), worker.work.micros())
    } else {
      0
    }
}

// How much later a worker would finish if it had `work` to do. This is negative for less work. A
// worker with a rival is queued in proportion to its work.
fn delay(found: Diagnosis, index: Size, work: Duration) -> Int {
  require index < found.workers.size

  claim result == expected_delay(found.workers[index], work)

  worker = found.workers[index]
  change = work.micros() - worker.work.micros()
  has_rival = found.cause(index) is :competition | :both
  if has_rival and worker.work > 0s {
    change + scaled(change, worker.queued.micros(), worker.work.micros())
  } else {
    change
  }
}

// The latest of some times in a round, or else its start.
spec fn latest(times: [Int]) -> Int {
  claim result >= 0 and every time in times { time <= result }
  claim result == 0 or any time in times { time == result }

  last = times.last() else return 0
  max(latest(times[..times.size - 1]), last)
}

spec fn moved_finish(found: Diagnosis, timing: Timing, works: [Duration], index: Int) -> Int {
  worker = found.workers.get(index) else return 0
  moved = expected_delay(worker, works.get(index) else worker.work)
  timing.finish_micros(index)
    + nearest(moved * (timing.busy_time.micros() * found.round_count), found.busy_micros)
}

// A round ends as much sooner or later as its latest finish does.
spec fn replayed(found: Diagnosis, timing: Timing, works: [Duration]) -> Int {
  workers = range_list(0, timing.finishes.size)
  timing.length.micros()
    - latest(workers.map(index => timing.finish_micros(index)))
    + latest(workers.map(index => moved_finish(found, timing, works, index)))
}

// How long the average round would take, if the workers had these `works` and never had to take
// turns on a processor.
pub spec fn micros_ignoring_processors(
  found: Diagnosis,
  timings: [Timing],
  works: [Duration],
) -> Int {
  timings.sum(timing => replayed(found, timing, works)) / max(timings.size, 1)
}

// The same, but no shorter than the workers' processors allow.
pub spec fn micros_given_processors(found: Diagnosis, timings: [Timing], works: [Duration]) -> Int {
  max(micros_ignoring_processors(found, timings, works), found.processors.shortest_micros(works))
}

// What a worker would need for its new work, its queueing and the time that it loses elsewhere.
spec fn needed_micros(found: Diagnosis, works: [Duration], index: Int) -> Int {
  worker = found.workers.get(index) else return 0
  worker.finish.micros() + expected_delay(worker, works.get(index) else worker.work)
}

// The round is the longest that any worker would need, plus the wait that they all share, unless
// their processors need longer.
pub spec fn Proposal.is_longest_need(self, found: Diagnosis) -> Bool {
  needs = range_list(0, found.workers.size).map(index => needed_micros(found, @works, index))
  @round_length.micros()
    == max(latest(needs) + found.shared_wait.micros(), found.processors.shortest_micros(@works))
}

// A step may have a long round and a short one, which share a delay by how long they're busy. A
// pause makes a round longer, but gives it no more work to move.
fn share_of(micros: Int, found: Diagnosis, timing: Timing) -> Int {
  scaled(micros, timing.busy_time.micros() * found.round_count, found.busy_micros)
}

// Replays each round with the workers' finishes moved. Working from the averages would promise too
// much, since a round waits for whoever is slow that time.
fn round_ignoring_processors(found: Diagnosis, timings: [Timing], works: [Duration]) -> Duration {
  claim result.micros() == micros_ignoring_processors(found, timings, works)

  delays = List.filled_by(works.size, index => delay(found, index, works[index]))
  var total = 0
  for done, timing in timings {
    invariant total == timings[..done].sum(each => replayed(found, each, works))

    var last_before = 0, last_after = 0
    for index, finish in timing.finishes {
      invariant last_before == latest(range_list(0, index).map(each => timing.finish_micros(each)))
      invariant last_after
        == latest(range_list(0, index).map(each => moved_finish(found, timing, works, each)))

      last_before = max(last_before, finish.micros())
      last_after = max(last_after, finish.micros() + share_of(delays[index], found, timing))
    }

    // The barrier's own time stays as it was.
    total += last_after + (timing.length.micros() - last_before)
  }

  Duration.checked_from_micros(total / timings.size) else panic("a round lasts less than centuries")
}

// Workers that take turns on a processor may never be queued, so a replay alone can promise a round
// that their processors have no time for.
pub fn round_given_processors(found: Diagnosis, timings: [Timing], works: [Duration]) -> Duration {
  claim result.micros() == micros_given_processors(found, timings, works)

  max(round_ignoring_processors(found, timings, works), found.processors.shortest_round(works))
}

spec fn present_slabs(found: Diagnosis, widths: [Rows]) -> [Slab] {
  range_list(0, widths.size).map(index => Slab {
    rows: widths.get(index) else 1,
    work: max(found.workers.get(index)?.work else 0s, 0s),
    is_fixed: found.is_slowed_only_by_competition(index),
  })
}

// The proposal's work is what its rows cost, and its round is the estimate for that work.
spec fn Proposal.is_estimated(self, found: Diagnosis, timings: [Timing], present: [Slab]) -> Bool {
  @works.size == @widths.size
    and (every index, work in @works { work.micros() == slabs.work_with(present, @widths, index) })
    and @round_length.micros() == micros_given_processors(found, timings, @works)
}

pub spec fn Proposal.saves_two_percent(self, found: Diagnosis) -> Bool {
  @round_length.micros() * 100 <= found.round_length.micros() * 98
}

// A most even split into blocks was weighed. Nothing is `chosen` only if there's none, or it would
// save under 2%. What's chosen is rightly estimated, and no slower than that.
pub spec fn is_best_choice(
  chosen: Proposal?,
  found: Diagnosis,
  timings: [Timing],
  widths: [Rows],
  block: Rows,
) -> Bool {
  present = present_slabs(found, widths)
  if chosen is none and not slabs.can_be_split(present, block) { return true }
  any even: Proposal {
    slabs.is_split_of(present, even.widths)
      and slabs.is_in_blocks(even.widths, block)
      and slabs.is_evenest(present, even.widths, block)
      and even.is_estimated(found, timings, present)
      and match chosen {
        some(best) =>
          best.is_estimated(found, timings, present) and best.round_length <= even.round_length
        none => not even.saves_two_percent(found)
      }
  }
}

// Every slab begins at a row that's a multiple of `block`.
pub spec fn Proposal.divides_no_block(self, block: Rows) -> Bool {
  every index in 0..@widths.size { @widths[..index].sum() % block == 0 }
}

// `timings` are the rounds that `found` describes.
pub fn of(found: Diagnosis, timings: [Timing], widths: List<Rows>?, block: Rows) -> Advice {
  present = widths else return :needs_widths
  proposal = propose(found, timings, present, block) else return :keep(block)
  :change(present, proposal)
}

// Returns none unless some split into blocks of `block` rows is expected to be clearly faster.
fn propose(found: Diagnosis, timings: [Timing], widths: [Rows], block: Rows = 1) -> Proposal? {
  require widths.size == found.workers.size, found.round_length > 0s, found.busy_micros > 0

  // The slabs are at least one row each, and cover the grid exactly.
  claim if result is some(proposal) {
    proposal.widths.size == widths.size
      and proposal.widths.sum() == widths.sum()
      and every width in proposal.widths { width >= 1 }
  }

  claim if result is some(proposal) { proposal.divides_no_block(block) }

  // A worker that's slowed only by competition keeps its share.
  claim if result is some(proposal) {
    every i in 0..widths.size {
      if found.is_slowed_only_by_competition(i) { proposal.widths[i] == widths[i] }
    }
  }

  // Nobody is told to change to a split that isn't expected to be faster.
  claim if result is some(proposal) { proposal.round_length < found.round_length }
  claim if result is some(proposal) { proposal.saves_two_percent(found) }

  claim is_best_choice(result, found, timings, widths, block)
  claim if result is some(proposal) {
    every work in proposal.works { work >= 0s }
  }

  now = List.filled_by(widths.size, index => Slab {
    rows: widths[index],
    work: found.workers[index].work,
    is_fixed: found.cause(index) is :competition,
  })

  prove now == present_slabs(found, widths)

  grid = Grid.of(now)
  sliding = estimate(found, timings, grid, try slabs.balance(now, block))
  in_place = estimate(found, timings, grid, slabs.balance_in_place(now, block))
  var best = in_place, best_at = 0
  if sliding.round_length < in_place.round_length {
    best = sliding
    best_at = slabs.steps_between
  }

  // Letting a fixed slab slide frees the others the most, but may land it on costlier rows. So the
  // best place for it may be only part of the way, which is found by ever smaller strides.
  var stride = if sliding.widths == in_place.widths { 0 } else { slabs.steps_between / 2 }
  while stride > 0 {
    invariant slabs.is_split_of(now, best.widths) and best.is_estimated(found, timings, now)
    invariant slabs.is_in_blocks(best.widths, block)

    for at in [best_at - stride, best_at + stride] {
      if not 0 < at < slabs.steps_between { continue }
      partway = slabs.between(now, in_place.widths, sliding.widths, at)
      tried = estimate(found, timings, grid, slabs.round_to_blocks(now, partway, block))
      if tried.round_length < best.round_length {
        best = tried
        best_at = at
      }
    }

    stride /= 2
  }

  saving = found.round_length.micros() - best.round_length.micros()
  if saving * 100 >= found.round_length.micros() * min_saving_percent { best } else { none }
}

fn estimate(found: Diagnosis, timings: [Timing], grid: Grid, take widths: List<Int>) -> Proposal {
  claim result.widths == old widths and result.is_estimated(found, timings, grid.slabs)
  claim if every width in result.widths { width >= 1 } {
    every work in result.works { work >= 0s }
  }

  works = grid.works(widths)
  Proposal { widths, works, round_length: round_given_processors(found, timings, works) }
}
