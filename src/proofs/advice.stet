// Shows that the estimate never promises the time that a worker spends off the processor.
part of advice

// However small a worker's slab gets, it loses no more than its work and its queueing.
proof fn only_work_and_queueing_shrink(worker: Worker, work: Duration) {
  require work >= 0s

  claim expected_delay(worker, work)
    >= work.micros() - worker.work.micros() - max(worker.queued.micros(), 0)
}

// A round lasts at least until each worker's moved finish.
proof fn round_waits_for(found: Diagnosis, timing: Timing, works: [Duration], index: Int) {
  require timing.is_in_order(), 0 <= index < timing.finishes.size

  claim replayed(found, timing, works) >= max(moved_finish(found, timing, works, index), 0)

  spec workers = range_list(0, timing.finishes.size)
  prove workers.map(each => moved_finish(found, timing, works, each))[index]
    == moved_finish(found, timing, works, index)
}

// Some rounds' sums, in microseconds: their busy times, one worker's finishes, and their new
// lengths.
spec data Sums { count: Int, busy: Int, finishes: Int, estimates: Int }

spec fn sums_of(found: Diagnosis, timings: [Timing], works: [Duration], index: Int) -> Sums {
  Sums {
    count: timings.size,
    busy: timings.sum(timing => timing.busy_time.micros()),
    finishes: timings.sum(timing => timing.finish_micros(index)),
    estimates: timings.sum(timing => replayed(found, timing, works)),
  }
}

// The estimates allow for these rounds' shares of a delay in each of `all_count` rounds, but for
// half a microsecond each.
spec fn Sums.allow_for(self, moved: Int, all_count: Int, all_busy: Int) -> Bool {
  @estimates >= 0
    and (2 * (@estimates - @finishes) + @count) * all_busy >= 2 * moved * (@busy * all_count)
}

proof fn one_more_round(before: Sums, after: Sums, moved: Int, all_count: Int, all_busy: Int) {
  require all_busy > 0,
    before.allow_for(moved, all_count, all_busy),
    after.count == before.count + 1
  require after.estimates - before.estimates >= max(
    after.finishes
      - before.finishes
      + nearest(moved * ((after.busy - before.busy) * all_count), all_busy),
    0,
  )

  claim after.allow_for(moved, all_count, all_busy)
}

proof fn rounds_wait_for(found: Diagnosis, timings: [Timing], works: [Duration], index: Int) {
  require 0 <= index < found.workers.size, works.size == found.workers.size, found.busy_micros > 0
  require every timing in timings { timing.is_in_order() and timing.finishes.size == works.size }

  claim sums_of(found, timings, works, index).allow_for(
    expected_delay(found.workers[index], works[index]),
    found.round_count,
    found.busy_micros,
  )

  last = timings.last() else return
  earlier = timings[..timings.size - 1]
  rounds_wait_for(found, earlier, works, index)
  round_waits_for(found, last, works, index)
  before = sums_of(found, earlier, works, index)
  after = sums_of(found, timings, works, index)
  prove after.busy - before.busy == last.busy_time.micros()
  prove after.finishes - before.finishes == last.finish_micros(index)
  prove after.estimates - before.estimates == replayed(found, last, works)
  one_more_round(
    before,
    after,
    expected_delay(found.workers[index], works[index]),
    found.round_count,
    found.busy_micros,
  )
}

proof fn average_allows_for(sums: Sums, moved: Int) {
  require sums.count > 0, sums.busy > 0, sums.allow_for(moved, sums.count, sums.busy)

  claim sums.estimates / sums.count >= sums.finishes / sums.count + moved - 3
}

// On average, the time before a worker's finish in which it's neither working nor queued.
pub spec fn time_off_micros(worker: Worker, index: Int, timings: [Timing]) -> Int {
  timings.sum(timing => timing.finish_micros(index)) / max(timings.size, 1)
    - worker.work.micros()
    - max(worker.queued.micros(), 0)
}

// This holds whether or not the finishes in `timings` have their sleeps.
pub proof fn time_off_stays(found: Diagnosis, timings: [Timing], works: [Duration], index: Int) {
  require found.round_count == timings.size, timings.size > 0
  require found.busy_micros == timings.sum(timing => timing.busy_time.micros()),
    found.busy_micros > 0
  require 0 <= index < found.workers.size, works.size == found.workers.size
  require every timing in timings { timing.is_in_order() and timing.finishes.size == works.size }
  require works[index] >= 0s

  // The three microseconds are for rounding.
  claim micros_ignoring_processors(found, timings, works)
    >= works[index].micros() + time_off_micros(found.workers[index], index, timings) - 3

  // The prover finds this step by itself, but it's the reason that the worker's own time is safe.
  only_work_and_queueing_shrink(found.workers[index], works[index])
  rounds_wait_for(found, timings, works, index)
  sums = sums_of(found, timings, works, index)
  average_allows_for(sums, expected_delay(found.workers[index], works[index]))
}

// Replaying just the average round moves each worker's finish by the whole of its delay.
pub proof fn average_round_is_longest_need(found: Diagnosis, timing: Timing, proposal: Proposal) {
  require timing.length == found.round_length,
    timing.finishes == found.workers.map(worker => worker.finish)
  require timing.busy_time.micros() * found.round_count == found.busy_micros, found.busy_micros > 0
  require found.shares_least_waiting(), every worker in found.workers { worker.finish >= 0s }
  require proposal.round_length.micros() == micros_given_processors(found, [timing], proposal.works)
  require proposal.works.size == found.workers.size, every work in proposal.works { work >= 0s }

  claim proposal.is_longest_need(found)
  claim every index, worker in found.workers {
    proposal.round_length.micros()
      >= proposal.works[index].micros() + worker.own_micros() + found.shared_wait.micros()
  }

  spec workers = range_list(0, found.workers.size)

  // The one round has all of the busy time, and so gets the whole delay.
  prove every index in workers {
    moved_finish(found, timing, proposal.works, index)
      == needed_micros(found, proposal.works, index)
  }

  prove workers.map(index => moved_finish(found, timing, proposal.works, index))
    == workers.map(index => needed_micros(found, proposal.works, index))
  prove latest(workers.map(index => timing.finish_micros(index)))
    == found.round_length.micros() - found.shared_wait.micros()
}
