// Shows that the estimate never promises the time that a worker spends off the processor.
part of advice

// However small a worker's slab gets, it loses no more than its work and its queueing.
proof fn only_work_and_queueing_shrink(worker: Worker, work: Duration) {
  require work >= 0s

  claim expected_delay(worker, work)
    >= work.micros() - worker.work.micros() - max(worker.queued.micros(), 0)
}

// A round lasts at least until each worker's moved finish.
proof fn round_waits_for(found: Diagnosis, timing: Timing, works: [Duration], index: Int) {
  require timing.is_in_order(), 0 <= index < timing.finishes.size

  claim replayed(found, timing, works) >= max(moved_finish(found, timing, works, index), 0)

  spec workers = range_list(0, timing.finishes.size)
  prove workers.map(each => moved_finish(found, timing, works, each))[index]
    == moved_finish(found, timing, works, index)
}

// Some rounds' totals, in microseconds: their lengths, one worker's finishes, and their new
// lengths.
spec data Totals { count: Int, lengths: Int, finishes: Int, estimates: Int }

spec fn totals_of(found: Diagnosis, timings: [Timing], works: [Duration], index: Int) -> Totals {
  Totals {
    count: timings.size,
    lengths: timings.sum(timing => timing.length.micros()),
    finishes: timings.sum(timing => timing.finish_micros(index)),
    estimates: timings.sum(timing => replayed(found, timing, works)),
  }
}

// The estimates allow for the rounds' shares of a delay, but for half a microsecond each.
spec fn Totals.allow_for(self, moved: Int, round_length: Int) -> Bool {
  @estimates >= 0
    and @finishes <= @lengths
    and (2 * (@estimates - @finishes) + @count) * round_length >= 2 * moved * @lengths
}

proof fn one_more_round(before: Totals, after: Totals, moved: Int, round_length: Int) {
  require round_length > 0, before.allow_for(moved, round_length), after.count == before.count + 1
  require after.finishes - before.finishes <= after.lengths - before.lengths
  require after.estimates - before.estimates >= max(
    after.finishes
      - before.finishes
      + nearest(moved * (after.lengths - before.lengths), round_length),
    0,
  )

  claim after.allow_for(moved, round_length)
}

proof fn rounds_wait_for(found: Diagnosis, timings: [Timing], works: [Duration], index: Int) {
  require 0 <= index < found.workers.size, works.size == found.workers.size, found.round_length > 0s
  require every timing in timings { timing.is_in_order() and timing.finishes.size == works.size }

  claim totals_of(found, timings, works, index)
    .allow_for(expected_delay(found.workers[index], works[index]), found.round_length.micros())

  last = timings.last() else return
  earlier = timings[..timings.size - 1]
  rounds_wait_for(found, earlier, works, index)
  round_waits_for(found, last, works, index)
  before = totals_of(found, earlier, works, index)
  after = totals_of(found, timings, works, index)
  prove after.lengths - before.lengths == last.length.micros()
  prove after.finishes - before.finishes == last.finish_micros(index)
  prove after.estimates - before.estimates == replayed(found, last, works)
  one_more_round(
    before,
    after,
    expected_delay(found.workers[index], works[index]),
    found.round_length.micros(),
  )
}

proof fn average_allows_for(totals: Totals, moved: Int) {
  require totals.count > 0, totals.lengths / totals.count > 0
  require totals.allow_for(moved, totals.lengths / totals.count)

  claim totals.estimates / totals.count >= totals.finishes / totals.count + moved - 3

  count = totals.count
  length = totals.lengths / count
  prove length * count <= totals.lengths < length * count + count
  if moved < -length { return }

  // The average length was rounded down, which costs under a microsecond in each round.
  prove moved * totals.lengths >= (moved - 1) * count * length by { cases moved >= 0 }
}

pub proof fn own_time_stays(found: Diagnosis, rounds: Rounds, works: [Duration], index: Int) {
  require found.describes(rounds), found.round_length > 0s
  require 0 <= index < found.workers.size, works.size == found.workers.size
  require every timing in rounds.timings {
    timing.is_in_order() and timing.finishes.size == works.size
  }

  require works[index] >= 0s

  // The three microseconds are for rounding.
  claim expected_micros(found, rounds.timings, works)
    >= works[index].micros() + found.workers[index].own_micros() - 3

  only_work_and_queueing_shrink(found.workers[index], works[index])
  rounds_wait_for(found, rounds.timings, works, index)
  totals = totals_of(found, rounds.timings, works, index)
  average_allows_for(totals, expected_delay(found.workers[index], works[index]))
}
