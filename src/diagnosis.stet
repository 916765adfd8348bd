// Works out what slows each worker: more work than its share, or less processor time.
import ./processors { Processors }
import ./survey { Rounds, Timing }

pub type Cause = nothing | more_work | competition | both

// One worker's average round. `finish` is when it would have reached the barrier, if it had never
// waited for the others on the way.
pub data Worker { work: Duration, queued: Duration, finish: Duration }

// The time before its finish in which a worker is neither working nor queued, as in its own sleep.
pub spec fn Worker.own_micros(self) -> Int {
  @finish.micros() - @work.micros() - max(@queued.micros(), 0)
}

// What the workers wait for. Only in lockstep are the rounds seen one by one, and so only there is
// it known how often each worker was last.
pub type Pacing = lockstep(times_last: List<Size>) | neighbors

pub data Diagnosis {
  pacing: Pacing,
  round_count: Size,
  round_length: Duration,
  busy_micros: Int,            // the busy time of all the rounds together
  shared_wait: Duration = 0s,  // from the last finish to the release
  workers: List<Worker>,
  processors: Processors,
}

// This adds up microseconds, since a sum of Durations would stop at their limit and be wrong.
fn average(times: [Duration]) -> Duration {
  require not times.is_empty()

  claim result.micros() == times.sum(time => time.micros()) / times.size

  times.sum(time => time.micros()) / times.size * 1us
}

// Each time is the average of the rounds, rounded to a whole microsecond toward zero.
pub spec fn Diagnosis.describes(self, rounds: Rounds) -> Bool {
  count = rounds.timings.size
  @round_count == count
    and count > 0
    and @round_length.micros() == rounds.timings.sum(timing => timing.length.micros()) / count
    and @busy_micros == rounds.timings.sum(timing => timing.busy_time.micros())
    and @shared_wait.micros() == rounds.timings.sum(timing => timing.shared_wait().micros()) / count
    and @pacing is :lockstep(times_last)
    and times_last == rounds.tallies.map(tally => tally.times_last)
    and @workers.size == rounds.tallies.size
    and every i, worker in @workers {
      worker.work.micros() == rounds.tallies[i].work.micros() / count
        and worker.queued.micros() == rounds.tallies[i].queued.micros() / count
        and worker.finish.micros() == rounds.timings.sum(timing => timing.finish_micros(i)) / count
    }
}

pub fn of(rounds: Rounds, available: Processors) -> Diagnosis {
  require not rounds.timings.is_empty()

  claim result.describes(rounds)

  count = rounds.timings.size
  workers = List.filled_by(rounds.tallies.size, worker => Worker {
    work: rounds.tallies[worker].work / count,
    queued: rounds.tallies[worker].queued / count,
    finish: average(rounds.timings.map(timing => timing.finishes[worker])),
  })

  round_length = average(rounds.timings.map(timing => timing.length))
  busy_micros = rounds.timings.sum(timing => timing.busy_time.micros())
  shared_wait = average(rounds.timings.map(timing => timing.shared_wait()))
  Diagnosis {
    pacing: :lockstep(rounds.tallies.map(tally => tally.times_last)),
    round_count: count,
    round_length,
    busy_micros,
    shared_wait,
    workers,
    processors: available,
  }
}

pub spec fn Diagnosis.average_micros(self) -> Int {
  @workers.sum(worker => worker.work.micros()) / max(@workers.size, 1)
}

pub fn Diagnosis.average_work(self) -> Duration {
  require not @workers.is_empty()

  claim result.micros() == @average_micros()

  average(@workers.map(worker => worker.work))
}

// The next three state the thresholds of NOTES.md. They use none of the code's constants or
// helpers, so that a slip in one of those fails a proof.
pub spec fn Worker.has_rival(self) -> Bool {
  @queued.micros() * 10 > @work.micros() and @queued > 500us
}

pub spec fn Worker.has_more_work(self, average_micros: Int) -> Bool {
  @work.micros() * 100 > average_micros * if @has_rival() { 110 } else { 102 }
}

pub spec fn Diagnosis.is_slowed_only_by_competition(self, index: Int) -> Bool {
  @workers.get(index) is some(worker)
    and worker.has_rival()
    and not worker.has_more_work(@average_micros())
}

// Even on an idle machine a wakeup brings a little queueing, which would look large beside a very
// small slab's work.
const wakeup_allowance = 500us

fn has_competition(worker: Worker) -> Bool {
  worker.queued > worker.work / 10 and worker.queued > wakeup_allowance
}

// Sharing a processor also means sharing its caches, so the same rows take a little longer to
// compute. A worker with a rival is therefore allowed more before its slab is blamed.
fn cause_of(worker: Worker, average_work: Duration) -> Cause {
  claim (result is :competition | :both) == worker.has_rival()
  claim (result is :more_work | :both) == worker.has_more_work(average_work.micros())

  // The rest check `has_rival` and `has_more_work`, which the exact claims take on trust, with none
  // of their thresholds. A worker isn't blamed for work that it didn't do, or excused by queueing
  // that didn't happen.
  claim if worker.work <= average_work { result is :nothing | :competition }
  claim if worker.queued == 0s { result is :nothing | :more_work }

  // However small its slab, a worker that plainly has a rival is known to have one.
  claim if 0s <= worker.work <= average_work and worker.queued >= max(worker.work / 4, 1ms) {
    result is :competition
  }

  require average_work >= 0s

  if has_competition(worker) {
    if worker.work > average_work + average_work / 10 { :both } else { :competition }
  } else {
    if worker.work > average_work + average_work / 50 { :more_work } else { :nothing }
  }
}

pub fn Diagnosis.cause(self, worker: Size) -> Cause {
  require worker < @workers.size

  claim (result is :competition | :both) == @workers[worker].has_rival()
  claim (result is :more_work | :both) == @workers[worker].has_more_work(@average_micros())

  cause_of(@workers[worker], @average_work())
}

// Returns the time if it's over a tenth of the round.
pub fn Diagnosis.if_worth_saying(self, time: Duration) -> Duration? {
  if time > @round_length / 10 { time } else { none }
}

// Returns the time before a worker's finish in which it's neither working nor queued, if that's
// much.
pub fn Diagnosis.time_lost(self, index: Size) -> Duration? {
  worker = @workers[index]
  @if_worth_saying(worker.finish - worker.work - worker.queued)
}

// Where the rounds weren't seen one by one, an estimate replays this in their place.
pub fn Diagnosis.average_round(self) -> Timing {
  require @round_count > 0

  claim result.length == @round_length and result.finishes == @workers.map(worker => worker.finish)

  Timing {
    length: @round_length,
    busy_time: @busy_micros / @round_count * 1us,
    finishes: @workers.map(worker => worker.finish),
  }
}

// Returns the workers that everyone waits for, beginning with the one that matters most.
pub fn Diagnosis.stragglers(self) -> List<Size> {
  match @pacing {
    :lockstep(times_last) => @most_often_last(times_last)
    :neighbors => @sources_of_delay()
  }
}

// Returns the worker that's most often last, and then any others that are last in a quarter of the
// rounds for a known cause. It's empty if all the workers always finished together.
fn Diagnosis.most_often_last(self, times_last: [Size]) -> List<Size> {
  require times_last.size == @workers.size

  // Nobody is named who was never last, and somebody is named if anybody ever was.
  claim every index in result { index < @workers.size and times_last[index] > 0 }
  claim result.is_empty() == every times in times_last { times == 0 }

  claim if result.first() is some(first) {
    every times in times_last { times <= times_last[first] }
  }

  claim every index, worker in @workers {
    if times_last[index] > 0 and result.first() != index {
      result.has(index)
        == (times_last[index] * 4 >= @round_count
          and (worker.has_rival() or worker.has_more_work(@average_micros())))
    }
  }

  var ranked = List<Size>()
  for index, times in times_last {
    if times > 0 { ranked.push(index) }
  }

  ranked.sort_by(index => -times_last[index])
  prove every index, times in times_last {
    if times > 0 { ranked.has(index) }
  }

  named = ranked.filter(index => {
    is_often_last = times_last[index] * 4 >= @round_count
    index == ranked[0] or (is_often_last and @cause(index) is not :nothing)
  })

  prove named.first() == ranked.first()
  named
}

pub spec fn Diagnosis.waiting_micros(self, index: Int) -> Int {
  @round_length.micros() - (@workers.get(index)?.finish else 0s).micros()
}

pub spec fn Diagnosis.shares_least_waiting(self) -> Bool {
  (any index in 0..@workers.size { @waiting_micros(index) == @shared_wait.micros() })
    and every index in 0..@workers.size { @waiting_micros(index) >= @shared_wait.micros() }
}

// Among workers that wait only for their neighbors, one that passes a delay along waits for it
// first. So this returns the worker that waits least, and then any others that wait about as little
// for a known cause.
fn Diagnosis.sources_of_delay(self) -> List<Size> {
  require @round_length >= 0s

  claim result.first() is some(first)
    and first < @workers.size
    and every other in 0..@workers.size {
      @waiting_micros(other) > @waiting_micros(first)
        or (@waiting_micros(other) == @waiting_micros(first) and other >= first)
    }

  claim if result.first() is some(first) {
    every index, worker in @workers {
      if index != first {
        result.has(index)
          == ((@waiting_micros(index) - @waiting_micros(first)) * 100 <= @round_length.micros() * 2
            and (worker.has_rival() or worker.has_more_work(@average_micros())))
      }
    }
  }

  // However much work it has, nobody is named who waits over 2% of a round longer than another.
  claim every index in result {
    index < @workers.size and every other in 0..@workers.size {
      (@waiting_micros(index) - @waiting_micros(other)) * 50 <= @round_length.micros()
    }
  }

  first = @workers.find_max_by(worker => worker.finish) else panic("there's a worker")
  var named: List<Size> = [first]
  for index, worker in @workers {
    invariant named.first() == first and every each in named { each == first or each < index }

    is_close =
      @workers[first].finish.micros() - worker.finish.micros() <= @round_length.micros() / 50
    if index != first and is_close and @cause(index) is not :nothing { named.push(index) }
  }

  named
}
