// Works out what slows each worker: more work than its share, or less processor time.
import ./survey { Rounds }

pub type Cause = nothing | more_work | competition | both

// One worker's average round. `finish` is when it would have reached the barrier, if it had never
// waited for the others on the way.
pub data Worker { work: Duration, queued: Duration, finish: Duration, times_last: Size }

pub data Diagnosis { round_count: Size, round_length: Duration, workers: List<Worker> }

fn total(times: [Duration]) -> Duration {
  var sum = 0s
  for time in times { sum += time }
  sum
}

pub fn of(rounds: Rounds) -> Diagnosis {
  require not rounds.timings.is_empty()

  count = rounds.timings.size
  workers = List.filled_by(rounds.tallies.size, worker => Worker {
    work: rounds.tallies[worker].work / count,
    queued: rounds.tallies[worker].queued / count,
    finish: total(rounds.timings.map(timing => timing.finishes[worker])) / count,
    times_last: rounds.tallies[worker].times_last,
  })

  round_length = total(rounds.timings.map(timing => timing.length)) / count
  Diagnosis { round_count: count, round_length, workers }
}

pub fn Diagnosis.average_work(self) -> Duration {
  require not @workers.is_empty()

  total(@workers.map(worker => worker.work)) / @workers.size
}

// Even on an idle machine a wakeup brings a little queueing, which would look large beside a very
// small slab's work.
const wakeup_allowance = 500us

fn has_competition(worker: Worker) -> Bool {
  worker.queued > worker.work / 10 and worker.queued > wakeup_allowance
}

// Sharing a processor also means sharing its caches, so the same rows take a little longer to
// compute. A worker with a rival is therefore allowed more before its slab is blamed.
fn cause_of(worker: Worker, average_work: Duration) -> Cause {
  // A worker isn't blamed for work that it didn't do, or excused by queueing that didn't happen.
  claim if worker.work <= average_work { result is :nothing | :competition }
  claim if worker.queued == 0s { result is :nothing | :more_work }

  // However small its slab, a worker that plainly has a rival is known to have one.
  claim if 0s <= worker.work <= average_work and worker.queued >= max(worker.work / 4, 1ms) {
    result is :competition
  }

  require average_work >= 0s

  if has_competition(worker) {
    if worker.work > average_work + average_work / 10 { :both } else { :competition }
  } else {
    if worker.work > average_work + average_work / 50 { :more_work } else { :nothing }
  }
}

pub fn Diagnosis.cause(self, worker: Size) -> Cause { cause_of(@workers[worker], @average_work()) }

// Returns the worker that's most often last, and then any others that are last in a quarter of the
// rounds for a known cause. It's empty if all the workers always finished together.
pub fn Diagnosis.stragglers(self) -> List<Size> {
  var ranked = List<Size>()
  for index, worker in @workers {
    if worker.times_last > 0 { ranked.push(index) }
  }

  ranked.sort_by(index => -@workers[index].times_last)
  ranked.filter(index => {
    is_often_last = @workers[index].times_last * 4 >= @round_count
    index == ranked[0] or (is_often_last and @cause(index) is not :nothing)
  })
}
