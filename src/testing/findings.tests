// Made-up findings, for the tests that need no watch.
import ../diagnosis { Diagnosis, Pacing, Worker }
import ./lockstep { one_each }

// A worker that finishes as soon as it has had its processor time.
pub fn busy(work: Duration, queued: Duration = 0s) -> Worker {
  Worker { work, queued, finish: work + queued }
}

// Each worker has its own processor. Unless `pacing` is given, they're in lockstep and nobody is
// last.
pub fn diagnosis_of(
  workers: [Worker],
  round_length: Duration,
  pacing: Pacing? = none,
  round_count: Size = 10,
) -> Diagnosis {
  most_work = workers.map(worker => worker.work).max() else panic("there's a worker")
  Diagnosis {
    pacing: pacing else :lockstep(List.filled(workers.size, Size(0))),
    round_count,
    round_length,
    busy_micros: most_work.micros() * round_count,
    workers,
    processors: one_each(workers.size),
  }
}

pub fn times_last(found: Diagnosis) -> List<Size> {
  :lockstep(times) = found.pacing else panic("only workers in lockstep are last")
  times
}
