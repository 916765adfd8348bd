// Made-up findings, for the tests that need no watch.
import ./diagnosis { Diagnosis, Worker }
import ./lockstep { one_each }

// A worker that finishes as soon as it has had its processor time.
pub fn busy(work: Duration, queued: Duration = 0s, times_last: Size = 0) -> Worker {
  Worker { work, queued, finish: work + queued, times_last }
}

// Each worker has its own processor.
pub fn diagnosis_of(
  workers: [Worker],
  round_length: Duration,
  round_count: Size = 10,
) -> Diagnosis {
  most_work = workers.map(worker => worker.work).max() else panic("there's a worker")
  Diagnosis {
    round_count,
    round_length,
    busy_micros: most_work.micros() * round_count,
    workers,
    processors: one_each(workers.size),
  }
}
