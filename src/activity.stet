// What each worker did over a stretch of time, from the kernel's totals at its two ends.
import ./sample { Frame }

pub data Activity { work: Duration = 0s, queued: Duration = 0s, sleeps: Int = 0 }

pub fn between(first: Frame, last: Frame) -> List<Activity> {
  require first.samples.size == last.samples.size

  List.filled_by(first.samples.size, worker => {
    before = first.samples[worker]
    after = last.samples[worker]
    Activity {
      work: after.work - before.work,
      queued: after.queued - before.queued,
      sleeps: after.sleeps - before.sleeps,
    }
  })
}
