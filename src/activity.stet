// What each worker did over a stretch of time, from the kernel's totals at its two ends.
import ./sample { Frame, Sample }

pub data Activity { work: Duration = 0s, queued: Duration = 0s, sleeps: Int = 0 }

pub spec fn Activity.is_after(self, earlier: Activity, before: Sample, after: Sample) -> Bool {
  @work == earlier.work + (after.work - before.work)
    and @queued == earlier.queued + (after.queued - before.queued)
    and @sleeps == earlier.sleeps + after.sleeps - before.sleeps
}

// Adds what a worker did between two of its samples.
pub fn Activity.add(edit self, before: Sample, after: Sample) {
  @work += after.work - before.work
  @queued += after.queued - before.queued
  @sleeps += after.sleeps - before.sleeps
}

pub fn between(first: Frame, last: Frame) -> List<Activity> {
  require first.samples.size == last.samples.size

  List.filled_by(first.samples.size, worker => {
    var done = Activity {}
    done.add(first.samples[worker], last.samples[worker])
    done
  })
}

// Adds up times in order. Like any sum of Durations, it stops at 36,000 years.
pub spec fn total(times: [Duration]) -> Duration {
  last = times.last() else return 0s
  total(times[..times.size - 1]) + last
}
