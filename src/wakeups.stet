// Tells a wakeup that starts a worker computing from one that's only for a message.
//
// The two look alike at first, and differ in what the worker does before it sleeps again. So a
// wakeup is judged by the frames that follow it.
import ./sample { Frame, Sample }

// A worker that's seen asleep again after less processor time than this hasn't computed. It goes by
// processor time because a worker with a rival may be queued for much longer over one message.
pub const min_computing = 1ms

pub type Wakeup = no_wakeup | message | start

// Each sleep that the kernel has counted has ended, unless the worker is still off the processor.
spec fn has_ended_a_sleep(before: Sample, after: Sample) -> Bool {
  ended_before = before.sleeps - if before.state is :asleep { 1 } else { 0 }
  ended_after = after.sleeps - if after.state is :running { 0 } else { 1 }
  ended_after > ended_before
}

// The kernel counts every sleep, so this also finds one that began and ended between two samples.
// The end of a stall isn't a wakeup.
fn has_woken(before: Sample, after: Sample) -> Bool {
  begun = after.sleeps - before.sleeps + if before.state is :asleep { 1 } else { 0 }
  unfinished = if after.state is :running { 0 } else { 1 }
  begun > unfinished
}

// Returns a worker's processor time when it woke between two samples. The kernel brings that up to
// date when it sleeps. So if it was running, what's new may all be from before the sleep.
pub fn work_before(before: Sample, after: Sample) -> Duration {
  if before.state is :asleep { before.work } else { after.work }
}

// The worker has had 1 ms of processor time since it woke from between `before` and `after`, or is
// stalled.
spec fn has_started(before: Sample, after: Sample, now: Sample) -> Bool {
  now.state is :stalled
    or now.work - (if before.state is :asleep { before } else { after }).work >= 1ms
}

// The first sample that shows a start or a sleep settles what a wakeup was.
pub spec fn judgment(before: Sample, ahead: [Sample]) -> Wakeup? {
  after = ahead.first() else return none
  if not has_ended_a_sleep(before, after) { return :no_wakeup }
  settled = ahead.find_where(now => has_started(before, after, now) or now.state is :asleep)
    else return none
  if has_started(before, after, ahead[settled]) { :start } else { :message }
}

// Judges what a worker did between `before` and the first of the frames `ahead`. Returns none if
// those frames end too soon to tell.
pub fn judge(worker: Size, before: Sample, ahead: [Frame]) -> Wakeup? {
  require not ahead.is_empty()
  proved require every frame in ahead { worker < frame.samples.size }

  claim result == judgment(before, ahead.map(frame => frame.samples[worker]))

  // Time that a rival takes never makes a message look like computing.
  claim if result == :start {
    any frame in ahead {
      frame.samples[worker].state is :stalled
        or frame.samples[worker].work - min(before.work, ahead[0].samples[worker].work) >= 1ms
    }
  }

  // A worker that's never seen asleep again isn't taken to be waiting.
  claim if result == :message {
    any frame in ahead { frame.samples[worker].state is :asleep }
  }

  after = ahead[0].samples[worker]
  if not has_woken(before, after) { return :no_wakeup }

  for frame in ahead {
    now = frame.samples[worker]
    work_since = now.work - work_before(before, after)

    // A stalled worker is no longer waiting for the others, and won't wake again when it goes on.
    if work_since >= min_computing or now.state is :stalled { return :start }
    if now.state is :asleep { return :message }
  }

  none
}
