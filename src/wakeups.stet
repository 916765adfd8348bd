// Tells a wakeup that starts a worker computing from one that's only for a message.
//
// The two look alike at first, and differ in what the worker does before it sleeps again. So a
// wakeup is judged by the frames that follow it.
import ./sample { Frame, Sample }

// A worker that's seen asleep again after less processor time than this hasn't computed. It goes by
// processor time because a worker with a rival may be queued for much longer over one message.
pub const min_computing = 1ms

pub type Wakeup = no_wakeup | message | start

// The kernel counts every sleep, so this also finds one that began and ended between two samples.
// The end of a stall isn't a wakeup.
fn has_woken(before: Sample, after: Sample) -> Bool {
  begun = after.sleeps - before.sleeps + if before.state is :asleep { 1 } else { 0 }
  unfinished = if after.state is :running { 0 } else { 1 }
  begun > unfinished
}

// Returns a worker's processor time when it woke between two samples. The kernel brings that up to
// date when it sleeps. So if it was running, what's new may all be from before the sleep.
pub fn work_before(before: Sample, after: Sample) -> Duration {
  if before.state is :asleep { before.work } else { after.work }
}

// Judges what a worker did between `before` and the first of the frames `ahead`. Returns none if
// those frames end too soon to tell.
pub fn judge(worker: Size, before: Sample, ahead: [Frame]) -> Wakeup? {
  require not ahead.is_empty()

  after = ahead[0].samples[worker]
  if not has_woken(before, after) { return :no_wakeup }

  for frame in ahead {
    now = frame.samples[worker]
    work_since = now.work - work_before(before, after)

    // A stalled worker is no longer waiting for the others, and won't wake again when it goes on.
    if work_since >= min_computing or now.state is :stalled { return :start }
    if now.state is :asleep { return :message }
  }

  none
}
