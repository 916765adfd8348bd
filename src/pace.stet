// How one worker has computed and waited over a whole watch, whatever the others were doing.
import ./activity { Activity }
import ./sample { Sample }
import ./sure_sleep { SureSleep }
import ./wakeups

pub type Pace {
  pub readonly done: Activity = Activity {},
  pub readonly stretches: Size = 0,  // of computing, each ended by a wait
  // The processor time that it had between two waits without computing.
  pub readonly message_work: Duration = 0s,
  work_since_wait: Duration = 0s,
  has_just_woken: Bool = false,  // between its last two samples
  // The gaps between samples that it slept right through, and those in which it slept at all.
  pub readonly surely_asleep: SureSleep = SureSleep.new(),
  pub readonly maybe_asleep: Duration = 0s,
  stalled: Duration = 0s,
}
  claim @surely_asleep.total <= @maybe_asleep

pub fn Pace.new() -> Pace { Pace {} }

// The kernel counts a stall as a sleep too, so this leaves out a worker that's seen stalled.
fn has_slept_unseen(before: Sample, after: Sample) -> Bool {
  after.sleeps > before.sleeps and before.state is :running and after.state is :running
}

// Whether the worker's processor time up to `after` came before a wait. If it's running again, and
// had only just woken, that time may all be from the stretch that it has now begun.
fn Pace.has_stopped(self, before: Sample, after: Sample) -> Bool {
  if after.state is :asleep { return after.sleeps > before.sleeps }
  has_slept_unseen(before, after) and not @has_just_woken
}

// Whether so much of its work passes for messages that some of those may be stretches.
pub fn Pace.may_hide_stretches(self) -> Bool { @message_work * 5 > @done.work }

pub fn Pace.add(edit self, before: Sample, after: Sample, gap: Duration) {
  require gap >= 0s

  claim @done.is_after(old @done, before, after)

  // A stretch is counted just when a worker that has had 1 ms since its last wait stops again.
  spec since_wait = old @work_since_wait + (after.work - before.work)
  spec runs_on = before.state is :running and after.state is :running
  spec stops = after.sleeps > before.sleeps
    and (after.state is :asleep or (runs_on and not old @has_just_woken))
  claim @stretches == old @stretches + if stops and since_wait >= 1ms { 1 } else { 0 }
  claim @work_since_wait == if stops { 0s } else { since_wait }
  claim @has_just_woken == (after.state is :running and (before.state is :asleep or stops))

  claim @maybe_asleep <= old @maybe_asleep + gap

  spec sleeps_on =
    before.state is :asleep and after.state is :asleep and after.sleeps == before.sleeps

  // A gap that a worker slept right through is always waiting, and one with no sleep never is.
  claim if sleeps_on {
    @surely_asleep.total == old @surely_asleep.total + gap
  } else {
    @surely_asleep.total == old @surely_asleep.total
  }

  claim if before.state is not :asleep and after.state is not :asleep {
    @maybe_asleep == old @maybe_asleep or (runs_on and after.sleeps > before.sleeps)
  }

  // Any wakeup ends a sleep, even one for a message.
  claim @surely_asleep.current_sleep
    == if sleeps_on { old @surely_asleep.current_sleep + gap } else { 0s }

  claim @surely_asleep.longest_sleep
    == max(old @surely_asleep.longest_sleep, @surely_asleep.current_sleep)

  @done.add(before, after)
  @count_work(before, after)
  @count_time_off(before, after, gap)
}

// Once the worker stops, its work since its last wait is either a stretch or messages.
fn Pace.count_work(edit self, before: Sample, after: Sample) {
  @work_since_wait += after.work - before.work
  has_stopped = @has_stopped(before, after)
  @has_just_woken = after.state is :running and (before.state is :asleep or has_stopped)
  if not has_stopped { return }

  has_computed = @work_since_wait >= wakeups.min_computing
  if has_computed { @stretches += 1 } else { @message_work += @work_since_wait }
  @work_since_wait = 0s

  // A wait goes on after a message, but a very small slab's whole watch mustn't become one wait.
  if has_computed or @may_hide_stretches() { @surely_asleep.end_wait() }
}

fn Pace.count_time_off(edit self, before: Sample, after: Sample, gap: Duration) {
  require gap >= 0s

  if before.state is :asleep or after.state is :asleep or has_slept_unseen(before, after) {
    @maybe_asleep += gap
  }

  if before.state is :asleep and after.state is :asleep and after.sleeps == before.sleeps {
    @surely_asleep.add(gap)
  } else {
    @surely_asleep.end_sleep()
  }

  for end in [before, after] {
    if end.state is :stalled { @stalled += gap / 2 }
  }
}

pub spec fn Pace.asleep_micros(self, length: Duration) -> Int {
  unexplained = length - @done.work - @done.queued - @stalled
  min(max(unexplained, @surely_asleep.total), @maybe_asleep).micros()
}

// Returns the time that the worker was asleep, in a watch of this `length`.
//
// The kernel's totals give that more finely than samples can, even if the watcher was held up. But
// they leave out time that's lost to a CPU quota or a hypervisor, so the samples set its limits.
pub fn Pace.asleep(self, length: Duration) -> Duration {
  claim result.micros() == @asleep_micros(length)
  claim @surely_asleep.total <= result <= @maybe_asleep

  (length - @done.work - @done.queued - @stalled).clamp(@surely_asleep.total, @maybe_asleep)
}
