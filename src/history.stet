// What one worker has done since the last release.
//
// A worker has finished when it stops computing. It may then wake to take or pass on messages, and
// is still waiting.
import ./activity { Activity }
import ./sample { Sample }
import ./wakeups { Wakeup }

// A sleep that has ended. It's counted `from` the start of the wait that it's part of, which is
// before any messages. Something that's seen in a frame is dated halfway to the frame before.
pub data Sleep {
  from: Duration,
  until: Duration,
  is_for_message: Bool,
  length: Duration,       // how long it was seen asleep, this time alone
  work_before: Duration,  // the worker's processor time in the round so far
}

pub data History {
  sleeps: List<Sleep> = [],
  done: Activity = Activity {},
  messages: Activity = Activity {},  // the part of that time that it spent during its latest wait
  asleep_since: Duration,
  waiting_since: Duration?,    // none while it's computing
  has_computed: Bool = false,  // whether it did more than a message's work before it began to wait
}

// A round begins with each worker's slab, however small. So one that's awake counts as computing.
pub fn History.new(first: Sample, now: Duration) -> History {
  History { asleep_since: now, waiting_since: if first.state is :asleep { now } else { none } }
}

pub fn History.add(edit self, before: Sample, after: Sample, wakeup: Wakeup, now: Duration) {
  work_before = @done.work + wakeups.work_before(before, after) - before.work
  @done.add(before, after)

  // A very small slab's work can't be told from messages, so it's all counted as the slab's.
  if @waiting_since is not none and wakeup is not :start and @has_computed {
    @messages.add(before, after)
  }

  woke = wakeup is not :no_wakeup
  if woke {
    from = @begin_waiting(now)
    length = if before.state is :asleep { now - @asleep_since } else { 0s }
    @sleeps.push(Sleep {
      from,
      until: now,
      is_for_message: wakeup is :message,
      length,
      work_before,
    })

    if wakeup is :start { @waiting_since = none }
  }

  if woke or before.state is not :asleep { @asleep_since = now }
  if after.state is :asleep { _ = @begin_waiting(now) }
}

// Returns when the wait began, which is earlier if the worker was already waiting.
fn History.begin_waiting(edit self, now: Duration) -> Duration {
  if @waiting_since is some(since) { return since }
  @waiting_since = now
  @messages = Activity {}
  @has_computed = @done.work >= wakeups.min_computing
  now
}

// Returns the sleeps that ended at `time` or later.
pub fn History.ended_since(self, time: Duration) -> [Sleep] {
  @sleeps[@sleeps.partition_point(sleep => sleep.until < time)..]
}

// Whether the worker has been computing from `time` on, with no sleep.
pub fn History.has_run_since(self, time: Duration) -> Bool {
  @waiting_since is none and @ended_since(time).is_empty()
}

// Whether the worker has woken from a wait that lasted `length` or longer.
pub fn History.has_waited(self, length: Duration) -> Bool {
  @sleeps.any(sleep => sleep.until - sleep.from >= length)
}

// Returns how long the worker slept in the sleeps that ended from `first` to `last`.
pub fn History.slept(self, first: Duration, last: Duration) -> Duration {
  var sum = 0s
  for sleep in @ended_since(first) {
    if sleep.until <= last { sum += sleep.length }
  }

  sum
}

// Returns the sleep from which the worker last started computing, at `time` or later. If it didn't
// start, this is its last sleep.
//
// One that's seen running may still sleep for an instant before it gets going. So a later start
// only counts if the worker was seen to wait for it, or to compute for longer than its dates'
// `blur`.
pub fn History.woken_since(self, time: Duration, blur: Duration) -> Sleep? {
  var found: Sleep? = none, latest_start: Sleep? = none
  for sleep in @ended_since(time) {
    if latest_start is some(start) {
      has_computed = sleep.from - start.until > blur
        and sleep.work_before - start.work_before >= wakeups.min_computing
      if not sleep.is_for_message and (sleep.from < sleep.until or has_computed) { found = sleep }
    } else {
      found = sleep
    }

    if not sleep.is_for_message { latest_start = sleep }
  }

  found
}

// Like `woken_since`, but none if the worker didn't start.
pub fn History.start_since(self, time: Duration, blur: Duration) -> Sleep? {
  sleep = try @woken_since(time, blur)
  if sleep.is_for_message { none } else { sleep }
}
