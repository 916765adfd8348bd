// What one worker has done since the last release.
//
// A worker has finished when it stops computing. It may then wake to take or pass on messages, and
// is still waiting.
import ./activity { Activity }
import ./sample { Sample }
import ./wakeups { Wakeup }

// A sleep that has ended. It's counted `from` the start of the wait that it's part of, which is
// before any messages. Something that's seen in a frame is dated halfway to the frame before.
pub data Sleep {
  from: Duration,
  until: Duration,
  is_for_message: Bool,
  length: Duration,       // how long it was seen asleep, this time alone
  work_before: Duration,  // the worker's processor time in the round so far
}

pub type History {
  pub readonly sleeps: List<Sleep> = [],
  pub readonly done: Activity = Activity {},
  // The part of that time that it spent during its latest wait.
  pub readonly messages: Activity = Activity {},
  pub readonly asleep_since: Duration,
  pub readonly waiting_since: Duration?,  // none while it's computing
  // Whether it did more than a message's work before it began to wait.
  pub readonly has_computed: Bool = false,
  pub readonly latest_date: Duration,
}
  claim @asleep_since <= @latest_date and (@waiting_since else @latest_date) <= @latest_date
  claim every sleep in @sleeps {
    sleep.from <= sleep.until <= @latest_date and sleep.length >= 0s
  }

  // A worker that last woke for a message is still in the same wait.
  claim if @sleeps.last() is some(sleep) and sleep.is_for_message { @waiting_since == sleep.from }

  // `ended_since` relies on this order.
  claim every later in 0..@sleeps.size {
    every earlier in 0..later { @sleeps[earlier].until <= @sleeps[later].until }
  }

// A round begins with each worker's slab, however small. So one that's awake counts as computing.
pub fn History.new(first: Sample, now: Duration) -> History {
  claim result.latest_date == now and result.sleeps.is_empty() and result.done == Activity {}
  claim (result.waiting_since == now) == (first.state is :asleep)

  waiting_since: Duration? = if first.state is :asleep { now } else { none }
  History { asleep_since: now, waiting_since, latest_date: now }
}

pub fn History.add(edit self, before: Sample, after: Sample, wakeup: Wakeup, now: Duration) {
  require now >= @latest_date

  claim @latest_date == now and @done.is_after(old @done, before, after)

  // Only a start ends a wait, so no message moves a worker's finish.
  claim @waiting_since
    == if wakeup is not :start and old @waiting_since is some(since) {
      some(since)
    } else if after.state is :asleep or wakeup is :message {
      some(now)
    } else {
      none
    }

  // The time that a waiting worker spends on a message is set aside, and a computing one's isn't.
  claim if old @waiting_since is not none and wakeup is not :start and old @has_computed {
    @has_computed and @messages.is_after(old @messages, before, after)
  } else if @waiting_since is not none and (old @waiting_since is none or wakeup is :start) {
    // A new wait begins with no messages.
    @messages == Activity {} and @has_computed == (@done.work >= 1ms)
  } else {
    @messages == old @messages or @messages == Activity {}
  }

  // Every wakeup is recorded, with the start of its wait and the time that it was seen asleep.
  claim if wakeup is :no_wakeup {
    @sleeps == old @sleeps
  } else {
    @sleeps.last() is some(sleep)
      and @sleeps == old @sleeps + [sleep]
      and sleep.from == (old @waiting_since else now)
      and sleep.until == now
      and sleep.work_before
        == old @done.work
          + (if before.state is :asleep { before } else { after }).work
          - before.work
      and sleep.is_for_message == (wakeup is :message)
      and sleep.length == if before.state is :asleep { now - old @asleep_since } else { 0s }
  }

  claim @asleep_since
    == if before.state is :asleep and wakeup is :no_wakeup { old @asleep_since } else { now }

  @latest_date = now
  work_before = @done.work + wakeups.work_before(before, after) - before.work
  @done.add(before, after)

  // A very small slab's work can't be told from messages, so it's all counted as the slab's.
  if @waiting_since is not none and wakeup is not :start and @has_computed {
    @messages.add(before, after)
  }

  woke = wakeup is not :no_wakeup
  if woke {
    from = @begin_waiting()
    length = if before.state is :asleep { now - @asleep_since } else { 0s }
    @sleeps.push(Sleep {
      from,
      until: now,
      is_for_message: wakeup is :message,
      length,
      work_before,
    })

    if wakeup is :start { @waiting_since = none }
  }

  if woke or before.state is not :asleep { @asleep_since = now }
  if after.state is :asleep { _ = @begin_waiting() }
}

// Returns when the wait began, which is earlier if the worker was already waiting.
fn History.begin_waiting(edit self) -> Duration {
  if @waiting_since is some(since) { return since }
  @waiting_since = @latest_date
  @messages = Activity {}
  @has_computed = @done.work >= wakeups.min_computing
  @latest_date
}

pub fn History.forget_sleeps(edit self) { @sleeps.clear() }

// Returns the sleeps that ended at `time` or later.
pub fn History.ended_since(self, time: Duration) -> [Sleep] {
  claim result == @sleeps.filter(sleep => sleep.until >= time)

  @sleeps[@sleeps.partition_point(sleep => sleep.until < time)..]
}

pub spec fn History.has_woken_since(self, time: Duration) -> Bool {
  any sleep in @sleeps { sleep.until >= time }
}

pub spec fn History.has_started_since(self, time: Duration) -> Bool {
  any sleep in @sleeps { sleep.until >= time and not sleep.is_for_message }
}

pub spec fn History.has_woken_between(self, first: Duration, last: Duration) -> Bool {
  any sleep in @sleeps { first < sleep.until < last }
}

pub spec fn History.has_started_between(self, first: Duration, last: Duration) -> Bool {
  any sleep in @sleeps { first < sleep.until < last and not sleep.is_for_message }
}

// Whether the worker has been computing from `time` on, with no sleep.
pub fn History.has_run_since(self, time: Duration) -> Bool {
  claim result == (@waiting_since is none and not @has_woken_since(time))

  @waiting_since is none and @ended_since(time).is_empty()
}

// Whether the worker has woken from a wait that lasted `length` or longer.
pub fn History.has_waited(self, length: Duration) -> Bool {
  claim result == any sleep in @sleeps { sleep.until - sleep.from >= length }

  @sleeps.any(sleep => sleep.until - sleep.from >= length)
}

pub spec fn History.time_asleep(self, first: Duration, last: Duration) -> Duration {
  ended = @sleeps.filter(sleep => sleep.until >= first).filter(sleep => sleep.until <= last)
  activity.total(ended.map(sleep => sleep.length))
}

// Returns how long the worker slept in the sleeps that ended from `first` to `last`.
pub fn History.slept(self, first: Duration, last: Duration) -> Duration {
  claim result == @time_asleep(first, last) and result >= 0s

  var sum = 0s
  ended = @ended_since(first)
  for index, sleep in ended {
    invariant sum
      == activity.total(ended[..index].filter(each => each.until <= last).map(each => each.length))

    if sleep.until <= last { sum += sleep.length }
  }

  sum
}

// Returns the sleep from which the worker last started computing, at `time` or later. If it didn't
// start, this is its last sleep.
//
// One that's seen running may still sleep for an instant before it gets going. So a later start
// only counts if the worker was seen to wait for it, or to compute for longer than its dates'
// `blur`.
pub fn History.woken_since(self, time: Duration, blur: Duration) -> Sleep? {
  claim (result is not none) == @has_woken_since(time)

  // No message hides a start, whether it comes before or after.
  claim if result is some(sleep) {
    @sleeps.has(sleep)
      and sleep.until >= time
      and if @has_started_since(time) { not sleep.is_for_message } else { sleep == @sleeps.last() }
  }

  var found: Sleep? = none, latest_start: Sleep? = none
  ended = @ended_since(time)
  for index, sleep in ended {
    invariant (found is none) == (index == 0)
    invariant (latest_start is none) == every earlier in ended[..index] { earlier.is_for_message }
    invariant if found is some(so_far) {
      ended.has(so_far)
        and if latest_start is none {
          so_far == ended[index - 1]
        } else {
          not so_far.is_for_message
        }
    }

    if latest_start is some(start) {
      has_computed = sleep.from - start.until > blur
        and sleep.work_before - start.work_before >= wakeups.min_computing
      if not sleep.is_for_message and (sleep.from < sleep.until or has_computed) { found = sleep }
    } else {
      found = sleep
    }

    if not sleep.is_for_message { latest_start = sleep }
  }

  found
}

// Like `woken_since`, but none if the worker didn't start.
pub fn History.start_since(self, time: Duration, blur: Duration) -> Sleep? {
  claim (result is not none) == @has_started_since(time)

  sleep = try @woken_since(time, blur)
  if sleep.is_for_message { none } else { sleep }
}
