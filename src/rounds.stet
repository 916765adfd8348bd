// Finds the rounds in a stream of frames.
//
// When the last worker reaches the barrier, those who were waiting for it all wake. That's a
// *release*, and a round is the time from one release to the next. At most barriers the last worker
// never sleeps, so a release doesn't need everyone to wake. It needs nobody to sleep through it.
import ./activity { Activity }
import ./sample { Frame, Sample }

pub data Round {
  length: Duration,
  // When each worker went to sleep at the barrier, from the round's start. For one that didn't,
  // it's the round's length.
  finishes: List<Duration>,
  activities: List<Activity>,
  // The longest gap between two frames in which a worker slept or woke. A gap in which nobody did
  // can't hide anything.
  blur: Duration,
  // How many workers woke in the middle of the round, apart from either release.
  strays: Size,
}

// Wakeups count as shared if they're within this fraction of the round's length of each other, or
// are seen in neighboring frames. A barrier that wakes its workers in turn can take a while.
const spread_divisor = 8

// A sleep that has ended. Something that's seen in a frame is dated halfway to the frame before.
data Sleep { from: Duration, until: Duration }

// One worker's sleeps since the last release.
data History { sleeps: List<Sleep> = [], asleep_since: Duration = 0s }

// The kernel counts every sleep, so this also finds one that began and ended between two samples.
// The end of a stall isn't a wakeup.
fn has_woken(before: Sample, after: Sample) -> Bool {
  begun = after.sleeps - before.sleeps + if before.state is :asleep { 1 } else { 0 }
  unfinished = if after.state is :running { 0 } else { 1 }
  begun > unfinished
}

fn History.add(edit self, before: Sample, after: Sample, now: Duration) {
  was_asleep = before.state is :asleep
  woke = has_woken(before, after)
  if woke {
    @sleeps.push(Sleep { from: if was_asleep { @asleep_since } else { now }, until: now })
  }

  if woke or not was_asleep { @asleep_since = now }
}

// Returns the first sleep that ended at `time` or later.
fn History.ended_since(self, time: Duration) -> Sleep? {
  @sleeps.get(@sleeps.partition_point(sleep => sleep.until < time))
}

// A release, and the frame in which it was seen.
data Release { at: Duration, frame: Frame }

pub type Tracker {
  histories: List<History>,
  latest: Frame,
  latest_date: Duration,  // the date of what was seen in the latest frame
  release: Release? = none,
  blur: Duration = 0s,
}

pub fn Tracker.new(first: Frame) -> Tracker {
  history = History { asleep_since: first.at }
  Tracker {
    histories: List.filled(first.samples.size, history),
    latest: first,
    latest_date: first.at,
  }
}

// Returns the round that ended just before this frame, if one did. What comes before the first
// release is only part of a round, and is left out.
pub fn Tracker.add(edit self, frame: Frame) -> Round? {
  require frame.samples.size == @histories.size

  gap = frame.at - @latest.at
  now = frame.at - gap / 2
  for worker, after in frame.samples {
    before = @latest.samples[worker]
    @histories[worker].add(before, after, now)
    if (before.state, before.sleeps) != (after.state, after.sleeps) { @blur = max(@blur, gap) }
  }

  spread = (now - (@release?.at else 0s)) / spread_divisor
  shared_since = min(@latest_date, now - spread)

  // One release may be seen in two frames, since the workers aren't all read at one instant.
  is_echo = @release?.frame.at == @latest.at
  @latest = frame
  @latest_date = now
  if is_echo { @forget_sleeps() }
  if not @is_release(shared_since, spread) { return none }

  round = @release.map(opening => @round_since(opening, shared_since))
  @release = Release { at: now, frame }
  @blur = gap
  @forget_sleeps()
  round
}

fn Tracker.forget_sleeps(edit self) {
  for edit history in @histories { history.sleeps.clear() }
}

// A sleep that's shorter than this may be a worker's own affair, such as a write to a log.
const min_barrier_wait = 5ms

// Workers that arrive just before the last one may not have time to fall asleep. So it's enough
// that a majority woke, or that someone woke from a sleep so long that it must have been at the
// barrier.
fn Tracker.is_release(self, shared_since: Duration, spread: Duration) -> Bool {
  ended = @histories.filter_map(history => history.ended_since(shared_since))
  first_wakeup = ended.map(sleep => sleep.until).min() else return false
  for worker, history in @histories {
    was_asleep = @latest.samples[worker].state is :asleep and history.asleep_since < first_wakeup
    if was_asleep and history.ended_since(shared_since) is none { return false }
  }

  workers = @histories.size
  ended.size >= min(workers - 1, workers / 2 + 1)
    or ended.any(sleep => sleep.until - sleep.from >= max(min_barrier_wait, spread))
}

fn Tracker.finish_of(self, worker: Size, shared_since: Duration) -> Duration {
  history = @histories[worker]
  if history.ended_since(shared_since) is some(sleep) { return sleep.from }
  if @latest.samples[worker].state is :asleep { history.asleep_since } else { @latest_date }
}

fn Tracker.round_since(self, opening: Release, shared_since: Duration) -> Round {
  length = @latest_date - opening.at
  settled = opening.at + length / spread_divisor
  Round {
    length,
    // A worker that slept through the whole round finished at its start.
    finishes: List.filled_by(
      @histories.size,
      worker => max(@finish_of(worker, shared_since) - opening.at, 0s),
    ),
    activities: activity.between(opening.frame, @latest),
    blur: @blur,
    strays: @histories.count(
      history => history.sleeps.any(sleep => settled < sleep.until < shared_since)
    ),
  }
}

// Whether others waited for this worker until the end. Workers that finish between the same two
// samples are last together, unless that's all of them.
pub fn Round.was_last(self, worker: Size) -> Bool {
  require worker < @finishes.size

  claim if result {
    every finish in @finishes { finish <= @finishes[worker] }
  }

  claim if result {
    any finish in @finishes { finish < @finishes[worker] }
  }

  own = @finishes[worker]
  @finishes.all(finish => finish <= own) and @finishes.any(finish => finish < own)
}
