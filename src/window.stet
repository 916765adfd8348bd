// The latest stretch of a watch, in which wakeups count as shared, and what each worker did in it.
//
// A barrier that wakes its workers in turn can take a while, so a release isn't an instant. A
// window takes in the last eighth of the round so far, and at least the last two frames.
import ./history { History }
import ./sample { Frame, Sample }

pub const spread_divisor = 8

pub type Window {
  pub readonly since: Duration,  // when it opens
  pub readonly now: Duration,  // when it closes, which is the date of what the latest frame shows
  pub readonly spread: Duration,  // an eighth of the round so far
  pub readonly blur: Duration,  // how far out the dates in this round may be
  // For each worker, what it has done in the round, its latest sample and the one after that.
  pub readonly histories: [History],
  pub readonly samples: [Sample],
  pub readonly next_samples: [Sample],
}
  claim @samples.size == @histories.size
  claim every history in @histories { history.latest_date == @now }

// `date_before` is that of the frame before the latest.
pub fn Window.new(
  histories: [History],
  latest: Frame,
  next: Frame,
  date_before: Duration,
  now: Duration,
  round_start: Duration,
  blur: Duration,
) -> Window {
  proved require latest.samples.size == histories.size
  proved require every history in histories { history.latest_date == now }

  spread = (now - round_start) / spread_divisor
  Window {
    since: min(date_before, now - spread),
    now,
    spread,
    blur,
    histories,
    samples: latest.samples,
    next_samples: next.samples,
  }
}

// Whether the samples can't tell two times apart.
pub fn Window.is_near(self, one: Duration, other: Duration) -> Bool { (one - other).abs() <= @blur }

// Returns when the first worker started computing, or `now` if none did.
pub fn Window.first_start(self) -> Duration {
  starts = @histories.filter_map(history => history.start_since(@since, @blur))
  starts.map(sleep => sleep.until).min() else @now
}

// What a worker does in a window. One that `carries_on` is computing, and didn't sleep.
pub type Part = starts(waited: Duration) | waits(since: Duration) | carries_on

pub fn Window.part_of(self, worker: Size) -> Part {
  history = @histories[worker]
  if history.start_since(@since, @blur) is some(sleep) { return :starts(sleep.until - sleep.from) }
  if history.waiting_since is some(since) { return :waits(since) }

  // A worker that sends a message and then sleeps may have been read in between.
  sleeps_next = @next_samples[worker].sleeps > @samples[worker].sleeps
  if sleeps_next { :waits(@now) } else { :carries_on }
}

// If the window holds a release, a worker finished when it began the wait that the release ended,
// however many messages woke it since. If it didn't start again, that's the wait that it's still
// in, and if it has none, it's now.
pub spec fn Window.is_finish(self, finish: Duration, worker: Int) -> Bool {
  history = @histories.get(worker) else return false
  if history.has_started_since(@since) {
    any sleep in history.sleeps {
      sleep.until >= @since and not sleep.is_for_message and sleep.from == finish
    }
  } else {
    finish == (history.waiting_since else @now)
  }
}

pub fn Window.finish_of(self, worker: Size) -> Duration {
  claim @is_finish(result, worker) and result <= @now

  history = @histories[worker]
  history.woken_since(@since, @blur)?.from else history.waiting_since else @now
}
