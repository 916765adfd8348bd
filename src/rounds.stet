// Finds the rounds in a stream of frames.
//
// A round is the time from one release to the next. src/release.stet says which wakeups those are.
part proofs/rounds

import ./activity { Activity }
import ./history { History, Sleep }
import ./release { Release }
import ./sample { Frame, Sample }
import ./wakeups { Wakeup }
import ./window { Window, spread_divisor }

// How long a worker slept before it finished. It `is_late` if it woke from more than a sample of
// that in the round's last eighth.
pub data Pauses { total: Duration, is_late: Bool }

pub type Round {
  pub readonly length: Duration,
  // When each worker stopped computing, from the round's start. For one that never slept, it's the
  // round's length.
  pub readonly finishes: List<Duration>,
  pub readonly pauses: List<Pauses>,
  // These leave out the time that went into messages while a worker was waiting.
  pub readonly activities: List<Activity>,
  // The processor time that was left out, for all the workers together.
  pub readonly message_work: Duration,
  // The longest gap between two frames in which a worker slept or woke. A gap in which nobody did
  // can't hide anything.
  pub readonly blur: Duration,
  // How many workers woke in the middle of the round, other than for a message.
  pub readonly strays: Size,
  // Whether some worker began its step when another finished, and not when the rest did.
  pub readonly is_staggered: Bool,
}
  claim @pauses.size == @finishes.size and @activities.size == @finishes.size
  claim @length >= 0s and every finish in @finishes { 0s <= finish <= @length }
  claim every pause in @pauses { pause.total >= 0s }

pub type Tracker {
  histories: List<History>,
  ahead: List<Frame> = [],  // frames that wait until their wakeups can be judged
  latest: Frame,
  latest_date: Duration,  // the date of what was seen in the latest frame
  release: Release? = none,
  blur: Duration = 0s,
  // How many wakeups since the latest round would have been releases, if they weren't exchanges.
  pub readonly exchanges: Size = 0,
}
  claim @latest.samples.size == @histories.size
  claim every history in @histories { history.latest_date == @latest_date }
  claim (@release?.at else @latest_date) <= @latest_date <= @latest.at
  claim every frame in @ahead { frame.samples.size == @histories.size }

pub fn Tracker.new(first: Frame) -> Tracker {
  Tracker {
    histories: first.samples.map(sample => History.new(sample, first.at)),
    latest: first,
    latest_date: first.at,
  }
}

// Returns the rounds that this frame shows to have ended, which is a few frames after they did.
// What comes before the first release is only part of a round, and is left out.
pub fn Tracker.add(edit self, frame: Frame) -> List<Round> {
  require frame.samples.size == @histories.size

  @ahead.push(frame)
  var found = List<Round>()
  while @ahead.size >= 2 and @next_wakeups() is some(judged) {
    next = @ahead.remove(0)
    if @advance(next, judged) is some(round) { found.push(round) }
  }

  found
}

// The processor time that has gone into the round that hasn't ended.
pub fn Tracker.open_work(self) -> Duration {
  claim result == @unfinished_work()

  var sum = 0s
  for history in @histories { sum += history.done.work }

  sum
}

pub spec fn Tracker.unfinished_work(self) -> Duration {
  activity.total(@histories.map(history => history.done.work))
}

fn Tracker.next_wakeups(self) -> List<Wakeup>? {
  claim if result is some(judged) {
    judged.size == @histories.size and every worker, before in @latest.samples {
      judged[worker] == wakeups.judgment(before, @ahead.map(frame => frame.samples[worker]))
    }
  }

  var judged = List<Wakeup>()
  for worker, before in @latest.samples { judged.push(try wakeups.judge(worker, before, @ahead)) }
  judged
}

spec fn has_change(before: [Sample], after: [Sample]) -> Bool {
  any worker, now in after {
    before.get(worker) is some(was) and (was.state != now.state or was.sleeps != now.sleeps)
  }
}

// Returns the round that ended just before this frame, if one did.
fn Tracker.advance(edit self, take frame: Frame, judged: [Wakeup]) -> Round? {
  require frame.samples.size == @histories.size, frame.at >= @latest.at

  // Each round begins just where the one before it ended.
  claim match result {
    some(round) => old @release is some(opening)
      and @release?.at == @latest_date
      and round.length == @latest_date - opening.at
    none => old @release is none or @release == old @release
  }

  // A round's blur is its longest gap in which anybody slept or woke, counting the gaps at both
  // ends.
  spec last_gap = (old frame).at - (old @latest).at
  spec widest = if has_change((old @latest).samples, (old frame).samples) {
    max(old @blur, last_gap)
  } else {
    old @blur
  }

  claim match result {
    some(round) => round.blur == widest and @blur == last_gap and @exchanges == 0
    none => @blur == widest or (old @release is none and @blur == last_gap)
  }

  gap = frame.at - @latest.at
  now = frame.at - gap / 2
  for worker, after in frame.samples {
    before = @latest.samples[worker]
    @histories[worker].add(before, after, judged[worker], now)
    if (before.state, before.sleeps) != (after.state, after.sleeps) { @blur = max(@blur, gap) }
  }

  // One release may be seen in two frames, since the workers aren't all read at one instant.
  is_echo = @release?.seen_at == @latest.at
  date_before = @latest_date
  @latest = frame
  @latest_date = now
  if is_echo { @forget_sleeps() }

  recent = Window.new(@histories, @latest, @ahead[0], date_before, now, @release?.at else 0s, @blur)
  if release.objection(recent, @release) is some(reason) {
    if reason.counts_as_exchange and judged.has(:start) { @exchanges += 1 }
    return none
  }

  // No round ends while a worker sleeps on, or while one goes on waiting for two that compute.
  prove release.is_shared_wakeup(recent) and not release.leaves_one_waiting(recent)

  round = @release.map(opening => round_since(recent, opening))
  @release = Release.of(recent, seen_at: @latest.at)
  @blur = gap
  if round is not none { @exchanges = 0 }
  @histories = @latest.samples.map(sample => History.new(sample, now))
  round
}

fn Tracker.forget_sleeps(edit self) {
  for edit history in @histories { history.forget_sleeps() }
}

// Returns the one worker that woke well before all the others woke together, and computed until
// they did. It may have just fallen asleep, on its way through the barrier.
fn early_riser(window: Window) -> (Size, Sleep)? {
  var woken = List<(Size, Sleep)>()
  for worker, history in window.histories {
    sleep = try history.woken_since(window.since, window.blur)
    if not sleep.is_for_message or window.is_near(sleep.until, window.now) {
      woken.push((worker, sleep))
    }
  }

  woken.sort_by(((_, sleep)) => sleep.until)
  [(worker, first), (_, second), ..] = woken else return none
  is_apart =
    not window.is_near(first.until, second.until) and window.is_near(second.until, window.now)
  stopped = window.histories[worker].waiting_since else window.now
  if is_apart and window.is_near(stopped, window.now) { (worker, first) } else { none }
}

fn finishes_in(window: Window) -> List<Duration> {
  claim result.size == window.histories.size and every finish in result { finish <= window.now }

  // Only one worker's finish may be moved, and only to make it last.
  claim every worker, finish in result {
    window.is_finish(finish, worker) or every other, theirs in result {
      other == worker or (theirs <= finish and window.is_finish(theirs, other))
    }
  }

  var finishes = List.filled_by(window.histories.size, worker => window.finish_of(worker))
  (worker, sleep) = early_riser(window) else return finishes
  last = finishes.max() else panic("there's a worker")

  // If it was waiting, and woke as the last worker finished, it was the first to be released.
  if sleep.length > window.blur and window.is_near(sleep.until, last) { return finishes }

  // Otherwise it computed until the release, whose time is also known from any finish just before.
  finishes[worker] = if window.is_near(last, window.now) { last } else { window.now }
  finishes
}

// Queueing is never counted as work, and neither is what a worker did while it waited at the
// barrier.
spec fn slab_activity(history: History, has_waited: Bool) -> Activity {
  if not has_waited { return history.done }
  Activity {
    work: history.done.work - history.messages.work,
    queued: history.done.queued - history.messages.queued,
    sleeps: history.done.sleeps,
  }
}

// Adds up the messages of those of the first `count` workers that waited at the barrier.
spec fn message_work_of(window: Window, finishes: [Duration], count: Int) -> Duration {
  history = window.histories.get(count - 1) else return 0s
  earlier = message_work_of(window, finishes, count - 1)
  if finishes.get(count - 1) == window.now { earlier } else { earlier + history.messages.work }
}

fn round_since(window: Window, opening: Release) -> Round {
  proved require opening.at <= window.now

  claim result.length == window.now - opening.at and result.blur == window.blur
  claim result.finishes.size == window.histories.size

  // Each worker's figures are its own, and its pauses are all of its sleeps before it finished.
  claim if finishes_in(window) returns finishes {
    every worker, history in window.histories {
      result.finishes[worker] == max(finishes[worker] - opening.at, 0s)
        and result.pauses[worker].total == history.time_asleep(opening.at, finishes[worker])
        and result.pauses[worker].is_late
          == (history.time_asleep(window.since, finishes[worker]) > window.blur)
        and result.activities[worker] == slab_activity(history, finishes[worker] != window.now)
    }
  }

  // The work that's left out of the slabs is all counted as messages.
  claim if finishes_in(window) returns finishes {
    result.message_work == message_work_of(window, finishes, window.histories.size)
  }

  // Every worker that started computing in the middle of the round is counted as a stray.
  claim result.strays >= window.histories.count(history => {
    history.has_started_between(opening.began + result.length / 8, window.since)
  })

  // Workers that don't wake in the middle of a round are never said to be out of step.
  claim if every history in window.histories {
    not history.has_woken_between(opening.began + result.length / 8, window.since)
  } {
    result.strays == 0 and not result.is_staggered
  }

  length = window.now - opening.at
  finishes = finishes_in(window)
  midway = wakeups_between(window, opening.began + length / spread_divisor, window.since, finishes)
  var activities = window.histories.map(history => history.done), message_work = 0s
  for worker, history in window.histories {
    invariant message_work == message_work_of(window, finishes, worker)

    // If a worker was computing at the end, its latest wait wasn't at the barrier.
    if finishes[worker] == window.now { continue }
    activities[worker].work -= history.messages.work
    activities[worker].queued -= history.messages.queued
    message_work += history.messages.work
  }

  Round {
    length,
    // A worker that slept through the whole round finished at its start.
    finishes: finishes.map(finish => max(finish - opening.at, 0s)),
    pauses: List.filled_by(finishes.size, worker => Pauses {
      total: window.histories[worker].slept(opening.at, finishes[worker]),
      is_late: window.histories[worker].slept(window.since, finishes[worker]) > window.blur,
    }),
    activities,
    message_work,
    blur: window.blur,
    strays: midway.count(times => not times.is_empty()),
    is_staggered: is_staggered(window, finishes, midway),
  }
}

// Returns the times at which each worker woke between `from` and `until`, other than for a message.
// A worker sends its messages when it finishes, or begins a wait that lasts `until` then. So a
// wakeup before that wasn't for one. Those of a very small slab are over by `from`.
fn wakeups_between(
  window: Window,
  from: Duration,
  until: Duration,
  finishes: [Duration],
) -> List<List<Duration>> {
  claim result.size == window.histories.size
  claim every worker, history in window.histories {
    (if history.has_started_between(from, until) { not result[worker].is_empty() })
      and if not history.has_woken_between(from, until) { result[worker].is_empty() }
  }

  var first_sent = until
  for worker, finish in finishes {
    history = window.histories[worker]
    sent = history.ended_since(until).first()?.from else finish
    if history.has_computed or sent > from { first_sent = min(first_sent, sent - window.blur) }
  }

  window.histories.map(history => {
    midway = history.sleeps.filter(sleep => from < sleep.until < until)
    midway
      .filter(sleep => not sleep.is_for_message or sleep.until < first_sent)
      .map(sleep => sleep.until)
  })
}

// The worker `woke` just as another finished, runs through the release, and isn't last by itself.
spec fn is_out_of_step(
  window: Window,
  worker: Int,
  finishes: [Duration],
  woke: [Duration],
) -> Bool {
  history = window.histories.get(worker) else return false
  own = finishes.get(worker) else return false
  window.samples[worker].state is :running
    and not history.has_started_since(window.since)
    and (any other, finish in finishes { other != worker and finish >= own })
    and any other, finish in finishes {
      other != worker and any time in woke { (time - finish).abs() <= window.blur }
    }
}

// A worker may wake midway from a sleep of its own. But then it starts at the release like the
// others, or else they waited for it alone. One that does neither, and woke just as another
// finished, takes its steps from that one.
fn is_staggered(window: Window, finishes: [Duration], midway: [List<Duration>]) -> Bool {
  require finishes.size == window.histories.size, midway.size == window.histories.size

  claim if every times in midway { times.is_empty() } { not result }

  // One such worker is enough.
  claim every worker, times in midway {
    if is_out_of_step(window, worker, finishes, times) { result }
  }

  began = window.first_start()
  for worker, times in midway {
    if times.is_empty() or starts_with_the_rest(window, worker) { continue }
    if finishes[worker] >= began and finishes.count(finish => finish >= began) == 1 { continue }
    for other, finish in finishes {
      if other != worker and times.any(time => window.is_near(time, finish)) { return true }
    }
  }

  false
}

// A worker that was read just before the release is only seen awake in the next frame.
fn starts_with_the_rest(window: Window, worker: Size) -> Bool {
  window.part_of(worker) is :starts(_)
    or (window.samples[worker].state is :asleep and window.next_samples[worker].state is :running)
}

// The processor time that went into all the slabs.
pub fn Round.work(self) -> Duration {
  claim result == @slab_work()

  var sum = 0s
  for done in @activities { sum += done.work }

  sum
}

pub spec fn Round.slab_work(self) -> Duration { activity.total(@activities.map(done => done.work)) }

// The kernel brings a worker's processor time up to date when it sleeps, and otherwise at each
// tick.
const max_tick = 10ms

// How long the busiest worker computed. If it never slept, its count may be a tick ahead or behind.
pub fn Round.busy_time(self) -> Duration {
  claim result <= @length and every done in @activities { result >= min(done.work, @length) }

  // However long a pause makes the round, it adds no more than a tick to this.
  claim any done in @activities { result <= done.work + 10ms }

  times = @activities.map(done => {
    if done.sleeps > 0 { return done.work }
    (@length - done.queued).clamp(done.work, done.work + max_tick)
  })

  min(times.max() else panic("a round has workers"), @length)
}

// The worker finished after the other, or with it and not just after a wait that the other lacked.
spec fn Round.is_no_sooner(self, worker: Int, other: Int) -> Bool {
  require 0 <= worker < @finishes.size, 0 <= other < @finishes.size

  @finishes[worker] > @finishes[other]
    or (@finishes[worker] == @finishes[other]
      and (@pauses[other].is_late or not @pauses[worker].is_late))
}

pub spec fn Round.is_pacesetter(self, worker: Int) -> Bool {
  0 <= worker < @finishes.size and every other in 0..@finishes.size { @is_no_sooner(worker, other) }
}

// Whether the round ended when it did because of this worker. Of those that finish together, one
// that has only just woken was waiting for one that hasn't.
fn Round.sets_pace(self, worker: Size) -> Bool {
  claim result == @is_pacesetter(worker)

  own = @finishes[worker]
  for other, finish in @finishes {
    if finish > own { return false }
    if finish == own and @pauses[worker].is_late and not @pauses[other].is_late { return false }
  }

  true
}

// When a worker would have finished if it hadn't waited for the others. One that isn't last is
// waiting whenever it sleeps.
pub fn Round.unhindered_finish(self, worker: Size) -> Duration {
  require worker < @finishes.size

  // The last worker's sleeps stay in its time, and nobody else's do.
  claim if @is_pacesetter(worker) {
    result == @finishes[worker]
  } else {
    result == @finishes[worker] - @pauses[worker].total
  }

  // That's so for a worker that finishes after all the others, whenever it slept.
  claim if every other, finish in @finishes { other == worker or finish < @finishes[worker] } {
    result == @finishes[worker]
  }

  // A worker that finishes before some other has none of its sleeps held against it.
  claim if any finish in @finishes { finish > @finishes[worker] } {
    result == @finishes[worker] - @pauses[worker].total
  }

  if @sets_pace(worker) { @finishes[worker] } else { @finishes[worker] - @pauses[worker].total }
}

pub spec fn Round.is_waited_for(self, worker: Int) -> Bool {
  @is_pacesetter(worker) and any finish in @finishes { finish < @finishes[worker] }
}

// Whether others waited for this worker until the end. Workers that finish between the same two
// samples are last together, unless that's all of them.
pub fn Round.was_last(self, worker: Size) -> Bool {
  require worker < @finishes.size

  claim result == @is_waited_for(worker)

  claim if result {
    every finish in @finishes { finish <= @finishes[worker] }
  }

  claim if result {
    any finish in @finishes { finish < @finishes[worker] }
  }

  @sets_pace(worker) and @finishes.any(finish => finish < @finishes[worker])
}
