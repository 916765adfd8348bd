// Finds the rounds in a stream of frames.
//
// When the last worker reaches the barrier, those who were waiting for it all wake. That's a
// *release*, and a round is the time from one release to the next. At most barriers the last worker
// never sleeps, so a release doesn't need everyone to wake. It needs nobody to sleep through it.
//
// Waiting workers may also wake before that, for the messages that the others send as they finish,
// or to compute the rest of a step once their neighbors' edges have come.
part proofs/rounds

import ./activity { Activity }
import ./history { History, Sleep }
import ./sample { Frame, Sample }
import ./wakeups { Wakeup }

// How long a worker slept before it finished. It `is_late` if it woke from more than a sample of
// that in the round's last eighth.
pub data Pauses { total: Duration, is_late: Bool }

pub type Round {
  pub readonly length: Duration,
  // When each worker stopped computing, from the round's start. For one that never slept, it's the
  // round's length.
  pub readonly finishes: List<Duration>,
  pub readonly pauses: List<Pauses>,
  // These leave out the time that went into messages while a worker was waiting.
  pub readonly activities: List<Activity>,
  // The processor time that was left out, for all the workers together.
  pub readonly message_work: Duration,
  // The longest gap between two frames in which a worker slept or woke. A gap in which nobody did
  // can't hide anything.
  pub readonly blur: Duration,
  // How many workers woke in the middle of the round, other than for a message.
  pub readonly strays: Size,
  // Whether some worker began its step when another finished, and not when the rest did.
  pub readonly is_staggered: Bool,
}
  claim @pauses.size == @finishes.size and @activities.size == @finishes.size
  claim @length >= 0s and every finish in @finishes { 0s <= finish <= @length }
  claim every pause in @pauses { pause.total >= 0s }

// Wakeups count as shared if they're within this fraction of the round's length of each other, or
// are seen in neighboring frames. A barrier that wakes its workers in turn can take a while.
const spread_divisor = 8

// A release is `at` its last wakeup, and `began` when the first worker started computing. `seen_at`
// is the time of the frame that showed it, and `waits` has how long each worker had waited for it.
data Release { at: Duration, began: Duration, seen_at: Duration, waits: List<Duration> }

pub type Tracker {
  histories: List<History>,
  ahead: List<Frame> = [],  // frames that wait until their wakeups can be judged
  latest: Frame,
  latest_date: Duration,  // the date of what was seen in the latest frame
  release: Release? = none,
  blur: Duration = 0s,
  // How many wakeups since the latest round would have been releases, if they weren't exchanges.
  pub readonly exchanges: Size = 0,
}
  claim @latest.samples.size == @histories.size
  claim every history in @histories { history.latest_date == @latest_date }
  claim (@release?.at else @latest_date) <= @latest_date <= @latest.at
  claim every frame in @ahead { frame.samples.size == @histories.size }

pub fn Tracker.new(first: Frame) -> Tracker {
  Tracker {
    histories: first.samples.map(sample => History.new(sample, first.at)),
    latest: first,
    latest_date: first.at,
  }
}

// Returns the rounds that this frame shows to have ended, which is a few frames after they did.
// What comes before the first release is only part of a round, and is left out.
pub fn Tracker.add(edit self, frame: Frame) -> List<Round> {
  require frame.samples.size == @histories.size

  @ahead.push(frame)
  var found = List<Round>()
  while @ahead.size >= 2 and @next_wakeups() is some(judged) {
    next = @ahead.remove(0)
    if @advance(next, judged) is some(round) { found.push(round) }
  }

  found
}

// The processor time that has gone into the round that hasn't ended.
pub fn Tracker.open_work(self) -> Duration {
  claim result == @unfinished_work()

  var sum = 0s
  for history in @histories { sum += history.done.work }

  sum
}

pub spec fn Tracker.unfinished_work(self) -> Duration {
  activity.total(@histories.map(history => history.done.work))
}

fn Tracker.next_wakeups(self) -> List<Wakeup>? {
  claim if result is some(judged) {
    judged.size == @histories.size and every worker, before in @latest.samples {
      judged[worker] == wakeups.judgment(before, @ahead.map(frame => frame.samples[worker]))
    }
  }

  var judged = List<Wakeup>()
  for worker, before in @latest.samples { judged.push(try wakeups.judge(worker, before, @ahead)) }
  judged
}

spec fn has_change(before: [Sample], after: [Sample]) -> Bool {
  any worker, now in after {
    before.get(worker) is some(was) and (was.state != now.state or was.sleeps != now.sleeps)
  }
}

// Returns the round that ended just before this frame, if one did.
fn Tracker.advance(edit self, take frame: Frame, judged: [Wakeup]) -> Round? {
  require frame.samples.size == @histories.size, frame.at >= @latest.at

  // Each round begins just where the one before it ended.
  claim match result {
    some(round) => old @release is some(opening)
      and @release?.at == @latest_date
      and round.length == @latest_date - opening.at
    none => old @release is none or @release == old @release
  }

  // A round's blur is its longest gap in which anybody slept or woke, counting the gaps at both
  // ends.
  spec last_gap = (old frame).at - (old @latest).at
  spec widest = if has_change((old @latest).samples, (old frame).samples) {
    max(old @blur, last_gap)
  } else {
    old @blur
  }

  claim match result {
    some(round) => round.blur == widest and @blur == last_gap and @exchanges == 0
    none => @blur == widest or (old @release is none and @blur == last_gap)
  }

  gap = frame.at - @latest.at
  now = frame.at - gap / 2
  for worker, after in frame.samples {
    before = @latest.samples[worker]
    @histories[worker].add(before, after, judged[worker], now)
    if (before.state, before.sleeps) != (after.state, after.sleeps) { @blur = max(@blur, gap) }
  }

  spread = (now - (@release?.at else 0s)) / spread_divisor
  shared_since = min(@latest_date, now - spread)

  // One release may be seen in two frames, since the workers aren't all read at one instant.
  is_echo = @release?.seen_at == @latest.at
  @latest = frame
  @latest_date = now
  if is_echo { @forget_sleeps() }
  if not @could_be_release(shared_since, spread) { return none }
  if @is_exchange(shared_since) or @is_mid_step(shared_since) {
    if judged.has(:start) { @exchanges += 1 }
    return none
  }

  // No round ends while a worker sleeps on, or while one goes on waiting for two that compute.
  prove @is_shared_wakeup(shared_since) and not @leaves_one_waiting(shared_since)

  round = @release.map(opening => @round_since(opening, shared_since))
  waits = List.filled_by(@histories.size, worker => now - @finish_of(worker, shared_since))
  @release = Release { at: now, began: @first_start(shared_since), seen_at: @latest.at, waits }
  @blur = gap
  if round is not none { @exchanges = 0 }
  @histories = @latest.samples.map(sample => History.new(sample, now))
  round
}

fn Tracker.forget_sleeps(edit self) {
  for edit history in @histories { history.forget_sleeps() }
}

// Returns when the release in the latest frame began.
fn Tracker.first_start(self, shared_since: Duration) -> Duration {
  starts = @histories.filter_map(history => history.start_since(shared_since, @blur))
  starts.map(sleep => sleep.until).min() else @latest_date
}

// A sleep that's shorter than this may be a worker's own affair, such as a write to a log.
const min_barrier_wait = 5ms

// Somebody woke, and any worker that's asleep either woke too, or fell asleep no sooner than that.
spec fn Tracker.is_shared_wakeup(self, since: Duration) -> Bool {
  (any history in @histories { history.has_woken_since(since) })
    and every worker, history in @histories {
      if @latest.samples[worker].state is :asleep and not history.has_woken_since(since) {
        any other in @histories {
          any sleep in other.sleeps { since <= sleep.until <= history.asleep_since }
        }
      }
    }
}

// Workers that arrive just before the last one may not have time to fall asleep. So it's enough
// that a majority woke, or that someone woke from a sleep so long that it must have been at the
// barrier.
fn Tracker.could_be_release(self, shared_since: Duration, spread: Duration) -> Bool {
  claim if result { @is_shared_wakeup(shared_since) }

  ended = @histories.filter_map(history => history.ended_since(shared_since).first())
  first_wakeup = ended.map(sleep => sleep.until).min() else return false
  for worker, history in @histories {
    was_asleep = @latest.samples[worker].state is :asleep and history.asleep_since < first_wakeup
    if was_asleep and history.ended_since(shared_since).is_empty() { return false }
  }

  long = max(min_barrier_wait, spread)
  parts = List.filled_by(@histories.size, worker => @part_of(worker, shared_since))
  if is_handover(parts, first_wakeup) or @is_only_messages(parts, long) { return false }

  workers = @histories.size
  ended.size >= min(workers - 1, workers / 2 + 1)
    or ended.any(sleep => sleep.until - sleep.from >= long)
}

// What a worker does at a wakeup that may be a release. One that `carries_on` is computing, and
// didn't sleep.
type Part = starts(waited: Duration) | waits(since: Duration) | carries_on

fn Tracker.part_of(self, worker: Size, shared_since: Duration) -> Part {
  history = @histories[worker]
  if history.start_since(shared_since, @blur) is some(sleep) {
    return :starts(sleep.until - sleep.from)
  }

  if history.waiting_since is some(since) { return :waits(since) }

  // A worker that sends a message and then sleeps may have been read in between.
  sleeps_next = @ahead[0].samples[worker].sleeps > @latest.samples[worker].sleeps
  if sleeps_next { :waits(@latest_date) } else { :carries_on }
}

// A handover is one worker finishing, and waking another, while a third is still computing.
fn is_handover(parts: [Part], first_wakeup: Duration) -> Bool {
  parts.has(:carries_on) and parts.any(part => part is :waits(since) and since >= first_wakeup)
}

spec fn Tracker.leaves_one_waiting(self, since: Duration) -> Bool {
  @histories.count(history => history.waiting_since is none and not history.has_woken_since(since))
      >= 2
    and any history in @histories {
      history.has_computed and history.waiting_since is some(began) and began < @latest_date
    }
}

// At an exchange, a worker that has been waiting goes on waiting, while others compute straight
// through. A very small slab isn't a sign of that, since it always seems to go on waiting.
fn Tracker.is_exchange(self, shared_since: Duration) -> Bool {
  claim if @leaves_one_waiting(shared_since) { result }

  // A wakeup that leaves nobody waiting is never passed over as an exchange.
  claim if every history in @histories { history.waiting_since is none } { not result }

  computing = @histories.count(history => history.has_run_since(shared_since))
  began = @first_start(shared_since)
  @histories.any(history => {
    if not history.has_computed or (history.waiting_since else @latest_date) == @latest_date {
      return false
    }

    if computing > 1 { return true }

    // The last worker computes through a release too, and one that's woken there may soon be done.
    // But it's woken with the rest, and if it starts, that's on its slab and not on the end of one.
    sleep = history.woken_since(shared_since, @blur) else return true
    if sleep.is_for_message { return not @is_near(sleep.until, began) }
    sleep.work_before >= max((history.done.work - sleep.work_before) * 2, min_barrier_wait)
  })
}

// Workers that reach a barrier at one instant all compute straight through its release. But one
// that waited for the previous release, and has waited again since, is lighter than one that
// hasn't. If both compute through a wakeup, it's doing the rest of its step.
fn Tracker.is_mid_step(self, shared_since: Duration) -> Bool {
  var computing = 0, resumed = 0
  for worker, history in @histories {
    if not history.has_run_since(shared_since) { continue }
    computing += 1

    // Before the first release it may have waited unseen, and passing one over does no harm.
    was_early = @release.map(opening => opening.waits[worker] >= min_barrier_wait) else true
    if was_early and history.has_waited(min_barrier_wait) { resumed += 1 }
  }

  0 < resumed < computing
}

// Whether the samples can't tell two times apart.
fn Tracker.is_near(self, one: Duration, other: Duration) -> Bool { (one - other).abs() <= @blur }

// While a worker that has finished a `long` stretch of work goes on waiting, a release has to start
// somebody computing. If it has also waited long, the end of a sleep that may have been another's
// own isn't enough. Very small slabs need no start, since their work looks like messages too.
fn Tracker.is_only_messages(self, parts: [Part], long: Duration) -> Bool {
  waits_ended = parts.filter_map(part => if part is :starts(waited) { waited } else { none })
  for worker, part in parts {
    :waits(since) = part else continue
    needed = if @latest_date - since >= long { min_barrier_wait } else { 0s }
    is_finished = @histories[worker].done.work >= long
    if is_finished and not waits_ended.any(waited => waited >= needed) { return true }
  }

  false
}

// A worker finished when it began the wait that the release ended, however many messages woke it
// since. If it didn't start again, that's the wait that it's still in, and if it has none, it's
// now.
spec fn Tracker.is_finish(self, finish: Duration, worker: Int, since: Duration) -> Bool {
  history = @histories.get(worker) else return false
  if history.has_started_since(since) {
    any sleep in history.sleeps {
      sleep.until >= since and not sleep.is_for_message and sleep.from == finish
    }
  } else {
    finish == (history.waiting_since else @latest_date)
  }
}

fn Tracker.finish_of(self, worker: Size, shared_since: Duration) -> Duration {
  claim @is_finish(result, worker, shared_since) and result <= @latest_date

  history = @histories[worker]
  history.woken_since(shared_since, @blur)?.from else history.waiting_since else @latest_date
}

// Returns the one worker that woke well before all the others woke together, and computed until
// they did. It may have just fallen asleep, on its way through the barrier.
fn Tracker.early_riser(self, shared_since: Duration) -> (Size, Sleep)? {
  var woken = List<(Size, Sleep)>()
  for worker, history in @histories {
    sleep = try history.woken_since(shared_since, @blur)
    if not sleep.is_for_message or @is_near(sleep.until, @latest_date) {
      woken.push((worker, sleep))
    }
  }

  woken.sort_by(((_, sleep)) => sleep.until)
  [(worker, first), (_, second), ..] = woken else return none
  is_apart = not @is_near(first.until, second.until) and @is_near(second.until, @latest_date)
  stopped = @histories[worker].waiting_since else @latest_date
  if is_apart and @is_near(stopped, @latest_date) { (worker, first) } else { none }
}

fn Tracker.finishes(self, shared_since: Duration) -> List<Duration> {
  claim result.size == @histories.size and every finish in result { finish <= @latest_date }

  // Only one worker's finish may be moved, and only to make it last.
  claim every worker, finish in result {
    @is_finish(finish, worker, shared_since) or every other, theirs in result {
      other == worker or (theirs <= finish and @is_finish(theirs, other, shared_since))
    }
  }

  var finishes = List.filled_by(@histories.size, worker => @finish_of(worker, shared_since))
  (worker, sleep) = @early_riser(shared_since) else return finishes
  last = finishes.max() else panic("there's a worker")

  // If it was waiting, and woke as the last worker finished, it was the first to be released.
  if sleep.length > @blur and @is_near(sleep.until, last) { return finishes }

  // Otherwise it computed until the release, whose time is also known from any finish just before.
  finishes[worker] = if @is_near(last, @latest_date) { last } else { @latest_date }
  finishes
}

// Queueing is never counted as work, and neither is what a worker did while it waited at the
// barrier.
spec fn slab_activity(history: History, has_waited: Bool) -> Activity {
  if not has_waited { return history.done }
  Activity {
    work: history.done.work - history.messages.work,
    queued: history.done.queued - history.messages.queued,
    sleeps: history.done.sleeps,
  }
}

// Adds up the messages of those of the first `count` workers that waited at the barrier.
spec fn Tracker.message_work_of(self, finishes: [Duration], count: Int) -> Duration {
  history = @histories.get(count - 1) else return 0s
  earlier = @message_work_of(finishes, count - 1)
  if finishes.get(count - 1) == @latest_date { earlier } else { earlier + history.messages.work }
}

fn Tracker.round_since(self, opening: Release, shared_since: Duration) -> Round {
  proved require opening.at <= @latest_date

  claim result.length == @latest_date - opening.at and result.blur == @blur
  claim result.finishes.size == @histories.size

  // Each worker's figures are its own, and its pauses are all of its sleeps before it finished.
  claim if @finishes(shared_since) returns finishes {
    every worker, history in @histories {
      result.finishes[worker] == max(finishes[worker] - opening.at, 0s)
        and result.pauses[worker].total == history.time_asleep(opening.at, finishes[worker])
        and result.pauses[worker].is_late
          == (history.time_asleep(shared_since, finishes[worker]) > @blur)
        and result.activities[worker] == slab_activity(history, finishes[worker] != @latest_date)
    }
  }

  // The work that's left out of the slabs is all counted as messages.
  claim if @finishes(shared_since) returns finishes {
    result.message_work == @message_work_of(finishes, @histories.size)
  }

  // Every worker that started computing in the middle of the round is counted as a stray.
  claim result.strays >= @histories.count(history => {
    history.has_started_between(opening.began + result.length / 8, shared_since)
  })

  // Workers that don't wake in the middle of a round are never said to be out of step.
  claim if every history in @histories {
    not history.has_woken_between(opening.began + result.length / 8, shared_since)
  } {
    result.strays == 0 and not result.is_staggered
  }

  length = @latest_date - opening.at
  finishes = @finishes(shared_since)
  midway = @wakeups_between(opening.began + length / spread_divisor, shared_since, finishes)
  var activities = @histories.map(history => history.done), message_work = 0s
  for worker, history in @histories {
    invariant message_work == @message_work_of(finishes, worker)

    // If a worker was computing at the end, its latest wait wasn't at the barrier.
    if finishes[worker] == @latest_date { continue }
    activities[worker].work -= history.messages.work
    activities[worker].queued -= history.messages.queued
    message_work += history.messages.work
  }

  Round {
    length,
    // A worker that slept through the whole round finished at its start.
    finishes: finishes.map(finish => max(finish - opening.at, 0s)),
    pauses: List.filled_by(finishes.size, worker => Pauses {
      total: @histories[worker].slept(opening.at, finishes[worker]),
      is_late: @histories[worker].slept(shared_since, finishes[worker]) > @blur,
    }),
    activities,
    message_work,
    blur: @blur,
    strays: midway.count(times => not times.is_empty()),
    is_staggered: @is_staggered(shared_since, finishes, midway),
  }
}

// Returns the times at which each worker woke between `from` and `until`, other than for a message.
// A worker sends its messages when it finishes, or begins a wait that lasts `until` then. So a
// wakeup before that wasn't for one. Those of a very small slab are over by `from`.
fn Tracker.wakeups_between(
  self,
  from: Duration,
  until: Duration,
  finishes: [Duration],
) -> List<List<Duration>> {
  claim result.size == @histories.size
  claim every worker, history in @histories {
    (if history.has_started_between(from, until) { not result[worker].is_empty() })
      and if not history.has_woken_between(from, until) { result[worker].is_empty() }
  }

  var first_sent = until
  for worker, finish in finishes {
    history = @histories[worker]
    sent = history.ended_since(until).first()?.from else finish
    if history.has_computed or sent > from { first_sent = min(first_sent, sent - @blur) }
  }

  @histories.map(history => {
    midway = history.sleeps.filter(sleep => from < sleep.until < until)
    midway
      .filter(sleep => not sleep.is_for_message or sleep.until < first_sent)
      .map(sleep => sleep.until)
  })
}

// The worker `woke` just as another finished, runs through the release, and isn't last by itself.
spec fn Tracker.is_out_of_step(
  self,
  worker: Int,
  since: Duration,
  finishes: [Duration],
  woke: [Duration],
) -> Bool {
  history = @histories.get(worker) else return false
  own = finishes.get(worker) else return false
  @latest.samples[worker].state is :running
    and not history.has_started_since(since)
    and (any other, finish in finishes { other != worker and finish >= own })
    and any other, finish in finishes {
      other != worker and any time in woke { (time - finish).abs() <= @blur }
    }
}

// A worker may wake midway from a sleep of its own. But then it starts at the release like the
// others, or else they waited for it alone. One that does neither, and woke just as another
// finished, takes its steps from that one.
fn Tracker.is_staggered(
  self,
  shared_since: Duration,
  finishes: [Duration],
  midway: [List<Duration>],
) -> Bool {
  require finishes.size == @histories.size, midway.size == @histories.size

  claim if every times in midway { times.is_empty() } { not result }

  // One such worker is enough.
  claim every worker, times in midway {
    if @is_out_of_step(worker, shared_since, finishes, times) { result }
  }

  began = @first_start(shared_since)
  for worker, times in midway {
    if times.is_empty() or @starts_with_the_rest(worker, shared_since) { continue }
    if finishes[worker] >= began and finishes.count(finish => finish >= began) == 1 { continue }
    for other, finish in finishes {
      if other != worker and times.any(time => @is_near(time, finish)) { return true }
    }
  }

  false
}

// A worker that was read just before the release is only seen awake in the next frame.
fn Tracker.starts_with_the_rest(self, worker: Size, shared_since: Duration) -> Bool {
  @part_of(worker, shared_since) is :starts(_)
    or (@latest.samples[worker].state is :asleep and @ahead[0].samples[worker].state is :running)
}

// The processor time that went into all the slabs.
pub fn Round.work(self) -> Duration {
  claim result == @slab_work()

  var sum = 0s
  for done in @activities { sum += done.work }

  sum
}

pub spec fn Round.slab_work(self) -> Duration { activity.total(@activities.map(done => done.work)) }

// The kernel brings a worker's processor time up to date when it sleeps, and otherwise at each
// tick.
const max_tick = 10ms

// How long the busiest worker computed. If it never slept, its count may be a tick ahead or behind.
pub fn Round.busy_time(self) -> Duration {
  claim result <= @length and every done in @activities { result >= min(done.work, @length) }

  // However long a pause makes the round, it adds no more than a tick to this.
  claim any done in @activities { result <= done.work + 10ms }

  times = @activities.map(done => {
    if done.sleeps > 0 { return done.work }
    (@length - done.queued).clamp(done.work, done.work + max_tick)
  })

  min(times.max() else panic("a round has workers"), @length)
}

// The worker finished after the other, or with it and not just after a wait that the other lacked.
spec fn Round.is_no_sooner(self, worker: Int, other: Int) -> Bool {
  require 0 <= worker < @finishes.size, 0 <= other < @finishes.size

  @finishes[worker] > @finishes[other]
    or (@finishes[worker] == @finishes[other]
      and (@pauses[other].is_late or not @pauses[worker].is_late))
}

pub spec fn Round.is_pacesetter(self, worker: Int) -> Bool {
  0 <= worker < @finishes.size and every other in 0..@finishes.size { @is_no_sooner(worker, other) }
}

// Whether the round ended when it did because of this worker. Of those that finish together, one
// that has only just woken was waiting for one that hasn't.
fn Round.sets_pace(self, worker: Size) -> Bool {
  claim result == @is_pacesetter(worker)

  own = @finishes[worker]
  for other, finish in @finishes {
    if finish > own { return false }
    if finish == own and @pauses[worker].is_late and not @pauses[other].is_late { return false }
  }

  true
}

// When a worker would have finished if it hadn't waited for the others. One that isn't last is
// waiting whenever it sleeps.
pub fn Round.unhindered_finish(self, worker: Size) -> Duration {
  require worker < @finishes.size

  // The last worker's sleeps stay in its time, and nobody else's do.
  claim if @is_pacesetter(worker) {
    result == @finishes[worker]
  } else {
    result == @finishes[worker] - @pauses[worker].total
  }

  // That's so for a worker that finishes after all the others, whenever it slept.
  claim if every other, finish in @finishes { other == worker or finish < @finishes[worker] } {
    result == @finishes[worker]
  }

  // A worker that finishes before some other has none of its sleeps held against it.
  claim if any finish in @finishes { finish > @finishes[worker] } {
    result == @finishes[worker] - @pauses[worker].total
  }

  if @sets_pace(worker) { @finishes[worker] } else { @finishes[worker] - @pauses[worker].total }
}

pub spec fn Round.is_waited_for(self, worker: Int) -> Bool {
  @is_pacesetter(worker) and any finish in @finishes { finish < @finishes[worker] }
}

// Whether others waited for this worker until the end. Workers that finish between the same two
// samples are last together, unless that's all of them.
pub fn Round.was_last(self, worker: Size) -> Bool {
  require worker < @finishes.size

  claim result == @is_waited_for(worker)

  claim if result {
    every finish in @finishes { finish <= @finishes[worker] }
  }

  claim if result {
    any finish in @finishes { finish < @finishes[worker] }
  }

  @sets_pace(worker) and @finishes.any(finish => finish < @finishes[worker])
}
