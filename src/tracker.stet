// Finds the rounds in a stream of frames.
//
// A round is the time from one release to the next. After each frame, this asks src/release.stet
// whether there has just been one, and if so, has src/measure.stet measure the round that it ends.
import ./activity
import ./history { History }
import ./release { Release }
import ./round { Round }
import ./sample { Frame, Sample }
import ./wakeups { Wakeup }
import ./window { Window }

pub type Tracker {
  histories: List<History>,
  ahead: List<Frame> = [],  // frames that wait until their wakeups can be judged
  latest: Frame,
  latest_date: Duration,  // the date of what was seen in the latest frame
  release: Release? = none,
  blur: Duration = 0s,
  // How many wakeups since the latest round would have been releases, if they weren't exchanges.
  pub readonly exchanges: Size = 0,
}
  claim @latest.samples.size == @histories.size
  claim every history in @histories { history.latest_date == @latest_date }
  claim (@release?.at else @latest_date) <= @latest_date <= @latest.at
  claim every frame in @ahead { frame.samples.size == @histories.size }

pub fn Tracker.new(first: Frame) -> Tracker {
  Tracker {
    histories: first.samples.map(sample => History.new(sample, first.at)),
    latest: first,
    latest_date: first.at,
  }
}

// Returns the rounds that this frame shows to have ended, which is a few frames after they did.
// What comes before the first release is only part of a round, and is left out.
pub fn Tracker.add(edit self, frame: Frame) -> List<Round> {
  require frame.samples.size == @histories.size

  @ahead.push(frame)
  var found = List<Round>()
  while @ahead.size >= 2 and @next_wakeups() is some(judged) {
    next = @ahead.remove(0)
    if @advance(next, judged) is some(round) { found.push(round) }
  }

  found
}

// The processor time that has gone into the round that hasn't ended.
pub fn Tracker.open_work(self) -> Duration {
  claim result == @unfinished_work()

  var sum = 0s
  for history in @histories { sum += history.done.work }

  sum
}

pub spec fn Tracker.unfinished_work(self) -> Duration {
  activity.total(@histories.map(history => history.done.work))
}

fn Tracker.next_wakeups(self) -> List<Wakeup>? {
  claim if result is some(judged) {
    judged.size == @histories.size and every worker, before in @latest.samples {
      judged[worker] == wakeups.judgment(before, @ahead.map(frame => frame.samples[worker]))
    }
  }

  var judged = List<Wakeup>()
  for worker, before in @latest.samples { judged.push(try wakeups.judge(worker, before, @ahead)) }
  judged
}

spec fn has_change(before: [Sample], after: [Sample]) -> Bool {
  any worker, now in after {
    before.get(worker) is some(was) and (was.state != now.state or was.sleeps != now.sleeps)
  }
}

// Returns the round that ended just before this frame, if one did.
fn Tracker.advance(edit self, take frame: Frame, judged: [Wakeup]) -> Round? {
  require frame.samples.size == @histories.size, frame.at >= @latest.at

  // Each round begins just where the one before it ended.
  claim match result {
    some(round) => old @release is some(opening)
      and @release?.at == @latest_date
      and round.length == @latest_date - opening.at
    none => old @release is none or @release == old @release
  }

  // A round's blur is its longest gap in which anybody slept or woke, counting the gaps at both
  // ends.
  spec last_gap = (old frame).at - (old @latest).at
  spec widest = if has_change((old @latest).samples, (old frame).samples) {
    max(old @blur, last_gap)
  } else {
    old @blur
  }

  claim match result {
    some(round) => round.blur == widest and @blur == last_gap and @exchanges == 0
    none => @blur == widest or (old @release is none and @blur == last_gap)
  }

  gap = frame.at - @latest.at
  now = frame.at - gap / 2
  for worker, after in frame.samples {
    before = @latest.samples[worker]
    @histories[worker].add(before, after, judged[worker], now)
    if (before.state, before.sleeps) != (after.state, after.sleeps) { @blur = max(@blur, gap) }
  }

  // One release may be seen in two frames, since the workers aren't all read at one instant.
  is_echo = @release?.seen_at == @latest.at
  date_before = @latest_date
  @latest = frame
  @latest_date = now
  if is_echo { @forget_sleeps() }

  recent = Window.new(@histories, @latest, @ahead[0], date_before, now, @release?.at else 0s, @blur)
  if release.objection(recent, @release) is some(reason) {
    if reason.counts_as_exchange and judged.has(:start) { @exchanges += 1 }
    return none
  }

  // No round ends while a worker sleeps on, or while one goes on waiting for two that compute.
  prove release.is_shared_wakeup(recent) and not release.leaves_one_waiting(recent)

  round = @release.map(opening => Round.between(opening, recent))
  @release = Release.of(recent, seen_at: @latest.at)
  @blur = gap
  if round is not none { @exchanges = 0 }
  @histories = @latest.samples.map(sample => History.new(sample, now))
  round
}

fn Tracker.forget_sleeps(edit self) {
  for edit history in @histories { history.forget_sleeps() }
}
