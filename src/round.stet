// One round as it was seen, and who was last in it.
part measure, proofs/round

import ./activity { Activity }
import ./history { History, Sleep }
import ./release { Release }
import ./window { Window, spread_divisor }

// How long a worker slept before it finished. It `is_late` if it woke from more than a sample of
// that in the round's last eighth.
pub data Pauses { total: Duration, is_late: Bool }

pub type Round {
  pub readonly length: Duration,
  // When each worker stopped computing, from the round's start. For one that never slept, it's the
  // round's length.
  pub readonly finishes: List<Duration>,
  pub readonly pauses: List<Pauses>,
  // These leave out the time that went into messages while a worker was waiting.
  pub readonly activities: List<Activity>,
  // The processor time that was left out, for all the workers together.
  pub readonly message_work: Duration,
  // The longest gap between two frames in which a worker slept or woke. A gap in which nobody did
  // can't hide anything.
  pub readonly blur: Duration,
  // How many workers woke in the middle of the round, other than for a message.
  pub readonly strays: Size,
  // Whether some worker began its step when another finished, and not when the rest did.
  pub readonly is_staggered: Bool,
}
  claim @pauses.size == @finishes.size and @activities.size == @finishes.size
  claim @length >= 0s and every finish in @finishes { 0s <= finish <= @length }
  claim every pause in @pauses { pause.total >= 0s }

// The processor time that went into all the slabs.
pub fn Round.work(self) -> Duration {
  claim result == @slab_work()

  var sum = 0s
  for done in @activities { sum += done.work }

  sum
}

pub spec fn Round.slab_work(self) -> Duration { activity.total(@activities.map(done => done.work)) }

// The kernel brings a worker's processor time up to date when it sleeps, and otherwise at each
// tick.
const max_tick = 10ms

// How long the busiest worker computed. If it never slept, its count may be a tick ahead or behind.
pub fn Round.busy_time(self) -> Duration {
  claim result <= @length and every done in @activities { result >= min(done.work, @length) }

  // However long a pause makes the round, it adds no more than a tick to this.
  claim any done in @activities { result <= done.work + 10ms }

  times = @activities.map(done => {
    if done.sleeps > 0 { return done.work }
    (@length - done.queued).clamp(done.work, done.work + max_tick)
  })

  min(times.max() else panic("a round has workers"), @length)
}

// The worker finished after the other, or with it and not just after a wait that the other lacked.
spec fn Round.is_no_sooner(self, worker: Int, other: Int) -> Bool {
  require 0 <= worker < @finishes.size, 0 <= other < @finishes.size

  @finishes[worker] > @finishes[other]
    or (@finishes[worker] == @finishes[other]
      and (@pauses[other].is_late or not @pauses[worker].is_late))
}

pub spec fn Round.is_pacesetter(self, worker: Int) -> Bool {
  0 <= worker < @finishes.size and every other in 0..@finishes.size { @is_no_sooner(worker, other) }
}

// Whether the round ended when it did because of this worker. Of those that finish together, one
// that has only just woken was waiting for one that hasn't.
fn Round.sets_pace(self, worker: Size) -> Bool {
  claim result == @is_pacesetter(worker)

  own = @finishes[worker]
  for other, finish in @finishes {
    if finish > own { return false }
    if finish == own and @pauses[worker].is_late and not @pauses[other].is_late { return false }
  }

  true
}

// When a worker would have finished if it hadn't waited for the others. One that isn't last is
// waiting whenever it sleeps.
pub fn Round.unhindered_finish(self, worker: Size) -> Duration {
  require worker < @finishes.size

  // The last worker's sleeps stay in its time, and nobody else's do.
  claim if @is_pacesetter(worker) {
    result == @finishes[worker]
  } else {
    result == @finishes[worker] - @pauses[worker].total
  }

  // The next two check `is_pacesetter`, which the exact claim takes on trust, by the finishes
  // alone. A worker that finishes after all the others keeps its sleeps, whenever it slept.
  claim if every other, finish in @finishes { other == worker or finish < @finishes[worker] } {
    result == @finishes[worker]
  }

  // A worker that finishes before some other has none of its sleeps held against it.
  claim if any finish in @finishes { finish > @finishes[worker] } {
    result == @finishes[worker] - @pauses[worker].total
  }

  if @sets_pace(worker) { @finishes[worker] } else { @finishes[worker] - @pauses[worker].total }
}

pub spec fn Round.is_waited_for(self, worker: Int) -> Bool {
  @is_pacesetter(worker) and any finish in @finishes { finish < @finishes[worker] }
}

// Whether others waited for this worker until the end. Workers that finish between the same two
// samples are last together, unless that's all of them.
pub fn Round.was_last(self, worker: Size) -> Bool {
  require worker < @finishes.size

  claim result == @is_waited_for(worker)

  // This checks `is_waited_for`, which the exact claim takes on trust. However it breaks a tie,
  // nobody finishes after a worker that's last.
  claim if result {
    every finish in @finishes { finish <= @finishes[worker] }
  }

  @sets_pace(worker) and @finishes.any(finish => finish < @finishes[worker])
}
