// Decides whether the wakeups in a window are a release.
//
// When the last worker reaches the barrier, those who were waiting for it all wake. That's a
// *release*. At most barriers the last worker never sleeps, so a release doesn't need everyone to
// wake. It needs nobody to sleep through it.
//
// Waiting workers may also wake before that, for the messages that the others send as they finish,
// or to compute the rest of a step once their neighbors' edges have come.
import ./history { Sleep }
import ./window { Part, Window }

// A release is `at` its last wakeup, and `began` when the first worker started computing. `seen_at`
// is the time of the frame that showed it, and `waits` has how long each worker had waited for it.
pub data Release { at: Duration, began: Duration, seen_at: Duration, waits: List<Duration> }

pub fn Release.of(window: Window, seen_at: Duration) -> Release {
  waits = List.filled_by(window.histories.size, worker => window.now - window.finish_of(worker))
  Release { at: window.now, began: window.first_start(), seen_at, waits }
}

// The reasons why a window has no release, in the order in which they're tried. The last two are
// signs of an exchange of edges that would otherwise have passed for one. Many of those in a row
// show that the workers aren't in lockstep, so the order matters.
pub table Objection | counts_as_exchange: Bool {
  nobody_woke       | false
  slept_through     | false
  handover          | false
  only_messages     | false
  too_few_woke      | false
  exchange          | true
  mid_step          | true
}

// Somebody woke, and any worker that's asleep either woke too, or fell asleep no sooner than that.
pub spec fn is_shared_wakeup(window: Window) -> Bool {
  (any history in window.histories { history.has_woken_since(window.since) })
    and every worker, history in window.histories {
      if window.samples[worker].state is :asleep and not history.has_woken_since(window.since) {
        any other in window.histories {
          any sleep in other.sleeps { window.since <= sleep.until <= history.asleep_since }
        }
      }
    }
}

// A worker that has computed goes on waiting, while two others compute straight through.
pub spec fn leaves_one_waiting(window: Window) -> Bool {
  window.histories.count(
    history => history.waiting_since is none and not history.has_woken_since(window.since)
  ) >= 2
    and any history in window.histories {
      history.has_computed and history.waiting_since is some(began) and began < window.now
    }
}

// A sleep that's shorter than this may be a worker's own affair, such as a write to a log.
const min_barrier_wait = 5ms

// Returns none if the window holds a release. `opening` is the one before, if there has been one.
pub fn objection(window: Window, opening: Release?) -> Objection? {
  claim if result is none | some(:exchange) | some(:mid_step) { is_shared_wakeup(window) }
  claim if result is none { not leaves_one_waiting(window) }

  ended = window.histories.filter_map(history => history.ended_since(window.since).first())
  first_wakeup = ended.map(sleep => sleep.until).min() else return :nobody_woke

  // That wakeup is the one which a worker that's asleep mustn't have slept through.
  prove any history in window.histories {
    any sleep in history.sleeps { window.since <= sleep.until and sleep.until == first_wakeup }
  }

  if is_slept_through(window, first_wakeup) { return :slept_through }

  parts = List.filled_by(window.histories.size, worker => window.part_of(worker))
  long = max(min_barrier_wait, window.spread)
  if is_handover(parts, first_wakeup) { return :handover }
  if is_only_messages(window, parts, long) { return :only_messages }
  if not have_enough_woken(ended, window.histories.size, long) { return :too_few_woke }
  if is_exchange(window) { return :exchange }
  if is_mid_step(window, opening) { return :mid_step }
  none
}

// Some worker has been asleep since before the first wakeup, and hasn't woken itself.
fn is_slept_through(window: Window, first_wakeup: Duration) -> Bool {
  claim result == any worker, history in window.histories {
    window.samples[worker].state is :asleep
      and history.asleep_since < first_wakeup
      and not history.has_woken_since(window.since)
  }

  for worker, history in window.histories {
    was_asleep = window.samples[worker].state is :asleep and history.asleep_since < first_wakeup
    if was_asleep and history.ended_since(window.since).is_empty() { return true }
  }

  false
}

// A handover is one worker finishing, and waking another, while a third is still computing.
fn is_handover(parts: [Part], first_wakeup: Duration) -> Bool {
  parts.has(:carries_on) and parts.any(part => part is :waits(since) and since >= first_wakeup)
}

// While a worker that has finished a `long` stretch of work goes on waiting, a release has to start
// somebody computing. If it has also waited long, the end of a sleep that may have been another's
// own isn't enough. Very small slabs need no start, since their work looks like messages too.
fn is_only_messages(window: Window, parts: [Part], long: Duration) -> Bool {
  waits_ended = parts.filter_map(part => if part is :starts(waited) { waited } else { none })
  for worker, part in parts {
    :waits(since) = part else continue
    needed = if window.now - since >= long { min_barrier_wait } else { 0s }
    is_finished = window.histories[worker].done.work >= long
    if is_finished and not waits_ended.any(waited => waited >= needed) { return true }
  }

  false
}

// Workers that arrive just before the last one may not have time to fall asleep. So it's enough
// that a majority woke, or that someone woke from a sleep so `long` that it must have been at the
// barrier. `ended` has a sleep for each worker that woke.
fn have_enough_woken(ended: [Sleep], workers: Size, long: Duration) -> Bool {
  ended.size >= min(workers - 1, workers / 2 + 1)
    or ended.any(sleep => sleep.until - sleep.from >= long)
}

// At an exchange, a worker that has been waiting goes on waiting, while others compute straight
// through. A very small slab isn't a sign of that, since it always seems to go on waiting.
fn is_exchange(window: Window) -> Bool {
  claim if leaves_one_waiting(window) { result }

  // A wakeup that leaves nobody waiting is never passed over as an exchange.
  claim if every history in window.histories { history.waiting_since is none } { not result }

  computing = window.histories.count(history => history.has_run_since(window.since))
  began = window.first_start()
  window.histories.any(history => {
    if not history.has_computed or (history.waiting_since else window.now) == window.now {
      return false
    }

    if computing > 1 { return true }

    // The last worker computes through a release too, and one that's woken there may soon be done.
    // But it's woken with the rest, and if it starts, that's on its slab and not on the end of one.
    sleep = history.woken_since(window.since, window.blur) else return true
    if sleep.is_for_message { return not window.is_near(sleep.until, began) }
    sleep.work_before >= max((history.done.work - sleep.work_before) * 2, min_barrier_wait)
  })
}

// Workers that reach a barrier at one instant all compute straight through its release. But one
// that waited for the previous release, and has waited again since, is lighter than one that
// hasn't. If both compute through a wakeup, it's doing the rest of its step.
fn is_mid_step(window: Window, opening: Release?) -> Bool {
  var computing = 0, resumed = 0
  for worker, history in window.histories {
    if not history.has_run_since(window.since) { continue }
    computing += 1

    // Before the first release it may have waited unseen, and passing one over does no harm.
    was_early = opening.map(previous => previous.waits[worker] >= min_barrier_wait) else true
    if was_early and history.has_waited(min_barrier_wait) { resumed += 1 }
  }

  0 < resumed < computing
}
