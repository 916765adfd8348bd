// Measures a round, once a release has ended it.
part of round

// Queueing is never counted as work, and neither is what a worker did while it waited at the
// barrier.
spec fn slab_activity(history: History, has_waited: Bool) -> Activity {
  if not has_waited { return history.done }
  Activity {
    work: history.done.work - history.messages.work,
    queued: history.done.queued - history.messages.queued,
    sleeps: history.done.sleeps,
  }
}

// Adds up the messages of those of the first `count` workers that waited at the barrier.
spec fn message_work_of(window: Window, finishes: [Duration], count: Int) -> Duration {
  history = window.histories.get(count - 1) else return 0s
  earlier = message_work_of(window, finishes, count - 1)
  if finishes.get(count - 1) == window.now { earlier } else { earlier + history.messages.work }
}

// Returns the round from `opening` to the release in `window`.
pub fn Round.between(opening: Release, window: Window) -> Round {
  proved require opening.at <= window.now

  claim result.length == window.now - opening.at and result.blur == window.blur
  claim result.finishes.size == window.histories.size

  // Each worker's figures are its own, and its pauses are all of its sleeps before it finished.
  claim if finishes_in(window) returns finishes {
    every worker, history in window.histories {
      result.finishes[worker] == max(finishes[worker] - opening.at, 0s)
        and result.pauses[worker].total == history.time_asleep(opening.at, finishes[worker])
        and result.pauses[worker].is_late
          == (history.time_asleep(window.since, finishes[worker]) > window.blur)
        and result.activities[worker] == slab_activity(history, finishes[worker] != window.now)
    }
  }

  // The work that's left out of the slabs is all counted as messages.
  claim if finishes_in(window) returns finishes {
    result.message_work == message_work_of(window, finishes, window.histories.size)
  }

  // Every worker that started computing in the middle of the round is counted as a stray.
  claim result.strays >= window.histories.count(history => {
    history.has_started_between(opening.began + result.length / 8, window.since)
  })

  // Workers that don't wake in the middle of a round are never said to be out of step.
  claim if every history in window.histories {
    not history.has_woken_between(opening.began + result.length / 8, window.since)
  } {
    result.strays == 0 and not result.is_staggered
  }

  length = window.now - opening.at
  finishes = finishes_in(window)
  midway = wakeups_between(window, opening.began + length / spread_divisor, window.since, finishes)
  var activities = window.histories.map(history => history.done), message_work = 0s
  for worker, history in window.histories {
    invariant message_work == message_work_of(window, finishes, worker)

    // If a worker was computing at the end, its latest wait wasn't at the barrier.
    if finishes[worker] == window.now { continue }
    activities[worker].work -= history.messages.work
    activities[worker].queued -= history.messages.queued
    message_work += history.messages.work
  }

  Round {
    length,
    // A worker that slept through the whole round finished at its start.
    finishes: finishes.map(finish => max(finish - opening.at, 0s)),
    pauses: List.filled_by(finishes.size, worker => Pauses {
      total: window.histories[worker].slept(opening.at, finishes[worker]),
      is_late: window.histories[worker].slept(window.since, finishes[worker]) > window.blur,
    }),
    activities,
    message_work,
    blur: window.blur,
    strays: midway.count(times => not times.is_empty()),
    is_staggered: is_staggered(window, finishes, midway),
  }
}

// Returns the one worker that woke well before all the others woke together, and computed until
// they did. It may have just fallen asleep, on its way through the barrier.
fn early_riser(window: Window) -> (Size, Sleep)? {
  var woken = List<(Size, Sleep)>()
  for worker, history in window.histories {
    sleep = try history.woken_since(window.since, window.blur)
    if not sleep.is_for_message or window.is_near(sleep.until, window.now) {
      woken.push((worker, sleep))
    }
  }

  woken.sort_by(((_, sleep)) => sleep.until)
  [(worker, first), (_, second), ..] = woken else return none
  is_apart =
    not window.is_near(first.until, second.until) and window.is_near(second.until, window.now)
  stopped = window.histories[worker].waiting_since else window.now
  if is_apart and window.is_near(stopped, window.now) { (worker, first) } else { none }
}

// Returns when each worker stopped computing.
fn finishes_in(window: Window) -> List<Duration> {
  claim result.size == window.histories.size and every finish in result { finish <= window.now }

  // Only one worker's finish may be moved, and only to make it last.
  claim every worker, finish in result {
    window.is_finish(finish, worker) or every other, theirs in result {
      other == worker or (theirs <= finish and window.is_finish(theirs, other))
    }
  }

  var finishes = List.filled_by(window.histories.size, worker => window.finish_of(worker))
  (worker, sleep) = early_riser(window) else return finishes
  last = finishes.max() else panic("there's a worker")

  // If it was waiting, and woke as the last worker finished, it was the first to be released.
  if sleep.length > window.blur and window.is_near(sleep.until, last) { return finishes }

  // Otherwise it computed until the release, whose time is also known from any finish just before.
  finishes[worker] = if window.is_near(last, window.now) { last } else { window.now }
  finishes
}

// Returns the times at which each worker woke between `from` and `until`, other than for a message.
// A worker sends its messages when it finishes, or begins a wait that lasts `until` then. So a
// wakeup before that wasn't for one. Those of a very small slab are over by `from`.
fn wakeups_between(
  window: Window,
  from: Duration,
  until: Duration,
  finishes: [Duration],
) -> List<List<Duration>> {
  claim result.size == window.histories.size
  claim every worker, history in window.histories {
    (if history.has_started_between(from, until) { not result[worker].is_empty() })
      and if not history.has_woken_between(from, until) { result[worker].is_empty() }
  }

  var first_sent = until
  for worker, finish in finishes {
    history = window.histories[worker]
    sent = history.ended_since(until).first()?.from else finish
    if history.has_computed or sent > from { first_sent = min(first_sent, sent - window.blur) }
  }

  window.histories.map(history => {
    midway = history.sleeps.filter(sleep => from < sleep.until < until)
    midway
      .filter(sleep => not sleep.is_for_message or sleep.until < first_sent)
      .map(sleep => sleep.until)
  })
}

// The worker `woke` just as another finished, runs through the release, and isn't last by itself.
spec fn is_out_of_step(
  window: Window,
  worker: Int,
  finishes: [Duration],
  woke: [Duration],
) -> Bool {
  history = window.histories.get(worker) else return false
  own = finishes.get(worker) else return false
  window.samples[worker].state is :running
    and not history.has_started_since(window.since)
    and (any other, finish in finishes { other != worker and finish >= own })
    and any other, finish in finishes {
      other != worker and any time in woke { (time - finish).abs() <= window.blur }
    }
}

// A worker may wake midway from a sleep of its own. But then it starts at the release like the
// others, or else they waited for it alone. One that does neither, and woke just as another
// finished, takes its steps from that one.
fn is_staggered(window: Window, finishes: [Duration], midway: [List<Duration>]) -> Bool {
  require finishes.size == window.histories.size, midway.size == window.histories.size

  claim if every times in midway { times.is_empty() } { not result }

  // One such worker is enough.
  claim every worker, times in midway {
    if is_out_of_step(window, worker, finishes, times) { result }
  }

  began = window.first_start()
  for worker, times in midway {
    if times.is_empty() or starts_with_the_rest(window, worker) { continue }
    if finishes[worker] >= began and finishes.count(finish => finish >= began) == 1 { continue }
    for other, finish in finishes {
      if other != worker and times.any(time => window.is_near(time, finish)) { return true }
    }
  }

  false
}

// A worker that was read just before the release is only seen awake in the next frame.
fn starts_with_the_rest(window: Window, worker: Size) -> Bool {
  window.part_of(worker) is :starts(_)
    or (window.samples[worker].state is :asleep and window.next_samples[worker].state is :running)
}
