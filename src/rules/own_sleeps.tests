// The last worker's own sleep is reported, and is never promised as a saving.
import ../testing/findings { times_last }
import ../testing/lockstep { two_samples }
import ../testing/messaging { Barrier, Messaging, OwnSleep, simulation_of }
import ../testing/ranges { Lighter, Others, PercentAfter, with_heaviest }
import ../testing/reports { expect_time_after }
import ../testing/verdicts { expect_proposal, expect_rounds, expect_waits, found_in, saving_in }
import ../testing/watches { replay, report_on_sleeper, watch }

// The `sleepers` each sleep for 20 ms, after `percent` of their work.
fn sleeping(works: [Int], sleepers: [Int], percent: Int = 50) -> Messaging {
  own_sleeps = sleepers.map(worker => OwnSleep { worker, percent, length: 20ms })
  Messaging { ..simulation_of(works, :plain), own_sleeps }
}

test "the last worker's own sleep isn't promised as a saving" {
  outcome = watch(sleeping([20, 40, 20], sleepers: [1]))
  expect_rounds(outcome, 60ms, straggler: 1)
  expect_proposal(outcome, [117, 67, 116], saving_percent: 22)
}

test "a real sleep of the last worker's own isn't promised as a saving" {
  outcome = replay("sleeper")
  expect_rounds(outcome, 60ms, straggler: 1)
  expect_proposal(outcome, [117, 67, 116], saving_percent: 22)
}

test "workers that finish together keep their own sleeps" {
  expect watch(sleeping([20, 40, 60], sleepers: [1])) is :clear(_, :keep(1), _)
}

test "a sleep of its own that ends just before the round does leaves a worker last" {
  outcome = watch(sleeping([20, 40, 50], sleepers: [1], percent: 90))
  expect_rounds(outcome, 60ms, straggler: 1)
  expect_waits(outcome, [40, 0, 10])
  expect saving_in(outcome) <= 7  // It has 36.7 ms of work at best, and 20 ms of sleep.
}

type ShortSleepMs = Int where 1 <= it <= 40

test "the last worker's own sleep is never promised as a saving, wherever it falls" (
  others: Lighter,
  place: u8,
  sleep: ShortSleepMs,
  after: PercentAfter,
  barrier: Barrier,
  seed: u8,
) {
  sleeper = Int(place) % (others.size + 1)
  var works = with_heaviest(others, sleeper)
  works[sleeper] -= sleep
  percent = 100 - after

  // The sleep looks just like a barrier's if nobody waits through its end, if another worker
  // finishes just then, or if next to no work follows it.
  woke = 10us * works[sleeper] * percent + 1ms * sleep
  if others.all(work => 1ms * work + two_samples > woke) { return }
  if others.any(work => (1ms * work - woke).abs() < two_samples) { return }
  if woke + two_samples * 2 > 100ms { return }

  own_sleeps = [OwnSleep { worker: sleeper, percent, length: 1ms * sleep }]
  outcome = watch(Messaging { ..simulation_of(works, barrier), own_sleeps }, 850ms, seed)
  expect_rounds(outcome, 100ms, straggler: sleeper)
  expect found_in(outcome).round_length - found_in(outcome).workers[sleeper].finish <= 1500us
  :clear(_, :change(_, proposal), _) = outcome else return
  expect proposal.round_length >= proposal.works[sleeper] + 1ms * sleep - 1ms
}

test "a late sleeper is still last if it's seen asleep on its way through the barrier" {
  own_sleeps = [OwnSleep { worker: 0, percent: 92, length: 3ms }]
  simulation = Messaging { ..simulation_of([97, 5, 5, 5, 5], :doubling), own_sleeps }
  expect times_last(found_in(watch(simulation, 850ms, seed: 51)))[0] == 7
}

test "a late sleep, and then messages that wake all the others, don't make a release together" {
  own_sleeps = [OwnSleep { worker: 0, percent: 93, length: 1ms }]
  simulation = Messaging { ..simulation_of([99, 96, 96, 5], each(Barrier.all)), own_sleeps }
  expect_rounds(watch(simulation), 100ms, straggler: 0)
}

test "a little more work doesn't hide that the last worker sleeps for half of the round" {
  text = report_on_sleeper([20, 22, 20], OwnSleep { worker: 1, percent: 50, length: 22ms })
  expect text.contains("Everyone waits for worker 2 ") and text.contains("It has more work")
  expect_time_after("loses", text, 22ms)
}

test "I'm told if the worker that's named as last is itself kept waiting" {
  text = report_on_sleeper([20, 30, 10], OwnSleep { worker: 0, percent: 100, length: 40ms })
  expect_time_after("All of them then wait for", text, 30ms)
}

test "a sleep at the end of a step that's over before the last finish can't be seen" {
  text = report_on_sleeper([20, 50, 20], OwnSleep { worker: 0, percent: 100, length: 25ms })
  expect not text.contains("All of them")
  expect_time_after("A round would take about", text, 30ms)
}

type SleepMs = Int where 15 <= it <= 60
type Percent = Int where 1 <= it <= 100

test "a long sleep that everyone waits for is in the report, wherever it falls" (
  others: Others,
  place: u8,
  sleep: SleepMs,
  percent: Percent,
  is_at_the_end: Bool,
  barrier: Barrier,
  seed: u8,
) {
  worker = Int(place) % (others.size + 1)
  works: List<Int> =
    others[..worker].map(ms => Int(ms)) + [100 - sleep] + others[worker..].map(ms => Int(ms))
  own = OwnSleep { worker, percent: if is_at_the_end { 100 } else { percent }, length: 1ms * sleep }

  // Its end passes for a release if nobody waits through it, or if another worker finishes just
  // then.
  woke = 10us * works[worker] * own.percent + own.length
  if others.all(work => 1ms * work + 2500us > woke) { return }
  if others.any(work => (1ms * work - woke).abs() < 2500us) { return }

  // With only a few samples of work after it, it's seen one way in some rounds and one in others.
  if 95ms < woke < 99500us { return }

  text = report_on_sleeper(works, own, barrier, seed)
  if woke <= 95ms {
    expect text.contains("waits for worker {worker + 1} ") and not text.contains("All of them")
    expect_time_after("loses", text, own.length)
  } else {
    expect_time_after("All of them then wait for", text, 100ms - 1ms * (works.max() else 0))
  }
}
