// An exchange of edges partway through a step doesn't end a round, and the wait for it is never
// held against a worker.
import ../verdict { Verdict }
import ../testing/findings { times_last }
import ../testing/lockstep { two_samples }
import ../testing/messaging { Barrier, Messaging, exchanging, orders_of, simulation_of }
import ../testing/ranges { Lighter, PercentAfter, with_heaviest }
import ../testing/verdicts { expect_proposal, expect_rounds, expect_waits, found_in, saving_in }
import ../testing/watches { replay, watch }

test "an exchange that starts one worker and leaves another waiting doesn't split the round" {
  expect_rounds(watch(exchanging([60, 80, 40, 100])), 100ms, straggler: 3)
}

// One worker's step: it `sends` its edges, `resumes` once it has its neighbors', and `finishes`.
// It `wakes` for each of theirs that wasn't sent before its own.
data Step { sends: Duration, wakes: List<Duration>, resumes: Duration, finishes: Duration }

fn steps_of(works: [Int], percent: Int) -> List<Step> {
  all_sends = works.map(work => 10us * work * percent)
  List.filled_by(works.size, worker => {
    sends = all_sends[worker]
    neighbors = [worker - 1, worker + 1].filter_map(other => all_sends.get(other))
    wakes = neighbors.filter(time => time >= sends)
    resumes = wakes.max() else sends
    Step { sends, wakes, resumes, finishes: resumes + 1ms * works[worker] - sends }
  })
}

fn do_many_wake(steps: [Step]) -> Bool {
  steps.count(step => not step.wakes.is_empty()) * 2 >= steps.size
}

fn Step.waits_through(self, time: Duration) -> Bool {
  @sends + two_samples < time < @resumes - two_samples or @finishes + two_samples < time
}

// A barrier may take an eighth of a round to wake its workers.
fn Step.woke_just_before(self, time: Duration) -> Bool {
  @wakes.any(woke => time - time / 8 - two_samples <= woke <= time + two_samples)
}

fn Step.computes_through(self, time: Duration) -> Bool {
  time + two_samples < @finishes and not @waits_through(time) and not @woke_just_before(time)
}

// A wakeup looks just like a barrier's if it leaves nobody waiting. So it may if only one worker
// computes through it, and those that it leaves waiting have just been woken too.
fn seems_two_barriers(steps: [Step], barrier: Barrier) -> Bool {
  woken = steps.filter(step => not step.wakes.is_empty())
  woken.map(step => step.resumes).any(time => {
    waiting = steps.filter(step => step.waits_through(time))
    computing = steps.count(step => step.computes_through(time))

    // A worker that finishes at once may wake the rest with the barrier's messages.
    is_passed_on = barrier is not :plain
      and woken.any(step => step.woke_just_before(time) and step.finishes < time + two_samples)
    were_woken = is_passed_on or waiting.all(step => step.woke_just_before(time))

    // One that has hardly computed yet passes for a very small slab.
    waiting.all(step => step.sends < two_samples and step.woke_just_before(time))
      or (computing <= 1 and were_woken)
  })
}

// Watches workers that exchange edges partway through a step of 100 ms. Returns none only in the
// two cases where LIMITS.md doesn't promise the true rounds.
fn watch_exchange(works: [Int], percent: Int, barrier: Barrier, seed: Int) -> Verdict? {
  steps = steps_of(works, percent)
  if seems_two_barriers(steps, barrier) { return none }

  outcome = watch(Messaging { ..exchanging(works, percent), barrier }, 850ms, seed)
  if do_many_wake(steps) and outcome == :unclear(:not_in_lockstep) { none } else { outcome }
}

test "an exchange partway through a step doesn't end a round while somebody goes on waiting" (
  others: Lighter,
  place: u8,
  after: PercentAfter,
  barrier: Barrier,
  seed: u8,
) {
  works = with_heaviest(others, Int(place) % (others.size + 1))
  outcome = watch_exchange(works, 100 - after, barrier, seed) else return
  expect (found_in(outcome).round_length - 100ms).abs() <= 1ms

  // A round is left out if half of the workers are seen to wake partway through it.
  if not do_many_wake(steps_of(works, 100 - after)) { expect found_in(outcome).round_count == 7 }
}

test "an exchange doesn't split the round in any order of four slabs" {
  works = each(orders_of([40, 60, 80, 100]))
  outcome = watch_exchange(works, each(50, 90), :plain, seed: 0) else return
  expect (found_in(outcome).round_length - 100ms).abs() <= 1ms
}

test "a worker that has just done the rest of its step, and is waiting again, hasn't started another" {
  expect_rounds(watch(exchanging([20, 95, 100, 60])), 100ms, straggler: 2)
}

test "a message that follows an exchange doesn't make it a release" {
  simulation = Messaging { ..exchanging([60, 40, 100, 80]), barrier: each(Barrier.all) }
  expect_rounds(watch(simulation), 100ms, straggler: 2)
}

test "a worker that woke for its edges, and is seen starting a frame late, isn't out of step" {
  simulation = Messaging { ..exchanging([87, 9, 76, 5, 100], percent: 89), barrier: :doubling }
  expect found_in(watch(simulation, 850ms, seed: 66)).round_count == 7
}

test "a short watch of steps with an exchange is only too short" {
  expect watch(exchanging([60, 80, 40, 100]), 295ms) == :unclear(:too_few)
}

test "a wait for a neighbor's edges is waiting, and isn't held against more rows" {
  outcome = watch(exchanging([40, 80, 100, 60]))
  expect_rounds(outcome, 100ms, straggler: 2)
  expect_waits(outcome, [60, 20, 0, 40])
  expect_proposal(outcome, [137, 83, 70, 110], saving_percent: 30)
}

test "a real wait for a neighbor's edges isn't held against more rows" {
  outcome = replay("partway")
  expect_rounds(outcome, 100ms, straggler: 2)
  expect_waits(outcome, [60, 20, 0, 40])
  expect_proposal(outcome, [137, 83, 70, 110], saving_percent: 30)
}

test "the saving is the same wherever the heavy slab is" {
  (works, straggler, widths) = each(
    ([100, 60, 80, 40], 0, [70, 97, 96, 137]),
    ([40, 60, 100, 80], 2, [150, 90, 72, 88]),
    ([60, 80, 40, 100], 3, [112, 88, 130, 70]),
  )

  outcome = watch(exchanging(works))
  expect_rounds(outcome, 100ms, straggler)
  expect_proposal(outcome, widths, saving_percent: 30)
}

test "waiting for a slower worker is never held against a lighter one" (
  others: Lighter,
  place: u8,
  after: PercentAfter,
  barrier: Barrier,
  seed: u8,
) {
  heaviest = Int(place) % (others.size + 1)
  works = with_heaviest(others, heaviest)
  outcome = watch_exchange(works, 100 - after, barrier, seed) else return
  expect_waits(outcome, works.map(work => 100 - work))

  // The same workers never wait for each other's edges if they have no exchange.
  without = watch(simulation_of(works, barrier), 850ms, seed)
  expect (saving_in(outcome) - saving_in(without)).abs() <= 5

  // Only one that finishes between the same two samples may be last together with the heaviest.
  found = found_in(outcome)
  expect times_last(found)[heaviest] == found.round_count
  for worker, step in steps_of(works, 100 - after) {
    if step.finishes + two_samples < 100ms { expect times_last(found)[worker] == 0 }
  }
}

test "nor is it in any order of four slabs, however little is left after the exchange" {
  works = each(orders_of([40, 60, 80, 100]))
  outcome = watch_exchange(works, each(50, 90, 97), :plain, seed: 0) else return
  expect_rounds(outcome, 100ms, straggler: works.find(100) else panic("one slab is the heaviest"))
  expect_waits(outcome, works.map(work => 100 - work))
  expect (saving_in(outcome) - 30).abs() <= 5
}

test "a sleep for an instant at the release doesn't make a light worker last" {
  simulation = Messaging { ..exchanging([97, 26, 55, 40, 100], percent: 94), barrier: :tree }
  expect times_last(found_in(watch(simulation, 850ms, seed: 8987)))[1] == 0
}

test "a neighbor's finish just before the last worker's isn't the release" {
  simulation = Messaging { ..exchanging([14, 9, 100, 86, 97], percent: 93), barrier: :collector }
  expect (found_in(watch(simulation)).workers[3].finish - 86ms).abs() <= 1ms
}

// One worker has its edges after 40 ms, and is computing again when another gets its own at 50 ms.
test "a worker that's doing the rest of its step isn't last, and its wait isn't its own sleep" {
  outcome = watch(exchanging([70, 40, 80, 60, 100], percent: 50))
  expect_rounds(outcome, 100ms, straggler: 4)
  expect_waits(outcome, [30, 60, 20, 40, 0])
  expect (saving_in(outcome) - 30).abs() <= 5
}

test "if that makes half of the workers wake partway, I'm not told to keep uneven slabs" {
  works = each([40, 80, 60, 100], [80, 40, 60, 100], [100, 60, 40, 80], [100, 60, 80, 40])
  expect watch(exchanging(works, percent: 50)) == :unclear(:not_in_lockstep)
}

// These workers never sleep but to wait, so each needs no more time than its work takes. That's so
// even where a step is reported as two rounds.
fn expect_no_wait_held_against(works: [Int], percent: Int, barrier: Barrier, seed: Int) {
  outcome = watch(Messaging { ..exchanging(works, percent), barrier }, 850ms, seed)
  if do_many_wake(steps_of(works, percent)) and outcome == :unclear(:not_in_lockstep) { return }
  for worker in found_in(outcome).workers { expect worker.finish - worker.work <= 4ms }
}

test "no wait is held against a worker, however its steps are divided into rounds" (
  others: Lighter,
  place: u8,
  after: PercentAfter,
  barrier: Barrier,
  seed: u8,
) {
  works = with_heaviest(others, Int(place) % (others.size + 1))
  expect_no_wait_held_against(works, 100 - after, barrier, seed)
}

test "no wait is held against any of four slabs, in any order" {
  expect_no_wait_held_against(each(orders_of([40, 60, 80, 100])), each(30, 50, 70), :plain, seed: 0)
}
