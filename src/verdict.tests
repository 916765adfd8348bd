// Whole watches, and the verdicts on them.
import ./testing/findings { times_last }
import ./testing/lockstep { Load, drawn, placed_on, two_samples }
import ./testing/messaging {
  Barrier, Messaging, OwnSleep, exchanging, line_of, loads_of, orders_of, simulation_of,
}
import ./testing/ranges { DelayMicros, Lighter, NeighborMs, PercentAfter, Works, with_heaviest }
import ./testing/recorded
import ./testing/verdicts {
  expect_estimate, expect_pace, expect_proposal, expect_rounds, expect_waits, found_in, saving_in,
}
import ./testing/watches { replay, verdict_on, watch, watch_neighbors }

test "a worker with a rival keeps its share on every barrier" {
  loads = [Load { work: 30ms }, Load { work: 30ms, queued: 30ms }, Load { work: 30ms }]
  outcome = watch(Messaging { rounds: [loads], barrier: each(Barrier.all) })
  expect_rounds(outcome, 60ms, straggler: 1)
  expect found_in(outcome).cause(1) == :competition
  expect outcome is :clear(_, :keep(1), _)
}

test "an exchange that starts one worker and leaves another waiting doesn't split the round" {
  expect_rounds(watch(exchanging([60, 80, 40, 100])), 100ms, straggler: 3)
}

test "a worker with a rival keeps its share when edges are exchanged partway" {
  var simulation = exchanging([60, 60, 60, 60])
  simulation.rounds[0][1].queued = 60ms
  outcome = watch(simulation)
  expect_rounds(outcome, 120ms, straggler: 1)
  expect found_in(outcome).cause(1) == :competition
  expect outcome is :clear(_, :keep(1), _)
}

// One worker's step: it `sends` its edges, `resumes` once it has its neighbors', and `finishes`.
// It `wakes` for each of theirs that wasn't sent before its own.
data Step { sends: Duration, wakes: List<Duration>, resumes: Duration, finishes: Duration }

fn steps_of(works: [Int], percent: Int) -> List<Step> {
  all_sends = works.map(work => 10us * work * percent)
  List.filled_by(works.size, worker => {
    sends = all_sends[worker]
    neighbors = [worker - 1, worker + 1].filter_map(other => all_sends.get(other))
    wakes = neighbors.filter(time => time >= sends)
    resumes = wakes.max() else sends
    Step { sends, wakes, resumes, finishes: resumes + 1ms * works[worker] - sends }
  })
}

fn Step.waits_through(self, time: Duration) -> Bool {
  @sends + two_samples < time < @resumes - two_samples or @finishes + two_samples < time
}

// A barrier may take an eighth of a round to wake its workers.
fn Step.woke_just_before(self, time: Duration) -> Bool {
  @wakes.any(woke => time - time / 8 - two_samples <= woke <= time + two_samples)
}

fn Step.computes_through(self, time: Duration) -> Bool {
  time + two_samples < @finishes and not @waits_through(time) and not @woke_just_before(time)
}

// A wakeup looks just like a barrier's if it leaves nobody waiting. So it may if only one worker
// computes through it, and those that it leaves waiting have just been woken too.
fn seems_two_barriers(steps: [Step], barrier: Barrier) -> Bool {
  woken = steps.filter(step => not step.wakes.is_empty())
  woken.map(step => step.resumes).any(time => {
    waiting = steps.filter(step => step.waits_through(time))
    computing = steps.count(step => step.computes_through(time))

    // A worker that finishes at once may wake the rest with the barrier's messages.
    is_passed_on = barrier is not :plain
      and woken.any(step => step.woke_just_before(time) and step.finishes < time + two_samples)
    were_woken = is_passed_on or waiting.all(step => step.woke_just_before(time))

    // One that has hardly computed yet passes for a very small slab.
    waiting.all(step => step.sends < two_samples and step.woke_just_before(time))
      or (computing <= 1 and were_woken)
  })
}

fn do_many_wake(steps: [Step]) -> Bool {
  steps.count(step => not step.wakes.is_empty()) * 2 >= steps.size
}

// Watches workers that exchange edges partway through a step of 100 ms. Returns none only in the
// two cases where README.md doesn't promise the true rounds.
fn watch_exchange(works: [Int], percent: Int, barrier: Barrier, seed: Int) -> Verdict? {
  steps = steps_of(works, percent)
  if seems_two_barriers(steps, barrier) { return none }

  outcome = watch(Messaging { ..exchanging(works, percent), barrier }, 850ms, seed)
  if do_many_wake(steps) and outcome == :unclear(:not_in_lockstep) { none } else { outcome }
}

test "an exchange partway through a step doesn't end a round while somebody goes on waiting" (
  others: Lighter,
  place: u8,
  after: PercentAfter,
  barrier: Barrier,
  seed: u8,
) {
  works = with_heaviest(others, Int(place) % (others.size + 1))
  outcome = watch_exchange(works, 100 - after, barrier, seed) else return
  expect (found_in(outcome).round_length - 100ms).abs() <= 1ms

  // A round is left out if half of the workers are seen to wake partway through it.
  if not do_many_wake(steps_of(works, 100 - after)) { expect found_in(outcome).round_count == 7 }
}

test "an exchange doesn't split the round in any order of four slabs" {
  works = each(orders_of([40, 60, 80, 100]))
  outcome = watch_exchange(works, each(50, 90), :plain, seed: 0) else return
  expect (found_in(outcome).round_length - 100ms).abs() <= 1ms
}

test "a worker that has just done the rest of its step, and is waiting again, hasn't started another" {
  expect_rounds(watch(exchanging([20, 95, 100, 60])), 100ms, straggler: 2)
}

test "a message that follows an exchange doesn't make it a release" {
  simulation = Messaging { ..exchanging([60, 40, 100, 80]), barrier: each(Barrier.all) }
  expect_rounds(watch(simulation), 100ms, straggler: 2)
}

test "a worker that woke for its edges, and is seen starting a frame late, isn't out of step" {
  simulation = Messaging { ..exchanging([87, 9, 76, 5, 100], percent: 89), barrier: :doubling }
  expect found_in(watch(simulation, 850ms, seed: 66)).round_count == 7
}

test "a wait for a neighbor's edges is waiting, and isn't held against more rows" {
  outcome = watch(exchanging([40, 80, 100, 60]))
  expect_rounds(outcome, 100ms, straggler: 2)
  expect_waits(outcome, [60, 20, 0, 40])
  expect_proposal(outcome, [137, 83, 70, 110], saving_percent: 30)
}

test "the saving is the same wherever the heavy slab is" {
  (works, straggler, widths) = each(
    ([100, 60, 80, 40], 0, [70, 97, 96, 137]),
    ([40, 60, 100, 80], 2, [150, 90, 72, 88]),
    ([60, 80, 40, 100], 3, [112, 88, 130, 70]),
  )

  outcome = watch(exchanging(works))
  expect_rounds(outcome, 100ms, straggler)
  expect_proposal(outcome, widths, saving_percent: 30)
}

// The `sleepers` each sleep for 20 ms, after `percent` of their work.
fn sleeping(works: [Int], sleepers: [Int], percent: Int = 50) -> Messaging {
  own_sleeps = sleepers.map(worker => OwnSleep { worker, percent, length: 20ms })
  Messaging { ..simulation_of(works, :plain), own_sleeps }
}

test "the last worker's own sleep isn't promised as a saving" {
  outcome = watch(sleeping([20, 40, 20], sleepers: [1]))
  expect_rounds(outcome, 60ms, straggler: 1)
  expect_proposal(outcome, [117, 67, 116], saving_percent: 22)
}

test "waiting for a slower worker is never held against a lighter one" (
  others: Lighter,
  place: u8,
  after: PercentAfter,
  barrier: Barrier,
  seed: u8,
) {
  heaviest = Int(place) % (others.size + 1)
  works = with_heaviest(others, heaviest)
  outcome = watch_exchange(works, 100 - after, barrier, seed) else return
  expect_waits(outcome, works.map(work => 100 - work))

  // The same workers never wait for each other's edges if they have no exchange.
  without = watch(simulation_of(works, barrier), 850ms, seed)
  expect (saving_in(outcome) - saving_in(without)).abs() <= 5

  // Only one that finishes between the same two samples may be last together with the heaviest.
  found = found_in(outcome)
  expect times_last(found)[heaviest] == found.round_count
  for worker, step in steps_of(works, 100 - after) {
    if step.finishes + two_samples < 100ms { expect times_last(found)[worker] == 0 }
  }
}

test "nor is it in any order of four slabs, however little is left after the exchange" {
  works = each(orders_of([40, 60, 80, 100]))
  outcome = watch_exchange(works, each(50, 90, 97), :plain, seed: 0) else return
  expect_rounds(outcome, 100ms, straggler: works.find(100) else panic("one slab is the heaviest"))
  expect_waits(outcome, works.map(work => 100 - work))
  expect (saving_in(outcome) - 30).abs() <= 5
}

test "workers that finish together keep their own sleeps" {
  expect watch(sleeping([20, 40, 60], sleepers: [1])) is :clear(_, :keep(1), _)
}

test "a sleep for an instant at the release doesn't make a light worker last" {
  simulation = Messaging { ..exchanging([97, 26, 55, 40, 100], percent: 94), barrier: :tree }
  expect times_last(found_in(watch(simulation, 850ms, seed: 8987)))[1] == 0
}

test "a neighbor's finish just before the last worker's isn't the release" {
  simulation = Messaging { ..exchanging([14, 9, 100, 86, 97], percent: 93), barrier: :collector }
  expect (found_in(watch(simulation)).workers[3].finish - 86ms).abs() <= 1ms
}

test "a sleep of its own that ends just before the round does leaves a worker last" {
  outcome = watch(sleeping([20, 40, 50], sleepers: [1], percent: 90))
  expect_rounds(outcome, 60ms, straggler: 1)
  expect_waits(outcome, [40, 0, 10])
  expect saving_in(outcome) <= 7  // It has 36.7 ms of work at best, and 20 ms of sleep.
}

type ShortSleepMs = Int where 1 <= it <= 40

test "the last worker's own sleep is never promised as a saving, wherever it falls" (
  others: Lighter,
  place: u8,
  sleep: ShortSleepMs,
  after: PercentAfter,
  barrier: Barrier,
  seed: u8,
) {
  sleeper = Int(place) % (others.size + 1)
  var works = with_heaviest(others, sleeper)
  works[sleeper] -= sleep
  percent = 100 - after

  // The sleep looks just like a barrier's if nobody waits through its end, if another worker
  // finishes just then, or if next to no work follows it.
  woke = 10us * works[sleeper] * percent + 1ms * sleep
  if others.all(work => 1ms * work + two_samples > woke) { return }
  if others.any(work => (1ms * work - woke).abs() < two_samples) { return }
  if woke + two_samples * 2 > 100ms { return }

  own_sleeps = [OwnSleep { worker: sleeper, percent, length: 1ms * sleep }]
  outcome = watch(Messaging { ..simulation_of(works, barrier), own_sleeps }, 850ms, seed)
  expect_rounds(outcome, 100ms, straggler: sleeper)
  expect found_in(outcome).round_length - found_in(outcome).workers[sleeper].finish <= 1500us
  :clear(_, :change(_, proposal), _) = outcome else return
  expect proposal.round_length >= proposal.works[sleeper] + 1ms * sleep - 1ms
}

test "a late sleeper is still last if it's seen asleep on its way through the barrier" {
  own_sleeps = [OwnSleep { worker: 0, percent: 92, length: 3ms }]
  simulation = Messaging { ..simulation_of([97, 5, 5, 5, 5], :doubling), own_sleeps }
  expect times_last(found_in(watch(simulation, 850ms, seed: 51)))[0] == 7
}

test "a late sleep, and then messages that wake all the others, don't make a release together" {
  own_sleeps = [OwnSleep { worker: 0, percent: 93, length: 1ms }]
  simulation = Messaging { ..simulation_of([99, 96, 96, 5], each(Barrier.all)), own_sleeps }
  expect_rounds(watch(simulation), 100ms, straggler: 0)
}

test "a short watch of steps with an exchange is only too short" {
  expect watch(exchanging([60, 80, 40, 100]), 295ms) == :unclear(:too_few)
}

// One worker has its edges after 40 ms, and is computing again when another gets its own at 50 ms.
test "a worker that's doing the rest of its step isn't last, and its wait isn't its own sleep" {
  outcome = watch(exchanging([70, 40, 80, 60, 100], percent: 50))
  expect_rounds(outcome, 100ms, straggler: 4)
  expect_waits(outcome, [30, 60, 20, 40, 0])
  expect (saving_in(outcome) - 30).abs() <= 5
}

test "if that makes half of the workers wake partway, I'm not told to keep uneven slabs" {
  works = each([40, 80, 60, 100], [80, 40, 60, 100], [100, 60, 40, 80], [100, 60, 80, 40])
  expect watch(exchanging(works, percent: 50)) == :unclear(:not_in_lockstep)
}

// These workers never sleep but to wait, so each needs no more time than its work takes. That's so
// even where a step is reported as two rounds.
fn expect_no_wait_held_against(works: [Int], percent: Int, barrier: Barrier, seed: Int) {
  outcome = watch(Messaging { ..exchanging(works, percent), barrier }, 850ms, seed)
  if do_many_wake(steps_of(works, percent)) and outcome == :unclear(:not_in_lockstep) { return }
  for worker in found_in(outcome).workers { expect worker.finish - worker.work <= 4ms }
}

test "no wait is held against a worker, however its steps are divided into rounds" (
  others: Lighter,
  place: u8,
  after: PercentAfter,
  barrier: Barrier,
  seed: u8,
) {
  works = with_heaviest(others, Int(place) % (others.size + 1))
  expect_no_wait_held_against(works, 100 - after, barrier, seed)
}

test "no wait is held against any of four slabs, in any order" {
  expect_no_wait_held_against(each(orders_of([40, 60, 80, 100])), each(30, 50, 70), :plain, seed: 0)
}

type RivalMs = Int where 20 <= it <= 45

// The rival's worker has less work than the average, and is queued for the rest of 100 ms.
test "a worker with a rival is named, and keeps its share, wherever it is and on any barrier" (
  others: Works,
  place: u8,
  work: RivalMs,
  delay: DelayMicros,
  barrier: Barrier,
  is_acknowledged: Bool,
  seed: u8,
) {
  slowed = Int(place) % (others.size + 1)
  var loads = loads_of(others.map(extra => 45 + extra))
  loads.insert(slowed, Load { work: 1ms * work, queued: 100ms - 1ms * work })
  simulation = Messaging { rounds: [loads], barrier, is_acknowledged, rival_delay: 1us * delay }
  outcome = watch(simulation, 850ms, seed)
  expect_rounds(outcome, 100ms, straggler: slowed)
  expect found_in(outcome).cause(slowed) == :competition
  expect outcome is :clear(_, :keep(1), _)
}

// The heaviest slab sets the pace, so a change is worth making.
test "a worker with a rival keeps its share while a heavier one is narrowed, on any barrier" (
  others: Works,
  place: u8,
  delay: DelayMicros,
  barrier: Barrier,
  is_acknowledged: Bool,
  seed: u8,
) {
  slowed = Int(place) % (others.size + 2)
  var loads = loads_of(with_heaviest(others, Int(seed) % (others.size + 1)))
  loads.insert(slowed, Load { work: 10ms, queued: 10ms })
  simulation = Messaging { rounds: [loads], barrier, is_acknowledged, rival_delay: 1us * delay }
  :clear(found, :change(_, proposal), _) =
    watch(simulation, 850ms, seed) else panic("expected a proposal")
  expect found.stragglers().map(worker => loads[worker].work) == [100ms]
  expect found.cause(slowed) == :competition and proposal.widths[slowed] == 100
}

// One worker stops for a second in one round, as it might to write a checkpoint.
fn with_checkpoint(loads: List<Load>, worker: Int) -> Messaging {
  own_sleeps = [OwnSleep { worker, percent: 50, length: 1s, only_round: 10 }]
  Messaging { rounds: [loads], barrier: :plain, own_sleeps }
}

test "a light worker's checkpoint doesn't hide what the other rounds would save" {
  // Twenty rounds take 1,960 ms. With even work, they would take 1,600.
  outcome = watch(with_checkpoint(loads_of([10, 50, 30]), worker: 0), 2030ms)
  expect_proposal(outcome, [140, 60, 100], saving_percent: 18)
}

test "a heavy worker's checkpoint isn't a reason to make the other rounds slower" {
  // Any row that the first worker gives up goes to the second, which finishes just before it.
  loads = [Load { work: 50ms }, Load { work: 24500us, queued: 24500us }, Load { work: 10ms }]
  expect watch(with_checkpoint(loads, worker: 0), 2070ms) is :clear(_, :keep(1), _)
}

// Returns the average round that's promised, and the one that following the advice really gives.
fn promised_and_real(simulation: Messaging, seed: Int) -> (Duration, Duration) {
  (end, present) = simulation.ten_rounds()

  // A release isn't counted until a worker with a rival has had the processor.
  outcome = watch(simulation, end + 85ms, seed)
  expect found_in(outcome).round_count == 9
  :clear(_, :change(_, proposal), _) = outcome else return (present, present)
  (proposal.round_length, simulation.with_widths(proposal.widths).ten_rounds().1)
}

type PauseMs = Int where 110 <= it <= 900

// The pause is so long that everyone waits for it, before the change and after.
test "whoever pauses in one round, the advice is as good as without that, and the estimate is true" (
  others: Lighter,
  place: u8,
  pauser: u8,
  pause: PauseMs,
  has_rival: Bool,
  barrier: Barrier,
  seed: u8,
) {
  var loads = loads_of(with_heaviest(others, Int(place) % (others.size + 1)))
  if has_rival { loads.insert(1, Load { work: 20ms, queued: 70ms }) }
  steady = Messaging { rounds: [loads], barrier }
  worker = Int(pauser) % loads.size
  own_sleeps = [OwnSleep { worker, percent: 10, length: 1ms * pause, only_round: 4 }]
  (promised, real) = promised_and_real(Messaging { ..steady, own_sleeps }, seed)
  expect (promised - real).abs() <= 3ms

  // A saving of under 2% may be passed up.
  (_, without_pause) = promised_and_real(steady, seed)
  expect real <= without_pause + 1ms * pause / 9 + real / 50 + 2ms
}

test "a real rival isn't mistaken for work" {
  outcome = replay("rival")
  expect_rounds(outcome, 60ms, straggler: 1)
  expect found_in(outcome).cause(1) == :competition
  expect outcome is :clear(_, :keep(1), _)
}

test "a real wait for a neighbor's edges isn't held against more rows" {
  outcome = replay("partway")
  expect_rounds(outcome, 100ms, straggler: 2)
  expect_waits(outcome, [60, 20, 0, 40])
  expect_proposal(outcome, [137, 83, 70, 110], saving_percent: 30)
}

test "a real sleep of the last worker's own isn't promised as a saving" {
  outcome = replay("sleeper")
  expect_rounds(outcome, 60ms, straggler: 1)
  expect_proposal(outcome, [117, 67, 116], saving_percent: 22)
}

test "neighbors with no barrier get new slabs" {
  outcome = watch_neighbors(line_of([20, 30, 40, 50]))
  expect_pace(outcome, 50ms, named: [3])
  expect_estimate(outcome, [150, 100, 80, 70], 35ms)
}

test "neighbors' saving is the same in any order" {
  outcome = watch_neighbors(line_of(each(orders_of([20, 30, 40, 50]))))
  expect (saving_in(outcome) - 30).abs() <= 1
}

test "neighbors' advice is the same in a line or a ring, and on any barrier" {
  barrier: Barrier? = if each(false, true) { each(Barrier.all) } else { none }
  outcome =
    watch_neighbors(Messaging { ..line_of([20, 40, 30, 50]), barrier, is_ring: each(false, true) })
  expect_pace(outcome, 50ms, named: [3])
  expect_estimate(outcome, [137, 96, 97, 70], 35ms)
}

test "a neighbor with a rival keeps its share while the others are evened out" {
  var simulation = line_of([50, 20, 20, 10])
  simulation.rounds[0][3].queued = 10ms
  outcome = watch_neighbors(simulation, [500, 200, 200, 100])
  expect_pace(outcome, 50ms, named: [0])
  expect_estimate(outcome, [300, 300, 300, 100], 30ms)
  expect outcome is :clear(_, :change(_, proposal), _) and proposal.widths[3] == 100
}

test "a neighbor whose rival sets the pace is named for competition, and the slabs are kept" {
  var simulation = line_of([30, 30, 30, 30])
  simulation.rounds[0][1].queued = 30ms
  outcome = watch_neighbors(simulation)
  expect (found_in(outcome).round_length - 60ms).abs() <= 2ms
  expect found_in(outcome).stragglers() == [1]
  expect found_in(outcome).cause(1) == :competition and outcome is :clear(_, :keep(1), _)
}

test "a step in which neighbors wait twice is two rounds" {
  barrier: Barrier? = if each(false, true) { :plain } else { none }
  outcome =
    watch_neighbors(Messaging { ..line_of([40, 60, 80, 100]), barrier, exchange_percent: 50 })
  expect_pace(outcome, 50ms, named: [3])
  expect_estimate(outcome, [150, 100, 80, 70], 35ms)
}

test "the least waiting among neighbors stays in the estimate" {
  own_sleeps = [OwnSleep { worker: 3, percent: 100, length: 20ms }]
  simulation = Messaging { ..line_of([20, 30, 40, 50]), own_sleeps }
  outcome = verdict_on(simulation.later_frames(5s), are_neighbors: true)
  expect_pace(outcome, 70ms, named: [3])
  expect_estimate(outcome, [150, 100, 80, 70], 55ms)
}

test "so does the time that a neighbor loses to a disk" {
  light = "#####DDDDD".pad_end(30, '.').repeat(40)
  outcome = verdict_on(drawn([light, "#".repeat(1200)]), [5, 30], are_neighbors: true)
  expect_estimate(outcome, [17, 18], 22500us)
}

test "two heavy neighbors are both named" {
  outcome = watch_neighbors(line_of([3, 45, 45]), [6, 90, 90])
  expect_pace(outcome, 45ms, named: [1, 2])
  expect_estimate(outcome, [62, 62, 62], 31ms)
}

type Neighbors = List<NeighborMs> where 1 <= it.size <= 6

test "neighbors that follow the advice are as fast as was estimated" (
  others: Neighbors,
  place: u8,
  has_rival: Bool,
  is_ring: Bool,
  barrier: Barrier?,
  seed: u8,
) {
  var loads = others.map(work => Load { work: 1ms * work })
  loads.insert(Int(place) % (others.size + 1), Load { work: 50ms })
  if has_rival { loads.insert(1, Load { work: 4ms, queued: 4ms }) }
  simulation = Messaging { rounds: [loads], barrier, is_ring }
  frames = simulation.later_frames(2500ms, seed, after: 3s)
  :clear(found, :change(_, proposal), _) =
    verdict_on(frames, are_neighbors: true) else panic("expected a proposal")
  if has_rival { expect proposal.widths[1] == 100 }
  after = simulation.with_widths(proposal.widths).rounds[0].map(load => load.work + load.queued)
  real = after.max() else 0s
  expect real < found.round_length and (proposal.round_length - real).abs() <= 2ms
}

test "real neighbors in a line get new slabs" {
  outcome = verdict_on(recorded.frames_of("line"), are_neighbors: true)
  expect_pace(outcome, 50ms, named: [3])
  expect_waits(outcome, [30, 10, 20, 0])
  expect_proposal(outcome, [137, 96, 97, 70], saving_percent: 30)
}

test "a real neighbor in a ring keeps its share if it has a rival" {
  outcome = verdict_on(recorded.frames_of("ring"), [500, 200, 200, 100], are_neighbors: true)
  expect_pace(outcome, 50ms, named: [0])
  expect_proposal(outcome, [300, 300, 300, 100], saving_percent: 40)
  expect found_in(outcome).cause(3) == :competition
}

type Mask = Int where 1 <= it <= 15
type Placed = List<(NeighborMs, Mask)> where 1 <= it.size <= 6

fn processors_in(mask: Int) -> List<Int> {
  [0, 1, 2, 3].filter(number => (mask >> number) % 2 == 1)
}

// The workers are never seen queued, as when they take turns. Each may run on any part of four
// processors, and those parts may overlap.
test "I'm never promised a round that needs more processor time than my workers' processors have" (
  others: Placed,
  heavy_mask: Mask,
  is_neighbors: Bool,
) {
  masks = others.map(other => Int(other.1)) + [heavy_mask]
  simulation = simulation_of(others.map(other => Int(other.0)) + [50], :plain)
  frames = simulation.frames(1100ms)
  available = placed_on(masks.map(mask => processors_in(mask)))
  outcome = verdict_on(frames, available: available, are_neighbors: is_neighbors)
  :clear(_, :change(_, proposal), _) = outcome else return
  var all = 0
  for mask in masks { all |= mask }
  for pool in masks + [all] {
    var needed = 0s
    for worker, work in proposal.works {
      if (masks[worker] | pool) == pool { needed += work }
    }

    expect needed <= proposal.round_length * processors_in(pool).size
  }
}
