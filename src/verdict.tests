// Whole watches of workers that wait by passing messages.
import ./lockstep { Load, survey_of }
import ./messaging { Barrier, Messaging }

fn loads_of(works: [Int], unit: Duration = 1ms) -> List<Load> {
  works.map(work => Load { work: unit * work })
}

fn simulation_of(works: [Int], barrier: Barrier?) -> Messaging {
  Messaging { rounds: [loads_of(works)], barrier }
}

// Gives each worker 100 rows.
fn watch(simulation: Messaging, length: Duration = 1s, seed: Int = 0) -> Verdict {
  widths: List<Rows> = simulation.rounds[0].map(_ => Rows(100))
  of(survey_of(simulation.frames(length, seed)), widths)
}

fn Verdict.diagnosis(self) -> Diagnosis {
  :clear(found, _) = self else panic("the rounds should be clear, but got {self}")
  found
}

// Allows 5% on the length. Workers are numbered from 0 here.
fn Verdict.expect_rounds(self, length: Duration, straggler: Size) {
  expect (@diagnosis().round_length - length).abs() <= length / 20
  expect @diagnosis().stragglers() == [straggler]
}

// Allows 5 rows on a width, and 5 points on the saving.
fn Verdict.expect_proposal(self, widths: [Int], saving_percent: Int) {
  :clear(found, :change(_, proposal)) = self else panic("expected a proposal")
  for worker, width in widths { expect (proposal.widths[worker] - width).abs() <= 5 }
  saving = (found.round_length - proposal.round_length) * 100 / found.round_length
  expect (saving - saving_percent).abs() <= 5
}

test "a collector that wakes for each report is still waiting" {
  outcome = watch(simulation_of([20, 40, 30, 50], :collector))
  outcome.expect_rounds(50ms, straggler: 3)
  outcome.expect_proposal([137, 96, 97, 70], saving_percent: 30)
  found = outcome.diagnosis()
  for worker, wait in [30ms, 10ms, 20ms, 0ms] {
    expect (found.round_length - found.workers[worker].finish - wait).abs() <= 1ms
  }
}

test "an exchange of edges before the barrier doesn't split the round" {
  outcome = watch(simulation_of([20, 30, 40, 50], :exchange), 3s)
  outcome.expect_rounds(50ms, straggler: 3)
  outcome.expect_proposal([150, 100, 80, 70], saving_percent: 30)
  expect 58 <= outcome.diagnosis().round_count <= 59
}

test "a report that's passed up a tree doesn't split the round" {
  outcome = watch(simulation_of([30, 10, 50, 40], :tree))
  outcome.expect_rounds(50ms, straggler: 2)
  outcome.expect_proposal([125, 125, 69, 81], saving_percent: 35)
}

test "a worker that passes on a message at each doubling is still waiting" {
  outcome = watch(simulation_of([50, 30, 40, 20], :doubling))
  outcome.expect_rounds(50ms, straggler: 0)
  outcome.expect_proposal([70, 97, 96, 137], saving_percent: 30)
}

test "workers that only exchange their edges aren't in lockstep" {
  expect watch(simulation_of([20, 30, 40, 50], none), 3s) == :unclear(:not_in_lockstep)
}

test "a worker with a rival keeps its share on every barrier" {
  loads = [Load { work: 30ms }, Load { work: 30ms, queued: 30ms }, Load { work: 30ms }]
  outcome = watch(Messaging { rounds: [loads], barrier: each(Barrier.all) })
  outcome.expect_rounds(60ms, straggler: 1)
  expect outcome.diagnosis().cause(1) == :competition
  expect outcome is :clear(_, :keep)
}

test "brief rounds get no rebalancing on any barrier" {
  rounds = [loads_of([200, 300, 400, 500], unit: 1us)]
  expect watch(Messaging { rounds, barrier: each(Barrier.all) }) == :unclear(:too_brief)
}

test "two stretches of computing in a step are two rounds" {
  rounds = [loads_of([28, 70, 28]), loads_of([12, 30, 12])]
  frames = Messaging { rounds, barrier: each(Barrier.all) }.frames(3s)
  outcome = of(survey_of(frames), [200, 500, 200])
  outcome.expect_rounds(50ms, straggler: 1)
  outcome.expect_proposal([300, 300, 300], saving_percent: 40)
}

type WorkMs = Int where 1 <= it <= 45
type Works = List<WorkMs> where 1 <= it.size <= 7
type MessageMicros = Int where 5 <= it <= 60

fn Verdict.saving_percent(self) -> Int {
  :clear(found, :change(_, proposal)) = self else return 0
  (found.round_length - proposal.round_length) * 100 / found.round_length
}

// A very small slab has a twentieth of the work that was drawn, which is 0.05 to 2.25 ms.
test "the report is true, and the same, however the workers pass their barrier" (
  others: Works,
  small_slabs: u8,
  place: u8,
  barrier: Barrier,
  is_acknowledged: Bool,
  message: MessageMicros,
  seed: u8,
) {
  var loads = List.filled_by(others.size, worker => {
    is_small = (Int(small_slabs) >> worker) % 2 == 1
    Load { work: others[worker] * if is_small { 50us } else { 1ms } }
  })

  last = Int(place) % (others.size + 1)
  loads.insert(last, Load { work: 50ms })
  simulation = Messaging { rounds: [loads], barrier, is_acknowledged, message_work: message * 1us }
  outcome = watch(simulation, 700ms, seed)
  outcome.expect_rounds(50ms, straggler: last)

  found = outcome.diagnosis()
  expect found.round_count == 12
  for worker, load in loads {
    expect found.workers[worker].times_last == if worker == last { 12 } else { 0 }
    expect (found.workers[worker].finish - load.work).abs() <= 2ms
  }

  on_plain = watch(Messaging { ..simulation, barrier: :plain }, 700ms, seed)
  expect (outcome.saving_percent() - on_plain.saving_percent()).abs() <= 5
}

type BriefMicros = Int where 20 <= it <= 3500
type BriefWorks = List<BriefMicros> where 2 <= it.size <= 6

test "brief rounds are never joined into long ones, however the workers pass their barrier" (
  drawn: BriefWorks,
  barrier: Barrier,
  seed: u8,
) {
  rounds = [drawn.map(work => Load { work: work * 1us })]
  expect watch(Messaging { rounds, barrier }, 200ms, seed) == :unclear(:too_brief)
}

test "what's spent on messages while waiting isn't a slab's work, or a sign of a rival" {
  // The collector hears from six workers before the last, and is queued for a little each time.
  var loads = loads_of([4, 10, 16, 22, 28, 34, 40, 50])
  loads[0].queued = 100us
  simulation = Messaging { rounds: [loads], barrier: :collector, rival_delay: 150us }
  found = watch(Messaging { ..simulation, message_work: 30us }).diagnosis()
  expect (found.workers[0].work - 4ms).abs() <= 300us
  expect found.cause(0) == :nothing
}

test "brief rounds aren't written off as the messages of a long one" {
  rounds = [loads_of([6, 6, 6, 12])] + List.filled(7, loads_of([700, 700, 700, 900], unit: 1us))
  expect watch(Messaging { rounds, barrier: each(Barrier.all) }) == :unclear(:too_brief)
}

// Returns the farthest that any worker's start is from one of the slowest worker's, in one step.
fn stagger(starts: [List<Duration>], slowest: Size, step: Size) -> Duration {
  distances = starts.filter_map(own => starts[slowest].map(time => (time - own[step]).abs()).min())
  distances.max() else 0s
}

test "workers with no barrier are judged only if they start their steps together" (
  others: Works,
  place: u8,
  is_acknowledged: Bool,
  seed: u8,
) {
  slowest = Int(place) % (others.size + 1)
  var loads = loads_of(others)
  loads.insert(slowest, Load { work: 50ms })
  simulation = Messaging { rounds: [loads], barrier: none, is_acknowledged }
  outcome = watch(simulation, 2s, seed)

  // They all begin together, and take some steps to drift apart.
  starts = simulation.starts(2s)
  staggers = List.filled_by(25, step => stagger(starts, slowest, step + 10))
  if staggers.all(apart => apart >= 9ms) { expect outcome == :unclear(:not_in_lockstep) }
  if staggers.all(apart => apart <= 1ms) { outcome.expect_rounds(50ms, straggler: slowest) }
}

test "a message from one small slab to another doesn't move a finish" {
  found = watch(simulation_of([50, 4, 1], :doubling)).diagnosis()
  expect (found.workers[2].finish - 1ms).abs() <= 1ms
}

test "a message that's seen a frame before its sender's finish doesn't spoil the round" {
  rounds = [loads_of([44_000, 50, 50_000], unit: 1us)]
  simulation = Messaging { rounds, barrier: :exchange, is_acknowledged: true, message_work: 6us }
  expect watch(simulation, 700ms, seed: 11).diagnosis().round_count == 12
}

test "one worker that starts late is enough, even if a message woke it in time" {
  simulation = simulation_of([50, 9, 4, each(1, 45)], none)
  outcome = watch(Messaging { ..simulation, is_acknowledged: each(false, true) }, 2s)
  expect outcome == :unclear(:not_in_lockstep)
}

test "a worker that finishes just after the others have started wasn't waited for" {
  simulation = Messaging { ..simulation_of([50, 9, 1, 42, 1], none), is_acknowledged: true }
  expect watch(simulation, 2s) == :unclear(:not_in_lockstep)
}

test "a sender that's seen running before and after its sleep doesn't end the round" {
  simulation = simulation_of([1, 35, 36, 50], :exchange)
  slow = Messaging { ..simulation, is_acknowledged: true, message_work: 58us }
  expect watch(slow, 700ms, seed: 160).diagnosis().round_count == 12
}

test "many workers may sleep at every doubling" {
  loads = List.filled_by(600, worker => Load { work: 100ms - 100us * worker })
  frames = Messaging { rounds: [loads], barrier: :doubling }.frames(800ms)
  expect (of(survey_of(frames), none).diagnosis().round_length - 100ms).abs() <= 5ms
}

// The workers exchange their edges after `percent` of their work, and end at a plain barrier.
fn exchanging(works: [Int], percent: Int = 90) -> Messaging {
  Messaging { ..simulation_of(works, :plain), exchange_percent: percent }
}

test "an exchange that starts one worker and leaves another waiting doesn't split the round" {
  watch(exchanging([60, 80, 40, 100])).expect_rounds(100ms, straggler: 3)
}

test "a worker with a rival keeps its share when edges are exchanged partway" {
  var simulation = exchanging([60, 60, 60, 60])
  simulation.rounds[0][1].queued = 60ms
  outcome = watch(simulation)
  outcome.expect_rounds(120ms, straggler: 1)
  expect outcome.diagnosis().cause(1) == :competition
  expect outcome is :clear(_, :keep)
}

test "two heavy workers that take turns at being last are both named" {
  steps = [(500, 505), (503, 495), (497, 498), (505, 496), (495, 502), (501, 499)]
  rounds = steps.map(((second, third)) => loads_of([202, second, third, 198], unit: 100us))
  outcome = watch(Messaging { rounds, barrier: :plain }, 2s)
  expect (outcome.diagnosis().round_length - 50ms).abs() <= 2500us
  expect outcome.diagnosis().stragglers().sorted() == [1, 2]
  outcome.expect_proposal([130, 70, 70, 130], saving_percent: 30)
}

// One worker's step: it `sends` its edges, `resumes` once it has its neighbors', and `finishes`.
data Step { sends: Duration, resumes: Duration, finishes: Duration }

fn steps_of(works: [Int], percent: Int) -> List<Step> {
  sends = works.map(work => 10us * work * percent)
  List.filled_by(works.size, worker => {
    resumes = sends[max(worker - 1, 0)..min(worker + 2, works.size)].max() else 0s
    Step { sends: sends[worker], resumes, finishes: resumes + 1ms * works[worker] - sends[worker] }
  })
}

// Whether the worker is waiting for two samples on each side of `time`.
fn Step.waits_through(self, time: Duration) -> Bool {
  @sends + 2500us < time < @resumes - 2500us or @finishes + 2500us < time
}

// A wakeup looks just like a barrier's if it leaves nobody waiting. So it may if only one worker
// computes through it, and another finishes at once and wakes the rest with the barrier's messages.
fn seems_two_barriers(steps: [Step], barrier: Barrier) -> Bool {
  woken = steps.filter(step => step.resumes > step.sends)
  woken.map(step => step.resumes).any(time => {
    is_passed_on = barrier is not :plain
      and woken.any(step => step.resumes == time and step.finishes < time + 2500us)
      and steps.count(step => step.resumes == step.sends and step.finishes > time + 2500us) <= 1
    is_passed_on or not steps.any(step => step.waits_through(time))
  })
}

// Watches workers that exchange edges partway through a step of 100 ms. Returns none only in the
// two cases where README.md doesn't promise the true rounds.
fn watch_exchange(works: [Int], percent: Int, barrier: Barrier, seed: Int) -> Verdict? {
  steps = steps_of(works, percent)
  if seems_two_barriers(steps, barrier) { return none }

  outcome = watch(Messaging { ..exchanging(works, percent), barrier }, 850ms, seed)
  do_many_wake = steps.count(step => step.resumes > step.sends) * 2 >= steps.size
  if do_many_wake and outcome == :unclear(:not_in_lockstep) { none } else { outcome }
}

type LighterMs = Int where 5 <= it <= 97
type Lighter = List<LighterMs> where 3 <= it.size <= 7
type PercentAfter = Int where 2 <= it <= 80

fn with_heaviest(others: [Int], place: Int) -> List<Int> {
  others[..place] + [100] + others[place..]
}

test "an exchange partway through a step doesn't end a round while somebody goes on waiting" (
  others: Lighter,
  place: u8,
  after: PercentAfter,
  barrier: Barrier,
  seed: u8,
) {
  works = with_heaviest(others, Int(place) % (others.size + 1))
  outcome = watch_exchange(works, 100 - after, barrier, seed) else return
  expect outcome.diagnosis().round_count == 7
  expect (outcome.diagnosis().round_length - 100ms).abs() <= 1ms
}

fn orders_of(works: [Int]) -> List<List<Int>> {
  if works.is_empty() { return [[]] }
  works.flat_map(first => {
    orders_of(works.filter(work => work != first)).map(rest => [first] + rest)
  })
}

test "an exchange doesn't split the round in any order of four slabs" {
  works = each(orders_of([40, 60, 80, 100]))
  outcome = watch_exchange(works, each(50, 90), :plain, seed: 0) else return
  expect (outcome.diagnosis().round_length - 100ms).abs() <= 1ms
}
