// A worker that's slowed only by competition keeps its share.
import ../testing/lockstep { Load }
import ../testing/messaging { Barrier, Messaging, exchanging, line_of, loads_of }
import ../testing/ranges { DelayMicros, Works, with_heaviest }
import ../testing/recorded
import ../testing/verdicts {
  expect_estimate, expect_pace, expect_proposal, expect_rounds, found_in,
}
import ../testing/watches { replay, verdict_on, watch, watch_neighbors }

test "a worker with a rival keeps its share on every barrier" {
  loads = [Load { work: 30ms }, Load { work: 30ms, queued: 30ms }, Load { work: 30ms }]
  outcome = watch(Messaging { rounds: [loads], barrier: each(Barrier.all) })
  expect_rounds(outcome, 60ms, straggler: 1)
  expect found_in(outcome).cause(1) == :competition
  expect outcome is :clear(_, :keep(1), _)
}

test "a real rival isn't mistaken for work" {
  outcome = replay("rival")
  expect_rounds(outcome, 60ms, straggler: 1)
  expect found_in(outcome).cause(1) == :competition
  expect outcome is :clear(_, :keep(1), _)
}

test "a worker with a rival keeps its share when edges are exchanged partway" {
  var simulation = exchanging([60, 60, 60, 60])
  simulation.rounds[0][1].queued = 60ms
  outcome = watch(simulation)
  expect_rounds(outcome, 120ms, straggler: 1)
  expect found_in(outcome).cause(1) == :competition
  expect outcome is :clear(_, :keep(1), _)
}

type RivalMs = Int where 20 <= it <= 45

// The rival's worker has less work than the average, and is queued for the rest of 100 ms.
test "a worker with a rival is named, and keeps its share, wherever it is and on any barrier" (
  others: Works,
  place: u8,
  work: RivalMs,
  delay: DelayMicros,
  barrier: Barrier,
  is_acknowledged: Bool,
  seed: u8,
) {
  slowed = Int(place) % (others.size + 1)
  var loads = loads_of(others.map(extra => 45 + extra))
  loads.insert(slowed, Load { work: 1ms * work, queued: 100ms - 1ms * work })
  simulation = Messaging { rounds: [loads], barrier, is_acknowledged, rival_delay: 1us * delay }
  outcome = watch(simulation, 850ms, seed)
  expect_rounds(outcome, 100ms, straggler: slowed)
  expect found_in(outcome).cause(slowed) == :competition
  expect outcome is :clear(_, :keep(1), _)
}

// The heaviest slab sets the pace, so a change is worth making.
test "a worker with a rival keeps its share while a heavier one is narrowed, on any barrier" (
  others: Works,
  place: u8,
  delay: DelayMicros,
  barrier: Barrier,
  is_acknowledged: Bool,
  seed: u8,
) {
  slowed = Int(place) % (others.size + 2)
  var loads = loads_of(with_heaviest(others, Int(seed) % (others.size + 1)))
  loads.insert(slowed, Load { work: 10ms, queued: 10ms })
  simulation = Messaging { rounds: [loads], barrier, is_acknowledged, rival_delay: 1us * delay }
  :clear(found, :change(_, proposal), _) =
    watch(simulation, 850ms, seed) else panic("expected a proposal")
  expect found.stragglers().map(worker => loads[worker].work) == [100ms]
  expect found.cause(slowed) == :competition and proposal.widths[slowed] == 100
}

test "a neighbor with a rival keeps its share while the others are evened out" {
  var simulation = line_of([50, 20, 20, 10])
  simulation.rounds[0][3].queued = 10ms
  outcome = watch_neighbors(simulation, [500, 200, 200, 100])
  expect_pace(outcome, 50ms, named: [0])
  expect_estimate(outcome, [300, 300, 300, 100], 30ms)
  expect outcome is :clear(_, :change(_, proposal), _) and proposal.widths[3] == 100
}

test "a neighbor whose rival sets the pace is named for competition, and the slabs are kept" {
  var simulation = line_of([30, 30, 30, 30])
  simulation.rounds[0][1].queued = 30ms
  outcome = watch_neighbors(simulation)
  expect (found_in(outcome).round_length - 60ms).abs() <= 2ms
  expect found_in(outcome).stragglers() == [1]
  expect found_in(outcome).cause(1) == :competition and outcome is :clear(_, :keep(1), _)
}

test "a real neighbor in a ring keeps its share if it has a rival" {
  outcome = verdict_on(recorded.frames_of("ring"), [500, 200, 200, 100], are_neighbors: true)
  expect_pace(outcome, 50ms, named: [0])
  expect_proposal(outcome, [300, 300, 300, 100], saving_percent: 40)
  expect found_in(outcome).cause(3) == :competition
}
