// The rounds, the worker that's named and the saving don't depend on how the workers pass their
// barrier.
import ../verdict
import ../testing/findings { times_last }
import ../testing/lockstep { Load }
import ../testing/messaging { Barrier, Messaging, OwnSleep, loads_of, simulation_of }
import ../testing/ranges { MessageMicros, Works }
import ../testing/verdicts { expect_proposal, expect_rounds, expect_waits, found_in, saving_in }
import ../testing/watches { observe, replay, verdict_on, watch }

test "a collector that wakes for each report is still waiting" {
  outcome = watch(simulation_of([20, 40, 30, 50], :collector))
  expect_rounds(outcome, 50ms, straggler: 3)
  expect_proposal(outcome, [137, 96, 97, 70], saving_percent: 30)
  found = found_in(outcome)
  for worker, wait in [30ms, 10ms, 20ms, 0ms] {
    expect (found.round_length - found.workers[worker].finish - wait).abs() <= 1ms
  }
}

test "an exchange of edges before the barrier doesn't split the round" {
  outcome = watch(simulation_of([20, 30, 40, 50], :exchange), 3s)
  expect_rounds(outcome, 50ms, straggler: 3)
  expect_proposal(outcome, [150, 100, 80, 70], saving_percent: 30)
  expect 58 <= found_in(outcome).round_count <= 59
}

test "a report that's passed up a tree doesn't split the round" {
  outcome = watch(simulation_of([30, 10, 50, 40], :tree))
  expect_rounds(outcome, 50ms, straggler: 2)
  expect_proposal(outcome, [125, 125, 69, 81], saving_percent: 35)
}

test "a worker that passes on a message at each doubling is still waiting" {
  outcome = watch(simulation_of([50, 30, 40, 20], :doubling))
  expect_rounds(outcome, 50ms, straggler: 0)
  expect_proposal(outcome, [70, 97, 96, 137], saving_percent: 30)
}

// A very small slab has a twentieth of the work that was drawn, which is 0.05 to 2.25 ms.
test "the report is true, and the same, however the workers pass their barrier" (
  others: Works,
  small_slabs: u8,
  place: u8,
  barrier: Barrier,
  is_acknowledged: Bool,
  message: MessageMicros,
  seed: u8,
) {
  var loads = List.filled_by(others.size, worker => {
    is_small = (Int(small_slabs) >> worker) % 2 == 1
    Load { work: others[worker] * if is_small { 50us } else { 1ms } }
  })

  last = Int(place) % (others.size + 1)
  loads.insert(last, Load { work: 50ms })
  simulation = Messaging { rounds: [loads], barrier, is_acknowledged, message_work: message * 1us }
  outcome = watch(simulation, 700ms, seed)
  expect_rounds(outcome, 50ms, straggler: last)

  found = found_in(outcome)
  expect found.round_count == 12
  for worker, load in loads {
    expect times_last(found)[worker] == if worker == last { 12 } else { 0 }
    expect (found.workers[worker].finish - load.work).abs() <= 2ms
  }

  on_plain = watch(Messaging { ..simulation, barrier: :plain }, 700ms, seed)
  expect (saving_in(outcome) - saving_in(on_plain)).abs() <= 5
}

test "real workers get the same advice on each of seven barriers" {
  outcome = replay(each("pthread", "python", "pipes", "collector", "exchange", "tree", "doubling"))
  expect_rounds(outcome, 50ms, straggler: 3)
  expect_waits(outcome, [30, 10, 20, 0])
  expect_proposal(outcome, [137, 96, 97, 70], saving_percent: 30)
}

test "two heavy workers that take turns at being last are both named" {
  steps = [(500, 505), (503, 495), (497, 498), (505, 496), (495, 502), (501, 499)]
  rounds = steps.map(((second, third)) => loads_of([202, second, third, 198], unit: 100us))
  outcome = watch(Messaging { rounds, barrier: :plain }, 2s)
  expect (found_in(outcome).round_length - 50ms).abs() <= 2500us
  expect found_in(outcome).stragglers().sorted() == [1, 2]
  expect_proposal(outcome, [130, 70, 70, 130], saving_percent: 30)
}

test "what's spent on messages while waiting isn't a slab's work, or a sign of a rival" {
  // The collector hears from six workers before the last, and is queued for a little each time.
  var loads = loads_of([4, 10, 16, 22, 28, 34, 40, 50])
  loads[0].queued = 100us
  simulation = Messaging { rounds: [loads], barrier: :collector, rival_delay: 150us }
  found = found_in(watch(Messaging { ..simulation, message_work: 30us }))
  expect (found.workers[0].work - 4ms).abs() <= 300us
  expect found.cause(0) == :nothing
}

test "a message from one small slab to another doesn't move a finish" {
  found = found_in(watch(simulation_of([50, 4, 1], :doubling)))
  expect (found.workers[2].finish - 1ms).abs() <= 1ms
}

test "a message that's seen a frame before its sender's finish doesn't spoil the round" {
  rounds = [loads_of([44_000, 50, 50_000], unit: 1us)]
  simulation = Messaging { rounds, barrier: :exchange, is_acknowledged: true, message_work: 6us }
  expect found_in(watch(simulation, 700ms, seed: 11)).round_count == 12
}

test "a sender that's seen running before and after its sleep doesn't end the round" {
  simulation = simulation_of([1, 35, 36, 50], :exchange)
  slow = Messaging { ..simulation, is_acknowledged: true, message_work: 58us }
  expect found_in(watch(slow, 700ms, seed: 160)).round_count == 12
}

test "many workers may sleep at every doubling" {
  loads = List.filled_by(600, worker => Load { work: 100ms - 100us * worker })
  frames = Messaging { rounds: [loads], barrier: :doubling }.frames(800ms)
  expect (found_in(verdict.of(observe(frames), none)).round_length - 100ms).abs() <= 5ms
}

test "two stretches of computing in a step are two rounds" {
  rounds = [loads_of([28, 70, 28]), loads_of([12, 30, 12])]
  frames = Messaging { rounds, barrier: each(Barrier.all) }.frames(3s)
  outcome = verdict_on(frames, [200, 500, 200])
  expect_rounds(outcome, 50ms, straggler: 1)
  expect_proposal(outcome, [300, 300, 300], saving_percent: 40)
}

test "two barriers in a step are two rounds, even if a worker has next to no work in one" {
  rounds = [loads_of([28, 70, 28]), loads_of([120, 300, 2], unit: 100us)]
  expect_rounds(watch(Messaging { rounds, barrier: each(Barrier.all) }, 3s), 50ms, straggler: 1)
}

test "a very short sleep ends a round if all the workers but one sleep at that moment" {
  works = each([30, 46], [30, 30, 46], [30, 30, 30, 46])
  own_sleeps =
    List.filled_by(works.size - 1, worker => OwnSleep { worker, percent: 50, length: 100us })
  found = found_in(watch(Messaging { ..simulation_of(works, :plain), own_sleeps }))
  expect (found.round_length - 23ms).abs() <= 1ms
}
