// With --neighbors, the worker that waits least is named, and the estimate goes by the average
// round.
import ../slabs { Rows }
import ../testing/lockstep { Load, drawn }
import ../testing/messaging { Barrier, Messaging, OwnSleep, line_of, orders_of }
import ../testing/ranges { NeighborMs }
import ../testing/recorded
import ../testing/reports { expect_advice }
import ../testing/verdicts {
  expect_estimate, expect_pace, expect_proposal, expect_waits, saving_in,
}
import ../testing/watches { observe, report_for, report_of, verdict_on, watch_neighbors }

test "neighbors with no barrier get new slabs" {
  outcome = watch_neighbors(line_of([20, 30, 40, 50]))
  expect_pace(outcome, 50ms, named: [3])
  expect_estimate(outcome, [150, 100, 80, 70], 35ms)
}

test "real neighbors in a line get new slabs" {
  outcome = verdict_on(recorded.frames_of("line"), are_neighbors: true)
  expect_pace(outcome, 50ms, named: [3])
  expect_waits(outcome, [30, 10, 20, 0])
  expect_proposal(outcome, [137, 96, 97, 70], saving_percent: 30)
}

test "neighbors' saving is the same in any order" {
  outcome = watch_neighbors(line_of(each(orders_of([20, 30, 40, 50]))))
  expect (saving_in(outcome) - 30).abs() <= 1
}

test "neighbors' advice is the same in a line or a ring, and on any barrier" {
  barrier: Barrier? = if each(false, true) { each(Barrier.all) } else { none }
  outcome =
    watch_neighbors(Messaging { ..line_of([20, 40, 30, 50]), barrier, is_ring: each(false, true) })
  expect_pace(outcome, 50ms, named: [3])
  expect_estimate(outcome, [137, 96, 97, 70], 35ms)
}

test "a step in which neighbors wait twice is two rounds" {
  barrier: Barrier? = if each(false, true) { :plain } else { none }
  outcome =
    watch_neighbors(Messaging { ..line_of([40, 60, 80, 100]), barrier, exchange_percent: 50 })
  expect_pace(outcome, 50ms, named: [3])
  expect_estimate(outcome, [150, 100, 80, 70], 35ms)
}

test "two heavy neighbors are both named" {
  outcome = watch_neighbors(line_of([3, 45, 45]), [6, 90, 90])
  expect_pace(outcome, 45ms, named: [1, 2])
  expect_estimate(outcome, [62, 62, 62], 31ms)
}

test "the least waiting among neighbors stays in the estimate" {
  own_sleeps = [OwnSleep { worker: 3, percent: 100, length: 20ms }]
  simulation = Messaging { ..line_of([20, 30, 40, 50]), own_sleeps }
  outcome = verdict_on(simulation.later_frames(5s), are_neighbors: true)
  expect_pace(outcome, 70ms, named: [3])
  expect_estimate(outcome, [150, 100, 80, 70], 55ms)
}

test "so does the time that a neighbor loses to a disk" {
  light = "#####DDDDD".pad_end(30, '.').repeat(40)
  outcome = verdict_on(drawn([light, "#".repeat(1200)]), [5, 30], are_neighbors: true)
  expect_estimate(outcome, [17, 18], 22500us)
}

test "I'm warned if even the neighbor that waits least waits for over a tenth of the round" {
  sleep = each(5ms, 6ms, 20ms)
  own_sleeps = [OwnSleep { worker: 3, percent: 100, length: sleep }]
  frames = Messaging { ..line_of([20, 30, 40, 50]), own_sleeps }.later_frames(5s)
  text = report_of(frames, are_neighbors: true)
  expect text.contains("Everyone waits for worker 4 ") and not text.contains("sleeps partway")
  expect text.contains("the real straggler may be another") == (sleep > 5ms)
  expect_advice(text, [150, 100, 80, 70], 35ms + sleep)
}

type Neighbors = List<NeighborMs> where 1 <= it.size <= 6

test "neighbors that follow the advice are as fast as was estimated" (
  others: Neighbors,
  place: u8,
  has_rival: Bool,
  is_ring: Bool,
  barrier: Barrier?,
  seed: u8,
) {
  var loads = others.map(work => Load { work: 1ms * work })
  loads.insert(Int(place) % (others.size + 1), Load { work: 50ms })
  if has_rival { loads.insert(1, Load { work: 4ms, queued: 4ms }) }
  simulation = Messaging { rounds: [loads], barrier, is_ring }
  frames = simulation.later_frames(2500ms, seed, after: 3s)
  :clear(found, :change(_, proposal), _) =
    verdict_on(frames, are_neighbors: true) else panic("expected a proposal")
  if has_rival { expect proposal.widths[1] == 100 }
  after = simulation.with_widths(proposal.widths).rounds[0].map(load => load.work + load.queued)
  real = after.max() else 0s
  expect real < found.round_length and (proposal.round_length - real).abs() <= 2ms
}

test "nothing is said to be assumed of neighbors unless slabs are proposed" {
  widths: List<Rows>? = if each(false, true) { [1, 1, 1, 1] } else { none }
  text = report_for(observe(line_of([20, 40, 30, 50]).later_frames(), are_neighbors: true), widths)
  expect text.contains("Everyone waits for worker 4 (pid 14), which waits least: 0.0 ms a round.")
  expect not text.contains("Proposed") and not text.contains("That assumes")
}
