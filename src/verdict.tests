// Whole watches of workers that wait by passing messages.
import ./lockstep { Load, survey_of }
import ./messaging { Barrier, Messaging }

fn loads_of(works: [Int], unit: Duration = 1ms) -> List<Load> {
  works.map(work => Load { work: unit * work })
}

fn simulation_of(works: [Int], barrier: Barrier?) -> Messaging {
  Messaging { rounds: [loads_of(works)], barrier }
}

// Gives each worker 100 rows.
fn watch(simulation: Messaging, length: Duration = 1s, seed: Int = 0) -> Verdict {
  widths: List<Rows> = simulation.rounds[0].map(_ => Rows(100))
  of(survey_of(simulation.frames(length, seed)), widths)
}

fn Verdict.diagnosis(self) -> Diagnosis {
  :clear(found, _) = self else panic("the rounds should be clear, but got {self}")
  found
}

// Allows 5% on the length. Workers are numbered from 0 here.
fn Verdict.expect_rounds(self, length: Duration, straggler: Size) {
  expect (@diagnosis().round_length - length).abs() <= length / 20
  expect @diagnosis().stragglers() == [straggler]
}

// Allows 5 rows on a width, and 5 points on the saving.
fn Verdict.expect_proposal(self, widths: [Int], saving_percent: Int) {
  :clear(found, :change(_, proposal)) = self else panic("expected a proposal")
  for worker, width in widths { expect (proposal.widths[worker] - width).abs() <= 5 }
  saving = (found.round_length - proposal.round_length) * 100 / found.round_length
  expect (saving - saving_percent).abs() <= 5
}

test "a collector that wakes for each report is still waiting" {
  outcome = watch(simulation_of([20, 40, 30, 50], :collector))
  outcome.expect_rounds(50ms, straggler: 3)
  outcome.expect_proposal([137, 96, 97, 70], saving_percent: 30)
  found = outcome.diagnosis()
  for worker, wait in [30ms, 10ms, 20ms, 0ms] {
    expect (found.round_length - found.workers[worker].finish - wait).abs() <= 1ms
  }
}

test "an exchange of edges before the barrier doesn't split the round" {
  outcome = watch(simulation_of([20, 30, 40, 50], :exchange), 3s)
  outcome.expect_rounds(50ms, straggler: 3)
  outcome.expect_proposal([150, 100, 80, 70], saving_percent: 30)
  expect 58 <= outcome.diagnosis().round_count <= 59
}

test "a report that's passed up a tree doesn't split the round" {
  outcome = watch(simulation_of([30, 10, 50, 40], :tree))
  outcome.expect_rounds(50ms, straggler: 2)
  outcome.expect_proposal([125, 125, 69, 81], saving_percent: 35)
}

test "a worker that passes on a message at each doubling is still waiting" {
  outcome = watch(simulation_of([50, 30, 40, 20], :doubling))
  outcome.expect_rounds(50ms, straggler: 0)
  outcome.expect_proposal([70, 97, 96, 137], saving_percent: 30)
}

test "a worker with a rival keeps its share on every barrier" {
  loads = [Load { work: 30ms }, Load { work: 30ms, queued: 30ms }, Load { work: 30ms }]
  outcome = watch(Messaging { rounds: [loads], barrier: each(Barrier.all) })
  outcome.expect_rounds(60ms, straggler: 1)
  expect outcome.diagnosis().cause(1) == :competition
  expect outcome is :clear(_, :keep)
}

test "brief rounds get no rebalancing on any barrier" {
  rounds = [loads_of([200, 300, 400, 500], unit: 1us)]
  expect watch(Messaging { rounds, barrier: each(Barrier.all) }) == :unclear(:too_brief)
}

test "two stretches of computing in a step are two rounds" {
  rounds = [loads_of([28, 70, 28]), loads_of([12, 30, 12])]
  frames = Messaging { rounds, barrier: each(Barrier.all) }.frames(3s)
  outcome = of(survey_of(frames), [200, 500, 200])
  outcome.expect_rounds(50ms, straggler: 1)
  outcome.expect_proposal([300, 300, 300], saving_percent: 40)
}
