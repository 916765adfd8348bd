// No estimate needs more time than the workers' processors have.
import ../processors { Processors }
import ../testing/lockstep { one_each, placed_on }
import ../testing/messaging { Messaging, halfway, line_of, simulation_of }
import ../testing/ranges { NeighborMs }
import ../testing/reports {
  expect_exact_advice, expect_no_warning, expect_sleep_warning, expect_time_after, time_after,
}
import ../testing/watches { observe, report_for, report_of, verdict_on }

type Mask = Int where 1 <= it <= 15
type Placed = List<(NeighborMs, Mask)> where 1 <= it.size <= 6

fn processors_in(mask: Int) -> List<Int> {
  [0, 1, 2, 3].filter(number => (mask >> number) % 2 == 1)
}

// The workers are never seen queued, as when they take turns. Each may run on any part of four
// processors, and those parts may overlap.
test "I'm never promised a round that needs more processor time than my workers' processors have" (
  others: Placed,
  heavy_mask: Mask,
  is_neighbors: Bool,
) {
  masks = others.map(other => Int(other.1)) + [heavy_mask]
  simulation = simulation_of(others.map(other => Int(other.0)) + [50], :plain)
  frames = simulation.frames(1100ms)
  available = placed_on(masks.map(mask => processors_in(mask)))
  outcome = verdict_on(frames, available: available, are_neighbors: is_neighbors)
  :clear(_, :change(_, proposal), _) = outcome else return
  var all = 0
  for mask in masks { all |= mask }
  for pool in masks + [all] {
    var needed = 0s
    for worker, work in proposal.works {
      if (masks[worker] | pool) == pool { needed += work }
    }

    expect needed <= proposal.round_length * processors_in(pool).size
  }
}

const must_share = "Some workers have to share processors, which limits what new slabs can save.\n"

fn all_free(workers: Size) -> Processors { placed_on(List.filled(workers, [0, 1, 2, 3])) }

test "neighbors that have enough processors get the same advice, pinned or free" {
  frames = line_of([40, 18, 18]).later_frames()
  text = report_of(frames, available: each(one_each(3), all_free(3)), are_neighbors: true)
  expect_exact_advice(text, [63, 96, 141], 25400us)
  expect not text.contains(must_share)
}

test "seven neighbors on four processors need a quarter of all their work" {
  frames = line_of([40, 18, 18, 18, 18, 18, 18]).later_frames()
  text = report_of(frames, available: all_free(7), are_neighbors: true)
  expect 37ms <= (time_after("A round would take about", text) else 0s) <= 37500us
  expect text.contains("{must_share}A round would take about")
}

test "blocks for two neighbors that share a processor are promised the new work of both" {
  frames = line_of([90, 10, 10]).later_frames(5s)
  text = report_of(frames, block: 10, available: placed_on([[0], [1], [1]]), are_neighbors: true)
  expect_exact_advice(text, [40, 40, 220], 74ms)
  expect text.contains("{must_share}A round would take about") and not text.contains("competition")
}

test "I'm told of shared processors with the advice to keep my slabs, but not without advice" {
  frames = line_of([40, 18, 18]).later_frames()
  available = placed_on([[0], [1], [1]])
  expect report_of(frames, available: available, are_neighbors: true)
    .ends_with("would save 2% or more.\n{must_share}")
  expect not report_for(observe(frames, available, are_neighbors: true), none).contains(must_share)
}

// The first worker's sleep would make a round take 55 ms, if it had a processor to itself.
test "the second estimate is no shorter than the processors allow either" {
  simulation = Messaging { ..simulation_of([20, 70, 20]), own_sleeps: [halfway(0, 18ms)] }
  expect_sleep_warning(report_of(simulation.frames(1s)), [1], 55ms)
  text = report_of(simulation.frames(1s), available: placed_on(List.filled(3, [0, 1])))
  expect_time_after("A round would take about", text, 55ms)
  expect_no_warning(text)
}
