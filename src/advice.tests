import ./diagnosis
import ./survey { Rounds, Tally }
import ./testing/lockstep { Load, Lockstep, of_ms, one_each, with_rivals }
import ./testing/watches { survey_of }

fn advise(simulation: Lockstep, widths: List<Rows>, block: Rows = 1) -> Proposal? {
  frames = simulation.frames(simulation.period() * 22)
  :clear(rounds) = survey_of(frames).finding() else panic("the rounds should be clear")
  propose(diagnosis.of(rounds, one_each(widths.size)), rounds.timings, widths, block)
}

fn expect_proposal(proposed: Proposal?, widths: [Int], round_length: Duration) {
  proposal = proposed else panic("expected a proposal")
  expect proposal.widths == widths
  expect (proposal.round_length - round_length).abs() < 600us
}

test "a slab that's too wide is narrowed" {
  expect_proposal(advise(of_ms([10, 40, 10]), [10, 40, 10]), [20, 20, 20], 20ms)
}

test "the barrier's own time isn't counted as a saving" {
  simulation = Lockstep { ..of_ms([10, 30]), handover: 10ms }
  expect_proposal(advise(simulation, [10, 30]), [20, 20], 30ms)
}

test "the kernel's ticks don't shrink the saving on short rounds" {
  tick = each(1ms, 4ms, 10ms)

  // The second worker never sleeps, so its processor time only moves at a tick.
  var frames = of_ms([3, 13, 8]).frames(1s)
  for edit frame in frames { frame.samples[1].work = frame.at.round_down(tick) }
  :clear(rounds) = survey_of(frames).finding() else panic("the rounds should be clear")
  found = diagnosis.of(rounds, one_each(3))
  expect_proposal(propose(found, rounds.timings, [3, 13, 8]), [8, 8, 8], 8ms)
}

test "a split that's nearly even is left alone" {
  expect advise(of_ms([100, 102, 101]), [1000, 1020, 1010]) is none
}

test "a slab of one row can't be narrowed" { expect advise(of_ms([10, 40]), [10, 1]) is none }

test "a worker with a rival keeps its share while the others are evened out" {
  simulation = with_rivals([(50, 0), (10, 10), (10, 0)])
  expect_proposal(advise(simulation, [50, 10, 10]), [30, 10, 30], 30ms)
}

test "nothing is proposed while a rival sets the pace" {
  expect advise(with_rivals([(30, 0), (20, 20), (10, 0)]), [30, 20, 10]) is none
}

test "a worker with a rival and more work gives up only the extra work" {
  expect_proposal(advise(with_rivals([(30, 30), (10, 0)]), [30, 10]), [20, 20], 40ms)
}

test "a worker with a rival isn't slid onto rows that would make it last" {
  // It can take one of the first worker's rows and finish at 44.7 ms. With two, it would be 59.4
  // ms.
  simulation = with_rivals([(50, 0), (10, 20), (60, 0), (2, 0), (2, 0)])
  expect_proposal(advise(simulation, [10, 100, 30, 1, 1]), [9, 100, 11, 11, 11], 45ms)
}

test "a worker with a rival slides part of the way, if all of it would make it last" {
  loads = [(100, 0), (10, 10), (1, 0)]
  expect_proposal(advise(with_rivals(loads), [100, 100, 100]), [72, 100, 128], 72ms)
  expect_proposal(advise(with_rivals(loads.reversed()), [100, 100, 100]), [128, 100, 72], 72ms)
}

test "workers that take turns at being slow gain nothing" {
  // The first has more work on average, but each round would only wait longer for the other.
  timings = [
    Timing { length: 40ms, busy_time: 40ms, finishes: [40ms, 10ms] },
    Timing { length: 40ms, busy_time: 40ms, finishes: [20ms, 40ms] },
  ]
  rounds = Rounds {
    timings,
    with_sleeps: timings,
    tallies: [Tally { work: 60ms }, Tally { work: 50ms }],
  }

  expect propose(diagnosis.of(rounds, one_each(2)), timings, [300, 250]) is none
}

test "a tiny slab with a rival isn't given more rows" {
  expect_proposal(advise(with_rivals([(1, 1), (26, 26), (10, 0)]), [1, 26, 10]), [1, 18, 18], 36ms)
}

test "a worker with a rival keeps its share of whole blocks" {
  simulation = with_rivals([(48, 0), (16, 16), (16, 0)])
  expect_proposal(advise(simulation, [48, 16, 16], 16), [32, 16, 32], 32ms)
}

test "nothing is proposed if a share that has to be kept would divide a block" {
  simulation = with_rivals([(50, 0), (10, 10), (10, 0)])
  expect advise(simulation, [50, 10, 10], 4) is none
  expect_proposal(advise(simulation, [50, 10, 10], 5), [30, 10, 30], 30ms)
}

test "a worker with a rival slides part of the way by whole blocks" {
  // Its slab begins inside a block. It would finish at 64 ms from row 80, and at 91 ms from row 64.
  loads = [(100, 0), (15, 15), (1, 0)]
  expect_proposal(advise(with_rivals(loads), [100, 96, 100], 16), [80, 96, 120], 80ms)
}

type Width = Int where 1 <= it <= 40
type RowCost = Int where 1 <= it <= 3
type Block = Int where 2 <= it <= 8
type Drawn = List<(Width, RowCost, Bool)> where 1 <= it.size <= 4

// A rival takes half of its worker's processor.
fn simulation_of(row_costs: [Duration], widths: [Int], has_rival: [Bool]) -> Lockstep {
  var loads = List<Load>(), start = 0
  for index, width in widths {
    var work = 0s
    for cost in row_costs[start..start + width] { work += cost }
    loads.push(Load { work, queued: if has_rival[index] { work } else { 0s } })
    start += width
  }

  Lockstep { loads, handover: 100us }
}

test "a simulation that follows the advice is faster, by about as much as was estimated" (
  drawn: Drawn,
  drawn_block: Block,
) {
  block = each(1, Int(drawn_block))

  // One slab is always long enough for the rounds to be clear.
  all: List<(Width, RowCost, Bool)> = drawn + [(30, 1, false)]
  row_costs = all.flat_map(((rows, cost, _)) => List.filled(rows, cost * 1ms))
  widths: List<Rows> = all.map(((rows, _, _)) => Rows(rows))
  has_rival = all.map(slab => slab.2)

  before = simulation_of(row_costs, all.map(slab => Int(slab.0)), has_rival)
  proposal = advise(before, widths, block) else return
  for index in 0..widths.size { expect proposal.widths[..index].sum() % block == 0 }
  after = simulation_of(row_costs, proposal.widths, has_rival)
  expect after.period() < before.period()
  expect (after.period() - proposal.round_length).abs() <= before.period() / 20

  for index, load in before.loads {
    if has_rival[index] and load.work * all.size <= 1ms * all.sum(slab => slab.0 * slab.1) {
      expect proposal.widths[index] == widths[index]
    }
  }
}

type SlabMs = Int where 1 <= it <= 100

// Tries every place for a middle slab of 40 rows, in a grid of 120.
fn shortest_round(row_costs: [Duration], block: Rows) -> Duration {
  rounds = List.filled_by(79 / block, place => {
    before = (place + 1) * block
    simulation_of(row_costs, [before, 40, 80 - before], [false, true, false]).period()
  })

  rounds.min() else panic("there's a place")
}

test "a slab with a rival is put in the best place between two others" (
  first: SlabMs,
  middle: SlabMs,
  last: SlabMs,
) {
  block = each(1, 4, 10)

  // The middle slab has less than the average work, and the rounds are long enough to be clear.
  works = [first + 10, min(middle, (first + last) / 2), last + 10]
  row_costs = works.flat_map(work => List.filled(40, 25us * work))
  before = simulation_of(row_costs, [40, 40, 40], [false, true, false])
  widths: List<Int> = advise(before, [40, 40, 40], block)?.widths else [40, 40, 40]
  after = simulation_of(row_costs, widths, [false, true, false])

  // A slab slides only to even out the others, and never in search of cheaper rows for itself.
  attainable = max(shortest_round(row_costs, block), 2ms * works[1])
  expect after.period() - attainable <= before.period() / 20
}
