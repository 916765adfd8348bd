// With --block, no boundary falls inside a block, and the report is for the widths that it
// proposes.
import ../slabs { Rows }
import ../testing/messaging { Barrier, Messaging, halfway, line_of, simulation_of }
import ../testing/ranges { Others }
import ../testing/reports {
  expect_advice, expect_exact_advice, expect_no_warning, expect_sleep_warning, expect_time_after,
  proposed_widths, small_slabs_named, what_is_assumed,
}
import ../testing/watches { report_of }

test "the work is as even as whole blocks allow, on any barrier" {
  frames = simulation_of([20, 30, 40, 50], each(Barrier.all)).frames(1s)
  expect_exact_advice(report_of(frames, block: 16), [160, 96, 80, 64], 38ms)
  expect_advice(report_of(frames, block: 1), [150, 100, 80, 70], 35ms)
}

test "neighbors get the same blocks" {
  text = report_of(line_of([20, 30, 40, 50]).later_frames(), block: 16, are_neighbors: true)
  expect_exact_advice(text, [160, 96, 80, 64], 38ms)
  expect text.ends_with(what_is_assumed)
}

test "the last block may be short, and may be all that a worker has" {
  frames = simulation_of([20, 60]).frames(1s)
  expect_exact_advice(report_of(frames, block: 16), [128, 72], 43200us)
  expect_exact_advice(report_of(frames, block: 150), [150, 50], 50ms)
  expect_exact_advice(
    report_of(simulation_of([10, 80]).frames(1s), [120, 12], 16),
    [128, 4],
    63300us,
  )
}

test "I'm told if no split into blocks would save enough" {
  frames = simulation_of([27, 33]).frames(1s)
  for text in [
    report_of(frames, [96, 96], 32),
    report_of(frames, [96, 96], 32, are_neighbors: true),
  ] {
    expect text.contains("Everyone waits for worker 2 ")
    expect text.ends_with(
      "\nKeep the present slabs. No split into blocks of 32 rows was found that would save 2% or more.\n"
    )
  }

  expect_advice(report_of(frames, [96, 96]), [105, 87], 30ms)
}

test "the warning about sleeps is for the blocks that are proposed" {
  simulation = Messaging { ..simulation_of([20, 60, 20]), own_sleeps: [halfway(0, 20ms)] }
  text = report_of(simulation.frames(1s), [64, 64, 64], 16)
  expect_exact_advice(text, [80, 32, 80], 35ms)
  expect_sleep_warning(text, [1], 55ms)
}

test "so is the warning about small slabs" {
  text = report_of(simulation_of([4, 44]).frames(1s), [8, 88], 40)
  expect_exact_advice(text, [40, 56], 28ms)
  expect small_slabs_named(text) == "Worker 1 has"

  // This worker's work would more than double without blocks.
  frames = simulation_of([4, 16]).frames(1s)
  expect small_slabs_named(report_of(frames, [20, 80])) == "Worker 1 has"
  expect_exact_advice(report_of(frames, [20, 80], 35), [35, 65], 13ms)
  expect_no_warning(report_of(frames, [20, 80], 35))
}

type Block = Int where 2 <= it <= 130

test "slabs of whole blocks are as fast as the report says, with or without --neighbors" (
  others: Others,
  block: Block,
  seed: u8,
) {
  simulation = simulation_of(others.map(ms => Int(ms)) + [100])
  frames = simulation.frames(2200ms, seed)
  present: List<Rows> = frames[0].samples.map(_ => Rows(100))
  text = report_of(frames, present, block, are_neighbors: each(false, true))
  expect text.contains("Proposed widths") != text.contains("No split into blocks of {block} rows")
  widths = proposed_widths(text) else return
  for worker in 0..widths.size { expect widths[..worker].sum() % block == 0 }
  expect widths.sum() == present.sum()
  expect_time_after("A round would take about", text, simulation.with_widths(widths).ten_rounds().1)
}
