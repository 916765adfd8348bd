// At a barrier only the last worker can go without sleeping, so two that never do are refused.
import ../sample { Frame }
import ../testing/lockstep { of_ms, sample_times }
import ../testing/messaging { Barrier, line_of, simulation_of }
import ../testing/reports { expect_advice, refusal }
import ../testing/watches { report_of, totals_of }

// Two simulations that never wait for each other. The second began `lead` sooner.
fn two_jobs(first: [Int], second: [Int], lead: Duration, length: Duration) -> List<Frame> {
  sample_times(length).map(time => Frame {
    at: time,
    samples: of_ms(first).frame(time).samples + of_ms(second).frame(time + lead).samples,
  })
}

fn expect_sleepless(text: Str, workers: Str) {
  expect text.cut('\n').1?.starts_with("""
    Workers {workers} hardly ever slept, so these processes don't seem to be in lockstep.
    They may belong to different jobs, or spin while they wait.
    If they wait only for their neighbors, watch again with --neighbors.
    No rebalancing is offered.
    """)
    == true
}

test "two jobs aren't taken for one" {
  (first, second) = each(([20, 170], [10, 37]), ([20, 100], [10, 23]))
  text = report_of(two_jobs(first, second, 0s, 7s))
  expect not text.contains("Proposed widths")
  expect_sleepless(text, "2 and 4")
}

type JobMs = Int where 5 <= it <= 200
type Job = List<JobMs> where 1 <= it.size <= 3

test "I'm never told to move rows between two jobs" (first: Job, second: Job, lead: u8) {
  frames = two_jobs(first.map(ms => Int(ms)), second.map(ms => Int(ms)), 1ms * lead, 3s)
  expect report_of(frames).contains(refusal)
}

// Spinning for up to 8 ms makes 20, 26 and 10 ms of work look like this.
test "workers that spin through their waits are refused" {
  expect_sleepless(report_of(of_ms([26, 26, 18]).frames(2s)), "1 and 2")
  expect_sleepless(report_of(of_ms([26, 18, 26, 26]).frames(2s)), "1, 3 and 4")
}

test "two heavy workers that block at once are judged, on any barrier" {
  text = report_of(simulation_of([10, 30, 30], each(Barrier.all)).frames(2s))
  expect_advice(text, [144, 78, 78], 23500us)
}

test "so are two neighbors that never sleep" {
  frames = line_of([50, 20, 20, 50]).later_frames()
  expect totals_of(frames).paces.map(own => own.done.sleeps == 0) == [true, false, false, true]
  expect_advice(report_of(frames, are_neighbors: true), [70, 130, 130, 70], 35ms)
}
