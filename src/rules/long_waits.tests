// With --neighbors, an occasional heavy step brings a warning of long waits.
import ../testing/messaging { Barrier, Messaging, line_of, varying }
import ../testing/ranges { LightWorks }
import ../testing/reports { expect_advice, expect_percent_after, proposed_widths, what_is_assumed }
import ../testing/watches { report_of, totals_of }

// Workers in a line, one of which has `extra` work in the last step of each `period`.
fn with_heavy_step(works: [Int], worker: Int, extra: Duration, period: Int) -> Messaging {
  var rounds = List.filled(period, line_of(works).rounds[0])
  rounds[period - 1][worker].work += extra
  Messaging { rounds, barrier: none }
}

test "I'm warned if neighbors' slabs are uneven only in an occasional heavy step" {
  (extra, period) = each((300ms, 30), (90ms, 10))
  frames = with_heavy_step([30, 30, 30], 0, extra, period).later_frames(9s)
  text = report_of(frames, are_neighbors: true)
  expect_advice(text, [83, 106, 111], 33ms)
  expect [2, 3].any(worker => text.ends_with("""
    {what_is_assumed}
    Most of worker {worker}'s waiting comes in a few long waits, so some steps are much slower than the rest.
    The estimate goes by averages, so the new slabs may save nothing, or be slower.

    """))
}

const long_waits = "waiting comes in a few long waits"

test "blocks get the warning of long waits too, after what's assumed" {
  frames = with_heavy_step([30, 30, 30], 0, 300ms, 30).later_frames(9s)
  text = report_of(frames, block: 10, are_neighbors: true)
  expect proposed_widths(text) == [80, 110, 110]
  expect_percent_after("a saving of ", text, 13)
  expect [2, 3].any(
    worker => text.contains("{what_is_assumed}\nMost of worker {worker}'s {long_waits}")
  )
}

type EvenMs = Int where 15 <= it <= 40
type ExtraMs = Int where 30 <= it <= 300
type Period = Int where 5 <= it <= 30
type Workers = Int where 2 <= it <= 6

// The slabs are even in all the other steps, so moving rows slows those.
test "whichever neighbor has a heavy step now and then, a proposal comes with a warning" (
  workers: Workers,
  work: EvenMs,
  place: u8,
  extra: ExtraMs,
  period: Period,
  is_ring: Bool,
  barrier: Barrier?,
  seed: u8,
) {
  works = List.filled(workers, Int(work))
  line = with_heavy_step(works, Int(place) % workers, 1ms * extra, period)
  frames = Messaging { ..line, is_ring, barrier }.later_frames(4s, seed)
  text = report_of(frames, are_neighbors: true)

  // If the even steps show few rounds, one wait in five may not be over half of the heavy steps'.
  heavy_steps = 4s / (1ms * (work * period + extra)) + 1
  if totals_of(frames).round_count() / 5 * 2 <= heavy_steps + 1 { return }
  expect text.contains(long_waits) == text.contains("Proposed widths")
}

test "frequent heavy steps bring no warning if few of the even ones are counted as rounds" {
  text = report_of(with_heavy_step([38, 38], 0, 211ms, 5).later_frames(4s), are_neighbors: true)
  expect text.contains("Saw 29 rounds") and text.ends_with(what_is_assumed)
}

// A very small slab has a fortieth of the work that was drawn, and its steps pass for messages.
test "neighbors whose work varies by a tenth from step to step get no warning of long waits" (
  others: LightWorks,
  small_slabs: u8,
  barrier: Barrier?,
  seed: u8,
) {
  works = List.filled_by(others.size, worker => {
    others[worker] * if (Int(small_slabs) >> worker) % 2 == 1 { 25us } else { 1ms }
  })

  simulation = varying(works + [50ms], 10, barrier, seed)
  frames = simulation.later_frames(2s, seed)
  expect not report_of(frames, are_neighbors: true).contains(long_waits)
}
