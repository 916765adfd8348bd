import ./sample { Sample }
import ./testing/lockstep { Load, drawn, of_ms }
import ./testing/messaging { Barrier, Messaging, line_of, orders_of, varying }
import ./testing/watches { totals_of }

fn doubt_in(frames: [Frame]) -> Doubt? { totals_of(frames).doubt() }

test "the number of rounds is that of the worker with the most" {
  watched = totals_of(line_of([20, 30, 40, 50]).later_frames())
  expect watched.paces[3].stretches == 0
  expect watched.round_count() == 40 and watched.doubt() is none
}

test "rounds with under five samples of work are too brief" {
  expect doubt_in(line_of([2, 3, 4, 5], unit: 100us).later_frames(after: 50ms)) == :too_brief
  expect doubt_in(line_of([1, 2, 3, 2]).later_frames()) == :too_brief
  expect doubt_in(drawn(["##..".repeat(30), "####".repeat(30)])) == :too_brief
  expect doubt_in(drawn(["##...".repeat(30) + "#", "#".repeat(151)])) is none
}

test "so are those in which the median worker sleeps over eight times" {
  busy = "#".repeat(30 * 30)
  eight = ("##." + "m.".repeat(7)).pad_end(30, '.').repeat(30)
  nine = ("##." + "m.".repeat(8)).pad_end(30, '.').repeat(30)
  light = "##".pad_end(30, '.').repeat(30)
  expect doubt_in(drawn([eight, eight, busy])) is none
  expect doubt_in(drawn([nine, nine, busy])) == :too_brief
  expect doubt_in(drawn([nine, light, busy])) is none
}

test "twenty rounds are needed" {
  simulation = line_of([20, 30, 40, 50])
  expect doubt_in(simulation.later_frames(500ms)) == :too_few
  expect doubt_in(drawn(["##....".repeat(19), "######".repeat(19)])) == :too_few
  expect doubt_in(drawn(["##....".repeat(20), "######".repeat(20)])) is none
}

test "workers that spin while they wait have no rounds" {
  expect doubt_in(of_ms([20, 20]).frames(1s)) == :no_rounds
}

test "nor has a watch of one frame, or of nothing but a few messages" {
  expect doubt_in(drawn(["#", "."])) == :no_rounds
  expect doubt_in(drawn(["..m..m..", "########"])) == :no_rounds
}

// Adds a process that only sleeps.
fn with_sleeper(frames: [Frame]) -> List<Frame> {
  asleep = Sample { state: :asleep, sleeps: 1, work: 0s, queued: 0s }
  frames.map(frame => Frame { ..frame, samples: frame.samples + [asleep] })
}

test "every process that only sleeps is named as not keeping pace" {
  frames = with_sleeper(line_of([20, 30, 40]).later_frames())
  expect doubt_in(frames) == :not_keeping_pace([3])
  expect doubt_in(with_sleeper(frames)) == :not_keeping_pace([3, 4])
}

// The watch lasts 200 ms, and the third worker is seen asleep in its first frames.
fn is_idle_after(frames_asleep: Int) -> Bool {
  late = ".".repeat(frames_asleep).pad_end(201, '#')
  doubt_in(drawn(["###.......".repeat(20) + "#", "#".repeat(201), late])) is not none
}

test is_idle_after {
  100 => false
  101 => true
}

test "the first reason that applies is given" {
  expect doubt_in(with_sleeper(line_of([1, 2, 3]).later_frames(30ms))) == :too_brief
  expect doubt_in(with_sleeper(line_of([20, 30, 40]).later_frames(500ms))) == :too_few
  expect doubt_in(with_sleeper(of_ms([20, 20]).frames(1s))) == :no_rounds
}

test "brief rounds are refused even if only some of them are counted" {
  // These stretches mostly pass for messages, and those heavy workers take turns at waiting.
  works: List<Duration> = each([900us, 900us, 3ms], [200us, 3500us, 3500us])
  watched = totals_of(varying(works, 10, none).later_frames(1s, after: 50ms))
  expect watched.overview.length() / watched.round_count() > 6ms
  expect watched.doubt() == :too_brief
}

test "a tiny slab's many sleeps are no reason to refuse, if another worker shows the rounds" {
  simulation = line_of([20, 2, 50, 80], unit: 100us)
  expect doubt_in(Messaging { ..simulation, barrier: each(Barrier.all) }.later_frames(1s)) is none
}

type BriefMicros = Int where 20 <= it <= 3500
type BriefWorks = List<BriefMicros> where 2 <= it.size <= 6
type Percent = Int where 0 <= it <= 20

// These keep clear of LIMITS.md's limit on a nearly even balance, by having one slab with at most
// half of the heaviest one's work.
test "brief rounds are never taken for long ones" (
  micros: BriefWorks,
  percent: Percent,
  barrier: Barrier?,
  seed: u8,
) {
  var works = micros.map(work => 1us * work)
  works.insert(Int(seed) % works.size, works[0] / 2)
  frames = varying(works, percent, barrier, seed).later_frames(400ms, seed, after: 30ms)
  expect doubt_in(frames) == :too_brief
}

test "I'm not told to watch brief rounds for longer" {
  simulation = varying([426us, 852us, 2668us, 20us, 20us], 13, none)
  watched = totals_of(simulation.later_frames(400ms, after: 30ms))
  expect 0 < watched.round_count() < 20 and watched.doubt() == :too_brief
}

fn diagnose(simulation: Messaging) -> Diagnosis { totals_of(simulation.later_frames()).diagnosis() }

test "each figure is the whole watch's total, divided by the number of rounds" {
  found = diagnose(line_of([20, 30, 40, 50]))
  expect (found.round_length - 50ms).abs() <= 500us and found.shared_wait == 0s
  for index, worker in found.workers {
    expect (worker.work - 20ms - 10ms * index).abs() <= 500us and worker.queued == 0s
    expect (found.round_length - worker.finish - (30ms - 10ms * index)).abs() <= 500us
  }
}

test "just the heaviest of four slabs is named, in any order" {
  works = each(orders_of([20, 30, 40, 50]))
  found = diagnose(Messaging { ..line_of(works), is_ring: each(false, true) })
  expect found.stragglers().map(worker => works[worker]) == [50]
}

test "a worker that loses its time to a disk is named, and not a heavier one that waits for it" {
  frames = drawn(["######....".repeat(30), "##DDDDDD##".repeat(30)])
  expect totals_of(frames).diagnosis().stragglers() == [1]
}

type WorkMs = Int where 4 <= it <= 46
type Works = List<WorkMs> where 1 <= it.size <= 6
type PercentBefore = Int where 30 <= it <= 70

// The slow worker needs 50 ms. With a rival, it may have less work than any of the others.
test "the worker that's named is where the delay starts, however it's passed along" (
  others: Works,
  place: u8,
  has_rival: Bool,
  is_ring: Bool,
  barrier: Barrier?,
  is_acknowledged: Bool,
  exchange: PercentBefore?,
  seed: u8,
) {
  slow = Int(place) % (others.size + 1)
  var loads = others.map(work => Load { work: 1ms * work })
  loads.insert(
    slow,
    if has_rival { Load { work: 20ms, queued: 30ms } } else { Load { work: 50ms } },
  )
  exchange_percent = exchange.map(percent => Int(percent))
  simulation = Messaging { rounds: [loads], barrier, is_ring, is_acknowledged, exchange_percent }

  // A worker that's 4 ms lighter takes 13 steps to get one step ahead of its neighbor.
  watched = totals_of(simulation.later_frames(1200ms, seed, after: 4s))
  expect watched.doubt() is none
  found = watched.diagnosis()
  expect found.stragglers() == [slow]
  expect (found.cause(slow) is :competition | :both) == has_rival
}
