import ./lockstep { Load, drawn, of_ms, totals_of }
import ./messaging { Barrier, Messaging, line_of }
import ./sample { Sample }

fn doubt_in(frames: [Frame]) -> Doubt? { totals_of(frames).doubt() }

test "the number of rounds is that of the worker with the most" {
  watched = totals_of(line_of([20, 30, 40, 50]).later_frames())
  expect watched.paces[3].stretches == 0
  expect watched.round_count() == 40 and watched.doubt() is none
}

test "rounds with under five samples of work are too brief" {
  expect doubt_in(line_of([2, 3, 4, 5], unit: 100us).later_frames(after: 50ms)) == :too_brief
  expect doubt_in(line_of([1, 2, 3, 2]).later_frames()) == :too_brief
  expect doubt_in(drawn(["##..".repeat(30), "####".repeat(30)])) == :too_brief
  expect doubt_in(drawn(["##...".repeat(30) + "#", "#".repeat(151)])) is none
}

test "so are those in which the median worker sleeps over eight times" {
  busy = "#".repeat(30 * 30)
  eight = ("##." + "m.".repeat(7)).pad_end(30, '.').repeat(30)
  nine = ("##." + "m.".repeat(8)).pad_end(30, '.').repeat(30)
  light = "##".pad_end(30, '.').repeat(30)
  expect doubt_in(drawn([eight, eight, busy])) is none
  expect doubt_in(drawn([nine, nine, busy])) == :too_brief
  expect doubt_in(drawn([nine, light, busy])) is none
}

test "twenty rounds are needed" {
  simulation = line_of([20, 30, 40, 50])
  expect doubt_in(simulation.later_frames(500ms)) == :too_few
  expect doubt_in(drawn(["##....".repeat(19), "######".repeat(19)])) == :too_few
  expect doubt_in(drawn(["##....".repeat(20), "######".repeat(20)])) is none
}

test "workers that spin while they wait have no rounds" {
  expect doubt_in(of_ms([20, 20]).frames(1s)) == :no_rounds
}

test "nor has a watch of one frame, or of nothing but a few messages" {
  expect doubt_in(drawn(["#", "."])) == :no_rounds
  expect doubt_in(drawn(["..m..m..", "########"])) == :no_rounds
}

// Adds a process that only sleeps.
fn with_sleeper(frames: [Frame]) -> List<Frame> {
  asleep = Sample { state: :asleep, sleeps: 1, work: 0s, queued: 0s }
  frames.map(frame => Frame { ..frame, samples: frame.samples + [asleep] })
}

test "every process that only sleeps is named as not keeping pace" {
  frames = with_sleeper(line_of([20, 30, 40]).later_frames())
  expect doubt_in(frames) == :not_keeping_pace([3])
  expect doubt_in(with_sleeper(frames)) == :not_keeping_pace([3, 4])
}

// The watch lasts 200 ms, and the third worker is seen asleep in its first frames.
fn is_idle_after(frames_asleep: Int) -> Bool {
  late = ".".repeat(frames_asleep).pad_end(201, '#')
  doubt_in(drawn(["###.......".repeat(20) + "#", "#".repeat(201), late])) is not none
}

test is_idle_after {
  100 => false
  101 => true
}

test "the first reason that applies is given" {
  expect doubt_in(with_sleeper(line_of([1, 2, 3]).later_frames(30ms))) == :too_brief
  expect doubt_in(with_sleeper(line_of([20, 30, 40]).later_frames(500ms))) == :too_few
  expect doubt_in(with_sleeper(of_ms([20, 20]).frames(1s))) == :no_rounds
}
