// Workers that don't start their steps together aren't taken to be in lockstep.
import ../sample { Frame }
import ../verdict
import ../testing/lockstep { Load }
import ../testing/messaging { Messaging, line_of, loads_of, simulation_of }
import ../testing/ranges { Works }
import ../testing/verdicts { expect_rounds }
import ../testing/watches { observe, replay, report_of, watch }

test "workers that only exchange their edges aren't in lockstep" {
  expect watch(simulation_of([20, 30, 40, 50], none), 3s) == :unclear(:not_in_lockstep)
}

test "real workers with no barrier aren't in lockstep" {
  expect replay("edges") == :unclear(:not_in_lockstep)
}

test "the refusal for not being in lockstep suggests --neighbors" {
  expect report_of(line_of([20, 30, 40, 50]).frames(2s)).contains("""
    so they don't seem to be in lockstep.
    If they wait only for their neighbors, watch again with --neighbors.
    No rebalancing is offered.
    """)
}

// Returns the farthest that any worker's start is from one of the slowest worker's, in one step.
fn stagger(starts: [List<Duration>], slowest: Size, step: Size) -> Duration {
  distances = starts.filter_map(own => starts[slowest].map(time => (time - own[step]).abs()).min())
  distances.max() else 0s
}

test "workers with no barrier are judged only if they start their steps together" (
  others: Works,
  place: u8,
  is_acknowledged: Bool,
  seed: u8,
) {
  slowest = Int(place) % (others.size + 1)
  var loads = loads_of(others)
  loads.insert(slowest, Load { work: 50ms })
  simulation = Messaging { rounds: [loads], barrier: none, is_acknowledged }
  outcome = watch(simulation, 2s, seed)

  // They all begin together, and take some steps to drift apart.
  starts = simulation.starts(2s)
  staggers = List.filled_by(25, step => stagger(starts, slowest, step + 10))
  if staggers.all(apart => apart >= 9ms) { expect outcome == :unclear(:not_in_lockstep) }
  if staggers.all(apart => apart <= 1ms) { expect_rounds(outcome, 50ms, straggler: slowest) }
}

type Steps = Int where 1 <= it <= 30

// The workers have drifted apart before the watch begins, so it never sees them start together.
test "a watch that begins late never judges workers that start apart, and says why if it's long" (
  others: Works,
  place: u8,
  is_acknowledged: Bool,
  steps: Steps,
  seed: u8,
) {
  slowest = Int(place) % (others.size + 1)
  var loads = loads_of(others)
  loads.insert(slowest, Load { work: 50ms })
  simulation = Messaging { rounds: [loads], barrier: none, is_acknowledged }
  starts = simulation.starts(2500ms)
  if List.filled_by(30, step => stagger(starts, slowest, step + 18)).any(apart => apart < 9ms) {
    return
  }

  frames = simulation.frames(1s + 50ms * steps, seed).filter(frame => frame.at >= 1s)
  outcome =
    verdict.of(observe(frames.map(frame => Frame { ..frame, at: frame.at - frames[0].at })), none)
  expect outcome is :unclear(_)
  if steps >= 20 { expect outcome == :unclear(:not_in_lockstep) }
}

test "one worker that starts late is enough, even if a message woke it in time" {
  simulation = simulation_of([50, 9, 4, each(1, 45)], none)
  outcome = watch(Messaging { ..simulation, is_acknowledged: each(false, true) }, 2s)
  expect outcome == :unclear(:not_in_lockstep)
}

test "a worker that finishes just after the others have started wasn't waited for" {
  simulation = Messaging { ..simulation_of([50, 9, 1, 42, 1], none), is_acknowledged: true }
  expect watch(simulation, 2s) == :unclear(:not_in_lockstep)
}

test "workers whose every wakeup is an exchange aren't in lockstep" {
  simulation = simulation_of(each([50, 3, 27, 3, 16], [50, 50, 20, 30, 40, 50, 50]), none)
  expect watch(simulation, 2s) == :unclear(:not_in_lockstep)
}

test "workers with no barrier aren't in lockstep, even if one late wakeup looks like a release" {
  simulation = Messaging { ..simulation_of([2, 1, 29, 50], none), is_acknowledged: true }
  expect watch(simulation, 2s, seed: 193) == :unclear(:not_in_lockstep)
}
