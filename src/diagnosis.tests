import ./testing/findings { busy, diagnosis_of }
import ./testing/lockstep { Lockstep, one_each, with_rivals }
import ./testing/watches { survey_of }

// Takes each worker's work and queueing, in milliseconds.
fn diagnose(loads: [(Int, Int)], handover: Duration = 0s) -> Diagnosis {
  simulation = Lockstep { ..with_rivals(loads), handover }
  :clear(found) =
    survey_of(simulation.frames(2s)).finding() else panic("the rounds should be clear")
  of(found, one_each(loads.size))
}

fn Diagnosis.causes(self) -> List<Cause> { List.filled_by(@workers.size, worker => @cause(worker)) }

test "a straggler with more work" {
  found = diagnose([(20, 0), (40, 0), (20, 1)])
  expect found.stragglers() == [1]
  expect found.causes() == [:nothing, :more_work, :nothing]
}

test "a straggler with less processor time" {
  found = diagnose([(20, 0), (20, 0), (each(15, 20, 22), 20)])
  expect found.stragglers() == [2] and found.cause(2) == :competition
}

test "a straggler with both" {
  found = diagnose([(30, 30), (20, 0), (20, 0)])
  expect found.stragglers() == [0] and found.cause(0) == :both
}

test "the worker with the most work needn't be the straggler" {
  found = diagnose([(30, 0), (20, 25), (20, 0)])
  expect found.stragglers() == [1]
  expect found.causes() == [:more_work, :competition, :nothing]
}

test "a tiny slab can have a rival, but the delay of a wakeup isn't one" {
  expect diagnose([(2, 1), (100, 0)]).cause(0) == :competition
  expect cause_of(busy(1ms, 300us), 50ms) == :nothing
}

fn cause_beside_20ms(work: Duration, queued: Duration) -> Cause {
  cause_of(busy(work, queued), average_work: 20ms)
}

test cause_beside_20ms {
  20ms, 2ms       => :nothing
  20ms, 2001us    => :competition
  1ms, 500us      => :nothing
  1ms, 501us      => :competition
  20400us, 0s     => :nothing
  20401us, 0s     => :more_work
  22ms, 2201us    => :competition
  22001us, 2201us => :both
}

fn stragglers_of(times_last: [Size], queued: Duration = 1ms) -> List<Size> {
  workers = times_last.map(_ => busy(1ms, queued))
  diagnosis_of(workers, 1ms, :lockstep(times_last), round_count: 100).stragglers()
}

test "several workers may take turns at being last" {
  expect stragglers_of([25, 24, 51, 0]) == [2, 0]
  expect stragglers_of([3, 9, 9]) == [1]
  expect stragglers_of([0, 0]).is_empty()
}

test "even workers aren't all called stragglers" {
  expect stragglers_of([40, 60, 50], queued: 0s) == [1]
}

test "two slabs that are equally heavy are both stragglers" {
  found = diagnose([(20, 0), (40, 0), (40, 0), (20, 0)], handover: 10us)
  expect found.stragglers() == [1, 2]
  expect findings.times_last(found)[1] == found.round_count
}

// Takes each worker's work, queueing and waiting, in a round of 50 ms.
fn sources_among(loads: [(Duration, Duration, Duration)]) -> List<Size> {
  workers =
    loads.map(((work, queued, waiting)) => { Worker { work, queued, finish: 50ms - waiting } })

  diagnosis_of(workers, 50ms, :neighbors).stragglers()
}

test "the worker that waits least is named first, and the lowest number in a tie" {
  expect sources_among([(40ms, 0s, 10ms), (20ms, 0s, 5ms)]) == [1]
  expect sources_among([(49ms, 0s, 1ms), (50ms, 0s, 0s), (50ms, 0s, 0s)]) == [1]
}

test "another is named if it waits at most 2% of a round longer, and has more work or competition" {
  light = (10ms, 0s, 40ms)
  heavy = (50ms, 0s, 0s)
  expect sources_among([light, (49ms, 0s, 1ms), heavy]) == [2, 1]
  expect sources_among([light, (49ms, 0s, 1001us), heavy]) == [2]
  expect sources_among([light, heavy, (25ms, 24ms, 1ms)]) == [1, 2]
  expect sources_among([light, heavy, (25ms, 0s, 1ms)]) == [1]
}
