// A second estimate warns of sleeps that the first takes for waits.
import ../testing/lockstep { Load, two_samples }
import ../testing/messaging { Barrier, Messaging, OwnSleep, halfway, simulation_of }
import ../testing/ranges { DelayMicros, MessageMicros, Others }
import ../testing/recorded
import ../testing/reports {
  expect_advice, expect_no_warning, expect_sleep_warning, expect_time_after, proposed_widths,
  refusal, second_estimate, time_after,
}
import ../testing/watches { report_of, report_on_sleeper }

test "I'm warned if a sleep that's taken for a wait would make the new slabs slower" {
  text = report_on_sleeper([20, 50, 20], halfway(0, 25ms), each(Barrier.all))
  expect_advice(text, [120, 60, 120], 30ms)
  expect_sleep_warning(text, [1], 55ms)
  expect text.ends_with("% slower than now.\n")
}

test "I'm warned if it would only make the saving smaller" {
  text = report_on_sleeper([20, 50, 20], halfway(0, 10ms))
  expect_sleep_warning(text, [1], 40ms)
  expect text.cut_text(second_estimate).1?.contains(" ms, a saving of ") == true
}

test "I'm warned of a sleeper that's last in only some of the rounds" {
  steps = [[210, 475, 200], [190, 525, 195], [205, 485, 210], [195, 515, 190], [200, 500, 205]]
  rounds = steps.map(works => works.map(work => Load { work: 100us * work }))
  text = report_of(Messaging { rounds, barrier: :plain, own_sleeps: [halfway(0, 29ms)] }.frames(2s))
  expect text.contains("Everyone waits for worker 2 ")
  expect_sleep_warning(text, [1], 59ms)
}

test "the warning names the sleeper, and not a worker that would be later on average" {
  own_sleeps = List.filled_by(20, step => OwnSleep { ..halfway(0, 40ms), only_round: step * 2 })
  text = report_of(Messaging { ..simulation_of([10, 60, 5]), own_sleeps }.frames(2s), [1, 2, 1])
  expect proposed_widths(text) == [1, 1, 2]
  expect_time_after("A round would take about", text, 35ms)
  expect_sleep_warning(text, [1], 42500us)
}

test "there's no warning of a sleep that's in the estimate already" {
  made_up = report_on_sleeper([20, 40, 20], halfway(1, 20ms))
  for text in [made_up, report_of(recorded.frames_of("sleeper"))] {
    expect_advice(text, [117, 67, 116], 47ms)
    expect_no_warning(text)
  }
}

test "there's no warning of a wait at the barrier" {
  text = report_of(simulation_of([20, 40, 30, 50], each(Barrier.all)).frames(1s))
  expect_advice(text, [137, 96, 97, 70], 35ms)
  expect_no_warning(text)
}

test "nor is there for real workers, on any of seven barriers" {
  name = each("pthread", "python", "pipes", "collector", "exchange", "tree", "doubling")
  expect_no_warning(report_of(recorded.frames_of(name)))
}

// A very small slab has a fortieth of the work that was drawn, which is 0.1 to 2.1 ms.
test "workers that only wait at their barrier get no warning about sleeps, however they pass it" (
  others: Others,
  small_slabs: u8,
  place: u8,
  rival_delay: DelayMicros?,
  barrier: Barrier,
  is_acknowledged: Bool,
  message: MessageMicros,
  seed: u8,
) {
  var loads = List.filled_by(others.size, worker => {
    is_small = (Int(small_slabs) >> worker) % 2 == 1
    Load { work: others[worker] * if is_small { 25us } else { 1ms } }
  })

  if rival_delay is not none { loads.insert(1, Load { work: 10ms, queued: 10ms }) }
  loads.insert(Int(place) % (loads.size + 1), Load { work: 100ms })
  simulation = Messaging {
    rounds: [loads],
    barrier,
    is_acknowledged,
    message_work: 1us * message,
    rival_delay: 1us * (rival_delay else 0),
  }

  text = report_of(simulation.frames(850ms, seed))
  expect text.contains("Proposed widths") and not text.contains("sleeps partway")
}

test "a wait for a neighbor's edges looks just like a sleep of a worker's own" {
  made_up = Messaging { ..simulation_of([40, 80, 100, 60]), exchange_percent: 90 }.frames(1s)
  for text in [report_of(made_up), report_of(recorded.frames_of("partway"))] {
    expect_advice(text, [137, 83, 70, 110], 70ms)
    expect_sleep_warning(text, [1, 4], 106ms)
  }
}

// A slab's work, and how long its worker sleeps after what part of that.
data Sleeper { work: SleeperMs, length: AnySleepMs, percent: PercentBefore }
type SleeperMs = Int where 20 <= it <= 85
type AnySleepMs = Int where 1 <= it <= 60
type PercentBefore = Int where 0 <= it <= 85
type Sleepers = List<Sleeper> where 1 <= it.size <= 2

fn Sleeper.work_before(self) -> Duration { 10us * @work * @percent }

fn Sleeper.finish(self) -> Duration { 1ms * (@work + @length) }

fn finishes_near(time: Duration, finishes: [Duration]) -> Int {
  finishes.count(finish => (finish - time).abs() < two_samples)
}

fn Sleeper.woke(self) -> Duration { @work_before() + 1ms * @length }

// A sleep that ends in the round's last eighth looks like a wait at the barrier, if another worker
// finishes just then, or together with the sleeper.
fn Sleeper.may_pass_for_barrier(self, finishes: [Duration], round_length: Duration) -> Bool {
  @woke() + two_samples > round_length * 7 / 8
    and (finishes_near(@woke(), finishes) > 0 or finishes_near(@finish(), finishes) > 1)
}

// If both are so, it seems to take its steps from another worker, whenever the sleep ends.
fn Sleeper.seems_out_of_step(self, finishes: [Duration]) -> Bool {
  finishes_near(@woke(), finishes) > 0 and finishes_near(@finish(), finishes) > 1
}

// These keep clear of the limits in LIMITS.md. Fewer than half of the workers sleep, a few samples
// of work follow each sleep, and the worker with 2 ms of work waits through its end.
test "whoever sleeps partway, the new slabs are as fast as the report's last estimate says" (
  sleepers: Sleepers,
  others: Others,
  place: u8,
  barrier: Barrier,
  seed: u8,
) {
  first = Int(place) % (others.size + 3)
  steady = others.map(ms => Int(ms)) + [100, 2]
  works: List<Int> = steady[..first] + sleepers.map(own => Int(own.work)) + steady[first..]
  own_sleeps = List.filled_by(sleepers.size, index => {
    own = sleepers[index]
    OwnSleep { worker: first + index, percent: own.percent, length: 1ms * own.length }
  })

  simulation = Messaging { ..simulation_of(works, barrier), own_sleeps }
  (end, present) = simulation.ten_rounds()
  finishes = steady.map(work => 1ms * work) + sleepers.map(own => own.finish())
  if sleepers.any(own => own.may_pass_for_barrier(finishes, present)) { return }

  text = report_of(simulation.frames(end + 20ms, seed))
  if sleepers.any(own => own.seems_out_of_step(finishes)) and text.contains(refusal) { return }

  // A worker that sleeps as soon as it starts seems not to have been released. So a release may be
  // missed, or dated up to an eighth of a round late, which can misplace a sleeper's finish.
  starts_asleep = sleepers.any(own => own.work_before() < two_samples)
  if starts_asleep and (text.contains(refusal) or sleepers.size > 1) { return }
  misdated = if starts_asleep { present / 8 } else { 0s }

  if not starts_asleep { expect_time_after("rounds of", text, present) }
  widths = proposed_widths(text) else return
  (_, real) = simulation.with_widths(widths).ten_rounds()
  if time_after(second_estimate, text) is some(second) {
    expect real <= second + misdated + two_samples

    // The messages of two that are last together can make a third seem to compute until the end.
    is_tied = finishes_near(present, finishes) > 1
    if not starts_asleep and not is_tied {
      expect second <= real + two_samples
      expect own_sleeps.any(own => text.contains("That takes worker {own.worker + 1}'s sleeps"))
    }
  } else {
    promised = time_after("A round would take about", text) else panic("there's an estimate")
    expect real <= promised + present / 50 + misdated + 2ms
  }
}

test "a sleeper that wakes as one worker finishes, and ties for last with another, is out of step" {
  own = OwnSleep { worker: 0, percent: 6, length: 59ms }
  expect report_on_sleeper([42, 61, 5, 5, 100, 2], own, seed: 201).contains(refusal)
}

test "a worker that sleeps before it has computed may hide the releases" {
  own = OwnSleep { worker: 0, percent: 1, length: 12ms }
  expect report_on_sleeper([20, 12, 5, 5, 100, 2], own, :exchange).contains(refusal)
  last = OwnSleep { worker: 3, percent: 0, length: 25ms }
  expect report_on_sleeper([5, 5, 5, 81, 100, 2], last, seed: 226).contains(refusal)
}

test "a short sleep at the start of a step brings the warning, unless it passes for the barrier" {
  own = OwnSleep { worker: 0, percent: 0, length: 5ms }
  expect_sleep_warning(report_on_sleeper([20, 5, 5, 5, 100, 2], own), [1], 28ms)

  own_sleeps = [OwnSleep { ..own, length: 1ms }, OwnSleep { ..own, worker: 1, length: 7ms }]
  simulation = Messaging { ..simulation_of([20, 85, 5, 5, 5, 5, 100, 2], :doubling), own_sleeps }
  text = report_of(simulation.frames(1020ms))
  expect text.contains("Proposed widths") and not text.contains("sleeps partway")
}

test "a late sleep that ends as the last of the others finishes is taken for the barrier's" {
  text = report_on_sleeper([55, 5, 5, 5, 100, 2], OwnSleep { worker: 0, percent: 80, length: 56ms })
  expect text.contains("Everyone waits for worker 5 ") and not text.contains("sleeps partway")
}

test "a sleep at the start of a step can misplace another sleeper's finish, either way" {
  early = OwnSleep { worker: 1, percent: 3, length: 1ms }
  own_sleeps = [OwnSleep { worker: 0, percent: 0, length: 5ms }, early]
  simulation = Messaging { ..simulation_of([83, 32, 5, 5, 5, 5, 100, 2], :doubling), own_sleeps }
  expect_sleep_warning(report_of(simulation.frames(1020ms)), [2], 35ms + 20ms)

  late = OwnSleep { worker: 0, percent: 84, length: 54ms }
  both = [late, OwnSleep { worker: 1, percent: 0, length: 2ms }]
  frames = Messaging { ..simulation_of([58, 20, 5, 5, 5, 100, 2]), own_sleeps: both }.frames(1140ms)
  expect report_of(frames).contains("All of them then wait for")
}

test "a sleep that nobody else waits through ends a round, and so brings no warning" {
  text = report_on_sleeper([20, 50, 40], halfway(0, 25ms))
  expect_time_after("rounds of", text, 25ms)
  expect_no_warning(text)
}

// In one of these seven rounds, the sleeper is read just before the release.
test "a late sleeper that finishes together with another brings the warning, but may be underrated" {
  own = OwnSleep { worker: 0, percent: 81, length: 39ms }
  expect_sleep_warning(
    report_on_sleeper([60, 5, 5, 5, 100, 2], own, seed: 5),
    [1],
    68500us - 39ms / 7,
  )
}

// In one of these nine rounds, the seventh worker is seen running at two messages in a row. It's
// named, since the third worker is last, and so its sleeps are in the first estimate.
test "a worker that only seems to compute until the release adds its wait to the second estimate" {
  own_sleeps = [OwnSleep { worker: 2, percent: 4, length: 24ms }]
  simulation = Messaging { ..simulation_of([5, 5, 77, 5, 5, 100, 2], :doubling), own_sleeps }
  expect_sleep_warning(report_of(simulation.frames(1040ms, seed: 183)), [7], 53ms + 73ms / 9)
}
