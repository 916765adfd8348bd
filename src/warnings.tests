import ./diagnosis
import ./slabs { Rows }
import ./survey { Tally, Timing }
import ./testing/findings { busy, diagnosis_of }
import ./testing/lockstep { drawn, one_each }
import ./testing/watches { totals_of }

// Takes the workers' finishes in each round. All have 10 ms of work, before the change and after.
fn warning_for(length: Duration, finishes: [List<Duration>], first: Duration) -> SecondEstimate? {
  timings = finishes.map(round => Timing { length, busy_time: 10ms, finishes: round })
  tallies = finishes[0].map(_ => Tally { work: 10ms * finishes.size })
  rounds = Rounds { timings, with_sleeps: timings, tallies }
  works = tallies.map(_ => 10ms)
  proposal = Proposal { widths: works.map(_ => 1), works, round_length: first }
  found = diagnosis.of(rounds, one_each(works.size))
  of_lockstep(found, :change(works.map(_ => Rows(1)), proposal), rounds, length).sleeps
}

fn is_warned(length: Duration, extra: Duration) -> Bool {
  warning_for(length, [[10ms, length]], first: length - extra) is not none
}

test is_warned {
  20ms, 1ms     => false
  20ms, 1001us  => true
  100ms, 2ms    => false
  100ms, 2001us => true
}

// Takes each round's sleeps that were taken for waits. The third worker always finishes last.
fn sleeper_among(sleeps: [(Duration, Duration)]) -> Size {
  timing = Timing { length: 50ms, busy_time: 50ms, finishes: [10ms, 20ms, 50ms] }
  main_sleeper(Rounds {
    timings: sleeps.map(_ => timing),
    with_sleeps: sleeps.map(((first, second)) => {
      Timing { ..timing, finishes: [10ms + first, 20ms + second, 50ms] }
    }),
    tallies: List.filled(3, Tally {}),
  })
}

test "the worker with the most time in such sleeps is named, however seldom it sleeps" {
  expect sleeper_among([(21ms, 10ms), (0s, 10ms)]) == 0
  expect sleeper_among([(19ms, 10ms), (0s, 10ms)]) == 1
}

test "the lowest number is named in a tie" { expect sleeper_among([(20ms, 10ms), (0s, 10ms)]) == 0 }

fn is_named(work: Duration, queued: Duration, new_work: Duration) -> Bool {
  found = diagnosis_of([busy(work, queued)], 50ms)
  small_slabs(found, Proposal { widths: [1], works: [new_work], round_length: 30ms }) == [0]
}

test is_named {
  4999us, 0s, 30ms => true
  5ms, 0s, 30ms    => false
  2ms, 0s, 4001us  => true
  2ms, 0s, 4ms     => false
  0s, 0s, 30ms     => true
  2ms, 500us, 30ms => true
  2ms, 501us, 30ms => false
}

// Takes the length of a watch with 16 rounds of 50 ms.
fn is_warned_in(length: Duration) -> Bool {
  left_out(diagnosis_of([busy(50ms)], 50ms, round_count: 16), :needs_widths, length) is not none
}

test is_warned_in {
  800ms     => false
  1s        => false
  1000002us => true
}

// The first worker never waits. The other two have short waits of 2 ms, and then one long one.
fn long_waiter_after(short_waits: Int, long_ms: Int) -> Size? {
  row = "##..".repeat(short_waits) + "##" + ".".repeat(long_ms) + "#"
  watched = totals_of(drawn(["#".repeat(row.size), row, row]))
  long_waiter(watched.diagnosis(), watched)
}

// A wait that's seen in 11 samples is known to have lasted 10 ms.
test long_waiter_after {
  4, 10 => none
  4, 11 => 1
  3, 99 => none
}
