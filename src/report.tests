// The report's words, and their order. What it finds in a whole watch is tested in src/rules.
import ./diagnosis { Worker }
import ./verdict
import ./testing/findings { busy, diagnosis_of }
import ./testing/lockstep { drawn }
import ./testing/messaging { Messaging, OwnSleep, halfway, line_of, simulation_of, with_output }
import ./testing/reports {
  expect_percent_after, expect_sleep_warning, expect_time_after, left_out, overall_saving, refusal,
  second_estimate, small_slabs_named,
}
import ./testing/watches { observe, report_for, report_of, survey_of, totals_of }

// Reports on 10 rounds of 40 ms, in which the second worker has 20 ms of work and nothing else.
fn conclusion(first: Worker, times_last: List<Size>) -> Text {
  stragglers([11, 12], diagnosis_of([first, busy(20ms)], 40ms, :lockstep(times_last))).trim_start()
}

test "a straggler with both causes" {
  expect conclusion(Worker { work: 30ms, queued: 10ms, finish: 40ms }, [10, 0]) == """
    Everyone waits for worker 1 (pid 11), last in 10 of 10 rounds.
    It has more work: 20% above the average.
    It also gets less processor time: it's queued for 25% of the time that it could have run.

    """
}

test "a straggler that's neither working nor queued" {
  expect conclusion(Worker { work: 20ms, queued: 0s, finish: 40ms }, [10, 0])
    .ends_with("It loses 20.0 ms a round off the processor, as to a disk or a CPU quota.\n")
}

test "queueing isn't reported as time that's lost elsewhere" {
  expect conclusion(Worker { work: 20ms, queued: 2ms, finish: 26ms }, [5, 0]) == """
    Some rounds wait for worker 1 (pid 11), last in 5 of 10 rounds.
    It has neither clearly more work nor less processor time.

    """
}

test "even workers that take turns" {
  expect conclusion(Worker { work: 20ms, queued: 0s, finish: 20ms }, [4, 5]) == """
    Some rounds wait for worker 2 (pid 12), last in 5 of 10 rounds.
    It has neither clearly more work nor less processor time.

    """
}

test "even workers that always tie" {
  expect conclusion(Worker { work: 20ms, queued: 0s, finish: 20ms }, [0, 0])
    == "The workers finish too close together to tell who is last.\n"
}

test "each worker's cause is listed, and only one with just a rival is said to keep its share" {
  found = diagnosis_of([busy(10ms), busy(30ms), busy(10ms, 10ms), busy(30ms, 10ms)], 40ms)
  expect workers_table([11, 12, 13, 14], found) == """
    worker  pid     work   queued  waiting  last  slowed by
         1   11  10.0 ms   0.0 ms  30.0 ms     0
         2   12  30.0 ms   0.0 ms  10.0 ms     0  more work
         3   13  10.0 ms  10.0 ms  20.0 ms     0  competition
         4   14  30.0 ms  10.0 ms   0.0 ms     0  more work and competition

    """

  proposal = Proposal { widths: [16, 24, 10, 30], works: List.filled(4, 20ms), round_length: 30ms }
  change = Advice.change([10, 30, 10, 30], proposal)
  text = recommendation(found, each(Advice.keep(1), Advice.keep(16), change), Warnings {})
  expect text.lines().filter(line => line.contains("keeps its share"))
    == ["Worker 3 keeps its share, since it's slowed only by competition."]
}

test "each doubt is given its own reason" {
  (doubt, reason) = each(
    (Doubt.no_rounds, "No rounds were found."),
    (Doubt.too_brief, "The rounds are too brief to distinguish."),
    (Doubt.not_in_lockstep, "they don't seem to be in lockstep."),
    (Doubt.too_few, "Too few whole rounds were seen."),
    (Doubt.not_keeping_pace([0, 1]), "Worker 1 (pid 11) isn't keeping pace"),
    (Doubt.not_keeping_pace([0, 1]), "Worker 2 (pid 12) isn't keeping pace"),
  )

  text = write([11, 12], observe(drawn(["##", "##"])), :unclear(doubt))
  expect text.contains(reason) and text.contains("No rebalancing is offered.")
}

test comparison {
  40ms, 50ms    => "a saving of 20%"
  49700us, 50ms => "a saving of 1%"
  49800us, 50ms => "which is no faster than now"
  50ms, 50ms    => "which is no faster than now"
  50200us, 50ms => "which is no faster than now"
  55100us, 50ms => "which is 10% slower than now"
}

test "the warnings about sleeps and small slabs follow the estimate, and only add words" {
  found = diagnosis_of([busy(20ms), busy(50ms), busy(1ms)], 50ms)
  proposal = Proposal { widths: [11, 5, 14], works: List.filled(3, 24ms), round_length: 24ms }
  sleeps = SecondEstimate { round_length: 55100us, worker: 0 }
  given = Advice.change([10, 10, 10], proposal)
  plain = recommendation(found, given, Warnings {})
  expect recommendation(found, given, Warnings { sleeps, small_slabs: [2] }).strip_prefix(plain)
    == """

      That takes worker 1's sleeps partway through a round to be waits for other workers.
      If such sleeps are the workers' own, a round would take about 55.1 ms, which is 10% slower than now.

      Worker 3 has had too little work to show a rival.
      The saving needs it to have a processor to itself, so watch again after the change.

      """
}

test "neither of those is given when no slabs are proposed" {
  simulation = Messaging { ..simulation_of([20, 2, 90, 3, 2]), own_sleeps: [halfway(0, 25ms)] }
  watched = observe(simulation.frames(1s))
  widths: List<Rows>? = if each(false, true) { [1, 1, 1, 1, 1] } else { none }
  text = report_for(watched, widths)
  expect text.contains("Everyone waits for worker 3 ") and not text.contains("Proposed")
  expect not text.contains("sleeps partway") and not text.contains("too little work")
}

test "what's assumed of neighbors comes after the estimate, and before the small slabs" {
  text = report_of(line_of([3, 45, 45]).later_frames(), [6, 90, 90], are_neighbors: true)
  expect text.count("which waits least: ") == 1 and text.count("which waits about as little: ") == 1
  expect text.contains("waits for worker 2 ") and text.contains("waits for worker 3 ")
  expect text.ends_with("""
    %.
    That assumes that the workers sleep only to wait for each other.

    Worker 1 has had too little work to show a rival.
    The saving needs it to have a processor to itself, so watch again after the change.

    """)
}

test "the warning of long waits only adds words, before the one about small slabs" {
  found = totals_of(line_of([3, 45, 45]).later_frames()).diagnosis()
  proposal = Proposal { widths: [62, 62, 62], works: List.filled(3, 31ms), round_length: 31ms }
  others = Warnings { small_slabs: [0] }
  given = Advice.change([6, 90, 90], proposal)
  plain = recommendation(found, given, others)
  expect recommendation(found, given, Warnings { ..others, long_waits: 0 })
    == plain.replace(assumption, assumption + long_wait_warning(0))
}

test "the warning about the rest of the watch only ends the report, and gives a saving only with proposed slabs" {
  watched = observe(with_output([20, 50, 20], 200ms).frames(5s))
  widths: List<Rows>? = each(none, some([1, 1, 1]), some([100, 100, 100]))
  outcome = verdict.of(watched, widths)
  :clear(found, given, warned) = outcome else panic("the rounds should be clear")
  ending = write([11, 12, 13], watched, outcome).cut_text(recommendation(found, given, warned)).1
  first = "\nThose rounds cover only 19% of the watch, and the real straggler may be in the rest.\n"
  second = "If the rest stays as it is, the saving is 7%.\n"
  expect ending == if given is :change(_, _) { first + second } else { first }
}

fn expect_in_order(text: Str, phrases: [Str]) {
  var rest = text
  for phrase in phrases {
    rest = rest.cut_text(phrase).1 else panic("expected {phrase} in {rest}")
  }
}

test "the warnings about sleeps, small slabs and the rest of the watch come in that order" {
  var simulation = with_output([20, 2, 90, 3], 90ms)
  for step in 0..100 {
    simulation.own_sleeps.push(OwnSleep { ..halfway(0, 25ms), only_round: step * 2 })
  }

  // With some seeds a step's output is joined to its round, as LIMITS.md says.
  text = report_of(simulation.frames(5s, seed: 2))
  expect_time_after("A round would take about", text, 29ms)
  expect_sleep_warning(text, [1], 53ms)
  expect small_slabs_named(text) == "Workers 2 and 4 have"
  expect_percent_after(left_out, text, 49)
  expect_percent_after(overall_saving, text, 33)
  expect_in_order(text, ["A round would take about", second_estimate, "too little work", left_out])
}

type Mark = working | asleep | stalled | unseen_sleep | message | queued
type Stretch = Int where 1 <= it <= 12
type Pattern = List<(Mark, Stretch)> where it.size <= 5
type Patterns = List<Pattern> where 2 <= it.size <= 4
type Skipped = Int where 0 <= it <= 9

// Draws a step of 40 ms, which begins with work and ends in a wait.
fn step_of(pattern: Pattern) -> Text {
  marks = pattern.map(((mark, length)) => "#.D!mq"[Int(mark)..Int(mark) + 1].repeat(length))
  ("##" + marks.join("")).first_bytes(38).pad_end(40, '.')
}

test "whatever the workers do, there's a report, and it proposes nothing if it's in doubt" (
  patterns: Patterns,
  skipped: Skipped,
  rows: Rows,
) {
  steps = patterns.map(pattern => step_of(pattern).repeat(9))

  // The watcher is held up now and then.
  frames = drawn(steps.map(row => row[..])).filter(frame => frame.at.ms() % 131 >= skipped)
  text = report_of(frames, patterns.map(_ => Rows(max(rows / 4, 1))))
  is_in_doubt = survey_of(frames).doubt() is not none
  expect text.contains("No rebalancing is offered.") == is_in_doubt
  expect (text.contains("Proposed widths") or text.contains("Keep the present")) != is_in_doubt
  expect not text.contains("NaN") and not text.contains("inf")
}

test "whatever neighbors do, there's a report, and it proposes nothing if it's in doubt" (
  patterns: Patterns,
  skipped: Skipped,
  rows: Rows,
) {
  steps = patterns.map(pattern => step_of(pattern).repeat(22))
  frames = drawn(steps.map(row => row[..])).filter(frame => frame.at.ms() % 131 >= skipped)
  text = report_of(frames, patterns.map(_ => Rows(max(rows / 4, 1))), are_neighbors: true)
  is_in_doubt = totals_of(frames).doubt() is not none
  expect text.contains(refusal) == is_in_doubt
  expect (text.contains("Proposed widths") or text.contains("Keep the present")) != is_in_doubt
  expect text.contains("That assumes") == text.contains("Proposed widths")
  expect not text.contains("NaN") and not text.contains("inf")
}
