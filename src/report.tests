import ./diagnosis { Worker }
import ./processors { Processors }
import ./verdict
import ./testing/findings { busy, diagnosis_of }
import ./testing/lockstep { drawn, one_each, placed_on }
import ./testing/messaging {
  Barrier, Messaging, OwnSleep, halfway, line_of, simulation_of, varying, with_output,
}
import ./testing/ranges { LightWorks, Others }
import ./testing/reports {
  expect_advice, expect_exact_advice, expect_no_warning, expect_percent_after, expect_sleep_warning,
  expect_time_after, left_out, overall_saving, proposed_widths, refusal, second_estimate,
  small_slabs_named, time_after, what_is_assumed,
}
import ./testing/watches { observe, report_for, report_of, survey_of, totals_of }

// Reports on 10 rounds of 40 ms, in which the second worker has 20 ms of work and nothing else.
fn conclusion(first: Worker, times_last: List<Size>) -> Text {
  stragglers([11, 12], diagnosis_of([first, busy(20ms)], 40ms, :lockstep(times_last))).trim_start()
}

test "a straggler with both causes" {
  expect conclusion(Worker { work: 30ms, queued: 10ms, finish: 40ms }, [10, 0]) == """
    Everyone waits for worker 1 (pid 11), last in 10 of 10 rounds.
    It has more work: 20% above the average.
    It also gets less processor time: it's queued for 25% of the time that it could have run.

    """
}

test "a straggler that's neither working nor queued" {
  expect conclusion(Worker { work: 20ms, queued: 0s, finish: 40ms }, [10, 0])
    .ends_with("It loses 20.0 ms a round off the processor, as to a disk or a CPU quota.\n")
}

test "even workers that take turns" {
  expect conclusion(Worker { work: 20ms, queued: 0s, finish: 20ms }, [4, 5]) == """
    Some rounds wait for worker 2 (pid 12), last in 5 of 10 rounds.
    It has neither clearly more work nor less processor time.

    """
}

test "even workers that always tie" {
  expect conclusion(Worker { work: 20ms, queued: 0s, finish: 20ms }, [0, 0])
    == "The workers finish too close together to tell who is last.\n"
}

type Mark = working | asleep | stalled | unseen_sleep | message | queued
type Stretch = Int where 1 <= it <= 12
type Pattern = List<(Mark, Stretch)> where it.size <= 5
type Patterns = List<Pattern> where 2 <= it.size <= 4
type Skipped = Int where 0 <= it <= 9

// Draws a step of 40 ms, which begins with work and ends in a wait.
fn step_of(pattern: Pattern) -> Text {
  marks = pattern.map(((mark, length)) => "#.D!mq"[Int(mark)..Int(mark) + 1].repeat(length))
  ("##" + marks.join("")).first_bytes(38).pad_end(40, '.')
}

test "whatever the workers do, there's a report, and it proposes nothing if it's in doubt" (
  patterns: Patterns,
  skipped: Skipped,
  rows: Rows,
) {
  steps = patterns.map(pattern => step_of(pattern).repeat(9))

  // The watcher is held up now and then.
  frames = drawn(steps.map(row => row[..])).filter(frame => frame.at.ms() % 131 >= skipped)
  text = report_of(frames, patterns.map(_ => Rows(max(rows / 4, 1))))
  is_in_doubt = survey_of(frames).doubt() is not none
  expect text.contains("No rebalancing is offered.") == is_in_doubt
  expect (text.contains("Proposed widths") or text.contains("Keep the present")) != is_in_doubt
  expect not text.contains("NaN") and not text.contains("inf")
}

test "each doubt is given its own reason" {
  (doubt, reason) = each(
    (Doubt.no_rounds, "No rounds were found."),
    (Doubt.too_brief, "The rounds are too brief to distinguish."),
    (Doubt.not_in_lockstep, "they don't seem to be in lockstep."),
    (Doubt.too_few, "Too few whole rounds were seen."),
    (Doubt.not_keeping_pace([0, 1]), "Worker 1 (pid 11) isn't keeping pace"),
    (Doubt.not_keeping_pace([0, 1]), "Worker 2 (pid 12) isn't keeping pace"),
  )

  text = write([11, 12], observe(drawn(["##", "##"])), :unclear(doubt))
  expect text.contains(reason) and text.contains("No rebalancing is offered.")
}

test "queueing isn't reported as time that's lost elsewhere" {
  expect conclusion(Worker { work: 20ms, queued: 2ms, finish: 26ms }, [5, 0]) == """
    Some rounds wait for worker 1 (pid 11), last in 5 of 10 rounds.
    It has neither clearly more work nor less processor time.

    """
}

test "each worker's cause is listed, and only one with just a rival is said to keep its share" {
  found = diagnosis_of([busy(10ms), busy(30ms), busy(10ms, 10ms), busy(30ms, 10ms)], 40ms)
  expect workers_table([11, 12, 13, 14], found) == """
    worker  pid     work   queued  waiting  last  slowed by
         1   11  10.0 ms   0.0 ms  30.0 ms     0
         2   12  30.0 ms   0.0 ms  10.0 ms     0  more work
         3   13  10.0 ms  10.0 ms  20.0 ms     0  competition
         4   14  30.0 ms  10.0 ms   0.0 ms     0  more work and competition

    """

  proposal = Proposal { widths: [16, 24, 10, 30], works: List.filled(4, 20ms), round_length: 30ms }
  change = Advice.change([10, 30, 10, 30], proposal)
  text = recommendation(found, each(Advice.keep(1), Advice.keep(16), change), Warnings {})
  expect text.lines().filter(line => line.contains("keeps its share"))
    == ["Worker 3 keeps its share, since it's slowed only by competition."]
}

test comparison {
  40ms, 50ms    => "a saving of 20%"
  49700us, 50ms => "a saving of 1%"
  49800us, 50ms => "which is no faster than now"
  50ms, 50ms    => "which is no faster than now"
  50200us, 50ms => "which is no faster than now"
  55100us, 50ms => "which is 10% slower than now"
}

test "both warnings follow the estimate, and leave the rest of the report as it was" {
  found = diagnosis_of([busy(20ms), busy(50ms), busy(1ms)], 50ms)
  proposal = Proposal { widths: [11, 5, 14], works: List.filled(3, 24ms), round_length: 24ms }
  sleeps = SecondEstimate { round_length: 55100us, worker: 0 }
  given = Advice.change([10, 10, 10], proposal)
  plain = recommendation(found, given, Warnings {})
  expect recommendation(found, given, Warnings { sleeps, small_slabs: [2] }).strip_prefix(plain)
    == """

      That takes worker 1's sleeps partway through a round to be waits for other workers.
      If such sleeps are the workers' own, a round would take about 55.1 ms, which is 10% slower than now.

      Worker 3 has had too little work to show a rival.
      The saving needs it to have a processor to itself, so watch again after the change.

      """
}

test "neither warning is given when no slabs are proposed" {
  simulation = Messaging { ..simulation_of([20, 2, 90, 3, 2]), own_sleeps: [halfway(0, 25ms)] }
  watched = observe(simulation.frames(1s))
  widths: List<Rows>? = if each(false, true) { [1, 1, 1, 1, 1] } else { none }
  text = report_for(watched, widths)
  expect text.contains("Everyone waits for worker 3 ") and not text.contains("Proposed")
  expect not text.contains("sleeps partway") and not text.contains("too little work")
}

test "nothing is said to be assumed of neighbors unless slabs are proposed" {
  widths: List<Rows>? = if each(false, true) { [1, 1, 1, 1] } else { none }
  text = report_for(observe(line_of([20, 40, 30, 50]).later_frames(), are_neighbors: true), widths)
  expect text.contains("Everyone waits for worker 4 (pid 14), which waits least: 0.0 ms a round.")
  expect not text.contains("Proposed") and not text.contains("That assumes")
}

test "I'm warned if even the neighbor that waits least waits for over a tenth of the round" {
  sleep = each(5ms, 6ms, 20ms)
  own_sleeps = [OwnSleep { worker: 3, percent: 100, length: sleep }]
  frames = Messaging { ..line_of([20, 30, 40, 50]), own_sleeps }.later_frames(5s)
  text = report_of(frames, are_neighbors: true)
  expect text.contains("Everyone waits for worker 4 ") and not text.contains("sleeps partway")
  expect text.contains("the real straggler may be another") == (sleep > 5ms)
  expect_advice(text, [150, 100, 80, 70], 35ms + sleep)
}

test "what's assumed of neighbors comes after the estimate, and before the small slabs" {
  text = report_of(line_of([3, 45, 45]).later_frames(), [6, 90, 90], are_neighbors: true)
  expect text.count("which waits least: ") == 1 and text.count("which waits about as little: ") == 1
  expect text.contains("waits for worker 2 ") and text.contains("waits for worker 3 ")
  expect text.ends_with("""
    %.
    That assumes that the workers sleep only to wait for each other.

    Worker 1 has had too little work to show a rival.
    The saving needs it to have a processor to itself, so watch again after the change.

    """)
}

test "whatever neighbors do, there's a report, and it proposes nothing if it's in doubt" (
  patterns: Patterns,
  skipped: Skipped,
  rows: Rows,
) {
  steps = patterns.map(pattern => step_of(pattern).repeat(22))
  frames = drawn(steps.map(row => row[..])).filter(frame => frame.at.ms() % 131 >= skipped)
  text = report_of(frames, patterns.map(_ => Rows(max(rows / 4, 1))), are_neighbors: true)
  is_in_doubt = totals_of(frames).doubt() is not none
  expect text.contains(refusal) == is_in_doubt
  expect (text.contains("Proposed widths") or text.contains("Keep the present")) != is_in_doubt
  expect text.contains("That assumes") == text.contains("Proposed widths")
  expect not text.contains("NaN") and not text.contains("inf")
}

test "the work is as even as whole blocks allow, on any barrier" {
  frames = simulation_of([20, 30, 40, 50], each(Barrier.all)).frames(1s)
  expect_exact_advice(report_of(frames, block: 16), [160, 96, 80, 64], 38ms)
  expect_advice(report_of(frames, block: 1), [150, 100, 80, 70], 35ms)
}

test "neighbors get the same blocks" {
  text = report_of(line_of([20, 30, 40, 50]).later_frames(), block: 16, are_neighbors: true)
  expect_exact_advice(text, [160, 96, 80, 64], 38ms)
  expect text.ends_with(what_is_assumed)
}

test "the last block may be short, and may be all that a worker has" {
  frames = simulation_of([20, 60]).frames(1s)
  expect_exact_advice(report_of(frames, block: 16), [128, 72], 43200us)
  expect_exact_advice(report_of(frames, block: 150), [150, 50], 50ms)
  expect_exact_advice(
    report_of(simulation_of([10, 80]).frames(1s), [120, 12], 16),
    [128, 4],
    63300us,
  )
}

test "I'm told if no split into blocks would save enough" {
  frames = simulation_of([27, 33]).frames(1s)
  for text in [
    report_of(frames, [96, 96], 32),
    report_of(frames, [96, 96], 32, are_neighbors: true),
  ] {
    expect text.contains("Everyone waits for worker 2 ")
    expect text.ends_with(
      "\nKeep the present slabs. No split into blocks of 32 rows was found that would save 2% or more.\n"
    )
  }

  expect_advice(report_of(frames, [96, 96]), [105, 87], 30ms)
}

test "the warning about sleeps is for the blocks that are proposed" {
  simulation = Messaging { ..simulation_of([20, 60, 20]), own_sleeps: [halfway(0, 20ms)] }
  text = report_of(simulation.frames(1s), [64, 64, 64], 16)
  expect_exact_advice(text, [80, 32, 80], 35ms)
  expect_sleep_warning(text, [1], 55ms)
}

test "so is the warning about small slabs" {
  text = report_of(simulation_of([4, 44]).frames(1s), [8, 88], 40)
  expect_exact_advice(text, [40, 56], 28ms)
  expect small_slabs_named(text) == "Worker 1 has"

  // This worker's work would more than double without blocks.
  frames = simulation_of([4, 16]).frames(1s)
  expect small_slabs_named(report_of(frames, [20, 80])) == "Worker 1 has"
  expect_exact_advice(report_of(frames, [20, 80], 35), [35, 65], 13ms)
  expect_no_warning(report_of(frames, [20, 80], 35))
}

type Block = Int where 2 <= it <= 130

test "slabs of whole blocks are as fast as the report says, with or without --neighbors" (
  others: Others,
  block: Block,
  seed: u8,
) {
  simulation = simulation_of(others.map(ms => Int(ms)) + [100])
  frames = simulation.frames(2200ms, seed)
  present: List<Rows> = frames[0].samples.map(_ => Rows(100))
  text = report_of(frames, present, block, are_neighbors: each(false, true))
  expect text.contains("Proposed widths") != text.contains("No split into blocks of {block} rows")
  widths = proposed_widths(text) else return
  for worker in 0..widths.size { expect widths[..worker].sum() % block == 0 }
  expect widths.sum() == present.sum()
  expect_time_after("A round would take about", text, simulation.with_widths(widths).ten_rounds().1)
}

const must_share = "Some workers have to share processors, which limits what new slabs can save.\n"

fn all_free(workers: Size) -> Processors { placed_on(List.filled(workers, [0, 1, 2, 3])) }

test "neighbors that have enough processors get the same advice, pinned or free" {
  frames = line_of([40, 18, 18]).later_frames()
  text = report_of(frames, available: each(one_each(3), all_free(3)), are_neighbors: true)
  expect_exact_advice(text, [63, 96, 141], 25400us)
  expect not text.contains(must_share)
}

test "seven neighbors on four processors need a quarter of all their work" {
  frames = line_of([40, 18, 18, 18, 18, 18, 18]).later_frames()
  text = report_of(frames, available: all_free(7), are_neighbors: true)
  expect 37ms <= (time_after("A round would take about", text) else 0s) <= 37500us
  expect text.contains("{must_share}A round would take about")
}

test "I'm told of shared processors with the advice to keep my slabs, but not without advice" {
  frames = line_of([40, 18, 18]).later_frames()
  available = placed_on([[0], [1], [1]])
  expect report_of(frames, available: available, are_neighbors: true)
    .ends_with("would save 2% or more.\n{must_share}")
  expect not report_for(observe(frames, available, are_neighbors: true), none).contains(must_share)
}

// The first worker's sleep would make a round take 55 ms, if it had a processor to itself.
test "the second estimate is no shorter than the processors allow either" {
  simulation = Messaging { ..simulation_of([20, 70, 20]), own_sleeps: [halfway(0, 18ms)] }
  expect_sleep_warning(report_of(simulation.frames(1s)), [1], 55ms)
  text = report_of(simulation.frames(1s), available: placed_on(List.filled(3, [0, 1])))
  expect_time_after("A round would take about", text, 55ms)
  expect_no_warning(text)
}

test "that warning only ends the report, and gives a saving only with proposed slabs" {
  watched = observe(with_output([20, 50, 20], 200ms).frames(5s))
  widths: List<Rows>? = each(none, some([1, 1, 1]), some([100, 100, 100]))
  outcome = verdict.of(watched, widths)
  :clear(found, given, warned) = outcome else panic("the rounds should be clear")
  ending = write([11, 12, 13], watched, outcome).cut_text(recommendation(found, given, warned)).1
  first = "\nThose rounds cover only 19% of the watch, and the real straggler may be in the rest.\n"
  second = "If the rest stays as it is, the saving is 7%.\n"
  expect ending == if given is :change(_, _) { first + second } else { first }
}

// Workers in a line, one of which has `extra` work in the last step of each `period`.
fn with_heavy_step(works: [Int], worker: Int, extra: Duration, period: Int) -> Messaging {
  var rounds = List.filled(period, line_of(works).rounds[0])
  rounds[period - 1][worker].work += extra
  Messaging { rounds, barrier: none }
}

const long_waits = "waiting comes in a few long waits"

test "I'm warned if neighbors' slabs are uneven only in an occasional heavy step" {
  (extra, period) = each((300ms, 30), (90ms, 10))
  frames = with_heavy_step([30, 30, 30], 0, extra, period).later_frames(9s)
  text = report_of(frames, are_neighbors: true)
  expect_advice(text, [83, 106, 111], 33ms)
  expect [2, 3].any(worker => text.ends_with("""
    {what_is_assumed}
    Most of worker {worker}'s waiting comes in a few long waits, so some steps are much slower than the rest.
    The estimate goes by averages, so the new slabs may save nothing, or be slower.

    """))
}

type EvenMs = Int where 15 <= it <= 40
type ExtraMs = Int where 30 <= it <= 300
type Period = Int where 5 <= it <= 30
type Workers = Int where 2 <= it <= 6

// The slabs are even in all the other steps, so moving rows slows those.
test "whichever neighbor has a heavy step now and then, a proposal comes with a warning" (
  workers: Workers,
  work: EvenMs,
  place: u8,
  extra: ExtraMs,
  period: Period,
  is_ring: Bool,
  barrier: Barrier?,
  seed: u8,
) {
  works = List.filled(workers, Int(work))
  line = with_heavy_step(works, Int(place) % workers, 1ms * extra, period)
  frames = Messaging { ..line, is_ring, barrier }.later_frames(4s, seed)
  text = report_of(frames, are_neighbors: true)

  // If the even steps show few rounds, one wait in five may not be over half of the heavy steps'.
  heavy_steps = 4s / (1ms * (work * period + extra)) + 1
  if totals_of(frames).round_count() / 5 * 2 <= heavy_steps + 1 { return }
  expect text.contains(long_waits) == text.contains("Proposed widths")
}

test "frequent heavy steps bring no warning if few of the even ones are counted as rounds" {
  text = report_of(with_heavy_step([38, 38], 0, 211ms, 5).later_frames(4s), are_neighbors: true)
  expect text.contains("Saw 29 rounds") and text.ends_with(what_is_assumed)
}

// A very small slab has a fortieth of the work that was drawn, and its steps pass for messages.
test "neighbors whose work varies by a tenth from step to step get no warning of long waits" (
  others: LightWorks,
  small_slabs: u8,
  barrier: Barrier?,
  seed: u8,
) {
  works = List.filled_by(others.size, worker => {
    others[worker] * if (Int(small_slabs) >> worker) % 2 == 1 { 25us } else { 1ms }
  })

  simulation = varying(works + [50ms], 10, barrier, seed)
  frames = simulation.later_frames(2s, seed)
  expect not report_of(frames, are_neighbors: true).contains(long_waits)
}

test "the warning of long waits only adds words, before the one about small slabs" {
  found = totals_of(line_of([3, 45, 45]).later_frames()).diagnosis()
  proposal = Proposal { widths: [62, 62, 62], works: List.filled(3, 31ms), round_length: 31ms }
  others = Warnings { small_slabs: [0] }
  given = Advice.change([6, 90, 90], proposal)
  plain = recommendation(found, given, others)
  expect recommendation(found, given, Warnings { ..others, long_waits: 0 })
    == plain.replace(assumption, assumption + long_wait_warning(0))
}

fn expect_in_order(text: Str, phrases: [Str]) {
  var rest = text
  for phrase in phrases {
    rest = rest.cut_text(phrase).1 else panic("expected {phrase} in {rest}")
  }
}

test "the warnings about sleeps, small slabs and the rest of the watch come in that order" {
  var simulation = with_output([20, 2, 90, 3], 90ms)
  for step in 0..100 {
    simulation.own_sleeps.push(OwnSleep { ..halfway(0, 25ms), only_round: step * 2 })
  }

  // With some seeds a step's output is joined to its round, which is one of README.md's limits.
  text = report_of(simulation.frames(5s, seed: 2))
  expect_time_after("A round would take about", text, 29ms)
  expect_sleep_warning(text, [1], 53ms)
  expect small_slabs_named(text) == "Workers 2 and 4 have"
  expect_percent_after(left_out, text, 49)
  expect_percent_after(overall_saving, text, 33)
  expect_in_order(text, ["A round would take about", second_estimate, "too little work", left_out])
}

test "blocks for two neighbors that share a processor are promised the new work of both" {
  frames = line_of([90, 10, 10]).later_frames(5s)
  text = report_of(frames, block: 10, available: placed_on([[0], [1], [1]]), are_neighbors: true)
  expect_exact_advice(text, [40, 40, 220], 74ms)
  expect text.contains("{must_share}A round would take about") and not text.contains("competition")
}

test "blocks get the warning of long waits too, after what's assumed" {
  frames = with_heavy_step([30, 30, 30], 0, 300ms, 30).later_frames(9s)
  text = report_of(frames, block: 10, are_neighbors: true)
  expect proposed_widths(text) == [80, 110, 110]
  expect_percent_after("a saving of ", text, 13)
  expect [2, 3].any(
    worker => text.contains("{what_is_assumed}\nMost of worker {worker}'s {long_waits}")
  )
}
