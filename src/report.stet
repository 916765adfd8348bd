// Words the findings for the user.
import unicode
import ./activity { Activity }
import ./advice { Advice, Proposal }
import ./diagnosis { Cause, Diagnosis }
import ./observations { Observations }
import ./overview { Overview }
import ./slabs { Rows }
import ./survey { Doubt }
import ./verdict { Verdict }
import ./warnings { Coverage, SecondEstimate, Warnings }

fn milliseconds(time: Duration) -> Text { "{(time.float_seconds() * 1000.0).to_fixed(1)} ms" }

fn percent(part: Duration, whole: Duration) -> Text {
  "{(100.0 * part.float_seconds() / whole.float_seconds()).to_fixed(0)}%"
}

fn heading(pids: [Int], watched: Overview) -> Text {
  seconds = watched.length().float_seconds().to_fixed(1)
  samples = watched.frame_count.with_noun("sample", "samples")
  "Watched {pids.size} workers for {seconds} s ({samples} of each).\n"
}

// Lists workers as in "1, 2 and 4".
fn numbers_of(workers: [Size]) -> Text {
  numbers = workers.map(index => "{index + 1}")
  last = numbers.last() else return ""
  earlier = numbers[..numbers.size - 1].join(", ")
  if earlier.is_empty() { last } else { "{earlier} and {last}" }
}

const try_neighbors = "If they wait only for their neighbors, watch again with --neighbors."

fn explanation(pids: [Int], doubt: Doubt) -> Text {
  match doubt {
    :no_rounds => "No rounds were found. Every process that's named has to be a worker that sleeps while it\nwaits, and the watch has to span several rounds."
    :too_brief =>
      "The rounds are too brief to distinguish. Each needs enough work to span several samples."
    :not_in_lockstep => "These processes often wake at different times, so they don't seem to be in lockstep.\n{try_neighbors}"
    :sleepless(workers) => "Workers {numbers_of(workers)} hardly ever slept, so these processes don't seem to be in lockstep.\nThey may belong to different jobs, or spin while they wait.\n{try_neighbors}"
    :too_few => "Too few whole rounds were seen. Watch for longer, with --for."
    :not_keeping_pace(workers) => workers.map(index => idle_worker(pids, index)).join("\n")
  }
}

fn idle_worker(pids: [Int], index: Size) -> Text {
  "Worker {index + 1} (pid {pids[index]}) isn't keeping pace: it stayed asleep for half of the watch or more."
}

// Says why the rounds can't be judged, and lists what each worker did during the whole watch.
fn unclear(pids: [Int], activities: [Activity], doubt: Doubt) -> Text {
  var rows: List<List<Text>> = [["worker", "pid", "work", "queued", "sleeps"]]
  for index, done in activities {
    rows.push([
      "{index + 1}",
      "{pids[index]}",
      milliseconds(done.work),
      milliseconds(done.queued),
      "{done.sleeps}",
    ])
  }

  "{explanation(pids, doubt)}\nNo rebalancing is offered.\n\n"
    + unicode.format_table(rows, [:right; 5])
}

table label(cause: Cause) -> Str {
  :nothing     => ""
  :more_work   => "more work"
  :competition => "competition"
  :both        => "more work and competition"
}

fn workers_table(pids: [Int], found: Diagnosis) -> Text {
  var titles: List<Text> = ["worker", "pid", "work", "queued", "waiting"]
  if found.pacing is :lockstep(_) { titles.push("last") }
  var rows: List<List<Text>> = [titles + ["slowed by"]]
  for index, worker in found.workers {
    var row: List<Text> = [
      "{index + 1}",
      "{pids[index]}",
      milliseconds(worker.work),
      milliseconds(worker.queued),
      milliseconds(found.round_length - worker.finish),
    ]

    if found.pacing is :lockstep(times_last) { row.push("{times_last[index]}") }
    row.push(label(found.cause(index)))
    rows.push(row)
  }

  unicode.format_table(rows, titles.map(_ => unicode.Align.right))
}

fn average_round(pids: [Int], found: Diagnosis) -> Text {
  "Saw {found.round_count} rounds of {milliseconds(found.round_length)}. In the average round:\n\n"
    + workers_table(pids, found)
}

fn reason(found: Diagnosis, index: Size) -> Text {
  worker = found.workers[index]
  average = found.average_work()
  extra = "{percent(worker.work - average, average)} above the average"
  queued = "queued for {percent(worker.queued, worker.work + worker.queued)} of the time that it could have run"
  lost = found.time_lost(index).map(time => {
    "loses {milliseconds(time)} a round off the processor, as to a disk or a CPU quota"
  })

  cause = match found.cause(index) {
    :more_work => "It has more work: {extra}."
    :competition => "It gets less processor time: it's {queued}."
    :both => "It has more work: {extra}.\nIt also gets less processor time: it's {queued}."
    :nothing if lost is some(loss) => return "It {loss}."
    :nothing => "It has neither clearly more work nor less processor time."
  }

  if lost is some(loss) { "{cause}\nIt also {loss}." } else { cause }
}

// Says how it's known that the others wait for this worker.
fn evidence(pids: [Int], found: Diagnosis, index: Size, is_first: Bool) -> Text {
  worker = "worker {index + 1} (pid {pids[index]})"
  match found.pacing {
    :lockstep(times_last) => {
      times = times_last[index]
      lead = if times * 2 > found.round_count {
        "Everyone waits for"
      } else {
        "Some rounds wait for"
      }

      "{lead} {worker}, last in {times} of {found.round_count} rounds."
    }
    :neighbors => {
      how_much = if is_first { "least" } else { "about as little" }
      waiting = milliseconds(found.round_length - found.workers[index].finish)
      "Everyone waits for {worker}, which waits {how_much}: {waiting} a round."
    }
  }
}

fn stragglers(pids: [Int], found: Diagnosis) -> Text {
  named = found.stragglers()
  if named.is_empty() {
    return "\nThe workers finish too close together to tell who is last.\n"
  }

  var text = ""
  for place, index in named {
    text += "\n{evidence(pids, found, index, is_first: place == 0)}\n{reason(found, index)}\n"
  }

  text
}

fn shared_wait_warning(found: Diagnosis, warned: Duration?) -> Text {
  wait = milliseconds(warned else return "")
  match found.pacing {
    :lockstep(_) => """

      All of them then wait for {wait} a round. Unless your barrier takes that long, the real
      straggler is a worker that sleeps at the end of its step, or a process that you didn't name,
      and new slabs may save less than is estimated, or nothing.

      """
    :neighbors => """

      All of them then wait for {wait} a round. Unless your messages take that long,
      the real straggler may be another: a worker that sleeps for reasons of its own, or a process
      that you didn't name. New slabs may then save less than is estimated, or nothing.

      """
  }
}

fn slabs_table(present: [Rows], proposal: Proposal) -> Text {
  var rows: List<List<Text>> = [
    ["worker", "rows now", "new rows", "first row", "last row", "new work"],
  ]
  var start = 0
  for index, width in proposal.widths {
    rows.push([
      "{index + 1}",
      "{present[index]}",
      "{width}",
      "{start}",
      "{start + width - 1}",
      milliseconds(proposal.works[index]),
    ])
    start += width
  }

  unicode.format_table(rows, [:right; 6])
}

fn kept_shares(found: Diagnosis) -> Text {
  var text = ""
  for index in 0..found.workers.size {
    if found.cause(index) is :competition {
      text += "Worker {index + 1} keeps its share, since it's slowed only by competition.\n"
    }
  }

  text
}

fn sharing(found: Diagnosis) -> Str {
  if not found.processors.are_shared() { return "" }
  "Some workers have to share processors, which limits what new slabs can save.\n"
}

fn comparison(estimate: Duration, present: Duration) -> Text {
  change = percent((estimate - present).abs(), present)
  if change == "0%" { return "which is no faster than now" }
  if estimate < present { "a saving of {change}" } else { "which is {change} slower than now" }
}

fn sleep_warning(found: Diagnosis, warned: SecondEstimate?) -> Text {
  second = warned else return ""
  outcome = comparison(second.round_length, found.round_length)
  """

    That takes worker {second.worker + 1}'s sleeps partway through a round to be waits for other workers.
    If such sleeps are the workers' own, a round would take about {milliseconds(second.round_length)}, {outcome}.

    """
}

const assumption = "That assumes that the workers sleep only to wait for each other.\n"

fn long_wait_warning(worker: Size?) -> Text {
  index = worker else return ""
  """

    Most of worker {index + 1}'s waiting comes in a few long waits, so some steps are much slower than the rest.
    The estimate goes by averages, so the new slabs may save nothing, or be slower.

    """
}

fn small_slab_warning(workers: [Size]) -> Text {
  if workers.is_empty() { return "" }
  (subject, each_one) = if workers.size == 1 {
    ("Worker {numbers_of(workers)} has", "it")
  } else {
    ("Workers {numbers_of(workers)} have", "each")
  }

  """

    {subject} had too little work to show a rival.
    The saving needs {each_one} to have a processor to itself, so watch again after the change.

    """
}

fn recommendation(found: Diagnosis, given: Advice, warned: Warnings) -> Text {
  match given {
    :needs_widths => "For a fairer split, give the slabs' rows with --widths.\n"
    :keep(block) => {
      split = if block == 1 { "split" } else { "split into blocks of {block} rows" }
      "Keep the present slabs. No {split} was found that would save {advice.min_saving_percent}% or more.\n"
        + kept_shares(found)
        + sharing(found)
    }
    :change(present, proposal) => {
      widths = proposal.widths.map(width => "{width}").join(",")
      saving = percent(found.round_length - proposal.round_length, found.round_length)
      "Proposed widths: {widths}\n\n{slabs_table(present, proposal)}\n{kept_shares(found)}"
        + sharing(found)
        + "A round would take about {milliseconds(proposal.round_length)}, a saving of {saving}.\n"
        + sleep_warning(found, warned.sleeps)
        + (if found.pacing is :neighbors { assumption } else { "" })
        + long_wait_warning(warned.long_waits)
        + small_slab_warning(warned.small_slabs)
    }
  }
}

fn left_out_warning(warned: Coverage?, length: Duration) -> Text {
  rounds = warned else return ""
  covered = percent(rounds.covered, length)
  text =
    "\nThose rounds cover only {covered} of the watch, and the real straggler may be in the rest.\n"
  saved = rounds.saved else return text
  text + "If the rest stays as it is, the saving is {percent(saved, length)}.\n"
}

pub fn write(pids: [Int], watched: Observations, outcome: Verdict) -> Text {
  whole = watched.overview()
  body = match outcome {
    :unclear(doubt) => unclear(pids, whole.activities(), doubt)
    :clear(found, given, warned) => average_round(pids, found)
      + stragglers(pids, found)
      + shared_wait_warning(found, warned.shared_wait)
      + "\n{recommendation(found, given, warned)}"
      + left_out_warning(warned.left_out, whole.length())
  }

  heading(pids, whole) + body
}
