// waitsfor PID PID... [--widths ROWS,ROWS...] [--block ROWS] [--neighbors] [--for DURATION]
//   [--interval DURATION]
//
// Watches the workers of a lockstep simulation, and reports who everyone waits for.
import cli
import io
import sockets
import ./observations { Observations }
import ./report
import ./slabs { Rows }
import ./verdict
import ./watch { Ending, Pid }

// Watches the workers of a lockstep simulation, and reports who everyone waits for.
data Options {
  pids: List<Pid>,  // the workers' process IDs, in the order of their slabs
  widths: Widths?,  // the rows in each worker's slab, such as 200,400,200
  block: Block?,    // begin each proposed slab at a multiple of ROWS (needs --widths)
  // the workers keep pace in a line or a ring, and sleep only to wait for each other
  neighbors: Bool,
  length: Period = 5s,  // how long to watch
  interval: Period?,    // the pause between samples (by default 1ms, or more for many workers)
}
  where pids.size >= 2, "name at least two workers",
    Set.of(pids).size == pids.size, "a worker is named twice",
    (widths?.rows.size else pids.size) == pids.size, "--widths needs one width for each worker",
    block is none or widths is not none, "--block needs --widths",
    (widths?.block_count(block else 1) else pids.size) >= pids.size,
    "the grid has fewer blocks than workers"

Options is cli.Cli {
  pids as "PID",
  widths as "--widths ROWS,ROWS...",
  block as "--block ROWS",
  length as "--for DURATION",
  interval as "--interval DURATION"
}

type Period = Duration where it > 0s, "must be more than zero"

type Block = Int where it >= 1, "must be at least 1"

type Widths { rows: List<Rows> }

// The last block may be short.
fn Widths.block_count(self, block: Rows) -> Int { @rows.sum().ceil_div(block) }

Widths is Shown {
  fn text(self) -> Text { @rows.map(width => "{width}").join(",") }
}

Widths is FromText {
  misfit = "must be whole numbers of rows, each at least 1, with commas between them"

  fn read(text: Str) -> Widths? {
    var rows = List<Rows>(), total = 0
    for word in text.split(',') {
      width = try Rows.of(try word.trim().to_int())
      total = try total.checked_add(width)  // The whole grid's rows have to fit in an Int.
      rows.push(width)
    }

    Widths { rows }
  }
}

fn observe(options: Options) -> (Observations, Ending) {
  claim if succeeds { (result.0 is :neighbors(_)) == options.neighbors }

  var begun = watch.begin(options.pids)
  var watched = Observations.new(begun.first, begun.processors, options.neighbors)
  ending = begun.run(options.length, options.interval, frame => watched.add(frame))
  (watched, ending)
}

// Returns 0 if the rounds could be judged, and otherwise 1.
fn run(options: Options) -> u8 {
  // What's reported is the verdict on a watch of the kind that was asked for, and on the widths
  // that the user gave.
  claim before report.write(pids, reported, given) {
    pids == options.pids
      and (reported is :neighbors(_)) == options.neighbors
      and verdict.of(reported, options.widths?.rows, options.block else 1) returned given
  }

  // Both exit codes come with a report.
  claim if succeeds { report.write returned _ and io.write_stdout returned _ }

  // A signal only cuts the watch short, and what was seen until then is still reported.
  ((watched, ending), _) = sockets.until_signal([:int, :term], 5s, () => observe(options))
  if ending is :exited(pid) {
    Log.line("waitsfor: process {pid} exited, which ended the watch")
  }

  outcome = verdict.of(watched, options.widths?.rows, options.block else 1)
  io.write_stdout(report.write(options.pids, watched, outcome))
  if outcome is :unclear(_) { 1 } else { 0 }
}

fn message(problem: watch.Error) -> LogLine {
  match problem {
    :no_such_process(pid) => "there is no process {pid}"
    :no_scheduler_counts => "this kernel has no /proc/PID/schedstat (it needs CONFIG_SCHED_INFO)"
    :unknown_format(pid) => "/proc describes process {pid} in an unknown format"
  }
}

fn main() -> u8 {
  options = cli.read<Options>("waitsfor") catch e { return cli.report(e) }
  run(options) catch e {
    match e {
      watch.Error(problem) => io.report(2, "waitsfor: {message(problem)}")
      io.Error(problem) => io.report(2, "waitsfor: {problem}")
    }
  }
}
