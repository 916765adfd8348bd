// waitsfor PID PID... [--for DURATION] [--interval DURATION]
//
// Watches the workers of a lockstep simulation, and reports who everyone waits for.
import cli
import io
import ./activity
import ./report
import ./sample { Frame }
import ./watch { Pid }

// Watches the workers of a lockstep simulation, and reports who everyone waits for.
data Options {
  pids: List<Pid>,         // the workers' process IDs, in the order of their slabs
  length: Period = 5s,     // how long to watch
  interval: Period = 1ms,  // the pause between samples
}
  where pids.size >= 2, "name at least two workers",
    Set.of(pids).size == pids.size, "a worker is named twice"

Options is cli.Cli {
  pids as "PID", length as "--for DURATION", interval as "--interval DURATION"
}

type Period = Duration where it > 0s, "must be more than zero"

fn run(options: Options) -> u8 {
  var first: Frame? = none, last: Frame? = none
  ending = watch.run(options.pids, options.length, options.interval, frame => {
    if first is none { first = frame }
    last = frame
  })

  if ending is :exited(pid) {
    Log.line("waitsfor: process {pid} exited, which ended the watch")
  }

  (some(from), some(to)) = (first, last) else return 1
  io.write_stdout(report.activity_table(options.pids, activity.between(from, to)))
  0
}

fn message(problem: watch.Error) -> LogLine {
  match problem {
    :no_such_process(pid) => "there is no process {pid}"
    :no_scheduler_counts => "this kernel has no /proc/PID/schedstat (it needs CONFIG_SCHED_INFO)"
    :unknown_format(pid) => "/proc describes process {pid} in an unknown format"
  }
}

fn main() -> u8 {
  options = cli.read<Options>("waitsfor") catch e { return cli.report(e) }
  run(options) catch e {
    match e {
      watch.Error(problem) => io.report(2, "waitsfor: {message(problem)}")
      io.Error(problem) => io.report(2, "waitsfor: {problem}")
    }
  }
}
