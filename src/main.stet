// waitsfor PID PID... [--for DURATION] [--interval DURATION]
//
// Watches the workers of a lockstep simulation, and reports who everyone waits for.
import cli
import io
import ./diagnosis
import ./report
import ./survey { Survey }
import ./watch { Pid }

// Watches the workers of a lockstep simulation, and reports who everyone waits for.
data Options {
  pids: List<Pid>,         // the workers' process IDs, in the order of their slabs
  length: Period = 5s,     // how long to watch
  interval: Period = 1ms,  // the pause between samples
}
  where pids.size >= 2, "name at least two workers",
    Set.of(pids).size == pids.size, "a worker is named twice"

Options is cli.Cli {
  pids as "PID", length as "--for DURATION", interval as "--interval DURATION"
}

type Period = Duration where it > 0s, "must be more than zero"

// Returns 0 if the rounds could be judged, and otherwise 1.
fn run(options: Options) -> u8 {
  var so_far: Survey? = none
  ending = watch.run(options.pids, options.length, options.interval, frame => {
    if edit so_far is some(started) { started.add(frame) } else { so_far = Survey.new(frame) }
  })

  if ending is :exited(pid) {
    Log.line("waitsfor: process {pid} exited, which ended the watch")
  }

  watched = so_far else return 1
  heading = report.heading(options.pids, watched)
  match watched.finding() {
    :unclear(doubt) => {
      io.write_stdout(heading + report.unclear(options.pids, watched, doubt))
      1
    }
    :clear(rounds) => {
      io.write_stdout(heading + report.stragglers(options.pids, diagnosis.of(rounds)))
      0
    }
  }
}

fn message(problem: watch.Error) -> LogLine {
  match problem {
    :no_such_process(pid) => "there is no process {pid}"
    :no_scheduler_counts => "this kernel has no /proc/PID/schedstat (it needs CONFIG_SCHED_INFO)"
    :unknown_format(pid) => "/proc describes process {pid} in an unknown format"
  }
}

fn main() -> u8 {
  options = cli.read<Options>("waitsfor") catch e { return cli.report(e) }
  run(options) catch e {
    match e {
      watch.Error(problem) => io.report(2, "waitsfor: {message(problem)}")
      io.Error(problem) => io.report(2, "waitsfor: {problem}")
    }
  }
}
