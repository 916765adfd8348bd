// record PID PID... --for DURATION > src/recordings/NAME.txt
//
// Prints what the watcher sees of some workers, for the tests to watch again.
//
// Each line is a frame: the microseconds since the frame before, and then a word for each worker.
// That's its state, and its new microseconds of work, microseconds of queueing and sleeps.
import cli
import ./sample { Frame, Sample, State }
import ./watch { Pid }

// Records the workers of a simulation, for the tests.
data Options { pids: List<Pid>, length: Duration }

Options is cli.Cli { pids as "PID", length as "--for DURATION" }

table letter(state: State) -> Str {
  :running => "R"
  :asleep  => "S"
  :stalled => "D"
  :exited  => "Z"
}

// Leaves off any zeros at the end.
fn word(before: Sample, after: Sample) -> Text {
  var added: List<Int> = [
    (after.work - before.work).micros(),
    (after.queued - before.queued).micros(),
    after.sleeps - before.sleeps,
  ]

  while added.last() == 0 { added.pop() }
  letter(after.state) + added.map(number => "{number}").join(",")
}

fn main() -> u8 {
  options = cli.read<Options>("record") catch e { return cli.report(e) }
  var begun = watch.begin(options.pids)
  var frames: List<Frame> = [begun.first]
  _ = begun.run(options.length, none, frame => frames.push(frame))
  for index, frame in frames {
    before = frames[max(index - 1, 0)]
    words = List.filled_by(
      frame.samples.size,
      worker => word(before.samples[worker], frame.samples[worker]),
    )
    Console.print("{(frame.at - before.at).micros()} {words.join(" ")}")
  }

  0
}
