// What the kernel says about a worker at one moment, and how to read that from /proc's text.

// A worker that's `running` may be on a processor or queued for one. One that's `stalled` is off
// the processor for some reason other than an ordinary wait, such as a disk or a stop signal.
pub type State = running | asleep | stalled | exited

// The counts are totals since the worker started.
pub data Sample {
  state: State,
  sleeps: Size,      // the times that it gave up the processor of its own accord
  work: Duration,    // time on a processor
  queued: Duration,  // time spent ready to run, while something else had the processor
}

// One sample of each worker. `at` is the time since the watch began.
pub data Frame { at: Duration, samples: List<Sample> }

// Returns the value of a line of /proc/PID/status. The kernel escapes any line break in a process's
// name, so a name can't pose as a line.
pub fn field(status: [u8], label: Str) -> [u8]? {
  (_, rest) = status.cut_bytes(label)
  (try rest).cut('\n').0.trim()
}

table state_of(letter: u8) -> State {
  'R'        => :running
  'S'        => :asleep
  'Z' or 'X' => :exited
  else       => :stalled
}

fn nanoseconds(digits: [u8]) -> Duration? {
  Duration.checked_from_micros(try Int.of(try digits.to_u64() / 1000))
}

// Takes the contents of /proc/PID/status and /proc/PID/schedstat.
pub fn parse(status: [u8], schedstat: [u8]) -> Sample? {
  letter = try (try field(status, "\nState:")).first()
  sleeps = try (try field(status, "\nvoluntary_ctxt_switches:")).to_int()
  Sample {
    state: state_of(letter),
    sleeps: try Size.of(sleeps),
    work: try nanoseconds(try schedstat.words().get(0)),
    queued: try nanoseconds(try schedstat.words().get(1)),
  }
}
