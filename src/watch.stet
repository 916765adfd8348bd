// Samples the workers through /proc. This is the only module that touches the system's files.
import io
import unix
import ./processors { Allowed, Processors }
import ./sample { Frame, Sample }

pub type Pid = Int where it >= 1

pub type Error = no_such_process(Pid) | no_scheduler_counts | unknown_format(Pid)

// A worker's open files. They stay tied to that one process, so a later process that's given the
// same ID is never mistaken for it.
type Probe { pid: Pid, status: io.File, schedstat: io.File, sleeps: Size = 0 }

fn Probe.open(pid: Pid) -> Probe {
  status = io.open("/proc/{pid}/status") catch io.Error { reason: :missing, .. } {
    fail Error.no_such_process(pid)
  }

  schedstat = io.open("/proc/{pid}/schedstat") catch io.Error { reason: :missing, .. } {
    fail if io.exists("/proc/{pid}") {
      Error.no_scheduler_counts
    } else {
      Error.no_such_process(pid)
    }
  }

  Probe { pid, status, schedstat }
}

// Reads the file afresh. Returns none if the process is gone, since Linux then fails the read with
// ESRCH, which is reported as `other`.
//
// This blocks, which takes a few microseconds. The reads in std/io would hand the work to another
// thread, whose wakeups slow the sampling and take enough processor time to disturb the workers.
fn contents(file: io.File) -> List<u8>? {
  var bytes = List.filled(2048, u8(0))
  loop {
    match Disk.read_at(file.handle, 0, edit bytes) {
      :ok(size) if size < bytes.size => {
        bytes.truncate(size)
        return bytes
      }
      :ok(size) => bytes.grow_by(size, 0)
      :failed(:other) => return none
      :failed(reason) => fail file.error(reason)
    }
  }
}

fn Probe.read_once(self) -> Sample? {
  status = try contents(@status)
  schedstat = try contents(@schedstat)
  found = sample.parse(status, schedstat) else fail Error.unknown_format(@pid)
  if found.state is :exited { none } else { found }
}

// Returns none once the worker has exited.
fn Probe.read(edit self) -> Sample? {
  var found = try @read_once()

  // The kernel prints the state before the count of sleeps. A worker that falls asleep in between
  // would seem to have slept and woken again, so a second look settles it.
  if found.state is :running and found.sleeps != @sleeps { found = try @read_once() }
  @sleeps = found.sleeps
  found
}

fn Probe.allowed(self) -> Allowed {
  status = contents(@status) else fail Error.no_such_process(@pid)
  processors.parse_allowed(status) else fail Error.unknown_format(@pid)
}

// A /proc that's mounted to show only processes doesn't say how many processors are online.
fn processors_of(probes: [Probe]) -> Processors {
  allowed = probes.map(probe => probe.allowed())
  stat = io.open("/proc/stat") catch io.Error { reason: :missing | :denied, .. } {
    return Processors.new(allowed)
  }

  Processors.new(allowed, processors.parse_online(contents(stat) else []))
}

pub type Ending = time_up | exited(Pid) | canceled

// On a full machine, the watcher takes its processor time from a worker. Resting fifteen times as
// long as a frame takes keeps that below what would be reported as competition.
fn default_pause(frame_cost: Duration) -> Duration { max(1ms, frame_cost * 15) }

expect default_pause(30us) == 1ms
expect default_pause(600us) == 9ms

fn own_processor_time() -> Duration { Process.read_clock(:thread) / 1000 * 1us }

type Exit { pid: Pid }

fn read_frame(edit probes: List<Probe>, start: MonotonicTime) -> Frame {
  var samples = List<Sample>()
  for edit probe in probes { samples.push(probe.read() else fail Exit { pid: probe.pid }) }
  Frame { at: Clock.monotonic() - start, samples }
}

// A watch that has begun. The workers' processors are read only then.
pub type Watch {
  pub readonly first: Frame,
  pub readonly processors: Processors,
  probes: List<Probe>,
  start: MonotonicTime,
  spent_before: Duration,  // the watcher's own processor time, at the start
}

// A worker that exits before the first frame can't be watched at all.
pub fn begin(pids: [Pid]) -> Watch {
  var probes = pids.map(pid => Probe.open(pid))
  available = processors_of(probes)
  start = Clock.monotonic()
  spent_before = own_processor_time()
  first = read_frame(edit probes, start) catch Exit { pid } { fail Error.no_such_process(pid) }
  Watch { first, processors: available, probes, start, spent_before }
}

// Passes a further frame to `handle` after each `interval`, until the watch has lasted for
// `length`, a worker exits or the task is canceled.
pub fn Watch.run(edit self, length: Duration, interval: Duration?, handle: fn(Frame)) -> Ending {
  var at = @first.at, frame_count = 1
  while at < length {
    pause = interval else default_pause((own_processor_time() - @spent_before) / frame_count)
    if Timer.sleep(min(pause, length - at)) is not :woke { return :canceled }

    frame = read_frame(edit @probes, @start) catch Exit { pid } { return :exited(pid) }
    handle(frame)
    at = frame.at
    frame_count += 1
  }

  :time_up
}
