// Made-up simulations, and what the kernel would say about them, for the other tests to watch.
import random
import ../processors { Allowed, Processors }
import ../sample { Frame, Sample }

// What one worker needs in each round.
pub data Load { work: Duration, queued: Duration = 0s }

// With no `handover`, the last worker releases the others and never sleeps, as at a pthread
// barrier. Otherwise it sleeps too, while a coordinator takes that long to release everyone.
pub data Lockstep { loads: List<Load>, handover: Duration = 0s }

pub fn of_ms(works: [Int]) -> Lockstep {
  Lockstep { loads: works.map(ms => Load { work: ms * 1ms }) }
}

// Takes each worker's work and queueing, in milliseconds.
pub fn with_rivals(loads: [(Int, Int)]) -> Lockstep {
  Lockstep { loads: loads.map(((work, queued)) => Load { work: work * 1ms, queued: queued * 1ms }) }
}

pub fn Lockstep.period(self) -> Duration {
  (@loads.map(load => load.work + load.queued).max() else 0s) + @handover
}

// Samples a worker that starts on its load once in each period. It's queued first, and then works.
// As in Linux, the time of a running worker is only brought up to date at each tick.
pub fn Load.sample(self, period: Duration, time: Duration) -> Sample {
  rounds = time / period
  into = time - period * rounds
  busy = @work + @queued
  is_asleep = into >= busy
  since_tick = time - time.round_down(4ms)
  work = if is_asleep { @work } else { max(into - @queued - since_tick, 0s) }
  sleeps = if busy == period { 0 } else if is_asleep { rounds + 1 } else { rounds }
  Sample {
    state: if is_asleep { :asleep } else { :running },
    sleeps,
    work: @work * rounds + work,
    queued: @queued * rounds + if into >= @queued { @queued } else { 0s },
  }
}

pub fn Lockstep.frame(self, time: Duration) -> Frame {
  Frame { at: time, samples: @loads.map(load => load.sample(@period(), time)) }
}

// Times that are nearer than this may fall within two samples of each other.
pub const two_samples = 2500us

// Returns the times of samples that are 1 to 1.2 ms apart.
pub fn sample_times(length: Duration, seed: Int = 0) -> List<Duration> {
  var rng = random.new(seed), times: List<Duration> = [], time = 0s
  while time <= length {
    times.push(time)
    time += 1ms + rng.below(200) * 1us
  }

  times
}

pub fn Lockstep.frames(self, length: Duration, seed: Int = 0) -> List<Frame> {
  sample_times(length, seed).map(time => @frame(time))
}

// Draws frames that are 1 ms apart, with a row for each worker. `#` is running, `.` asleep and `D`
// stalled. `!` is running after a sleep that was too short to see, `m` is running for only 0.1 ms,
// and `q` is queued.
pub fn drawn(rows: [Str]) -> List<Frame> {
  var samples = List.filled(rows.size, Sample { state: :running, sleeps: 0, work: 0s, queued: 0s })
  var frames = List<Frame>()
  for column in 0..rows[0].size {
    for worker, row in rows {
      edit now = samples[worker]
      was = now.state
      now.state = match row[column] {
        '.' => :asleep
        'D' => :stalled
        else => :running
      }

      match row[column] {
        '#' | '!' => now.work += 1ms
        'm' => now.work += 100us
        'q' => now.queued += 1ms
        else => {}
      }

      if row[column] == '!' or (now.state is not :running and now.state != was) { now.sleeps += 1 }
    }

    frames.push(Frame { at: column * 1ms, samples })
  }

  frames
}

// Takes the numbers of each worker's processors.
pub fn placed_on(numbers: [List<Int>]) -> Processors {
  Processors.new(numbers.map(own => Allowed(Set.of(own))))
}

pub fn one_each(workers: Size) -> Processors {
  placed_on(List.filled_by(workers, worker => List.filled(1, Int(worker))))
}
