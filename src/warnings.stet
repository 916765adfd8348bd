// Finds what a proposal's saving rests on, where the samples can't settle it.
import ./advice { Proposal }
import ./diagnosis { Diagnosis }
import ./neighbors { Totals }
import ./survey { Rounds }

// How long a round would take if every sleep stayed, and the worker with the most time in sleeps
// that the first estimate took for waits.
pub data SecondEstimate { round_length: Duration, worker: Size }

pub data Warnings {
  sleeps: SecondEstimate? = none,
  long_waits: Size? = none,      // with --neighbors, the worker whose waits show that steps differ
  small_slabs: List<Size> = [],  // the workers that may have a rival that couldn't be seen
}

// This states the margin of NOTES.md, with none of the code's constants.
spec fn is_within_margin(extra_micros: Int, found: Diagnosis) -> Bool {
  extra_micros <= 1000 or extra_micros * 100 <= found.round_length.micros() * 2
}

// The time in a worker's sleeps that the first estimate took for waits, in all the rounds.
spec fn micros_taken_for_waits(rounds: Rounds, index: Int) -> Int {
  rounds.with_sleeps.sum(timing => timing.finish_micros(index))
    - rounds.timings.sum(timing => timing.finish_micros(index))
}

// No worker has more of that time, and none before it has as much.
spec fn is_main_sleeper(index: Int, rounds: Rounds) -> Bool {
  own = micros_taken_for_waits(rounds, index)
  0 <= index < rounds.tallies.size and every other in 0..rounds.tallies.size {
    theirs = micros_taken_for_waits(rounds, other)
    theirs < own or (theirs == own and other >= index)
  }
}

// There's a warning about sleeps just if keeping them all adds more than the margin.
pub spec fn Warnings.cover_sleeps(
  self,
  found: Diagnosis,
  rounds: Rounds,
  proposal: Proposal,
) -> Bool {
  kept = advice.estimated_micros(found, rounds.with_sleeps, proposal.works)
  is_near = is_within_margin(kept - proposal.round_length.micros(), found)
  match @sleeps {
    some(second) => not is_near
      and second.round_length.micros() == kept
      and is_main_sleeper(second.worker, rounds)
    none => is_near
  }
}

pub spec fn Warnings.leave_time_for(
  self,
  micros: Int,
  found: Diagnosis,
  proposal: Proposal,
) -> Bool {
  match @sleeps {
    some(second) => second.round_length.micros() >= micros
    none => is_within_margin(micros - proposal.round_length.micros(), found)
  }
}

// Just those workers are named that have under 5 ms of work and no rival, and would get over twice
// as much.
pub spec fn Warnings.cover_small_slabs(self, found: Diagnosis, proposal: Proposal) -> Bool {
  (every index in @small_slabs { index < found.workers.size })
    and every index, worker in found.workers {
      @small_slabs.has(index)
        == (worker.work < 5ms
          and not worker.has_rival()
          and (proposal.works.get(index) else 0s).micros() > worker.work.micros() * 2)
    }
}

// `rounds` are those that `found` describes.
pub fn of(found: Diagnosis, rounds: Rounds, proposal: Proposal) -> Warnings {
  claim result.cover_sleeps(found, rounds, proposal)
  claim result.cover_small_slabs(found, proposal)

  Warnings {
    sleeps: second_estimate(found, rounds, proposal),
    small_slabs: small_slabs(found, proposal),
  }
}

// There's no second estimate for neighbors, since the user says that their sleeps are all waits.
pub fn of_neighbors(found: Diagnosis, watched: Totals, proposal: Proposal) -> Warnings {
  claim result.sleeps is none
  claim result.cover_small_slabs(found, proposal)

  Warnings { long_waits: long_waiter(found, watched), small_slabs: small_slabs(found, proposal) }
}

const rounds_per_long_wait = 5

// Returns the worker that waits most, if a few long waits hold over half of its waiting.
fn long_waiter(found: Diagnosis, watched: Totals) -> Size? {
  worker = found.workers.find_min_by(each => each.finish) else panic("there's a worker")
  own = watched.paces[worker]
  longest = own.longest_waits(found.round_count / rounds_per_long_wait)
  if longest * 2 > own.asleep(watched.overview.length()) { worker } else { none }
}

// Returns none if it's too near the first estimate to matter.
fn second_estimate(found: Diagnosis, rounds: Rounds, proposal: Proposal) -> SecondEstimate? {
  round_length = advice.round_with(found, rounds.with_sleeps, proposal.works)
  margin = max(1000, found.round_length.micros() / 50)
  if round_length.micros() - proposal.round_length.micros() <= margin { return none }
  SecondEstimate { round_length, worker: main_sleeper(rounds) }
}

fn main_sleeper(rounds: Rounds) -> Size {
  claim is_main_sleeper(result, rounds)

  totals = List.filled_by(rounds.tallies.size, index => {
    rounds.with_sleeps.sum(timing => timing.finishes[index].micros())
      - rounds.timings.sum(timing => timing.finishes[index].micros())
  })

  prove every index, total in totals { total == micros_taken_for_waits(rounds, index) }
  totals.find_max_by(total => total) else panic("there's a worker")
}

// A worker with less work than this may be done each time before its rival takes the processor.
const min_work_to_show_rival = 5ms

fn small_slabs(found: Diagnosis, proposal: Proposal) -> List<Size> {
  var named = List<Size>()
  for index, worker in found.workers {
    is_small = worker.work < min_work_to_show_rival
    is_doubled = proposal.works[index].micros() > worker.work.micros() * 2
    if is_small and is_doubled and found.cause(index) is :nothing | :more_work { named.push(index) }
  }

  named
}

// Whether the rounds that were reported may not speak for a watch of this `length`. Up to a round
// is lost at each end of any watch.
pub fn is_much_left_out(found: Diagnosis, length: Duration) -> Bool {
  length - found.round_length * found.round_count > length / 10 + found.round_length * 2
}
