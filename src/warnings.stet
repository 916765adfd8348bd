// Decides every warning. Each is about something that a finding rests on, and that the samples
// can't settle.
import ./advice { Advice, Proposal }
import ./diagnosis { Diagnosis }
import ./neighbors { Totals }
import ./survey { Rounds }

// How long a round would take if every sleep stayed, and the worker with the most time in sleeps
// that the first estimate took for waits.
pub data SecondEstimate { round_length: Duration, worker: Size }

// The time in the rounds that were reported, and how much of it any proposed slabs would save.
pub data Coverage { covered: Duration, saved: Duration? }

// These are in the report's order. Only the first and the last are given without proposed slabs.
pub data Warnings {
  shared_wait: Duration? = none,   // a long wait that all the workers have in each round
  sleeps: SecondEstimate? = none,  // only in lockstep
  long_waits: Size? = none,        // only for neighbors: the worker whose waits show unlike steps
  small_slabs: List<Size> = [],    // the workers that may have a rival that couldn't be seen
  left_out: Coverage? = none,      // only in lockstep: the rounds are too little of the watch
}

// This states the margin of NOTES.md, with none of the code's constants.
spec fn is_within_margin(extra_micros: Int, found: Diagnosis) -> Bool {
  extra_micros <= 1000 or extra_micros * 100 <= found.round_length.micros() * 2
}

// The time in a worker's sleeps that the first estimate took for waits, in all the rounds.
spec fn micros_taken_for_waits(rounds: Rounds, index: Int) -> Int {
  rounds.with_sleeps.sum(timing => timing.finish_micros(index))
    - rounds.timings.sum(timing => timing.finish_micros(index))
}

// No worker has more of that time, and none before it has as much.
spec fn is_main_sleeper(index: Int, rounds: Rounds) -> Bool {
  own = micros_taken_for_waits(rounds, index)
  0 <= index < rounds.tallies.size and every other in 0..rounds.tallies.size {
    theirs = micros_taken_for_waits(rounds, other)
    theirs < own or (theirs == own and other >= index)
  }
}

// There's a warning about sleeps just if keeping them all adds more than the margin.
pub spec fn Warnings.cover_sleeps(
  self,
  found: Diagnosis,
  rounds: Rounds,
  proposal: Proposal,
) -> Bool {
  kept = advice.micros_given_processors(found, rounds.with_sleeps, proposal.works)
  is_near = is_within_margin(kept - proposal.round_length.micros(), found)
  match @sleeps {
    some(second) => not is_near
      and second.round_length.micros() == kept
      and is_main_sleeper(second.worker, rounds)
    none => is_near
  }
}

pub spec fn Warnings.leave_time_for(
  self,
  micros: Int,
  found: Diagnosis,
  proposal: Proposal,
) -> Bool {
  match @sleeps {
    some(second) => second.round_length.micros() >= micros
    none => is_within_margin(micros - proposal.round_length.micros(), found)
  }
}

// Just those workers are named that have under 5 ms of work and no rival, and would get over twice
// as much.
pub spec fn Warnings.cover_small_slabs(self, found: Diagnosis, proposal: Proposal) -> Bool {
  (every index in @small_slabs { index < found.workers.size })
    and every index, worker in found.workers {
      @small_slabs.has(index)
        == (worker.work < 5ms
          and not worker.has_rival()
          and (proposal.works.get(index) else 0s).micros() > worker.work.micros() * 2)
    }
}

// The warnings that are about proposed slabs come only with those.
pub spec fn Warnings.suit(self, given: Advice) -> Bool {
  given is :change(_, _) or (@sleeps is none and @long_waits is none and @small_slabs.is_empty())
}

// `rounds` are those that `found` describes, in a watch of this `length`.
pub fn of_lockstep(found: Diagnosis, given: Advice, rounds: Rounds, length: Duration) -> Warnings {
  claim result.suit(given)
  claim if given is :change(_, proposal) {
    result.cover_sleeps(found, rounds, proposal) and result.cover_small_slabs(found, proposal)
  }

  var warned = Warnings {
    shared_wait: shared_wait(found),
    left_out: left_out(found, given, length),
  }

  if given is :change(_, proposal) {
    warned.sleeps = second_estimate(found, rounds, proposal)
    warned.small_slabs = small_slabs(found, proposal)
  }

  warned
}

// There's no second estimate for neighbors, since the user says that their sleeps are all waits.
// And their rounds leave nothing out, since they're the whole watch divided up.
pub fn of_neighbors(found: Diagnosis, given: Advice, watched: Totals) -> Warnings {
  claim result.suit(given) and result.sleeps is none
  claim if given is :change(_, proposal) { result.cover_small_slabs(found, proposal) }

  var warned = Warnings { shared_wait: shared_wait(found) }
  if given is :change(_, proposal) {
    warned.long_waits = long_waiter(found, watched)
    warned.small_slabs = small_slabs(found, proposal)
  }

  warned
}

// Samples can't tell a slow barrier from a sleep at the very end of a worker's step, or a wait for
// a neighbor from a worker's own sleep. So the straggler may be another, if even the last one
// waits.
fn shared_wait(found: Diagnosis) -> Duration? { found.if_worth_saying(found.shared_wait) }

const rounds_per_long_wait = 5

// Returns the worker that waits most, if a few long waits hold over half of its waiting.
fn long_waiter(found: Diagnosis, watched: Totals) -> Size? {
  worker = found.workers.find_min_by(each => each.finish) else panic("there's a worker")
  own = watched.paces[worker]
  longest = own.surely_asleep.longest_waits(found.round_count / rounds_per_long_wait)
  if longest * 2 > own.asleep(watched.overview.length()) { worker } else { none }
}

// Returns none if it's too near the first estimate to matter.
fn second_estimate(found: Diagnosis, rounds: Rounds, proposal: Proposal) -> SecondEstimate? {
  round_length = advice.round_given_processors(found, rounds.with_sleeps, proposal.works)
  margin = max(1000, found.round_length.micros() / 50)
  if round_length.micros() - proposal.round_length.micros() <= margin { return none }
  SecondEstimate { round_length, worker: main_sleeper(rounds) }
}

fn main_sleeper(rounds: Rounds) -> Size {
  claim is_main_sleeper(result, rounds)

  totals = List.filled_by(rounds.tallies.size, index => {
    rounds.with_sleeps.sum(timing => timing.finishes[index].micros())
      - rounds.timings.sum(timing => timing.finishes[index].micros())
  })

  prove every index, total in totals { total == micros_taken_for_waits(rounds, index) }
  totals.find_max_by(total => total) else panic("there's a worker")
}

// A worker with less work than this may be done each time before its rival takes the processor.
const min_work_to_show_rival = 5ms

fn small_slabs(found: Diagnosis, proposal: Proposal) -> List<Size> {
  var named = List<Size>()
  for index, worker in found.workers {
    is_small = worker.work < min_work_to_show_rival
    is_doubled = proposal.works[index].micros() > worker.work.micros() * 2
    if is_small and is_doubled and found.cause(index) is :nothing | :more_work { named.push(index) }
  }

  named
}

// Returns none if the rounds that were reported can speak for a watch of this `length`. Up to a
// round is lost at each end of any watch.
fn left_out(found: Diagnosis, given: Advice, length: Duration) -> Coverage? {
  covered = found.round_length * found.round_count
  if length - covered <= length / 10 + found.round_length * 2 { return none }
  :change(_, proposal) = given else return Coverage { covered, saved: none }
  Coverage { covered, saved: (found.round_length - proposal.round_length) * found.round_count }
}
