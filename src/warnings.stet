// Finds what a proposal's saving rests on, where the samples can't settle it.
import ./advice { Proposal }
import ./diagnosis { Diagnosis }
import ./survey { Timing }

// How long a round would take if every sleep stayed, and the worker that would then be latest.
pub data SecondEstimate { round_length: Duration, worker: Size }

pub data Warnings {
  sleeps: SecondEstimate? = none,
  small_slabs: List<Size> = [],  // the workers that may have a rival that couldn't be seen
}

// This states the margin of NOTES.md, with none of the code's constants.
spec fn is_within_margin(extra_micros: Int, found: Diagnosis) -> Bool {
  extra_micros <= 1000 or extra_micros * 100 <= found.round_length.micros() * 2
}

// There's a warning about sleeps just if keeping them all adds more than the margin.
pub spec fn Warnings.cover_sleeps(
  self,
  found: Diagnosis,
  with_sleeps: [Timing],
  proposal: Proposal,
) -> Bool {
  kept = advice.expected_micros(found, with_sleeps, proposal.works)
  is_near = is_within_margin(kept - proposal.round_length.micros(), found)
  match @sleeps {
    some(second) => not is_near
      and second.round_length.micros() == kept
      and advice.is_latest(second.worker, found, with_sleeps, proposal.works)
    none => is_near
  }
}

pub spec fn Warnings.leave_time_for(
  self,
  micros: Int,
  found: Diagnosis,
  proposal: Proposal,
) -> Bool {
  match @sleeps {
    some(second) => second.round_length.micros() >= micros
    none => is_within_margin(micros - proposal.round_length.micros(), found)
  }
}

// Just those workers are named that have under 5 ms of work and no rival, and would get over twice
// as much.
pub spec fn Warnings.cover_small_slabs(self, found: Diagnosis, proposal: Proposal) -> Bool {
  (every index in @small_slabs { index < found.workers.size })
    and every index, worker in found.workers {
      @small_slabs.has(index)
        == (worker.work < 5ms
          and not worker.has_rival()
          and (proposal.works.get(index) else 0s).micros() > worker.work.micros() * 2)
    }
}

// `with_sleeps` are the rounds that `found` describes, with every sleep before a finish left in.
pub fn of(found: Diagnosis, with_sleeps: [Timing], proposal: Proposal) -> Warnings {
  claim result.cover_sleeps(found, with_sleeps, proposal)
  claim result.cover_small_slabs(found, proposal)

  Warnings {
    sleeps: second_estimate(found, with_sleeps, proposal),
    small_slabs: small_slabs(found, proposal),
  }
}

// Returns none if it's too near the first estimate to matter.
fn second_estimate(found: Diagnosis, with_sleeps: [Timing], proposal: Proposal) -> SecondEstimate? {
  round_length = advice.replay(found, with_sleeps, proposal.works)
  margin = max(1000, found.round_length.micros() / 50)
  if round_length.micros() - proposal.round_length.micros() <= margin { return none }
  SecondEstimate { round_length, worker: advice.latest_worker(found, with_sleeps, proposal.works) }
}

// A worker with less work than this may be done each time before its rival takes the processor.
const min_work_to_show_rival = 5ms

fn small_slabs(found: Diagnosis, proposal: Proposal) -> List<Size> {
  var named = List<Size>()
  for index, worker in found.workers {
    is_small = worker.work < min_work_to_show_rival
    is_doubled = proposal.works[index].micros() > worker.work.micros() * 2
    if is_small and is_doubled and found.cause(index) is :nothing | :more_work { named.push(index) }
  }

  named
}
