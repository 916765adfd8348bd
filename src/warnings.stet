// Finds what a proposal's saving rests on, where the samples can't settle it.
import ./advice { Proposal }
import ./diagnosis { Diagnosis }
import ./survey { Timing }

// How long a round would take if every sleep stayed, and the worker that would then be latest.
pub data SecondEstimate { round_length: Duration, worker: Size }

pub data Warnings { sleeps: SecondEstimate? = none }

// This states the margin of NOTES.md, with none of the code's constants.
spec fn is_within_margin(extra_micros: Int, found: Diagnosis) -> Bool {
  extra_micros <= 1000 or extra_micros * 100 <= found.round_length.micros() * 2
}

// There's a warning about sleeps just if keeping them all adds more than the margin.
pub spec fn Warnings.cover_sleeps(
  self,
  found: Diagnosis,
  with_sleeps: [Timing],
  proposal: Proposal,
) -> Bool {
  kept = advice.expected_micros(found, with_sleeps, proposal.works)
  is_near = is_within_margin(kept - proposal.round_length.micros(), found)
  match @sleeps {
    some(second) => not is_near
      and second.round_length.micros() == kept
      and advice.is_latest(second.worker, found, with_sleeps, proposal.works)
    none => is_near
  }
}

pub spec fn Warnings.leave_time_for(
  self,
  micros: Int,
  found: Diagnosis,
  proposal: Proposal,
) -> Bool {
  match @sleeps {
    some(second) => second.round_length.micros() >= micros
    none => is_within_margin(micros - proposal.round_length.micros(), found)
  }
}

// `with_sleeps` are the rounds that `found` describes, with every sleep before a finish left in.
pub fn of(found: Diagnosis, with_sleeps: [Timing], proposal: Proposal) -> Warnings {
  claim result.cover_sleeps(found, with_sleeps, proposal)

  Warnings { sleeps: second_estimate(found, with_sleeps, proposal) }
}

// Returns none if it's too near the first estimate to matter.
fn second_estimate(found: Diagnosis, with_sleeps: [Timing], proposal: Proposal) -> SecondEstimate? {
  round_length = advice.replay(found, with_sleeps, proposal.works)
  margin = max(1000, found.round_length.micros() / 50)
  if round_length.micros() - proposal.round_length.micros() <= margin { return none }
  SecondEstimate { round_length, worker: advice.latest_worker(found, with_sleeps, proposal.works) }
}
