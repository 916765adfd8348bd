// Puts together all that can be said about a finished watch.
import ./advice { Proposal }
import ./diagnosis { Diagnosis }
import ./slabs { Rows }
import ./survey { Doubt, Survey }

pub type Advice = needs_widths | keep | change(from: List<Rows>, to: Proposal)

pub type Verdict = unclear(Doubt) | clear(Diagnosis, Advice)

pub fn of(watched: Survey, widths: List<Rows>?) -> Verdict {
  // When the rounds are in doubt, as when they're too brief, no rebalancing is offered.
  claim (result is :unclear(_)) == (watched.doubt() is not none)

  match watched.finding() {
    :unclear(doubt) => :unclear(doubt)
    :clear(rounds) => {
      found = diagnosis.of(rounds)
      present = widths else return :clear(found, :needs_widths)
      proposal = advice.propose(found, rounds.timings, present) else return :clear(found, :keep)
      :clear(found, :change(present, proposal))
    }
  }
}
