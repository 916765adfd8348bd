// Puts together all that can be said about a finished watch.
import ./advice { Advice, Proposal }
import ./diagnosis { Diagnosis }
import ./neighbors { Totals }
import ./observations { Observations }
import ./slabs { Rows }
import ./survey { Doubt, Survey, Timing }
import ./warnings { Warnings }

pub type Verdict = unclear(Doubt) | clear(Diagnosis, Advice, Warnings)

spec fn covers_grid(proposal: Proposal, present: [Rows]) -> Bool {
  proposal.widths.size == present.size
    and proposal.widths.sum() == present.sum()
    and every width in proposal.widths { width >= 1 }
}

spec fn keeps_shares(proposal: Proposal, present: [Rows], found: Diagnosis) -> Bool {
  every index, rows in present {
    if found.is_slowed_only_by_competition(index) { proposal.widths.get(index) == rows }
  }
}

// The rules for advice, whatever the workers wait for. A change is advised only if it saves 2%, and
// always if the most even split does. `timings` are the rounds that an estimate replays.
spec fn is_sound(
  given: Advice,
  found: Diagnosis,
  timings: [Timing],
  widths: List<Rows>?,
  block: Rows,
) -> Bool {
  match given {
    :needs_widths => widths is none
    :keep(named) => named == block
      and widths is some(present)
      and advice.is_best_choice(none, found, timings, present, block)
    :change(present, proposal) => widths == present
      and covers_grid(proposal, present)
      and keeps_shares(proposal, present, found)
      and proposal.divides_no_block(block)
      and proposal.round_length < found.round_length
      and proposal.saves_two_percent(found)
      and advice.is_best_choice(proposal, found, timings, present, block)
  }
}

// New slabs are made of whole blocks, of `block` rows each.
pub fn of(watched: Observations, widths: List<Rows>?, block: Rows = 1) -> Verdict {
  claim if succeeds {
    match watched {
      :lockstep(rounds) => of_lockstep(rounds, widths, block) returned result
      :neighbors(totals) => of_neighbors(totals, widths, block) returned result
    }
  }

  match watched {
    :lockstep(rounds) => of_lockstep(rounds, widths, block)
    :neighbors(totals) => of_neighbors(totals, widths, block)
  }
}

fn of_lockstep(watched: Survey, widths: List<Rows>?, block: Rows) -> Verdict {
  // When the rounds are in doubt, as when they're too brief, no rebalancing is offered.
  claim (result is :unclear(_)) == (watched.doubt() is not none)

  // A diagnosis is the average of the clear rounds, and those speak for the whole watch.
  claim if result is :clear(found, _, _) {
    watched.is_well_founded()
      and watched.summary().are_of(watched.clear_rounds())
      and found.describes(watched.summary())
  }

  // Only one worker can be last time after time, so all the others have to have waited.
  claim if result is :clear(_, _, _) { not watched.has_two_sleepless() }

  claim if result is :clear(found, given, warned) {
    is_sound(given, found, watched.summary().timings, widths, block) and warned.suit(given)
  }

  // The promised round has time for each worker's new work and its own sleeps, but for rounding.
  claim if result is :clear(found, :change(_, proposal), _) {
    every index, worker in found.workers {
      proposal.round_length.micros() >= proposal.works[index].micros() + worker.own_micros() - 3
    }
  }

  // Neither estimate needs more processor time than the workers' processors have.
  claim if result is :clear(_, :change(_, proposal), warned) {
    watched.overview.processors.have_time_for(proposal.works, proposal.round_length.micros())
      and if warned.sleeps is some(second) {
        watched.overview.processors.have_time_for(proposal.works, second.round_length.micros())
      }
  }

  // The user is warned just if keeping every sleep would lengthen the estimate beyond the margin.
  claim if result is :clear(found, :change(_, proposal), warned) {
    warned.cover_sleeps(found, watched.summary(), proposal)
  }

  // With no warning, the promised round is within the margin of having time for each worker's new
  // work and all of its sleeps, whoever is last. With one, the second estimate has that time.
  claim if result is :clear(found, :change(_, proposal), warned) {
    every index, worker in found.workers {
      time_off = advice.time_off_micros(worker, index, watched.summary().with_sleeps)
      warned.leave_time_for(proposal.works[index].micros() + time_off - 3, found, proposal)
    }
  }

  // The user is warned of just those small slabs that would more than double with no rival seen.
  claim if result is :clear(found, :change(_, proposal), warned) {
    warned.cover_small_slabs(found, proposal)
  }

  match watched.finding() {
    :unclear(doubt) => :unclear(doubt)
    :clear(rounds) => {
      found = diagnosis.of(rounds, watched.overview.processors)
      given = advice.of(found, rounds.timings, widths, block)
      if given is :change(_, proposal) {
        prove identical(found.processors, watched.overview.processors)
        prove found.processors.have_time_for(proposal.works, proposal.round_length.micros())
        prove every index, worker in found.workers {
          proposal.round_length.micros() >= proposal.works[index].micros() + worker.own_micros() - 3
        } by {
          advice.time_off_stays(found, rounds.timings, proposal.works, index)
        }

        prove every index, worker in found.workers {
          advice.micros_ignoring_processors(found, rounds.with_sleeps, proposal.works)
            >= proposal.works[index].micros()
              + advice.time_off_micros(worker, index, rounds.with_sleeps)
              - 3
        } by {
          advice.time_off_stays(found, rounds.with_sleeps, proposal.works, index)
        }
      }

      :clear(found, given, warnings.of_lockstep(found, given, rounds, watched.overview.length()))
    }
  }
}

fn of_neighbors(watched: Totals, widths: List<Rows>?, block: Rows) -> Verdict {
  claim if watched.doubt() returns doubt {
    match result {
      :unclear(given) => doubt == given
      :clear(_, _, _) => doubt is none
    }
  }

  // There's no advice on rounds that are too brief or too few, or on a worker that's idle.
  claim if result is :clear(found, _, _) {
    found.pacing is :neighbors
      and watched.are_averaged_in(found)
      and watched.is_well_founded(found.round_count)
      and found.shares_least_waiting()
  }

  claim if result is :clear(found, given, warned) {
    is_sound(given, found, [found.average_round()], widths, block) and warned.suit(given)
  }

  claim if result is :clear(found, :change(_, proposal), _) { proposal.is_longest_need(found) }

  claim if result is :clear(_, :change(_, proposal), _) {
    watched.overview.processors.have_time_for(proposal.works, proposal.round_length.micros())
  }

  // Neither the time that a worker loses to a disk, nor the least waiting, is promised as a saving.
  claim if result is :clear(found, :change(_, proposal), _) {
    every index, worker in found.workers {
      proposal.round_length.micros()
        >= proposal.works[index].micros() + worker.own_micros() + found.shared_wait.micros()
    }
  }

  claim if result is :clear(found, :change(_, proposal), warned) {
    warned.sleeps is none and warned.cover_small_slabs(found, proposal)
  }

  if watched.doubt() is some(doubt) { return :unclear(doubt) }
  found = watched.diagnosis()
  timings: List<Timing> = [found.average_round()]
  given = advice.of(found, timings, widths, block)
  if given is :change(_, proposal) {
    proof advice.average_round_is_longest_need(found, timings[0], proposal)
  }

  :clear(found, given, warnings.of_neighbors(found, given, watched))
}
