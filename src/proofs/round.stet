// Shows that the claims on who is last can't be met by naming nobody.
part of round

// Returns a worker that sets the pace among the first `count`.
spec fn Round.slowest_of(self, count: Int) -> Int {
  require 1 <= count <= @finishes.size

  claim 0 <= result < count
  claim every other in 0..count { @is_no_sooner(result, other) }

  if count == 1 { return 0 }
  so_far = @slowest_of(count - 1)
  if @is_no_sooner(so_far, count - 1) { so_far } else { count - 1 }
}

pub proof fn somebody_sets_the_pace(round: Round) {
  require not round.finishes.is_empty()

  claim any worker in 0..round.finishes.size { round.is_pacesetter(worker) }

  prove round.is_pacesetter(round.slowest_of(round.finishes.size))
}

pub proof fn somebody_is_last_unless_all_tie(round: Round) {
  require any finish in round.finishes { finish != round.finishes[0] }

  claim any worker in 0..round.finishes.size { round.is_waited_for(worker) }

  somebody_sets_the_pace(round)
}
