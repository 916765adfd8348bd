// Decides whether the rounds that were found can be trusted, and adds up those that can.
import ./activity { Activity }
import ./overview { Overview }
import ./processors { Processors }
import ./round { Round }
import ./sample { Frame }
import ./tracker { Tracker }

// To be distinguished, a round needs as much work as would fill this many gaps between samples.
pub const min_gaps_per_round = 5

pub const min_rounds = 5

// A barrier may take a few sleeps to pass, or one for each doubling of the workers. Many more than
// that are rounds that went unseen.
pub fn max_sleeps_per_round(workers: Size) -> Int { max(8, workers.bit_width() + 1) }

expect max_sleeps_per_round(127) == 8
expect max_sleeps_per_round(1024) == 12

type Quality = clear | brief | disorderly

// These state NOTES.md's rules for one round, with none of the code's constants.
spec fn is_brief(round: Round) -> Bool {
  five_gaps = round.blur * 5
  round.length < five_gaps
    or every done in round.activities { done.work < five_gaps }
    or round.message_work * 4 > round.slab_work()
}

spec fn is_disorderly(round: Round) -> Bool {
  not is_brief(round) and (round.strays * 2 >= round.finishes.size or round.is_staggered)
}

spec fn is_clear(round: Round) -> Bool { not is_brief(round) and not is_disorderly(round) }

// A round is measured by its work, and not just by its length. When a rival holds up one worker of
// a fast simulation, the pause looks like a long round, but little gets done in it.
fn quality_of(round: Round) -> Quality {
  claim (result is :clear) == is_clear(round)
  claim (result is :brief) == is_brief(round)
  claim (result is :disorderly) == is_disorderly(round)

  most_work = round.activities.map(done => done.work).max() else panic("a round has workers")
  if min(round.length, most_work) < round.blur * min_gaps_per_round { return :brief }

  // Rounds that are briefer still look like messages, but real messages take little of the work.
  if round.message_work * 4 > round.work() { return :brief }

  // If half of the workers woke partway through, it's several rounds, or they aren't in lockstep.
  if round.strays * 2 >= round.finishes.size or round.is_staggered { :disorderly } else { :clear }
}

// A round, as an estimate replays it.
pub data Timing { length: Duration, busy_time: Duration, finishes: List<Duration> }

// How long the round went on after every worker had finished.
pub fn Timing.shared_wait(self) -> Duration {
  @length - (@finishes.max() else panic("a round has workers"))
}

pub spec fn Timing.finish_micros(self, worker: Int) -> Int {
  (@finishes.get(worker) else 0s).micros()
}

pub spec fn Timing.is_in_order(self) -> Bool {
  @length >= 0s and every finish in @finishes { finish <= @length }
}

// A worker's totals over the clear rounds.
pub data Tally { work: Duration = 0s, queued: Duration = 0s, times_last: Size = 0 }

// The rounds that were seen clearly.
pub data Rounds {
  timings: List<Timing>,      // each finish leaves out the sleeps that are taken to be waits
  with_sleeps: List<Timing>,  // the same rounds, with every sleep before a finish left in
  tallies: List<Tally>,
}

// The timing has each worker's finish, less its sleeps unless it set the pace.
spec fn Timing.is_of(self, round: Round) -> Bool {
  @length == round.length
    and @busy_time == round.busy_time()
    and @finishes.size == round.finishes.size
    and every worker, finish in round.finishes {
      @finishes[worker]
        == if round.is_pacesetter(worker) { finish } else { finish - round.pauses[worker].total }
    }
}

// The timing has each worker's finish just as it was seen, whoever set the pace.
spec fn Timing.has_sleeps_of(self, round: Round) -> Bool {
  @length == round.length and @busy_time == round.busy_time() and @finishes == round.finishes
}

spec fn done_in(round: Round, worker: Int) -> Activity {
  round.activities.get(worker) else Activity {}
}

spec fn Tally.is_of(self, worker: Int, found: [Round]) -> Bool {
  @work == activity.total(found.map(round => done_in(round, worker).work))
    and @queued == activity.total(found.map(round => done_in(round, worker).queued))
    and @times_last == found.count(round => round.is_waited_for(worker))
}

pub spec fn Rounds.are_of(self, found: [Round]) -> Bool {
  @timings.size == found.size
    and every index, timing in @timings { timing.is_of(found[index]) }
    and @with_sleeps.size == found.size
    and every index, timing in @with_sleeps { timing.has_sleeps_of(found[index]) }
    and every worker, tally in @tallies { tally.is_of(worker, found) }
}

spec fn work_in(found: [Round]) -> Duration {
  activity.total(found.map(round => round.slab_work() + round.message_work))
}

// The reasons why the rounds can't be judged.
pub type Doubt =
  | no_rounds
  | too_brief
  | not_in_lockstep
  | too_few
  | sleepless(workers: List<Size>)         // two or more that hardly ever slept
  | not_keeping_pace(workers: List<Size>)  // only with --neighbors

pub type Finding = clear(Rounds) | unclear(Doubt)

pub type Survey {
  pub readonly overview: Overview,
  tracker: Tracker,
  clear: Rounds,
  has_any_round: Bool = false,
  // The processor time that went into each quality of round, and each worker's sleeps in them all.
  clear_work: Duration = 0s,
  brief_work: Duration = 0s,
  disorderly_work: Duration = 0s,
  sleeps: List<Int>,
  // every round that the tracker found
  found: ProofOnly<List<Round>> = proof_only([]),
}
  claim @has_any_round == not @found.is_empty()
  claim @clear.tallies.size == @sleeps.size
  claim every timing in @clear.timings {
    timing.is_in_order() and timing.finishes.size == @sleeps.size
  }
  claim @clear.are_of(@found.filter(round => is_clear(round)))
  claim @clear_work == work_in(@found.filter(round => is_clear(round)))
  claim @brief_work == work_in(@found.filter(round => is_brief(round)))
  claim @disorderly_work == work_in(@found.filter(round => is_disorderly(round)))
  claim every worker, sleeps in @sleeps {
    sleeps == @found.sum(round => done_in(round, worker).sleeps)
  }

pub fn Survey.new(first: Frame, available: Processors) -> Survey {
  workers = first.samples.size
  Survey {
    overview: Overview.new(first, available),
    tracker: Tracker.new(first),
    clear: Rounds { timings: [], with_sleeps: [], tallies: List.filled(workers, Tally {}) },
    sleeps: List.filled(workers, 0),
  }
}

pub fn Survey.add(edit self, frame: Frame) {
  @overview.add(frame)
  spec before = @found
  ended = @tracker.add(frame)
  for round in ended { @add_round(round) }

  // No round that the tracker finds is left out, or counted twice.
  prove @found == before + ended
}

fn Survey.add_round(edit self, round: Round) {
  require round.finishes.size == @sleeps.size

  claim @found == old @found + [round]

  spec before = @found
  @found = proof_only(@found + [round])
  @has_any_round = true
  for worker, done in round.activities {
    invariant @sleeps.size == round.activities.size
    invariant every other, sleeps in @sleeps {
      sleeps
        == (old @sleeps)[other] + if other < worker { round.activities[other].sleeps } else { 0 }
    }

    @sleeps[worker] += done.sleeps
  }

  work = round.work() + round.message_work
  match quality_of(round) {
    :brief => @brief_work += work
    :disorderly => {
      @disorderly_work += work

      // The prover finds this by itself, but only after a long search.
      prove @found.filter(each => is_disorderly(each))
        == before.filter(each => is_disorderly(each)) + [round]
    }
    :clear => {
      @clear_work += work
      spec clear_before = before.filter(each => is_clear(each))
      @clear.add(round)
      prove @found.filter(each => is_clear(each)) == clear_before + [round]
      prove every worker, tally in @clear.tallies {
        tally.is_of(worker, clear_before + [round])
      } by {
        tally_grows((old @clear).tallies[worker], tally, worker, clear_before, round)
      }
    }
  }
}

spec fn Tally.follows(self, before: Tally, worker: Int, round: Round) -> Bool {
  @work == before.work + done_in(round, worker).work
    and @queued == before.queued + done_in(round, worker).queued
    and @times_last == before.times_last + if round.is_waited_for(worker) { 1 } else { 0 }
}

proof fn tally_grows(before: Tally, after: Tally, worker: Int, found: [Round], round: Round) {
  require before.is_of(worker, found), after.follows(before, worker, round)

  claim after.is_of(worker, found + [round])
}

fn Rounds.add(edit self, round: Round) {
  require round.finishes.size == @tallies.size

  claim @timings.last() is some(last) and last.is_of(round) and @timings == old @timings + [last]
  claim @timings.last() is some(last) and last.is_in_order()
  claim @with_sleeps.last() is some(last)
    and last.has_sleeps_of(round)
    and @with_sleeps == old @with_sleeps + [last]

  claim @tallies.size == old @tallies.size
  claim every worker, tally in @tallies { tally.follows((old @tallies)[worker], worker, round) }

  finishes = List.filled_by(round.finishes.size, worker => round.unhindered_finish(worker))
  busy_time = round.busy_time()
  @timings.push(Timing { length: round.length, busy_time, finishes })
  @with_sleeps.push(Timing { length: round.length, busy_time, finishes: round.finishes })
  for worker, done in round.activities {
    @tallies[worker].work += done.work
    @tallies[worker].queued += done.queued
    if round.was_last(worker) { @tallies[worker].times_last += 1 }
  }
}

// The next seven state NOTES.md's rules for a whole watch, with none of the code's constants.
pub spec fn Survey.hardly_slept(self, worker: Int) -> Bool {
  @overview.first.samples.get(worker) is some(before)
    and @overview.last.samples.get(worker) is some(after)
    and (after.sleeps - before.sleeps) * 10 < @clear.timings.size
}

pub spec fn Survey.has_two_sleepless(self) -> Bool {
  any later in 0..@overview.first.samples.size {
    @hardly_slept(later) and any earlier in 0..later { @hardly_slept(earlier) }
  }
}

spec fn Survey.median_sleeps(self) -> Int { @sleeps.sorted().get(@sleeps.size / 2) else 0 }

spec fn Survey.is_mostly_clear(self) -> Bool {
  not @clear.timings.is_empty() and @clear_work >= (@brief_work + @disorderly_work) * 2
}

spec fn Survey.has_enough_clear_rounds(self) -> Bool {
  sleeps_allowed = if @sleeps.size < 128 { 8 } else { @sleeps.size.bit_width() + 1 }
  @has_any_round
    and @is_mostly_clear()
    and @clear.timings.size >= 5
    and @median_sleeps() <= @clear.timings.size * sleeps_allowed
}

spec fn Survey.is_mostly_disorderly(self) -> Bool {
  @has_any_round
    and not @is_mostly_clear()
    and @disorderly_work > @brief_work
    and @median_sleeps() * 2 <= @overview.frame_count
}

spec fn Survey.is_adrift(self) -> Bool {
  @tracker.exchanges >= 5 and @tracker.unfinished_work() * 2 >= @clear_work + @brief_work
}

// A worker with more rounds than this for each of its sleeps has hardly ever waited.
const max_rounds_per_sleep = 10

fn Survey.sleepless_workers(self) -> List<Size> {
  claim every worker in result { @hardly_slept(worker) }
  claim every worker in 0..@overview.first.samples.size {
    result.has(worker) == @hardly_slept(worker)
  }

  claim (result.size >= 2) == @has_two_sleepless()

  var named = List<Size>()
  for worker, done in @overview.activities() {
    invariant every each in named { each < worker and @hardly_slept(each) }
    invariant every each in 0..worker { named.has(each) == @hardly_slept(each) }
    invariant named.size < 2 or named[0] < named[1]

    if done.sleeps * max_rounds_per_sleep < @clear.timings.size { named.push(worker) }
  }

  named
}

// The clear rounds have to hold two thirds of the work, or they don't speak for the simulation.
pub fn Survey.doubt(self) -> Doubt? {
  // A simulation that does most of its work in brief rounds is never judged by its few long ones.
  claim if @brief_work > @clear_work >= 0s and @disorderly_work >= 0s { result is not none }

  claim (result is none)
    == (@has_enough_clear_rounds() and not @is_adrift() and not @has_two_sleepless())

  // That last reason is given only if there's no other, and names just those that hardly slept.
  claim if result is some(:sleepless(named)) {
    @has_enough_clear_rounds()
      and not @is_adrift()
      and @has_two_sleepless()
      and (every worker in named { @hardly_slept(worker) })
      and every worker in 0..@overview.first.samples.size {
        named.has(worker) == @hardly_slept(worker)
      }
  }

  // Workers are said to wake at different times if, and only if, one of two signs shows it.
  claim (result == :not_in_lockstep) == (@is_adrift() or @is_mostly_disorderly())

  claim if not @is_adrift() { (result == :no_rounds) == not @has_any_round }
  claim if result == :too_few { @clear.timings.size < 5 and @is_mostly_clear() }

  // Workers that only wait for their neighbors may go from one exchange to the next with no
  // release.
  is_adrift = @tracker.exchanges >= min_rounds
  if is_adrift and @tracker.open_work() * 2 >= @clear_work + @brief_work { return :not_in_lockstep }
  if not @has_any_round { return :no_rounds }

  // One worker may often sleep for reasons of its own, so this goes by the median.
  typical_sleeps = @sleeps.sorted()[@sleeps.size / 2]
  if @clear.timings.is_empty() or @clear_work < (@brief_work + @disorderly_work) * 2 {
    // Workers that wake between most samples would seem out of step, whether or not they are.
    is_disorderly = @disorderly_work > @brief_work and typical_sleeps * 2 <= @overview.frame_count
    return if is_disorderly { :not_in_lockstep } else { :too_brief }
  }

  if typical_sleeps > @clear.timings.size * max_sleeps_per_round(@sleeps.size) { return :too_brief }
  if @clear.timings.size < min_rounds { return :too_few }

  // The last worker needn't sleep at a barrier, but any other has to.
  sleepless = @sleepless_workers()
  if sleepless.size >= 2 { :sleepless(sleepless) } else { none }
}

pub spec fn Survey.summary(self) -> Rounds { @clear }

pub spec fn Survey.clear_rounds(self) -> [Round] { @found.filter(round => is_clear(round)) }

// Of all the rounds that were found, at least five are clear, and hold two thirds of the work.
pub spec fn Survey.is_well_founded(self) -> Bool {
  brief = work_in(@found.filter(round => is_brief(round)))
  disorderly = work_in(@found.filter(round => is_disorderly(round)))
  @clear_rounds().size >= 5 and work_in(@clear_rounds()) >= (brief + disorderly) * 2
}

pub fn Survey.finding(self) -> Finding {
  claim if result is :clear(rounds) {
    @is_well_founded() and rounds == @summary() and rounds.are_of(@clear_rounds())
  }

  claim if result is :clear(rounds) {
    every timing in rounds.timings {
      timing.is_in_order() and timing.finishes.size == rounds.tallies.size
    }
  }

  claim if result is :clear(rounds) {
    rounds.with_sleeps.map(timing => timing.busy_time.micros())
        == rounds.timings.map(timing => timing.busy_time.micros())
      and every timing in rounds.with_sleeps {
        timing.is_in_order() and timing.finishes.size == rounds.tallies.size
      }
  }

  if @doubt() is some(doubt) { :unclear(doubt) } else { :clear(@clear) }
}
