// Sums up a watch of workers that wait only for their neighbors.
//
// They needn't start their steps together, so there are no shared wakeups to find rounds by. But
// they keep pace, so a worker that waits in every round shows how many there were.
import ./diagnosis { Diagnosis, Worker }
import ./overview { Overview }
import ./pace { Pace }
import ./processors { Processors }
import ./sample { Frame }
import ./survey { Doubt }

// With fewer, the part of a round at each end of the watch would weigh too much.
const min_rounds = 20

pub type Totals { pub readonly overview: Overview, pub readonly paces: List<Pace> }
  claim every own in @paces { own.maybe_asleep <= @overview.length() }

pub fn Totals.new(first: Frame, available: Processors) -> Totals {
  Totals { overview: Overview.new(first, available), paces: first.samples.map(_ => Pace.new()) }
}

pub fn Totals.add(edit self, frame: Frame) {
  require frame.samples.size == @paces.size, frame.at >= @overview.last.at

  claim @overview.last == frame and @overview.frame_count == (old @overview).frame_count + 1
  claim @overview.length() == (old @overview).length() + (frame.at - (old @overview).last.at)

  gap = frame.at - @overview.last.at
  for worker, after in frame.samples {
    @paces[worker].add(@overview.last.samples[worker], after, gap)
  }

  @overview.add(frame)
}

// The next six state NOTES.md's rules, with none of the code's constants.
pub spec fn Totals.has_rounds(self, count: Int) -> Bool {
  (any each in @paces { each.stretches == count })
    and every each in @paces { each.stretches <= count }
}

// Even the busiest worker would have under five average gaps of work in each of `count` rounds.
spec fn Totals.lacks_work_for(self, count: Int) -> Bool {
  every each in @paces {
    each.done.work.micros() * (@overview.frame_count - 1) < @overview.length().micros() * 5 * count
  }
}

pub spec fn Totals.is_too_brief(self, count: Int) -> Bool {
  median = @paces.map(each => each.done.sleeps).sorted().get(@paces.size / 2) else 0
  allowed = if @paces.size < 128 { 8 } else { @paces.size.bit_width() + 1 }
  @lacks_work_for(count) or median > max(count, 1) * allowed
}

spec fn Totals.messages_may_be_rounds(self, own: Pace) -> Bool {
  (own.message_work * 2 > own.done.work and @lacks_work_for(own.done.sleeps))
    or (own.message_work * 5 > own.done.work and @lacks_work_for(own.stretches * 2))
}

pub spec fn Totals.is_idle(self, worker: Int) -> Bool {
  @paces.get(worker) is some(own)
    and own.surely_asleep.longest_sleep.micros() * 2 >= @overview.length().micros()
}

pub spec fn Totals.is_well_founded(self, count: Int) -> Bool {
  not @is_too_brief(count)
    and count >= 20
    and every worker in 0..@paces.size { not @is_idle(worker) }
}

pub fn Totals.round_count(self) -> Size {
  claim @has_rounds(result)

  @paces.map(each => each.stretches).max() else panic("a watch has workers")
}

fn Totals.most_work(self) -> Duration {
  @paces.map(each => each.done.work).max() else panic("a watch has workers")
}

fn Totals.spans_too_few_samples(self, count: Int) -> Bool {
  claim result == @lacks_work_for(count)

  i128(@most_work().micros()) * (@overview.frame_count - 1)
    < i128(@overview.length().micros()) * survey.min_gaps_per_round * count
}

// About the most rounds that there can have been, if this worker shows that. A tiny slab's
// stretches look like messages, and so do some of a slab's with about 1 ms of work. A worker that's
// mostly busy may not wait in every round.
fn Totals.most_rounds_by(self, own: Pace) -> Int? {
  if own.message_work * 2 > own.done.work { return own.done.sleeps }
  if own.may_hide_stretches() { return own.stretches * 2 }
  if own.asleep(@overview.length()) * 4 > @overview.length() { own.stretches } else { none }
}

// Whether rounds that weren't counted could make them all too brief.
fn Totals.may_hide_brief_rounds(self) -> Bool {
  most = @paces.filter_map(own => @most_rounds_by(own)).min() else return false
  @spans_too_few_samples(most)
}

fn Totals.idle_workers(self) -> List<Size> {
  claim every worker in result { @is_idle(worker) }
  claim every worker in 0..@paces.size { result.has(worker) == @is_idle(worker) }

  var idle = List<Size>()
  for worker, own in @paces {
    if own.surely_asleep.longest_sleep.micros() * 2 >= @overview.length().micros() {
      idle.push(worker)
    }
  }

  idle
}

// Returns the first reason why the rounds can't be judged.
pub fn Totals.doubt(self) -> Doubt? {
  claim if @round_count() returns count {
    match result {
      none => @is_well_founded(count)
      some(:too_brief) =>
        @is_too_brief(count) or (count > 0 and any own in @paces { @messages_may_be_rounds(own) })
      some(:no_rounds) => not @is_too_brief(count) and count == 0
      some(:too_few) => not @is_too_brief(count) and 0 < count < 20
      some(:not_keeping_pace(idle)) => not @is_too_brief(count)
        and count >= 20
        and not idle.is_empty()
        and (every worker in idle { @is_idle(worker) })
        and every worker in 0..@paces.size { idle.has(worker) == @is_idle(worker) }
      some(:not_in_lockstep) | some(:sleepless(_)) => false
    }
  }

  count = @round_count()
  typical_sleeps = @paces.map(each => each.done.sleeps).sorted()[@paces.size / 2]

  // A watch that's shorter than a round may still see a few sleeps.
  sleeps_allowed = max(count, 1) * survey.max_sleeps_per_round(@paces.size)
  if @spans_too_few_samples(count) or typical_sleeps > sleeps_allowed { return :too_brief }
  if count == 0 { return :no_rounds }
  if @may_hide_brief_rounds() { return :too_brief }
  if count < min_rounds { return :too_few }

  idle = @idle_workers()
  if idle.is_empty() { none } else { :not_keeping_pace(idle) }
}

// Every figure is the whole watch's total, divided by the number of rounds.
pub spec fn Totals.are_averaged_in(self, found: Diagnosis) -> Bool {
  count = found.round_count
  @has_rounds(count)
    and count > 0
    and found.round_length.micros() == @overview.length().micros() / count
    and found.workers.size == @paces.size
    and every index, worker in found.workers {
      own = @paces[index]
      worker.work.micros() == own.done.work.micros() / count
        and worker.queued.micros() == own.done.queued.micros() / count
        and found.waiting_micros(index) == own.asleep_micros(@overview.length()) / count
    }
}

// A worker's finish is when it would be done if it waited only at the end of the round. The wait
// that they all share is the least that any of them has.
pub fn Totals.diagnosis(self) -> Diagnosis {
  claim result.pacing is :neighbors and @are_averaged_in(result) and result.shares_least_waiting()
  claim every worker in result.workers { 0s <= worker.finish <= result.round_length }
  claim result.average_round().busy_time.micros() * result.round_count == result.busy_micros

  count = @round_count()
  round_length = @overview.length() / count
  workers = @paces.map(own => Worker {
    work: own.done.work / count,
    queued: own.done.queued / count,
    finish: round_length - own.asleep(@overview.length()) / count,
  })

  latest = workers.map(worker => worker.finish).max() else panic("a watch has workers")
  Diagnosis {
    pacing: :neighbors,
    round_count: count,
    round_length,
    busy_micros: (@most_work() / count).micros() * count,
    shared_wait: round_length - latest,
    workers,
    processors: @overview.processors,
  }
}
