import ./testing/lockstep { Load, Lockstep, of_ms, sample_times }
import ./testing/watches { survey_of }

fn clear_rounds(frames: [Frame]) -> Rounds {
  :clear(found) = survey_of(frames).finding() else panic("the rounds should be clear")
  found
}

test "adds up each worker's work, queueing and last places" {
  loads: List<Load> = [Load { work: 10ms }, Load { work: 12ms, queued: 8ms }]
  found = clear_rounds(Lockstep { loads }.frames(1010ms))
  expect found.timings.size == 49
  expect found.tallies.map(tally => tally.times_last) == [0, 49]
  for worker, load in loads {
    expect (found.tallies[worker].work / 49 - load.work).abs() < 100us
    expect (found.tallies[worker].queued / 49 - load.queued).abs() < 200us
  }
}

type BriefMicros = Int where 20 <= it <= 4000
type Percent = Int where 1 <= it <= 99
type Percents = List<Percent> where 1 <= it.size <= 5

// A period that's close to the sampling interval makes the states change slowly, as a wheel does on
// film.
test "brief rounds are never taken for long ones" (
  period: BriefMicros,
  shares: Percents,
  has_coordinator: Bool,
  is_evenly_sampled: Bool,
) {
  loads =
    shares.map(share => Load { work: period * 1us * share / 100 }) + [Load { work: period * 1us }]
  simulation = Lockstep { loads, handover: if has_coordinator { 10us } else { 0s } }
  times = if is_evenly_sampled { List.filled_by(300, i => i * 1ms) } else { sample_times(300ms) }
  expect survey_of(times.map(time => simulation.frame(time))).doubt() == :too_brief
}

test "brief rounds whose states change slowly aren't taken for steps that start apart" {
  simulation = Lockstep { loads: [65us, 41us, 122us].map(work => Load { work }) }
  expect survey_of(List.filled_by(300, i => simulation.frame(i * 1ms))).doubt() == :too_brief
}

test "rounds that are too brief for slow sampling are clear at a faster one" {
  simulation = of_ms([10, 20])
  expect survey_of(List.filled_by(200, i => simulation.frame(i * 7ms))).doubt() == :too_brief
  expect survey_of(List.filled_by(200, i => simulation.frame(i * 2ms))).doubt() is none
}

test "pauses in a fast simulation aren't rounds" {
  simulation = Lockstep { loads: [Load { work: 50us }, Load { work: 100us }] }

  // It runs for 1 ms in every 20, and is held up with one worker asleep for the rest.
  frames = sample_times(1s).map(time => {
    progress = (time / 20ms) * 1ms + min(time - time.round_down(20ms), 1ms) + 70us
    Frame { ..simulation.frame(progress), at: time }
  })

  expect survey_of(frames).doubt() == :too_brief
}

test "a long step now and then doesn't speak for many brief ones" {
  simulation = Lockstep { loads: [Load { work: 50us }, Load { work: 100us }] }

  // After each 5 ms of brief rounds, the second worker spends 95 ms on a checkpoint.
  frames = sample_times(2s).map(time => {
    progress = (time / 100ms) * 5ms + min(time - time.round_down(100ms), 5ms) + 70us
    var frame = Frame { ..simulation.frame(progress), at: time }
    frame.samples[1].work = time
    frame
  })

  expect survey_of(frames).doubt() == :too_brief
}

test "rounds that pass while the watcher is held up are left out" {
  frames = of_ms([10, 20]).frames(1s).filter(frame => not (405ms < frame.at < 495ms))
  for timing in clear_rounds(frames).timings { expect (timing.length - 20ms).abs() <= 1200us }
}

test "workers that keep their own time aren't in lockstep" {
  periods = [37ms, 53ms, 71ms, 43ms]
  workers = each(2, 3, 4)
  frames = sample_times(5s).map(time => Frame {
    at: time,
    samples: periods[..workers].map(period => Load { work: period / 3 }.sample(period, time)),
  })

  expect survey_of(frames).doubt() == :not_in_lockstep
}

test "processes that do a little at their own times aren't in lockstep with a busy one" {
  frames = sample_times(5s).map(time => {
    pollers = [37ms, 53ms, 43ms].map(period => Load { work: 300us }.sample(period, time))
    Frame { at: time, samples: pollers + [Load { work: 1s }.sample(1s, time)] }
  })

  expect survey_of(frames).doubt() == :not_in_lockstep
}

test "workers that never sleep show no rounds" {
  expect survey_of(of_ms([20, 20]).frames(1s)).doubt() == :no_rounds
}

test "five rounds are needed" {
  expect survey_of(of_ms([10, 20]).frames(110ms)).doubt() == :too_few
  expect survey_of(of_ms([10, 20]).frames(130ms)).doubt() is none
}

// Watches 20 rounds, in which the last two workers never wait. The second worker has some sleeps
// before the first round, too short to see.
fn doubt_after(sleeps: Int) -> Doubt? {
  var frames = of_ms([10, 20, 20]).frames(430ms)
  for edit frame in frames[1..] { frame.samples[1].sleeps += sleeps }
  expect survey_of(frames).clear.timings.size == 20
  survey_of(frames).doubt()
}

test doubt_after {
  1 => :sleepless([1, 2])
  2 => none
}

test "any other reason to refuse comes before workers that hardly slept" {
  expect survey_of(of_ms([10, 20, 20]).frames(110ms)).doubt() == :too_few
  expect survey_of(of_ms([1, 1, 1, 4, 4]).frames(1s)).doubt() == :too_brief
}
