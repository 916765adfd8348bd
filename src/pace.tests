import ./sample { Frame }
import ./testing/lockstep { Load, drawn, of_ms }
import ./testing/messaging { Barrier, Messaging }

fn pace_in(frames: [Frame], worker: Size = 0) -> Pace {
  var found = Pace.new()
  for index, after in frames[1..] {
    before = frames[index]
    found.add(before.samples[worker], after.samples[worker], after.at - before.at)
  }

  found
}

fn stretches_in(row: Str) -> Int { pace_in(drawn([row])).stretches }

test stretches_in {
  "########"     => 0
  "........"     => 0
  "###..###.."   => 2
  "###..###"     => 1
  "###!###!##"   => 2
  "###..m..m.."  => 1
  "###..mqqqm.." => 1
  "###DD###.."   => 1
}

test "a stretch isn't counted twice if it begins with messages that are seen in two samples" {
  expect stretches_in("..m!###..") == 1
  expect stretches_in("###!!###") == 1
}

fn longest_sleep_in(row: Str) -> Duration { pace_in(drawn([row])).surely_asleep.longest_sleep }

test longest_sleep_in {
  "......"      => 5ms
  "#....m...#." => 3ms
  "#DDDDD#"     => 0s
}

fn longest_waits_in(row: Str, count: Size) -> Duration {
  pace_in(drawn([row])).surely_asleep.longest_waits(count)
}

test longest_waits_in {
  "###...###.....###....", 0 => 0s
  "###...###.....###....", 1 => 4ms
  "###...###.....###....", 2 => 7ms
  "###...###.....###....", 9 => 9ms
  "###....m....###...", 1    => 6ms
  "m....m....m....m....", 1  => 3ms
  "###DDDDDD###...", 1       => 2ms
}

fn asleep_in(row: Str) -> Duration { pace_in(drawn([row])).asleep(1ms * (row.size - 1)) }

test asleep_in {
  "###....###"       => 4ms
  "###....qq###"     => 4ms
  "###DDDD###"       => 0s
  "###DDDD###....##" => 4ms
}

test "time that's lost to a CPU quota isn't waiting, beyond a sample for each wait" {
  var frames = of_ms([30, 50]).frames(1s)
  for edit frame in frames {
    for edit now in frame.samples { now.work /= 2 }
  }

  expect 400ms <= pace_in(frames, 0).asleep(1s) <= 400ms + 1200us * 20
  expect pace_in(frames, 1).asleep(1s) == 0s
}

test "waiting is still measured while the watcher is held up" {
  resumed = 1500ms + 1ms * each(5, 25, 45)
  frames = of_ms([30, 50]).frames(2s).filter(frame => not (510ms < frame.at < resumed))
  expect (pace_in(frames).asleep(2s) - 800ms).abs() <= 5ms
}

type WorkMs = Int where 2 <= it <= 45
type Works = List<WorkMs> where 1 <= it.size <= 6
type Stride = Int where 1 <= it <= 8

// Only every `stride`th frame is kept, as with a longer --interval.
test "a lighter worker has a stretch in each step, and waits for the rest, whatever wakes it" (
  others: Works,
  barrier: Barrier?,
  is_acknowledged: Bool,
  stride: Stride,
  seed: u8,
) {
  loads = others.map(work => Load { work: 1ms * work }) + [Load { work: 50ms }]
  all = Messaging { rounds: [loads], barrier, is_acknowledged }.frames(4s, seed)
  frames = all.filter(frame => frame.at >= 3s).chunks(stride).map(chunk => chunk[0])
  length = frames[frames.size - 1].at - frames[0].at
  for worker, work in others {
    found = pace_in(frames, worker)
    expect 19 <= found.stretches <= 21
    expect (found.asleep(length) / 20 - (50ms - 1ms * work)).abs() <= 1ms
  }
}
