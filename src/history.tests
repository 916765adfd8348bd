import ./testing/lockstep { drawn }

// Returns when a worker began the wait from which it last started, in frames of 1 ms.
fn finish_in(row: Str) -> Int? {
  frames = drawn([row])
  var history = History.new(frames[0].samples[0], 0s)
  for at in 1..frames.size {
    before = frames[at - 1].samples[0]
    wakeup = wakeups.judge(0, before, frames[at..]) else panic("the row settles each wakeup")
    history.add(before, frames[at].samples[0], wakeup, frames[at].at)
  }

  history.woken_since(0s, blur: 1ms)?.from.ms()
}

test "messages before or after a start don't move the finish" {
  expect finish_in(each("###....###", "###.m.m.##", "###..##..m.")) == 3
}

test "a later start counts if the worker was seen to wait for it" {
  expect finish_in("###...#.###") == 7
}

test "a sleep for an instant only counts after more than a sample of computing" {
  expect finish_in("###...#!###") == 3
  expect finish_in("###...###!###") == 9
}
