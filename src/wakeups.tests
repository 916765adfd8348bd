import ./testing/lockstep { drawn }

// Judges the second frame of one worker's drawing.
fn judged(row: Str) -> Wakeup? {
  frames = drawn([row])
  judge(0, frames[0].samples[0], frames[1..])
}

test "a wakeup is a start once the worker has had a millisecond of processor time" {
  expect judged(each(".#", ".qqq#", ".mmmmmmmmmm", "#!#")) == :start
}

test "a wakeup is for a message if the worker is asleep again before that" {
  expect judged(each(".m.", ".qqqm.", ".mmmmmmmmm.", ".m.###")) == :message
}

test "work from before a short sleep doesn't make its end a start" {
  expect judged("#!m.") == :message
}

test "a worker that wakes and then waits for the disk has started" {
  expect judged(".mD") == :start
}

test "a wakeup isn't judged too soon" { expect judged(each(".m", ".qqq", "#!")) is none }

test "a worker that didn't wake" { expect judged(each("..", "##", "#.", "D#")) == :no_wakeup }
