fn status(state: Str, name: Str = "fdtd") -> Text {
  "Name:\t{name}\nState:\t{state}\nThreads:\t1\n"
    + "voluntary_ctxt_switches:\t41\nnonvoluntary_ctxt_switches:\t7\n"
}

test "reads a worker's state and counts" {
  expect parse(status("S (sleeping)"), "2500000999 3000000 48\n")
    == Sample { state: :asleep, sleeps: 41, work: 2.5s, queued: 3ms }
}

test "only an ordinary wait counts as sleep" {
  expect parse(status("R (running)"), "0 0 0\n")?.state == :running
  expect parse(status(each("D (disk sleep)", "T (stopped)")), "0 0 0\n")?.state == :stalled
  expect parse(status(each("Z (zombie)", "X (dead)")), "0 0 0\n")?.state == :exited
}

test "a process's name can't pose as its state" {
  expect parse(status("R (running)", name: "State:\tS"), "0 0 0\n")?.state == :running
}

test "text in another form is refused" {
  expect parse(status("R (running)"), each("", "5\n", "a b c\n", "-1 0 0\n")) is none
  expect parse(each("", "Name:\tx\nState:\tR\n"), "0 0 0\n") is none
}

test "damaged text causes no panic" (position: u8, byte: u8, schedstat: List<u8>) {
  var text = status("S (sleeping)").into_bytes()
  index = Int(position) % text.size
  text[index] = byte
  _ = parse(text, "1 2 3\n")
  _ = parse(status("S (sleeping)"), schedstat)
}
