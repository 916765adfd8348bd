import ./diagnosis { Worker }

// Reports on 10 rounds of 40 ms, in which the second worker has 20 ms of work and nothing else.
fn conclusion(first: Worker, second_times_last: Size = 0) -> Text {
  second = Worker { work: 20ms, queued: 0s, finish: 20ms, times_last: second_times_last }
  found = Diagnosis { round_count: 10, round_length: 40ms, workers: [first, second] }
  stragglers([11, 12], found).split_text("\n\n").list()[2..].join("\n")
}

test "a straggler with both causes" {
  expect conclusion(Worker { work: 30ms, queued: 10ms, finish: 40ms, times_last: 10 }) == """
    Everyone waits for worker 1 (pid 11), last in 10 of 10 rounds.
    It has more work: 20% above the average.
    It also gets less processor time: it's queued for 25% of the time that it could have run.

    """
}

test "a straggler that's neither working nor queued" {
  expect conclusion(Worker { work: 20ms, queued: 0s, finish: 40ms, times_last: 10 })
    .ends_with("It loses 20.0 ms a round off the processor, as to a disk or a CPU quota.\n")
}

test "even workers that take turns" {
  expect conclusion(Worker { work: 20ms, queued: 0s, finish: 20ms, times_last: 4 }, 5) == """
    Some rounds wait for worker 2 (pid 12), last in 5 of 10 rounds.
    It has neither clearly more work nor less processor time.

    """
}

test "even workers that always tie" {
  expect conclusion(Worker { work: 20ms, queued: 0s, finish: 20ms, times_last: 0 })
    == "The workers finish too close together to tell who is last.\n"
}
