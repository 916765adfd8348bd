// These tests run the real main on a simulated machine, whose /proc they fill in.
import sim
import tasks
import server/scenarios { CommandResult, HostProcess, main_host, run_command, start_command }
import ./sample { Sample }
import ./testing/lockstep { Load, Lockstep, of_ms }

// Changes the files in place, since the watcher keeps them open. `mask` has a bit for each
// processor that the worker may run on.
fn publish(pid: Int, now: Sample, mask: Int = 0xf) {
  letter = match now.state {
    :running => "R"
    :asleep => "S"
    :stalled => "D"
    :exited => "Z"
  }

  main_host().edit_disk((edit disk) => {
    disk.files["/proc/{pid}/status"] = concat([
      "Name:\tfdtd\nState:\t{letter}\nCpus_allowed:\t{mask.hex(2)}\n",
      "voluntary_ctxt_switches:\t{now.sleeps}\n",
    ])
    disk.files["/proc/{pid}/schedstat"] =
      "{now.work.micros() * 1000} {now.queued.micros() * 1000} 1\n".into_bytes()
  })
}

const starting = Sample { state: :running, sleeps: 0, work: 0s, queued: 0s }

fn with_workers(pids: [Int], scene: fn()) {
  scenarios.run(main, autostart: false, () => {
    sim.set_max_delay(0s)  // The reports depend on when each sample is taken.
    for pid in pids { publish(pid, starting) }
    scene()
  })
}

// Lets a simulation run for `length`, beside a watcher that has just begun to sample it every 2 ms.
fn play(simulation: Lockstep, length: Duration) {
  // The files change halfway between two samples.
  _ = tasks.sleep(1ms)
  for step in 1..=length / 2ms {
    for worker, now in simulation.frame(step * 2ms).samples { publish(11 + worker, now) }
    _ = tasks.sleep(2ms)
  }
}

// Watches a simulation whose workers' process IDs are 11, 12 and so on. Any `masks` hold only as
// the watch begins. `scene` says what happens once the watcher has started.
fn watch_while(
  simulation: Lockstep,
  arguments: Str,
  masks: [Int],
  scene: fn(HostProcess),
) -> CommandResult {
  pids = List.filled_by(simulation.loads.size, worker => 11 + worker)
  var result = CommandResult {}
  with_workers(pids, () => {
    for worker, mask in masks { publish(pids[worker], starting, mask) }
    watcher = start_command("{pids.map(pid => "{pid}").join(" ")} --interval 2ms {arguments}")
    scene(watcher)
    exit_code = watcher.wait_for_exit(1s) else panic("the watch should have ended")
    result = CommandResult { exit_code, stdout: watcher.stdout(), stderr: watcher.stderr() }
  })

  result
}

// The same, for a watch that goes on until its time is up.
fn watch_of(
  simulation: Lockstep,
  arguments: Str = "",
  masks: [Int] = [],
  length: Duration = 400ms,
) -> CommandResult {
  watch_while(simulation, "--for {length} {arguments}", masks, _ => play(simulation, length))
}

test "names a straggler that has more work, and proposes new slabs" with scenarios {
  expect watch_of(of_ms([20, 40, 24]), "--widths 100,200,120") == CommandResult {
    stdout: """
      Watched 3 workers for 0.4 s (201 samples of each).
      Saw 8 rounds of 40.0 ms. In the average round:

      worker  pid     work  queued  waiting  last  slowed by
           1   11  20.0 ms  0.0 ms  20.0 ms     0
           2   12  40.0 ms  0.0 ms   0.0 ms     8  more work
           3   13  24.0 ms  0.0 ms  16.0 ms     0

      Everyone waits for worker 2 (pid 12), last in 8 of 8 rounds.
      It has more work: 43% above the average.

      Proposed widths: 140,140,140

      worker  rows now  new rows  first row  last row  new work
           1       100       140          0       139   28.0 ms
           2       200       140        140       279   28.0 ms
           3       120       140        280       419   28.0 ms

      A round would take about 28.0 ms, a saving of 30%.

      """,
  }
}

test "names a straggler that gets less processor time" with scenarios {
  loads: List<Load> = [Load { work: 20ms, queued: 20ms }, Load { work: 20ms }]
  expect watch_of(Lockstep { loads }, "--widths 100,100").stdout.ends_with("""
    Everyone waits for worker 1 (pid 11), last in 8 of 8 rounds.
    It gets less processor time: it's queued for 50% of the time that it could have run.

    Keep the present slabs. No split was found that would save 2% or more.
    Worker 1 keeps its share, since it's slowed only by competition.

    """)
}

test "without the widths, it only names the straggler" with scenarios {
  expect watch_of(of_ms([20, 40])).stdout.ends_with("""
    It has more work: 33% above the average.

    For a fairer split, give the slabs' rows with --widths.

    """)
}

test "offers no rebalancing when the rounds are too brief" with scenarios {
  expect watch_of(of_ms([1, 4]), "--widths 100,400") == CommandResult {
    exit_code: 1,
    stdout: """
      Watched 2 workers for 0.4 s (201 samples of each).
      The rounds are too brief to distinguish. Each needs enough work to span several samples.
      No rebalancing is offered.

      worker  pid      work  queued  sleeps
           1   11  100.0 ms  0.0 ms     100
           2   12  400.0 ms  0.0 ms       0

      """,
  }
}

test "with --neighbors, it names the worker that waits least" with scenarios {
  expect watch_of(of_ms([6, 16, 14]), "--widths 60,160,140 --neighbors") == CommandResult {
    stdout: """
      Watched 3 workers for 0.4 s (201 samples of each).
      Saw 25 rounds of 16.0 ms. In the average round:

      worker  pid     work  queued  waiting  slowed by
           1   11   6.0 ms  0.0 ms  10.0 ms
           2   12  16.0 ms  0.0 ms   0.0 ms  more work
           3   13  14.0 ms  0.0 ms   2.0 ms  more work

      Everyone waits for worker 2 (pid 12), which waits least: 0.0 ms a round.
      It has more work: 33% above the average.

      Proposed widths: 120,120,120

      worker  rows now  new rows  first row  last row  new work
           1        60       120          0       119   12.0 ms
           2       160       120        120       239   12.0 ms
           3       140       120        240       359   12.0 ms

      A round would take about 12.0 ms, a saving of 25%.
      That assumes that the workers sleep only to wait for each other.

      """,
  }
}

test "with --neighbors, a refusal lists the totals" with scenarios {
  expect watch_of(of_ms([20, 40]), "--neighbors --widths 100,100") == CommandResult {
    exit_code: 1,
    stdout: """
      Watched 2 workers for 0.4 s (201 samples of each).
      Too few whole rounds were seen. Watch for longer, with --for.
      No rebalancing is offered.

      worker  pid      work  queued  sleeps
           1   11  200.0 ms  0.0 ms      10
           2   12  400.0 ms  0.0 ms       0

      """,
  }
}

test "with --block, the table and the estimate are for whole blocks" with scenarios {
  expect watch_of(of_ms([20, 30, 40, 50]), "--widths 100,100,100,100 --block 16").stdout
    .ends_with("""
      Proposed widths: 160,96,80,64

      worker  rows now  new rows  first row  last row  new work
           1       100       160          0       159   38.0 ms
           2       100        96        160       255   34.4 ms
           3       100        80        256       335   35.6 ms
           4       100        64        336       399   32.0 ms

      A round would take about 38.0 ms, a saving of 24%.

      """)
}

test "--block works with --neighbors" with scenarios {
  expect watch_of(of_ms([6, 16, 14]), "--widths 60,160,140 --neighbors --block 32").stdout
    .contains("Proposed widths: 128,128,104\n")
}

test "--block 1 gives just the same report as no option" with scenarios {
  simulation = of_ms([each(6, 16), 16])
  arguments = "--widths 100,100 {each("", "--neighbors")}"
  expect watch_of(simulation, "{arguments} --block 1") == watch_of(simulation, arguments)
}

test "a grid with just a block for each worker is watched" with scenarios {
  result = watch_of(of_ms([20, 20, 40]), "--widths 10,10,13 --block 16")
  expect result.exit_code == 0 and result.stdout.contains("No split into blocks of 16 rows")
}

// Even slabs would need 50.7 ms of the shared processor, and a round takes 40 ms now.
test "neighbors that take turns on a processor aren't given more than it can do" with scenarios {
  result = watch_of(of_ms([40, 18, 18]), "--widths 100,100,100 --neighbors", [1, 2, 2], 1s)
  expect result.exit_code == 0 and result.stdout.contains("Keep the present slabs.")
}

test "a worker that shares a processor doesn't save time by taking the other's rows"
    with scenarios {
  loads = [Load { work: 60ms, queued: 6ms }, Load { work: 6ms, queued: 4ms }, Load { work: 6ms }]
  result = watch_of(Lockstep { loads }, "--widths 100,100,100", [1, 1, 2], 1s)
  expect result.exit_code == 0 and result.stdout.contains("Worker 2 keeps its share")

  // The first two would have 25.2 and 37.3 ms of work.
  expect result.stdout.contains("Proposed widths: 42,100,158\n")
  expect result.stdout.contains("A round would take about 62.5 ms, a saving of 5%.")
  expect result.stdout.contains("Some workers have to share processors")
}

test "a worker's exit ends the watch, and what was seen is reported" with scenarios {
  with_workers([11, 12], () => {
    watcher = start_command("11 12 --for 1h {each("", "--neighbors")}")
    scenarios.wait(50ms)
    publish(12, Sample { ..starting, state: :exited })
    expect watcher.wait_for_exit(1s) == 1
    expect watcher.stderr() == "waitsfor: process 12 exited, which ended the watch\n"
    expect watcher.stdout().contains("No rounds were found.")
  })
}

test "a worker that has already exited is refused" with scenarios {
  with_workers([11, 12], () => {
    publish(12, Sample { ..starting, state: :exited })
    expect run_command("11 12")
      == CommandResult { exit_code: 2, stderr: "waitsfor: there is no process 12\n" }
  })
}

test "a signal ends the watch, and what was seen is reported" with scenarios {
  with_workers([11, 12], () => {
    watcher = start_command("11 12 --for 1h {each("", "--neighbors")}")
    scenarios.wait(200ms)
    watcher.signal(each(:int, :term))
    expect watcher.wait_for_exit(1s) == 1
    expect watcher.stdout().starts_with("Watched 2 workers for 0.2 s")
  })
}

test "a watch that Ctrl-C ends gives the advice that a whole one would" with scenarios {
  (works, options, widths, estimate) = each(
    ([20, 50, 20][..], "--widths 100,100,100", "120,60,120", "30.0"),
    ([20, 30, 40, 50][..], "--widths 100,100,100,100 --neighbors", "150,100,80,70", "35.0"),
  )

  result = watch_while(of_ms(works), "--for 1h {options}", [], watcher => {
    play(of_ms(works), 2s)
    watcher.signal(:int)
  })

  expect result.exit_code == 0 and result.stderr == ""
  expect result.stdout.starts_with("Watched {works.size} workers for 2.0 s")
  expect result.stdout.contains("Proposed widths: {widths}\n")
  expect result.stdout.contains("A round would take about {estimate} ms")
}

test "so does one that a worker's exit ends" with scenarios {
  simulation = of_ms([20, 50, 20])
  result = watch_while(simulation, "--for 1h --widths 100,100,100", [], _ => {
    play(simulation, 2s)
    publish(13, Sample { ..starting, state: :exited })
  })

  expect result.exit_code == 0
  expect result.stderr == "waitsfor: process 13 exited, which ended the watch\n"
  expect result.stdout.contains("Proposed widths: 120,60,120\n")
  expect result.stdout.contains("A round would take about 30.0 ms")
}

test "the widths may have spaces between them" with scenarios {
  result = watch_of(of_ms([20, 50, 20]), `--widths "100, 100, 100"`)
  expect result.exit_code == 0 and result.stdout.contains("Proposed widths: 120,60,120\n")
}

test "a long status file is read to its end" with scenarios {
  with_workers([11, 12], () => {
    groups = "1000 ".repeat(2000)
    scenarios.write_file(
      "/proc/12/status",
      "Name:\tfdtd\nState:\tS\nGroups:\t{groups}\nCpus_allowed:\tf\nvoluntary_ctxt_switches:\t0\n",
    )
    expect run_command("11 12 --for 10ms").stdout.contains("No rounds were found.")
  })
}

fn expect_refusal(arguments: Str, message: Str) {
  result = run_command(arguments)
  expect result.exit_code == 2 and result.stdout == ""
  expect result.stderr.contains(message)
}

test "a wrong command line is refused" with scenarios {
  with_workers([11, 12], () => {
    expect_refusal("11", "name at least two workers")
    expect_refusal("11 12 11", "a worker is named twice")
    expect_refusal("11 0", "PID")
    expect_refusal("11 12 --for 0s", "must be more than zero")
    expect_refusal("11 12 --interval 0s", "must be more than zero")
    expect_refusal("11 12 --widths 5,5,5", "one width for each worker")
    for widths in ["5,0", "5,-1", "5,2.5", "5,", "1,9223372036854775807"] {
      expect_refusal("11 12 --widths {widths}", "whole numbers of rows")
    }
  })
}

test "a wrong --block is refused" with scenarios {
  with_workers([11, 12, 13], () => {
    workers = "11 12 13 {each("", "--neighbors")}"
    for block in ["0", "-1"] {
      expect_refusal("{workers} --widths 50,50,50 --block {block}", "must be at least 1")
    }

    expect_refusal("{workers} --widths 50,50,50 --block 1.5", "has to be an integer")
    for block in [1, 16] {
      expect_refusal("{workers} --block {block}", "--block needs --widths")
    }

    for block in [16, Int.max_value()] {
      expect_refusal("{workers} --widths 10,10,12 --block {block}", "fewer blocks than workers")
    }
  })
}

test "a worker that can't be watched is refused" with scenarios {
  with_workers([11], () => {
    expect run_command("11 12")
      == CommandResult { exit_code: 2, stderr: "waitsfor: there is no process 12\n" }
    scenarios.write_file("/proc/12/status", "?")
    expect_refusal("11 12", "CONFIG_SCHED_INFO")
    scenarios.write_file("/proc/12/schedstat", "?")
    expect_refusal("11 12", "process 12 in an unknown format")
  })
}
