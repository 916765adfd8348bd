// These tests run the real main on a simulated machine, whose /proc they fill in.
import server/scenarios { CommandResult, main_host, run_command, start_command }
import ./sample { Sample }

// Changes the files in place, since the watcher keeps them open.
fn publish(pid: Int, now: Sample) {
  letter = match now.state {
    :running => "R"
    :asleep => "S"
    :stalled => "D"
    :exited => "Z"
  }

  main_host().edit_disk((edit disk) => {
    disk.files["/proc/{pid}/status"] =
      "Name:\tfdtd\nState:\t{letter}\nvoluntary_ctxt_switches:\t{now.sleeps}\n".into_bytes()
    disk.files["/proc/{pid}/schedstat"] =
      "{now.work.micros() * 1000} {now.queued.micros() * 1000} 1\n".into_bytes()
  })
}

const idle = Sample { state: :asleep, sleeps: 0, work: 0s, queued: 0s }

fn with_workers(pids: [Int], scene: fn()) {
  scenarios.run(main, autostart: false, () => {
    for pid in pids { publish(pid, idle) }
    scene()
  })
}

test "reports what each worker did during the watch" with scenarios {
  with_workers([11, 12], () => {
    watcher = start_command("11 12 --for 100ms")
    scenarios.wait(50ms)
    publish(12, Sample { state: :running, sleeps: 3, work: 20ms, queued: 1500us })
    expect watcher.wait_for_exit(1s) == 0
    expect watcher.stdout() == """
      pid     work  queued  sleeps
       11   0.0 ms  0.0 ms       0
       12  20.0 ms  1.5 ms       3

      """
  })
}

test "a worker's exit ends the watch" with scenarios {
  with_workers([11, 12], () => {
    watcher = start_command("11 12 --for 1h")
    scenarios.wait(50ms)
    publish(12, Sample { ..idle, state: :exited })
    expect watcher.wait_for_exit(1s) == 0
    expect watcher.stderr() == "waitsfor: process 12 exited, which ended the watch\n"
  })
}

fn expect_refusal(arguments: Str, message: Str) {
  result = run_command(arguments)
  expect result.exit_code == 2 and result.stdout == ""
  expect result.stderr.contains(message)
}

test "a wrong command line is refused" with scenarios {
  with_workers([11, 12], () => {
    expect_refusal("11", "name at least two workers")
    expect_refusal("11 12 11", "a worker is named twice")
    expect_refusal("11 0", "PID")
    expect_refusal("11 12 --for 0s", "must be more than zero")
    expect_refusal("11 12 --interval 0s", "must be more than zero")
  })
}

test "a worker that can't be watched is refused" with scenarios {
  with_workers([11], () => {
    expect run_command("11 12")
      == CommandResult { exit_code: 2, stderr: "waitsfor: there is no process 12\n" }
    scenarios.write_file("/proc/12/status", "?")
    expect_refusal("11 12", "CONFIG_SCHED_INFO")
    scenarios.write_file("/proc/12/schedstat", "?")
    expect_refusal("11 12", "process 12 in an unknown format")
  })
}
