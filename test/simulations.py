#!/usr/bin/env python3
"""Runs the built program, $PROGRAM, on real workers whose true loads are known."""
import os
import re
import subprocess
import sys

SIMULATION = os.path.join(os.path.dirname(os.path.abspath(__file__)), "lockstep.py")


def skip(reason):
    with open(os.environ["SKIP_FILE"], "w") as file:
        file.write(reason)
    sys.exit(0)


def queued_share(pid):
    with open(f"/proc/{pid}/schedstat") as file:
        work, queued, _ = map(int, file.read().split())
    return queued / max(work, 1)


def watch(simulation, options, undisturbed=()):
    """Returns the watcher's exit code and report.

    Other programs on this machine are real rivals, and would change the right answer. So a run is
    repeated if the kernel says that one of the `undisturbed` workers had a rival.
    """
    for _ in range(4):
        command = [sys.executable, SIMULATION, *simulation.split()]
        with subprocess.Popen(command, stdout=subprocess.PIPE, text=True) as workers:
            try:
                pids = workers.stdout.readline().split()
                command = [os.environ["PROGRAM"], *pids, *options.split()]
                result = subprocess.run(command, stdout=subprocess.PIPE, text=True, timeout=25)
                is_quiet = all(queued_share(pids[worker - 1]) < 0.08 for worker in undisturbed)
            finally:
                workers.terminate()
        if is_quiet:
            print(result.stdout)
            return result.returncode, result.stdout
    skip("the machine is too busy to give the workers their own processors")


def number(pattern, report):
    return float(re.search(pattern, report).group(1))


def a_wide_slab_is_narrowed(barrier):
    code, report = watch(f"50 150 --barrier {barrier}", "--widths 100,300 --for 2s", [1, 2])
    assert code == 0
    assert "Everyone waits for worker 2 " in report and "It has more work" in report
    first, second = map(int, re.search(r"Proposed widths: (\d+),(\d+)\n", report).groups())
    assert first + second == 400 and abs(first - 200) <= 10
    assert abs(number(r"a saving of (\d+)%", report) - 33) <= 5


def a_worker_with_a_rival_keeps_its_share(barrier):
    code, report = watch(f"100 100 --rival 1 --barrier {barrier}", "--widths 100,100 --for 3s", [2])
    assert code == 0
    assert "Everyone waits for worker 1 " in report and "It gets less processor time" in report
    assert "Worker 1 keeps its share" in report and "Proposed" not in report


def brief_rounds_get_no_advice(barrier):
    for rival in ["", "--rival 2"]:
        code, report = watch(f"0.1 0.3 {rival} --barrier {barrier}", "--widths 100,300 --for 1s")
        assert code == 1
        assert "too brief to distinguish" in report and "Proposed" not in report


def one_straggler_among_many():
    code, report = watch("1 " * 127 + "500", "--for 8s --interval 10ms")
    assert code == 0
    assert "Everyone waits for worker 128 " in report and "It has more work" in report


if len(os.sched_getaffinity(0)) < 2:
    skip("two processors are needed")

one_straggler_among_many()
for kind in ["pthread", "python", "pipes"]:
    brief_rounds_get_no_advice(kind)
for kind in ["pthread", "python", "pipes"]:
    a_wide_slab_is_narrowed(kind)
    a_worker_with_a_rival_keeps_its_share(kind)
