#!/usr/bin/env python3
"""Runs the built program, $PROGRAM, on real workers for which new slabs save less than it seems.

It takes about two minutes.

    PROGRAM=tmp/waitsfor slow/promises.py
"""
import os
import re
import subprocess
import sys

sys.path.insert(0, os.path.join(os.path.dirname(os.path.abspath(__file__)), "..", "test"))
from live import SHARING, SIMULATION, attempt, left_out, number, watch

EVEN = "--widths 100,100,100"
FREE = " 1,2,3,4"


def judge(simulation, options, quiet=(1, 2, 3)):
    code, report = watch(simulation, options, quiet, delay=0.5)
    assert code == 0
    return report


def estimate(report):
    return number(r"A round would take about ([\d.]+) ms", report)


def new_works(report):
    return [float(work) for work in re.findall(r"^(?: +\d+){5} +(\S+) ms$", report, re.MULTILINE)]


def expect_widths(report, widths):
    proposed = re.search(r"Proposed widths: (.*)", report).group(1).split(",")
    assert all(abs(int(width) - best) <= 4 for width, best in zip(proposed, widths))


def neighbors_take_turns():
    report = judge("40 18 18 --barrier edges --on 1 2 2", f"--neighbors {EVEN} --for 3s", [1])
    assert "Keep the present slabs" in report and SHARING in report


def neighbors_have_enough(placing):
    report = judge(f"40 18 18 --barrier edges {placing}", f"--neighbors {EVEN} --for 3s")
    expect_widths(report, [63, 96, 141])
    assert abs(estimate(report) - 25.4) <= 2 and SHARING not in report


def seven_share_four():
    options = f"--neighbors {EVEN},100,100,100,100 --for 3s"
    report = judge(f"40{' 18' * 6} --barrier edges --on{FREE * 7}", options, [])
    assert SHARING in report and ("Proposed" not in report or estimate(report) >= 36.5)


def two_share_one_at_a_barrier():
    report = judge("60 6 6 --on 1 1 2", f"{EVEN} --for 3s", [3])
    assert SHARING in report and "Worker 2 keeps its share" in report
    assert estimate(report) >= sum(new_works(report)[:2]) - 0.15


def one_processor_saves_nothing():
    report = judge("30 90 --on 1 1", "--widths 100,300 --for 2s", [])
    assert "Keep the present slabs" in report and SHARING in report


def output_is_left_out(blocked, covered, saving):
    # If a release falls between the reads of two workers, the output may be joined to that round,
    # and worker 1 is last in it. Such a watch still has the warning, but has other figures.
    for _ in range(5):
        report = judge(f"20 50 20 --output {blocked}", EVEN)
        assert "cover only" in report
        if re.search(r"last in (\d+) of \1 rounds", report):
            break
    assert "Everyone waits for worker 2 " in report and abs(estimate(report) - 30) <= 2
    expect_widths(report, [120, 60, 120])
    assert abs(number(r"cover only (\d+)% of the watch", report) - covered) <= 4
    assert abs(number(r"stays as it is, the saving is (\d+)%\.\n$", report) - saving) <= 3


def nothing_is_left_out(work, length):
    assert "cover only" not in judge(work, f"{EVEN} --for {length}")


def a_heavy_step_is_warned_of(extra, every):
    simulation = f"30 30 30 --barrier edges --heavy {extra} --every {every}"
    report = judge(simulation, f"--neighbors {EVEN} --for 9s")
    expect_widths(report, [83, 106, 111])
    assert number(r"Most of worker (\d+)'s waiting", report) in [2, 3]


def steady_steps_are_not(work):
    report = judge(f"{work} --barrier edges", f"--neighbors {EVEN},100")
    assert "Proposed" in report and "long waits" not in report


def two_jobs_are_refused(first, second):
    jobs = [
        subprocess.Popen([sys.executable, SIMULATION, *job.split()], stdout=subprocess.PIPE, text=True)
        for job in [f"{first} --on 1 2", f"{second} --on 3 4"]
    ]
    try:
        pids = [pid for job in jobs for pid in job.stdout.readline().split()]
        command = [os.environ["PROGRAM"], *pids, *f"{EVEN},100 --for 7s".split()]
        result = subprocess.run(command, stdout=subprocess.PIPE, text=True, timeout=25)
    finally:
        for job in jobs:
            job.terminate()
            job.wait()
    print(result.stdout)
    assert result.returncode == 1 and "No rebalancing is offered" in result.stdout
    assert "hardly ever" not in result.stdout or "Workers 2 and 4 hardly" in result.stdout


def spinners_are_refused():
    code, report = watch("20 26 10 --spin 8", f"{EVEN} --for 3s", [1, 2, 3], delay=0.5)
    assert code == 1 and "Workers 1 and 2 hardly ever slept" in report


def it_is_still_judged(simulation, options=EVEN):
    assert "Proposed" in judge(simulation, f"{options} --for 2s")


attempt(4, neighbors_take_turns)
for placing in ["", f"--on{FREE * 3}"]:
    attempt(4, neighbors_have_enough, placing)
attempt(4, seven_share_four)
attempt(4, two_share_one_at_a_barrier)
attempt(4, one_processor_saves_nothing)
attempt(4, output_is_left_out, 200, 20, 8)
attempt(4, output_is_left_out, 15, 75, 30)
attempt(4, nothing_is_left_out, "20 50 20", "5s")
attempt(4, nothing_is_left_out, "300 800 300", "7s")
attempt(4, a_heavy_step_is_warned_of, 300, 30)
attempt(4, a_heavy_step_is_warned_of, 90, 10)
for work in ["20 30 40 50", "20 30 40 50 --vary 0.1", "0.3 30 40 50"]:
    attempt(4, steady_steps_are_not, work)
attempt(4, two_jobs_are_refused, "20 170", "10 37")
attempt(4, two_jobs_are_refused, "20 100", "10 23")
attempt(4, spinners_are_refused)
for kind in ["pthread", "python", "pipes", "collector", "exchange", "tree", "doubling"]:
    attempt(4, it_is_still_judged, f"10 30 30 --barrier {kind}")
attempt(4, it_is_still_judged, "20 50 20 --spin 1")
attempt(4, it_is_still_judged, "50 20 20 50 --barrier edges", f"--neighbors {EVEN},100")

if left_out:
    sys.exit("the other cases passed, but " + ", ".join(dict.fromkeys(left_out)))
