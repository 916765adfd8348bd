#!/usr/bin/env python3
"""Runs the built program, $PROGRAM, on real workers for which new slabs save less than it seems.

It takes about two minutes.

    PROGRAM=tmp/waitsfor slow/promises.py
"""
import os
import re
import sys

sys.path.insert(0, os.path.join(os.path.dirname(os.path.abspath(__file__)), "..", "test"))
from live import FOUR, SHARING, THREE, attempt, expect_advice, expect_near, finish, watch

FREE = " 1,2,3,4"


def neighbors_take_turns():
    report = watch("40 18 18 --barrier edges --on 1 2 2", f"--neighbors {THREE} --for 3s", [1])
    assert "Keep the present slabs" in report and SHARING in report


def neighbors_have_enough(placing):
    report = watch(f"40 18 18 --barrier edges {placing}", f"--neighbors {THREE} --for 3s")
    expect_advice(report, [63, 96, 141], rows_within=4, estimate=25.4)
    assert SHARING not in report


def seven_share_four():
    options = f"--neighbors {FOUR},100,100,100 --for 3s"
    report = watch(f"40{' 18' * 6} --barrier edges --on{FREE * 7}", options, undisturbed=[])
    assert SHARING in report and ("Proposed" not in report or report.estimate >= 36.5)


def two_share_one_at_a_barrier():
    report = watch("60 6 6 --on 1 1 2", f"{THREE} --for 3s", [3])
    assert SHARING in report and "Worker 2 keeps its share" in report
    assert report.estimate >= sum(report.new_works[:2]) - 0.15


def one_processor_saves_nothing():
    report = watch("30 90 --on 1 1", "--widths 100,300 --for 2s", undisturbed=[])
    assert "Keep the present slabs" in report and SHARING in report


def output_is_left_out(blocked, covered, saving):
    # If a release falls between the reads of two workers, the output may be joined to that round,
    # and worker 1 is last in it. Such a watch still has the warning, but has other figures.
    for _ in range(5):
        report = watch(f"20 50 20 --output {blocked}", THREE)
        assert "cover only" in report
        if re.search(r"last in (\d+) of \1 rounds", report):
            break
    assert "Everyone waits for worker 2 " in report
    expect_advice(report, [120, 60, 120], rows_within=4, estimate=30)
    expect_near(report.covered, covered, 4)
    expect_near(report.overall_saving, saving, 3)


def nothing_is_left_out(work, length):
    assert "cover only" not in watch(work, f"{THREE} --for {length}")


def a_heavy_step_is_warned_of(extra, every):
    simulation = f"30 30 30 --barrier edges --heavy {extra} --every {every}"
    report = watch(simulation, f"--neighbors {THREE} --for 9s")
    expect_advice(report, [83, 106, 111], rows_within=4)
    assert report.long_waiter in [2, 3]


def steady_steps_are_not(work):
    report = watch(f"{work} --barrier edges", f"--neighbors {FOUR}", [1, 2, 3])
    assert "Proposed" in report and "long waits" not in report


def two_jobs_are_refused(first, second):
    jobs = f"{first} --on 1 2 + {second} --on 3 4"
    report = watch(jobs, f"{FOUR} --for 7s", undisturbed=[], code=1, delay=0)
    assert "hardly ever" not in report or "Workers 2 and 4 hardly" in report


def spinners_are_refused():
    report = watch("20 26 10 --spin 8", f"{THREE} --for 3s", code=1)
    assert "Workers 1 and 2 hardly ever slept" in report


def it_is_still_judged(simulation, options=THREE):
    assert "Proposed" in watch(simulation, f"{options} --for 2s", [1, 2, 3])


attempt(4, neighbors_take_turns)
for placing in ["", f"--on{FREE * 3}"]:
    attempt(4, neighbors_have_enough, placing)
attempt(4, seven_share_four)
attempt(4, two_share_one_at_a_barrier)
attempt(4, one_processor_saves_nothing)
attempt(4, output_is_left_out, 200, 20, 8)
attempt(4, output_is_left_out, 15, 75, 30)
attempt(4, nothing_is_left_out, "20 50 20", "5s")
attempt(4, nothing_is_left_out, "300 800 300", "7s")
attempt(4, a_heavy_step_is_warned_of, 300, 30)
attempt(4, a_heavy_step_is_warned_of, 90, 10)
for work in ["20 30 40 50", "20 30 40 50 --vary 0.1", "0.3 30 40 50"]:
    attempt(4, steady_steps_are_not, work)
attempt(4, two_jobs_are_refused, "20 170", "10 37")
attempt(4, two_jobs_are_refused, "20 100", "10 23")
attempt(4, spinners_are_refused)
for kind in ["pthread", "python", "pipes", "collector", "exchange", "tree", "doubling"]:
    attempt(4, it_is_still_judged, f"10 30 30 --barrier {kind}")
attempt(4, it_is_still_judged, "20 50 20 --spin 1")
attempt(4, it_is_still_judged, "50 20 20 50 --barrier edges", f"--neighbors {FOUR}")

finish()
