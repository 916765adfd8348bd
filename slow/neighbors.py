#!/usr/bin/env python3
"""Runs the built program, $PROGRAM, with --neighbors on real workers. It takes about two minutes.

    PROGRAM=tmp/waitsfor slow/neighbors.py
"""
import itertools
import os
import re
import sys

sys.path.insert(0, os.path.join(os.path.dirname(os.path.abspath(__file__)), "..", "test"))
from live import SLEEPS, SMALL_SLABS, attempt, left_out, number, watch

EVEN = "100,100,100,100"
ASSUMED = "That assumes that the workers sleep only to wait for each other.\n"
ANOTHER = "the real straggler may be another"


def watch_neighbors(simulation, rows=EVEN, quiet=(1, 2, 3, 4), length="3s"):
    """The workers are in a line, unless `simulation` names a barrier."""
    options = f"--neighbors --widths {rows} --for {length}"
    return watch(f"{simulation} --barrier edges" if "--barrier" not in simulation else simulation,
                 options, quiet, delay=0.5)


def expect_named(code, report, workers, length):
    assert code == 0 and " last " not in report.split("Proposed")[0] and SLEEPS not in report
    assert abs(number(r"rounds of ([\d.]+) ms", report) - length) <= 2
    assert sorted(map(int, re.findall(r"waits for worker (\d+)", report))) == workers


def expect_advice(report, widths, length):
    proposed = re.search(r"Proposed widths: (.*)", report).group(1).split(",")
    assert all(abs(int(width) - best) <= 4 for width, best in zip(proposed, widths))
    assert abs(number(r"would take about ([\d.]+) ms", report) - length) <= 2
    assert ASSUMED in report


def the_heaviest_is_named(works):
    code, report = watch_neighbors(" ".join(map(str, works)), length="2s")
    expect_named(code, report, [works.index(50) + 1], 50)
    assert abs(number(r"would take about ([\d.]+) ms", report) - 35) <= 2 and ANOTHER not in report
    for worker, work in enumerate(works, 1):
        waiting = number(rf"\n +{worker} +\d+ +\S+ ms +\S+ ms +(\S+) ms", report)
        assert abs(waiting - (50 - work)) <= 2


def the_advice_is_the_same(barrier):
    code, report = watch_neighbors(f"20 40 30 50 --barrier {barrier}")
    expect_named(code, report, [4], 50)
    expect_advice(report, [137, 96, 97, 70], 35)


def a_rival_keeps_its_share():
    code, report = watch_neighbors("50 20 20 10 --rival 4", "500,200,200,100", [1, 2, 3])
    expect_named(code, report, [1], 50)
    expect_advice(report, [300, 300, 300, 100], 30)
    assert "Worker 4 keeps its share" in report


def a_rival_sets_the_pace():
    code, report = watch_neighbors("30 30 30 30 --rival 2", quiet=[1, 3, 4], length="5s")
    expect_named(code, report, [2], 60)
    assert "It gets less processor time" in report and "Keep the present slabs" in report


def two_waits_are_two_rounds(barrier):
    code, report = watch_neighbors(f"40 60 80 100 --exchange 0.5 --barrier {barrier}")
    expect_named(code, report, [4], 50)
    expect_advice(report, [150, 100, 80, 70], 35)


def the_least_waiting_stays():
    code, report = watch_neighbors("20 30 40 50 --sleeper 4 --sleep-after 1", length="5s")
    expect_named(code, report, [4], 70)
    expect_advice(report, [150, 100, 80, 70], 55)
    assert ANOTHER in report


def two_heavy_workers_are_both_named():
    code, report = watch_neighbors("3 45 45", "6,90,90", [1, 2, 3])
    expect_named(code, report, [2, 3], 45)
    expect_advice(report, [62, 62, 62], 31)
    assert f"{ASSUMED}\nWorker 1 has had {SMALL_SLABS}" in report


def it_is_refused(simulation, length, reason):
    code, report = watch_neighbors(simulation, quiet=[], length=length)
    assert code == 1 and reason in report


for works in itertools.permutations([20, 30, 40, 50]):
    attempt(4, the_heaviest_is_named, works)
for kind in ["edges", "ring", "pthread", "python", "doubling"]:
    attempt(4, the_advice_is_the_same, kind)
attempt(4, a_rival_keeps_its_share)
attempt(4, a_rival_sets_the_pace)
for kind in ["edges", "pthread"]:
    attempt(4, two_waits_are_two_rounds, kind)
attempt(4, the_least_waiting_stays)
attempt(4, two_heavy_workers_are_both_named)
for case in [
    ("0.2 0.3 0.4 0.5", "2s", "too brief"),
    ("1 2 3 2", "2s", "too brief"),
    ("0.9 0.9 0.9 3 --vary 0.1", "2s", "too brief"),
    ("20 30 40 50", "500ms", "Too few"),
    ("20 30 40 50 --barrier spin", "2s", "No rounds"),
]:
    attempt(4, it_is_refused, *case)

if left_out:
    sys.exit("the other cases passed, but " + ", ".join(dict.fromkeys(left_out)))
