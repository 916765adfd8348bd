#!/usr/bin/env python3
"""Runs the built program, $PROGRAM, with --neighbors on real workers. It takes about two minutes.

    PROGRAM=tmp/waitsfor slow/neighbors.py
"""
import itertools
import os
import sys

sys.path.insert(0, os.path.join(os.path.dirname(os.path.abspath(__file__)), "..", "test"))
from live import ASSUMED, FOUR, SLEEPS, SMALL_SLABS, attempt, finish, watch
from live import expect_advice, expect_near, expect_rounds

LINE = "--barrier edges"
ANOTHER = "the real straggler may be another"


def they_are_named(simulation, stragglers, length, options=f"{FOUR} --for 3s", undisturbed=None):
    """The rounds have to average `length` ms. Returns the report."""
    report = watch(simulation, f"--neighbors {options}", undisturbed)
    expect_rounds(report, length, stragglers, within=2)
    assert " last " not in report.split("Proposed")[0] and SLEEPS not in report
    return report


def the_heaviest_is_named(works):
    simulation = f"{' '.join(map(str, works))} {LINE}"
    report = they_are_named(simulation, [works.index(50) + 1], 50, f"{FOUR} --for 2s")
    expect_near(report.estimate, 35, 2)
    expect_near(report.waits, [50 - work for work in works], 2)
    assert ANOTHER not in report


def the_advice_is_the_same(barrier):
    report = they_are_named(f"20 40 30 50 --barrier {barrier}", [4], 50)
    expect_advice(report, [137, 96, 97, 70], rows_within=4, estimate=35)


def a_rival_keeps_its_share():
    options = "--widths 500,200,200,100 --for 3s"
    report = they_are_named(f"50 20 20 10 --rival 4 {LINE}", [1], 50, options, [1, 2, 3])
    expect_advice(report, [300, 300, 300, 100], rows_within=4, estimate=30)
    assert "Worker 4 keeps its share" in report


def a_rival_sets_the_pace():
    report = they_are_named(f"30 30 30 30 --rival 2 {LINE}", [2], 60, f"{FOUR} --for 5s", [1, 3, 4])
    assert "It gets less processor time" in report and "Keep the present slabs" in report


def two_waits_are_two_rounds(barrier):
    report = they_are_named(f"40 60 80 100 --exchange 0.5 --barrier {barrier}", [4], 50)
    expect_advice(report, [150, 100, 80, 70], rows_within=4, estimate=35)


def the_least_waiting_stays():
    simulation = f"20 30 40 50 --sleeper 4 --sleep-after 1 {LINE}"
    report = they_are_named(simulation, [4], 70, f"{FOUR} --for 5s")
    expect_advice(report, [150, 100, 80, 70], rows_within=4, estimate=55)
    assert ANOTHER in report


def two_heavy_workers_are_both_named():
    report = they_are_named(f"3 45 45 {LINE}", [2, 3], 45, "--widths 6,90,90 --for 3s")
    expect_advice(report, [62, 62, 62], rows_within=4, estimate=31)
    assert f"{ASSUMED}\nWorker 1 has had {SMALL_SLABS}" in report


def it_is_refused(simulation, length, reason):
    assert reason in watch(simulation, f"--neighbors {FOUR} --for {length}", undisturbed=[], code=1)


for works in itertools.permutations([20, 30, 40, 50]):
    attempt(4, the_heaviest_is_named, works)
for kind in ["edges", "ring", "pthread", "python", "doubling"]:
    attempt(4, the_advice_is_the_same, kind)
attempt(4, a_rival_keeps_its_share)
attempt(4, a_rival_sets_the_pace)
for kind in ["edges", "pthread"]:
    attempt(4, two_waits_are_two_rounds, kind)
attempt(4, the_least_waiting_stays)
attempt(4, two_heavy_workers_are_both_named)
for case in [
    (f"0.2 0.3 0.4 0.5 {LINE}", "2s", "too brief"),
    (f"1 2 3 2 {LINE}", "2s", "too brief"),
    (f"0.9 0.9 0.9 3 --vary 0.1 {LINE}", "2s", "too brief"),
    (f"20 30 40 50 {LINE}", "500ms", "Too few"),
    ("20 30 40 50 --barrier spin", "2s", "No rounds"),
]:
    attempt(4, it_is_refused, *case)

finish()
