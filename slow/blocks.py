#!/usr/bin/env python3
"""Runs the built program, $PROGRAM, with --block on real workers. It takes about 40 s.

    PROGRAM=tmp/waitsfor slow/blocks.py
"""
import os
import sys

sys.path.insert(0, os.path.join(os.path.dirname(os.path.abspath(__file__)), "..", "test"))
from live import SLEEPS, SMALL_SLABS, attempt, left_out, number, watch


def watch_blocks(simulation, rows, options, quiet=None):
    quiet = quiet or range(1, rows.count(",") + 2)
    code, report = watch(simulation, f"--widths {rows} {options} --for 3s", quiet, delay=0.5)
    assert code == 0
    return report


def expect_advice(report, widths, length):
    assert f"Proposed widths: {widths}\n" in report
    assert abs(number(r"would take about ([\d.]+) ms", report) - length) <= 2


def blocks_are_proposed(simulation, rows, options, widths, length):
    report = watch_blocks(simulation, rows, options)
    expect_advice(report, widths, length)
    assert ("That assumes" in report) == ("--neighbors" in options)


def no_blocks_save_enough():
    report = watch_blocks("27 33", "96,96", "--block 32")
    assert "Everyone waits for worker 2 " in report
    assert "Keep the present slabs. No split into blocks of 32 rows was found" in report


def a_sleep_is_warned_of():
    report = watch_blocks("20 60 20 --sleeper 1 --sleep 20", "64,64,64", "--block 16")
    expect_advice(report, "80,32,80", 35)
    assert f"worker 1's {SLEEPS}" in report
    assert abs(number(r"own, a round would take about ([\d.]+) ms", report) - 55) <= 2


def a_small_slab_is_warned_of():
    report = watch_blocks("4 44", "8,88", "--block 40")
    expect_advice(report, "40,56", 28)
    assert f"Worker 1 has had {SMALL_SLABS}" in report


def a_rival_keeps_its_share():
    report = watch_blocks("50 10 10 --rival 2", "500,100,100", "--block 50", [1, 3])
    expect_advice(report, "300,100,300", 30)
    report = watch_blocks("50 10 10 --rival 2", "500,100,100", "--block 16", [1, 3])
    assert "No split into blocks of 16 rows" in report and "Worker 2 keeps its share" in report


EVEN = "100,100,100,100"
for case in [
    ("20 30 40 50", EVEN, "--block 16", "160,96,80,64", 38),
    ("20 30 40 50 --barrier edges", EVEN, "--neighbors --block 16", "160,96,80,64", 38),
    ("20 60", "100,100", "--block 16", "128,72", 43.2),
    ("20 60", "100,100", "--block 150", "150,50", 50),
    ("10 80", "120,12", "--block 16", "128,4", 63.3),
]:
    attempt(4, blocks_are_proposed, *case)
attempt(4, no_blocks_save_enough)
attempt(4, a_sleep_is_warned_of)
attempt(4, a_small_slab_is_warned_of)
attempt(4, a_rival_keeps_its_share)

if left_out:
    sys.exit("the other cases passed, but " + ", ".join(dict.fromkeys(left_out)))
