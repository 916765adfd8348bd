#!/usr/bin/env python3
"""Runs the built program, $PROGRAM, with --block on real workers. It takes about 40 s.

    PROGRAM=tmp/waitsfor slow/blocks.py
"""
import os
import sys

sys.path.insert(0, os.path.join(os.path.dirname(os.path.abspath(__file__)), "..", "test"))
from live import FOUR, SMALL_SLABS, attempt, expect_advice, expect_sleep_warning, finish, watch


def blocks_are_proposed(simulation, options, widths, estimate, undisturbed=None):
    """Returns the report."""
    report = watch(simulation, f"{options} --for 3s", undisturbed)
    expect_advice(report, widths, rows_within=0, estimate=estimate)
    return report


def no_blocks_save_enough():
    report = watch("27 33", "--widths 96,96 --block 32 --for 3s")
    assert "Everyone waits for worker 2 " in report
    assert "Keep the present slabs. No split into blocks of 32 rows was found" in report


def a_sleep_is_warned_of():
    simulation = "20 60 20 --sleeper 1 --sleep 20"
    report = blocks_are_proposed(simulation, "--widths 64,64,64 --block 16", [80, 32, 80], 35)
    expect_sleep_warning(report, [1], 55, within=2)


def a_small_slab_is_warned_of():
    report = blocks_are_proposed("4 44", "--widths 8,88 --block 40", [40, 56], 28)
    assert f"Worker 1 has had {SMALL_SLABS}" in report


def a_rival_keeps_its_share():
    simulation, rows = "50 10 10 --rival 2", "--widths 500,100,100"
    blocks_are_proposed(simulation, f"{rows} --block 50", [300, 100, 300], 30, undisturbed=[1, 3])
    report = watch(simulation, f"{rows} --block 16 --for 3s", undisturbed=[1, 3])
    assert "No split into blocks of 16 rows" in report and "Worker 2 keeps its share" in report


for case in [
    ("20 30 40 50", f"{FOUR} --block 16", [160, 96, 80, 64], 38),
    ("20 30 40 50 --barrier edges", f"{FOUR} --neighbors --block 16", [160, 96, 80, 64], 38),
    ("20 60", "--widths 100,100 --block 16", [128, 72], 43.2),
    ("20 60", "--widths 100,100 --block 150", [150, 50], 50),
    ("10 80", "--widths 120,12 --block 16", [128, 4], 63.3),
]:
    attempt(4, blocks_are_proposed, *case)
attempt(4, no_blocks_save_enough)
attempt(4, a_sleep_is_warned_of)
attempt(4, a_small_slab_is_warned_of)
attempt(4, a_rival_keeps_its_share)

finish()
