#!/usr/bin/env python3
"""Runs the built program, $PROGRAM, on real workers whose true loads are known."""
import functools

import live
from live import FOUR, SLEEPS, SMALL_SLABS, THREE, attempt, finish
from live import expect_advice, expect_near, expect_rounds, expect_sleep_warning

# These watches begin at once, which keeps the script to a minute.
watch = functools.partial(live.watch, delay=0)


def a_wide_slab_is_narrowed(barrier):
    report = watch(f"50 150 --barrier {barrier}", "--widths 100,300 --for 2s")
    assert "Everyone waits for worker 2 " in report and "It has more work" in report
    expect_advice(report, [200, 200], rows_within=10, saving=33)


def a_worker_with_a_rival_keeps_its_share(barrier):
    report = watch(f"100 100 --rival 1 --barrier {barrier}", "--widths 100,100 --for 3s", [2])
    assert "Everyone waits for worker 1 " in report and "It gets less processor time" in report
    assert "Worker 1 keeps its share" in report and "Proposed" not in report


def brief_rounds_get_no_advice(simulation, rows):
    report = watch(simulation, f"{rows} --for 1s", undisturbed=[], code=1)
    assert "too brief to distinguish" in report and "Proposed" not in report


def one_straggler_among_many():
    report = watch("1 " * 127 + "500", "--for 8s --interval 10ms", undisturbed=[])
    assert "Everyone waits for worker 128 " in report and "It has more work" in report


def it_is_rebalanced(simulation, stragglers, widths, saving, rows=FOUR, length=50):
    """The rounds have to average `length` ms. Returns the report."""
    report = watch(simulation, f"{rows} --for 1500ms")
    expect_rounds(report, length, stragglers, within=length / 20)
    expect_advice(report, widths, rows_within=5, saving=saving)
    return report


def messages_are_part_of_the_wait():
    for case in [
        ("20 40 30 50 --barrier collector", [4], [137, 96, 97, 70], 30),
        ("20 30 40 50 --barrier exchange", [4], [150, 100, 80, 70], 30),
        ("30 10 50 40 --barrier tree", [3], [125, 125, 69, 81], 35),
        ("50 30 40 20 --barrier doubling", [1], [70, 97, 96, 137], 30),
    ]:
        assert SLEEPS not in it_is_rebalanced(*case)


def a_sleep_that_is_taken_for_a_wait_brings_a_warning():
    report = it_is_rebalanced("20 50 20 --sleeper 1 --sleep 25", [2], [120, 60, 120], 39, THREE)
    expect_sleep_warning(report, [1], 55, within=55 / 20)
    assert report.endswith("% slower than now.\n")


def a_small_slab_brings_a_warning():
    report = it_is_rebalanced("1 45 45 --vary 0.01", [2, 3], [60, 61, 61], 32, "--widths 2,90,90", 45)
    assert f"Worker 1 has had {SMALL_SLABS}" in report and SLEEPS not in report


def a_wait_for_edges_is_waiting():
    def expect(work, straggler, widths):
        return it_is_rebalanced(f"{work} --exchange 0.9", [straggler], widths, 30, length=100)

    report = expect("40 80 100 60", 3, [137, 83, 70, 110])
    expect_near(report.waits, [60, 20, 0, 40], 5)
    expect_sleep_warning(report, [1, 4], 106, within=106 / 20)
    expect("100 60 80 40", 1, [70, 97, 96, 137])
    expect("40 60 100 80", 3, [150, 90, 72, 88])
    expect("60 80 40 100", 4, [112, 88, 130, 70])


def the_last_workers_sleep_stays():
    assert SLEEPS not in it_is_rebalanced("20 40 20 --sleeper 2", [2], [117, 67, 116], 22, THREE, 60)


def two_heavy_workers_are_both_named():
    it_is_rebalanced("20 50 50 20 --vary 0.01", [2, 3], [130, 70, 70, 130], 30)


def workers_without_a_barrier_get_no_advice():
    report = watch("20 30 40 50 --barrier edges", f"{FOUR} --for 2s", code=1)
    assert "don't seem to be in lockstep" in report and "Proposed" not in report


def two_stretches_are_two_rounds():
    it_is_rebalanced("28 70 28 --then 12 30 12", [2], [300] * 3, 40, "--widths 200,500,200")


def a_rival_is_found_behind_an_exchange(simulation, rows, others, length):
    report = watch(f"{simulation} --rival 2", f"{rows} --for 2s", others)
    expect_near(report.round_length, length, length / 20)
    assert "Everyone waits for worker 2 " in report and "It gets less processor time" in report
    assert "Worker 2 keeps its share" in report and "Proposed" not in report


# These hold on any machine, however busy, so they're never left out.
for kind in ["pthread", "python", "pipes"]:
    for rival in ["", "--rival 2"]:
        brief_rounds_get_no_advice(f"0.1 0.3 {rival} --barrier {kind}", "--widths 100,300")
brief_rounds_get_no_advice("0.2 0.3 0.4 0.5 --barrier collector", FOUR)

attempt(2, one_straggler_among_many)
for kind in ["pthread", "python", "pipes"]:
    attempt(2, a_wide_slab_is_narrowed, kind)
    attempt(2, a_worker_with_a_rival_keeps_its_share, kind)

attempt(4, two_stretches_are_two_rounds)
for case in [
    ("30 30 30 --barrier exchange", THREE, [1, 3], 60),
    ("60 60 60 60 --exchange 0.9", FOUR, [1, 3, 4], 120),
]:
    attempt(4, a_rival_is_found_behind_an_exchange, *case)
attempt(4, messages_are_part_of_the_wait)
attempt(4, a_wait_for_edges_is_waiting)
attempt(4, the_last_workers_sleep_stays)
attempt(4, a_sleep_that_is_taken_for_a_wait_brings_a_warning)
attempt(4, a_small_slab_brings_a_warning)
attempt(4, two_heavy_workers_are_both_named)
attempt(4, workers_without_a_barrier_get_no_advice)

finish()
