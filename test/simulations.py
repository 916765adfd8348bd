#!/usr/bin/env python3
"""Runs the built program, $PROGRAM, on real workers whose true loads are known."""
import os
import re

from live import SLEEPS, SMALL_SLABS, attempt, left_out, number, watch


def a_wide_slab_is_narrowed(barrier):
    code, report = watch(f"50 150 --barrier {barrier}", "--widths 100,300 --for 2s", [1, 2])
    assert code == 0
    assert "Everyone waits for worker 2 " in report and "It has more work" in report
    first, second = map(int, re.search(r"Proposed widths: (\d+),(\d+)\n", report).groups())
    assert first + second == 400 and abs(first - 200) <= 10
    assert abs(number(r"a saving of (\d+)%", report) - 33) <= 5


def a_worker_with_a_rival_keeps_its_share(barrier):
    code, report = watch(f"100 100 --rival 1 --barrier {barrier}", "--widths 100,100 --for 3s", [2])
    assert code == 0
    assert "Everyone waits for worker 1 " in report and "It gets less processor time" in report
    assert "Worker 1 keeps its share" in report and "Proposed" not in report


def brief_rounds_get_no_advice(barrier):
    for rival in ["", "--rival 2"]:
        code, report = watch(f"0.1 0.3 {rival} --barrier {barrier}", "--widths 100,300 --for 1s")
        assert code == 1
        assert "too brief to distinguish" in report and "Proposed" not in report


def one_straggler_among_many():
    code, report = watch("1 " * 127 + "500", "--for 8s --interval 10ms")
    assert code == 0
    assert "Everyone waits for worker 128 " in report and "It has more work" in report


def expect_advice(work, barrier, stragglers, widths, saving, rows="100,100,100,100", length=50):
    """The rounds have to average `length` ms. Returns the report."""
    workers = range(1, len(widths) + 1)
    code, report = watch(f"{work} --barrier {barrier}", f"--widths {rows} --for 1500ms", workers)
    assert code == 0
    assert abs(number(r"rounds of ([\d.]+) ms", report) - length) <= length / 20
    assert sorted(map(int, re.findall(r"waits? for worker (\d+)", report))) == stragglers
    proposed = re.search(r"Proposed widths: (.*)", report).group(1).split(",")
    assert all(abs(int(width) - best) <= 5 for width, best in zip(proposed, widths))
    assert abs(number(r"a saving of (\d+)%", report) - saving) <= 5
    return report


def messages_are_part_of_the_wait():
    for case in [
        ("20 40 30 50", "collector", [4], [137, 96, 97, 70], 30),
        ("20 30 40 50", "exchange", [4], [150, 100, 80, 70], 30),
        ("30 10 50 40", "tree", [3], [125, 125, 69, 81], 35),
        ("50 30 40 20", "doubling", [1], [70, 97, 96, 137], 30),
    ]:
        assert SLEEPS not in expect_advice(*case)


def expect_sleep_warning(report, workers, length):
    assert number(r"That takes worker (\d+)'s sleeps", report) in workers
    assert abs(number(r"own, a round would take about ([\d.]+) ms", report) - length) <= length / 20


def a_sleep_that_is_taken_for_a_wait_brings_a_warning():
    work = "20 50 20 --sleeper 1 --sleep 25"
    report = expect_advice(work, "pthread", [2], [120, 60, 120], 39, "100,100,100")
    expect_sleep_warning(report, [1], 55)
    assert report.endswith("% slower than now.\n")


def a_small_slab_brings_a_warning():
    report = expect_advice("1 45 45 --vary 0.01", "pthread", [2, 3], [60, 61, 61], 32, "2,90,90", 45)
    assert f"Worker 1 has had {SMALL_SLABS}" in report and SLEEPS not in report


def a_wait_for_edges_is_waiting():
    def expect(work, straggler, widths):
        return expect_advice(f"{work} --exchange 0.9", "pthread", [straggler], widths, 30, length=100)

    report = expect("40 80 100 60", 3, [137, 83, 70, 110])
    waits = [number(rf"\n +{worker} .* ([\d.]+) ms +\d+", report) for worker in [1, 2, 3, 4]]
    assert all(abs(wait - true) <= 5 for wait, true in zip(waits, [60, 20, 0, 40]))
    expect_sleep_warning(report, [1, 4], 106)
    expect("100 60 80 40", 1, [70, 97, 96, 137])
    expect("40 60 100 80", 3, [150, 90, 72, 88])
    expect("60 80 40 100", 4, [112, 88, 130, 70])


def the_last_workers_sleep_stays():
    work = "20 40 20 --sleeper 2"
    assert SLEEPS not in expect_advice(work, "pthread", [2], [117, 67, 116], 22, "100,100,100", 60)


def two_heavy_workers_are_both_named():
    expect_advice("20 50 50 20 --vary 0.01", "pthread", [2, 3], [130, 70, 70, 130], 30)


def workers_without_a_barrier_get_no_advice():
    options = "--widths 100,100,100,100 --for 2s"
    code, report = watch("20 30 40 50 --barrier edges", options, [1, 2, 3, 4])
    assert code == 1
    assert "don't seem to be in lockstep" in report and "Proposed" not in report


def two_stretches_are_two_rounds():
    expect_advice("28 70 28 --then 12 30 12", "pthread", [2], [300] * 3, 40, rows="200,500,200")


def a_rival_is_found_behind_an_exchange(simulation, rows, others, length):
    code, report = watch(f"{simulation} --rival 2", f"--widths {rows} --for 2s", others)
    assert code == 0
    assert abs(number(r"rounds of ([\d.]+) ms", report) - length) <= length / 20
    assert "Everyone waits for worker 2 " in report and "It gets less processor time" in report
    assert "Worker 2 keeps its share" in report and "Proposed" not in report


def brief_rounds_of_messages_get_no_advice():
    code, report = watch("0.2 0.3 0.4 0.5 --barrier collector", "--widths 100,100,100,100 --for 1s")
    assert code == 1
    assert "too brief to distinguish" in report and "Proposed" not in report


# These hold on any machine, however busy, so they're never left out.
for kind in ["pthread", "python", "pipes"]:
    brief_rounds_get_no_advice(kind)
brief_rounds_of_messages_get_no_advice()

attempt(2, one_straggler_among_many)
for kind in ["pthread", "python", "pipes"]:
    attempt(2, a_wide_slab_is_narrowed, kind)
    attempt(2, a_worker_with_a_rival_keeps_its_share, kind)

attempt(4, two_stretches_are_two_rounds)
for case in [
    ("30 30 30 --barrier exchange", "100,100,100", [1, 3], 60),
    ("60 60 60 60 --exchange 0.9", "100,100,100,100", [1, 3, 4], 120),
]:
    attempt(4, a_rival_is_found_behind_an_exchange, *case)
attempt(4, messages_are_part_of_the_wait)
attempt(4, a_wait_for_edges_is_waiting)
attempt(4, the_last_workers_sleep_stays)
attempt(4, a_sleep_that_is_taken_for_a_wait_brings_a_warning)
attempt(4, a_small_slab_brings_a_warning)
attempt(4, two_heavy_workers_are_both_named)
attempt(4, workers_without_a_barrier_get_no_advice)

if left_out:
    with open(os.environ["SKIP_FILE"], "w") as file:
        file.write("the other cases passed, but " + ", ".join(dict.fromkeys(left_out)))
