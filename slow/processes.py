#!/usr/bin/env python3
"""Runs the built program, $PROGRAM, on real threads, and ends its watches early.

It takes about 10 s, and needs a C compiler.

    PROGRAM=tmp/waitsfor slow/processes.py
"""
import os
import signal
import subprocess
import sys
import tempfile
import time
from pathlib import Path

sys.path.insert(0, os.path.join(os.path.dirname(os.path.abspath(__file__)), "..", "test"))
from live import FOUR, THREE, attempt, expect_advice, expect_near, finish, watch


def threads_are_watched():
    with tempfile.TemporaryDirectory() as folder:
        source, threads = Path(__file__).with_name("threads.c"), Path(folder, "threads")
        subprocess.run(["cc", "-pthread", source, "-o", threads], check=True)
        report = watch(threads, f"{THREE} --for 2s")
    assert report.stragglers == [2] and "It has more work" in report
    expect_advice(report, [120, 60, 120], rows_within=4, estimate=30)


def ctrl_c_leaves_a_report(simulation, options, widths, estimate):
    def interrupt(watcher, _pids):
        time.sleep(2)
        watcher.send_signal(signal.SIGINT)

    report = watch(simulation, f"{options} --for 1h", meanwhile=interrupt)
    expect_near(report.seconds, 2, 0.15)
    expect_advice(report, widths, rows_within=4, estimate=estimate)
    assert report.errors == ""


def a_killed_worker_leaves_a_report():
    killed = []

    def kill_the_third(_watcher, pids):
        time.sleep(2)
        os.kill(int(pids[2]), signal.SIGKILL)
        killed.append(pids[2])

    report = watch("20 50 20", f"{THREE} --for 1h", meanwhile=kill_the_third)
    expect_advice(report, [120, 60, 120], rows_within=4, estimate=30)
    assert report.errors == f"waitsfor: process {killed[-1]} exited, which ended the watch\n"


attempt(4, threads_are_watched)
for case in [
    ("20 50 20", THREE, [120, 60, 120], 30),
    ("20 30 40 50 --barrier edges", f"--neighbors {FOUR}", [150, 100, 80, 70], 35),
]:
    attempt(4, ctrl_c_leaves_a_report, *case)
attempt(4, a_killed_worker_leaves_a_report)

finish()
