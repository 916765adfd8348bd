"""Runs the built program, $PROGRAM, on real workers, for the scripts that check its reports."""
import os
import re
import subprocess
import sys
import time

SIMULATION = os.path.join(os.path.dirname(os.path.abspath(__file__)), "lockstep.py")
SLEEPS, SMALL_SLABS = "sleeps partway through a round", "too little work to show a rival"
SHARING = "Some workers have to share processors"
left_out = []


class Disturbed(Exception):
    """The machine is too busy to give the workers their own processors."""


def queued_share(pid):
    with open(f"/proc/{pid}/schedstat") as file:
        work, queued, _ = map(int, file.read().split())
    return queued / max(work, 1)


def expect_sound(code, report, options):
    """Checks the rules that hold whatever else the machine is doing."""
    assert code == (1 if "No rebalancing is offered" in report else 0), report
    proposed = re.search(r"Proposed widths: (.*)", report)
    if not proposed:
        assert SLEEPS not in report and SMALL_SLABS not in report, report
        return
    before = [int(rows) for rows in re.search(r"--widths (\S+)", options).group(1).split(",")]
    after = [int(rows) for rows in proposed.group(1).split(",")]
    assert code == 0 and number(r"a saving of (\d+)%", report) >= 2, report
    assert len(after) == len(before) and sum(after) == sum(before) and min(after) >= 1, report
    if block := re.search(r"--block (\d+)", options):
        assert all(rows % int(block.group(1)) == 0 for rows in after[:-1]), report
    for worker in re.findall(r"^ +(\d+) .*\d  competition$", report, re.MULTILINE):
        assert after[int(worker) - 1] == before[int(worker) - 1], report


def watch(simulation, options, undisturbed=(), delay=0):
    """Returns the watcher's exit code and report, for a watch that begins after `delay` seconds.

    Other programs on this machine are real rivals, and would change the right answer. So a run is
    repeated if the kernel says that one of the `undisturbed` workers had a rival. Once that has
    failed to help, later runs aren't repeated.
    """
    for _ in range(1 if any("disturbed" in reason for reason in left_out) else 4):
        command = [sys.executable, SIMULATION, *simulation.split()]
        with subprocess.Popen(command, stdout=subprocess.PIPE, text=True) as workers:
            try:
                pids = workers.stdout.readline().split()
                time.sleep(delay)
                command = [os.environ["PROGRAM"], *pids, *options.split()]
                result = subprocess.run(command, stdout=subprocess.PIPE, text=True, timeout=25)
                is_quiet = all(queued_share(pids[worker - 1]) < 0.08 for worker in undisturbed)
            finally:
                workers.terminate()
        expect_sound(result.returncode, result.stdout, options)
        if is_quiet:
            print(result.stdout)
            return result.returncode, result.stdout
    raise Disturbed


def number(pattern, report):
    return float(re.search(pattern, report).group(1))


def attempt(processors, case, *arguments):
    """A case that can't be judged on this machine is noted, and doesn't stop the others."""
    if len(os.sched_getaffinity(0)) < processors:
        left_out.append(f"{case.__name__} needs {processors} processors")
        return
    try:
        case(*arguments)
    except Disturbed:
        left_out.append(f"{case.__name__} was disturbed by other programs")
