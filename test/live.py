"""Runs the built program, $PROGRAM, on real workers, for the scripts that check its reports."""
import contextlib
import os
import re
import sys
import time
from pathlib import Path
from subprocess import PIPE, Popen

SIMULATION = os.path.join(os.path.dirname(os.path.abspath(__file__)), "lockstep.py")
THREE, FOUR = "--widths 100,100,100", "--widths 100,100,100,100"
SLEEPS, SMALL_SLABS = "sleeps partway through a round", "too little work to show a rival"
SHARING = "Some workers have to share processors"
ASSUMED = "That assumes that the workers sleep only to wait for each other.\n"
left_out = []
stolen_share = 0  # of the machine's time, during the latest watch that was sound


class Disturbed(Exception):
    """The machine is too busy to give the workers their own processors."""


def numbers(pattern, text):
    return [float(number) for number in re.findall(pattern, text, re.MULTILINE)]


def figure(pattern):
    """A Report's property, for the first number that the pattern finds."""
    return property(lambda report: float(re.search(pattern, report).group(1)))


class Report(str):
    """What the watcher printed. Times are in milliseconds, and workers are numbered from 1."""

    errors = ""  # what went to standard error
    seconds = figure(r"workers for ([\d.]+) s")
    round_length = figure(r"rounds of ([\d.]+) ms")
    estimate = figure(r"A round would take about ([\d.]+) ms")
    saving = figure(r"a saving of (\d+)%")
    sleeper = figure(r"That takes worker (\d+)'s sleeps")
    second_estimate = figure(r"own, a round would take about ([\d.]+) ms")
    long_waiter = figure(r"Most of worker (\d+)'s waiting")
    covered = figure(r"cover only (\d+)% of the watch")
    overall_saving = figure(r"stays as it is, the saving is (\d+)%\.\n$")

    @property
    def stragglers(self):
        return sorted(numbers(r"waits? for worker (\d+)", self))

    @property
    def waits(self):
        return numbers(r"^ +\d+ +\d+ +\S+ ms +\S+ ms +(\S+) ms", self)

    @property
    def widths(self):
        proposed = re.search(r"Proposed widths: (.*)\n", self)
        return proposed and [int(rows) for rows in proposed.group(1).split(",")]

    @property
    def new_works(self):
        return numbers(r"^(?: +\d+){5} +(\S+) ms$", self)


def expect_near(found, expected, within):
    """Takes two numbers, or two lists of them."""
    pairs = zip(found, expected, strict=True) if isinstance(expected, list) else [(found, expected)]
    assert all(abs(one - other) <= within for one, other in pairs), (found, expected, within)


def expect_rounds(report, length, stragglers, within):
    expect_near(report.round_length, length, within)
    assert report.stragglers == stragglers


def expect_advice(report, widths, rows_within, *, estimate=None, saving=None):
    """Allows 2 ms on an estimate, and 5 points on a saving."""
    expect_near(report.widths, widths, rows_within)
    if estimate is not None:
        expect_near(report.estimate, estimate, 2)
    if saving is not None:
        expect_near(report.saving, saving, 5)


def expect_sleep_warning(report, workers, length, within):
    assert report.sleeper in workers and SLEEPS in report
    expect_near(report.second_estimate, length, within)


def expect_sound(code, report, options):
    """Checks the rules that hold whatever else the machine is doing."""
    assert code == (1 if "No rebalancing is offered" in report else 0), report + report.errors
    after = report.widths
    if not after:
        assert SLEEPS not in report and SMALL_SLABS not in report, report
        return
    before = [int(rows) for rows in re.search(r"--widths (\S+)", options).group(1).split(",")]
    assert code == 0 and report.saving >= 2, report
    assert len(after) == len(before) and sum(after) == sum(before) and min(after) >= 1, report
    assert (ASSUMED in report) == ("--neighbors" in options), report
    if block := re.search(r"--block (\d+)", options):
        assert all(rows % int(block.group(1)) == 0 for rows in after[:-1]), report
    for worker in re.findall(r"^ +(\d+) .*\d  competition$", report, re.MULTILINE):
        assert after[int(worker) - 1] == before[int(worker) - 1], report


@contextlib.contextmanager
def workers_of(simulation):
    """Gives the workers' IDs, while they run.

    `simulation` has lockstep.py's arguments, with a + between those of separate jobs. Or else it's
    the Path of another program that prints its workers' IDs.
    """
    if isinstance(simulation, Path):
        commands = [[simulation]]
    else:
        commands = [[sys.executable, SIMULATION, *job.split()] for job in simulation.split("+")]
    with contextlib.ExitStack() as jobs:
        outputs = []
        for command in commands:
            job = jobs.enter_context(Popen(command, stdout=PIPE, text=True))
            jobs.callback(job.terminate)
            outputs.append(job.stdout)
        yield [pid for output in outputs for pid in output.readline().split()]


def queued_share(pid):
    with open(f"/proc/{pid}/schedstat") as file:
        work, queued, _ = map(int, file.read().split())
    return queued / max(work, 1)


def stolen_seconds():
    """The time that a hypervisor has taken from the average processor."""
    with open("/proc/stat") as file:
        return int(file.readline().split()[8]) / os.sysconf("SC_CLK_TCK") / os.cpu_count()


def run_watcher(pids, options, meanwhile):
    command = [os.environ["PROGRAM"], *pids, *options.split()]
    with Popen(command, stdout=PIPE, stderr=PIPE, text=True) as watcher:
        try:
            if meanwhile:
                meanwhile(watcher, pids)
            printed, errors = watcher.communicate(timeout=25)
        finally:
            watcher.kill()
    report = Report(printed)
    report.errors = errors
    return watcher.returncode, report


def watch(simulation, options, undisturbed=None, code=0, delay=0.5, meanwhile=None):
    """Returns the report of a watch that begins after `delay` seconds, and exits with `code`.

    `meanwhile` is called with the watcher's process and the workers' IDs, once it has started.

    Other programs on this machine are real rivals, and would change the right answer. So a run is
    repeated if the kernel says that one of the `undisturbed` workers had a rival. By default that's
    all of them. Once that has failed to help, later runs aren't repeated.
    """
    global stolen_share
    stolen_share = 0
    for _ in range(1 if any("disturbed" in reason for reason in left_out) else 4):
        with workers_of(simulation) as pids:
            time.sleep(delay)
            began, stolen_before = time.monotonic(), stolen_seconds()
            exit_code, report = run_watcher(pids, options, meanwhile)
            stolen = (stolen_seconds() - stolen_before) / (time.monotonic() - began)
            alone = pids if undisturbed is None else [pids[worker - 1] for worker in undisturbed]
            is_quiet = all(queued_share(pid) < 0.08 for pid in alone)
        expect_sound(exit_code, report, options)
        if is_quiet:
            stolen_share = stolen
            print(report, report.errors, sep="")
            assert exit_code == code
            return report
    raise Disturbed


def attempt(processors, case, *arguments):
    """A case that can't be judged on this machine is noted, and doesn't stop the others.

    A hypervisor makes the rounds truly longer, with no queueing to show for it. So a case that
    fails while over 2% of the time is stolen gets up to five tries, and still has to pass one.
    """
    if len(os.sched_getaffinity(0)) < processors:
        left_out.append(f"{case.__name__} needs {processors} processors")
        return
    for tries_left in reversed(range(5)):
        try:
            return case(*arguments)
        except Disturbed:
            return left_out.append(f"{case.__name__} was disturbed by other programs")
        except AssertionError:
            print(f"{case.__name__} failed, with {stolen_share:.1%} of the time stolen")
            if stolen_share <= 0.02 or not tries_left:
                raise


def finish():
    """Names any cases that were left out. That's a skip under `stet test`, or else a failure."""
    if not left_out:
        return
    message = "the other cases passed, but " + ", ".join(dict.fromkeys(left_out))
    if "SKIP_FILE" not in os.environ:
        sys.exit(message)
    with open(os.environ["SKIP_FILE"], "w") as file:
        file.write(message)
