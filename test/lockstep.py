"""A stand-in for a lockstep simulation, with one process for each slab.

Prints the workers' process IDs, and then runs until its time is up or it's terminated.
"""
import argparse
import ctypes
import itertools
import mmap
import multiprocessing
import os
import random
import select
import signal
import time

PR_SET_PDEATHSIG = 1
SEND, HEAR = "send", "hear"
libc = ctypes.CDLL(None)


def pthread_barrier(count):
    """The last worker wakes the others, and doesn't sleep."""
    memory = (ctypes.c_char * 128).from_buffer(mmap.mmap(-1, 128))
    attributes = ctypes.create_string_buffer(16)
    libc.pthread_barrierattr_init(attributes)
    libc.pthread_barrierattr_setpshared(attributes, 1)
    libc.pthread_barrier_init(memory, attributes, count)
    return lambda worker: libc.pthread_barrier_wait(memory)


def python_barrier(count):
    """Each worker may sleep several times, on the barrier's locks."""
    barrier = multiprocessing.Barrier(count)
    return lambda worker: barrier.wait()


def pipe_barrier(count):
    """Everyone sleeps, while another process collects the reports and wakes them in turn."""
    reports = os.pipe()
    orders = [os.pipe() for _ in range(count)]

    def coordinate():
        while True:
            for _ in orders:
                os.read(reports[0], 1)
            for order in orders:
                os.write(order[1], b".")

    def wait(worker):
        os.write(reports[1], b".")
        os.read(orders[worker][0], 1)

    start(coordinate)
    return wait


def messages(count, steps_of):
    """Each worker takes its steps in order. A step is (SEND, other) or (HEAR, other)."""
    steps = [steps_of(worker) for worker in range(count)]
    pipes = {
        (worker, other): os.pipe()
        for worker in range(count)
        for action, other in steps[worker]
        if action == SEND
    }

    def wait(worker):
        for action, other in steps[worker]:
            if action == SEND:
                os.write(pipes[worker, other][1], b".")
            else:
                os.read(pipes[other, worker][0], 1)

    return wait


def each(action, others):
    return [(action, other) for other in others]


def tree_barrier(count, branches=2):
    """Each worker hears from its children, reports to its parent, and passes the answer down."""

    def steps_of(worker):
        children = range(count)[worker * branches + 1 :][:branches]
        parents = [(worker - 1) // branches] if worker else []
        up = each(HEAR, children) + each(SEND, parents)
        return up + each(HEAR, parents) + each(SEND, children)

    return messages(count, steps_of)


def collector_barrier(count):
    """The first worker hears from each of the others in order, and then answers them all."""
    return tree_barrier(count, branches=count)


def doubling_barrier(count):
    """Each worker sends 1 place on and hears from 1 place back, then 2 places, and so on."""
    distances = [2**stage for stage in range((count - 1).bit_length())]

    def steps_of(worker):
        return [
            step
            for distance in distances
            for step in [(SEND, (worker + distance) % count), (HEAR, (worker - distance) % count)]
        ]

    return messages(count, steps_of)


def edges_only(count, is_ring=False):
    """Each worker sends to its neighbors and hears from them, which isn't a barrier."""

    def steps_of(worker):
        beside = [other % count if is_ring else other for other in [worker - 1, worker + 1]]
        neighbors = [other for other in beside if 0 <= other < count]
        return each(SEND, neighbors) + each(HEAR, neighbors)

    return messages(count, steps_of)


def exchange_barrier(count):
    """The workers exchange their edges, and then enter an ordinary barrier."""
    exchange, barrier = edges_only(count), pthread_barrier(count)

    def wait(worker):
        exchange(worker)
        barrier(worker)

    return wait


def spinning_barrier(count):
    """Nobody ever sleeps."""
    steps = multiprocessing.RawArray("q", count)

    def wait(worker):
        steps[worker] += 1
        while min(steps) < steps[worker]:
            pass

    return wait


def spin_then_sleep_barrier(count, milliseconds):
    """Each worker tells all the others, and spins for a while before it sleeps to hear from them."""
    pipes = [os.pipe() for _ in range(count)]

    def wait(worker):
        for pipe in pipes:
            os.write(pipe[1], b".")
        end = time.monotonic() + milliseconds / 1000
        for _ in pipes:
            while time.monotonic() < end and not select.select([pipes[worker][0]], [], [], 0)[0]:
                pass
            os.read(pipes[worker][0], 1)

    return wait


BARRIERS = {
    "pthread": pthread_barrier,
    "python": python_barrier,
    "pipes": pipe_barrier,
    "collector": collector_barrier,
    "exchange": exchange_barrier,
    "tree": tree_barrier,
    "doubling": doubling_barrier,
    "edges": edges_only,
    "ring": lambda count: edges_only(count, is_ring=True),
    "spin": spinning_barrier,
}


def start(body, cpus=None):
    """Runs body in a child, which ends when this process does."""
    parent = os.getpid()
    pid = os.fork()
    if pid == 0:
        libc.prctl(PR_SET_PDEATHSIG, signal.SIGKILL)
        if os.getppid() == parent:
            if cpus:
                os.sched_setaffinity(0, cpus)
            body()
        os._exit(0)
    return pid


def compute(milliseconds):
    end = time.thread_time() + milliseconds / 1000
    while time.thread_time() < end:
        sum(range(200))


def main():
    parser = argparse.ArgumentParser(description=__doc__)
    parser.add_argument("work", type=float, nargs="+", help="each worker's milliseconds per round")
    parser.add_argument("--then", type=float, nargs="+", help="the same, for every second round")
    parser.add_argument("--barrier", choices=BARRIERS, default="pthread")
    parser.add_argument("--spin", type=float, help="use a barrier that first spins for these ms")
    parser.add_argument("--on", nargs="+", help="each worker's processors (from 1), such as 1 2,3")
    parser.add_argument("--rival", type=int, help="make this worker share its processor (from 1)")
    parser.add_argument("--exchange", type=float, help="exchange edges after this part of the work")
    parser.add_argument("--sleeper", type=int, help="make this worker sleep partway")
    parser.add_argument("--sleep", type=float, default=20, help="the sleeper's milliseconds")
    parser.add_argument("--sleep-after", type=float, help="sleep after this part of the work")
    parser.add_argument("--heavy", type=float, default=0, help="worker 1's extra ms in a heavy step")
    parser.add_argument("--every", type=int, default=30, help="the steps from one heavy to the next")
    parser.add_argument("--output", type=float, help="after each step, block worker 1 for these ms")
    parser.add_argument("--vary", type=float, default=0, help="vary the work by up to this part")
    parser.add_argument("--seconds", type=float, default=30)
    options = parser.parse_args()

    cpus = sorted(os.sched_getaffinity(0))
    wait = BARRIERS[options.barrier](len(options.work))
    if options.spin:
        wait = spin_then_sleep_barrier(len(options.work), options.spin)
    exchange = edges_only(len(options.work)) if options.exchange else None
    first_part = options.exchange or options.sleep_after or 0.5

    def work(worker):
        for step, loads in enumerate(itertools.cycle([options.work, options.then or options.work]), 1):
            load = loads[worker] * random.uniform(1 - options.vary, 1 + options.vary)
            if worker == 0 and step % options.every == 0:
                load += options.heavy
            compute(load * first_part)
            if worker + 1 == options.sleeper:
                time.sleep(options.sleep / 1000)
            if exchange:
                exchange(worker)
            compute(load * (1 - first_part))
            wait(worker)
            if options.output:
                write_output(worker)

    def write_output(worker):
        if worker == 0:
            compute(2)
            time.sleep(options.output / 1000)
        wait(worker)

    def cpus_of(worker):
        if options.on:
            return {cpus[int(number) - 1] for number in options.on[worker].split(",")}
        return {cpus[worker % len(cpus)]}

    pids = [start(lambda: work(worker), cpus_of(worker)) for worker in range(len(options.work))]
    if options.rival:
        start(lambda: compute(options.seconds * 1000), cpus_of(options.rival - 1))
    print(*pids, flush=True)
    time.sleep(options.seconds)


main()
