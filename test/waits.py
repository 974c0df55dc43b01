#!/usr/bin/env python3
"""Checks that no use of the built program keeps other commands waiting for long."""
import os
import random
import subprocess
import tempfile
import time

PROGRAM = os.environ["PROGRAM"]
LONGEST_WAIT = 5  # seconds, which allows for a slow machine that's running other tests


def cars(arguments, lines=(), timeout=None):
    done = subprocess.run([PROGRAM, *arguments.split()], input="".join(lines), timeout=timeout,
                          stdout=subprocess.PIPE, text=True, check=True)
    return done.stdout


def promptly(arguments, lines=()):
    start = time.monotonic()
    printed = cars(arguments, lines, LONGEST_WAIT)
    print(f"{time.monotonic() - start:.2f} s for {arguments}")
    return printed


def busy_run(folder, lines):
    with tempfile.TemporaryFile("w+", dir=".") as file:
        file.writelines(lines)
        file.seek(0)
        return subprocess.Popen([PROGRAM, "run", folder], stdin=file, stdout=subprocess.DEVNULL)


def test_slow_bookings():
    """No car has reported since 100, so each of these has to look at them all."""
    run = busy_run("fleet", [f"book {n} 150 25000 13000 50000 100\n" for n in range(1, 3001)])
    try:
        time.sleep(1)
        assert promptly("near fleet 150 25000 13000 100").startswith("found ")
        assert run.poll() is None
    finally:
        run.kill()
        run.wait()


def test_busy_runs():
    """Whatever two runs are busy with, every kind of command gets a turn, and so does a feed."""
    slow = ["book 1 150 25000 13000 50000 100\n", "nearest 150 25000 13000 50000 100 1\n",
            "near 150 25000 13000 9000\n", "report 0 31 0 0 0 0\n", "assign 2 0\n", "release 2\n"]
    rng = random.Random(1)
    for number in range(3):
        runs = [busy_run("fleet", rng.choices(kinds, k=200_000))
                for kinds in (slow[number:number + 1], slow[number:])]
        try:
            time.sleep(0.5)
            assert promptly("near fleet 150 25000 13000 100").startswith("found ")
            assert promptly("report fleet 1 31 0 0 0 0") == "ok\n"
            assert promptly("run fleet", ["report 1 31 0 0 0 0\n"] * 5000) == "ok\n" * 5000
            assert all(run.poll() is None for run in runs)
        finally:
            for run in runs:
                run.kill()
                run.wait()


cars("init fleet")
cars("run fleet", [cars("simulate --cars 100000 --seconds 30")])
test_slow_bookings()
test_busy_runs()
