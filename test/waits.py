#!/usr/bin/env python3
"""Checks that no use of the built program keeps other commands waiting for long."""
import os
import subprocess
import time

PROGRAM = os.environ["PROGRAM"]
LONGEST_WAIT = 5  # seconds, which allows for a slow machine that's running other tests


def cars(arguments, lines=(), timeout=None):
    done = subprocess.run([PROGRAM, *arguments.split()], input="".join(lines), timeout=timeout,
                          stdout=subprocess.PIPE, text=True, check=True)
    return done.stdout


def promptly(arguments, lines=()):
    start = time.monotonic()
    printed = cars(arguments, lines, LONGEST_WAIT)
    print(f"{time.monotonic() - start:.2f} s for {arguments}")
    return printed


def busy_run(folder, lines):
    with open("backlog", "w") as file:
        file.writelines(lines)
    with open("backlog") as file:
        return subprocess.Popen([PROGRAM, "run", folder], stdin=file, stdout=subprocess.DEVNULL)


def test_slow_bookings():
    """No car has reported since 100, so each of these has to look at them all."""
    run = busy_run("fleet", [f"book {n} 150 25000 13000 50000 100\n" for n in range(1, 3001)])
    try:
        time.sleep(1)
        assert promptly("near fleet 150 25000 13000 100").startswith("found ")
        assert run.poll() is None
    finally:
        run.kill()
        run.wait()


cars("init fleet")
cars("run fleet", [cars("simulate --cars 100000 --seconds 30")])
test_slow_bookings()
