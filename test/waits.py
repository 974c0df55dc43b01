#!/usr/bin/env python3
"""Checks that the built program keeps no command waiting for long, whatever else is going on.

An argument gives the size of the fleet that pauses and has wrong clocks.
"""
import os
import random
import resource
import shutil
import subprocess
import sys
import tempfile
import time

from program import PROGRAM, cars

LONGEST_WAIT = 5  # seconds, which allows for a slow machine that's running other tests
FLEET_SIZE = int(sys.argv[1]) if len(sys.argv) > 1 else 300_000


def promptly(arguments, lines=(), longest=LONGEST_WAIT):
    start = time.monotonic()
    printed = cars(arguments, lines, longest)
    print(f"{time.monotonic() - start:.2f} s for {arguments}")
    return printed


def busy_run(folder, lines):
    with tempfile.TemporaryFile("w+", dir=".") as file:
        file.writelines(lines)
        file.seek(0)
        return subprocess.Popen([PROGRAM, "run", folder], stdin=file, stdout=subprocess.DEVNULL)


def test_slow_bookings():
    """No car has reported since 100, so each of these has to look at them all."""
    run = busy_run("fleet", [f"book {n} 150 25000 13000 50000 100\n" for n in range(1, 3001)])
    try:
        time.sleep(1)
        assert promptly("near fleet 150 25000 13000 100").startswith("found ")
        assert run.poll() is None
    finally:
        run.kill()
        run.wait()


def test_busy_runs():
    """Whatever two runs are busy with, every kind of command gets a turn, and so does a feed."""
    slow = ["book 1 150 25000 13000 50000 100\n", "nearest 150 25000 13000 50000 100 1\n",
            "near 150 25000 13000 9000\n", "report 0 31 0 0 0 0\n", "assign 2 0\n", "release 2\n"]
    rng = random.Random(1)
    for number in range(3):
        runs = [busy_run("fleet", rng.choices(kinds, k=200_000))
                for kinds in (slow[number:number + 1], slow[number:])]
        try:
            time.sleep(0.5)
            assert promptly("near fleet 150 25000 13000 100").startswith("found ")
            assert promptly("report fleet 1 31 0 0 0 0") == "ok\n"
            assert promptly("run fleet", ["report 1 31 0 0 0 0\n"] * 5000) == "ok\n" * 5000
            assert all(run.poll() is None for run in runs)
        finally:
            for run in runs:
                run.kill()
                run.wait()


def test_overlapping_queries():
    """The journal is fairly full, so each query takes a while to read it. The loops also take most
    of the machine, so the report is given longer."""
    lines = cars("simulate --cars 100000 --seconds 5").splitlines(keepends=True)
    cars("init busy")
    cars("run busy", lines)
    cars("checkpoint busy")
    cars("run busy", lines[:30_000])

    loop = 'until [ -e stop ]; do "$PROGRAM" near busy 130 25000 13000 500 || exit; done'
    loops = [subprocess.Popen(["timeout", "60", "sh", "-c", loop], stdout=subprocess.DEVNULL)
             for _ in range(32)]
    try:
        time.sleep(1)
        for _ in range(2):
            assert promptly("report busy 1 9 0 0 0 0", longest=3 * LONGEST_WAIT) == "ok\n"
    finally:
        open("stop", "w").close()
        exit_codes = [loop.wait() for loop in loops]
    assert exit_codes == [0] * 32


def cost(folder, command, lines=()):
    """The processor time that a command takes on a copy of the index, which is left in `copy`."""
    shutil.rmtree("copy", ignore_errors=True)
    shutil.copytree(folder, "copy")
    before = resource.getrusage(resource.RUSAGE_CHILDREN).ru_utime
    cars(command, lines)
    return resource.getrusage(resource.RUSAGE_CHILDREN).ru_utime - before


def expect_about_usual(name, usual, unusual):
    """Other tests can make one timing slow, but the bugs that this is for slowed every one."""
    for _ in range(3):
        ratio = unusual() / usual()
        print(f"{ratio:.2f} times as long {name}")
        if ratio <= 2.2:
            return
    raise AssertionError(f"too slow {name}")


def redated(reports, date):
    rows = (line.split(" ", 3) for line in reports)
    return [f"report {car} {date(int(car), int(at))} {rest}" for _, car, at, rest in rows]


def test_pause():
    reports = cars(f"simulate --cars {FLEET_SIZE} --seconds 5").splitlines(keepends=True)
    cars("init night")
    cars("run night", reports)
    cars("checkpoint night")
    mornings = {pause: redated(reports, lambda _, at: at + pause) for pause in (5, 3600, 28_800)}
    for pause, morning in mornings.items():
        cost("night", "run copy", morning[:FLEET_SIZE * 3 // 10])
        os.rename("copy", f"partway{pause}")

    def feed(pause):
        return lambda: cost("night", "run copy", mornings[pause])

    def book(pause):
        return lambda: cost(f"partway{pause}", f"book copy 1 {pause + 120} 25000 13000 500 {pause}")

    expect_about_usual("for the feed after an hour", feed(5), feed(3600))
    expect_about_usual("for a booking after a night", book(5), book(28_800))


def test_one_clock_ahead():
    rng = random.Random(2)
    queries = [f"near 150 {rng.randrange(50000)} {rng.randrange(27000)} 500\n" for _ in range(20_000)]
    removals = [f"remove {car}\n" for car in range(1, 3001)]
    for folder, first in [("right", []), ("ahead", ["report 999999 30000 100 100 3 3\n"])]:
        cost("fleet", "run copy", first + removals)
        os.rename("copy", folder)
    expect_about_usual("for queries after one clock that's ahead",
                       lambda: cost("right", "run copy", queries),
                       lambda: cost("ahead", "run copy", queries))


def test_stopped_clocks():
    lines = cars(f"simulate --cars {FLEET_SIZE} --seconds 15").splitlines(keepends=True)
    reports = [line for line in lines if line.startswith("report")]
    third = len(reports) * 2 // 3

    def third_round(folder, is_stopped):
        dated = redated(reports, lambda car, at: 0 if is_stopped(car) else 1_800_000_000 + at)
        cars(f"init {folder}")
        cars(f"run {folder}", dated[:third])
        cars(f"checkpoint {folder}")
        return lambda: cost(folder, "run copy", dated[third:])

    expect_about_usual("for the feed with stopped clocks", third_round("going", lambda _: False),
                       third_round("stopped", lambda car: car % 1000 == 0))


cars("init fleet")
cars("run fleet", [cars("simulate --cars 100000 --seconds 30")])
test_one_clock_ahead()
test_slow_bookings()
test_busy_runs()
test_overlapping_queries()
test_pause()
test_stopped_clocks()
