#!/usr/bin/env python3
"""Runs the built program on a fleet of Singapore's size, and kills it as it works.

Every answer is compared with a check of every car, which is written here from the spec.
"""
import heapq
import math
import os
import random
import subprocess
import time

from program import PROGRAM, cars

EVERYWHERE = "-1000000000 -1000000000 1000000000 1000000000"
SINCE = 27  # about two cars in five last reported before this, so `book` and `nearest` pass them over


def apply(fleet, line):
    word, car, *numbers = line.split()
    if word == "report":
        fleet[int(car)] = tuple(map(int, numbers))
    else:
        del fleet[int(car)]


def predictions(fleet, at):
    return {car: (x + vx * (at - t), y + vy * (at - t)) for car, (t, x, y, vx, vy) in fleet.items()}


def answer(points, is_inside):
    rows = [f"{car} {x} {y}\n" for car, (x, y) in sorted(points.items()) if is_inside(x, y)]
    return f"found {len(rows)}\n" + "".join(rows)


def ranking(points, px, py, count):
    squares = (((x - px) ** 2 + (y - py) ** 2, car, x, y) for car, (x, y) in points.items())
    rows = [f"{car} {x} {y} {math.isqrt(square - 1) + 1 if square else 0}\n"
            for square, car, x, y in heapq.nsmallest(count, squares)]
    return f"found {len(rows)}\n" + "".join(rows)


def timed_run(name, lines):
    start = time.monotonic()
    printed = cars("run full", lines)
    print(f"{len(lines)} {name} in {time.monotonic() - start:.1f} s")
    return printed


def without(points, booked):
    return {car: points[car] for car in points.keys() - booked}


def expect_free(points):
    assert cars(f"within full 150 {EVERYWHERE}") == answer(points, lambda x, y: True)


def test_full_size():
    """Takes one index of 100,000 cars through each kind of request, asking about the time 150."""
    fleet = feed_the_fleet()
    points = predictions(fleet, 150)
    lately = {car: point for car, point in points.items() if fleet[car][0] >= SINCE}
    rng = random.Random(3)
    pickups = [(rng.randrange(50000), rng.randrange(27000)) for _ in range(len(fleet) // 3)]

    search_areas(points)
    assert cars("check full").startswith(f"cars {len(fleet)}\n")
    booked = book_every_pickup(pickups, points, lately)
    list_the_nearest(pickups, without(lately, booked))
    assert cars("check full").endswith(f"bookings {len(pickups)}\n")
    assign_other_cars(booked, points)
    release_every_pickup(pickups, points)


def feed_the_fleet():
    lines = cars("simulate --cars 100000 --seconds 30").splitlines(keepends=True)
    cars("init full")
    assert timed_run("changes", lines) == "ok\n" * len(lines)

    fleet = {}
    for line in lines:
        apply(fleet, line)
    return fleet


def search_areas(points):
    rng, requests, expected = random.Random(1), [], []
    for _ in range(20):
        px, py, radius = rng.randrange(50000), rng.randrange(27000), rng.randrange(3000)
        expected.append(answer(points, lambda x, y: (x - px) ** 2 + (y - py) ** 2 <= radius ** 2))
        requests.append(f"near 150 {px} {py} {radius}\n")
        assert cars(f"near full 150 {px} {py} {radius}") == expected[-1], requests[-1]

    # These answers are large enough that one batch takes several turns.
    requests += [f"within 150 {EVERYWHERE}\n"] * 3
    expected += [answer(points, lambda x, y: True)] * 3
    assert cars("run full", requests) == "".join(expected)


def book_every_pickup(pickups, points, lately):
    """Returns each pickup's car. With the largest radius, this would take minutes if that cost much."""
    lines = [f"book {n} 150 {px} {py} 1000000000 {SINCE}\n" for n, (px, py) in enumerate(pickups)]
    printed = timed_run("bookings", lines)
    booked = [int(row.removeprefix("booked ")) for row in printed.splitlines()]

    left = dict(lately)
    for n, car in enumerate(booked):
        if n % 2000 == 0:
            assert ranking(left, *pickups[n], 1).split()[2] == str(car), lines[n]
        del left[car]

    assert cars("run full", lines) == printed
    expect_free(without(points, booked))
    return booked


def list_the_nearest(pickups, candidates):
    for (px, py), count in zip(pickups, [1, 10, 1000, 1000000000]):
        numbers = f"150 {px} {py} 1000000000 {SINCE} {count}"
        expected = ranking(candidates, px, py, count)
        assert cars(f"nearest full {numbers}") == expected, numbers
        assert cars("run full", [f"nearest {numbers}\n"]) == expected, numbers


def assign_other_cars(booked, points):
    """The first pickup takes a free car, and each other the one that was just given up."""
    named = [min(without(points, booked))] + booked[:-1]
    lines = [f"assign {n} {car}\n" for n, car in enumerate(named)]
    assert timed_run("assignments", lines) == "".join(f"booked {car}\n" for car in named)
    expect_free(without(points, named))


def release_every_pickup(pickups, points):
    lines = [f"release {n}\n" for n in range(len(pickups))]
    assert cars("run full", lines) == "ok\n" * len(pickups)
    expect_free(points)


def test_longest_gap():
    """The journal is as long as it gets, and loses everything between its first and last marks."""
    cars("init gap")
    lines = cars("simulate --cars 200000 --seconds 5").splitlines(keepends=True)
    cars("run gap", [f"report {car} 0 0 0 0 0\n" for car in (1, 2)] + lines + ["assign 1 1\n"])
    cars("checkpoint gap")
    start = os.path.getsize("gap/index")
    cars("run gap", lines[-(start // 4 // 33 - 100):])
    with open("assigns", "w") as file:
        file.write("assign 1 2\nassign 1 1\n" * (65536 // 22))
    with open("assigns") as file:
        subprocess.run([PROGRAM, "run", "gap"], stdin=file, stdout=subprocess.DEVNULL, check=True)

    with open("gap/index", "rb") as file:
        whole = file.read()
    with open("gap/index", "wb") as file:
        file.write(whole[:start] + whole[-8:])
    print(f"a gap of {len(whole) - start - 8} bytes after {start}")
    assert subprocess.run([PROGRAM, "check", "gap"], capture_output=True).returncode == 4


def test_kills():
    """After a kill, the index is as it was after some line, and not before the last one answered."""
    lines = cars("simulate --cars 5000 --seconds 300").splitlines(keepends=True)
    cars("init killed")
    fleet, done, rng = {}, 0, random.Random(2)
    for _ in range(20):
        with open("rest", "w") as rest:
            rest.writelines(lines[done:])
        with open("rest") as rest:
            process = subprocess.Popen([PROGRAM, "run", "killed"], stdin=rest, stdout=subprocess.PIPE)
        printed = process.stdout.read(3)
        time.sleep(rng.uniform(0, 0.02))
        process.kill()
        answered = (printed + process.stdout.read()).count(b"ok\n")
        process.wait()

        rows = [tuple(map(int, row.split()))
                for row in cars(f"within killed 0 {EVERYWHERE}").splitlines()[1:]]
        stored = {car: (x, y) for car, x, y in rows}
        assert len(stored) == len(rows), "a car has two entries"

        for line in lines[done:done + answered]:
            apply(fleet, line)
        done += answered
        points = predictions(fleet, 0)
        while points != stored:
            assert done < len(lines), "the index isn't as it was after any line"
            apply(fleet, lines[done])
            car = int(lines[done].split()[1])
            points.pop(car, None)
            points.update(predictions({car: fleet[car]} if car in fleet else {}, 0))
            done += 1
        assert cars("check killed").startswith(f"cars {len(fleet)}\n")


def test_writers_at_once():
    cars("init shared")
    writers = []
    for writer in range(3):
        with open(f"input{writer}", "w") as file:
            file.writelines(f"report {3 * (n % 2000) + writer} {n} {n} 0 0 0\n" for n in range(20000))
        with open(f"input{writer}") as file:
            writers.append(subprocess.Popen([PROGRAM, "run", "shared"], stdin=file,
                                            stdout=subprocess.DEVNULL))
    assert [writer.wait() for writer in writers] == [0, 0, 0]
    points = {car: (18000 + car // 3, 0) for car in range(6000)}
    assert cars(f"within shared 0 {EVERYWHERE}") == answer(points, lambda x, y: True)


def test_dispatchers_at_once():
    """Three ask for the same pickups in different orders, and are killed before they all finish."""
    cars("init dispatch")
    cars("run dispatch", [f"report {car} 0 {car % 200} {car // 200} 0 0\n" for car in range(20000)])
    rng, answered = random.Random(4), {}
    for is_last in [False] * 5 + [True]:
        dispatchers = []
        for number in range(3):
            pickups = rng.sample(range(15000), 15000)
            with open(f"input{number}", "w") as file:
                file.writelines(f"book {n} 0 {rng.randrange(200)} {rng.randrange(100)} 999 0\n"
                                for n in pickups)
            with open(f"input{number}") as file, open(f"output{number}", "w") as output:
                process = subprocess.Popen([PROGRAM, "run", "dispatch"], stdin=file, stdout=output)
            dispatchers.append((process, pickups))
        if not is_last:
            time.sleep(rng.uniform(0.02, 0.1))
            for process, _ in dispatchers:
                process.kill()

        for number, (process, pickups) in enumerate(dispatchers):
            assert process.wait() == 0 or not is_last
            with open(f"output{number}") as output:
                for pickup, row in zip(pickups, output.read().split("\n")[:-1]):
                    car = int(row.removeprefix("booked "))
                    assert answered.setdefault(pickup, car) == car, "a pickup has two cars"

    assert len(set(answered.values())) == len(answered) == 15000, "a car has two pickups"
    assert cars("check dispatch").endswith("bookings 15000\n")


def test_assigners_at_once():
    """Three move their own pickups among the same cars, and are killed as they work."""
    fleet_size, pickups = 6000, range(3000)
    cars("init assigned")
    cars("run assigned", [f"report {car} 0 {car % 200} {car // 200} 0 0\n" for car in range(fleet_size)])
    cars("run assigned", [f"assign {n} {n}\n" for n in pickups])
    rng, held = random.Random(5), {n: n for n in pickups}
    for _ in range(6):
        assigners = []
        for number in range(3):
            asked = [(rng.randrange(number, len(pickups), 3), rng.randrange(fleet_size))
                     for _ in range(30000)]
            with open(f"input{number}", "w") as file:
                file.writelines(f"assign {n} {car}\n" for n, car in asked)
            with open(f"input{number}") as file, open(f"output{number}", "w") as output:
                process = subprocess.Popen([PROGRAM, "run", "assigned"], stdin=file, stdout=output)
            assigners.append((process, asked))
        while os.path.getsize("output0") == 0 and assigners[0][0].poll() is None:
            time.sleep(0.001)
        time.sleep(rng.uniform(0, 0.02))
        for process, _ in assigners:
            process.kill()

        unanswered = set()
        for number, (process, asked) in enumerate(assigners):
            assert process.wait() in (0, -9)
            with open(f"output{number}") as output:
                rows = output.read().split("\n")[:-1]
            for (n, car), row in zip(asked, rows):
                assert row in ("none", f"booked {car}"), row
                if row != "none":
                    held[n] = car
            unanswered.update(asked[len(rows):])

        rows = cars("run assigned", [f"where {car} 0\n" for car in range(fleet_size)]).splitlines()
        stored = [(int(row.split()[1]), car) for car, row in enumerate(rows) if row.startswith("booked")]
        assert sorted(n for n, _ in stored) == list(pickups), "a pickup has two cars or none"
        assert all(held[n] == car or (n, car) in unanswered for n, car in stored), "an assign was lost"
        held = dict(stored)


test_full_size()
test_longest_gap()
test_kills()
test_writers_at_once()
test_dispatchers_at_once()
test_assigners_at_once()
