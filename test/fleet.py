#!/usr/bin/env python3
"""Runs the built program on a fleet of Singapore's size, and kills it as it works.

Every answer is compared with a check of every car, which is written here from the spec.
"""
import os
import random
import subprocess
import time

PROGRAM = os.environ["PROGRAM"]
EVERYWHERE = "-1000000000 -1000000000 1000000000 1000000000"


def cars(arguments, lines=()):
    done = subprocess.run([PROGRAM, *arguments.split()], input="".join(lines),
                          stdout=subprocess.PIPE, text=True, check=True)
    return done.stdout


def apply(fleet, line):
    word, car, *numbers = line.split()
    if word == "report":
        fleet[int(car)] = tuple(map(int, numbers))
    else:
        del fleet[int(car)]


def predictions(fleet, at):
    return {car: (x + vx * (at - t), y + vy * (at - t)) for car, (t, x, y, vx, vy) in fleet.items()}


def answer(points, is_inside):
    rows = [f"{car} {x} {y}\n" for car, (x, y) in sorted(points.items()) if is_inside(x, y)]
    return f"found {len(rows)}\n" + "".join(rows)


def test_full_size():
    lines = cars("simulate --cars 100000 --seconds 30").splitlines(keepends=True)
    cars("init full")
    start = time.monotonic()
    assert cars("run full", lines) == "ok\n" * len(lines)
    print(f"{len(lines)} changes in {time.monotonic() - start:.1f} s")

    fleet = {}
    for line in lines:
        apply(fleet, line)
    points, rng = predictions(fleet, 150), random.Random(1)
    requests, expected = [], []
    for _ in range(20):
        px, py, radius = rng.randrange(50000), rng.randrange(27000), rng.randrange(3000)
        expected.append(answer(points, lambda x, y: (x - px) ** 2 + (y - py) ** 2 <= radius ** 2))
        requests.append(f"near 150 {px} {py} {radius}\n")
        assert cars(f"near full 150 {px} {py} {radius}") == expected[-1], requests[-1]

    # These answers are large enough that one batch takes several turns.
    requests += [f"within 150 {EVERYWHERE}\n"] * 3
    expected += [answer(points, lambda x, y: True)] * 3
    assert cars("run full", requests) == "".join(expected)
    assert cars("check full").startswith(f"cars {len(fleet)}\n")


def test_kills():
    """After a kill, the index is as it was after some line, and not before the last one answered."""
    lines = cars("simulate --cars 5000 --seconds 300").splitlines(keepends=True)
    cars("init killed")
    fleet, done, rng = {}, 0, random.Random(2)
    for _ in range(20):
        with open("rest", "w") as rest:
            rest.writelines(lines[done:])
        with open("rest") as rest:
            process = subprocess.Popen([PROGRAM, "run", "killed"], stdin=rest, stdout=subprocess.PIPE)
        printed = process.stdout.read(3)
        time.sleep(rng.uniform(0, 0.02))
        process.kill()
        answered = (printed + process.stdout.read()).count(b"ok\n")
        process.wait()

        rows = [tuple(map(int, row.split()))
                for row in cars(f"within killed 0 {EVERYWHERE}").splitlines()[1:]]
        stored = {car: (x, y) for car, x, y in rows}
        assert len(stored) == len(rows), "a car has two entries"

        for line in lines[done:done + answered]:
            apply(fleet, line)
        done += answered
        points = predictions(fleet, 0)
        while points != stored:
            assert done < len(lines), "the index isn't as it was after any line"
            apply(fleet, lines[done])
            car = int(lines[done].split()[1])
            points.pop(car, None)
            points.update(predictions({car: fleet[car]} if car in fleet else {}, 0))
            done += 1
        assert cars("check killed").startswith(f"cars {len(fleet)}\n")


def test_writers_at_once():
    cars("init shared")
    writers = []
    for writer in range(3):
        with open(f"input{writer}", "w") as file:
            file.writelines(f"report {3 * (n % 2000) + writer} {n} {n} 0 0 0\n" for n in range(20000))
        with open(f"input{writer}") as file:
            writers.append(subprocess.Popen([PROGRAM, "run", "shared"], stdin=file,
                                            stdout=subprocess.DEVNULL))
    assert [writer.wait() for writer in writers] == [0, 0, 0]
    points = {car: (18000 + car // 3, 0) for car in range(6000)}
    assert cars(f"within shared 0 {EVERYWHERE}") == answer(points, lambda x, y: True)


test_full_size()
test_kills()
test_writers_at_once()
