#!/usr/bin/env python3
"""Compares the built program's means with paper.py's, on sites like those that the field gives."""
import math
import os
import random
from concurrent.futures import ThreadPoolExecutor
from dataclasses import dataclass

import paper
from paper import dot, nearest, total, unit
from portal import add_site, call, enroll, running

SEED = os.environ.get("SEED", "1988")
SPECIMENS = [f"core {n}" for n in range(200)]


@dataclass
class Site:
    inclination: tuple  # The true direction's range, in tenths of a degree.
    lines: int
    planes: int
    declination: tuple = (0, 3599)
    scatter: float = 0.1  # About how many radians a measurement strays on each axis.
    flipped: int = 0  # How many of the lines have the other polarity.
    draws: int = 12


SITES = {
    "steep": Site((700, 900), lines=4, planes=4),
    "around the vertical": Site((900, 900), lines=5, planes=3, scatter=0.01),
    "steep and reversed": Site((-900, -700), lines=4, planes=4),
    "reversed, across south": Site((-650, -300), lines=5, planes=3, declination=(1780, 1820)),
    "across north": Site((300, 650), lines=5, planes=3, declination=(-20, 20)),
    "tight": Site((-900, 900), lines=5, planes=5, scatter=0.01),
    "three fits": Site((-900, 900), lines=1, planes=2),
    "both polarities": Site((-900, 900), lines=7, planes=3, flipped=2),
    "one line among many planes": Site((-900, 900), lines=1, planes=25, scatter=0.15),
    "one line among 199 planes": Site((-900, 900), lines=1, planes=199, draws=2),
    "scattered lines": Site((-900, 900), lines=4, planes=0, scatter=2),
    "scattered": Site((-900, 900), lines=5, planes=5, scatter=0.6),
    "scattered, with one line": Site((-900, 900), lines=1, planes=15, scatter=0.8),
    "random": Site((-900, 900), lines=2, planes=8, scatter=100),
}


def draw_fits(rng, kind):
    declination, inclination = rng.randint(*kind.declination), rng.randint(*kind.inclination)
    truth = paper.vector({"declination": declination, "inclination": inclination})

    def measure():
        return unit([a + rng.gauss(0, kind.scatter) for a in truth])

    lines = [measure() for _ in range(kind.lines)]
    lines = [[-a for a in v] if at < kind.flipped else v for at, v in enumerate(lines)]
    # Each circle passes through a measured direction, at any angle.
    poles = [nearest(measure(), [rng.gauss(0, 1) for _ in "xyz"]) for _ in range(kind.planes)]
    fits = [paper.direction(v) | {"kind": "line"} for v in lines]
    fits += [paper.direction(v) | {"kind": "plane"} for v in poles]
    rng.shuffle(fits)
    return fits


def resting_place(lines, poles):
    """Scattered planes can rest in several places, and the paper's steps may find any of them.

    NOTES.md says which one the portal reports.
    """
    mean = unit(total(lines))
    for _ in range(100_000):
        moved = unit(total(lines + [nearest(pole, mean) for pole in poles]))
        if math.dist(moved, mean) < 1e-6:
            return moved
        mean = moved if dot(moved, total(lines)) >= 0 else [-a for a in moved]
    raise AssertionError("the mean didn't stop")


def check(prof, student, name, draw):
    kind, title = SITES[name], f"{name} {SEED}.{draw}"
    fits = draw_fits(random.Random(title), kind)
    path = f"/sites/{add_site(prof, title, SPECIMENS[:len(fits)])}"
    for specimen, fit in zip(SPECIMENS, fits):
        call(student["token"], "POST", f"{path}/fits", fit | {"specimen": specimen, "deviation": 9})

    lines = [paper.vector(fit) for fit in fits if fit["kind"] == "line"]
    poles = [paper.vector(fit) for fit in fits if fit["kind"] == "plane"]
    start = resting_place(lines, poles) if kind.scatter > 0.5 else total(lines)
    expected = paper.numbers(lines, poles, start)
    reported = call(prof, "GET", f"{path}/mean")
    assert {field: reported[field] for field in expected} == expected, (title, reported, expected)


def main():
    with running() as prof, ThreadPoolExecutor(4) as pool:
        student = enroll(prof, "ann")
        draws = [(name, draw) for name, kind in SITES.items() for draw in range(kind.draws)]
        list(pool.map(lambda drawn: check(prof, student, *drawn), draws))
        print(f"{len(draws)} sites agree")


main()
