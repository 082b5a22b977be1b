#!/usr/bin/env python3
"""Runs a large class through the built program: a rush, full quotas, and full references."""
import os
import random
import time
import urllib.parse
from concurrent.futures import ThreadPoolExecutor
from datetime import datetime

import paper
from database import execute
from portal import add_site, call, enroll, running

STUDENTS = int(os.environ.get("STUDENTS", 30))
SPECIMENS = [f"core {n}" for n in range(200)]
MAX_FITS = 2000
LIMIT = 50


def timed(token, path):
    start = time.monotonic()
    result = call(token, "GET", path)
    print(f"{time.monotonic() - start:6.2f} s  GET {path}")
    return result


def random_fit(rng):
    """A line near (0, 0), or a plane that passes near there."""
    fit = {"specimen": rng.choice(SPECIMENS[:12]), "deviation": rng.randrange(70)}
    if rng.random() < 0.6:
        kind, declination, inclination = "line", rng.randint(-150, 150), rng.randint(-150, 150)
    else:
        kind, declination, inclination = "plane", rng.randint(800, 1000), rng.randint(-900, 900)
    return fit | {"kind": kind, "declination": declination, "inclination": inclination}


def check_mean(reported, submitted):
    """Chooses the fits and works the mean out again."""
    in_order = sorted(submitted, key=lambda fit: fit["id"])
    latest = {(fit["student"], fit["specimen"]): fit for fit in in_order}
    usable = [fit for fit in in_order if fit in latest.values() and fit["deviation"] <= LIMIT]
    fits = list({fit["specimen"]: fit for fit in usable}.values())
    assert sorted(reported["fit_ids"]) == sorted(fit["id"] for fit in fits), reported
    lines = [paper.vector(fit) for fit in fits if fit["kind"] == "line"]
    poles = [paper.vector(fit) for fit in fits if fit["kind"] == "plane"]
    if not lines or len(fits) < 3:
        assert reported["cone"] is None, reported
        return

    expected = paper.numbers(lines, poles)
    assert {field: reported[field] for field in expected} == expected, (reported, expected)


def rush(prof, students):
    """Everyone submits at once, and goes on until the site is locked."""
    site = add_site(prof, "Rush", SPECIMENS, LIMIT)
    saved = []

    def work(student):
        rng = random.Random(student["name"])
        for count in range(MAX_FITS):
            fit = random_fit(rng)
            reply = call(student["token"], "POST", f"/sites/{site}/fits", fit, expect=(201, 409))
            if "id" not in reply:
                assert reply["code"] == "site_locked", reply
                return
            saved.append(fit | {"id": reply["id"], "student": student["id"]})
            if student is students[0] and count == 20:
                call(prof, "POST", f"/sites/{site}/lock")
                at_lock.extend(call(prof, "GET", "/fits.csv"))

    at_lock, start = [], time.monotonic()
    with ThreadPoolExecutor(len(students)) as pool:
        list(pool.map(work, students))
    print(f"{time.monotonic() - start:6.2f} s  {len(saved)} fits from {len(students)} at once")

    assert [int(row["id"]) for row in at_lock] == sorted(fit["id"] for fit in saved)
    dates = [row["submitted_at"] for row in at_lock]
    dates.append(call(prof, "GET", f"/sites/{site}")["locked_at"])
    times = [datetime.fromisoformat(date) for date in dates]
    assert times == sorted(times), "a fit is dated after a later one, or after the lock"
    check_mean(call(prof, "GET", f"/sites/{site}/mean"), saved)
    for student in students:
        mean = call(student["token"], "GET", f"/sites/{site}/means/{student['id']}")
        check_mean(mean, [fit for fit in saved if fit["student"] == student["id"]])


def full_quotas(prof, students):
    """Each student has as many fits as are allowed, with one line and 199 planes, which is slow."""
    site = add_site(prof, "Full", SPECIMENS, LIMIT)
    fill = f"""
        insert into fit
          (student_id, site_id, specimen_id, revision, kind, declination, inclination, deviation)
        select member.id, site_id, specimen.id, revision,
          case specimen.name when 'core 0' then 'line' else 'plane' end,
          case specimen.name when 'core 0' then 0 else 880 + specimen.id % 41 end,
          (specimen.id * 7 + revision) % 60, 10
        from generate_series(1, {MAX_FITS // len(SPECIMENS)}) revision, st_member member, specimen
        where member.role = 0 and site_id = {site} order by revision;
        analyze fit, specimen, site"""
    execute(fill)

    fit = random_fit(random.Random(0))
    refusal = call(students[0]["token"], "POST", f"/sites/{site}/fits", fit, expect=(409,))
    assert refusal["code"] == "too_many_fits", refusal
    call(prof, "POST", f"/sites/{site}/lock")
    for path in (f"/sites/{site}/mean", f"/sites/{site}/means/{students[0]['id']}"):
        mean = timed(students[0]["token"], path)
        assert (mean["status"], mean["lines"], mean["planes"]) == ("found", 1, 199), mean
    search = urllib.parse.urlencode({"filter": "is_latest", "sort": "-deviation,student"})
    assert len(timed(prof, f"/fits?{search}")["items"]) == 100
    assert len(timed(prof, f"/fits.csv?filter=site_id%3D{site}")) == STUDENTS * MAX_FITS
    assert len(timed(prof, "/means.csv")) == 2 * (STUDENTS + 1)
    return site


def slow_reference(specimens):
    """One line and 199 planes that nearly agree, so the mean takes many rounds to settle."""
    fits = [
        {"specimen": name, "kind": "plane", "declination": 899 + at % 3, "inclination": at % 2}
        for at, name in enumerate(specimens)
    ]
    fits[0] |= {"kind": "line", "declination": 890, "inclination": 10}
    return {"tolerance": 50, "fits": fits}


def search_marks(prof, fits):
    """The whole table of fits has the marks' angles and verdicts, and searches agree with it."""
    def mark(row, id_field):
        return int(row[id_field]), int(row["angle"]), row["verdict"]

    judged = [fit for fit in fits if fit["verdict"]]
    assert len(judged) == STUDENTS * MAX_FITS
    latest = [mark(fit, "id") for fit in judged if fit["is_latest"] == "true"]
    assert latest == sorted(mark(row, "fit_id") for row in call(prof, "GET", "/marks.csv"))

    worst = sorted((mark(fit, "id") for fit in judged), key=lambda one: (-one[1], -one[0]))
    first = timed(prof, "/fits?sort=-angle")
    second = timed(prof, f"/fits?sort=-angle&after={first['next']}")
    assert [mark(fit, "id") for fit in first["items"] + second["items"]] == worst[:200]


def full_marks(prof, students, site):
    """Marks those full quotas against a reference that has every specimen."""
    means, fits = (call(prof, "GET", table) for table in ("/means.csv", "/fits.csv"))
    reference = call(prof, "PUT", f"/sites/{site}/reference", slow_reference(SPECIMENS))
    call(prof, "POST", f"/sites/{site}/release")
    assert timed(students[0]["token"], f"/sites/{site}/reference") == reference
    assert call(prof, "GET", "/means.csv") == means
    judged = timed(prof, "/fits.csv")
    assert [fit | {"angle": "", "verdict": ""} for fit in judged] == fits
    search_marks(prof, judged)

    def own_marks(student):
        return call(student["token"], "GET", f"/sites/{site}/marks/{student['id']}")

    timed(prof, f"/sites/{site}/marks/{students[0]['id']}")
    students = sorted(students, key=lambda student: student["name"])
    with ThreadPoolExecutor(len(students)) as pool:
        grades = list(pool.map(own_marks, students))

    def row(student, fields):
        cells = {name: str(value) for name, value in fields.items() if name != "marks"}
        return {"site": "Full", "student": student["name"]} | cells

    assert all(grade["out_of"] == len(SPECIMENS) for grade in grades)
    assert timed(prof, "/grades.csv") == [row(*graded) for graded in zip(students, grades)]
    assert timed(prof, "/marks.csv") == [
        row(student, mark) for student, grade in zip(students, grades) for mark in grade["marks"]
    ]


def longest_names(prof):
    """A reference fits in one request, though json.dumps writes each character as 12 bytes."""
    names = [chr(0x20000 + n) * 100 for n in range(len(SPECIMENS))]
    site = add_site(prof, "Long", [])
    for at in range(0, len(names), 50):
        call(prof, "POST", f"/sites/{site}/specimens", {"specimens": names[at:at + 50]})
    reference = slow_reference(names)
    path = f"/sites/{site}/reference"
    for body in (reference, reference | {"drop": names}):
        assert call(prof, "PUT", path, body)["fits"] == reference["fits"]

    first = slow_reference(names[:1])
    refusal = call(prof, "PUT", path, first | {"drop": names[:-1]}, expect=(409,))
    assert refusal["code"] == "specimen_left_out", refusal
    assert call(prof, "PUT", path, first | {"drop": names})["fits"] == first["fits"]


def main():
    with running() as prof:
        students = [enroll(prof, f"student{n}") for n in range(STUDENTS)]
        rush(prof, students)
        full_marks(prof, students, full_quotas(prof, students))
        longest_names(prof)


main()
