#!/usr/bin/env python3
"""Checks that one student's reads can't keep the rest of the class waiting."""
import time
import urllib.parse
from concurrent.futures import ThreadPoolExecutor

from database import execute, holding
from portal import add_site, call, enroll, running

AT_ONCE = 32  # This is twice as many as the program has connections to the database.
PATIENCE = 10  # In seconds, for a request that takes milliseconds by itself.
LINE = {"specimen": "a", "kind": "line", "declination": 100, "inclination": 400}
FIT = LINE | {"deviation": 10}

# While this is held, no read of fits ends, whatever it asks for.
STALL_FITS = "lock table fit, reference_fit; select 'locked'"


def promptly(token, method, path, body=None):
    start = time.monotonic()
    reply = call(token, method, path, body)
    seconds = time.monotonic() - start
    assert seconds < PATIENCE, f"{method} {path[:60]} took {seconds:.0f} s"
    return reply


def fill_quota(student, site):
    fill = f"""
        insert into fit
          (student_id, site_id, specimen_id, revision, kind, declination, inclination, deviation)
        select '{student["id"]}', site_id, id, revision, 'line', 0, 0, 10
        from generate_series(1, 2000) revision, specimen where site_id = {site} order by revision;
        analyze fit, specimen, site, st_member"""
    execute(fill)


def search_for(conditions):
    query = {"filter": " and ".join(conditions), "sort": "-deviation"}
    return f"/fits?{urllib.parse.urlencode(query)}"


def flood(pool, student, path):
    """Sends many requests at once, and gives them time to reach the database."""
    request = (student["token"], "GET", path)
    sent = [pool.submit(call, *request, expect=(200, 429)) for _ in range(AT_ONCE)]
    time.sleep(1)
    return sent


def long_searches(prof, ann, bo):
    """Ann sends many long searches at once, and Bo submits a fit meanwhile."""
    site = add_site(prof, "Searched", ["a"])
    fill_quota(ann, site)
    call(prof, "PUT", f"/sites/{site}/reference", {"tolerance": 50, "fits": [LINE]})
    call(prof, "POST", f"/sites/{site}/lock")
    call(prof, "POST", f"/sites/{site}/release")
    open_site = add_site(prof, "Open", ["a"])
    for condition in ("is_latest or id != {}", 'verdict = "match" or angle != {}'):
        search = search_for(f"({condition.format(n)})" for n in range(240))
        with ThreadPoolExecutor(AT_ONCE) as pool:
            sent = flood(pool, ann, search)
            promptly(bo["token"], "POST", f"/sites/{open_site}/fits", FIT)
        assert any("items" in reply.result() for reply in sent)


def slow_reads(prof, ann, bo):
    """However slow Ann's reads are, others are served, and hers are answered in the end."""
    site = f"/sites/{add_site(prof, 'Slow', ['a'])}"
    locked = f"/sites/{add_site(prof, 'Locked', ['a'])}"
    call(prof, "PUT", f"{locked}/reference", {"tolerance": 50, "fits": [LINE]})
    call(prof, "POST", f"{locked}/lock")
    call(prof, "POST", f"{locked}/release")
    means = (f"{locked}/mean", f"{site}/means/{ann['id']}")
    for path in ("/fits", *means, f"{locked}/reference", f"{locked}/marks/{ann['id']}"):
        expected = call(ann["token"], "GET", path)
        with ThreadPoolExecutor(AT_ONCE) as pool, holding(STALL_FITS, printing="locked"):
            sent = flood(pool, ann, path)
            promptly(bo["token"], "GET", site)
            promptly(prof, "PUT", f"{site}/limit", {"max_deviation": 50})
        assert all(reply.result() == expected for reply in sent), path


def main():
    with running() as prof:
        ann, bo = enroll(prof, "ann"), enroll(prof, "bo")
        slow_reads(prof, ann, bo)
        long_searches(prof, ann, bo)


main()
