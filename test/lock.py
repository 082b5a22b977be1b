#!/usr/bin/env python3
"""Queues a fit, a new limit, a new specimen and the lock on a site's row, in all 24 orders.

Each has begun before any is saved, so one that reads the site before holding its row sees it open.
"""
import itertools
from concurrent.futures import ThreadPoolExecutor
from datetime import datetime

from database import FOR_A_ROW, holding, wait_for_queue
from portal import add_site, call, enroll, running

LINE = {"specimen": "a", "kind": "line", "declination": 100, "inclination": 400, "deviation": 60}
PLANE = {"specimen": "b", "kind": "plane", "declination": 900, "inclination": 0, "deviation": 10}


def race(prof, ann, order):
    site = add_site(prof, " ".join(order), ["a", "b"])
    path = f"/sites/{site}"
    call(ann["token"], "POST", f"{path}/fits", LINE)  # This enters if the limit is raised.
    writes = {
        "fit": (ann["token"], "POST", f"{path}/fits", PLANE),
        "limit": (prof, "PUT", f"{path}/limit", {"max_deviation": 70}),
        "specimen": (prof, "POST", f"{path}/specimens", {"specimens": ["c"]}),
    }

    def look():
        views = (path, f"{path}/mean", f"{path}/means/{ann['id']}", f"/means.csv?site_id={site}")
        return [call(prof, "GET", view) for view in views]

    def send(name):
        if name == "lock":
            return call(prof, "POST", f"{path}/lock"), look()
        return call(*writes[name], expect=(200, 201, 409))

    sent = {}
    hold_site = f"select id from site where id = {site} for no key update"
    with ThreadPoolExecutor(len(order)) as pool, holding(hold_site, printing=site):
        for name in order:
            sent[name] = pool.submit(send, name)
            wait_for_queue(len(sent), FOR_A_ROW)

    locked, at_lock = sent["lock"].result()
    saved = {name for name in writes if sent[name].result().get("code") != "site_locked"}
    # Postgres gives the row to the first in the queue. Once it has changed, any other may be next.
    assert not saved if order[0] == "lock" else order[0] in saved, (order, saved)
    if "fit" in saved:
        submitted_at = datetime.fromisoformat(sent["fit"].result()["submitted_at"])
        assert submitted_at <= datetime.fromisoformat(locked["locked_at"]), order

    shown, mean, own_mean, _ = at_lock
    assert locked["max_deviation"] == shown["max_deviation"] == (70 if "limit" in saved else 50)
    assert len(shown["specimens"]) == (3 if "specimen" in saved else 2), (order, shown)
    assert (mean["lines"], mean["planes"]) == ("limit" in saved, "fit" in saved), (order, mean)
    assert own_mean == mean and look() == at_lock, order


def main():
    with running() as prof:
        ann = enroll(prof, "ann")
        for order in itertools.permutations(["fit", "limit", "specimen", "lock"]):
            race(prof, ann, order)


main()
