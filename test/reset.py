#!/usr/bin/env python3
"""Resets an instructor who is in the middle of inviting someone, and one who holds many codes."""
import contextlib
import os
import subprocess
import time
from concurrent.futures import ThreadPoolExecutor

from portal import call, enroll, running

PSQL = ["psql", "-qAt", "-v", "ON_ERROR_STOP=1", os.environ["DATABASE_URL"]]
CODES = int(os.environ.get("CODES", 2000))


def invite(instructor, name, again=False):
    invitation = {"name": name, "role": "student", "again": again}
    return call(instructor["token"], "POST", "/members", invitation)


def check_canceled(invitation):
    joining = {"code": invitation["code"], "password": "magnetite 580"}
    assert call(None, "POST", "/join", joining, expect=(403,))["code"] == "bad_code"


@contextlib.contextmanager
def holding(member):
    with subprocess.Popen(PSQL, stdin=subprocess.PIPE, stdout=subprocess.PIPE, text=True) as psql:
        hold = f"begin; select id from st_member where id = '{member['id']}' for update;"
        print(hold, file=psql.stdin, flush=True)
        assert psql.stdout.readline().strip() == member["id"]
        yield


def wait_for_queue(length):
    query = """select count(*) from pg_stat_activity
        where datname = current_database() and wait_event_type = 'Lock'"""
    deadline = time.monotonic() + 20
    while int(subprocess.check_output(PSQL + ["-c", query])) < length:
        assert time.monotonic() < deadline, "a request didn't wait for the one before it"
        time.sleep(0.005)


def stalled_invitation(prof):
    """The assistant has been let in before the reset begins, but doesn't have the code yet."""
    assistant = enroll(prof, "stalled", "instructor")
    eve = invite({"token": prof}, "eve")
    with ThreadPoolExecutor(2) as pool, holding(eve):
        invitation = pool.submit(invite, assistant, "eve", again=True)
        wait_for_queue(1)
        reset = pool.submit(call, prof, "POST", f"/members/{assistant['id']}/reset")
        wait_for_queue(2)

    assert "code" in reset.result()
    check_canceled(invitation.result())


def many_codes(prof):
    assistant = enroll(prof, "busy", "instructor")
    with ThreadPoolExecutor(4) as pool:
        invitations = list(pool.map(lambda n: invite(assistant, f"student{n}"), range(CODES)))
        start = time.monotonic()
        call(prof, "POST", f"/members/{assistant['id']}/reset")
        print(f"{time.monotonic() - start:6.2f} s  a reset that cancels {CODES} codes")
        list(pool.map(check_canceled, invitations))


def main():
    with running() as prof:
        stalled_invitation(prof)
        many_codes(prof)


main()
