#!/usr/bin/env python3
"""Resets an instructor who is in the middle of inviting someone, and one who holds many codes."""
import os
import time
from concurrent.futures import ThreadPoolExecutor

from database import FOR_ANY_LOCK, holding, wait_for_queue
from portal import call, enroll, running

CODES = int(os.environ.get("CODES", 2000))


def invite(instructor, name, again=False):
    invitation = {"name": name, "role": "student", "again": again}
    return call(instructor["token"], "POST", "/members", invitation)


def check_canceled(invitation):
    joining = {"code": invitation["code"], "password": "magnetite 580"}
    assert call(None, "POST", "/join", joining, expect=(403,))["code"] == "bad_code"


def stalled_invitation(prof):
    """The assistant has been let in before the reset begins, but doesn't have the code yet."""
    assistant = enroll(prof, "stalled", "instructor")
    eve = invite({"token": prof}, "eve")
    hold_eve = f"select id from st_member where id = '{eve['id']}' for update"
    with ThreadPoolExecutor(2) as pool, holding(hold_eve, printing=eve["id"]):
        invitation = pool.submit(invite, assistant, "eve", again=True)
        wait_for_queue(1, FOR_ANY_LOCK)
        reset = pool.submit(call, prof, "POST", f"/members/{assistant['id']}/reset")
        wait_for_queue(2, FOR_ANY_LOCK)

    assert "code" in reset.result()
    check_canceled(invitation.result())


def many_codes(prof):
    assistant = enroll(prof, "busy", "instructor")
    with ThreadPoolExecutor(4) as pool:
        invitations = list(pool.map(lambda n: invite(assistant, f"student{n}"), range(CODES)))
        start = time.monotonic()
        call(prof, "POST", f"/members/{assistant['id']}/reset")
        print(f"{time.monotonic() - start:6.2f} s  a reset that cancels {CODES} codes")
        list(pool.map(check_canceled, invitations))


def main():
    with running() as prof:
        stalled_invitation(prof)
        many_codes(prof)


main()
