#!/usr/bin/env python3
"""Checks that a flood of invitations stops at the limit, that its sender can be disabled while it goes
on, and that all of them are gone after a kill and a restart."""
import tempfile
from collections import Counter
from concurrent.futures import ThreadPoolExecutor

from built_server import call, refusal, server

INVITATION_COUNT = 10_000
AT_LIMIT = "You have 200 invitations waiting. Withdraw one, or wait until one is accepted."


def flood(pool, cookie):
    def invite(number):
        return refusal(cookie, "people/invite", name=f"{number:0100}", email=f"{number}@example.com", role="admin")

    return pool.map(invite, range(INVITATION_COUNT))


def main():
    with tempfile.TemporaryDirectory() as data:
        with server(data, "ada@example.com") as ada, ThreadPoolExecutor(8) as pool:
            assert Counter(flood(pool, ada)) == {None: 200, AT_LIMIT: INVITATION_COUNT - 200}
        with server(data, "bea@example.com") as bea, ThreadPoolExecutor(8) as pool:
            assert len(call(bea, "people/list")) == 200 + 2
            ada_id, replies = call(ada, "account/my_id"), flood(pool, ada)
            call(bea, "people/set_disabled", id=ada_id, is_disabled=True)
            list(replies)
        with server(data, "bea@example.com") as bea:
            left = [(it["email"], it["is_disabled"]) for it in call(bea, "people/list")]
            assert left == [("ada@example.com", True), ("bea@example.com", False)], left[:5]


main()
