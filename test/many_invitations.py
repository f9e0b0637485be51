#!/usr/bin/env python3
"""Checks that an admin who has sent a flood of invitations can still be disabled, and that all of
them are gone after a kill and a restart."""
import tempfile
from concurrent.futures import ThreadPoolExecutor

from built_server import call, server

INVITATION_COUNT = 10_000


def invite(cookie, number):
    call(cookie, "people/invite", name=f"{number:0100}", email=f"{number}@example.com", role="admin")


def main():
    with tempfile.TemporaryDirectory() as data:
        with server(data, "ada@example.com") as ada, ThreadPoolExecutor(8) as pool:
            list(pool.map(lambda number: invite(ada, number), range(INVITATION_COUNT)))
        with server(data, "bea@example.com") as bea:
            everyone = call(bea, "people/list")
            assert len(everyone) == INVITATION_COUNT + 2
            ada_id = next(it["id"] for it in everyone if it["email"] == "ada@example.com")
            call(bea, "people/set_disabled", id=ada_id, is_disabled=True)
        with server(data, "bea@example.com") as bea:
            left = [(it["email"], it["is_disabled"]) for it in call(bea, "people/list")]
            assert left == [("ada@example.com", True), ("bea@example.com", False)], left[:5]


main()
