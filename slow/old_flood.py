#!/usr/bin/env python3
"""Has the last release that had no limit take a flood of invitations, and checks that this one keeps
them, counts them, and can disable their sender. Run `stet build` first."""
import os
import subprocess
import sys
import tempfile
from concurrent.futures import ThreadPoolExecutor
from pathlib import Path

PROJECT = Path(__file__).resolve().parent.parent
OLD_RELEASE = "d89d329"
INVITATION_COUNT = 124_195

os.environ.setdefault("PORT", "8090")
sys.path.insert(0, f"{PROJECT}/test")
from built_server import call, refusal, server


def invitation(number):
    return {"name": f"{number:0100}", "email": f"{number}@example.com", "role": "teacher"}


def main():
    with tempfile.TemporaryDirectory() as folder:
        subprocess.run(f"git -C '{PROJECT}' archive {OLD_RELEASE} | tar -x && stet build", shell=True, cwd=folder, check=True)
        os.environ["PROGRAM"], data = f"{folder}/tmp/main", f"{folder}/data"
        with server(data, "ada@example.com") as ada, ThreadPoolExecutor(16) as pool:
            list(pool.map(lambda number: call(ada, "people/invite", **invitation(number)), range(INVITATION_COUNT)))

        os.environ["PROGRAM"] = f"{PROJECT}/tmp/main"
        with server(data, "ada@example.com") as ada:
            ada_id = call(ada, "account/my_id")
            call(ada, "people/invite", **invitation(7))
            one_more = refusal(ada, "people/invite", **invitation(INVITATION_COUNT))
            size = len(call(ada, "people/list"))
        with server(data, "bea@example.com") as bea:
            call(bea, "people/set_disabled", id=ada_id, is_disabled=True)
            assert refusal(ada, "account/my_id") is not None
        with server(data, "bea@example.com") as bea:
            assert [it["is_disabled"] for it in call(bea, "people/list")] == [True, False]
        assert size == INVITATION_COUNT + 1 and one_more.startswith("You have 200 invitations waiting.")


main()
