#!/usr/bin/env python3
"""Sends a busy year's reviews to the built server, kills it, and checks the ranking after a restart
against one that's worked out here."""
import http.client
import json
import os
import random
import subprocess
import tempfile
import time
from concurrent.futures import ThreadPoolExecutor
from contextlib import closing, contextmanager
from fractions import Fraction

ACTIVITY_COUNT, REVIEW_COUNT = 150, 10_000
PORT = int(os.environ["PORT"])
ADMIN = {"email": "admin@example.com", "password": "a-long-enough-password"}


def request(method, path, body=None, cookie=""):
    headers = {"content-type": "application/json", "origin": f"http://127.0.0.1:{PORT}", "cookie": cookie}
    with closing(http.client.HTTPConnection("127.0.0.1", PORT, timeout=60)) as connection:
        connection.request(method, path, body, headers)
        reply = connection.getresponse()
        text = reply.read()
    assert reply.status < 300, (path, reply.status, text)
    return reply, text


def call(cookie, name, **arguments):
    return json.loads(request("POST", f"/_calls/{name}", json.dumps(arguments), cookie)[1])


def sign_in():
    reply, _ = request("POST", "/_calls/account/sign_in", json.dumps(ADMIN))
    return "; ".join(it.split(";")[0] for it in reply.headers.get_all("set-cookie"))


def wait_until_serving():
    for _ in range(600):
        try:
            return request("GET", "/healthz")
        except OSError:
            time.sleep(0.1)
    raise TimeoutError("the server didn't start")


@contextmanager
def server(data):
    settings = {"DATA": data, "ADMIN_EMAIL": ADMIN["email"], "ADMIN_PASSWORD": ADMIN["password"]}
    process = subprocess.Popen([os.environ["PROGRAM"]], env=os.environ | settings, stderr=subprocess.DEVNULL)
    try:
        wait_until_serving()
        yield sign_in()
    finally:
        process.kill()
        process.wait()


def add_activity(cookie, number):
    details = {"title": f"Activity {number:03}", "subject": "art", "ages": "teen", "materials": "", "steps": ""}
    return call(cookie, "activities/add", details=details)


def draw_session(rng):
    return {
        "minutes": rng.randint(1, 60),
        "ending": rng.choice(["finished", "interrupted"]),
        "verdict": rng.choice(["worthwhile", "not_worthwhile"]),
    }


def expected_ranking(ids, reviews, available):
    """Returns each group's (id, worthwhile, total) rows. `ids` is in order of title."""
    verdicts = {id: [] for id in ids}
    for id, session in reviews:
        if session["minutes"] <= available:
            verdicts[id].append(session["verdict"] == "worthwhile")
    rows = [(id, sum(each), len(each)) for id, each in verdicts.items()]
    tried = sorted((row for row in rows if row[2]), key=lambda row: (-Fraction(row[1], row[2]), row[2] - 2 * row[1]))
    return {
        "went_well": [row for row in tried if 2 * row[1] >= row[2]],
        "went_badly": [row for row in tried if 2 * row[1] < row[2]],
        "untried": [row for row in rows if not row[2]],
    }


def check_ranking(cookie, ids, reviews, available):
    found = call(cookie, "finder/suggest", available=available)
    for group, expected in expected_ranking(ids, reviews, available).items():
        tallies = [(it["id"], it["record"]["overall"]) for it in found[group]]
        rows = [(id, tally["worthwhile"], tally["total"]) for id, tally in tallies]
        assert rows == expected, f"{group} is wrong for {available} minutes"


def main():
    rng = random.Random(1)
    with tempfile.TemporaryDirectory() as data:
        with server(data) as cookie, ThreadPoolExecutor(8) as pool:
            ids = [add_activity(cookie, number) for number in range(ACTIVITY_COUNT)]
            reviews = [(rng.choice(ids), draw_session(rng)) for _ in range(REVIEW_COUNT)]
            list(pool.map(lambda it: call(cookie, "reviews/add", activity_id=it[0], session=it[1]), reviews))
        with server(data) as cookie:
            for available in [1, 2, 5, 10, 30, 240]:
                check_ranking(cookie, ids, reviews, available)
            assert call(cookie, "reviews/mine", query={})["total"] == REVIEW_COUNT


main()
