#!/usr/bin/env python3
"""Sends a busy year's reviews to the built server, kills it, and checks the ranking after a restart
against one that's worked out here. Half are timed, and each of those is sent again after the restart."""
import random
import tempfile
from concurrent.futures import ThreadPoolExecutor
from fractions import Fraction

from built_server import call, server

ACTIVITY_COUNT, REVIEW_COUNT = 150, 10_000


def add_activity(cookie, number):
    details = {"title": f"Activity {number:03}", "subject": "art", "ages": "teen", "materials": "", "steps": ""}
    return call(cookie, "activities/add", details=details)


def draw_session(rng):
    return {
        "minutes": rng.randint(1, 60),
        "ending": rng.choice(["finished", "interrupted"]),
        "verdict": rng.choice(["worthwhile", "not_worthwhile"]),
    }


def send_timed(cookie, pool, timed):
    author_id = call(cookie, "account/my_id")

    def send(answer):
        timer_id, (id, session) = answer
        return call(cookie, "reviews/add_timed", author_id=author_id, activity_id=id, session=session, timer_id=timer_id)

    assert set(pool.map(send, timed)) == {"saved"}


def expected_ranking(ids, reviews, available):
    """Returns each group's (id, worthwhile, total) rows. `ids` is in order of title."""
    verdicts = {id: [] for id in ids}
    for id, session in reviews:
        if session["minutes"] <= available:
            verdicts[id].append(session["verdict"] == "worthwhile")
    rows = [(id, sum(each), len(each)) for id, each in verdicts.items()]
    tried = sorted((row for row in rows if row[2]), key=lambda row: (-Fraction(row[1], row[2]), row[2] - 2 * row[1]))
    return {
        "went_well": [row for row in tried if 2 * row[1] >= row[2]],
        "went_badly": [row for row in tried if 2 * row[1] < row[2]],
        "untried": [row for row in rows if not row[2]],
    }


def check_ranking(cookie, ids, reviews, available):
    found = call(cookie, "finder/suggest", available=available)
    for group, expected in expected_ranking(ids, reviews, available).items():
        tallies = [(it["id"], it["record"]["overall"]) for it in found[group]]
        rows = [(id, tally["worthwhile"], tally["total"]) for id, tally in tallies]
        assert rows == expected, f"{group} is wrong for {available} minutes"


def main():
    rng = random.Random(1)
    with tempfile.TemporaryDirectory() as data:
        with server(data) as cookie, ThreadPoolExecutor(8) as pool:
            ids = [add_activity(cookie, number) for number in range(ACTIVITY_COUNT)]
            reviews = [(rng.choice(ids), draw_session(rng)) for _ in range(REVIEW_COUNT)]
            untimed, timed = reviews[::2], list(enumerate(reviews[1::2]))
            list(pool.map(lambda it: call(cookie, "reviews/add", activity_id=it[0], session=it[1]), untimed))
            send_timed(cookie, pool, timed)
        with server(data) as cookie, ThreadPoolExecutor(8) as pool:
            send_timed(cookie, pool, [(timer_id, (id, draw_session(rng))) for timer_id, (id, _) in timed])
            for available in [1, 2, 5, 10, 30, 240]:
                check_ranking(cookie, ids, reviews, available)
            assert call(cookie, "reviews/mine", query={})["total"] == REVIEW_COUNT


main()
